// The stair that's being looked at, with its drawing.
import extra/zoomable { Zoomable }
import ./choice { Choice }
import ./limits { broken_by }
import ./plan { Plan, depth_range }
import ./prose { Prose }
import ./session
import ./side_view { SideView }
import ./stair { Stair }
import ./stringer { misses_upper_floor }
import ./wording

pub view ChosenStair(plan: Plan, stair: Stair) {
  <section class="chosen">
    <header class="row">
      <h2>"{stair.count()} steps at {wording.pitch(stair)}"</h2>
      if plan.recommended is some(best) and best != stair {
        <button class="small end screen-only" on.click={session.choose(none)}>
          "Back to the recommended stair"
        </button>
      }
    </header>
    <Zoomable label="Side view" class="sheet"><SideView stair={stair}/></Zoomable>
    if misses_upper_floor(stair) { <p class="alert warning">{wording.missed_floor}</p> }
    if stair.job.ceiling is not none {
      <p class="footnote muted">
        "The shaded band is the headroom that you asked for. It's checked against the ceiling "
        "round the opening, and not against a roof or another flight above."
      </p>
    }
    <DepthSlider stair={stair}/>

    // This comes last, so that the slider doesn't jump when it appears.
    <Warning stair={stair}/>
  </section>
}

view DepthSlider(stair: Stair) {
  tape = stair.job.tape
  (shallowest, deepest) = depth_range(stair.job)

  if shallowest < deepest {
    <div class="depth-slider screen-only">
      <label for="depth">"Step depth"</label>
      <input
        id="depth"
        type="range"
        min={shallowest / tape.mark}
        max={deepest / tape.mark}
        aria-valuetext={tape.show(stair.depth)}
        value={stair.depth / tape.mark}
        on.input={session.choose(Choice { count: stair.count(), depth: value * tape.mark })}
      />
      <output for="depth">{tape.show(stair.depth)}</output>
    </div>
  }
}

pub view Warning(stair: Stair) {
  live breaches = broken_by(stair).map(limit => "{limit.label}: {wording.shortfall(stair, limit)}.")

  if not @breaches.is_empty() {
    <p class="alert danger">
      <span><b>"This stair doesn't fit."</b>" "<Prose text={@breaches.join(" ")}/></span>
    </p>
  }
}
