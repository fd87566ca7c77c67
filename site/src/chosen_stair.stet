// The stair that's being looked at, with its drawing.
import extra/zoomable { Zoomable }
import ./choice { Choice }
import ./limits { broken_by }
import ./plan { Plan, depth_range }
import ./plan_view { PlanView }
import ./prose { Prose }
import ./session
import ./side_view { SideView }
import ./stair { Stair }
import ./wording

pub view ChosenStair(plan: Plan, stair: Stair) {
  <section class="chosen">
    <header class="row">
      <h2>
        "{stair.count()} steps at {wording.pitch(stair)}"
        if stair.job.turn is some(turn) {
          ", turning {wording.direction(turn)} at step {stair.landing}"
        }
      </h2>
      if plan.recommended is some(best) and best != stair {
        <button class="small end screen-only" on.click={session.choose(none)}>
          "Back to the recommended stair"
        </button>
      }
    </header>
    for flight in stair.flights() key flight.role().name {
      title = flight.role().titled("Side view")
      if stair.job.turn is not none { <h3>{title}</h3> }
      <Zoomable label={title} class="sheet">
        <SideView flight={flight}/>
      </Zoomable>
      if wording.first_tread_note(flight) is some(note) {
        <p class="alert warning"><span><Prose text={note}/></span></p>
      }
    }
    if wording.upper_edge_note(stair) is some(note) { <p class="alert warning">{note}</p> }
    if stair.job.ceiling is not none {
      <p class="footnote muted">
        "The shaded band is the headroom that you asked for. It's checked against the ceiling "
        "round the opening, and not against a roof or another flight above."
      </p>
    }
    if stair.job.turn is some(turn) {
      <h3>"Plan"</h3>
      <Zoomable label="Plan" class="sheet"><PlanView stair={stair} turn={turn}/></Zoomable>
      <p class="footnote muted">
        "Step {stair.landing} is the landing, and step {stair.count()} is the upper floor. "
        "The dotted lines are the ends of your space."
        if stair.job.ceiling is not none { " The long dashes go round the opening." }
      </p>
    }
    <Sliders stair={stair}/>

    // This comes last, so that the sliders don't jump when it appears.
    <Warning stair={stair}/>
  </section>
}

view Sliders(stair: Stair) {
  tape = stair.job.tape
  (shallowest, deepest) = depth_range(stair.job)
  (lowest, highest) = stair.landing_range()

  // Each slider leaves the other where it is.
  shown = Choice {
    count: stair.count(),
    depth: stair.depth,
    landing: if stair.job.turn is none { none } else { stair.landing },
  }

  if shallowest < deepest {
    <div class="slider screen-only">
      <label for="depth">"Step depth"</label>
      <input
        id="depth"
        type="range"
        min={shallowest / tape.mark}
        max={deepest / tape.mark}
        aria-valuetext={tape.show(stair.depth)}
        value={stair.depth / tape.mark}
        on.input={session.choose(Choice { ..shown, depth: value * tape.mark })}
      />
      <output for="depth">{tape.show(stair.depth)}</output>
    </div>
  }

  if lowest < highest {
    <div class="slider screen-only">
      <label for="landing">"Landing"</label>
      <input
        id="landing"
        type="range"
        min={lowest}
        max={highest}
        aria-valuetext="Step {stair.landing}"
        value={stair.landing}
        on.input={session.choose(Choice { ..shown, landing: value })}
      />
      <output for="landing">"Step {stair.landing}"</output>
    </div>
  }
}

pub view Warning(stair: Stair) {
  live breaches = broken_by(stair).map(limit => "{limit.label}: {wording.shortfall(stair, limit)}.")

  if not @breaches.is_empty() {
    <p class="alert danger">
      <span><b>"This stair doesn't fit."</b>" "<Prose text={@breaches.join(" ")}/></span>
    </p>
  }
}
