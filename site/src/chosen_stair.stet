// The stair that's being looked at, with its drawing.
import extra/zoomable { Zoomable }
import ./limits { broken_by }
import ./plan { Plan }
import ./session
import ./side_view { SideView }
import ./stair { Stair }
import ./wording

pub view ChosenStair(plan: Plan, stair: Stair) {
  <section class="chosen">
    <header class="row">
      <h2>"{stair.count()} steps at {wording.pitch(stair)}"</h2>
      if plan.recommended is some(best) and best != stair {
        <button class="small end screen-only" on.click={session.choose(none)}>
          "Back to the recommended stair"
        </button>
      }
    </header>
    <Warning stair={stair}/>
    <Zoomable label="Side view" class="sheet"><SideView stair={stair}/></Zoomable>
  </section>
}

pub view Warning(stair: Stair) {
  live breaches = broken_by(stair).map(limit => "{limit.label}: {wording.shortfall(stair, limit)}.")

  if not @breaches.is_empty() {
    <p class="alert danger">
      <span><b>"This stair doesn't fit."</b>" {@breaches.join(" ")}"</span>
    </p>
  }
}
