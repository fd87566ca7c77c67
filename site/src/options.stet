// The step counts to choose from.
import icons { Icon }
import ./choice { Choice }
import ./limits { broken_by }
import ./plan { Plan }
import ./prose { Prose }
import ./session
import ./stair { Stair }
import ./wording

pub view Options(plan: Plan, shown: Stair) {
  <section class="options">
    <hgroup role="status">
      if plan.recommended is some(best) {
        fitting = plan.options.count(option => broken_by(option).is_empty())
        <h2>{fitting.with_noun("step count fits", "step counts fit")}</h2>
        <p>
          "The recommended stair has {best.count()} steps, counting the one onto the upper floor."
        </p>
      } else if plan.allows_one_step and plan.job.turn is none {
        <h2>"No stair of two or more steps fits"</h2>
      } else {
        <h2 class="danger">"No stair fits"</h2>
        <p>"Every step count breaks a limit. Pick one to see where it goes wrong."</p>
        if plan.job.turn is not none and plan.options[0].count() == plan.job.fewest_steps() {
          <p>"A turn takes at least four steps."</p>
        }
      }
      if plan.allows_one_step {
        <p>
          "A single step would be within your limits on height. "
          "It needs no stringer, so it isn't drawn or checked here."
        </p>
      }
    </hgroup>
    <div class="option-list">
      for option in plan.options key option.count() {
        <Option
          stair={option}
          is_recommended={plan.recommended == option}
          is_shown={option == shown}
        />
      }
    </div>
  </section>
}

view Option(stair: Stair, is_recommended: Bool, is_shown: Bool) {
  live broken = broken_by(stair)

  <button
    id="steps-{stair.count()}"
    class="plain option"
    class.misfit={not @broken.is_empty()}
    aria-pressed={is_shown}
    on.click={session.choose(if is_recommended { none } else { Choice { count: stair.count() } })}
  >
    <span class="count"><b>"{stair.count()}"</b>" steps"</span>
    <span class="size"><Prose text="{wording.step_heights(stair)} high"/></span>
    <span class="size"><Prose text="{stair.job.tape.show(stair.depth)} deep"/></span>
    if stair.job.turn is not none { <span class="size">"Landing at step {stair.landing}"</span> }
    <span class="outcome">
      if is_recommended {
        <span class="best"><Icon name={icons.star}/>"Recommended"</span>
      } else if @broken.is_empty() {
        <span class="fitting success"><Icon name={icons.check}/>"Fits"</span>
      }
      for limit in @broken {
        <span class="breach danger">
          <b>"{limit.label}:"</b>" "<span><Prose text={wording.shortfall(stair, limit)}/></span>
        </span>
      }
    </span>
  </button>
}
