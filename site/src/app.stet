// The page: the form on one side, and the stair or what the form lacks on the other.
import icons { Icon }
import widgets/dialog
import widgets/toasts
import ./checks { Checks }
import ./choice { stair_to_show }
import ./chosen_stair { ChosenStair }
import ./cutting { Cutting }
import ./entries { Mistake }
import ./job { Job }
import ./job_form { JobForm }
import ./options { Options }
import ./plan { Plan }
import ./prose { Prose }
import ./session
import ./working { Working }

view Page() {
  <div class="tape-edge"></div>
  <div class="page">
    <Masthead/>
    <JobForm/>
    <main id="results">
      match session.outcome {
        :job(job) => <Results job={job}/>
        :mistakes(mistakes) => <Mistakes mistakes={mistakes}/>
      }
    </main>
  </div>
  <dialog.ConfirmDialog/>
  <toasts.ToastList/>
}

view Masthead() {
  <header class="masthead">
    <hgroup>
      <h1>"Stairs That Fit"</h1>
      <p>"Find the steps that suit your space, and the marks to cut them by."</p>
    </hgroup>
    <div class="row screen-only">
      <button class="ghost" on.click={session.start_over()}>
        <Icon name={icons.rotate_ccw}/>"Start over"
      </button>
      <button class="ghost" on.click={session.copy_link()}>
        <Icon name={icons.link}/>"Copy link"
      </button>
      <button class="primary" on.click={Window.print()}><Icon name={icons.printer}/>"Print"</button>
    </div>
  </header>
}

view Results(job: Job) {
  live plan = Plan(job)
  live stair = stair_to_show(@plan, session.chosen)

  <Options plan={@plan} shown={@stair}/>
  <ChosenStair plan={@plan} stair={@stair}/>
  <Checks stair={@stair}/>
  <Working stair={@stair}/>
  <Cutting stair={@stair}/>
  <p class="footnote muted">
    "The example limits aren't a building code, so enter the ones that apply where you build. "
    if job.turn is none {
      "This page checks the shape of one straight flight, and not its strength, landings or rails."
    } else {
      "This page checks the shape of the flights and the landing, and not their strength or rails."
    }
  </p>
}

// No stair is shown meanwhile, since one from earlier figures could be mistaken for the answer.
view Mistakes(mistakes: [Mistake]) {
  <section class="mistakes">
    <hgroup role="status">
      <h2>"Waiting for {mistakes.size.with_noun("measurement", "measurements")}"</h2>
      <p>"Your stair will be drawn as soon as the form is complete."</p>
    </hgroup>
    <ul>
      for mistake in mistakes {
        <li>
          <button class="link" on.click={Window.focus("field-{mistake.field.name}")}>
            "{mistake.field.label}:"
          </button>
          " "<Prose text={mistake.message}/>
        </li>
      }
    </ul>
  </section>
}
