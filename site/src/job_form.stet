// The form that the measurements are typed into.
import ./field { Field, Group, Shape, hint, traits }
import ./prose { Prose }
import ./session
import ./tape { Tape }

pub view JobForm() {
  <aside
    class="job-form"
    class.turning={session.entered.shape != :straight}
    aria-label="Measurements"
  >
    <fieldset>
      <legend>"Your tape's smallest mark"</legend>
      <div class="segmented full">
        for tape in Tape.all {
          <button aria-pressed={tape == session.entered.tape} on.click={session.change_tape(tape)}>
            {tape.show(tape.mark)}
          </button>
        }
      </div>
      <small class="full muted">
        match session.entered.tape.unit {
          :inches => <Prose text={`Write lengths as 105 1/2, 8' 9.5" or 18 mm.`}/>
          :millimeters => <Prose text={`Write lengths as 2650, 2.65 m or 3/4".`}/>
        }
      </small>
    </fieldset>
    <fieldset>
      <legend>"Shape"</legend>
      <div class="segmented full">
        for shape in Shape.all {
          <button
            aria-pressed={shape == session.entered.shape}
            on.click={session.change_shape(shape)}
          >
            {shape.label}
          </button>
        }
      </div>
      if session.entered.shape != :straight {
        <small class="full muted">"A quarter turn at a square landing, as you climb."</small>
      }
    </fieldset>
    for group in Group.all {
      <fieldset>
        <legend>{group.title}</legend>
        for field in Field.all if field.group == group and session.entered.has(field) {
          <LengthField field={field}/>
        }
      </fieldset>
    }
    <button class="primary see-stair" on.click={Window.scroll_to("results")}>
      "See the stair ↓"
    </button>
  </aside>
}

view LengthField(field: Field) {
  live mistake: Text? = match session.outcome {
    :mistakes(mistakes) => mistakes.first_where(it => it.field == field)?.message
    :job(_) => none
  }

  <div class="field" class.full={traits(field).takes_whole_row}>
    <label for="field-{field.name}">{field.label}</label>
    <input
      id="field-{field.name}"
      autocomplete="off"
      autocapitalize="off"
      spellcheck="false"
      aria-describedby="note-{field.name}"
      aria-invalid={@mistake is not none}
      disabled={not session.entered.needs(field)}
      value={session.entered.text(field)}
      on.input={session.enter(field, value)}
    />
    <small id="note-{field.name}" class={if @mistake is none { "muted" } else { "danger" }}>
      if @mistake is some(message) { <Prose text={message}/> } else { {hint(field) else ""} }
    </small>
  </div>
}
