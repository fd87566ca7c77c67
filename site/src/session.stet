// The page's state, which the browser keeps between visits.
import json { Json }
import storage
import widgets/toasts
import ./choice { Choice }
import ./entries { Entries }
import ./field { Field }
import ./tape { Tape }

data Work { entries: Entries = Entries {}, choice: Choice? = none }
Work is Json

live work = storage.slot("stairs-that-fit", Work {})

pub live entered: Entries = @work.value.entries
pub live chosen: Choice? = @work.value.choice
pub live outcome = @entered.outcome()

pub fn enter(field: Field, text: Str) { @work.change(it => it.entries.typed[field] = text) }

pub fn change_tape(tape: Tape) {
  if tape.unit != @entered.tape.unit and not @entered.typed.is_empty() {
    toasts.show(
      "Your lengths are kept as you measured them. Start over for an example in {tape.unit.name}."
    )
  }

  @work.change(it => it.entries.change_tape(tape))
}

pub fn choose(choice: Choice?) { @work.change(it => it.choice = choice) }
