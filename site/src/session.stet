// The page's state, which the browser keeps between visits.
import browser
import json { Json }
import router
import storage
import widgets/dialog
import widgets/toasts
import ./choice { Choice }
import ./entries { Entries }
import ./field { Field, Shape }
import ./tape { Tape }

data Work { entries: Entries = Entries {}, choice: Choice? = none }
Work is Json

live work = storage.slot("stairs-that-fit", Work {})

pub live entered: Entries = @work.value.entries
pub live chosen: Choice? = @work.value.choice
pub live outcome = @entered.outcome()

pub fn enter(field: Field, text: Str) { @work.change(it => it.entries.typed[field] = text) }

pub fn change_tape(tape: Tape) {
  if tape.unit != @entered.tape.unit and not @entered.typed.is_empty() {
    toasts.show(
      "Your lengths are kept as you measured them. Start over for an example in {tape.unit.name}."
    )
  }

  @work.change(it => it.entries.change_tape(tape))
}

pub fn change_shape(shape: Shape) { @work.change(it => it.entries.shape = shape) }

pub fn choose(choice: Choice?) { @work.change(it => it.choice = choice) }

pub action start_over() {
  skip if running

  if await may_replace_work("Start over from the example?") {
    @work.set(Work { entries: Entries { tape: @entered.tape, shape: :straight } })
  }
}

pub action copy_link() {
  skip if running

  query: Href = "?job={json.encode(@work.value)}"
  if await Clipboard.write("{window.location.origin}{window.location.pathname}{query}") {
    toasts.show("A link to this stair has been copied.", kind: :success)
  } else {
    toasts.show("This browser wouldn't copy the link.", kind: :error)
  }
}

task warn_of_lost_work {
  run while @work.is_unreadable

  toasts.show(
    "Your saved job couldn't be read, so this isn't that stair.",
    kind: :error,
    duration: 0s,
  )
}

task open_link {
  sent = router.query("job") else return

  // Otherwise a reload would undo whatever is changed after the link is opened.
  router.replace("/")
  shared = json.decode_strict<Work>(sent) catch _ {
    toasts.show(
      "That link is damaged, so this isn't the stair that was sent.",
      kind: :error,
      duration: 0s,
    )
    return
  }

  if shared != @work.value and await may_replace_work("Open the stair in this link?") {
    @work.set(shared)
  }
}

fn may_replace_work(question: Str) -> Bool {
  if @entered.typed.is_empty() { return true }
  await dialog.confirm(
    question,
    detail: "It will replace the measurements that you've entered.",
    accept: "Replace them",
    decline: "Keep mine",
  )
}
