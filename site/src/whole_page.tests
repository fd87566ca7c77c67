// Types generated jobs into the page, and holds what it shows to the model.
import test_tabs { BrowserTab, css, open_tab }
import ./job { Job }
import ./model { Model, all_that_fit }
import ./tape { Tape }
import ./variations { RiseRange, Variation }
import ./visits { column, deck, length, lengths, notch_lengths }

with test_tabs

fn enter(tab: BrowserTab, job: Job) {
  var entered: List<(Str, Int)> = [
    ("Height between floors", job.lower_flooring + job.total_rise - job.upper_flooring),
    ("Flooring below", job.lower_flooring),
    ("Flooring above", job.upper_flooring),
    ("Floor space", job.room),
    ("Tread thickness", job.tread_thickness),
    ("Riser thickness", job.riser_thickness),
    ("Nosing", job.nosing),
    ("Stringer width", job.board_width),
    ("Min throat", job.min_throat),
    ("Min foot length", job.min_foot_length),
    ("Min step height", job.min_height),
    ("Max step height", job.max_height),
    ("Min step depth", job.min_depth),
    ("Max step depth", job.max_depth),
  ]
  if job.ceiling is some(ceiling) {
    entered.push(("Ceiling opening", ceiling.opening))
    entered.push(("Upper floor depth", ceiling.thickness))
    entered.push(("Min headroom", ceiling.min_headroom))
  } else {
    tab.type("Ceiling opening", "")
  }

  if job.turn is some(turn) {
    tab.click(if turn.goes_left { "Turn left" } else { "Turn right" })
    entered.push(("Stair width", turn.width))
    entered.push(("Side space", turn.side_room))
    if turn.flooring is some(flooring) { entered.push(("Landing flooring", flooring)) }
    if job.ceiling is not none { entered.push(("Side opening", turn.side_opening)) }
  }

  for (label, size) in entered { tab.type(label, job.tape.show(size)) }
}

fn expect_to_show(tab: BrowserTab, model: Model) {
  (job, count) = (model.job, model.count())
  expect tab.texts(css("#steps-{count} .outcome")) == ["Recommended"]
  expect tab.count(css(".alert.danger, .checks .danger, .broken")) == 0
  notes = [model.needs_hanger(), model.is_thin_under_first_tread()]
  expect tab.count(css(".alert")) == notes.count(it => it)
  expect tab.has_text(css(".instructions"), "under the first tread")
    == model.is_thin_under_first_tread()
  expect tab.has_text(css(".instructions"), "hanger board") == model.needs_hanger()
  expect tab.has_text(css(".instructions"), "stringer misses") == model.ends_under_ceiling()
  treads = notch_lengths(tab, "only").map(notch => notch + job.tread_thickness)
  expect treads == model.surfaces[1..count]
  expect lengths(column(tab, ".cutting", "Run"))
    == List.filled_by(count, index => index * model.depth)

  var clearances: List<F64> = [model.throat(), model.shortest_foot()]
  if job.ceiling is some(ceiling) { clearances.insert(0, model.headroom(ceiling)) }
  expect lengths(column(tab, ".checks", "This stair"))[5..]
    == clearances.map(exact => exact.floor().to_int_clamped() / job.tape.mark * job.tape.mark)
}

test "the page shows the model's stairs, for each kind of flight on each tape" {
  set_time_limit(8m)
  (rise_range, tape) = (each(0..RiseRange.all.size), each(0..Tape.all.size))
  tab = open_tab("/")
  tab.click(Tape.all[tape].show(Tape.all[tape].mark))

  // Jobs are tried until one has a stair that fits.
  var seed = u32(100 * (rise_range * Tape.all.size + tape))
  loop {
    job = Variation {
      rise_range: RiseRange.all[rise_range],
      tape: Tape.all[tape],
      is_on_marks: true,
      seed,
    }.job()

    enter(tab, job)
    found = all_that_fit(job)
    expect Set.of(tab.texts(css(".option:not(.misfit) .count")))
      == Set.of(found.map(model => "{model.count()} steps"))
    is_one_step = job.min_height <= job.total_rise <= job.max_height
    expect tab.has_text(css(".options"), "A single step would") == is_one_step
    refusal = if is_one_step { "No stair of two or more steps fits" } else { "No stair fits" }
    expect tab.is_visible(refusal) == found.is_empty()
    if found.min_by(model => model.discomfort()) is some(best) {
      expect_to_show(tab, best)
      break
    }

    expect tab.count(css(".best")) == 0 and tab.count(css(".alert.danger")) == 2
    seed += 1
  }
}

test "a turn that's built from the page's deck and marks is the model's best" {
  set_time_limit(8m)
  kind = each(0..RiseRange.all.size)
  (rise_range, tape) = (RiseRange.all[kind], Tape.all[kind])
  jobs = List.filled_by(
    50,
    seed => Variation { rise_range, tape, is_on_marks: true, seed: u32(seed) }.turned_job(),
  )
  job = jobs.first_where(it => not all_that_fit(it).is_empty()) else panic("no turn fits")
  best = all_that_fit(job).min_by(model => model.discomfort()) else panic("no turn fits")
  tab = open_tab("/")
  tab.click(tape.show(tape.mark))
  enter(tab, job)
  expect tab.texts(css("#steps-{best.count()} .outcome")) == ["Recommended"]
  expect tab.count(css(".alert.danger, .checks .danger, .broken")) == 0
  expect lengths(column(tab, ".checks", "This stair"))[4..6] == best.spaces()

  base = length(deck(tab).height)
  built = notch_lengths(tab, "lower").map(notch => notch + job.tread_thickness)
    + [base + (job.turn?.flooring else job.tread_thickness)]
    + notch_lengths(tab, "upper").map(notch => base + notch + job.tread_thickness)
  expect built == best.surfaces[1..best.count()]
}
