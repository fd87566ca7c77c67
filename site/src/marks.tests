import ./job { Job }
import ./model { Model }
import ./samples { floored_house, house, left_turn, turned_house }
import ./steps { Count }
import ./tape { mm }
import ./variations { Variation }

const three_steps = Stair(Job { ..house, total_rise: 540 * mm }, 3, 240 * mm)

test "the marks for three steps of 180 by 240" {
  marks = layout_marks(three_steps)
  expect marks.map(mark => mark.along_edge) == [90 * mm, 390 * mm, 690 * mm]
  expect marks.map(mark => mark.run) == [0, 240 * mm, 480 * mm]
  expect marks.map(mark => mark.notch_height) == [some(150 * mm), some(330 * mm), none]
  expect marks.map(mark => mark.finished_level) == [180 * mm, 360 * mm, 540 * mm]
  expect board_length(three_steps.top_flight()) == 690 * mm
}

test "a stair that's built from the marks has even steps" (variation: Variation, count: Count) {
  job = variation.job()
  marks = layout_marks(each(variation.stair(), Stair(job, count, job.tape.round(250 * mm))))

  // Heights are from the subfloor here, as they would be on site.
  var underfoot: Int = job.lower_flooring, built = List<Int>()
  for mark in marks {
    expect [mark.along_edge, mark.run, mark.notch_height else 0].all(it => it % job.tape.mark == 0)
    surface = match mark.notch_height {
      some(height) => height + job.tread_thickness
      none => job.floor_height() + job.upper_flooring
    }

    built.push(surface - underfoot)
    underfoot = surface
  }

  expect built == marks.map(mark => mark.step_height)
  expect built.all(a => built.all(b => a - b <= job.tape.mark))
}

test "rounding doesn't build up along the edge" {
  // Each step is 308.058 along the edge, and the first mark is at 87.65.
  expect board_length(Stair(house, 15, 250 * mm).top_flight()) == 4400 * mm

  // Each is 324.4996 here, and the first is at 83.21. Rounded steps would come to 4619.
  expect board_length(Stair(house, 15, 270 * mm).top_flight()) == 4626 * mm
}

test "each tick along the edge is at the tip of its notch" (variation: Variation) {
  (stair, at) =
    each((variation.stair(), 0), (variation.turned_stair(), 0), (variation.turned_stair(), 1))
  flight = stair.flights()[at]
  surfaces = Model(stair).stringers()[at].surfaces
  (job, marks) = (stair.job, marks_for(flight))
  (rise, run) = (F64(surfaces[marks.size] - surfaces[0]), F64(marks.size * stair.depth))

  // The tape runs from tip to tip. It starts square across the board from the stringer's toe.
  tips = surfaces[1..].map(surface => F64(surface - job.tread_thickness))
  var exact = tips[0] * rise / (rise * rise + run * run).sqrt()
  for index, mark in marks {
    if index > 0 {
      climb = tips[index] - tips[index - 1]
      exact += (climb * climb + F64(stair.depth * stair.depth)).sqrt()
    }

    // The code drops any part of a 25 nm tick before it rounds to the tape.
    expect F64(mark.along_edge).is_near(exact, F64(job.tape.mark / 2 + 1))
  }

  expect board_length(flight) == marks.map(mark => mark.along_edge).max()
}

test "a stringer that's cut through its ticks has each notch within a mark of its height" (
  variation: Variation,
) {
  stair = variation.stair()
  tips = layout_marks(stair).filter_map(mark => (mark.along_edge, try mark.notch_height))
  (first, last) = (tips[0], tips[tips.size - 1])

  // The edge is straight, so once its first and last tips are at their heights, the rest follow.
  (length, climb) = (last.0 - first.0, last.1 - first.1)
  for (along, height) in tips {
    expect ((along - first.0) * climb - (height - first.1) * length).abs()
      <= stair.job.tape.mark * length
  }
}

test "the marks and the deck for a turn of five steps" {
  stair = Stair(Job { ..turned_house, total_rise: 900 * mm }, 5, 240 * mm)
  marks = layout_marks(stair)
  expect marks.map(mark => mark.along_edge / mm) == [90, 390, 108, 408, 708]
  expect marks.map(mark => mark.run / mm) == [0, 240, 0, 240, 480]
  expect marks.map(mark => mark.notch_height)
    == [some(150 * mm), none, some(180 * mm), some(360 * mm), none]
  expect marks.map(mark => mark.finished_level / mm) == [180, 360, 540, 720, 900]

  // The upper foot is 226.7 long.
  expect (stair.deck_height(), stair.deck_length(left_turn)) == (330 * mm, 1167 * mm)
}

test "a landing's own flooring moves the deck, and the upper stringer's cuts with it" {
  // The treads are 40 thick. The upper foot is (280 × 300 − first notch × 240) ÷ 180.
  (flooring, deck, length, notches, along_edge) = each(
    (10, 360, 1207, [150, 150, 330], [90, 390, 90, 390, 690]),
    (40, 330, 1167, [150, 180, 360], [90, 390, 108, 408, 708]),
    (70, 300, 1127, [150, 210, 390], [90, 390, 126, 426, 726]),
  )
  stair = Stair(Job { ..floored_house(flooring * mm), total_rise: 900 * mm }, 5, 240 * mm)
  marks = layout_marks(stair)
  expect (stair.deck_height(), stair.deck_length(left_turn)) == (deck * mm, length * mm)
  expect marks.filter_map(mark => (try mark.notch_height) / mm) == notches
  expect marks.map(mark => mark.along_edge / mm) == along_edge
  expect marks.map(mark => mark.finished_level / mm) == [180, 360, 540, 720, 900]
}

test "a turn that's built from its marks and its deck has the straight stair's steps" (
  variation: Variation,
) {
  given = variation.turned_stair()
  job = if variation.is_on_marks { given.job } else { variation.boarded_job() }
  turned = Stair(job, given.count(), given.depth).landing_at(given.landing)
  straight = Stair(variation.job(), turned.count(), turned.depth)
  expect Model(turned).surfaces == Model(straight).surfaces
}

fn cuts(flight: Flight) -> List<(Int, Int?)> {
  marks_for(flight).map(mark => (mark.along_edge, mark.notch_height))
}

test "a deck is at the nearest mark and the treads stay put, unless that makes the steps uneven" (
  variation: Variation,
) {
  stair = variation.turned_stair()
  (built, mark) = (Model(stair), stair.job.tape.mark)
  expect built.is_even() and stair.deck_height() % mark == 0
  expect layout_marks(stair).all(it => (it.notch_height else 0) % mark == 0)

  straight = built.straightened()
  for step, surface in straight.surfaces {
    if step != stair.landing { expect (built.surfaces[step] - surface).abs() <= mark }
  }

  asked = straight.with_nearest_deck(stair.landing)
  if asked.is_even() {
    boarded = Stair(variation.boarded_job(), stair.count(), stair.depth).landing_at(stair.landing)
    expect built == asked and cuts(stair.first_flight()) == cuts(boarded.first_flight())
  }
}

test "flooring that's between two marks still gives even steps, from a deck that's on one" {
  // With tread stock, the steps are 180, 180, 181, 180, 180, 181, 180 and 180.
  (flooring, landing, deck, tenths) = each(
    // The nearest mark suits.
    (183, 2, 352, [1800, 1803, 1807, 1800, 1800, 1810, 1800, 1800]),
    // It would give 181.3 and 179.7, so the deck goes to the mark below.
    (183, 3, 532, [1800, 1800, 1803, 1807, 1800, 1810, 1800, 1800]),
    // Either mark would give a step under 180, so the tread of step 5 goes up.
    (183, 4, 713, [1800, 1800, 1810, 1803, 1807, 1800, 1800, 1800]),
  )
  stair = Stair(Job { ..floored_house(flooring * mm / 10), total_rise: 1442 * mm }, 8, 240 * mm)
    .landing_at(landing)
  expect stair.deck_height() == deck * mm
  expect layout_marks(stair).map(mark => mark.step_height) == tenths.map(it => it * mm / 10)
}
