import ./job { Job }
import ./samples { house }
import ./steps { Count }
import ./tape { mm }
import ./variations { Variation }

const three_steps = Stair(Job { ..house, rise: 540 * mm }, 3, 240 * mm)

test "the marks for three steps of 180 by 240" {
  marks = layout_marks(three_steps)
  expect marks.map(mark => mark.along_edge) == [90 * mm, 390 * mm, 690 * mm]
  expect marks.map(mark => mark.run) == [0, 240 * mm, 480 * mm]
  expect marks.map(mark => mark.notch_height) == [some(150 * mm), some(330 * mm), none]
  expect marks.map(mark => mark.finished_level) == [180 * mm, 360 * mm, 540 * mm]
  expect board_length(three_steps) == 690 * mm
}

test "the outline of three steps" {
  corners = [(0, 0), (0, 150), (240, 150), (240, 330), (480, 330), (480, 160), (266, 0)]
  expect outline(three_steps).map(((run, height)) => (run / mm, height / mm)) == corners
}

test "a stair that's built from the marks has even steps" (variation: Variation, count: Count) {
  job = variation.job()
  marks = layout_marks(each(variation.stair(), Stair(job, count, job.tape.round(250 * mm))))

  // Heights are from the subfloor here, as they would be on site.
  var underfoot: Int = job.lower_flooring, built = List<Int>()
  for mark in marks {
    expect [mark.along_edge, mark.run, mark.notch_height else 0].all(it => it % job.tape.mark == 0)
    surface = match mark.notch_height {
      some(height) => height + job.tread_thickness
      none => job.floor_height() + job.upper_flooring
    }

    built.push(surface - underfoot)
    underfoot = surface
  }

  expect built == marks.map(mark => mark.step_height)
  expect built.all(a => built.all(b => a - b <= job.tape.mark))
}

test "rounding doesn't build up along the edge" {
  // Each step is 308.058 along the edge, and the first mark is at 87.65.
  expect board_length(Stair(house, 15, 250 * mm)) == 4400 * mm

  // Each is 324.4996 here, and the first is at 83.21. Rounded steps would come to 4619.
  expect board_length(Stair(house, 15, 270 * mm)) == 4626 * mm
}
