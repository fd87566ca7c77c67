import ./variations { Variation }
import ./wording { step_heights }

test "a step height goes to the nearest mark that doesn't hide a broken limit" (
  variation: Variation,
) {
  stair = each(variation.stair(), variation.turned_stair())
  (tape, height) = (stair.job.tape, each(stair.steps.shortest, stair.steps.tallest))
  if tape == :millimeter or height % (inch / 64) == 0 { return }
  below = height - height % tape.mark
  limit = each(Limit.min_height, Limit.max_height)
  for allowed in [below, height - 1, height, height + 1, below + tape.mark] {
    made = Check { limit, actual: height, allowed }
    expect shown_step_height(tape, made)
      == [below + tape.mark, below]
        .filter(mark => made.margin() >= 0 or Check { ..made, actual: mark }.margin() < 0)
        .min_by(mark => (mark - height).abs())
  }

  expect not step_heights(stair).contains(".")
}
