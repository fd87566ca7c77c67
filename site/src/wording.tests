import ./limits { broken_by }
import ./variations { Variation }

test "no margin is made to look better than it is, or a whole mark worse" (variation: Variation) {
  stair = each(variation.stair(), variation.turned_stair())
  tape = stair.job.tape
  for made in Limit.all.filter_map(limit => check(stair, limit)) {
    gap = (made.actual - made.allowed).abs()
    if broken_by(stair).has(made.limit) {
      side = if made.actual > made.allowed { "over" } else { "under" }
      expect shortfall(stair, made.limit)
        == "{tape.show(gap.ceil_div(tape.mark) * tape.mark)} {side}"
    } else if gap < tape.mark {
      expect spare(tape, made.margin()) == "at the limit"
    } else {
      expect spare(tape, made.margin()) == "{tape.show(gap - gap % tape.mark)} to spare"
    }
  }
}
