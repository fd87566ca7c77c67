// What it means to have enough wood, for the claims to hold the code to.
//
// These use only a stair's step heights, depth and job, and never divide or round. Don't have them
// call the code that they judge.
import ./stair { Stair }

// The notch for any of the steps leaves this much wood behind it.
pub spec fn has_throat(stair: Stair, wood: Int) -> Bool {
  every height in stair.steps.heights {
    reaches_at_most(height, height, stair.depth, stair.job.board_width - wood)
  }
}

// The first tread clears the subfloor, and the cut down from it ends inside the board, whichever of
// the steps the board is pitched for.
pub spec fn can_stand(stair: Stair) -> Bool {
  front = stair.job.lower_flooring + stair.steps.heights[0] - stair.job.tread_thickness
  front > 0 and every height in stair.steps.heights {
    reaches_at_most(front, height, stair.depth, stair.job.board_width - 1)
  }
}

// An upright cut reaches cut × depth ÷ √(height² + depth²) across a board that slopes by `height`
// in each `depth`. Both sides are squared here.
pub spec fn reaches_at_most(cut: Int, height: Int, depth: Int, reach: Int) -> Bool {
  reach >= 0 and (cut * depth) * (cut * depth) <= reach * reach * (height * height + depth * depth)
}
