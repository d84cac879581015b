// The work of a build has to keep in proportion to its landmarks. Every geometric test allocates,
// so the bytes that are allocated measure that work, and unlike a time they're the same on each
// run.

import rubbersheet { Landmark }
import sim
import ./scenes { landmark, pinned_square, refusal_of }

const side = 1_000_000

fn work_for(landmarks: [Landmark]) -> Int {
  frame = pinned_square(side)
  sim.bytes_allocated(() => { _ = refusal_of(frame, landmarks) })
}

// Four times the landmarks should take about 4 times the work. A quadratic build takes 16 times.
fn expect_linear(landmarks_for: fn(Size) -> List<Landmark>) {
  expect work_for(landmarks_for(400)) < 8 * work_for(landmarks_for(100))
}

// Each flip along this road only cures a fold once the flip before it has been made.
test "a road that makes a quarter turn takes work in proportion to its landmarks" {
  expect_linear(count => List.filled_by(count, i => {
    along = side / 4 + side / 2 * i / count
    landmark(along, side / 2, side / 2, along)
  }))
}
