// The work of a build has to keep in proportion to its landmarks. Every geometric test allocates,
// so the bytes that are allocated measure that work, and unlike a time they're the same on each
// run.

import math { tau }
import rubbersheet { Landmark, Point }
import sim
import ./fixtures { landmark, pinned_square }
import ./scenes { refusal_of }

const side = 1_000_000

fn work_for(landmarks: [Landmark]) -> Int {
  frame = pinned_square(side)
  sim.bytes_allocated(() => { _ = refusal_of(frame, landmarks) })
}

// Four times the landmarks should take about 4 times the work. A quadratic build takes 16 times.
fn expect_linear(landmarks_for: fn(Size) -> List<Landmark>) {
  expect work_for(landmarks_for(400)) < 8 * work_for(landmarks_for(100))
}

// Each flip along this road only cures a fold once the flip before it has been made.
test "a road that makes a quarter turn takes work in proportion to its landmarks" {
  expect_linear(count => List.filled_by(count, i => {
    along = side / 4 + side / 2 * i / count
    landmark(along, side / 2, side / 2, along)
  }))
}

// Landmarks along a curve make fans of thin triangles, in which folds depend on each other.
type Curve = road | two_roads | arch | ring | spiral

// Returns the point that's this far along, from 0 to 1. It's within 1 of the origin.
fn Curve.at(self, part: F64) -> (F64, F64) {
  across = 2.0 * part - 1.0
  match self {
    :road => (across, 0.0)
    :two_roads => (1.4 * across.abs() - 0.7, if across < 0.0 { -0.5 } else { 0.5 })
    :arch => (0.7 * across, 0.7 * across * across)
    :ring => turned((1.0, 0.0), part)
    :spiral => turned((part, 0.0), 2.0 * part)
  }
}

fn turned(p: (F64, F64), turns: F64) -> (F64, F64) {
  (cos, sin) = ((tau * turns).cos(), (tau * turns).sin())
  (p.0 * cos - p.1 * sin, p.0 * sin + p.1 * cos)
}

fn placed(p: (F64, F64)) -> Point {
  scaled = [p.0, p.1].map(n => (F64(side) * (0.5 + n / 3.0)).to_int_clamped(0, side))
  Point.at(scaled[0], scaled[1])
}

test "so does any curve that's turned by any angle, whether it's accepted or refused" {
  (curve, turns) = (each(Curve.all), F64(each(0..8)) / 8.0)
  expect_linear(count => List.filled_by(count, i => {
    p = curve.at(F64(i) / F64(count))
    Landmark { source: placed(p), target: placed(turned(p, turns)) }
  }))
}
