// Reversible rubber sheet warps. A Warp stretches the sheet inside a Frame so that each Landmark's
// source lands exactly on its target, and carries points and polylines either way in exact
// fractions. README.md has an example.

pub module

import ./src/fraction
import ./src/frame
import ./src/point
import ./src/refusal
import ./src/warp

pub type Fraction = fraction.Fraction
pub type Point = point.Point
pub type Landmark = frame.Landmark
pub type Frame = frame.Frame
pub type FrameError = frame.FrameError
pub type Warp = warp.Warp
pub type Piece = warp.Piece
pub type Outside = warp.Outside
pub type Refusal = refusal.Refusal
pub type Reason = refusal.Reason

// Returns the four corners of the upright rectangle that has these two as opposite corners.
pub fn rectangle(corner: Point, opposite: Point) -> List<Point> {
  frame.rectangle(corner, opposite)
}
