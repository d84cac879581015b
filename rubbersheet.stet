// Reversible rubber sheet warps. A Warp stretches the sheet inside a Frame so that each Landmark's
// source lands exactly on its target, and carries points and polylines either way in exact
// fractions. README.md has an example.

pub module

import ./src/fraction
import ./src/frame
import ./src/framing
import ./src/misses
import ./src/point
import ./src/refusal
import ./src/trim
import ./src/warp
import ./src/weed

pub type Fraction = fraction.Fraction
pub type Point = point.Point
pub type Landmark = frame.Landmark
pub type Frame = frame.Frame
pub type FrameError = frame.FrameError
pub type Warp = warp.Warp
pub type Piece = warp.Piece
pub type Outside = warp.Outside
pub type Trimmed = trim.Trimmed
pub type Refusal = refusal.Refusal
pub type Reason = refusal.Reason
pub type Framing = framing.Framing
pub type Finding = misses.Finding
pub type Miss = misses.Miss
pub type Weeded = weed.Weeded
pub type Dropped = weed.Dropped
pub type DropReason = weed.DropReason
pub type NegativeTolerance = weed.NegativeTolerance

// Returns the four corners of the upright rectangle that has these two as opposite corners.
pub fn rectangle(corner: Point, opposite: Point) -> List<Point> {
  frame.rectangle(corner, opposite)
}

// Says how far each landmark's target is from where the landmarks with other sources would put it,
// with the longest miss first. It works even on landmarks that a Warp would refuse.
pub fn check_landmarks(within: Framing, landmarks: [Landmark]) -> List<Finding> fails FrameError {
  misses.check_landmarks(within, landmarks)
}

// Drops landmarks, the worst first, until none misses by more than the tolerance and the rest make
// a warp. The tolerance is a distance on the target. Look at the result's `unchecked`, which lists
// the kept landmarks that the others couldn't check.
pub fn weed_landmarks(within: Framing, landmarks: [Landmark], tolerance: Fraction) -> Weeded
    fails NegativeTolerance | FrameError {
  weed.weed_landmarks(within, landmarks, tolerance)
}
