// Reversible rubber sheet warps.

pub module

import ./src/fraction
import ./src/frame
import ./src/point

pub type Fraction = fraction.Fraction
pub type Point = point.Point
pub type Landmark = frame.Landmark
pub type Frame = frame.Frame
pub type FrameError = frame.FrameError

// Returns the four corners of the upright rectangle that has these two as opposite corners.
pub fn rectangle(corner: Point, opposite: Point) -> List<Point> {
  frame.rectangle(corner, opposite)
}
