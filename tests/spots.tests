// Points for a test to generate. On a small grid, they often repeat, fall in line, share a circle
// or lie on the frame.

import rubbersheet { Point }

// A point of the grid from (0, 0) to (side, side).
pub data Spot<side> { x: Int where 0 <= it <= side, y: Int where 0 <= it <= side }

pub fn Spot.point(self) -> Point { Point.at(@x, @y) }
