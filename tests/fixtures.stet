// Short ways to write the points, frames and warps that many tests use. This isn't a .tests file,
// so that the scripts in test/ can import it too.

import rubbersheet { Frame, Landmark, Point, Warp, rectangle }

pub fn points(pairs: [(Int, Int)]) -> List<Point> { pairs.map(((x, y)) => Point.at(x, y)) }

// Returns (0, 0), (side, 0), (side, side) and (0, side).
pub fn square(side: Int) -> List<Point> { rectangle(Point.at(0, 0), Point.at(side, side)) }

// An uneven one, within square 6.
pub fn hexagon() -> List<Point> { points([(0, 1), (2, 0), (5, 0), (6, 4), (4, 6), (1, 4)]) }

pub fn landmark(x: Int, y: Int, to_x: Int, to_y: Int) -> Landmark {
  Landmark { source: Point.at(x, y), target: Point.at(to_x, to_y) }
}

pub fn paired(sources: [Point], targets: [Point]) -> List<Landmark> {
  List.filled_by(sources.size, i => Landmark { source: sources[i], target: targets[i] })
}

pub fn staying(sources: [Point]) -> List<Landmark> {
  sources.map(source => Landmark { source, target: source })
}

pub fn pinned_square(side: Int) -> Frame { Frame.pinned(square(side)) }

// Square 12, with one landmark that's joined to the four corners.
pub fn pyramid() -> Warp { Warp(pinned_square(12), [landmark(6, 6, 8, 4)]) }
