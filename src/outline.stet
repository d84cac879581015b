// A convex polygon: the frame as it lies on the source or on the target.

import ./point { Point, area, area_along, turn }

part outline_proofs

// `sense` is 1 if the corners run counterclockwise, and -1 if they run clockwise.
pub type Outline { pub readonly corners: List<Point>, pub readonly sense: Int }
  where corners.size >= 3 and (sense == 1 or sense == -1)
  // It's convex: no corner is beyond any edge.
  claim is_convex(@corners, @sense)

// Returns none unless the corners go once around a convex polygon, and it turns at each of them.
pub fn Outline.of(corners: [Point]) -> Outline? {
  claim if result is some(outline) { outline.corners == corners }

  [first, second, third, ..] = corners else return none
  sense = turn(first, second, third)
  if sense == 0 { return none }

  count = corners.size
  for i in 2..count {
    invariant every done in 2..i { passes_at(corners, sense, done) }

    if turn(corners[i - 1], corners[i], corners[(i + 1) % count]) != sense { return none }

    // A star also turns the same way at every corner. These tests rule it out: seen from the first
    // corner, the others have to come in order, within half a circle.
    if turn(first, corners[i - 1], corners[i]) != sense { return none }
    if turn(first, second, corners[i]) != sense { return none }
  }

  proof passing_is_convex(corners, sense)
  Outline { corners, sense }
}

// Whether p is inside the polygon or on one of its edges.
pub fn Outline.holds(self, p: Point) -> Bool {
  claim result == @encloses(p)

  for edge in 0..@corners.size {
    if @side(edge, p) < 0 { return false }
  }

  true
}

// Returns 1 if p is on the inner side of the edge that starts at this corner, -1 if it's on the
// outer side, and 0 if it's in line with it.
pub fn Outline.side(self, edge: Size, p: Point) -> Int {
  claim edge < @corners.size and result == @depth(edge, p).sign()

  turn(@corners[edge], @corners[(edge + 1) % @corners.size], p) * @sense
}

// Positive on the inner side of the edge that starts at this corner, and 0 in line with it.
pub spec fn Outline.depth(self, edge: Int, p: Point) -> Int {
  require 0 <= edge < @corners.size

  edge_depth(@corners, @sense, edge, p)
}

pub spec fn Outline.encloses(self, p: Point) -> Bool {
  every edge in 0..@corners.size { @depth(edge, p) >= 0 }
}

spec fn is_convex(corners: [Point], sense: Int) -> Bool {
  every corner in corners {
    every edge in 0..corners.size { edge_depth(corners, sense, edge, corner) >= 0 }
  }
}

spec fn edge_depth(corners: [Point], sense: Int, edge: Int, p: Point) -> Int {
  require 0 <= edge < corners.size

  area_along(sense, corners[edge], corners[if edge + 1 < corners.size { edge + 1 } else { 0 }], p)
}
