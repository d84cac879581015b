// Vertices sorted into upright strips, so that a walk can start close to where it will end. Only
// speed depends on this.

import ./point { Point }

// Each strip's vertices run from bottom to top.
type Strip { leftmost: Size, vertices: List<Size> }

// The strips run from left to right, and there are about as many as there are vertices in each.
pub type Strips { strips: List<Strip> }

// The vertices are indexes into `points`.
pub fn Strips.new(points: [Point], vertices: [Size]) -> Strips {
  var by_x = copy vertices
  by_x.sort_with((a, b) => points[a].precedes(points[b]))

  var strips = List<Strip>()
  for chunk in by_x.chunks(by_x.size.isqrt() + 1) {
    var by_y = copy chunk
    by_y.sort_with((a, b) => points[a].is_below(points[b]))
    strips.push(Strip { leftmost: chunk[0], vertices: by_y })
  }

  Strips { strips }
}

// Returns a vertex that's usually close to p. There has to be at least one.
pub fn Strips.near(self, points: [Point], p: Point) -> Size {
  column = @strips[1..].partition_point(strip => not p.precedes(points[strip.leftmost]))
  vertices = @strips[column].vertices
  vertices[vertices[..vertices.size - 1].partition_point(vertex => points[vertex].is_below(p))]
}

// Returns the vertices up one strip and down the next, so that each is close to the one before.
pub fn Strips.tour(self) -> List<Size> {
  var tour = List<Size>()
  for column, strip in @strips {
    tour.append(if column % 2 == 0 { strip.vertices } else { strip.vertices.reversed() })
  }

  tour
}
