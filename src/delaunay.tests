import ./frame { rectangle }
import ./outline { Outline }
import ./point { Point }

// On so small a grid, many points are in line, on one circle or on the frame.
data Spot { x: Int where 0 <= it <= 6, y: Int where 0 <= it <= 6 }

fn expect_delaunay(corners: [Point], points: [Point]) {
  outline = Outline.of(corners) else panic("it's convex")
  inner = Set.of(points).keys().filter(p => outline.holds(p) and not corners.has(p))
  sheet = Sheet(outline, inner)
  mesh = triangulate(sheet)

  // By Euler's formula, this many faces use every vertex.
  on_frame = sheet.points.count(p => List.filled_by(corners.size, i => outline.side(i, p)).has(0))
  expect mesh.faces().size == 2 * sheet.points.size - on_frame - 2
  for face in mesh.faces() {
    expect sheet.is_upright(face) and face.rotations().all(side => mesh.has(side))
    t = sheet.triangle(face)
    expect not sheet.points.any(p => is_in_circle(t.a, t.b, t.c, p))
  }

  expect mesh.faces().sum(face => face.rotations().count(side => mesh.across(side) is none))
    == on_frame
}

test "no triangle's circle has a point inside it" (spots: List<Spot>) {
  points = spots.map(spot => Point.at(spot.x, spot.y))
  expect_delaunay(rectangle(Point.at(0, 0), Point.at(6, 6)), points)
  hexagon = [(0, 1), (2, 0), (5, 0), (6, 4), (4, 6), (1, 4)]
  expect_delaunay(hexagon.map(((x, y)) => Point.at(x, y)), points)
}

test "a full grid is triangulated" {
  points = List.filled_by(81, i => Point.at(i / 9, i % 9))
  expect_delaunay(rectangle(Point.at(0, 0), Point.at(8, 8)), points)
}
