import ./outline { Outline }
import ./point { Point }
import /tests/fixtures { hexagon, square }
import /tests/spots { Spot }

fn expect_delaunay(corners: [Point], sources: [Point]) {
  outline = Outline.of(corners) else panic("it's convex")
  inner = Set.of(sources).keys().filter(p => outline.holds(p) and not corners.has(p))
  sheet = Sheet(outline, inner)
  mesh = triangulate(sheet)

  // By Euler's formula, this many faces use every vertex.
  on_frame = sheet.points.count(p => List.filled_by(corners.size, i => outline.side(i, p)).has(0))
  expect mesh.faces().size == 2 * sheet.points.size - on_frame - 2
  for face in mesh.faces() {
    expect sheet.is_upright(face) and face.rotations().all(side => mesh.has(side))
    t = sheet.triangle(face)
    expect not sheet.points.any(p => is_in_circle(t.a, t.b, t.c, p))
  }

  expect mesh.faces().sum(face => face.rotations().count(side => mesh.across(side) is none))
    == on_frame
}

test "no triangle's circle has a point inside it" (spots: List<Spot<6>>) {
  sources = spots.map(spot => spot.point())
  expect_delaunay(square(6), sources)
  expect_delaunay(hexagon(), sources)
}

test "a full grid is triangulated" {
  sources = List.filled_by(81, i => Point.at(i / 9, i % 9))
  expect_delaunay(square(8), sources)
}
