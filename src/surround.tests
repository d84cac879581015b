import ./frame { rectangle }
import ./outline { Outline }
import /tests/fixtures { hexagon, points, square }
import /tests/spots { Spot }

// Expects the face around each point to be Delaunay, whether or not that point is a vertex.
fn expect_surrounded(corners: [Point], sources: [Point], probes: [Point]) {
  outline = Outline.of(corners) else panic("it's convex")
  inner = Set.of((sources + probes).filter(p => outline.holds(p) and not corners.has(p)))
  sheet = Sheet(outline, Set.of(sources).intersection(inner).keys())
  mesh = triangulate(sheet)
  for p in inner {
    face = face_around(mesh, sheet, p)
    t = sheet.triangle(face)
    expect sheet.is_upright(face) and sheet.check_covers(face, p)
    expect t.a != p and t.b != p and t.c != p

    others = sheet.points.filter(other => other != p)
    expect not others.any(other => is_in_circle(t.a, t.b, t.c, other))

    var ring = others.filter(other => circle_side(t.a, t.b, t.c, other) == 0)
    if ring.size >= 4 and ring.count(other => not corners.has(other)) < 4 {
      // The face is one that the other points' own mesh has.
      rest = Sheet(outline, others[corners.size..])
      found = [t.a, t.b, t.c].map(corner => others.find(corner) else panic("it's there"))
      expect triangulate(rest).has(Face { a: found[0], b: found[1], c: found[2] })
    } else {
      // Every Delaunay mesh has the edges around the ring, so no choice affects a point on one.
      ring_sides = face.rotations().filter(side => ring.all(other => sheet.side(side, other) >= 0))
      if ring_sides.any(side => sheet.side(side, p) == 0) { continue }

      // The face is a slice of the fan from the leftmost point on its circle.
      ring.sort_with((a, b) => a.precedes(b))
      expect ring_sides.any(side => sheet.points[side.c] == ring[0])
    }
  }
}

fn grid() -> List<Point> { List.filled_by(49, i => Point.at(i / 7, i % 7)) }

test "the face around a point is Delaunay among the other points" (spots: List<Spot<6>>) {
  sources = spots.map(spot => spot.point())
  expect_surrounded(square(6), sources, grid())
  expect_surrounded(hexagon(), sources, grid())
}

test "so is the face around each point of a full grid" { expect_surrounded(square(6), grid(), []) }

test "and around any point inside twelve that share a circle" {
  probes = List.filled_by(121, i => (i / 11 - 5, i % 11 - 5))
  ring = probes.filter(((x, y)) => x * x + y * y == 25) + List.filled(each(0, 1), (1, 2))
  expect_surrounded(rectangle(Point.at(-9, -9), Point.at(9, 9)), points(ring), points(probes))
}

test "a point may be on the edge between a tie of four sources and one that needs the corners" {
  sources = points([(5, 5), (0, 1), (2, 5), (5, 1), (2, 1), (0, 2)])
  expect_surrounded(square(6), sources, [Point.at(5, 2)])
}

test "a point is in one triangle for each way of cutting a square, or two if it's on the cut" {
  sheet = Sheet(Outline.of(square(6)) else panic("it's convex"), [])
  (p, expected) =
    each((Point.at(3, 1), 2), (Point.at(1, 1), 3), (Point.at(3, 3), 4), (Point.at(7, 1), 0))

  faces = faces_holding(sheet, [2, 0, 1, 3], p)
  expect faces.size == expected and Set.of(faces.map(face => face.from_lowest())).size == expected
  expect faces.all(face => sheet.is_upright(face) and sheet.check_covers(face, p))
}
