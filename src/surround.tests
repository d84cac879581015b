import ./delaunay { triangulate }
import ./frame { rectangle }
import ./outline { Outline }

// On so small a grid, many points are in line, on one circle or on the frame.
data Spot { x: Int where 0 <= it <= 6, y: Int where 0 <= it <= 6 }

// Expects the face around each point to be Delaunay, whether or not that point is a vertex.
fn expect_surrounded(corners: [Point], points: [Point], probes: [Point]) {
  outline = Outline.of(corners) else panic("it's convex")
  inner = Set.of((points + probes).filter(p => outline.holds(p) and not corners.has(p)))
  sheet = Sheet(outline, Set.of(points).intersection(inner).keys())
  mesh = triangulate(sheet)
  for p in inner {
    face = face_around(mesh, sheet, p)
    t = sheet.triangle(face)
    expect sheet.is_upright(face) and sheet.check_covers(face, p)
    expect t.a != p and t.b != p and t.c != p

    others = sheet.points.filter(other => other != p)
    expect not others.any(other => is_in_circle(t.a, t.b, t.c, other))

    // The face is a slice of the fan from the leftmost point on its circle.
    var ring = others.filter(other => circle_side(t.a, t.b, t.c, other) == 0)
    ring.sort_with((a, b) => a.precedes(b))
    far = face.rotations().first_where(side => sheet.points[side.c] == ring[0])
    expect far is some(side) and ring.all(other => sheet.side(side, other) >= 0)
  }
}

fn grid() -> List<Point> { List.filled_by(49, i => Point.at(i / 7, i % 7)) }

test "the face around a point is Delaunay among the other points" (spots: List<Spot>) {
  points = spots.map(spot => Point.at(spot.x, spot.y))
  expect_surrounded(rectangle(Point.at(0, 0), Point.at(6, 6)), points, grid())
  hexagon = [(0, 1), (2, 0), (5, 0), (6, 4), (4, 6), (1, 4)]
  expect_surrounded(hexagon.map(((x, y)) => Point.at(x, y)), points, grid())
}

test "so is the face around each point of a full grid" {
  expect_surrounded(rectangle(Point.at(0, 0), Point.at(6, 6)), grid(), [])
}

test "and around any point inside twelve that share a circle" {
  square = List.filled_by(121, i => (i / 11 - 5, i % 11 - 5))
  ring = square.filter(((x, y)) => x * x + y * y == 25) + List.filled(each(0, 1), (1, 2))
  expect_surrounded(
    rectangle(Point.at(-9, -9), Point.at(9, 9)),
    ring.map(((x, y)) => Point.at(x, y)),
    square.map(((x, y)) => Point.at(x, y)),
  )
}
