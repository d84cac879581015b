import ./delaunay { triangulate }
import ./fraction { Fraction }
import ./outline { Outline }
import /tests/fixtures { points }
import /tests/spots { Spot }

fn transposed(p: Point) -> Point { Point(p.y(), p.x()) }

// Returns the point that's a tiny part of the way from p to q.
fn nudged(p: Point, q: Point) -> Point {
  part = Fraction(1, 1_000)
  Point(p.x().add(q.x().sub(p.x()).mul(part)), p.y().add(q.y().sub(p.y()).mul(part)))
}

test "a line comes in by a face that holds its first stretch, on either side" (
  spots: List<Spot<4>>,
) {
  corners = points([(0, 0), (4, 0), (4, 2), (2, 4), (0, 4)])
  outline = Outline.of(corners) else panic("it's convex")
  inner = Set.of(spots.map(spot => spot.point()))
    .keys()
    .filter(p => outline.holds(p) and not corners.has(p))
  source = Sheet(outline, inner)
  mesh = triangulate(source)
  rim = Rim(mesh, corners.size)

  target =
    Sheet(Outline.of(corners.map(transposed)) else panic("it's convex"), inner.map(transposed))
  sheet = if each(true, false) { source } else { target }
  grid = List.filled_by(25, i => Point.at(i / 5, i % 5)).filter(p => sheet.outline.holds(p))
  for start in grid.filter(p => [0, 1, 2, 3, 4].any(edge => sheet.outline.side(edge, p) == 0)) {
    expect sheet.check_covers(rim.entrance(mesh, sheet, [start]), start)
    for next in grid {
      face = rim.entrance(mesh, sheet, [start, start, next])
      expect sheet.check_covers(face, start) and sheet.check_covers(face, nudged(start, next))
    }
  }
}
