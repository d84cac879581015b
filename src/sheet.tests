import ./frame { rectangle }

// A square with a vertex in its middle. It's mirrored if `height` is negative.
fn pinwheel(height: Int) -> (Sheet, Mesh) {
  outline = Outline.of(rectangle(Point.at(0, 0), Point.at(4, height))) else panic("it's convex")
  var mesh = Mesh.fan(4)
  mesh.split_edge(Face { a: 0, b: 2, c: 3 }, 4)
  (Sheet(outline, [Point.at(2, height / 2)]), mesh)
}

test "every point is found from every vertex" {
  up = each(1, -1)
  (sheet, mesh) = pinwheel(4 * up)
  p = Point.at(each(0..=4), each(0..=4) * up)
  face = sheet.locate_from(mesh, each(0..5), p)
  expect mesh.has(face) and sheet.is_upright(face)
  expect face.rotations().all(side => sheet.side(side, p) >= 0)
}

test "a walk passes the middle on the same side as its line does" {
  up = each(1, -1)
  (sheet, mesh) = pinwheel(4 * up)
  (y, expected) = each((1, [(0, 4), (1, 4)]), (3, [(4, 3), (4, 2)]))
  var crossed = List<(Int, Int)>()
  var face = Face { a: 3, b: 0, c: 4 }
  while sheet.exit(face, Point.at(0, y * up), Point.at(4, y * up)) is some(exit) {
    crossed.push((exit.a, exit.b))
    face = mesh.enter(exit)
  }

  expect crossed == expected
}
