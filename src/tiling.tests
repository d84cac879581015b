// No warp should ever fail the check, so these meshes are made by hand.

import ./frame { rectangle }
import ./mesh { Flip }
import ./outline { Outline }

// The vertices 0 to 3 are the corners of a square from (0, 0) to (4, 4). Each case is tried
// mirrored too.
fn tiles(others: [(Int, Int)], faces: [(Size, Size, Size)]) -> Bool {
  up = each(1, -1)
  outline = Outline.of(rectangle(Point.at(0, 0), Point.at(4, 4 * up))) else panic("it's convex")
  var mesh = Mesh.fan(0)
  for (a, b, c) in faces {
    face = Face { a, b, c }
    mesh.apply(Flip { before: [face, face], after: [face, face] })
  }

  check_tiling(mesh, Sheet(outline, others.map(((x, y)) => Point.at(x, y * up))))
}

test "a tiling may have vertices inside the frame and along its edges" {
  expect tiles([], [(0, 1, 2), (0, 2, 3)])
  expect tiles([(2, 2)], [(0, 1, 4), (1, 2, 4), (2, 3, 4), (3, 0, 4)])
  expect tiles([(1, 4), (3, 4)], [(0, 1, 2), (0, 2, 5), (0, 5, 4), (0, 4, 3)])
}

test "a gap is found" {
  expect not tiles([], [])
  expect not tiles([(2, 2)], [(0, 1, 4), (1, 2, 4), (2, 3, 4)])
}

test "a vertex that's no face's corner is found" {
  expect not tiles([(1, 2)], [(0, 1, 2), (0, 2, 3)])
}

test "a vertex that splits an edge on one side only is found" {
  expect not tiles([(2, 2)], [(0, 1, 2), (2, 3, 4), (3, 0, 4)])
}

test "an inverted or a flat face is found" {
  faces: List<(Size, Size, Size)> = [(0, 1, 4), (1, 2, 4), (2, 0, 4), (0, 2, 3)]
  expect tiles([(3, 1)], faces)
  expect not tiles([each((1, 3), (2, 2))], faces)
}

test "a face that has lost an edge to another is found" {
  expect not tiles([], [(0, 1, 3), (0, 1, 2), (0, 2, 3)])
}

test "a second layer is found, though each layer is a tiling" {
  expect not tiles([(0, 0), (4, 0), (4, 4), (0, 4)], [(0, 1, 2), (0, 2, 3), (4, 5, 7), (5, 6, 7)])
}
