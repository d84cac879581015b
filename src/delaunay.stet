// Delaunay triangulation, which avoids thin triangles as far as the points allow. Those are the
// ones that a small error in a landmark inverts.

import random
import ./mesh { Face, Mesh }
import ./point { is_in_circle }
import ./sheet { Sheet }
import ./strips { Strips }

// The sheet's outline has to run counterclockwise, and hold all of its points, which are distinct.
pub fn triangulate(sheet: Sheet) -> Mesh {
  var mesh = Mesh.fan(sheet.outline.corners.size)
  restore_circles(edit mesh, sheet, mesh.faces())

  var previous: Size = 0
  for vertex in insertion_order(sheet) {
    insert(edit mesh, sheet, vertex, previous)
    previous = vertex
  }

  mesh
}

// Adds a vertex, whose place is found by walking from `nearby`.
fn insert(edit mesh: Mesh, sheet: Sheet, vertex: Size, nearby: Size) {
  p = sheet.points[vertex]
  sides = sheet.locate_from(mesh, nearby, p).rotations()
  var suspects = copy sides[..]
  if sides.first_where(side => sheet.side(side, p) == 0) is some(side) {
    if mesh.across(side) is some(other) { suspects.extend(other.rotations()) }
    mesh.split_edge(side, vertex)
  } else {
    mesh.split_face(sides[0], vertex)
  }

  restore_circles(edit mesh, sheet, suspects)
}

// Flips edges until no face's circle has a vertex inside it. Only the first edges of the suspects
// may be wrong to begin with.
fn restore_circles(edit mesh: Mesh, sheet: Sheet, take suspects: List<Face>) {
  while suspects.pop() is some(suspect) {
    face = mesh.face_on(suspect.a, suspect.b) else continue
    flip = mesh.flip_of(face) else continue
    corners = sheet.triangle(face)
    if not is_in_circle(corners.a, corners.b, corners.c, sheet.points[flip.before[1].c]) {
      continue
    }

    mesh.apply(flip)
    for new_face in flip.after { suspects.extend(new_face.other_sides()) }
  }
}

// Returns the vertices that aren't corners, in random batches that double in size. That keeps the
// flips few for any layout, and touring each batch keeps the walks short. The seed is fixed, so the
// same points always give the same mesh.
fn insertion_order(sheet: Sheet) -> List<Size> {
  corner_count = sheet.outline.corners.size
  var vertices = List<Size>.filled_by(sheet.points.size - corner_count, i => corner_count + i)
  var rng = random.new(0)
  rng.shuffle(edit vertices)

  var order = List<Size>()
  while order.size < vertices.size {
    batch = vertices[order.size..].first_items(order.size + 1)
    order.append(Strips(sheet.points, batch).tour())
  }

  order
}
