// Finds the Delaunay triangle that would hold a point if it weren't a vertex, without building the
// mesh again.

import graph
import ./mesh { Face, Mesh }
import ./point { Point, circle_side, is_in_circle }
import ./sheet { Sheet }

// Returns a face that holds p, in the Delaunay triangulation of the sheet's other points. Which one
// depends only on where those points are. The mesh has to be Delaunay, and p has to be within the
// outline and not one of its corners.
pub fn face_around(mesh: Mesh, sheet: Sheet, p: Point) -> Face {
  neighbors = neighbors_of(mesh, sheet, p)
  fan = List.filled_by(sheet.outline.corners.size - 2, i => Face { a: 0, b: i + 1, c: i + 2 })
  var face = fan.first_where(slice => sheet.check_covers(slice, p)) else panic("p is within it")

  // This is the simplex method. With the points lifted onto a bowl, the Delaunay triangle is the
  // one that's lowest above p, and a vertex in a triangle's circle can always replace one of its
  // corners.
  loop {
    before = face
    for vertex in neighbors {
      if not intrudes(sheet, face, vertex) { continue }
      choices = face.rotations().map(side => Face { ..side, c: vertex })
      face = choices.first_where(next => sheet.check_covers(next, p) and sheet.is_upright(next))
        else panic("the vertex can replace a corner")
    }

    if face == before { return face }
  }
}

// Returns the vertices that p is joined to, or would be if it were added. They include all that are
// on the circle of the face that's wanted.
fn neighbors_of(mesh: Mesh, sheet: Sheet, p: Point) -> List<Size> {
  start = sheet.locate(mesh, p).rotations()
  if start.first_where(side => sheet.points[side.a] == p) is some(spoke) {
    return mesh.joined_to(spoke.a)
  }

  sides = graph.reachable(start, side => {
    beyond = mesh.across(side) else return []
    corners = sheet.triangle(beyond)
    if is_in_circle(corners.a, corners.b, corners.c, p) { beyond.other_sides() } else { [] }
  })

  Set.of(sides.map(side => side.a)).keys()
}

// Whether a vertex is inside a face's circle. If it's on the circle, the leftmost of the four
// points counts as a little inside the circle of the other three. So points that share a circle
// have just one triangulation, which is a fan from the leftmost.
fn intrudes(sheet: Sheet, face: Face, vertex: Size) -> Bool {
  if vertex == face.a or vertex == face.b or vertex == face.c { return false }
  (corners, p) = (sheet.triangle(face), sheet.points[vertex])
  position = circle_side(corners.a, corners.b, corners.c, p)
  if position != 0 { return position > 0 }

  var base = face
  for side in face.other_sides() {
    if sheet.points[side.c].precedes(sheet.points[base.c]) { base = side }
  }

  p.precedes(sheet.points[base.c]) or sheet.side(base, p) < 0
}
