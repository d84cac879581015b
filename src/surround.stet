// Finds the Delaunay triangle that would hold a point if it weren't a vertex, nearly always without
// building the mesh again.

import graph
import ./delaunay { triangulate }
import ./mesh { Face, Mesh }
import ./point { Point, circle_side, is_in_circle }
import ./sheet { Sheet }
import ./triangle { Triangle }

// Returns a face that holds p, in the Delaunay triangulation of the sheet's other points. Where
// they share a circle, the choice doesn't depend on whether p is a vertex. The mesh has to be the
// one that `triangulate` gave, and p has to be within the outline and not one of its corners.
pub fn face_around(mesh: Mesh, sheet: Sheet, p: Point) -> Face {
  around = Surround(mesh, sheet, p)
  if around.tie.is_empty() { around.face } else { rebuilt_face(mesh, sheet, p) }
}

// As much as a point's neighbors can say about the face around it. If `tie` has any vertices, the
// face that's wanted may be another triangle of those, and which one depends on the whole sheet.
pub data Surround { neighbors: List<Size>, face: Face, tie: List<Size> }

pub fn Surround.new(mesh: Mesh, sheet: Sheet, p: Point) -> Surround {
  neighbors = neighbors_of(mesh, sheet, p)
  face = delaunay_face(sheet, neighbors, p)
  Surround { tie: tie_with_corner(sheet, face, neighbors), neighbors, face }
}

// Returns the vertices on the face's circle if there are four or more, but only with the corners.
fn tie_with_corner(sheet: Sheet, face: Face, neighbors: [Size]) -> List<Size> {
  corner_count = sheet.outline.corners.size
  if neighbors.all(vertex => vertex >= corner_count) { return [] }
  Triangle { a, b, c } = sheet.triangle(face)
  ring = neighbors.filter(vertex => circle_side(a, b, c, sheet.points[vertex]) == 0)
  if ring.size >= 4 and ring.count(vertex => vertex >= corner_count) < 4 { ring } else { [] }
}

// Such a tie has to go the way that it would in a warp of the other points. That depends on all of
// them, so this is slow, but only a few points beside the corners can need it.
fn rebuilt_face(mesh: Mesh, sheet: Sheet, p: Point) -> Face {
  left_out = sheet.points.find(p) else return sheet.locate(mesh, p)
  rest =
    Sheet(sheet.outline, sheet.points[sheet.outline.corners.size..].filter(other => other != p))
  face = rest.locate(triangulate(rest), p)
  renumbered = [face.a, face.b, face.c].map(vertex => vertex + Int(vertex >= left_out))
  Face { a: renumbered[0], b: renumbered[1], c: renumbered[2] }
}

// Returns each triangle of these vertices that holds p. However a tie among them is broken, the
// face around p is one of those.
pub fn faces_holding(sheet: Sheet, vertices: [Size], p: Point) -> List<Face> {
  all_faces(vertices).filter(face => sheet.is_upright(face) and sheet.check_covers(face, p))
}

// Returns each three of the vertices, both ways around.
fn all_faces(vertices: [Size]) -> List<Face> {
  var faces = List<Face>()
  for i, a in vertices {
    for j, b in vertices[..i] {
      for c in vertices[..j] { faces.extend([Face { a, b, c }, Face { a, b: c, c: b }]) }
    }
  }

  faces
}

// Returns the triangle of the corners and `neighbors` that holds p, and that none of them intrudes
// on.
fn delaunay_face(sheet: Sheet, neighbors: [Size], p: Point) -> Face {
  fan = List.filled_by(sheet.outline.corners.size - 2, i => Face { a: 0, b: i + 1, c: i + 2 })
  var face = fan.first_where(slice => sheet.check_covers(slice, p)) else panic("p is within it")

  // This is the simplex method. With the points lifted onto a bowl, the Delaunay triangle is the
  // one that's lowest above p, and a vertex in a triangle's circle can always replace one of its
  // corners.
  loop {
    before = face
    for vertex in neighbors {
      if not intrudes(sheet, face, vertex) { continue }
      choices = face.rotations().map(side => Face { ..side, c: vertex })
      face = choices.first_where(next => sheet.check_covers(next, p) and sheet.is_upright(next))
        else panic("the vertex can replace a corner")
    }

    if face == before { return face }
  }
}

// Returns the vertices that p is joined to, or would be if it were added. They include all that are
// on the circle of the face that's wanted.
fn neighbors_of(mesh: Mesh, sheet: Sheet, p: Point) -> List<Size> {
  start = sheet.locate(mesh, p).rotations()
  if start.first_where(side => sheet.points[side.a] == p) is some(spoke) {
    return mesh.joined_to(spoke.a)
  }

  sides = graph.reachable(start, side => {
    beyond = mesh.across(side) else return []
    corners = sheet.triangle(beyond)
    if is_in_circle(corners.a, corners.b, corners.c, p) { beyond.other_sides() } else { [] }
  })

  Set.of(sides.map(side => side.a)).keys()
}

// Whether a vertex is inside a face's circle. If it's on the circle, the leftmost of the four
// points counts as a little inside the circle of the other three. So points that share a circle
// have just one triangulation, which is a fan from the leftmost.
fn intrudes(sheet: Sheet, face: Face, vertex: Size) -> Bool {
  if vertex == face.a or vertex == face.b or vertex == face.c { return false }
  (corners, p) = (sheet.triangle(face), sheet.points[vertex])
  position = circle_side(corners.a, corners.b, corners.c, p)
  if position != 0 { return position > 0 }

  var base = face
  for side in face.other_sides() {
    if sheet.points[side.c].precedes(sheet.points[base.c]) { base = side }
  }

  p.precedes(sheet.points[base.c]) or sheet.side(base, p) < 0
}
