// What it means for a warp to take one point to another, and why each point has only one image.

import ./mesh { Face, Mesh }
import ./point { Point }
import ./sheet { Sheet }
import ./tiling { covered_is_enclosed, is_tiling, spreads_around }
import ./triangle { carry, corresponds }

// Whether some face holds p, and q is at the same place in that face on the other side.
pub spec fn is_image(mesh: Mesh, from: Sheet, p: Point, to: Sheet, q: Point) -> Bool {
  any face: Face { carries(mesh, face, from, p, to, q) }
}

pub spec fn carries(mesh: Mesh, face: Face, from: Sheet, p: Point, to: Sheet, q: Point) -> Bool {
  from.is_in_face(mesh, face, p)
    and to.is_in_face(mesh, face, q)
    and corresponds(from.shape(face), p, to.shape(face), q)
}

// Returns the image of a point that the face holds.
pub fn carry_in(mesh: Mesh, face: Face, from: Sheet, to: Sheet, point: Point) -> Point {
  claim if from.is_in_face(mesh, face, point) and to.has_upright(face) {
    carries(mesh, face, from, point, to, result)
  }

  carried = carry(point, from.triangle(face), to.triangle(face))
  proof if from.is_in_face(mesh, face, point) and to.has_upright(face) {
    triangle.inside_stays_inside(from.shape(face), point, to.shape(face), carried)
  }

  carried
}

pub proof fn carries_from_any_edge(
  mesh: Mesh,
  face: Face,
  side: Face,
  from: Sheet,
  p: Point,
  to: Sheet,
  q: Point,
) {
  require is_tiling(mesh, from), to.is_unfolded(mesh), side.is_same_as(face)
  require carries(mesh, face, from, p, to, q)
  claim carries(mesh, side, from, p, to, q) and from.covers(side, p)

  carries_from_next_edge(mesh, face, from, p, to, q)
  carries_from_next_edge(mesh, face.next(), from, p, to, q)
}

pub proof fn image_is_mutual(mesh: Mesh, from: Sheet, p: Point, to: Sheet, q: Point) {
  require is_image(mesh, from, p, to, q)
  claim is_image(mesh, to, q, from, p)
}

// Only a point that's within the outline has an image.
pub proof fn starts_inside(mesh: Mesh, from: Sheet, p: Point, to: Sheet, q: Point) {
  require is_tiling(mesh, from), is_image(mesh, from, p, to, q)
  claim from.outline.encloses(p)

  prove every face: Face {
    if carries(mesh, face, from, p, to, q) { from.outline.encloses(p) }
  } by {
    from.holds_what_it_covers(face, p)
    covered_is_enclosed(mesh, from, face, p)
  }
}

// Where faces meet, it doesn't matter which of them carries a point.
pub proof fn image_is_unique(mesh: Mesh, from: Sheet, p: Point, to: Sheet, q: Point, r: Point) {
  require is_tiling(mesh, from), to.is_unfolded(mesh)
  require is_image(mesh, from, p, to, q), is_image(mesh, from, p, to, r)
  claim q.coincides(r)

  prove every face: Face {
    every other: Face {
      if carries(mesh, face, from, p, to, q) and carries(mesh, other, from, p, to, r) {
        q.coincides(r)
      }
    }
  } by {
    faces_agree(mesh, face, other, from, p, to, q)
    triangle.image_is_unique(from.shape(other), p, to.shape(other), q, r)
  }
}

proof fn faces_agree(
  mesh: Mesh,
  face: Face,
  other: Face,
  from: Sheet,
  p: Point,
  to: Sheet,
  q: Point,
) {
  require is_tiling(mesh, from), to.is_unfolded(mesh)
  require carries(mesh, face, from, p, to, q), from.is_in_face(mesh, other, p)
  claim carries(mesh, other, from, p, to, q)

  prove every side: Face {
    if carries(mesh, side, from, p, to, q) {
      from.covers(side, p)
        and carries(mesh, side.next(), from, p, to, q)
        and (from.depth(side, p) > 0 or carries(mesh, mesh.across(side) else side, from, p, to, q))
    }
  } by {
    carries_from_next_edge(mesh, side, from, p, to, q)
    if from.depth(side, p) == 0 and mesh.across(side) is some(neighbor) {
      carries_across(mesh, side, neighbor, from, p, to, q)
    }
  }

  from.holds_what_it_covers(other, p)
  spreads_around(mesh, from, p, side => carries(mesh, side, from, p, to, q), face, other)
}

proof fn carries_from_next_edge(
  mesh: Mesh,
  face: Face,
  from: Sheet,
  p: Point,
  to: Sheet,
  q: Point,
) {
  require from.has_upright(face), to.has_upright(face), mesh.has(face.next())
  require carries(mesh, face, from, p, to, q)
  claim from.covers(face, p) and carries(mesh, face.next(), from, p, to, q)

  from.holds_what_it_covers(face, p)
  from.holds_what_it_covers(face.next(), p)
  to.holds_what_it_covers(face, q)
  to.holds_what_it_covers(face.next(), q)
  triangle.from_next_corner(from.shape(face), p, to.shape(face), q)
}

pub proof fn carries_across(
  mesh: Mesh,
  face: Face,
  neighbor: Face,
  from: Sheet,
  p: Point,
  to: Sheet,
  q: Point,
) {
  require from.is_unfolded(mesh), to.is_unfolded(mesh), mesh.across(face) == neighbor
  require carries(mesh, face, from, p, to, q), from.depth(face, p) == 0
  claim carries(mesh, neighbor, from, p, to, q)

  prove mesh.has(neighbor) and from.has_upright(neighbor) and to.has_upright(neighbor)

  triangle.neighbors_agree(
    from.shape(face),
    p,
    to.shape(face),
    q,
    from.shape(neighbor),
    to.shape(neighbor),
  )
  triangle.inside_stays_inside(from.shape(neighbor), p, to.shape(neighbor), q)
}

// The two positions of a vertex are each other's images.
pub proof fn vertex_is_carried(mesh: Mesh, from: Sheet, to: Sheet, vertex: Size) {
  require is_tiling(mesh, from), to.is_unfolded(mesh), vertex < from.points.size
  claim vertex < to.points.size and is_image(mesh, from, from.points[vertex], to, to.points[vertex])

  prove every face: Face {
    if mesh.has(face) and face.a == vertex {
      vertex < to.points.size
        and carries(mesh, face, from, from.points[vertex], to, to.points[vertex])
    }
  } by {
    from.shape(face).corner_corresponds(to.shape(face))
    to.shape(face).corner_corresponds(from.shape(face))
  }
}
