// Checks that a mesh's faces tile a sheet: they fill its outline, with no gap and no overlap.
//
// Comparing every two faces would be too slow, so the check only asks that
// - each face is upright,
// - each edge has a face on its other side, or else lies along the outline, and
// - one point, the anchor, is in just one face.
// A point that crosses an edge leaves one face and enters another, so every point is covered as
// often as the anchor is.

import ./mesh { Face, Mesh }
import ./point { Point, area_along }
import ./sheet { Sheet }

part tiling_proofs

pub fn check_tiling(mesh: Mesh, sheet: Sheet) -> Bool {
  claim if result and sheet.is_enclosed() { is_tiling(mesh, sheet) }

  faces = mesh.faces()
  if not mesh.check_joints(sheet.points.size) or not faces.all(face => sheet.is_upright(face)) {
    return false
  }

  prove every face: Face {
    if mesh.has(face) { sheet.has_upright(face) }
  } by {
    sheet.upright_from_any_edge(face)
  }

  mesh.outer_sides().all(side => check_on_outline(sheet, side)) and check_anchor(mesh, sheet, faces)
}

fn check_on_outline(sheet: Sheet, side: Face) -> Bool {
  claim if result { is_on_outline(sheet, side) }

  // The edge that starts at a corner is known, which saves a search on a frame of many corners.
  corner_count = sheet.outline.corners.size
  (first, last) = if side.a < corner_count { (side.a, side.a) } else { (0, corner_count - 1) }
  for edge in first..=last {
    if sheet.outline.side(edge, sheet.points[side.a]) == 0
        and sheet.outline.side(edge, sheet.points[side.b]) == 0
        and sheet.outline.side(edge, sheet.points[side.c]) > 0 {
      return true
    }
  }

  false
}

fn check_anchor(mesh: Mesh, sheet: Sheet, faces: [Face]) -> Bool {
  proved require every face: Face { faces.has(face) == (mesh.has(face) and face.starts_lowest()) }
  claim if result { has_anchor(mesh, sheet) }

  only = faces.first() else return false
  anchor = sheet.triangle(only).center()
  for i, face in faces {
    invariant every done in faces[..i] { sheet.covers(done, anchor) == (done == only) }

    if sheet.check_covers(face, anchor) != (face == only) { return false }
  }

  prove is_anchor(mesh, sheet, only, anchor)
  true
}

// No code or proof calls the next two lemmas, but don't remove them. They're the proof of what
// README.md promises: that the triangles cover the frame, with no gap and no overlap.

// There's no gap: some face covers each point within the outline.
pub proof fn has_no_gap(mesh: Mesh, sheet: Sheet, p: Point) {
  require is_tiling(mesh, sheet), sheet.outline.encloses(p)
  claim any face: Face { mesh.has(face) and sheet.covers(face, p) }

  anchor_exists(mesh, sheet)
  start = mesh.all_sides()[0]
  q = probe(mesh, sheet, p, start)
  probe_is_near(mesh, sheet, p, start)
  is_surrounded_once(mesh, sheet, q)
  face = mesh.all_sides().first_where(side => surrounds(sheet, side, q)) else return
  prove mesh.has(face) and sheet.covers(face, p)
}

// There's no overlap: a point that's strictly inside one face is in no other.
pub proof fn has_no_overlap(mesh: Mesh, sheet: Sheet, p: Point, face: Face, other: Face) {
  require is_tiling(mesh, sheet), mesh.has(face), mesh.has(other), sheet.covers(other, p)
  require sheet.depth(face, p) > 0,
    sheet.depth(face.next(), p) > 0,
    sheet.depth(face.next().next(), p) > 0
  claim other.is_same_as(face)

  covered_is_enclosed(mesh, sheet, other, p)
  probe_is_near(mesh, sheet, p, other)
  one_face_surrounds(mesh, sheet, probe(mesh, sheet, p, other), face, other)
}

// The faces that cover a point are joined by the edges that it's on. So a fact about one of them is
// true of all, if it carries across each such edge.
pub proof fn spreads_around(
  mesh: Mesh,
  sheet: Sheet,
  p: Point,
  fact: fn(Face) -> Bool,
  face: Face,
  other: Face,
) {
  require is_tiling(mesh, sheet),
    mesh.has(face),
    fact(face),
    mesh.has(other),
    sheet.covers(other, p)
  require every side: Face {
    if mesh.has(side) and fact(side) {
      sheet.covers(side, p)
        and fact(side.next())
        and (sheet.depth(side, p) > 0 or fact(mesh.across(side) else side))
    }
  }

  claim fact(other)

  covered_is_enclosed(mesh, sheet, other, p)
  (in_face, in_other) = (probe(mesh, sheet, p, face), probe(mesh, sheet, p, other))
  probe_is_near(mesh, sheet, p, face)
  probe_is_near(mesh, sheet, p, other)

  // A step from one probe to the other only crosses edges that p is on.
  patch = mesh.all_sides().filter(fact)
  prove every side: Face { patch.has(side) == (mesh.has(side) and fact(side)) }
  prove patch.has(face)
  count_is_constant(mesh, sheet, patch, in_face, in_other)
  prove patch.any(side => surrounds(sheet, side, in_other))
  found = patch.first_where(side => surrounds(sheet, side, in_other)) else return
  one_face_surrounds(mesh, sheet, in_other, found, other)
}

// The claims are written in terms of these definitions, which are never compiled.

pub spec fn is_tiling(mesh: Mesh, sheet: Sheet) -> Bool {
  mesh.is_joined(sheet.points.size)
    and sheet.is_enclosed()
    and sheet.is_unfolded(mesh)
    and (every side: Face {
      if mesh.has(side) and mesh.across(side) is none { is_on_outline(sheet, side) }
    })
    and has_anchor(mesh, sheet)
}

spec fn is_on_outline(sheet: Sheet, side: Face) -> Bool {
  any edge in 0..sheet.outline.corners.size { lies_along(sheet, side, edge) }
}

// Whether the face's first edge lies along this edge of the outline, with the face on the inner
// side.
spec fn lies_along(sheet: Sheet, side: Face, edge: Int) -> Bool {
  require 0 <= edge < sheet.outline.corners.size

  sheet.has_vertices(side)
    and sheet.outline.depth(edge, sheet.points[side.a]) == 0
    and sheet.outline.depth(edge, sheet.points[side.b]) == 0
    and sheet.outline.depth(edge, sheet.points[side.c]) > 0
}

spec fn has_anchor(mesh: Mesh, sheet: Sheet) -> Bool {
  any only: Face {
    any anchor: Point { is_anchor(mesh, sheet, only, anchor) }
  }
}

spec fn is_anchor(mesh: Mesh, sheet: Sheet, only: Face, anchor: Point) -> Bool {
  mesh.has(only) and only.starts_lowest() and every face: Face {
    if mesh.has(face) and face.starts_lowest() { sheet.covers(face, anchor) == (face == only) }
  }
}
