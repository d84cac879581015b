// Why the check in tiling.stet is enough. None of it is compiled.
//
// The argument counts the faces around a probe, which is a point that's in line with no edge. The
// mesh lists each face from each of its edges, so one face counts as 3.

part of tiling

import ./vector_proofs {
  Vector, cramer, crossing_sign, crossings_add_up, det, det_is_area, det_symmetries,
  nudge_keeps_side, sign_of_product,
}

spec fn lift(sheet: Sheet, p: Point) -> Vector { Vector.of(sheet.outline.sense, p) }

spec fn vertex(sheet: Sheet, index: Size) -> Vector {
  opaque

  claim result.scale > 0

  if index < sheet.points.size {
    lift(sheet, sheet.points[index])
  } else {
    Vector { x: 0, y: 0, scale: 1 }
  }
}

// The same as Sheet.depth, for a vector.
spec fn depth(sheet: Sheet, side: Face, q: Vector) -> Int {
  det(vertex(sheet, side.a), vertex(sheet, side.b), q)
}

spec fn surrounds(sheet: Sheet, face: Face, q: Vector) -> Bool {
  depth(sheet, face, q) > 0
    and depth(sheet, face.next(), q) > 0
    and depth(sheet, face.next().next(), q) > 0
}

spec fn is_probe(mesh: Mesh, sheet: Sheet, q: Vector) -> Bool {
  q.scale > 0 and every side: Face {
    if mesh.has(side) {
      depth(sheet, side, q) > 0 or (depth(sheet, side, q) < 0 and mesh.across(side) is not none)
    }
  }
}

// Returns a probe that's a tiny way from p, toward the inside of a face.
spec fn probe(mesh: Mesh, sheet: Sheet, p: Point, face: Face) -> Vector {
  opaque
  first = nudge(mesh, sheet, lift(sheet, p), face.a)
  nudge(mesh, sheet, nudge(mesh, sheet, first, face.b), face.c)
}

spec fn nudge(mesh: Mesh, sheet: Sheet, q: Vector, toward: Size) -> Vector {
  opaque
  q.nudged(vertex(sheet, toward), 1 + farthest(sheet, mesh.all_sides(), vertex(sheet, toward)))
}

spec fn farthest(sheet: Sheet, sides: [Face], q: Vector) -> Int {
  claim result >= 0 and every side in sides { depth(sheet, side, q).abs() <= result }

  last = sides.last() else return 0
  max(farthest(sheet, sides[..sides.size - 1], q), depth(sheet, last, q).abs())
}

proof fn nudge_is_small(mesh: Mesh, sheet: Sheet, q: Vector, toward: Size, side: Face) {
  require mesh.has(side), q.scale > 0
  claim nudge(mesh, sheet, q, toward).scale > 0
  claim depth(sheet, side, nudge(mesh, sheet, q, toward)).sign()
    == if depth(sheet, side, q) != 0 {
      depth(sheet, side, q).sign()
    } else {
      depth(sheet, side, vertex(sheet, toward)).sign()
    }

  weight = 1 + farthest(sheet, mesh.all_sides(), vertex(sheet, toward))
  nudge_keeps_side(vertex(sheet, side.a), vertex(sheet, side.b), q, vertex(sheet, toward), weight)
}

// A probe is on p's side of each edge. If p is in line with one, the face's corners decide.
proof fn probe_side(mesh: Mesh, sheet: Sheet, p: Point, face: Face, side: Face) {
  spec q = probe(mesh, sheet, p, face)
  spec (a, b, c) = (vertex(sheet, face.a), vertex(sheet, face.b), vertex(sheet, face.c))

  require mesh.has(side), sheet.has_upright(side), sheet.has_upright(face)

  claim q.scale > 0 and depth(sheet, side, q) != 0
  claim if sheet.depth(side, p) != 0 { depth(sheet, side, q).sign() == sheet.depth(side, p).sign() }
  claim if sheet.depth(side, p) >= 0
      and depth(sheet, side, a) >= 0
      and depth(sheet, side, b) >= 0
      and depth(sheet, side, c) >= 0 {
    depth(sheet, side, q) > 0
  }

  first = nudge(mesh, sheet, lift(sheet, p), face.a)
  nudge_is_small(mesh, sheet, lift(sheet, p), face.a, side)
  nudge_is_small(mesh, sheet, first, face.b, side)
  nudge_is_small(mesh, sheet, nudge(mesh, sheet, first, face.b), face.c, side)
  same_depth(sheet, side, p)

  // The face's corners can't all be in line with the edge, since neither is flat.
  upright_has_depth(sheet, face)
  upright_has_depth(sheet, side)
  cramer(a, b, c, vertex(sheet, side.c), vertex(sheet, side.a), vertex(sheet, side.b))
  sign_of_product(det(a, b, c), depth(sheet, side, vertex(sheet, side.c)))
}

proof fn same_depth(sheet: Sheet, side: Face, p: Point) {
  require sheet.has_vertices(side)
  claim depth(sheet, side, lift(sheet, p)) == sheet.depth(side, p)

  det_is_area(sheet.outline.sense, sheet.points[side.a], sheet.points[side.b], p)
}

proof fn upright_has_depth(sheet: Sheet, face: Face) {
  require sheet.has_upright(face)
  claim depth(sheet, face, vertex(sheet, face.c)) > 0

  same_depth(sheet, face, sheet.points[face.c])
}

// What `probe` is for: it crosses no edge, and if the face covers p, it ends up inside the face.
proof fn probe_is_near(mesh: Mesh, sheet: Sheet, p: Point, face: Face) {
  spec q = probe(mesh, sheet, p, face)

  require is_tiling(mesh, sheet), mesh.has(face), sheet.outline.encloses(p)

  claim is_probe(mesh, sheet, q)
  claim every side: Face {
    if mesh.has(side) and sheet.depth(side, p) != 0 {
      depth(sheet, side, q).sign() == sheet.depth(side, p).sign()
    }
  }

  claim if sheet.covers(face, p) { surrounds(sheet, face, q) }

  prove every side: Face {
    if mesh.has(side) {
      depth(sheet, side, q) != 0
        and (sheet.depth(side, p) == 0
          or depth(sheet, side, q).sign() == sheet.depth(side, p).sign())
    }
  } by {
    probe_side(mesh, sheet, p, face, side)
  }

  prove every side: Face {
    if mesh.has(side) and mesh.across(side) is none { depth(sheet, side, q) > 0 }
  } by {
    probe_is_behind_outer_side(mesh, sheet, p, face, side)
  }

  prove mesh.has(face.next()) and mesh.has(face.next().next())
  probe_side(mesh, sheet, p, face, face)
  probe_side(mesh, sheet, p, face, face.next())
  probe_side(mesh, sheet, p, face, face.next().next())
  upright_has_depth(sheet, face)
  (a, b, c) = (vertex(sheet, face.a), vertex(sheet, face.b), vertex(sheet, face.c))
  det_symmetries(a, b, c)
  det_symmetries(b, c, a)
  det_symmetries(c, a, b)
}

proof fn probe_is_behind_outer_side(mesh: Mesh, sheet: Sheet, p: Point, face: Face, side: Face) {
  require mesh.has(side), sheet.has_upright(side), is_on_outline(sheet, side)
  require sheet.has_upright(face), sheet.is_enclosed(), sheet.outline.encloses(p)
  claim depth(sheet, side, probe(mesh, sheet, p, face)) > 0

  probe_side(mesh, sheet, p, face, side)
  outer_side_faces_inward(sheet, side, sheet.points[face.a])

  // No other corner of the face is beyond that side either.
  outer_side_faces_inward(sheet, side, sheet.points[face.b])
  outer_side_faces_inward(sheet, side, sheet.points[face.c])
}

// No point within the outline is beyond an edge that lies along it.
proof fn outer_side_faces_inward(sheet: Sheet, side: Face, p: Point) {
  require sheet.has_upright(side), is_on_outline(sheet, side), sheet.outline.encloses(p)
  claim sheet.depth(side, p) >= 0 and depth(sheet, side, lift(sheet, p)) >= 0

  same_depth(sheet, side, p)
  prove every edge in 0..sheet.outline.corners.size {
    if lies_along(sheet, side, edge) { sheet.depth(side, p) >= 0 }
  } by {
    depth_in_outline(sheet, side, p, edge)
    sign_of_product(sheet.depth(side, sheet.points[side.c]), sheet.outline.depth(edge, p))
    sign_of_product(sheet.depth(side, p), sheet.outline.depth(edge, sheet.points[side.c]))
  }
}

// A point that a face covers is within the outline, as the face's corners are.
pub proof fn covered_is_enclosed(mesh: Mesh, sheet: Sheet, face: Face, p: Point) {
  require is_tiling(mesh, sheet), mesh.has(face), sheet.covers(face, p)
  claim sheet.outline.encloses(p)

  (a, b, c) = (sheet.points[face.a], sheet.points[face.b], sheet.points[face.c])
  prove every edge in 0..sheet.outline.corners.size { sheet.outline.depth(edge, p) >= 0 } by {
    depth_in_outline(sheet, face, p, edge)
    sign_of_product(sheet.depth(face, c), sheet.outline.depth(edge, p))
    sign_of_product(sheet.depth(face.next(), p), sheet.outline.depth(edge, a))
    sign_of_product(sheet.depth(face.next().next(), p), sheet.outline.depth(edge, b))
    sign_of_product(sheet.depth(face, p), sheet.outline.depth(edge, c))
  }
}

// Cramer's rule, for an edge of the outline.
proof fn depth_in_outline(sheet: Sheet, face: Face, p: Point, edge: Int) {
  require sheet.has_upright(face), 0 <= edge < sheet.outline.corners.size
  claim sheet.depth(face, sheet.points[face.c]) > 0
  claim sheet.depth(face, sheet.points[face.c]) * sheet.outline.depth(edge, p)
    == sheet.depth(face.next(), p) * sheet.outline.depth(edge, sheet.points[face.a])
      + sheet.depth(face.next().next(), p) * sheet.outline.depth(edge, sheet.points[face.b])
      + sheet.depth(face, p) * sheet.outline.depth(edge, sheet.points[face.c])

  corners = sheet.outline.corners
  (m, n) = (corners[edge], corners[if edge + 1 < corners.size { edge + 1 } else { 0 }])
  cramer_of_points(
    sheet.outline.sense,
    sheet.points[face.a],
    sheet.points[face.b],
    sheet.points[face.c],
    p,
    m,
    n,
  )
}

proof fn cramer_of_points(sense: Int, a: Point, b: Point, c: Point, p: Point, m: Point, n: Point) {
  claim area_along(sense, a, b, c) * area_along(sense, m, n, p)
    == area_along(sense, b, c, p) * area_along(sense, m, n, a)
      + area_along(sense, c, a, p) * area_along(sense, m, n, b)
      + area_along(sense, a, b, p) * area_along(sense, m, n, c)
}

// Some faces of the mesh, each listed from all of its edges, that a step from p to q can't leave.
spec fn is_patch(mesh: Mesh, sheet: Sheet, patch: [Face], p: Vector, q: Vector) -> Bool {
  patch.all_distinct(side => side) and every side in patch {
    mesh.has(side)
      and patch.has(side.next())
      and ((patch.has(twin(mesh, side)) and mesh.across(side) is not none)
        or (depth(sheet, side, p) > 0 and depth(sheet, side, q) > 0))
  }
}

spec fn twin(mesh: Mesh, side: Face) -> Face { mesh.across(side) else side }

spec fn crossed(sheet: Sheet, side: Face, p: Vector, q: Vector) -> Int {
  opaque
  crossing_sign(vertex(sheet, side.a), vertex(sheet, side.b), p, q)
}

// The heart of the argument. A step that leaves one face of a patch enters another, so as many
// surround its end as its start.
proof fn count_is_constant(mesh: Mesh, sheet: Sheet, patch: [Face], p: Vector, q: Vector) {
  require sheet.is_unfolded(mesh), is_probe(mesh, sheet, p), is_probe(mesh, sheet, q)
  require is_patch(mesh, sheet, patch, p, q)
  claim patch.count(side => surrounds(sheet, side, p))
    == patch.count(side => surrounds(sheet, side, q))

  crossings_cancel(mesh, sheet, patch, p, q)
  sum_reordered(
    patch,
    side => side.next(),
    side => side.next().next(),
    side => crossed(sheet, side, p, q),
  )
  sum_reordered(
    patch,
    side => side.next(),
    side => side.next().next(),
    side => crossed(sheet, side.next(), p, q),
  )
  counts_differ_by_crossings(mesh, sheet, patch, p, q)
}

proof fn counts_differ_by_crossings(mesh: Mesh, sheet: Sheet, sides: [Face], p: Vector, q: Vector) {
  require sheet.is_unfolded(mesh), is_probe(mesh, sheet, p), is_probe(mesh, sheet, q)
  require every side in sides {
    mesh.has(side) and mesh.has(side.next()) and mesh.has(side.next().next())
  }

  claim sides.count(side => surrounds(sheet, side, q))
      - sides.count(side => surrounds(sheet, side, p))
    == sides.sum(side => crossed(sheet, side, p, q))
      + sides.sum(side => crossed(sheet, side.next(), p, q))
      + sides.sum(side => crossed(sheet, side.next().next(), p, q))

  last = sides.last() else return
  counts_differ_by_crossings(mesh, sheet, sides[..sides.size - 1], p, q)
  face_crossings(sheet, last, p, q)
}

proof fn face_crossings(sheet: Sheet, face: Face, p: Vector, q: Vector) {
  require sheet.has_upright(face), p.scale > 0, q.scale > 0
  require depth(sheet, face, p) != 0,
    depth(sheet, face.next(), p) != 0,
    depth(sheet, face.next().next(), p) != 0
  require depth(sheet, face, q) != 0,
    depth(sheet, face.next(), q) != 0,
    depth(sheet, face.next().next(), q) != 0
  claim Int(surrounds(sheet, face, q)) - Int(surrounds(sheet, face, p))
    == crossed(sheet, face, p, q)
      + crossed(sheet, face.next(), p, q)
      + crossed(sheet, face.next().next(), p, q)

  upright_has_depth(sheet, face)
  crossings_add_up(vertex(sheet, face.a), vertex(sheet, face.b), vertex(sheet, face.c), p, q)
}

// An edge that two faces share is crossed in opposite directions, and the others aren't crossed.
proof fn crossings_cancel(mesh: Mesh, sheet: Sheet, patch: [Face], p: Vector, q: Vector) {
  require is_probe(mesh, sheet, p), is_probe(mesh, sheet, q), is_patch(mesh, sheet, patch, p, q)
  claim patch.sum(side => crossed(sheet, side, p, q)) == 0

  // Swapping each side for its mate only reorders the sum, but also negates it.
  prove every side in patch {
    crossed(sheet, mate(mesh, patch, side), p, q) == -crossed(sheet, side, p, q)
  }

  sum_reordered(
    patch,
    side => mate(mesh, patch, side),
    side => mate(mesh, patch, side),
    side => crossed(sheet, side, p, q),
  )
  sum_scaled(
    patch,
    -1,
    side => crossed(sheet, side, p, q),
    side => crossed(sheet, mate(mesh, patch, side), p, q),
  )
}

spec fn mate(mesh: Mesh, patch: [Face], side: Face) -> Face {
  if patch.has(twin(mesh, side)) { twin(mesh, side) } else { side }
}

proof fn sum_reordered(
  sides: [Face],
  to: fn(Face) -> Face,
  back: fn(Face) -> Face,
  f: fn(Face) -> Int,
) {
  require sides.all_distinct(side => side)
  require every side in sides { sides.has(to(side)) and back(to(side)) == side }
  claim sides.sum(side => f(to(side))) == sides.sum(f)

  sum_of_same_items(sides.map(to), sides, f)
}

proof fn sum_of_same_items(items: [Face], others: [Face], f: fn(Face) -> Int) {
  require items.all_distinct(item => item), items.size == others.size
  require every item in items { others.has(item) }
  decreases items.size
  claim items.sum(f) == others.sum(f)

  last = items.last() else return
  at = others.find(last) else return
  sum_of_same_items(items[..items.size - 1], others.without(at), f)
}

proof fn anchor_exists(mesh: Mesh, sheet: Sheet) {
  require is_tiling(mesh, sheet)
  claim mesh.all_sides().size > 0
}

// Every probe is in one face, as one that's near the anchor is.
proof fn is_surrounded_once(mesh: Mesh, sheet: Sheet, q: Vector) {
  spec count = mesh.all_sides().count(side => surrounds(sheet, side, q))

  require is_tiling(mesh, sheet), is_probe(mesh, sheet, q)

  claim 1 <= count <= 3

  prove every only: Face {
    every anchor: Point {
      if is_anchor(mesh, sheet, only, anchor) { 1 <= count <= 3 }
    }
  } by {
    anchor_is_surrounded_once(mesh, sheet, only, anchor)
    count_is_constant(mesh, sheet, mesh.all_sides(), q, probe(mesh, sheet, anchor, only))
  }
}

proof fn anchor_is_surrounded_once(mesh: Mesh, sheet: Sheet, only: Face, anchor: Point) {
  spec q = probe(mesh, sheet, anchor, only)

  require is_tiling(mesh, sheet), is_anchor(mesh, sheet, only, anchor)

  claim is_probe(mesh, sheet, q)
  claim 1 <= mesh.all_sides().count(side => surrounds(sheet, side, q)) <= 3

  covered_is_enclosed(mesh, sheet, only, anchor)
  probe_is_near(mesh, sheet, anchor, only)
  around = mesh.all_sides().filter(side => surrounds(sheet, side, q))
  prove every side in around { side.is_same_as(only) } by {
    prove mesh.has(side) and mesh.has(side.next()) and mesh.has(side.next().next())
    prove sheet.covers(side, anchor)
      and sheet.covers(side.next(), anchor)
      and sheet.covers(side.next().next(), anchor)
  }

  pigeonhole(around, side => side, [only, only.next(), only.next().next()])
}

proof fn one_face_surrounds(mesh: Mesh, sheet: Sheet, q: Vector, face: Face, other: Face) {
  require is_tiling(mesh, sheet), is_probe(mesh, sheet, q), mesh.has(face), mesh.has(other)
  require surrounds(sheet, face, q), surrounds(sheet, other, q)
  claim other.is_same_as(face)

  is_surrounded_once(mesh, sheet, q)
  if not other.is_same_as(face) {
    around = mesh.all_sides().filter(side => surrounds(sheet, side, q))
    prove mesh.has(face.next()) and mesh.has(face.next().next())
    prove around.has(face)
      and around.has(face.next())
      and around.has(face.next().next())
      and around.has(other)

    // That makes four, and there are at most three.
    pigeonhole([face, face.next(), face.next().next(), other], side => side, around)
  }
}
