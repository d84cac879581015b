// Why the three tests that Outline.of makes at each corner are enough. None of it is compiled.

part of outline

spec fn turns(corners: [Point], sense: Int, i: Int, j: Int, k: Int) -> Bool {
  opaque
  0 <= i < corners.size
    and 0 <= j < corners.size
    and 0 <= k < corners.size
    and area_along(sense, corners[i], corners[j], corners[k]) > 0
}

spec fn passes_at(corners: [Point], sense: Int, i: Int) -> Bool {
  (i + 1 >= corners.size or turns(corners, sense, i - 1, i, i + 1))
    and turns(corners, sense, 0, i - 1, i)
    and turns(corners, sense, 0, 1, i)
}

proof fn passing_is_convex(corners: [Point], sense: Int) {
  require every i in 2..corners.size { passes_at(corners, sense, i) }
  claim is_convex(corners, sense)

  prove every k in 0..corners.size {
    every edge in 0..corners.size { edge_depth(corners, sense, edge, corners[k]) >= 0 }
  } by {
    corner_is_inside(corners, sense, edge, k)
  }
}

proof fn corner_is_inside(corners: [Point], sense: Int, edge: Int, k: Int) {
  require every i in 2..corners.size { passes_at(corners, sense, i) }
  require 0 <= edge < corners.size, 0 <= k < corners.size
  claim edge_depth(corners, sense, edge, corners[k]) >= 0

  if edge + 1 < k {
    in_order(corners, sense, edge, edge + 1, k)
  } else if k < edge and edge + 1 < corners.size {
    in_order(corners, sense, k, edge, edge + 1)
  } else if 0 < k < edge {
    in_order(corners, sense, 0, k, edge)
  }
}

// Any three corners turn the same way, if they're taken in order.
proof fn in_order(corners: [Point], sense: Int, i: Int, j: Int, k: Int) {
  require every at in 2..corners.size { passes_at(corners, sense, at) }
  require 0 <= i < j < k < corners.size
  decreases k - i
  claim turns(corners, sense, i, j, k)

  seen_in_order(corners, sense, j, k)
  if i == 0 { return }

  seen_in_order(corners, sense, i, j)
  if j + 1 < k {
    in_order(corners, sense, j, k - 1, k)
    in_order(corners, sense, i, j, k - 1)
    seen_in_order(corners, sense, j, k - 1)
    four_rays(corners, sense, j, k - 1, k, 0, i)
  } else if i + 1 < j {
    in_order(corners, sense, i, j - 1, j)
    rotate(corners, sense, 0, j - 1, j)
    rotate(corners, sense, j - 1, j, k)
    four_rays(corners, sense, j, k, 0, i, j - 1)
  }
}

// The first corner sees the others in order.
proof fn seen_in_order(corners: [Point], sense: Int, i: Int, j: Int) {
  require every at in 2..corners.size { passes_at(corners, sense, at) }
  require 0 < i < j < corners.size
  decreases j
  claim turns(corners, sense, 0, i, j)

  if 1 < i < j - 1 {
    seen_in_order(corners, sense, i, j - 1)
    four_rays(corners, sense, 0, 1, i, j - 1, j)
  }
}

// Of four rays from o, if each is within half a turn of the next and the last of the first, then c
// is within half a turn of a exactly when d is of b.
proof fn four_rays(corners: [Point], sense: Int, o: Int, a: Int, b: Int, c: Int, d: Int) {
  require turns(corners, sense, o, a, b), turns(corners, sense, o, b, c)
  require turns(corners, sense, o, c, d), turns(corners, sense, o, a, d)
  claim turns(corners, sense, o, a, c) == turns(corners, sense, o, b, d)

  spec (po, pa, pb, pc, pd) = (corners[o], corners[a], corners[b], corners[c], corners[d])
  same_sign(
    area(po, pa, pb),
    area(po, pb, pc),
    area(po, pc, pd),
    area(po, pa, pd),
    area(po, pa, pc),
    area(po, pb, pd),
  )
}

proof fn same_sign(ab: Int, bc: Int, cd: Int, ad: Int, ac: Int, bd: Int) {
  require ac * bd == ab * cd + ad * bc
  require (ab > 0 and bc > 0 and cd > 0 and ad > 0) or (ab < 0 and bc < 0 and cd < 0 and ad < 0)
  claim ac.sign() == bd.sign()
}

proof fn rotate(corners: [Point], sense: Int, i: Int, j: Int, k: Int) {
  claim turns(corners, sense, j, k, i) == turns(corners, sense, i, j, k)
  claim turns(corners, sense, k, i, j) == turns(corners, sense, i, j, k)
}
