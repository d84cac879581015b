// The algebra behind the claims in triangle.stet. None of it is compiled.

part of triangle

import big { multiply_both_sides }
import ./vector_proofs { sign_of_product }

proof fn cancel(factor: Int, a: Int, b: Int) {
  require factor != 0, factor * a == factor * b
  claim a == b
}

proof fn shares_add_up(t: Triangle, p: Point) {
  claim t.share(p) + t.rotated().share(p) + t.rotated().rotated().share(p) == t.total(p)
}

proof fn mean_corresponds(
  from: Triangle,
  p: Point,
  to: Triangle,
  q: Point,
  u: Int,
  v: Int,
  w: Int,
) {
  require u == from.share(p), v == from.rotated().share(p), w == from.rotated().rotated().share(p)
  require to.has_weights(q, u, v, w)
  claim corresponds(from, p, to, q)

  shares_add_up(from, p)
  weight_matches(from, p, to, q, u, u + v + w)
  weight_matches(from.rotated(), p, to.rotated(), q, v, u + v + w)
  weight_matches(from.rotated().rotated(), p, to.rotated().rotated(), q, w, u + v + w)
}

proof fn weight_matches(from: Triangle, p: Point, to: Triangle, q: Point, share: Int, total: Int) {
  require share == from.share(p), total == from.total(p)
  require to.share(q) * total == share * to.total(q)
  claim has_same_weight(from, p, to, q)
}

// If p was made as the mean of a, b and c with the weights u, v and w, then a's weight in it is u.
proof fn mean_has_weight(p: Point, a: Point, b: Point, c: Point, u: Int, v: Int, w: Int) {
  spec (sa, sb, sc) = (a.scale.value(), b.scale.value(), c.scale.value())
  spec (ka, kb, kc) = (u * sb * sc, v * sc * sa, w * sa * sb)
  spec x = ka * a.scaled_x.value() + kb * b.scaled_x.value() + kc * c.scaled_x.value()
  spec y = ka * a.scaled_y.value() + kb * b.scaled_y.value() + kc * c.scaled_y.value()
  spec scale = (u + v + w) * sa * sb * sc

  require p.is_ratio(x, y, scale)

  claim area(p, b, c) * sa * (u + v + w) == u * area(a, b, c) * p.scale.value()

  cancel(sb * sc, area(p, b, c) * sa * (u + v + w), u * area(a, b, c) * p.scale.value())
}

// Only one point corresponds to p.
pub proof fn image_is_unique(from: Triangle, p: Point, to: Triangle, q: Point, r: Point) {
  require from.area() != 0, to.area() != 0
  require corresponds(from, p, to, q), corresponds(from, p, to, r)
  claim q.coincides(r)

  weight_fixes_area(from, p, to, q, r)
  weight_fixes_area(from.rotated(), p, to.rotated(), q, r)
  weight_fixes_area(from.rotated().rotated(), p, to.rotated().rotated(), q, r)
  areas_fix_point(to.a, to.b, to.c, q, r)
}

proof fn weight_fixes_area(from: Triangle, p: Point, to: Triangle, q: Point, r: Point) {
  spec (sq, sr) = (q.scale.value(), r.scale.value())

  require from.area() != 0, has_same_weight(from, p, to, q), has_same_weight(from, p, to, r)

  claim area(q, to.b, to.c) * sr == area(r, to.b, to.c) * sq

  multiply_both_sides(sr, from.share(p) * to.total(q), to.share(q) * from.total(p))
  multiply_both_sides(sq, from.share(p) * to.total(r), to.share(r) * from.total(p))
  cancel(from.total(p), to.share(q) * sr, to.share(r) * sq)
  cancel(to.a.scale.value(), area(q, to.b, to.c) * sr, area(r, to.b, to.c) * sq)
}

// Cramer's rule gives a point's coordinates from the areas that it makes with a triangle's edges.
proof fn areas_fix_point(a: Point, b: Point, c: Point, q: Point, r: Point) {
  spec (sq, sr) = (q.scale.value(), r.scale.value())

  require area(a, b, c) != 0
  require area(q, b, c) * sr == area(r, b, c) * sq
  require area(q, c, a) * sr == area(r, c, a) * sq
  require area(q, a, b) * sr == area(r, a, b) * sq

  claim q.coincides(r)

  multiply_both_sides(a.scaled_x.value(), area(q, b, c) * sr, area(r, b, c) * sq)
  multiply_both_sides(b.scaled_x.value(), area(q, c, a) * sr, area(r, c, a) * sq)
  multiply_both_sides(c.scaled_x.value(), area(q, a, b) * sr, area(r, a, b) * sq)
  cancel(area(a, b, c), q.scaled_x.value() * sr, r.scaled_x.value() * sq)
  multiply_both_sides(a.scaled_y.value(), area(q, b, c) * sr, area(r, b, c) * sq)
  multiply_both_sides(b.scaled_y.value(), area(q, c, a) * sr, area(r, c, a) * sq)
  multiply_both_sides(c.scaled_y.value(), area(q, a, b) * sr, area(r, a, b) * sq)
  cancel(area(a, b, c), q.scaled_y.value() * sr, r.scaled_y.value() * sq)
}

proof fn keeps_side(from: Triangle, p: Point, to: Triangle, q: Point) {
  require from.area() != 0, to.area() != 0, has_same_weight(from, p, to, q)
  claim from.excludes(p) == to.excludes(q)

  sign_of_product(area(p, from.b, from.c), from.a.scale.value())
  sign_of_product(area(q, to.b, to.c), to.a.scale.value())
  sign_of_product(from.area(), p.scale.value())
  sign_of_product(to.area(), q.scale.value())
  sign_of_product(from.share(p), to.total(q))
  sign_of_product(to.share(q), from.total(p))
}

proof fn stays_on_edge(from: Triangle, p: Point, to: Triangle, q: Point) {
  spec (from_c, to_c) = (from.rotated().rotated(), to.rotated().rotated())

  require from.area() != 0, area(from.a, from.b, p) == 0, has_same_weight(from_c, p, to_c, q)

  claim area(to.a, to.b, q) == 0

  prove area(p, from.a, from.b) == 0 and from_c.area() == from.area()
  cancel(from_c.total(p), to_c.share(q), 0)
  cancel(to.c.scale.value(), area(q, to.a, to.b), 0)
}

// The weights of a point on an edge don't depend on the third corner.
proof fn edge_fixes_weights(t: Triangle, next: Triangle, p: Point) {
  require next.a == t.b, next.b == t.a, area(t.a, t.b, p) == 0
  claim has_same_weight(t, p, next.rotated(), p) and has_same_weight(t.rotated(), p, next, p)
  claim area(p, t.a, t.b) == 0 and area(p, next.a, next.b) == 0

  weight_on_edge(t.a, t.b, t.c, next.c, p)
}

proof fn weight_on_edge(a: Point, b: Point, c: Point, d: Point, p: Point) {
  require area(a, b, p) == 0
  claim has_same_weight(Triangle { a, b, c }, p, Triangle { a, b: d, c: b }, p)
  claim has_same_weight(Triangle { a: b, b: c, c: a }, p, Triangle { a: b, b: a, c: d }, p)

  prove area(p, b, c) * area(a, d, b)
    == area(p, d, b) * area(a, b, c) - area(a, b, p) * area(d, b, c)
  prove area(p, c, a) * area(b, a, d)
    == area(p, a, d) * area(b, c, a) - area(a, b, p) * area(a, d, c)
}

proof fn weight_carries_over(
  from: Triangle,
  to: Triangle,
  from_next: Triangle,
  to_next: Triangle,
  p: Point,
  q: Point,
) {
  require from.area() != 0, to.area() != 0, has_same_weight(from, p, to, q)
  require has_same_weight(from, p, from_next, p), has_same_weight(to, q, to_next, q)
  claim has_same_weight(from_next, p, to_next, q)

  sign_of_product(from.area(), p.scale.value())
  sign_of_product(to.area(), q.scale.value())
  same_ratio(
    from_next.share(p),
    from_next.total(p),
    from.share(p),
    from.total(p),
    to.share(q),
    to.total(q),
  )
  same_ratio(
    from_next.share(p),
    from_next.total(p),
    to.share(q),
    to.total(q),
    to_next.share(q),
    to_next.total(q),
  )
}

// If a/b is c/d, and c/d is e/f, then a/b is e/f.
proof fn same_ratio(a: Int, b: Int, c: Int, d: Int, e: Int, f: Int) {
  require d != 0, a * d == c * b, c * f == e * d
  claim a * f == e * b
}
