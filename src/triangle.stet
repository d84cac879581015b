// The affine transform that takes one triangle to another.

import big { Integer }
import ./point { Point, area, scaled_area, turn }

part triangle_proofs

pub data Triangle { a: read Point, b: read Point, c: read Point }

pub spec fn Triangle.area(self) -> Int { area(@a, @b, @c) }

// Returns 1 if the corners run counterclockwise, -1 if they run clockwise, and 0 if they're in
// line.
pub fn Triangle.sense(self) -> Int {
  claim result == @area().sign()

  turn(@a, @b, @c)
}

// Returns the mean of the corners.
pub fn Triangle.center(self) -> Point {
  one = Integer.from_int(1)
  @mean(one, one, one)
}

// Whether p is inside the triangle or on its outline.
pub spec fn Triangle.holds(self, p: Point) -> Bool {
  @area() != 0
    and not @excludes(p)
    and not @rotated().excludes(p)
    and not @rotated().rotated().excludes(p)
}

// Whether the line through b and c separates p from a.
spec fn Triangle.excludes(self, p: Point) -> Bool { area(p, @b, @c).sign() == -@area().sign() }

spec fn Triangle.rotated(self) -> Triangle { Triangle { a: @b, b: @c, c: @a } }

// Any point is a weighted mean of a triangle's corners, in which a's weight is `share / total`.
spec fn Triangle.share(self, p: Point) -> Int { area(p, @b, @c) * @a.scale.value() }
spec fn Triangle.total(self, p: Point) -> Int { @area() * p.scale.value() }

spec fn has_same_weight(from: Triangle, p: Point, to: Triangle, q: Point) -> Bool {
  from.share(p) * to.total(q) == to.share(q) * from.total(p)
}

// Whether q has the same three weights in `to` as p has in `from`.
pub spec fn corresponds(from: Triangle, p: Point, to: Triangle, q: Point) -> Bool {
  has_same_weight(from, p, to, q)
    and has_same_weight(from.rotated(), p, to.rotated(), q)
    and has_same_weight(from.rotated().rotated(), p, to.rotated().rotated(), q)
}

// Applies the affine transform that takes the corners of `from` to those of `to`. The corners of
// `from` mustn't be in line.
pub fn carry(p: Point, from: Triangle, to: Triangle) -> Point {
  claim corresponds(from, p, to, result)

  share_a = scaled_area(p, from.b, from.c).mul(from.a.scale)
  share_b = scaled_area(p, from.c, from.a).mul(from.b.scale)
  share_c = scaled_area(p, from.a, from.b).mul(from.c.scale)
  image = to.mean(share_a, share_b, share_c)
  proof mean_corresponds(from, p, to, image, share_a.value(), share_b.value(), share_c.value())
  image
}

// Whether the corners' weights in p are in the ratio u : v : w.
spec fn Triangle.has_weights(self, p: Point, u: Int, v: Int, w: Int) -> Bool {
  @share(p) * (u + v + w) == u * @total(p)
    and @rotated().share(p) * (u + v + w) == v * @total(p)
    and @rotated().rotated().share(p) * (u + v + w) == w * @total(p)
}

// Returns the mean of the corners with these weights, whose sum mustn't be 0.
fn Triangle.mean(self, u: Integer, v: Integer, w: Integer) -> Point {
  claim @has_weights(result, u.value(), v.value(), w.value())

  // Each corner is multiplied by the scales of the other two, to give them one denominator.
  a = u.mul(@b.scale).mul(@c.scale)
  b = v.mul(@c.scale).mul(@a.scale)
  c = w.mul(@a.scale).mul(@b.scale)
  mean = Point.ratio(
    a.mul(@a.scaled_x).add(b.mul(@b.scaled_x)).add(c.mul(@c.scaled_x)),
    a.mul(@a.scaled_y).add(b.mul(@b.scaled_y)).add(c.mul(@c.scaled_y)),
    a.mul(@a.scale).add(b.mul(@b.scale)).add(c.mul(@c.scale)),
  )

  proof mean_has_weight(mean, @a, @b, @c, u.value(), v.value(), w.value())
  proof mean_has_weight(mean, @b, @c, @a, v.value(), w.value(), u.value())
  proof mean_has_weight(mean, @c, @a, @b, w.value(), u.value(), v.value())
  mean
}

// A triangle holds a point that's on the inner side of each of its edges.
pub proof fn Triangle.holds_by_edges(self, p: Point, sense: Int) {
  claim if sense != 0
      and @area().sign() == sense
      and area(@a, @b, p).sign() != -sense
      and area(@b, @c, p).sign() != -sense
      and area(@c, @a, p).sign() != -sense {
    @holds(p)
  }
}

// A point lands in the second triangle exactly when it started in the first.
pub proof fn inside_stays_inside(from: Triangle, p: Point, to: Triangle, q: Point) {
  require from.area() != 0, to.area() != 0, corresponds(from, p, to, q)
  claim to.holds(q) == from.holds(p)

  // Each of the three edges keeps the point on the same side.
  keeps_side(from, p, to, q)
  keeps_side(from.rotated(), p, to.rotated(), q)
  keeps_side(from.rotated().rotated(), p, to.rotated().rotated(), q)
}

// It doesn't matter which corner a triangle starts from.
pub proof fn from_next_corner(from: Triangle, p: Point, to: Triangle, q: Point) {
  require corresponds(from, p, to, q)
  claim corresponds(
    Triangle { a: from.b, b: from.c, c: from.a },
    p,
    Triangle { a: to.b, b: to.c, c: to.a },
    q,
  )
}

// Two triangles that share the edge from a to b carry a point on it to the same place.
pub proof fn neighbors_agree(
  from: Triangle,
  p: Point,
  to: Triangle,
  q: Point,
  from_next: Triangle,
  to_next: Triangle,
) {
  require from_next.a == from.b, from_next.b == from.a, to_next.a == to.b, to_next.b == to.a
  require from.area() != 0, to.area() != 0, from_next.area() != 0
  require area(from.a, from.b, p) == 0, corresponds(from, p, to, q)
  claim corresponds(from_next, p, to_next, q)
  claim from_next.holds(p) == from.holds(p)

  stays_on_edge(from, p, to, q)
  edge_fixes_weights(from, from_next, p)
  edge_fixes_weights(to, to_next, q)
  weight_carries_over(from, to, from_next.rotated(), to_next.rotated(), p, q)
  weight_carries_over(from.rotated(), to.rotated(), from_next, to_next, p, q)
  keeps_side(from, p, from_next.rotated(), p)
  keeps_side(from.rotated(), p, from_next, p)
}

// A triangle holds its corner, and carries it to its partner.
pub proof fn Triangle.corner_corresponds(self, to: Triangle) {
  claim corresponds(self, @a, to, to.a)
  claim @holds(@a) == (@area() != 0)
}
