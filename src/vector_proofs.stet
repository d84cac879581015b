// Points in homogeneous coordinates, for proofs that make up points of their own. None of it is
// compiled.

import ./point { Point, area_along }

// The point (x / scale, y / scale). Unlike a Point's, its numbers have no limit and aren't reduced.
pub spec data Vector { x: Int, y: Int, scale: Int }

// Mirrors the point if `sense` is -1, so that upright always means counterclockwise.
pub spec fn Vector.of(sense: Int, p: Point) -> Vector {
  x = p.scaled_x.value()
  Vector { x: if sense == 1 { x } else { -x }, y: p.scaled_y.value(), scale: p.scale.value() }
}

// Positive if c is to the left of the line from a to b, and 0 if it's on that line.
pub spec fn det(a: Vector, b: Vector, c: Vector) -> Int {
  opaque
  a.scale * (b.x * c.y - b.y * c.x)
    + b.scale * (c.x * a.y - c.y * a.x)
    + c.scale * (a.x * b.y - a.y * b.x)
}

pub proof fn det_is_area(sense: Int, a: Point, b: Point, c: Point) {
  claim det(Vector.of(sense, a), Vector.of(sense, b), Vector.of(sense, c))
    == area_along(sense, a, b, c)
}

pub proof fn det_symmetries(a: Vector, b: Vector, c: Vector) {
  claim det(b, c, a) == det(a, b, c) and det(c, a, b) == det(a, b, c)
  claim det(b, a, c) == -det(a, b, c)
  claim det(a, b, a) == 0 and det(a, b, b) == 0
}

// Cramer's rule: p's distance from the line through m and n is a weighted mean of the distances of
// a triangle's corners.
pub proof fn cramer(a: Vector, b: Vector, c: Vector, p: Vector, m: Vector, n: Vector) {
  claim det(a, b, c) * det(m, n, p)
    == det(b, c, p) * det(m, n, a) + det(c, a, p) * det(m, n, b) + det(a, b, p) * det(m, n, c)
}

// Returns a point between p and `toward`, which a greater weight keeps closer to p.
pub spec fn Vector.nudged(self, toward: Vector, weight: Int) -> Vector {
  Vector {
    x: weight * @x + toward.x,
    y: weight * @y + toward.y,
    scale: weight * @scale + toward.scale,
  }
}

// A small enough nudge doesn't cross a line, and takes a point that's on one toward the same side.
pub proof fn nudge_keeps_side(a: Vector, b: Vector, p: Vector, toward: Vector, weight: Int) {
  require weight > det(a, b, toward).abs()
  claim det(a, b, p.nudged(toward, weight)).sign()
    == if det(a, b, p) != 0 { det(a, b, p).sign() } else { det(a, b, toward).sign() }
}

// Whether p is strictly inside a counterclockwise triangle.
pub spec fn is_inside_triangle(a: Vector, b: Vector, c: Vector, p: Vector) -> Bool {
  det(a, b, p) > 0 and det(b, c, p) > 0 and det(c, a, p) > 0
}

// Returns 1 if the step from p to q crosses the edge from a to b leftward, -1 if it does so
// rightward, and otherwise 0. An end of the edge that's in line with the step counts as to its
// right.
pub spec fn crossing_sign(a: Vector, b: Vector, p: Vector, q: Vector) -> Int {
  if (det(p, q, a) > 0) == (det(p, q, b) > 0) { return 0 }
  Int(det(a, b, q) > 0) - Int(det(a, b, p) > 0)
}

// A step enters or leaves a triangle by crossing its edges.
pub proof fn crossings_add_up(a: Vector, b: Vector, c: Vector, p: Vector, q: Vector) {
  require det(a, b, c) > 0, a.scale > 0, b.scale > 0, c.scale > 0, p.scale > 0, q.scale > 0
  require det(a, b, p) != 0, det(b, c, p) != 0, det(c, a, p) != 0
  require det(a, b, q) != 0, det(b, c, q) != 0, det(c, a, q) != 0
  claim Int(is_inside_triangle(a, b, c, q)) - Int(is_inside_triangle(a, b, c, p))
    == crossing_sign(a, b, p, q) + crossing_sign(b, c, p, q) + crossing_sign(c, a, p, q)

  // p is on the step's line, so the corners' distances from that line cancel under its weights.
  cramer(a, b, c, p, p, q)

  // The same goes for q.
  cramer(a, b, c, q, p, q)
  terms_cancel(det(b, c, p), det(c, a, p), det(a, b, p), det(p, q, a), det(p, q, b), det(p, q, c))
  terms_cancel(det(b, c, q), det(c, a, q), det(a, b, q), det(p, q, a), det(p, q, b), det(p, q, c))
  not_beyond_all(a, b, c, p)
  not_beyond_all(a, b, c, q)
  along_edge(a, b, p, q)
  along_edge(b, c, p, q)
  along_edge(c, a, p, q)
}

// If a weighted sum is 0, then it has a positive term exactly when it has a negative one.
proof fn terms_cancel(u: Int, v: Int, w: Int, x: Int, y: Int, z: Int) {
  require u * x + v * y + w * z == 0
  claim (agree(u, x) or agree(v, y) or agree(w, z))
    == (agree(u, -x) or agree(v, -y) or agree(w, -z))
}

spec fn agree(m: Int, n: Int) -> Bool { (m > 0 and n > 0) or (m < 0 and n < 0) }

pub proof fn sign_of_product(m: Int, n: Int) {
  claim (m * n).sign() == if n > 0 { m.sign() } else if n < 0 { -m.sign() } else { 0 }
}

proof fn not_beyond_all(a: Vector, b: Vector, c: Vector, p: Vector) {
  require det(a, b, c) > 0, a.scale > 0, b.scale > 0, c.scale > 0, p.scale > 0
  claim det(a, b, p) > 0 or det(b, c, p) > 0 or det(c, a, p) > 0

  prove det(a, b, c) * p.scale
    == det(b, c, p) * a.scale + det(c, a, p) * b.scale + det(a, b, p) * c.scale
}

// A step that's in line with an edge doesn't change sides of it.
proof fn along_edge(a: Vector, b: Vector, p: Vector, q: Vector) {
  require p.scale > 0, q.scale > 0
  claim if det(p, q, a) == 0 and det(p, q, b) == 0 { det(a, b, p).sign() == det(a, b, q).sign() }

  prove det(a, b, p) * q.scale - det(a, b, q) * p.scale
    == det(p, q, b) * a.scale - det(p, q, a) * b.scale
}
