// Exact points in the plane, and which way three of them turn.

import big { Integer }
import ./fraction { Fraction, divide_exactly }

// The point (scaled_x / scale, scaled_y / scale). With one denominator for both coordinates, the
// geometric tests need only whole numbers, and never reduce a fraction. The three numbers have no
// common factor, so `==` compares positions.
pub type Point {
  internal readonly scaled_x: Integer,
  internal readonly scaled_y: Integer,
  internal readonly scale: Integer,
}
  claim @scale.value() > 0

Point is Equal

// Whether this point is (x / scale, y / scale).
pub spec fn Point.is_ratio(self, x: Int, y: Int, scale: Int) -> Bool {
  scale != 0
    and @scaled_x.value() * scale == x * @scale.value()
    and @scaled_y.value() * scale == y * @scale.value()
}

// Whether two points are at exactly the same position.
pub spec fn Point.coincides(self, other: Point) -> Bool {
  @is_ratio(other.scaled_x.value(), other.scaled_y.value(), other.scale.value())
}

pub fn Point.new(x: Fraction, y: Fraction) -> Point {
  claim x.is_ratio(result.scaled_x.value(), result.scale.value())
  claim y.is_ratio(result.scaled_y.value(), result.scale.value())

  Point.ratio(
    x.numerator.mul(y.denominator),
    y.numerator.mul(x.denominator),
    x.denominator.mul(y.denominator),
  )
}

// Returns a point whose coordinates are whole numbers.
pub fn Point.at(x: Int, y: Int) -> Point {
  claim result.is_ratio(x, y, 1)

  Point { scaled_x: Integer.from_int(x), scaled_y: Integer.from_int(y), scale: Integer.from_int(1) }
}

// Reads each coordinate as `Fraction.parse` does.
pub fn Point.parse(x: Str, y: Str) -> Point? { Point(try Fraction.parse(x), try Fraction.parse(y)) }

internal fn Point.ratio(x: Integer, y: Integer, scale: Integer) -> Point {
  require not scale.is_zero()
  claim result.is_ratio(x.value(), y.value(), scale.value())

  common = scale.magnitude.gcd(x.magnitude).gcd(y.magnitude)
  divisor = Integer.from_sign_and_magnitude(scale.negative, common)
  Point {
    scaled_x: divide_exactly(x, divisor),
    scaled_y: divide_exactly(y, divisor),
    scale: divide_exactly(scale, divisor),
  }
}

pub fn Point.x(self) -> Fraction {
  claim result.is_ratio(@scaled_x.value(), @scale.value())

  Fraction.ratio(@scaled_x, @scale)
}

pub fn Point.y(self) -> Fraction {
  claim result.is_ratio(@scaled_y.value(), @scale.value())

  Fraction.ratio(@scaled_y, @scale)
}

// Prints as "(1/2, -3)".
pub Point is Shown {
  fn text(self) -> Text { "({@x()}, {@y()})" }
}

// Orders points by x, and then by y.
internal fn Point.precedes(self, other: Point) -> Bool {
  order = @scaled_x.mul(other.scale).compare(other.scaled_x.mul(@scale))
  if order != 0 { order < 0 } else { @is_below(other) }
}

internal fn Point.is_below(self, other: Point) -> Bool {
  @scaled_y.mul(other.scale).compare(other.scaled_y.mul(@scale)) < 0
}

// Returns the step from `start` to this point.
internal fn Point.minus(self, start: Point) -> Point {
  claim result.is_step(start, self)

  Point.ratio(
    @scaled_x.mul(start.scale).sub(start.scaled_x.mul(@scale)),
    @scaled_y.mul(start.scale).sub(start.scaled_y.mul(@scale)),
    @scale.mul(start.scale),
  )
}

// Whether adding this point to `start` gives `end`.
internal spec fn Point.is_step(self, start: Point, end: Point) -> Bool {
  end.is_ratio(
    start.scaled_x.value() * @scale.value() + @scaled_x.value() * start.scale.value(),
    start.scaled_y.value() * @scale.value() + @scaled_y.value() * start.scale.value(),
    start.scale.value() * @scale.value(),
  )
}

// Returns the square of the distance from the origin.
internal fn Point.squared_length(self) -> Fraction {
  claim @has_squared_length(result)

  Fraction.ratio(@scaled_x.mul(@scaled_x).add(@scaled_y.mul(@scaled_y)), @scale.mul(@scale))
}

internal spec fn Point.has_squared_length(self, square: Fraction) -> Bool {
  (x, y, scale) = (@scaled_x.value(), @scaled_y.value(), @scale.value())
  square.is_ratio(x * x + y * y, scale * scale)
}

// Twice the area of the triangle a, b, c, times the scales of the three points. It's positive if
// they run counterclockwise, taking y to point up, and negative if they run clockwise.
pub spec fn area(a: Point, b: Point, c: Point) -> Int {
  a.scale.value() * cross(b, c) + b.scale.value() * cross(c, a) + c.scale.value() * cross(a, b)
}

// The area, with the sign that makes it positive if a, b and c turn the way that `sense` says.
pub spec fn area_along(sense: Int, a: Point, b: Point, c: Point) -> Int {
  if sense == 1 { area(a, b, c) } else { -area(a, b, c) }
}

spec fn cross(a: Point, b: Point) -> Int {
  a.scaled_x.value() * b.scaled_y.value() - a.scaled_y.value() * b.scaled_x.value()
}

pub fn scaled_area(a: Point, b: Point, c: Point) -> Integer {
  claim result.value() == area(a, b, c)

  a.scale.mul(scaled_cross(b, c))
    .add(b.scale.mul(scaled_cross(c, a)))
    .add(c.scale.mul(scaled_cross(a, b)))
}

fn scaled_cross(a: Point, b: Point) -> Integer {
  claim result.value() == cross(a, b)

  a.scaled_x.mul(b.scaled_y).sub(a.scaled_y.mul(b.scaled_x))
}

// Returns 1 if c is to the left of the line from a to b, -1 if it's to the right, and 0 if it's on
// that line.
pub fn turn(a: Point, b: Point, c: Point) -> Int {
  claim result == area(a, b, c).sign()

  scaled_area(a, b, c).sign()
}

// Whether p is strictly inside the circle through a, b and c, which run counterclockwise.
pub fn is_in_circle(a: Point, b: Point, c: Point, p: Point) -> Bool { circle_side(a, b, c, p) > 0 }

// Returns 1 if p is inside that circle, -1 if it's outside, and 0 if it's on it.
pub fn circle_side(a: Point, b: Point, c: Point, p: Point) -> Int {
  (ax, ay, a_squared) = offset(a, p)
  (bx, by, b_squared) = offset(b, p)
  (cx, cy, c_squared) = offset(c, p)
  determinant = a_squared.mul(bx.mul(cy).sub(by.mul(cx)))
    .add(b_squared.mul(cx.mul(ay).sub(cy.mul(ax))))
    .add(c_squared.mul(ax.mul(by).sub(ay.mul(bx))))
  determinant.sign()
}

// Returns one row of the circle test: the step from `origin` to p, and its squared length. The row
// is multiplied by p's scale squared, and each column by a power of the origin's scale. Those clear
// the denominators without changing the determinant's sign.
fn offset(p: Point, origin: Point) -> (Integer, Integer, Integer) {
  x = p.scaled_x.mul(origin.scale).sub(origin.scaled_x.mul(p.scale))
  y = p.scaled_y.mul(origin.scale).sub(origin.scaled_y.mul(p.scale))
  (x.mul(p.scale), y.mul(p.scale), x.mul(x).add(y.mul(y)))
}

// Returns where the line through a and b meets the line through p and q. They mustn't be parallel.
pub fn intersection(a: Point, b: Point, p: Point, q: Point) -> Point {
  claim result.is_mean(p, q, Weights { start: -area(a, b, q), end: area(a, b, p) })

  (at_p, at_q) = (scaled_area(a, b, p), scaled_area(a, b, q))
  Point.ratio(
    at_p.mul(q.scaled_x).sub(at_q.mul(p.scaled_x)),
    at_p.mul(q.scaled_y).sub(at_q.mul(p.scaled_y)),
    at_p.mul(q.scale).sub(at_q.mul(p.scale)),
  )
}

internal spec data Weights { start: Int, end: Int }

// Whether this point is a weighted mean of two others. Each weight is also multiplied by its
// point's scale.
internal spec fn Point.is_mean(self, start: Point, end: Point, weights: Weights) -> Bool {
  @is_ratio(
    weights.start * start.scaled_x.value() + weights.end * end.scaled_x.value(),
    weights.start * start.scaled_y.value() + weights.end * end.scaled_y.value(),
    weights.start * start.scale.value() + weights.end * end.scale.value(),
  )
}

// Whether this point is on the straight line from `start` to `end`, or at either end of it.
internal spec fn Point.is_between(self, start: Point, end: Point) -> Bool {
  any weights: Weights {
    weights.start >= 0 and weights.end >= 0 and @is_mean(start, end, weights)
  }
}
