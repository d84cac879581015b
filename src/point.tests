type Denominator = i8 where it != 0

test "a point keeps its coordinates" (a: Int, b: Denominator, c: Int, d: Denominator) {
  point = Point(Fraction(a, b), Fraction(c, d))
  expect point.x() == Fraction(a, b) and point.y() == Fraction(c, d)
}

test "a position has only one form" (x: i16, y: i16, scale: Denominator) {
  n = Integer.from_int(scale)
  expect Point.ratio(n.mul_int(x), n.mul_int(y), n) == Point.at(x, y)
}

expect Point.parse("0.5", "-6/2").map(point => "{point}") == "(1/2, -3)"
expect Point.parse("1", "north") is none

expect Point.at(1, 9).precedes(Point.at(2, 0)) and Point.at(1, 0).precedes(Point.at(1, 9))
expect not Point.at(1, 1).precedes(Point.at(1, 1))
expect Point(Fraction(2, 3), Fraction(0)).precedes(Point.at(1, 0))

expect turn(Point.at(0, 0), Point.at(1, 0), Point.at(0, 1)) == 1
expect turn(Point.at(0, 0), Point.at(0, 1), Point.at(1, 0)) == -1
expect turn(Point.at(0, 0), Point.at(3, 1), Point(Fraction(1), Fraction(1, 3))) == 0

test "a turn that's too slight for a float is still seen" {
  far = Int.max_value()
  expect turn(Point.at(0, 0), Point.at(far, far - 1), Point.at(far - 1, far - 2)) == -1
}

test "a point is in the unit circle when it's less than 1 from the center" {
  (a, b) = (Point(Fraction(3, 5), Fraction(4, 5)), Point(Fraction(-12, 13), Fraction(5, 13)))
  (x, y) = (each(-6..=6), each(-6..=6))
  p = Point(Fraction(x, 5), Fraction(y, 5))
  expect is_in_circle(a, b, Point.at(0, -1), p) == (x * x + y * y < 25)
}

expect intersection(
  Point.at(0, 1),
  Point.at(1, 0),
  Point.at(0, 0),
  Point(Fraction(1, 7), Fraction(2, 7)),
) == Point(Fraction(1, 3), Fraction(2, 3))
