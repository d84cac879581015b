import ./fraction { Fraction }

test "a triangle is stretched, sheared and moved as its corners are" {
  (a, b, c) = (Point.at(0, 0), Point.at(3, 0), Point.at(0, 3))
  (d, e, f) = (Point.at(10, 10), Point.at(12, 11), Point.at(10, 4))
  (from, to) = (Triangle { a, b, c }, Triangle { a: d, b: e, c: f })
  expect from.sense() == 1 and to.sense() == -1
  expect carry(b, from, to) == e
  expect carry(Point.at(1, 1), from, to) == Point(Fraction(32, 3), Fraction(25, 3))
}

data Sample { x: i8, y: i8, denominator: u8 }

fn Sample.point(self) -> Point {
  Point(Fraction(@x, Int(@denominator) + 1), Fraction(@y, Int(@denominator) % 7 + 1))
}

// The proofs are about positions. This also shows that the results are `==`.
test "corners land, and a round trip changes nothing" (samples: [Sample; 7]) {
  [a, b, c, d, e, f, p] = samples.map(sample => sample.point()) else panic("there are seven")
  (from, to) = (Triangle { a, b, c }, Triangle { a: d, b: e, c: f })
  if from.sense() == 0 or to.sense() == 0 { return }
  expect [a, b, c].map(corner => carry(corner, from, to)) == [d, e, f]
  expect carry(carry(p, from, to), to, from) == p
}
