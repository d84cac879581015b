import /tests/fixtures { points, square }

// Tries the square from each corner and both ways around, since its edges are taken in order.
fn each_square() -> Outline {
  (corners, first) = (square(4), each(0..4))
  rotated = corners[first..] + corners[..first]
  Outline.of(each(rotated, rotated.reversed())) else panic("it's convex")
}

test "a segment is cut where it enters and where it leaves" {
  outline = each_square()
  expect clip(outline, Point.at(-4, -1), Point.at(8, 5)) == (Point.at(0, 1), Point.at(4, 3))
  expect clip(outline, Point.at(6, 0), Point.at(-2, 0)) == (Point.at(4, 0), Point.at(0, 0))
  expect clip(outline, Point.at(1, 2), Point.at(3, 2)) == (Point.at(1, 2), Point.at(3, 2))
}

test "a segment that passes by a corner, or stops short, has nothing within" {
  outline = each_square()
  expect clip(outline, Point.at(-2, 1), Point.at(1, -2)) is none
  expect clip(outline, Point.at(-2, 2), Point.at(-1, 2)) is none
  expect clip(outline, Point.at(5, 0), Point.at(6, 0)) is none
}

test "each visit is a part of its own" {
  line = points([(1, 1), (1, 6), (3, 6), (3, -2), (6, -2), (4, 2), (6, 6)])
  expect trim(each_square(), line) == Trimmed {
    parts: [points([(1, 1), (1, 4)]), points([(3, 4), (3, 0)]), points([(4, 2)])],
    left_off: points([(1, 6), (3, 6), (3, -2), (6, -2), (6, 6)]),
  }
}

test "a line's own repeats are kept, on the sheet and off it" {
  line = points([(6, 2), (6, 2), (4, 2), (4, 2), (6, 2)])
  expect trim(each_square(), line)
    == Trimmed { parts: [points([(4, 2), (4, 2)])], left_off: points([(6, 2), (6, 2), (6, 2)]) }
}
