import /tests/spots { Spot }

// By definition, every corner is strictly on the same side of each edge that it isn't an end of.
fn is_strictly_convex(corners: [Point]) -> Bool {
  var turns = Set<Int>()
  for i, corner in corners {
    next = (i + 1) % corners.size
    for j, other in corners {
      if j != i and j != next { turns.add(turn(corner, corners[next], other)) }
    }
  }

  turns.size == 1 and not turns.has(0)
}

test "only convex polygons are accepted" (spots: List<Spot<4>>) {
  corners = spots.first_items(6).map(spot => spot.point())
  expect (Outline.of(corners) is not none) == is_strictly_convex(corners)
}

test "a pentagon's corners are accepted only in order" {
  pentagon = [Point.at(0, 0), Point.at(4, 0), Point.at(5, 3), Point.at(2, 5), Point.at(-1, 3)]
  order = [each(0..2), each(0..5), each(0..5), each(0..5), each(0..5)]
  corners = order.map(i => pentagon[i])
  expect (Outline.of(corners) is not none) == is_strictly_convex(corners)
}

test "an outline holds its edges and corners, whichever way it runs" {
  corners = [Point.at(0, 0), Point.at(4, 0), Point.at(0, 4)]
  outline = Outline.of(each(copy corners[..], corners.reversed())) else panic("it's convex")
  (x, y) = (each(-1..=5), each(-1..=5))
  expect outline.holds(Point.at(x, y)) == (x >= 0 and y >= 0 and x + y <= 4)
}
