// Three columns of four points.
fn grid() -> List<Point> { List.filled_by(12, i => Point.at(i / 4, i % 4)) }

fn grid_strips() -> Strips { Strips(grid(), [5, 11, 0, 3, 8, 1, 10, 7, 2, 9, 4, 6]) }

expect grid_strips().tour() == [0, 1, 2, 3, 7, 6, 5, 4, 8, 9, 10, 11]
expect grid_strips().near(grid(), Point.at(-9, -9)) == 0
expect grid_strips().near(grid(), Point.at(9, 9)) == 11

test "a vertex is nearest to itself" {
  vertex = each(0..12)
  expect grid_strips().near(grid(), grid()[vertex]) == vertex
}
