import /tests/fixtures { landmark, pinned_square }

fn screened(moves: [(Int, Int, Int, Int)]) {
  screen(pinned_square(9), moves.map(((x, y, to_x, to_y)) => landmark(x, y, to_x, to_y)))
}

test "landmarks may repeat, slide along an edge, or be a corner" {
  screened([(1, 1, 2, 2), (1, 1, 2, 2), (3, 0, 5, 0), (9, 9, 9, 9)])
}

test "a source or a target outside the frame is refused" {
  expect screened([(10, 1, 1, 1), (2, 2, 2, 2), (3, 3, 3, -1)]) fails Refusal {
    reason: :outside_frame,
    landmarks: [0, 2],
  }
}

test "a landmark can't leave an edge, reach one, change edges or move a corner" {
  move = each((3, 0, 3, 1), (3, 1, 3, 0), (3, 0, 0, 3), (0, 0, 1, 0), (1, 0, 0, 0))
  expect screened([(5, 5, 5, 5), move]) fails Refusal { reason: :off_edge, landmarks: [1] }
}

test "a point can't have two partners" {
  expect screened([
    (1, 1, 2, 2),
    (5, 5, 5, 5),
    each((1, 1, 3, 3), (3, 3, 2, 2)),
    (1, 1, 2, 2),
  ]) fails Refusal { reason: :clash, landmarks: [0, 2, 3] }
}
