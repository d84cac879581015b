import random
import ./frame { Frame }
import ./misses { check_landmarks }
import /tests/fixtures { hexagon, points, square }

// On so small a grid, many sources are in line, on one circle, on the frame or disputed.
fn grid_landmarks(edit rng: random.Rng, outline: Outline) -> List<Landmark> {
  landmarks = List.filled_by(rng.between(1, 30), _ => {
    (x, y) = (rng.between(0, 6), rng.between(0, 6))
    target = Point(Fraction(8 * x + rng.between(-3, 3), 8), Fraction(8 * y + rng.between(-3, 3), 8))
    Landmark { source: Point.at(x, y), target }
  })

  Set.of(landmarks).keys().filter(pair => outline.holds(pair.source))
}

// The square's corners share a circle, and so do the octagon's.
fn corners_of(shape: Int) -> List<Point> {
  match shape {
    0 => square(6)
    1 => points([(1, 0), (5, 0), (6, 1), (6, 5), (5, 6), (1, 6), (0, 5), (0, 1)])
    else => hexagon()
  }
}

test "whichever landmarks go, the answers are those of a new check" (seed: Int) {
  set_time_limit(120s)
  var rng = random.new(seed)
  corners = corners_of(rng.below(3))
  framing: Framing = if rng.below(2) == 0 {
    :corners(corners)
  } else {
    :frame(Frame.pinned(corners))
  }

  (outline, tolerance) = (framing.outline(), Fraction(rng.below(4), 6))
  var landmarks = grid_landmarks(edit rng, outline)
  var recheck = Recheck(framing, outline, landmarks, tolerance)
  while not landmarks.is_empty() {
    listed = check_landmarks(framing, landmarks)
      .map(finding => Suspect { landmark: landmarks[finding.index], miss: finding.miss })
    expect listed.all(suspect => recheck.first_of([suspect.landmark]) == suspect)
    expect recheck.first_of(landmarks) == listed[0]

    longest = listed[0].miss?.squared_length else Fraction(0)
    if longest.compare(tolerance.mul(tolerance)) > 0 {
      expect recheck.worst() == listed[0]
    } else {
      expect recheck.worst() is none
    }

    recheck.remove(landmarks.swap_remove(rng.below(landmarks.size)))
  }
}
