// Landmarks with mistakes among them, to be fitted to, checked and weeded.

import random
import rubbersheet { Fraction, Frame, Framing, Landmark, Point, rectangle }
import ./fixtures { landmark, points, square, staying }
import ./model
import ./scenes { Scene }

// Returns a frame or its corners, and landmarks that are as careless as can be. Some are repeated,
// share a source or a target, sit on a corner, or are outside the frame.
pub fn careless(seed: Int) -> (Framing, List<Landmark>) {
  scene = Scene.crowded(seed)
  var rng = random.new(seed), landmarks = copy scene.landmarks().first_items(rng.below(8))
  for _ in 0..rng.below(5) {
    (x, y) = (rng.between(-1, 9), rng.between(-1, 9))
    stray = Landmark { source: Point.at(x, y), target: scene.view.show(Point.at(x + 1, y)) }
    known = if rng.below(3) == 0 { scene.frame().corners() } else { landmarks + [stray] }
    pair = known[rng.below(known.size)]
    slips = [
      pair,
      stray,
      Landmark { ..pair, source: stray.source },
      Landmark { ..stray, source: pair.source },
    ]
    landmarks.push(slips[rng.below(4)])
  }

  rng.shuffle(edit landmarks)
  if rng.below(2) == 0 { return (:frame(scene.frame()), landmarks) }

  // The corners may start anywhere, and run either way.
  (corners, start) = (scene.shape.corners(), rng.below(3))
  rotated = corners[start..] + corners[..start]
  (:corners(if rng.below(2) == 0 { rotated } else { rotated.reversed() }), landmarks)
}

// Returns landmarks along a road that runs any way across square 1000, or bunched on it. They stray
// from it by about as much as a fit needs. Some are repeated, share a source, or sit on a corner.
pub fn roadside(seed: Int) -> List<Landmark> {
  var rng = random.new(seed)
  (east, north, wobble) = (rng.between(-9, 9), rng.between(-9, 9), 20 * rng.between(1, 6))
  var landmarks = List.filled_by(rng.between(3, 6), _ => {
    along = rng.between(-50, 50)
    x = Fraction(3 * (500 + east * along) + rng.between(-wobble, wobble), 3)
    y = Fraction(4 * (500 + north * along) + rng.between(-wobble, wobble), 4)
    Landmark { source: Point(x, y), target: Point(x, y.add(Fraction(rng.between(-2, 2)))) }
  })

  if rng.below(2) == 0 { landmarks.push(landmarks[0]) }
  if rng.below(4) == 0 {
    landmarks.push(Landmark { ..landmarks[1], target: landmarks[2].target })
  }

  if rng.below(4) == 0 { landmarks.push(landmark(0, 0, rng.below(2) * 900, 0)) }
  landmarks
}

// Returns a careless survey, and then one along a road.
pub fn each_survey(seed: Int) -> (Framing, List<Landmark>) {
  if each(true, false) { careless(seed) } else { (:corners(square(1000)), roadside(seed)) }
}

// Five landmarks in square 100, of which only the third moves.
pub fn one_moved_to(x: Int, y: Int) -> List<Landmark> {
  [
    landmark(30, 30, 30, 30),
    landmark(70, 30, 70, 30),
    landmark(50, 50, x, y),
    landmark(50, 80, 50, 80),
    landmark(50, 40, 50, 40),
  ]
}

// In square 12, the second is outside, and the first has a copy and a rival.
pub fn disputed() -> List<Landmark> {
  [
    landmark(6, 6, 9, 6),
    landmark(20, 5, 6, 5),
    landmark(6, 6, 7, 6),
    landmark(6, 6, 9, 6),
    landmark(6, 2, 6, 2),
  ]
}

// In square 100, the fifth has a 0 too many.
pub fn extra_zero() -> List<Landmark> {
  [
    landmark(20, 20, 1040, 1960),
    landmark(80, 20, 1160, 1960),
    landmark(80, 80, 1160, 1840),
    landmark(20, 80, 1040, 1840),
    landmark(50, 40, 11000, 1920),
    landmark(50, 70, 1100, 1860),
  ]
}

// In square 100, the first is a typo that drags a fitted frame away from the third.
pub fn dragging_typo() -> List<Landmark> {
  [landmark(60, 90, 20, 40)] + staying(points([(70, 60), (50, 90), (60, 40), (90, 70)]))
}

// In square 100, the first four share a circle and the last is inside it. Only the third moves.
pub fn four_on_a_circle() -> List<Landmark> {
  [
    landmark(40, 40, 40, 40),
    landmark(60, 40, 60, 40),
    landmark(60, 60, 64, 60),
    landmark(40, 60, 40, 60),
    landmark(55, 48, 55, 48),
  ]
}

// The third pushes a corner of square 12 inward.
pub fn corner_pushed_in() -> List<Landmark> {
  [
    landmark(0, 0, 0, 0),
    landmark(12, 0, 12, 0),
    landmark(12, 12, 4, 6),
    landmark(0, 12, 0, 12),
    landmark(6, 3, 6, 3),
  ]
}

// A fit to square 12 needs every one of these.
pub fn just_three() -> List<Landmark> {
  [landmark(2, 2, 2, 2), landmark(10, 2, 10, 2), landmark(6, 10, 6, 11)]
}

// These are along one road across square 1000, and their best fit mirrors the map.
pub fn one_road() -> List<Landmark> {
  [
    landmark(300, 501, 300, 499),
    landmark(700, 501, 700, 499),
    landmark(100, 500, 100, 500),
    landmark(500, 500, 500, 500),
    landmark(900, 500, 900, 500),
  ]
}

// The same, and one that's far enough from the road to settle a frame.
pub fn one_off_the_road() -> List<Landmark> { one_road() + [landmark(500, 900, 500, 900)] }

// Expects no corner to be over 100 standard deviations from the landmarks. It tries the directions
// across the line through each two sources, one of which is across the road.
pub fn expect_settled(frame: Frame, landmarks: [Landmark]) {
  sources = Set.of(landmarks).keys().map(pair => pair.source)
  for i, a in sources {
    for b in sources[..i] {
      across = Point(a.y().sub(b.y()), b.x().sub(a.x()))
      expect not frame.corners().any(corner => model.is_far_along(across, sources, corner.source))
    }
  }
}
