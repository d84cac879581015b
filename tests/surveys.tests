// Landmarks with mistakes among them, to be checked and weeded.

import random
import rubbersheet { Fraction, Landmark, Point }
import ./scenes { Scene, landmark }

// Returns a scene whose landmarks are as careless as can be. Some are repeated, share a source or a
// target, sit on a corner, or are outside the frame.
pub fn careless(seed: Int) -> (Scene, List<Landmark>) {
  scene = Scene.crowded(seed)
  var rng = random.new(seed), landmarks = copy scene.landmarks().first_items(rng.below(8))
  for _ in 0..rng.below(5) {
    (x, y) = (rng.between(-1, 9), rng.between(-1, 9))
    stray = Landmark { source: Point.at(x, y), target: scene.view.show(Point.at(x + 1, y)) }
    known = if rng.below(3) == 0 { scene.frame().corners() } else { landmarks + [stray] }
    pair = known[rng.below(known.size)]
    slips = [
      pair,
      stray,
      Landmark { ..pair, source: stray.source },
      Landmark { ..stray, source: pair.source },
    ]
    landmarks.push(slips[rng.below(4)])
  }

  rng.shuffle(edit landmarks)
  (scene, landmarks)
}

// Five landmarks in square 100, of which only the third moves.
pub fn one_moved_to(x: Int, y: Int) -> List<Landmark> {
  [
    landmark(30, 30, 30, 30),
    landmark(70, 30, 70, 30),
    landmark(50, 50, x, y),
    landmark(50, 80, 50, 80),
    landmark(50, 40, 50, 40),
  ]
}

// In square 12, the second is outside, and the first has a copy and a rival.
pub fn disputed() -> List<Landmark> {
  [
    landmark(6, 6, 9, 6),
    landmark(20, 5, 6, 5),
    landmark(6, 6, 7, 6),
    landmark(6, 6, 9, 6),
    landmark(6, 2, 6, 2),
  ]
}
