// Frames that are fitted to landmarks.

import rubbersheet { Fraction, Frame, FrameError, Landmark, Point, Refusal, Warp, rectangle }
import ./fixtures { landmark, paired, points, square, staying }
import ./model
import ./scenes { Scene, refusal_of }
import ./surveys { expect_settled, one_off_the_road, one_road, roadside }

test "a fitted frame follows its landmarks" {
  inner = rectangle(Point.at(1, 1), Point.at(3, 3))
  landmarks = paired(inner, rectangle(Point.at(110, 70), Point.at(130, 30)))
  outer = rectangle(Point.at(100, 90), Point.at(140, 10))
  expect Frame.fitted(square(4), landmarks).corners() == paired(square(4), outer)
}

test "a repeated landmark doesn't pull on a fitted frame" {
  landmarks = paired(square(4), [Point.at(0, 0), Point.at(5, 0), Point.at(4, 4), Point.at(0, 3)])
  repeated = landmarks + landmarks[..1]
  expect Frame.fitted(square(4), repeated).corners() == Frame.fitted(square(4), landmarks).corners()
}

test "a frame can't be fitted to landmarks that are in line" {
  in_line = [Point.at(1, 1), Point.at(2, 2), Point.at(3, 3)]
  expect Frame.fitted(square(4), paired(in_line[..each(0..=3)], square(4))) fails :no_fit
  expect Frame.fitted(square(4), paired(square(4)[..3], in_line)) fails :no_fit
}

// The corners of square 12, one of which is pulled outward, and its middle.
fn stretched_sheet() -> List<Landmark> {
  [
    landmark(0, 0, 0, 0),
    landmark(12, 0, 12, 0),
    landmark(12, 12, 16, 16),
    landmark(0, 12, 0, 12),
    landmark(6, 6, 7, 7),
  ]
}

test "landmarks on a fitted frame's corners give them their partners, even if one is repeated" {
  landmarks = stretched_sheet() + List.filled(each(0, 1), landmark(12, 12, 16, 16))
  frame = Frame.fitted(square(12), landmarks)
  warp = Warp(frame, landmarks)
  expect frame.corners() == landmarks[..4]

  image = Point(Fraction(23, 2), Fraction(23, 2))
  expect warp.forward(Point.at(9, 9)) == image and warp.backward(image) == Point.at(9, 9)
}

test "the other corners follow the fit to all of the landmarks" {
  // The best fit moves nothing, but it would without the first.
  landmarks = [
    landmark(0, 0, -1, -1),
    landmark(6, 2, 7, 3),
    landmark(2, 6, 3, 7),
    landmark(8, 8, 7, 7),
  ]
  frame = Frame.fitted(square(12), landmarks)
  expect frame.corners() == landmarks[..1] + Frame.pinned(square(12)).corners()[1..]
  expect Warp(frame, landmarks).forward(Point.at(6, 0)) == Point(Fraction(11, 2), Fraction(-1, 2))
}

test "a corner whose landmarks disagree follows the fit" {
  landmarks = [
    landmark(0, 0, 1, 1),
    landmark(0, 0, -1, -1),
    landmark(6, 2, 6, 2),
    landmark(2, 6, 2, 6),
  ]
  frame = Frame.fitted(square(12), landmarks)
  expect frame.corners() == Frame.pinned(square(12)).corners()
  expect Warp(frame, landmarks) fails Refusal { reason: :outside_frame, landmarks: [1] }
}

test "the partners that landmarks give the corners have to be convex" {
  dented = [
    landmark(0, 0, 0, 0),
    landmark(12, 0, 12, 0),
    landmark(12, 12, 4, 4),
    landmark(0, 12, 0, 12),
  ]
  expect Frame.fitted(square(12), dented) fails :target_not_convex
}

test "a landmark elsewhere on a fitted frame's edge may slide along it, but not leave it" {
  sliding = stretched_sheet() + [landmark(6, 0, 7, 0)]
  warp = Warp(Frame.fitted(square(12), sliding), sliding)
  expect warp.forward(Point.at(3, 0)) == Point(Fraction(7, 2), Fraction(0))

  leaving = stretched_sheet() + [landmark(6, 0, 6, 1)]
  frame = Frame.fitted(square(12), leaving)
  expect Warp(frame, leaving) fails Refusal { reason: :off_edge, landmarks: [5] }
}

test "a fit that flattens the sheet fails, even if the corners' landmarks are convex" {
  crossed = [landmark(2, 6, 24, 6), landmark(10, 6, -12, 6)]
  expect Frame.fitted(square(12), Frame.pinned(square(12)).corners() + crossed) fails :no_fit
}

test "a sheet whose corners are all landmarks is built in the frame that they make" (scene: Scene) {
  (warp, inner) = scene.build()
  landmarks = inner + scene.frame().corners()
  expect Warp(Frame.fitted(scene.shape.corners(), landmarks), landmarks).pieces() == warp.pieces()
}

// A landmark on a corner, whose target may be a little way off.
data Mark { corner: u8, right: Int where -2 <= it <= 2, up: Int where -2 <= it <= 2 }

fn Mark.landmark(self, scene: Scene) -> Landmark {
  corners = scene.shape.corners()
  source = corners[Int(@corner) % corners.size]
  moved = Point(source.x().add(Fraction(@right)), source.y().add(Fraction(@up)))
  Landmark { source, target: scene.view.show(moved) }
}

test "a fitted frame is the model's, and no landmark that's its corner is outside or off it" (
  scene: Scene,
  marks: List<Mark>,
) {
  outline = scene.shape.corners()
  on_corners = marks.first_items(4).map(mark => mark.landmark(scene))
  landmarks = on_corners + scene.landmarks().first_items(3) + on_corners.last_items(1)
  expected = model.fitted(outline, landmarks) catch error {
    expect Frame.fitted(outline, landmarks) fails FrameError(given) and given == error
    return
  }

  frame = Frame.fitted(outline, landmarks)
  expect Set.of(frame.corners()) == Set.of(expected)
  for pair in on_corners {
    if landmarks.all(other => other.source != pair.source or other == pair) {
      expect refusal_of(frame, [pair]) is none
    }
  }
}

// The rest are about the limit of 100 standard deviations.

test "a frame can't be fitted to landmarks along one road" {
  expect Frame.fitted(square(1000), one_road()) fails :no_fit
}

test "nor can a frame be fitted to a slanting road" {
  road = points([(100, 100), (300, 301), (500, 500), (700, 701), (900, 900)])
  expect Frame.fitted(square(1000), staying(road)) fails :no_fit
}

test "one landmark off the road settles the frame" {
  landmarks = one_off_the_road()
  warp = Warp(Frame.fitted(square(1000), landmarks), landmarks)
  expect warp.forward(Point.at(500, 900)) == Point.at(500, 900)
}

test "a corner may be just 100 standard deviations away, and a repeated landmark counts once" {
  landmarks = staying(points([(1, 1), (-1, 1), (-1, -1), (1, -1), (1, 1)]))[..each(4, 5)]
  corners = rectangle(Point.at(-60, -80), Point.at(60, 80))
  expect Frame.fitted(corners, landmarks).corners() == Frame.pinned(corners).corners()
  expect Frame.fitted(rectangle(Point.at(-60, -80), Point.at(61, 80)), landmarks) fails :no_fit
}

test "the limit applies even to a corner that has a landmark on it" {
  corners = points([(0, 0), (20_000, 0), (0, 20_000)])
  landmarks = staying(corners[2..] + List.filled_by(10_000, i => Point.at(i + 1, 0)))
  expect Frame.fitted(corners, landmarks).corners() == staying(corners)
  expect Frame.fitted(corners, landmarks + [landmark(10_001, 0, 10_001, 0)]) fails :no_fit
}

test "a frame that fails for its shape keeps that error, however far its corners are" {
  bent = points([(0, 0), (1000, 0), (400, 400), (0, 1000)])
  expect Frame.fitted(bent, one_road()) fails :source_not_convex

  diagonal = staying(points([(100, 100), (300, 301), (500, 500), (700, 701)]))
  expect Frame.fitted(square(1000), diagonal + [landmark(0, 0, 0, 0)]) fails :no_fit
  expect Frame.fitted(square(1000), diagonal + [landmark(0, 0, 900, 900)]) fails :target_not_convex
}

test "a frame is fitted to a road just when the model's is" (seed: Int) {
  landmarks = roadside(seed)
  expected = model.fitted(square(1000), landmarks) catch error {
    expect Frame.fitted(square(1000), landmarks) fails FrameError(given) and given == error
    return
  }

  expect Frame.fitted(square(1000), landmarks).corners() == expected
}

test "no frame that's fitted has a corner far from its landmarks" (seed: Int) {
  landmarks = roadside(seed)
  expect_settled(Frame.fitted(square(1000), landmarks) catch _ { return }, landmarks)
}
