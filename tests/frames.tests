// Frames, and the warps that are built in them.

import rubbersheet { Fraction, Frame, FrameError, Landmark, Point, Refusal, Warp, rectangle }
import ./fixtures { landmark, points, square }
import ./model
import ./scenes { Scene, Shape, View, refusal_of }

// The corners of square 12, one of which is pulled outward, and its middle.
fn stretched_sheet() -> List<Landmark> {
  [
    landmark(0, 0, 0, 0),
    landmark(12, 0, 12, 0),
    landmark(12, 12, 16, 16),
    landmark(0, 12, 0, 12),
    landmark(6, 6, 7, 7),
  ]
}

test "landmarks on a fitted frame's corners give them their partners, even if one is repeated" {
  landmarks = stretched_sheet() + List.filled(each(0, 1), landmark(12, 12, 16, 16))
  frame = Frame.fitted(square(12), landmarks)
  warp = Warp(frame, landmarks)
  expect frame.corners() == landmarks[..4]

  image = Point(Fraction(23, 2), Fraction(23, 2))
  expect warp.forward(Point.at(9, 9)) == image and warp.backward(image) == Point.at(9, 9)
}

test "the other corners follow the fit to all of the landmarks" {
  // The best fit moves nothing, but it would without the first.
  landmarks = [
    landmark(0, 0, -1, -1),
    landmark(6, 2, 7, 3),
    landmark(2, 6, 3, 7),
    landmark(8, 8, 7, 7),
  ]
  frame = Frame.fitted(square(12), landmarks)
  expect frame.corners() == landmarks[..1] + Frame.pinned(square(12)).corners()[1..]
  expect Warp(frame, landmarks).forward(Point.at(6, 0)) == Point(Fraction(11, 2), Fraction(-1, 2))
}

test "a corner whose landmarks disagree follows the fit" {
  landmarks = [
    landmark(0, 0, 1, 1),
    landmark(0, 0, -1, -1),
    landmark(6, 2, 6, 2),
    landmark(2, 6, 2, 6),
  ]
  frame = Frame.fitted(square(12), landmarks)
  expect frame.corners() == Frame.pinned(square(12)).corners()
  expect Warp(frame, landmarks) fails Refusal { reason: :outside_frame, landmarks: [1] }
}

test "the partners that landmarks give the corners have to be convex" {
  dented = [
    landmark(0, 0, 0, 0),
    landmark(12, 0, 12, 0),
    landmark(12, 12, 4, 4),
    landmark(0, 12, 0, 12),
  ]
  expect Frame.fitted(square(12), dented) fails :target_not_convex
}

test "a landmark elsewhere on a fitted frame's edge may slide along it, but not leave it" {
  sliding = stretched_sheet() + [landmark(6, 0, 7, 0)]
  warp = Warp(Frame.fitted(square(12), sliding), sliding)
  expect warp.forward(Point.at(3, 0)) == Point(Fraction(7, 2), Fraction(0))

  leaving = stretched_sheet() + [landmark(6, 0, 6, 1)]
  frame = Frame.fitted(square(12), leaving)
  expect Warp(frame, leaving) fails Refusal { reason: :off_edge, landmarks: [5] }
}

test "a fit that flattens the sheet fails, even if the corners' landmarks are convex" {
  crossed = [landmark(2, 6, 24, 6), landmark(10, 6, -12, 6)]
  expect Frame.fitted(square(12), Frame.pinned(square(12)).corners() + crossed) fails :no_fit
}

test "a sheet whose corners are all landmarks is built in the frame that they make" (scene: Scene) {
  (warp, inner) = scene.build()
  landmarks = inner + scene.frame().corners()
  expect Warp(Frame.fitted(scene.shape.corners(), landmarks), landmarks).pieces() == warp.pieces()
}

// A landmark on a corner, whose target may be a little way off.
data Mark { corner: u8, right: Int where -2 <= it <= 2, up: Int where -2 <= it <= 2 }

fn Mark.landmark(self, scene: Scene) -> Landmark {
  corners = scene.shape.corners()
  source = corners[Int(@corner) % corners.size]
  moved = Point(source.x().add(Fraction(@right)), source.y().add(Fraction(@up)))
  Landmark { source, target: scene.view.show(moved) }
}

test "a fitted frame is the model's, and no landmark that's its corner is outside or off it" (
  scene: Scene,
  marks: List<Mark>,
) {
  outline = scene.shape.corners()
  on_corners = marks.first_items(4).map(mark => mark.landmark(scene))
  landmarks = on_corners + scene.landmarks().first_items(3) + on_corners.last_items(1)
  expected = model.fitted(outline, landmarks) catch error {
    expect Frame.fitted(outline, landmarks) fails FrameError(given) and given == error
    return
  }

  frame = Frame.fitted(outline, landmarks)
  expect Set.of(frame.corners()) == Set.of(expected)
  for pair in on_corners {
    if landmarks.all(other => other.source != pair.source or other == pair) {
      expect refusal_of(frame, [pair]) is none
    }
  }
}

fn closed<T: Copy>(corners: [T]) -> List<T> { corners + corners[..1] }

test "a closed outline is a frame" {
  frame = Frame.pinned(closed(square(12)))
  expect frame.corners().size == 4
  warp = Warp(frame, [landmark(6, 6, 8, 4)])
  expect warp.forward(Point.at(6, 2)) == Point(Fraction(20, 3), Fraction(4, 3))
}

expect Frame.pinned(closed(closed(square(12)))) fails :source_not_convex
expect Frame.pinned(points([(0, 0), (12, 0), (0, 0)])) fails :source_not_convex
expect Frame.pinned(points([(0, 0)])) fails :source_not_convex
expect Frame.pinned(points([(0, 0), (0, 0)])) fails :source_not_convex

test "a paired outline has to close on both sides" {
  corners = Frame.pinned(square(12)).corners()
  expect Frame(corners + [landmark(0, 0, 1, 1)]) fails :source_not_convex
  expect Frame(corners + [landmark(-1, 6, 0, 0)]) fails :target_not_convex
}

// Returns a shape's corners, from each of them and in both directions.
fn each_outline() -> List<Point> {
  corners = each(Shape.all).corners()
  start = each(0..corners.size)
  rotated = corners[start..] + corners[..start]
  if each(false, true) { rotated.reversed() } else { rotated }
}

// Returns landmarks on three of the corners and one inside, which no affine transform fits.
fn survey(outline: [Point]) -> List<Landmark> {
  outline[..3].map(paired_with_mirror)
    + [Landmark { ..paired_with_mirror(Point.at(4, 3)), source: Point.at(4, 4) }]
}

fn paired_with_mirror(source: Point) -> Landmark {
  Landmark { source, target: View.mirrored.show(source) }
}

test "closing an outline changes no pinned, paired or fitted frame" {
  outline = each_outline()
  (pairs, landmarks) = (outline.map(paired_with_mirror), survey(outline))
  expect Frame.pinned(closed(outline)).corners() == Frame.pinned(outline).corners()
  expect Frame(closed(pairs)).corners() == Frame(pairs).corners()
  expect Frame.fitted(closed(outline), landmarks).corners()
    == Frame.fitted(outline, landmarks).corners()
}

test "any other repeated corner is refused, in an open outline or a closed one" {
  corners = each(Shape.all).corners()
  var outline = if each(false, true) { closed(corners) } else { copy corners }
  outline.insert(each(0..=outline.size), corners[each(0..corners.size)])
  if outline.size == corners.size + 1 and outline.first() == outline.last() { return }

  expect Frame.pinned(outline) fails :source_not_convex
  expect Frame(outline.map(paired_with_mirror)) fails :source_not_convex
  expect Frame.fitted(outline, survey(corners)) fails :source_not_convex
}
