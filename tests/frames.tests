// Which lists of corners make a frame. fitting.tests has how a fitted frame gets its partners.

import rubbersheet { Fraction, Frame, Landmark, Point, Warp, rectangle }
import ./fixtures { landmark, paired, points, square }
import ./scenes { Shape, View }

expect square(4) == [Point.at(0, 0), Point.at(4, 0), Point.at(4, 4), Point.at(0, 4)]
expect Frame.pinned(square(4)).corners() == paired(square(4), square(4))

test "corners may be listed from any one, in either direction" {
  corners = paired(square(4), rectangle(Point.at(10, 90), Point.at(50, 20)))
  start = each(0..4)
  rotated = corners[start..] + corners[..start]
  expect Frame(rotated).corners() == corners and Frame(rotated.reversed()).corners() == corners
}

test "so may those of a frame with three, five or more" {
  count = each(3, 5, 8)
  corners =
    List.filled_by(count, i => Landmark { source: Point.at(i, i * i), target: Point.at(i * i, i) })
  start = each(0..count)
  rotated = corners[start..] + corners[..start]
  expect Frame(rotated).corners() == corners and Frame(rotated.reversed()).corners() == corners
}

test "a frame has to be convex on both sides" {
  dart = [Point.at(0, 0), Point.at(4, 0), Point.at(1, 1), Point.at(0, 4)]
  bow_tie = [Point.at(0, 0), Point.at(4, 4), Point.at(4, 0), Point.at(0, 4)]
  flat = rectangle(Point.at(0, 0), Point.at(4, 0))
  bad = each(copy dart[..], copy bow_tie[..], flat)
  expect Frame(paired(bad, square(4))) fails :source_not_convex
  expect Frame(paired(square(4), bad)) fails :target_not_convex
}

test "a frame needs three corners" {
  expect Frame.pinned(square(4)[..each(0..3)]) fails :source_not_convex
}

fn closed<T: Copy>(corners: [T]) -> List<T> { corners + corners[..1] }

test "a closed outline is a frame" {
  frame = Frame.pinned(closed(square(12)))
  expect frame.corners().size == 4
  warp = Warp(frame, [landmark(6, 6, 8, 4)])
  expect warp.forward(Point.at(6, 2)) == Point(Fraction(20, 3), Fraction(4, 3))
}

expect Frame.pinned(closed(closed(square(12)))) fails :source_not_convex
expect Frame.pinned(points([(0, 0), (12, 0), (0, 0)])) fails :source_not_convex
expect Frame.pinned(points([(0, 0)])) fails :source_not_convex
expect Frame.pinned(points([(0, 0), (0, 0)])) fails :source_not_convex

test "a paired outline has to close on both sides" {
  corners = Frame.pinned(square(12)).corners()
  expect Frame(corners + [landmark(0, 0, 1, 1)]) fails :source_not_convex
  expect Frame(corners + [landmark(-1, 6, 0, 0)]) fails :target_not_convex
}

// Returns a shape's corners, from each of them and in both directions.
fn each_outline() -> List<Point> {
  corners = each(Shape.all).corners()
  start = each(0..corners.size)
  rotated = corners[start..] + corners[..start]
  if each(false, true) { rotated.reversed() } else { rotated }
}

// Returns landmarks on three of the corners and one inside, which no affine transform fits.
fn survey(outline: [Point]) -> List<Landmark> {
  outline[..3].map(paired_with_mirror)
    + [Landmark { ..paired_with_mirror(Point.at(4, 3)), source: Point.at(4, 4) }]
}

fn paired_with_mirror(source: Point) -> Landmark {
  Landmark { source, target: View.mirrored.show(source) }
}

test "closing an outline changes no pinned, paired or fitted frame" {
  outline = each_outline()
  (pairs, landmarks) = (outline.map(paired_with_mirror), survey(outline))
  expect Frame.pinned(closed(outline)).corners() == Frame.pinned(outline).corners()
  expect Frame(closed(pairs)).corners() == Frame(pairs).corners()
  expect Frame.fitted(closed(outline), landmarks).corners()
    == Frame.fitted(outline, landmarks).corners()
}

test "any other repeated corner is refused, in an open outline or a closed one" {
  corners = each(Shape.all).corners()
  var outline = if each(false, true) { closed(corners) } else { copy corners }
  outline.insert(each(0..=outline.size), corners[each(0..corners.size)])
  if outline.size == corners.size + 1 and outline.first() == outline.last() { return }

  expect Frame.pinned(outline) fails :source_not_convex
  expect Frame(outline.map(paired_with_mirror)) fails :source_not_convex
  expect Frame.fitted(outline, survey(corners)) fails :source_not_convex
}
