import /tests/fixtures { square }

fn paired(sources: [Point], targets: [Point]) -> List<Landmark> {
  List.filled_by(sources.size, i => Landmark { source: sources[i], target: targets[i] })
}

expect square(4) == [Point.at(0, 0), Point.at(4, 0), Point.at(4, 4), Point.at(0, 4)]
expect Frame.pinned(square(4)).corners() == paired(square(4), square(4))

test "corners may be listed from any one, in either direction" {
  corners = paired(square(4), rectangle(Point.at(10, 90), Point.at(50, 20)))
  start = each(0..4)
  rotated = corners[start..] + corners[..start]
  expect Frame(rotated).corners() == corners and Frame(rotated.reversed()).corners() == corners
}

test "so may those of a frame with three, five or more" {
  count = each(3, 5, 8)
  corners =
    List.filled_by(count, i => Landmark { source: Point.at(i, i * i), target: Point.at(i * i, i) })
  start = each(0..count)
  rotated = corners[start..] + corners[..start]
  expect Frame(rotated).corners() == corners and Frame(rotated.reversed()).corners() == corners
}

test "a frame has to be convex on both sides" {
  dart = [Point.at(0, 0), Point.at(4, 0), Point.at(1, 1), Point.at(0, 4)]
  bow_tie = [Point.at(0, 0), Point.at(4, 4), Point.at(4, 0), Point.at(0, 4)]
  flat = rectangle(Point.at(0, 0), Point.at(4, 0))
  bad = each(copy dart[..], copy bow_tie[..], flat)
  expect Frame(paired(bad, square(4))) fails :source_not_convex
  expect Frame(paired(square(4), bad)) fails :target_not_convex
}

test "a frame needs three corners" {
  expect Frame.pinned(square(4)[..each(0..3)]) fails :source_not_convex
}

test "a fitted frame follows its landmarks" {
  inner = rectangle(Point.at(1, 1), Point.at(3, 3))
  landmarks = paired(inner, rectangle(Point.at(110, 70), Point.at(130, 30)))
  outer = rectangle(Point.at(100, 90), Point.at(140, 10))
  expect Frame.fitted(square(4), landmarks).corners() == paired(square(4), outer)
}

test "a repeated landmark doesn't pull on a fitted frame" {
  landmarks = paired(square(4), [Point.at(0, 0), Point.at(5, 0), Point.at(4, 4), Point.at(0, 3)])
  repeated = landmarks + landmarks[..1]
  expect Frame.fitted(square(4), repeated).corners() == Frame.fitted(square(4), landmarks).corners()
}

test "a frame can't be fitted to landmarks that are in line" {
  in_line = [Point.at(1, 1), Point.at(2, 2), Point.at(3, 3)]
  expect Frame.fitted(square(4), paired(in_line[..each(0..=3)], square(4))) fails :no_fit
  expect Frame.fitted(square(4), paired(square(4)[..3], in_line)) fails :no_fit
}
