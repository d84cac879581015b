// Weeding out bad landmarks.

import random
import rubbersheet {
  DropReason, Dropped, Fraction, Frame, FrameError, Framing, Landmark, NegativeTolerance, Point,
  Warp, Weeded, check_landmarks, weed_landmarks,
}
import ./fixtures { landmark, pinned_square, points, square, staying }
import ./model
import ./scenes { refusal_of }
import ./surveys {
  careless, corner_pushed_in, disputed, dragging_typo, each_survey, expect_settled, extra_zero,
  four_on_a_circle, just_three, one_moved_to, one_off_the_road, one_road, roadside,
}

fn weed_pinned(side: Int, landmarks: [Landmark], tolerance: Int) -> Weeded {
  weed_landmarks(:frame(pinned_square(side)), landmarks, Fraction(tolerance))
}

fn weed_fitted(side: Int, landmarks: [Landmark], tolerance: Int) -> Weeded {
  weed_landmarks(:corners(square(side)), landmarks, Fraction(tolerance))
}

// Prints the kept indexes, and then each dropped one with its reason and its miss.
fn summary(weeded: Weeded) -> Text {
  var text = "kept {weeded.kept}"
  for dropped in weeded.dropped {
    offset = dropped.miss.map(miss => "{miss.offset}") else "none"
    text.add(", {dropped.index} {dropped.reason.name} {offset}")
  }

  text
}

fn moves_nothing(warp: Warp) -> Bool { warp.pieces().all(piece => piece.source == piece.target) }

test "the landmarks are checked again after each one is dropped" {
  landmarks = [landmark(6, 2, 7, 1), landmark(6, 6, 8, 4)]
  expect summary(weed_pinned(12, landmarks, 2)) == "kept [0, 1]"
  weeded = weed_pinned(12, landmarks, 1)
  expect summary(weeded) == "kept [], 1 too_far (7/5, -7/5), 0 too_far (1, -1)"
  expect moves_nothing(weeded.warp)
  expect weed_pinned(12, landmarks, -1) fails NegativeTolerance {}
}

test "a miss that equals the tolerance is fine, and a mistake's neighbors are kept" {
  expect summary(weed_pinned(100, one_moved_to(56, 58), 10)) == "kept [0, 1, 2, 3, 4]"
  expect summary(weed_pinned(100, one_moved_to(56, 58), each(0, 1, 9)))
    == "kept [0, 1, 3, 4], 2 too_far (6, 8)"
}

test "of four landmarks that share a circle, only the one that moves goes" {
  expect summary(weed_pinned(100, four_on_a_circle(), 1)) == "kept [0, 1, 3, 4], 2 too_far (4, 0)"
}

test "a landmark whose rival has gone can still be too far" {
  rivals = [landmark(50, 50, 70, 50), landmark(50, 50, 56, 50)]
  landmarks = rivals + staying(points([(50, 40), (30, 70), (70, 70)]))
  expect summary(weed_pinned(100, landmarks, 5))
    == "kept [2, 3, 4], 0 too_far (20, 0), 1 too_far (6, 0)"
}

test "of the landmarks at a fold, the one with the longest miss goes" {
  expect summary(weed_pinned(100, one_moved_to(50, 10), 1000))
    == "kept [0, 1, 3, 4], 2 fold (0, -40)"
}

test "the frame is fitted to the landmarks that are kept" {
  weeded = weed_fitted(100, extra_zero(), 5)
  expect summary(weeded) == "kept [0, 1, 2, 3, 5], 4 too_far (9900, 0)"
  expect weeded.frame.corners().map(corner => corner.target)
    == points([(1000, 2000), (1200, 2000), (1200, 1800), (1000, 1800)])
}

test "a landmark that dents the frame is dropped if it's too far, and otherwise the frame fails" {
  weeded = weed_fitted(12, corner_pushed_in(), 1)
  expect summary(weeded) == "kept [0, 1, 3, 4], 2 too_far (-8, -6)"
  expect moves_nothing(weeded.warp)
  expect weed_fitted(12, corner_pushed_in(), 100) fails FrameError.target_not_convex
}

test "sources outside the frame go first, and copies go together" {
  expect summary(weed_pinned(12, disputed(), 100))
    == "kept [2, 4], 1 outside_frame none, 0 clash (3, 0), 3 clash (3, 0)"
}

test "sources outside the frame go by index, even between copies" {
  landmarks = [landmark(20, 5, 6, 5), landmark(-1, 5, 6, 5), landmark(20, 5, 6, 5)]
  expect weed_pinned(12, landmarks, 0).dropped.map(dropped => dropped.index) == [0, 1, 2]
}

test "of two equal misses, the one with the smaller source goes" {
  landmarks = [landmark(9, 6, 8, 6), landmark(3, 6, 4, 6)]
  expect summary(weed_pinned(12, landmarks, 1)) == "kept [0], 1 too_far (4/3, 0)"
  [left] = check_landmarks(:frame(pinned_square(12)), landmarks[..1]) else panic("there's one")
  expect left.miss?.offset == Point.at(-1, 0)
}

expect summary(weed_pinned(12, [landmark(6, 0, 6, 1)], 2)) == "kept [], 0 off_edge (0, 1)"
expect summary(weed_pinned(12, [landmark(11, 6, 13, 6)], 2)) == "kept [], 0 outside_frame (2, 0)"
expect weed_pinned(12, [], 0).warp.pieces() == Warp(pinned_square(12), []).pieces()

test "landmarks with no miss are kept, if they're enough to fit a frame to" {
  weeded = weed_fitted(12, just_three(), 0)
  expect summary(weeded) == "kept [0, 1, 2]"
  expect weeded.frame.corners()[2]
    == Landmark { source: Point.at(12, 12), target: Point(Fraction(12), Fraction(53, 4)) }
  expect weed_fitted(12, just_three()[..2], 0) fails FrameError.no_fit
}

test "landmarks along one road can't be weeded, and one that's off it isn't weeded out" {
  expect weed_fitted(1000, one_road(), 5) fails FrameError.no_fit
  weeded = weed_fitted(1000, one_off_the_road(), 5)
  expect weeded.kept == [0, 1, 2, 3, 4, 5] and weeded.unchecked == [5]
}

test "weeding never leaves a frame with a corner far from the kept landmarks" (seed: Int) {
  landmarks = roadside(seed)
  weeded = weed_fitted(1000, landmarks, 1) catch _ { return }
  expect_settled(weeded.frame, weeded.kept.map(index => landmarks[index]))
}

// In square 100, the first is a typo.
fn one_typo_in_five() -> List<Landmark> {
  [landmark(90, 60, 10, 80)] + staying(points([(70, 20), (40, 80), (10, 10), (70, 60)]))
}

test "a typo that's kept because it can't be checked is listed, and so is each copy of a landmark" {
  weeded = weed_fitted(100, one_typo_in_five(), 1)
  expect weeded.dropped.map(gone => (gone.index, gone.reason)) == [(3, :too_far), (1, :too_far)]
  expect weeded.kept == [0, 2, 4] and weeded.unchecked == [0, 2, 4]

  repeated = weed_fitted(100, one_typo_in_five() + [landmark(40, 80, 40, 80)], 1)
  expect repeated.kept == [0, 2, 4, 5] and repeated.unchecked == [0, 2, 4, 5]

  pinned = weed_pinned(100, one_typo_in_five(), 1)
  expect pinned.kept == [1, 2, 3, 4] and pinned.unchecked == []
}

test "a typo that drags the frame takes a good landmark with it" {
  weeded = weed_fitted(100, dragging_typo(), 1)
  expect weeded.dropped.map(gone => (gone.index, gone.reason)) == [(2, :too_far), (0, :too_far)]
  expect weeded.kept == [1, 3, 4] and weeded.unchecked == [1, 3, 4]
}

test "two mistakes that are close together vouch for each other" {
  mistakes = [landmark(50, 50, 60, 50), landmark(51, 50, 61, 50)]
  good = staying(points([(20, 20), (80, 20), (80, 80), (20, 80), (50, 30)]))
  weeded = weed_pinned(100, mistakes + good, 2)
  expect weeded.dropped.map(gone => gone.index) == [2, 6, 5, 3, 4]
  expect weeded.dropped.all(gone => gone.reason == :too_far)
  expect weeded.kept == [0, 1] and weeded.unchecked == []
}

test "a landmark is unchecked if it has no miss at the end, whether or not it had at the start" {
  expect weed_fitted(12, corner_pushed_in(), 1).unchecked == []
  weeded = weed_fitted(12, just_three(), 1)
  expect weeded.dropped == [] and weeded.unchecked == [0, 1, 2]
}

test "corners that aren't convex fail, unless the tolerance has already" {
  bent = Framing.corners(points([(0, 0), (12, 0), (4, 4), (0, 12)]))
  landmarks = corner_pushed_in()[..each(0, 5)]
  expect weed_landmarks(bent, landmarks, Fraction(1)) fails FrameError.source_not_convex
  expect weed_landmarks(bent, landmarks, Fraction(-1, 9)) fails NegativeTolerance {}
}

fn frame_for(framing: Framing, landmarks: [Landmark]) -> Frame fails FrameError {
  match framing {
    :frame(frame) => frame
    :corners(corners) => Frame.fitted(corners, landmarks)
  }
}

// Weeds as a user would with the other calls, and returns the landmarks that went.
fn by_hand(framing: Framing, landmarks: [Landmark], tolerance: Fraction) -> List<Dropped>
    fails FrameError {
  var dropped = List<Dropped>()
  for index, pair in landmarks {
    if not model.holds(model.outline_of(framing), pair.source) {
      dropped.push(Dropped { index, reason: :outside_frame, miss: none })
    }
  }

  loop {
    remaining = List<Size>
      .filled_by(landmarks.size, i => i)
      .filter(i => dropped.all(gone => gone.index != i))
      .map(i => landmarks[i])
    var suspects = check_landmarks(framing, remaining), reason = DropReason.too_far
    longest = suspects.first()?.miss?.squared_length else Fraction(0)
    if longest.compare(tolerance.mul(tolerance)) <= 0 {
      refusal = refusal_of(frame_for(framing, remaining), remaining) else return dropped
      suspects.retain(finding => refusal.landmarks.has(finding.index))
      reason = DropReason.from_name(refusal.reason.name) else panic("it's a reason to drop")
    }

    for index, pair in landmarks {
      if pair == remaining[suspects[0].index] {
        dropped.push(Dropped { index, reason, miss: suspects[0].miss })
      }
    }
  }
}

// From strict, to so loose that only a refusal drops a landmark.
fn each_tolerance() -> Fraction { Fraction(each(1, 3, 1_000), 2) }

test "weeding follows the steps, and leaves landmarks that pass a check and give its warp" (
  seed: Int,
) {
  (framing, landmarks) = each_survey(seed)
  tolerance = each_tolerance()
  expected = by_hand(framing, landmarks, tolerance) catch error {
    expect weed_landmarks(framing, landmarks, tolerance) fails FrameError(given) and given == error
    return
  }

  weeded = weed_landmarks(framing, landmarks, tolerance)
  expect weeded.dropped == expected
  expect weeded.kept.is_sorted()
  expect (weeded.kept + expected.map(dropped => dropped.index)).sorted()
    == List<Size>.filled_by(landmarks.size, i => i)

  kept = weeded.kept.map(index => landmarks[index])
  expect weeded.frame.corners() == frame_for(framing, kept).corners()
  expect weeded.warp.pieces() == Warp(weeded.frame, kept).pieces()
  for miss in check_landmarks(framing, kept).filter_map(finding => finding.miss) {
    expect miss.squared_length.compare(tolerance.mul(tolerance)) <= 0
  }
}

test "a kept landmark is unchecked just when the model expects it nowhere" (seed: Int) {
  (framing, landmarks) = each_survey(seed)
  weeded = weed_landmarks(framing, landmarks, each_tolerance()) catch _ { return }
  kept = weeded.kept.map(index => landmarks[index])
  expect weeded.unchecked == weeded.kept.filter(index => {
    model.expected_targets(framing, kept, landmarks[index].source).is_empty()
  })
}

// Returns the dropped landmarks with their reasons and misses, or none if weeding fails.
fn weeds(framing: Framing, landmarks: [Landmark], tolerance: Fraction) -> List<Text>? {
  weeded = weed_landmarks(framing, landmarks, tolerance) catch _ { return none }
  weeded.dropped
    .map(gone => {
      "{landmarks[gone.index]} {gone.reason.name} {gone.miss.map(miss => "{miss}") else "none"}"
    })
    .sorted()
}

test "the order of the landmarks doesn't change which are dropped" (seed: Int) {
  (framing, landmarks) = careless(seed)
  tolerance = each_tolerance()
  var shuffled = copy landmarks, rng = random.new(seed)
  rng.shuffle(edit shuffled)
  expect weeds(framing, shuffled, tolerance) == weeds(framing, landmarks, tolerance)
}
