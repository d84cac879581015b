// A frame is only fitted to landmarks that are spread widely enough to settle its corners.

import rubbersheet {
  Fraction, Frame, FrameError, Framing, Landmark, Point, Warp, check_landmarks, rectangle,
  weed_landmarks,
}
import ./fixtures { landmark, points, square, staying }
import ./model
import ./surveys { one_road, roadside }

test "landmarks along one road can't be fitted, checked or weeded" {
  expect Frame.fitted(square(1000), one_road()) fails :no_fit

  framing = Framing.corners(square(1000))
  findings = check_landmarks(framing, one_road())
  expect findings.map(finding => finding.index) == [2, 0, 3, 1, 4]
  expect findings.all(finding => finding.miss is none)
  expect weed_landmarks(framing, one_road(), Fraction(5)) fails FrameError.no_fit
}

test "nor can a frame be fitted to a slanting road" {
  road = points([(100, 100), (300, 301), (500, 500), (700, 701), (900, 900)])
  expect Frame.fitted(square(1000), staying(road)) fails :no_fit
}

test "one landmark off the road settles the frame, and isn't weeded out" {
  landmarks = one_road() + [landmark(500, 900, 500, 900)]
  warp = Warp(Frame.fitted(square(1000), landmarks), landmarks)
  expect warp.forward(Point.at(500, 900)) == Point.at(500, 900)

  framing = Framing.corners(square(1000))
  findings = check_landmarks(framing, landmarks)
  expect findings.map(finding => finding.index) == [2, 4, 3, 0, 1, 5]
  expect findings.map(finding => finding.miss is none) == [false, false, false, false, false, true]
  weeded = weed_landmarks(framing, landmarks, Fraction(5))
  expect weeded.kept == [0, 1, 2, 3, 4, 5] and weeded.unchecked == [5]
}

test "a corner may be just 100 standard deviations away, and a repeated landmark counts once" {
  landmarks = staying(points([(1, 1), (-1, 1), (-1, -1), (1, -1), (1, 1)]))[..each(4, 5)]
  corners = rectangle(Point.at(-60, -80), Point.at(60, 80))
  expect Frame.fitted(corners, landmarks).corners() == Frame.pinned(corners).corners()
  expect Frame.fitted(rectangle(Point.at(-60, -80), Point.at(61, 80)), landmarks) fails :no_fit
}

test "the limit applies even to a corner that has a landmark on it" {
  corners = points([(0, 0), (20_000, 0), (0, 20_000)])
  landmarks = staying(corners[2..] + List.filled_by(10_000, i => Point.at(i + 1, 0)))
  expect Frame.fitted(corners, landmarks).corners() == staying(corners)
  expect Frame.fitted(corners, landmarks + [landmark(10_001, 0, 10_001, 0)]) fails :no_fit
}

test "a frame that fails for its shape keeps that error, however far its corners are" {
  bent = points([(0, 0), (1000, 0), (400, 400), (0, 1000)])
  expect Frame.fitted(bent, one_road()) fails :source_not_convex

  diagonal = staying(points([(100, 100), (300, 301), (500, 500), (700, 701)]))
  expect Frame.fitted(square(1000), diagonal + [landmark(0, 0, 0, 0)]) fails :no_fit
  expect Frame.fitted(square(1000), diagonal + [landmark(0, 0, 900, 900)]) fails :target_not_convex
}

test "a frame is fitted to a road just when the model's is" (seed: Int) {
  landmarks = roadside(seed)
  expected = model.fitted(square(1000), landmarks) catch error {
    expect Frame.fitted(square(1000), landmarks) fails FrameError(given) and given == error
    return
  }

  expect Frame.fitted(square(1000), landmarks).corners() == expected
}

// Tries the directions across the line through each two sources, one of which is across the road.
fn expect_settled(frame: Frame, landmarks: [Landmark]) {
  sources = Set.of(landmarks).keys().map(pair => pair.source)
  for i, a in sources {
    for b in sources[..i] {
      across = Point(a.y().sub(b.y()), b.x().sub(a.x()))
      expect not frame.corners().any(corner => model.is_far_along(across, sources, corner.source))
    }
  }
}

test "no frame that's fitted or weeded has a corner far from its landmarks" (seed: Int) {
  (corners, landmarks) = (square(1000), roadside(seed))
  if each(true, false) {
    expect_settled(Frame.fitted(corners, landmarks) catch _ { return }, landmarks)
  } else {
    weeded = weed_landmarks(:corners(corners), landmarks, Fraction(1)) catch _ { return }
    expect_settled(weeded.frame, weeded.kept.map(index => landmarks[index]))
  }
}
