// Checking landmarks against each other.

import random
import rubbersheet {
  Finding, Fraction, Frame, Framing, Landmark, Miss, Point, Refusal, Warp, check_landmarks,
}
import ./fixtures { landmark, pinned_square, points, square }
import ./model
import ./surveys {
  careless, corner_pushed_in, disputed, dragging_typo, each_survey, extra_zero, four_on_a_circle,
  just_three, one_moved_to, one_off_the_road, one_road,
}

fn check_in_square(side: Int, landmarks: [Landmark]) -> List<Finding> {
  check_landmarks(:frame(pinned_square(side)), landmarks)
}

// Prints each finding's index, and this part of its miss.
fn listed(findings: [Finding], part: fn(Miss) -> Text) -> Text {
  findings.map(finding => "{finding.index}: {finding.miss.map(part) else "none"}").join(", ")
}

fn expected(findings: [Finding]) -> Text { listed(findings, miss => "{miss.expected}") }
fn offsets(findings: [Finding]) -> Text { listed(findings, miss => "{miss.offset}") }
fn lengths(findings: [Finding]) -> Text { listed(findings, miss => "{miss.squared_length}") }

test "each landmark is expected where the other would put it" {
  findings = check_in_square(12, [landmark(6, 2, 7, 1), landmark(6, 6, 8, 4)])
  expect expected(findings) == "1: (33/5, 27/5), 0: (20/3, 4/3)"
  expect offsets(findings) == "1: (7/5, -7/5), 0: (1/3, -1/3)"
  expect lengths(findings) == "1: 98/25, 0: 2/9"
}

test "a mistake has the longest miss, and its neighbors come next" {
  expect lengths(check_in_square(100, one_moved_to(56, 58))) == "2: 100, 0: 36, 1: 36, 4: 25, 3: 16"
}

test "landmarks that would fold the sheet can be checked" {
  landmarks = one_moved_to(50, 10)
  expect Warp(pinned_square(100), landmarks) fails Refusal {
    reason: :fold,
    landmarks: [0, 1, 2, 4],
  }

  expect offsets(check_in_square(100, landmarks))
    == "2: (0, -40), 0: (0, 24), 1: (0, 24), 4: (0, 20), 3: (0, 16)"
}

test "a disputed source is skipped, and one outside the frame has no miss" {
  expect offsets(check_in_square(12, disputed()))
    == "0: (3, 0), 3: (3, 0), 2: (1, 0), 4: (0, 0), 1: none"
}

test "of two equal misses, the one with the smaller source is first" {
  findings = check_in_square(12, [landmark(9, 6, 8, 6), landmark(3, 6, 4, 6)])
  expect offsets(findings) == "1: (4/3, 0), 0: (-4/3, 0)"
}

expect check_in_square(12, []) == []

test "a mistake doesn't drag the frame that it's checked in" {
  landmarks = extra_zero()
  expect Warp(Frame.fitted(square(100), landmarks), landmarks) fails Refusal {
    reason: :outside_frame,
    landmarks: [0, 1, 2, 3, 4, 5],
  }

  findings = check_landmarks(:corners(square(100)), landmarks)
  expect findings.map(finding => finding.index) == [4, 0, 1, 5, 3, 2]
  expect expected([findings[0], findings[3]]) == "4: (1100, 1920), 5: (3575, 1860)"
}

test "a typo can get just a good landmark refused, and a check may not list the typo first" {
  landmarks = dragging_typo()
  expect Warp(Frame.fitted(square(100), landmarks), landmarks) fails Refusal {
    reason: :outside_frame,
    landmarks: [2],
  }

  findings = check_landmarks(:corners(square(100)), landmarks)
  expect findings.map(finding => finding.index) == [2, 0, 4, 3, 1]
}

test "a landmark on a corner is expected where the others' fit puts it" {
  outline = square(12) + square(12)[..each(0, 1)]
  expect expected(check_landmarks(:corners(outline), corner_pushed_in()))
    == "2: (12, 12), 3: (-80/11, 72/11), 1: (36/5, -18/5), 0: none, 4: none"
}

test "a landmark that the fit can't do without has no miss" {
  expect expected(check_landmarks(:corners(square(12)), just_three()))
    == "0: none, 2: none, 1: none"
  expect expected(check_landmarks(:corners(square(12)), just_three()[..2])) == "0: none, 1: none"
}

test "landmarks along one road have no miss, and nor has the one that's off it" {
  on_road = check_landmarks(:corners(square(1000)), one_road())
  expect on_road.map(finding => finding.index) == [2, 0, 3, 1, 4]
  expect on_road.all(finding => finding.miss is none)

  findings = check_landmarks(:corners(square(1000)), one_off_the_road())
  expect findings.map(finding => finding.index) == [2, 4, 3, 0, 1, 5]
  expect findings.map(finding => finding.miss is none) == [false, false, false, false, false, true]
}

test "corners that aren't convex fail, however few the landmarks are" {
  corners = points([(0, 0), (12, 0), (4, 4), (0, 12)])[..each(0, 2, 4)]
  expect check_landmarks(
    :corners(corners),
    corner_pushed_in()[..each(0, 2, 5)],
  ) fails :source_not_convex
}

test "a lone landmark is expected where the frame's own warp sends it" {
  // The corners share a circle, and it matters which diagonal is used.
  frame = Frame(pinned_square(12).corners()[..3] + [landmark(0, 12, -3, 20)])
  source = Point.at(each(0, 3, 9, 12), each(0, 4, 8, 12))
  [only] = check_landmarks(:frame(frame), [Landmark { source, target: source }]) else panic("one")
  expect only.miss?.expected == Warp(frame, []).forward(source)
}

test "where four sources share a circle, their triangles meet at the one with the least x and y" {
  (framing, landmarks) = (Framing.frame(pinned_square(100)), four_on_a_circle())
  expect expected_of(framing, landmarks, 4) == Point(Fraction(283, 5), Fraction(48))
  expect check_landmarks(framing, landmarks).map(finding => finding.index) == [2, 3, 4, 0, 1]
}

test "where corners share a circle with landmarks, the check cuts it as the others' warp does" (
  seed: Int,
) {
  // The first two mirror each other, so they share a circle with the corners below and above them.
  // There are too few others for four sources to share one, and they move too little to need a
  // flip.
  var rng = random.new(seed)
  (x, y) = (100 * rng.between(1, 5), 100 * rng.between(1, 11))
  sources = [(x, y), (1200 - x, y)]
    + List.filled_by(rng.between(1, 2), _ => (100 * rng.between(1, 11), 100 * rng.between(1, 11)))
  landmarks = Set.of(sources)
    .keys()
    .map(((a, b)) => landmark(a, b, a + rng.between(-1, 1), b + rng.between(-1, 1)))
  frame = pinned_square(1200)
  for i, pair in landmarks {
    image = Warp(frame, landmarks[..i] + landmarks[i + 1..]).forward(pair.source)
    rival = Landmark { ..pair, target: Point.at(0, 0) }
    expect expected_of(:frame(frame), landmarks, i) == image
    expect expected_of(:frame(frame), landmarks + [rival], i) == image
  }
}

test "a check is the model's" (seed: Int) {
  (framing, landmarks) = each_survey(seed)
  findings = check_landmarks(framing, landmarks)
  expect findings.map(finding => finding.index).sorted() == List.filled_by(landmarks.size, i => i)
  for i, finding in findings {
    expect i == 0 or model.is_listed_before(findings[i - 1], finding, landmarks)
    pair = landmarks[finding.index]
    allowed = model.expected_targets(framing, landmarks, pair.source)
    if finding.miss is some(miss) {
      expect allowed.has(miss.expected) and miss == model.miss(pair.target, miss.expected)
    } else {
      expect allowed.is_empty()
    }
  }
}

fn expected_of(framing: Framing, landmarks: [Landmark], index: Size) -> Point? {
  finding = check_landmarks(framing, landmarks).first_where(each => each.index == index)
  (finding else panic("each landmark is listed")).miss?.expected
}

test "a landmark's own target never affects its expected target" (seed: Int) {
  (framing, landmarks) = careless(seed)
  for i, pair in landmarks {
    // Moving one of two copies starts a dispute, and so takes their source out of the mesh.
    moved = Landmark { ..pair, target: Point.at(-7, 99) }
    before = expected_of(framing, landmarks, i)
    expect expected_of(framing, landmarks[..i] + [moved] + landmarks[i + 1..], i) == before
    expect expected_of(framing, landmarks + [moved], i) == before
  }
}

test "the order of the landmarks changes no miss" (seed: Int) {
  (framing, landmarks) = careless(seed)
  var shuffled = copy landmarks, rng = random.new(seed)
  rng.shuffle(edit shuffled)
  expect check_landmarks(framing, shuffled).map(finding => (shuffled[finding.index], finding.miss))
    == check_landmarks(framing, landmarks).map(finding => (landmarks[finding.index], finding.miss))
}

test "a landmark is expected where the warp of the others sends it" (seed: Int) {
  // On so fine a grid, no four of these points share a circle.
  var rng = random.new(seed)
  side = 1_000_000_000
  landmarks = List.filled_by(20, _ => {
    (x, y) = (rng.between(1_000, side - 1_000), rng.between(1_000, side - 1_000))
    landmark(x, y, x + rng.between(-9, 9), y + rng.between(-9, 9))
  })

  is_fitted = each(false, true)
  framing: Framing = if is_fitted { :corners(square(side)) } else { :frame(pinned_square(side)) }
  for finding in check_landmarks(framing, landmarks) {
    source = landmarks[finding.index].source
    others = landmarks.filter(pair => pair.source != source)
    frame = if is_fitted { Frame.fitted(square(side), others) } else { pinned_square(side) }
    expect finding.miss?.expected == Warp(frame, others).forward(source)
  }
}
