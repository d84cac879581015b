// The refusals that need no triangles. folds.tests has the rest.

import rubbersheet { Fraction, Frame, Landmark, Reason, Refusal }
import ./fixtures { landmark }
import ./model
import ./scenes { Scene, refusal_of }

// The target is no perspective view of the source, and runs the other way.
fn polygon(corner_count: Size) -> List<Landmark> {
  List.filled_by(corner_count, i => landmark(i, i * i, i, -i * i * i))
}

// Returns the point that's this far along an edge, on both sides.
fn along(corners: [Landmark], edge: Size, part: Fraction) -> Landmark {
  blend(corners[edge], corners[(edge + 1) % corners.size], part)
}

fn blend(a: Landmark, b: Landmark, part: Fraction) -> Landmark {
  Landmark {
    source: model.between(a.source, b.source, part),
    target: model.between(a.target, b.target, part),
  }
}

test "on each edge of any frame, a landmark may slide, but not leave, arrive or pass" {
  corners = polygon(each(3..=9))
  edge = each(0..corners.size)
  on_edge = along(corners, edge, Fraction(1, 2))
  far = corners[(edge + 2) % corners.size]
  (inside, outside) = (blend(on_edge, far, Fraction(1, 9)), blend(on_edge, far, Fraction(-1, 9)))
  next_edge = along(corners, (edge + 1) % corners.size, Fraction(1, 2))
  expect_verdict(corners, on_edge, along(corners, edge, Fraction(1, 3)), none)
  expect_verdict(corners, on_edge, inside, :off_edge)
  expect_verdict(corners, on_edge, next_edge, :off_edge)
  expect_verdict(corners, on_edge, corners[edge], :off_edge)
  expect_verdict(corners, on_edge, outside, :outside_frame)
}

// Tries a landmark that moves from one place to the other, and one that moves back.
fn expect_verdict(corners: [Landmark], a: Landmark, b: Landmark, reason: Reason?) {
  refusal = reason.map(given => Refusal { reason: given, landmarks: [0] })
  expect refusal_of(Frame(corners), [Landmark { source: a.source, target: b.target }]) == refusal
  expect refusal_of(Frame(corners), [Landmark { source: b.source, target: a.target }]) == refusal
}

// Moves a landmark's source or its target to where another's is, or to a corner.
data Slip { landmark: u8, to: u8, is_source: Bool }

test "the first reason that applies is given, with every landmark that it applies to" (
  scene: Scene,
  slips: [Slip; 3],
) {
  frame = scene.frame()
  var landmarks = scene.landmarks() + frame.corners()[..1]
  for slip in slips {
    others = landmarks + frame.corners()
    other = others[Int(slip.to) % others.size]
    pair = landmarks[Int(slip.landmark) % landmarks.size]
    landmarks.push(
      if slip.is_source {
        Landmark { ..pair, source: other.source }
      } else {
        Landmark { ..pair, target: other.target }
      }
    )
  }

  // Dropping each kind of offender in turn brings out the next reason.
  while model.screened(frame.corners(), landmarks) is some(refusal) {
    expect refusal_of(frame, landmarks) == refusal
    for index in reverse refusal.landmarks { _ = landmarks.remove(index) }
  }

  expect (refusal_of(frame, landmarks)?.reason else :fold) == :fold
}
