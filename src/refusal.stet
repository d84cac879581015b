// Why landmarks are refused, and the tests that need no triangles.

import ./frame { Frame, Landmark }
import ./point { Point }

pub table Reason | explanation: Str {
  outside_frame  | "are outside the frame"
  off_edge       | "move onto or off an edge of the frame"
  clash          | "give one point two different partners"
  fold           | "would fold the sheet"
}

// `landmarks` has the offenders' indexes in the list that was given, in rising order.
pub data Refusal { reason: Reason, landmarks: List<Size> }

pub Refusal is Shown {
  fn text(self) -> Text { "landmarks {@landmarks} {@reason.explanation}" }
}

// Fails if there are landmarks that no triangulation of this frame could honor.
pub fn screen(frame: Frame, landmarks: [Landmark]) fails Refusal {
  refuse_any(landmarks, :outside_frame, landmark => is_outside(frame, landmark))
  refuse_any(landmarks, :off_edge, landmark => changes_edge(frame, landmark))

  different = Set.of(landmarks)
  var sources = Map<Point, Int>(), targets = Map<Point, Int>()
  for landmark in different {
    sources.increment(landmark.source)
    targets.increment(landmark.target)
  }

  refuse_any(landmarks, :clash, landmark => {
    sources.get(landmark.source) != 1 or targets.get(landmark.target) != 1
  })
}

fn is_outside(frame: Frame, landmark: Landmark) -> Bool {
  not frame.source.holds(landmark.source) or not frame.target.holds(landmark.target)
}

// A landmark may slide along an edge of the frame. But one that left the edge would tear the sheet
// from the frame, and one that arrived there would flatten what lay between.
fn changes_edge(frame: Frame, landmark: Landmark) -> Bool {
  for edge in 0..frame.source.corners.size {
    before = frame.source.side(edge, landmark.source)
    if before != frame.target.side(edge, landmark.target) { return true }
  }

  false
}

fn refuse_any(landmarks: [Landmark], reason: Reason, offends: fn(Landmark) -> Bool) fails Refusal {
  offenders = indexes_where(landmarks, offends)
  if not offenders.is_empty() { fail Refusal { reason, landmarks: offenders } }
}

pub fn indexes_where(landmarks: [Landmark], matches: fn(Landmark) -> Bool) -> List<Size> {
  var indexes = List<Size>()
  for index, landmark in landmarks {
    if matches(landmark) { indexes.push(index) }
  }

  indexes
}
