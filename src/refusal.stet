// Why landmarks are refused, and the tests that need no triangles.

import ./frame { Frame, Landmark }
import ./point { Point }

pub table Reason | explanation: Str {
  outside_frame  | "are outside the frame"
  off_edge       | "move onto or off an edge of the frame"
  clash          | "give one point two different partners"
  fold           | "would fold the sheet"
}

// `landmarks` has the offenders' indexes in the list that was given, in rising order.
pub data Refusal { reason: Reason, landmarks: List<Size> }

pub Refusal is Shown {
  fn text(self) -> Text { "landmarks {@landmarks} {@reason.explanation}" }
}

// Fails if there are landmarks that no triangulation of this frame could honor.
pub fn screen(frame: Frame, landmarks: [Landmark]) fails Refusal {
  claim if succeeds { passes_screen(frame, landmarks) }
  claim if fails Refusal(refusal) { is_screened_out(frame, landmarks, refusal) }

  refuse_any(:outside_frame, find_outside(frame, landmarks))
  refuse_any(:off_edge, find_off_edge(frame, landmarks))
  refuse_any(:clash, find_clashes(landmarks))
}

fn find_outside(frame: Frame, landmarks: [Landmark]) -> List<Size> {
  claim lists(result, landmarks, landmark => lies_outside(frame, landmark))

  indexes_of(landmarks.map(landmark => is_outside(frame, landmark)))
}

fn find_off_edge(frame: Frame, landmarks: [Landmark]) -> List<Size> {
  proved require every landmark in landmarks { not lies_outside(frame, landmark) }
  claim lists(result, landmarks, landmark => is_off_edge(frame, landmark))

  indexes_of(landmarks.map(landmark => changes_edge(frame, landmark)))
}

fn is_outside(frame: Frame, landmark: Landmark) -> Bool {
  claim result == lies_outside(frame, landmark)

  not frame.source.holds(landmark.source) or not frame.target.holds(landmark.target)
}

// A landmark may slide along an edge of the frame. But one that left the edge would tear the sheet
// from the frame, and one that arrived there would flatten what lay between.
fn changes_edge(frame: Frame, landmark: Landmark) -> Bool {
  claim if not lies_outside(frame, landmark) { result == is_off_edge(frame, landmark) }

  for edge in 0..frame.source.corners.size {
    before = frame.source.side(edge, landmark.source)
    if before != frame.target.side(edge, landmark.target) { return true }
  }

  false
}

fn find_clashes(landmarks: [Landmark]) -> List<Size> {
  claim lists(result, landmarks, landmark => clashes(landmarks, landmark))

  different = Set.of(landmarks).keys()
  sources = count_each(different.map(landmark => landmark.source))
  targets = count_each(different.map(landmark => landmark.target))
  prove every landmark in landmarks {
    (sources.get(landmark.source) != 1 or targets.get(landmark.target) != 1)
      == clashes(landmarks, landmark)
  } by {
    counted_once(different, landmark, pair => pair.source)
    counted_once(different, landmark, pair => pair.target)
  }

  indexes_of(landmarks.map(landmark => {
    sources.get(landmark.source) != 1 or targets.get(landmark.target) != 1
  }))
}

fn count_each(points: [Point]) -> Map<Point, Int> {
  claim every p: Point { (result.get(p) else 0) == points.count_of(p) }

  var counts = Map<Point, Int>()
  for point in points { counts.increment(point) }
  counts
}

proof fn counted_once(different: [Landmark], landmark: Landmark, end: fn(Landmark) -> Point) {
  require different.all_distinct(pair => pair), different.has(landmark)
  claim (different.map(end).count_of(end(landmark)) == 1) == every other in different {
    if end(other) == end(landmark) { other == landmark }
  }
}

fn refuse_any(reason: Reason, take offenders: List<Size>) fails Refusal {
  if not offenders.is_empty() { fail Refusal { reason, landmarks: offenders } }
}

// Returns the indexes of the flags that are set.
pub fn indexes_of(flags: [Bool]) -> List<Size> {
  claim every index in result { index < flags.size and flags[index] }
  claim every index, flag in flags {
    if flag { result.has(index) }
  }

  claim every i in 1..result.size { result[i - 1] < result[i] }

  var indexes = List<Size>()
  for index, flag in flags {
    if flag { indexes.push(index) }
  }

  indexes
}

// The claims are written in terms of these definitions, which follow the table in README.md.

spec fn lies_outside(frame: Frame, landmark: Landmark) -> Bool {
  not frame.source.encloses(landmark.source) or not frame.target.encloses(landmark.target)
}

spec fn is_off_edge(frame: Frame, landmark: Landmark) -> Bool {
  any edge in 0..frame.source.corners.size {
    (frame.source.depth(edge, landmark.source) == 0)
      != (frame.target.depth(edge, landmark.target) == 0)
  }
}

spec fn clashes(landmarks: [Landmark], landmark: Landmark) -> Bool {
  any other in landmarks {
    (other.source == landmark.source) != (other.target == landmark.target)
  }
}

pub spec fn passes_screen(frame: Frame, landmarks: [Landmark]) -> Bool {
  every landmark in landmarks {
    not lies_outside(frame, landmark)
      and not is_off_edge(frame, landmark)
      and not clashes(landmarks, landmark)
  }
}

// Whether the refusal gives the first reason that applies, and all the landmarks that it applies
// to.
pub spec fn is_screened_out(frame: Frame, landmarks: [Landmark], refusal: Refusal) -> Bool {
  all_inside = every landmark in landmarks { not lies_outside(frame, landmark) }
  edges_kept = every landmark in landmarks { not is_off_edge(frame, landmark) }
  not refusal.landmarks.is_empty() and match refusal.reason {
    :outside_frame => lists(refusal.landmarks, landmarks, landmark => lies_outside(frame, landmark))
    :off_edge =>
      all_inside and lists(refusal.landmarks, landmarks, landmark => is_off_edge(frame, landmark))
    :clash => all_inside
      and edges_kept
      and lists(refusal.landmarks, landmarks, landmark => clashes(landmarks, landmark))
    :fold => false
  }
}

// Whether these are the indexes of all the landmarks that offend and no others, in rising order.
pub spec fn lists(indexes: [Size], landmarks: [Landmark], offends: fn(Landmark) -> Bool) -> Bool {
  (every index in indexes { index < landmarks.size and offends(landmarks[index]) })
    and (every index, landmark in landmarks {
      if offends(landmark) { indexes.has(index) }
    })
    and every i in 1..indexes.size { indexes[i - 1] < indexes[i] }
}
