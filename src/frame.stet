// Landmarks, and the frame around them.

import ./fit { Sums }
import ./outline { Outline }
import ./point { Point }

// A pair of matching points: where a feature is on the old sheet, and where it belongs.
pub data Landmark { source: Point, target: Point }

// The edge of the sheet: a convex polygon on the source, and the one that it's stretched to.
pub type Frame { internal readonly source: Outline, internal readonly target: Outline }
  where source.corners.size == target.corners.size
  claim @source.sense == 1

pub type FrameError = source_not_convex | target_not_convex | no_fit

pub FrameError is Shown {
  fn text(self) -> Text {
    match self {
      :source_not_convex => "the frame's source points aren't the corners of a convex polygon"
      :target_not_convex => "the frame's target points aren't the corners of a convex polygon"
      :no_fit => "the landmarks are too few, or too much in line, to fit a frame to"
    }
  }
}

// Makes a frame from three or more corners and their partners, listed in order around it. The
// targets may run the other way from the sources, as they do when y points down in a scan and up in
// a map. The list may end with its first corner again, as an outline in a map file does.
pub fn Frame.new(corners: [Landmark]) -> Frame fails FrameError {
  claim if succeeds {
    every pair: Landmark { result.has_corner(pair) == corners.has(pair) }
  }

  (ordered, source) = in_frame_order(corners, corner => corner.source)
  Frame.stretching(source, ordered.map(corner => corner.target))
}

// Makes the frame that takes each of the source's corners to the partner in the same place.
fn Frame.stretching(take source: Outline, partners: [Point]) -> Frame fails FrameError {
  proved require source.sense == 1, partners.size == source.corners.size

  Frame { source, target: Outline.of(partners) else fail :target_not_convex }
}

// Returns the outline that any frame with these corners has on the source.
pub fn source_outline(corners: [Point]) -> Outline fails FrameError {
  claim if succeeds {
    result.sense == 1 and every p: Point { result.corners.has(p) == corners.has(p) }
  }

  in_frame_order(corners, corner => corner).1
}

// Returns the corners counterclockwise from the leftmost, and their outline on the source. Every
// frame keeps them in that order, so that a warp doesn't depend on how they were listed.
fn in_frame_order<T: Copy + Equal>(corners: [T], source_of: fn(T) -> Point) -> (List<T>, Outline)
    fails FrameError {
  ring = without_closing(corners)
  given = Outline.of(ring.map(source_of)) else fail :source_not_convex
  var first = 0
  for i, corner in given.corners {
    if corner.precedes(given.corners[first]) { first = i }
  }

  ordered = listed_from(ring, first, given.sense)
  outline = Outline.of(ordered.map(source_of)) else panic("it's the same polygon")
  if outline.sense != 1 { panic("the corners were put in counterclockwise order") }
  (ordered, outline)
}

// Leaves out the last corner if it repeats the first.
fn without_closing<T: Equal>(corners: [T]) -> [T] {
  claim every corner: T { result.has(corner) == corners.has(corner) }

  if corners is [first, .., last] and first == last { corners[..corners.size - 1] } else { corners }
}

// Goes once around the corners, forward if `step` is 1 and backward if it's -1.
fn listed_from<T: Copy + Equal>(corners: [T], first: Size, step: Int) -> List<T> {
  require first < corners.size, step == 1 or step == -1
  claim every corner: T { result.has(corner) == corners.has(corner) }

  rotated = corners[first..] + corners[..first]
  if step == 1 { rotated } else { rotated[..1] + rotated[1..].reversed() }
}

// Makes a frame that stays where it is, for a source and a target in the same coordinates.
pub fn Frame.pinned(corners: [Point]) -> Frame fails FrameError {
  claim if succeeds {
    every pair: Landmark {
      result.has_corner(pair) == (corners.has(pair.source) and pair.target == pair.source)
    }
  }

  Frame(corners.map(corner => Landmark { source: corner, target: corner }))
}

// Makes a frame from its corners on the source. A corner that's a landmark's source takes that
// landmark's target, unless the landmarks there disagree. The other partners come from the one
// affine transform that fits all the landmarks best. Leave a margin around those that aren't on a
// corner, or one that strays from that fit may land outside the frame. No corner may be more than
// 100 standard deviations from the mean of the landmarks' sources, along any direction.
pub fn Frame.fitted(corners: [Point], landmarks: [Landmark]) -> Frame fails FrameError {
  claim if succeeds {
    every p: Point { result.source.corners.has(p) == corners.has(p) }
  }

  claim if succeeds {
    every landmark in landmarks {
      if corners.has(landmark.source) and is_undisputed(landmarks, landmark) {
        result.has_corner(landmark)
      }
    }
  }

  // So such a landmark is never refused as being outside the frame.
  claim if succeeds {
    every landmark in landmarks {
      if corners.has(landmark.source) and is_undisputed(landmarks, landmark) {
        result.source.encloses(landmark.source) and result.target.encloses(landmark.target)
      }
    }
  }

  claim if succeeds {
    every p in corners { sums_of(landmarks).spread().is_near(p) }
  }

  Frame.from_sums(corners, sums_of(landmarks), landmarks)
}

// The same as `fitted`, given the landmarks' sums. Of the landmarks themselves, it only needs those
// that are on corners.
internal fn Frame.from_sums(corners: [Point], sums: Sums, landmarks: [Landmark]) -> Frame
    fails FrameError {
  claim if succeeds {
    every p: Point { result.source.corners.has(p) == corners.has(p) }
  }

  claim if succeeds {
    every landmark in landmarks {
      if corners.has(landmark.source) and is_undisputed(landmarks, landmark) {
        result.has_corner(landmark)
      }
    }
  }

  claim if succeeds {
    every p in corners { sums.spread().is_near(p) }
  }

  fit = sums.fit() else fail :no_fit

  // An affine transform keeps a polygon convex, unless it flattens everything onto one line. That's
  // no fit, even if landmarks would give every corner a better partner.
  estimates = corners.map(corner => Landmark { source: corner, target: fit.apply(corner) })
  _ = Frame(estimates) catch :target_not_convex { fail :no_fit }

  chosen = prefer_landmarks(estimates, landmarks)
  frame = Frame(chosen)

  // This comes last, so that a frame which isn't convex fails for that.
  spread = sums.spread()
  if not corners.all(corner => spread.reaches(corner)) { fail :no_fit }

  prove every i in 0..corners.size {
    chosen[i].source == corners[i] and frame.has_corner(chosen[i])
  }

  prove every i, p in frame.source.corners {
    chosen.has(Landmark { source: p, target: frame.target.corners[i] })
  }

  frame
}

// Returns the sums for a fit, in which a repeated landmark counts once.
pub fn sums_of(landmarks: [Landmark]) -> Sums {
  var sums = Sums()
  for pair in Set.of(landmarks) { sums.add(pair.source, pair.target) }
  sums
}

// Replaces each corner by the landmark that's on it, unless there are several that disagree.
fn prefer_landmarks(corners: [Landmark], landmarks: [Landmark]) -> List<Landmark> {
  claim result.size == corners.size
  claim every i, corner in corners {
    result[i].source == corner.source and every landmark in landmarks {
      if landmark.source == corner.source and is_undisputed(landmarks, landmark) {
        result[i] == landmark
      }
    }
  }

  by_source = landmarks.group_by(pair => pair.source)
  corners.map(corner => {
    given = by_source.get(corner.source) else return corner
    if given.all(pair => pair == given[0]) { given[0] } else { corner }
  })
}

// Whether all the landmarks with this one's source agree about its target.
spec fn is_undisputed(landmarks: [Landmark], landmark: Landmark) -> Bool {
  every other in landmarks {
    if other.source == landmark.source { other.target == landmark.target }
  }
}

// Returns the corners and their partners, counterclockwise around the source.
pub fn Frame.corners(self) -> List<Landmark> {
  claim every pair: Landmark { result.has(pair) == @has_corner(pair) }

  List.filled_by(@source.corners.size, i => {
    Landmark { source: @source.corners[i], target: @target.corners[i] }
  })
}

pub spec fn Frame.has_corner(self, pair: Landmark) -> Bool {
  any i in 0..@source.corners.size {
    @source.corners[i] == pair.source and @target.corners[i] == pair.target
  }
}

// Returns the four corners of the upright rectangle that has these two as opposite corners.
pub fn rectangle(corner: Point, opposite: Point) -> List<Point> {
  [corner, Point(opposite.x(), corner.y()), opposite, Point(corner.x(), opposite.y())]
}
