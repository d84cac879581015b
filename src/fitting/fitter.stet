// Fits a frame to landmarks. This file has the rules, least_squares.stet finds the transform that
// fits best, and spread.stet says how far from the landmarks that can be trusted.

part of frame

import ./least_squares { Affine, Sums }

// Makes a frame from its corners on the source. A corner that's a landmark's source takes that
// landmark's target, unless the landmarks there disagree. The other partners come from the one
// affine transform that fits all the landmarks best. Leave a margin around those that aren't on a
// corner, or one that strays from that fit may land outside the frame. No corner may be more than
// 100 standard deviations from the mean of the landmarks' sources, along any direction.
pub fn Frame.fitted(corners: [Point], landmarks: [Landmark]) -> Frame fails FrameError {
  claim if succeeds {
    every p: Point { result.source.corners.has(p) == corners.has(p) }
  }

  claim if succeeds {
    every landmark in landmarks {
      if corners.has(landmark.source) and is_undisputed(landmarks, landmark) {
        result.has_corner(landmark)
      }
    }
  }

  // So such a landmark is never refused as being outside the frame.
  claim if succeeds {
    every landmark in landmarks {
      if corners.has(landmark.source) and is_undisputed(landmarks, landmark) {
        result.source.encloses(landmark.source) and result.target.encloses(landmark.target)
      }
    }
  }

  claim if succeeds {
    every p in corners { sums_of(landmarks).spread().is_near(p) }
  }

  Fitter(corners, landmarks).frame()
}

// All that it takes to fit a frame to some landmarks. One can be taken out again, so the frame for
// all but a few is found without visiting the rest.
pub type Fitter {
  corners: List<Point>,
  // These are of all the landmarks.
  sums: Sums,
  // Just the landmarks whose source is a corner, since those may give it its partner.
  on_corners: List<Landmark>,
}

pub fn Fitter.new(corners: [Point], landmarks: [Landmark]) -> Fitter {
  corner_set = Set.of(corners)
  on_corners = landmarks.filter(pair => corner_set.has(pair.source))
  Fitter { corners, sums: sums_of(landmarks), on_corners }
}

// Takes out one of the landmarks, and any copies of it.
pub fn Fitter.remove(edit self, pair: Landmark) {
  @sums.remove(pair.source, pair.target)
  @on_corners.retain(other => other != pair)
}

// The order of these tests decides which error a frame with several faults gets.
pub fn Fitter.frame(self) -> Frame fails FrameError {
  claim if succeeds {
    every p: Point { result.source.corners.has(p) == @corners.has(p) }
  }

  claim if succeeds {
    every landmark in @on_corners {
      if @corners.has(landmark.source) and is_undisputed(@on_corners, landmark) {
        result.has_corner(landmark)
      }
    }
  }

  claim if succeeds {
    every p in @corners { @sums.spread().is_near(p) }
  }

  transform = @sums.best_transform() else fail :no_fit
  source = source_outline(@corners)

  // That's no fit, even if landmarks would give every corner a better partner.
  if transform.flattens() { fail :no_fit }

  frame = Frame.stretching(source, partners_of(source.corners, @on_corners, transform))
  spread = @sums.spread()
  if not @corners.all(corner => spread.reaches(corner)) { fail :no_fit }
  frame
}

// A corner takes the target of the landmarks that are on it, if there are any and they agree.
// Otherwise it follows the transform.
fn partners_of(corners: [Point], landmarks: [Landmark], transform: Affine) -> List<Point> {
  claim result.size == corners.size
  claim every i, corner in corners {
    every landmark in landmarks {
      if landmark.source == corner and is_undisputed(landmarks, landmark) {
        result[i] == landmark.target
      }
    }
  }

  by_source = landmarks.group_by(pair => pair.source)
  corners.map(corner => {
    given = by_source.get(corner) else return transform.apply(corner)
    if given.all(pair => pair == given[0]) { given[0].target } else { transform.apply(corner) }
  })
}

// A repeated landmark counts once.
fn sums_of(landmarks: [Landmark]) -> Sums {
  var sums = Sums()
  for pair in Set.of(landmarks) { sums.add(pair.source, pair.target) }
  sums
}

// Whether all the landmarks with this one's source agree about its target.
spec fn is_undisputed(landmarks: [Landmark], landmark: Landmark) -> Bool {
  every other in landmarks {
    if other.source == landmark.source { other.target == landmark.target }
  }
}
