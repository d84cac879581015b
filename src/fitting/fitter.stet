// Fits a frame to landmarks. This file has the rules, least_squares.stet finds the transform that
// fits best, and spread.stet says how far from the landmarks that can be trusted.

part of frame

import ./least_squares { Sums }

// Makes a frame from its corners on the source. A corner that's a landmark's source takes that
// landmark's target, unless the landmarks there disagree. The other partners come from the one
// affine transform that fits all the landmarks best. Leave a margin around those that aren't on a
// corner, or one that strays from that fit may land outside the frame. No corner may be more than
// 100 standard deviations from the mean of the landmarks' sources, along any direction.
pub fn Frame.fitted(corners: [Point], landmarks: [Landmark]) -> Frame fails FrameError {
  claim if succeeds {
    every p: Point { result.source.corners.has(p) == corners.has(p) }
  }

  claim if succeeds {
    every landmark in landmarks {
      if corners.has(landmark.source) and is_undisputed(landmarks, landmark) {
        result.has_corner(landmark)
      }
    }
  }

  // So such a landmark is never refused as being outside the frame.
  claim if succeeds {
    every landmark in landmarks {
      if corners.has(landmark.source) and is_undisputed(landmarks, landmark) {
        result.source.encloses(landmark.source) and result.target.encloses(landmark.target)
      }
    }
  }

  claim if succeeds {
    every p in corners { sums_of(landmarks).spread().is_near(p) }
  }

  fit_frame(corners, sums_of(landmarks), landmarks_on(corners, landmarks))
}

// `sums` are of all the landmarks, and `on_corners` has just those whose source is a corner. The
// order of the tests decides which error a frame with several faults gets.
fn fit_frame(corners: [Point], sums: Sums, on_corners: [Landmark]) -> Frame fails FrameError {
  claim if succeeds {
    every p: Point { result.source.corners.has(p) == corners.has(p) }
  }

  claim if succeeds {
    every landmark in on_corners {
      if corners.has(landmark.source) and is_undisputed(on_corners, landmark) {
        result.has_corner(landmark)
      }
    }
  }

  claim if succeeds {
    every p in corners { sums.spread().is_near(p) }
  }

  transform = sums.best_transform() else fail :no_fit
  source = source_outline(corners)

  // That's no fit, even if landmarks would give every corner a better partner.
  if transform.flattens() { fail :no_fit }

  estimates = source.corners.map(corner => transform.apply(corner))
  partners = prefer_landmarks(source.corners, estimates, on_corners)
  target = Outline.of(partners) else fail :target_not_convex

  spread = sums.spread()
  if not corners.all(corner => spread.reaches(corner)) { fail :no_fit }
  Frame { source, target }
}

// Returns each corner's partner. That's the target of the landmarks on it, if there are any and
// they agree, and otherwise its estimate.
fn prefer_landmarks(corners: [Point], estimates: [Point], landmarks: [Landmark]) -> List<Point> {
  claim result.size == corners.size
  claim every i, corner in corners {
    every landmark in landmarks {
      if landmark.source == corner and is_undisputed(landmarks, landmark) {
        result[i] == landmark.target
      }
    }
  }

  by_source = landmarks.group_by(pair => pair.source)
  List.filled_by(corners.size, i => {
    given = by_source.get(corners[i]) else return estimates[i]
    if given.all(pair => pair == given[0]) { given[0].target } else { estimates[i] }
  })
}

fn landmarks_on(corners: [Point], landmarks: [Landmark]) -> List<Landmark> {
  // This is just what `Frame.fitted` needs. With a wider claim its search is long, and could run
  // out in a program that imports the package.
  claim every landmark in landmarks {
    if corners.has(landmark.source) and is_undisputed(landmarks, landmark) {
      result.has(landmark) and is_undisputed(result, landmark)
    }
  }

  corner_set = Set.of(corners)
  landmarks.filter(pair => corner_set.has(pair.source))
}

// A repeated landmark counts once.
fn sums_of(landmarks: [Landmark]) -> Sums {
  var sums = Sums()
  for pair in Set.of(landmarks) { sums.add(pair.source, pair.target) }
  sums
}

// Keeps what `fit_frame` needs while landmarks are taken out, so that the frame for all but a few
// is found without visiting the rest.
pub type Fitter { corners: List<Point>, sums: Sums, on_corners: List<Landmark> }

pub fn Fitter.new(corners: [Point], landmarks: [Landmark]) -> Fitter {
  Fitter { corners, sums: sums_of(landmarks), on_corners: landmarks_on(corners, landmarks) }
}

// Takes out one of the landmarks, and any copies of it.
pub fn Fitter.remove(edit self, pair: Landmark) {
  @sums.remove(pair.source, pair.target)
  @on_corners.retain(other => other != pair)
}

// The same as `Frame.fitted`, for the landmarks that remain.
pub fn Fitter.frame(self) -> Frame fails FrameError { fit_frame(@corners, @sums, @on_corners) }

// Whether all the landmarks with this one's source agree about its target.
spec fn is_undisputed(landmarks: [Landmark], landmark: Landmark) -> Bool {
  every other in landmarks {
    if other.source == landmark.source { other.target == landmark.target }
  }
}
