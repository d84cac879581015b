// Where the frame comes from when landmarks are checked or weeded.

import ./fit { Sums }
import ./frame { Frame, FrameError, Landmark, source_outline, sums_of }
import ./outline { Outline }
import ./point { Point }

// A frame that's ready, or the corners on the source to fit one to.
pub type Framing = frame(Frame) | corners(List<Point>)

// Returns the frame as it lies on the source, which doesn't depend on the landmarks.
internal fn Framing.outline(self) -> Outline fails FrameError {
  match self {
    :frame(given) => given.source
    :corners(points) => source_outline(points)
  }
}

internal fn Framing.frame_for(self, landmarks: [Landmark]) -> Frame fails FrameError {
  match self {
    :frame(given) => given
    :corners(points) => Frame.fitted(points, landmarks)
  }
}

// Makes the frame for all of some landmarks but those with one source, without visiting the rest.
pub type Framer = given(Frame) | fitting(Fitting)

type Fitting { corners: List<Point>, sums: Sums, on_corners: List<Landmark> }

pub fn Framer.new(framing: Framing, landmarks: [Landmark]) -> Framer {
  match framing {
    :frame(given) => :given(given)
    :corners(corners) => {
      on_corners = landmarks.filter(pair => corners.has(pair.source))
      :fitting(Fitting { corners, sums: sums_of(landmarks), on_corners })
    }
  }
}

// Leaves one of the landmarks out for good.
pub fn Framer.remove(edit self, pair: Landmark) {
  if edit self is :fitting(fitting) {
    fitting.sums.remove(pair.source, pair.target)
    fitting.on_corners.retain(other => other != pair)
  }
}

// `left_out` has each of the landmarks with one source, once. Returns none if the frame can't be
// fitted without them.
pub fn Framer.frame_without(self, left_out: [Landmark]) -> Frame? {
  match self {
    :given(frame) => frame
    :fitting(fitting) => {
      var sums = copy fitting.sums
      for pair in left_out { sums.remove(pair.source, pair.target) }
      on_corners = fitting.on_corners.filter(pair => not left_out.has(pair))
      Frame.from_sums(fitting.corners, sums, on_corners) catch _ { return none }
    }
  }
}
