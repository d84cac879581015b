// Where the frame comes from when landmarks are checked or weeded.

import ./frame { Fitter, Frame, FrameError, Landmark, source_outline }
import ./outline { Outline }
import ./point { Point }

// A frame that's ready, or the corners on the source to fit one to.
pub type Framing = frame(Frame) | corners(List<Point>)

// Returns the frame as it lies on the source, which doesn't depend on the landmarks.
internal fn Framing.outline(self) -> Outline fails FrameError {
  match self {
    :frame(given) => given.source
    :corners(points) => source_outline(points)
  }
}

internal fn Framing.frame_for(self, landmarks: [Landmark]) -> Frame fails FrameError {
  match self {
    :frame(given) => given
    :corners(points) => Frame.fitted(points, landmarks)
  }
}

// A check leaves each source out in turn. This gives the frame for the landmarks that remain.
pub type LeaveOneOut = given(Frame) | fitted(Fitter)

pub fn LeaveOneOut.new(framing: Framing, landmarks: [Landmark]) -> LeaveOneOut {
  match framing {
    :frame(given) => :given(given)
    :corners(corners) => :fitted(Fitter(corners, landmarks))
  }
}

// Leaves one of the landmarks out for good.
pub fn LeaveOneOut.remove(edit self, pair: Landmark) {
  if edit self is :fitted(fitter) { fitter.remove(pair) }
}

// `left_out` has each of the landmarks with one source, once. Returns none if the frame can't be
// fitted without them.
pub fn LeaveOneOut.frame_without(self, left_out: [Landmark]) -> Frame? {
  match self {
    :given(frame) => frame
    :fitted(fitter) => {
      var rest = copy fitter
      for pair in left_out { rest.remove(pair) }
      rest.frame() catch _ { return none }
    }
  }
}
