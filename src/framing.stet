// How the frame is come by when landmarks are checked or weeded.

import ./frame { Frame }
import ./outline { Outline }

pub type Framing = frame(Frame)

// Returns the frame as it lies on the source, which doesn't depend on the landmarks.
internal fn Framing.outline(self) -> Outline {
  match self {
    :frame(given) => given.source
  }
}
