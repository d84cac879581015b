// What each error prints.

import rubbersheet { FrameError, NegativeTolerance, Reason, Refusal }

test "a frame's error says which side is at fault, or that there's no fit" {
  expect "{FrameError.source_not_convex}"
    == "the frame's source points aren't the corners of a convex polygon"
  expect "{FrameError.target_not_convex}"
    == "the frame's target points aren't the corners of a convex polygon"
  expect "{FrameError.no_fit}"
    == "the landmarks are too few, or too much in line, to fit a frame to"
}

expect "{NegativeTolerance {}}" == "the tolerance is negative"

fn refusal_text(reason: Reason) -> Text { "{Refusal { reason, landmarks: [0, 2] }}" }

test "a refusal lists its landmarks, and says what's wrong with them" {
  expect refusal_text(:outside_frame) == "landmarks [0, 2] are outside the frame"
  expect refusal_text(:off_edge) == "landmarks [0, 2] move onto or off an edge of the frame"
  expect refusal_text(:clash) == "landmarks [0, 2] give one point two different partners"
}

expect "{Refusal { reason: :fold, landmarks: [2, 5] }}" == "landmarks [2, 5] would fold the sheet"
