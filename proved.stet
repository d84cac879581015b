// The package's main promises, proved of the calls that a user makes. Nothing calls these
// functions.

import ./rubbersheet { Frame, Landmark, Point, Trimmed, Warp }

// If a warp is accepted, each landmark and each corner of the frame lands on its partner, both
// ways.
pub fn landmark_lands(frame: Frame, landmarks: [Landmark], landmark: Landmark) -> ProofOnly<Bool> {
  proved require landmarks.has(landmark) or frame.has_corner(landmark)
  claim succeeds and result

  warp = Warp(frame, landmarks) catch _ { return proof_only(true) }
  proof warp.is_one_to_one(landmark.source, landmark.target)
  (there, back) = (warp.forward(landmark.source), warp.backward(landmark.target))
  proof_only(there.coincides(landmark.target) and back.coincides(landmark.source))
}

// A point that can be warped can be warped back, to exactly where it was.
pub fn there_and_back(warp: Warp, point: Point) -> ProofOnly<Bool> {
  claim succeeds and result

  there = warp.forward(point) catch _ { return proof_only(true) }
  proof warp.is_one_to_one(point, there)
  back = warp.backward(there)
  proof_only(back.coincides(point))
}

// The same, starting from the target.
pub fn back_and_there(warp: Warp, point: Point) -> ProofOnly<Bool> {
  claim succeeds and result

  back = warp.backward(point) catch _ { return proof_only(true) }
  proof warp.is_one_to_one(back, point)
  there = warp.forward(back)
  proof_only(there.coincides(point))
}

// If the ordinary call accepts a line, trimming gives the same vertices and leaves none off.
pub fn inside_is_untrimmed(warp: Warp, line: [Point]) -> ProofOnly<Bool> {
  claim succeeds and result

  image = warp.forward_line(line) catch _ { return proof_only(true) }
  trimmed = warp.forward_trimmed(line)
  proof_only(is_whole(trimmed, image))
}

// The same, starting from the target.
pub fn inside_is_untrimmed_backward(warp: Warp, line: [Point]) -> ProofOnly<Bool> {
  claim succeeds and result

  image = warp.backward_line(line) catch _ { return proof_only(true) }
  trimmed = warp.backward_trimmed(line)
  proof_only(is_whole(trimmed, image))
}

spec fn is_whole(trimmed: Trimmed, image: [Point]) -> Bool {
  trimmed.left_off.is_empty()
    and if image.is_empty() {
      trimmed.parts.is_empty()
    } else {
      trimmed.parts is [only] and only == image
    }
}
