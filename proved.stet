// SPEC.md's two main promises, proved of the calls that a user makes. Nothing calls these
// functions.

import ./rubbersheet { Frame, Landmark, Point, Warp }

// If a warp is accepted, each landmark and each corner of the frame lands on its partner, both
// ways.
pub fn landmark_lands(frame: Frame, landmarks: [Landmark], landmark: Landmark) -> ProofOnly<Bool> {
  proved require landmarks.has(landmark) or frame.has_corner(landmark)
  claim succeeds and result

  warp = Warp(frame, landmarks) catch _ { return proof_only(true) }
  proof warp.is_one_to_one(landmark.source, landmark.target)
  (there, back) = (warp.forward(landmark.source), warp.backward(landmark.target))
  proof_only(there.coincides(landmark.target) and back.coincides(landmark.source))
}

// A point that can be warped can be warped back, to exactly where it was.
pub fn there_and_back(warp: Warp, point: Point) -> ProofOnly<Bool> {
  claim succeeds and result

  there = warp.forward(point) catch _ { return proof_only(true) }
  proof warp.is_one_to_one(point, there)
  back = warp.backward(there)
  proof_only(back.coincides(point))
}

// The same, starting from the target.
pub fn back_and_there(warp: Warp, point: Point) -> ProofOnly<Bool> {
  claim succeeds and result

  back = warp.backward(point) catch _ { return proof_only(true) }
  proof warp.is_one_to_one(back, point)
  there = warp.forward(back)
  proof_only(there.coincides(point))
}
