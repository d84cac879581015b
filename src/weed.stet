// Drops landmarks one at a time, until the rest agree with each other and make a warp.

import ./fraction { Fraction }
import ./frame { Frame, FrameError, Landmark }
import ./framing { Framing }
import ./misses { Finding, Miss, check_landmarks }
import ./refusal { Reason, indexes_of }
import ./warp { Warp }

// `kept` has indexes in rising order, and `dropped` is in the order that the landmarks went.
pub data Weeded { warp: Warp, frame: Frame, kept: List<Size>, dropped: List<Dropped> }

// `miss` is the one that the landmark had when it was dropped.
pub data Dropped { index: Size, reason: DropReason, miss: Miss? }

// All but the first are the reasons that a Refusal gives.
pub type DropReason = too_far | outside_frame | off_edge | clash | fold

pub data NegativeTolerance {}

pub NegativeTolerance is Shown {
  fn text(self) -> Text { "the tolerance is negative" }
}

pub fn weed_landmarks(framing: Framing, landmarks: [Landmark], tolerance: Fraction) -> Weeded
    fails NegativeTolerance | FrameError {
  if tolerance.numerator.sign() < 0 { fail NegativeTolerance {} }
  outline = framing.outline()
  is_inside = landmarks.map(pair => outline.holds(pair.source))
  var kept = indexes_of(is_inside)
  var dropped = indexes_of(is_inside.map(flag => not flag))
    .map(index => Dropped { index, reason: :outside_frame, miss: none })

  loop {
    remaining = kept.map(index => landmarks[index])
    match judge(framing, remaining, tolerance) {
      :accept(warp, frame) => return Weeded { warp, frame, kept, dropped }
      :drop(finding, reason) => {
        culprit = remaining[finding.index]
        copies = kept.filter(index => landmarks[index] == culprit)
        dropped.append(copies.map(index => Dropped { index, reason, miss: finding.miss }))
        kept.retain(index => landmarks[index] != culprit)
      }
    }
  }
}

type Verdict = accept(Warp, Frame) | drop(Finding, DropReason)

// Builds the warp, or else picks the landmark that has to go next.
fn judge(framing: Framing, landmarks: [Landmark], tolerance: Fraction) -> Verdict fails FrameError {
  findings = check_landmarks(framing, landmarks)
  limit = tolerance.mul(tolerance)
  if findings.first_where(finding => is_too_far(finding, limit)) is some(worst) {
    return :drop(worst, :too_far)
  }

  frame = framing.frame_for(landmarks)
  warp = Warp(frame, landmarks) catch refusal {
    listed = Set.of(refusal.landmarks)
    worst = findings.first_where(finding => listed.has(finding.index))
      else panic("a refusal lists a landmark")
    return :drop(worst, drop_reason(refusal.reason))
  }

  :accept(warp, frame)
}

fn is_too_far(finding: Finding, squared_tolerance: Fraction) -> Bool {
  finding.miss is some(miss) and miss.squared_length.compare(squared_tolerance) > 0
}

table drop_reason(reason: Reason) -> DropReason {
  :outside_frame => :outside_frame
  :off_edge      => :off_edge
  :clash         => :clash
  :fold          => :fold
}
