// Drops landmarks one at a time, until the rest agree with each other and make a warp.

import ./fraction { Fraction }
import ./frame { Frame, FrameError, Landmark }
import ./framing { Framing }
import ./misses { Finding, Miss, check_landmarks }
import ./recheck { Recheck }
import ./refusal { Reason }
import ./suspect { Suspect }
import ./warp { Warp }

// `kept` has indexes in rising order, and `dropped` is in the order that the landmarks went.
// `unchecked` has those of `kept` that the others give no miss, so they may be wrong by any amount.
pub data Weeded {
  warp: Warp,
  frame: Frame,
  kept: List<Size>,
  dropped: List<Dropped>,
  unchecked: List<Size>,
}

// `miss` is the one that the landmark had when it was dropped.
pub data Dropped { index: Size, reason: DropReason, miss: Miss? }

// All but the first are the reasons that a Refusal gives.
pub type DropReason = too_far | outside_frame | off_edge | clash | fold

pub data NegativeTolerance {}

pub NegativeTolerance is Shown {
  fn text(self) -> Text { "the tolerance is negative" }
}

pub fn weed_landmarks(framing: Framing, landmarks: [Landmark], tolerance: Fraction) -> Weeded
    fails NegativeTolerance | FrameError {
  claim (fails NegativeTolerance) == (tolerance.numerator.value() < 0)
  claim if succeeds { is_split(landmarks.size, result.kept, result.dropped) }
  claim if succeeds {
    survivors = pick(landmarks, result.kept)
    frame = match framing {
      :frame(given) => given
      :corners(corners) => Frame.fitted(corners, survivors)
    }

    identical(result.frame, frame)
      and identical(result.warp, Warp(result.frame, survivors))
      and check_landmarks(framing, survivors)
        .all(finding => is_within_tolerance(finding, tolerance))
  }

  // So each kept landmark either has a miss within the tolerance or is unchecked, and never both.
  claim if succeeds {
    findings = check_landmarks(framing, pick(landmarks, result.kept))
    are_unchecked(result.unchecked, result.kept, findings)
  }

  if tolerance.compare(Fraction(0)) < 0 { fail NegativeTolerance {} }
  outline = framing.outline()
  var kept = List<Size>.filled_by(landmarks.size, index => index), dropped = List<Dropped>()
  is_outside = landmarks.map(pair => not outline.holds(pair.source))
  drop(edit kept, edit dropped, is_outside, :outside_frame, none)

  var recheck = Recheck(framing, outline, pick(landmarks, kept), tolerance)
  loop {
    // Every index is accounted for, whichever round turns out to be the last.
    invariant is_split(landmarks.size, kept, dropped)

    verdict: Verdict = if recheck.worst() is some(worst) {
      :drop(worst, :too_far)
    } else {
      judge(framing, pick(landmarks, kept), tolerance, recheck)
    }

    match take verdict {
      :accept(warp, frame, findings) => {
        unchecked = find_unchecked(kept, findings)
        return Weeded { warp, frame, kept, dropped, unchecked }
      }
      :drop(suspect, reason) => {
        is_copy = landmarks.map(pair => pair == suspect.landmark)
        drop(edit kept, edit dropped, is_copy, reason, suspect.miss)
        recheck.remove(suspect.landmark)
      }
    }
  }
}

// Drops each kept index whose flag is set, in rising order.
fn drop(
  edit kept: List<Size>,
  edit dropped: List<Dropped>,
  flags: [Bool],
  reason: DropReason,
  miss: Miss?,
) {
  proved require is_split(flags.size, kept, dropped)
  claim is_split(flags.size, kept, dropped)

  dropped.append(kept.filter(index => flags[index]).map(index => Dropped { index, reason, miss }))
  kept.retain(index => not flags[index])
}

fn pick(landmarks: [Landmark], indexes: [Size]) -> List<Landmark> {
  claim result.size == indexes.size
  claim every i, index in indexes { landmarks.get(index) == result[i] }

  indexes.map(index => landmarks[index])
}

// The findings are from a check of the kept landmarks, so their indexes are places in `kept`.
fn find_unchecked(kept: [Size], findings: [Finding]) -> List<Size> {
  claim if is_rising(kept) and lists_each_once(findings, kept.size) {
    are_unchecked(result, kept, findings)
  }

  // No landmark has two findings, so none both has a miss and lacks one.
  prove if lists_each_once(findings, kept.size) { findings.all_distinct(finding => finding.index) }

  without_miss = findings.filter(finding => finding.miss is none)
  indexes = Set.of(without_miss.map(finding => kept[finding.index]))
  kept.filter(index => indexes.has(index))
}

type Verdict = accept(Warp, Frame, List<Finding>) | drop(Suspect, DropReason)

// Builds the warp, or else picks the landmark that has to go next. `recheck` has these landmarks,
// and has found none of them too far.
fn judge(framing: Framing, landmarks: [Landmark], tolerance: Fraction, recheck: Recheck) -> Verdict
    fails FrameError {
  frame = framing.frame_for(landmarks)
  warp = Warp(frame, landmarks) catch refusal {
    worst = recheck.first_of(refusal.landmarks.map(index => landmarks[index]))
      else panic("a refusal lists a landmark")
    return :drop(worst, drop_reason(refusal.reason))
  }

  // A whole check has the last word, so the claims don't depend on `recheck`.
  findings = check_landmarks(framing, landmarks)
  if findings.first_where(finding => is_too_far(finding, tolerance)) is some(worst) {
    return :drop(Suspect { landmark: landmarks[worst.index], miss: worst.miss }, :too_far)
  }

  :accept(warp, frame, findings)
}

fn is_too_far(finding: Finding, tolerance: Fraction) -> Bool {
  claim result == not is_within_tolerance(finding, tolerance)

  finding.miss is some(miss) and miss.squared_length.compare(tolerance.mul(tolerance)) > 0
}

table drop_reason(reason: Reason) -> DropReason {
  :outside_frame => :outside_frame
  :off_edge      => :off_edge
  :clash         => :clash
  :fold          => :fold
}

// The claims are written in terms of these definitions, which are never compiled.

// Whether each index below `count` is either kept or dropped, once, and the kept ones rise.
spec fn is_split(count: Int, kept: [Size], dropped: [Dropped]) -> Bool {
  gone = dropped.map(entry => entry.index)
  (every index: Size {
    Int(kept.has(index)) + Int(gone.has(index)) == Int(index < count)
  })
    and gone.all_distinct(index => index)
    and is_rising(kept)
}

spec fn is_rising(indexes: [Size]) -> Bool {
  every i in 0..indexes.size {
    every j in 0..i { indexes[j] < indexes[i] }
  }
}

spec fn lists_each_once(findings: [Finding], count: Int) -> Bool {
  every index: Size {
    findings.count(finding => finding.index == index) == Int(index < count)
  }
}

// Whether the finding has no miss, or one that's no longer than the tolerance.
spec fn is_within_tolerance(finding: Finding, tolerance: Fraction) -> Bool {
  miss = finding.miss else return true
  (top, bottom) = (tolerance.numerator.value(), tolerance.denominator.value())
  miss.squared_length.numerator.value() * bottom * bottom
    <= top * top * miss.squared_length.denominator.value()
}

// Whether these are the kept indexes that have no miss in a check of the kept landmarks, and no
// others, in rising order.
spec fn are_unchecked(unchecked: [Size], kept: [Size], findings: [Finding]) -> Bool {
  (every finding in findings {
    kept.get(finding.index) is some(index) and unchecked.has(index) == (finding.miss is none)
  })
    and (every index in unchecked { kept.has(index) })
    and is_rising(unchecked)
}
