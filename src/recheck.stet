// Keeps track of which landmark misses by the most, as landmarks are dropped. Its answers are those
// that `check_landmarks` would give for the rest. It's tested against that, so the two find their
// expected targets separately.

import ./fraction { Fraction }
import ./frame { Landmark }
import ./framing { Framing, LeaveOneOut }
import ./outline { Outline }
import ./point { Point }
import ./sites { Sites }
import ./suspect { Suspect, first_listed }

// There's a standing for each site, by its number.
pub type Recheck {
  sites: Sites,
  standings: List<Standing>,
  frames: LeaveOneOut,
  squared_tolerance: Fraction,
}

// What's known of a site's misses, until a landmark goes from it or a neighbor comes or goes.
type Standing =
  // No landmark here misses by more than the tolerance.
  | within_tolerance
  // This one misses by the most, and by too much. But it has no miss at all while the frame can't
  // be fitted without it.
  | too_far(Suspect)
  // The site is a corner of a fitted frame, or its triangle has one. Any drop may move that
  // corner's partner, so no miss can be kept.
  | depends_on_fit
  // Several triangles could hold the site. Any drop may change which does, so no miss can be kept.
  | depends_on_tie

// The landmarks' sources have to be within the outline, which has to be the framing's.
pub fn Recheck.new(
  framing: Framing,
  outline: Outline,
  landmarks: [Landmark],
  tolerance: Fraction,
) -> Recheck {
  var recheck = Recheck {
    sites: Sites(outline, landmarks),
    standings: [],
    frames: LeaveOneOut(framing, landmarks),
    squared_tolerance: tolerance.mul(tolerance),
  }

  recheck.standings = List.filled_by(recheck.sites.count(), number => recheck.standing_of(number))
  recheck
}

// Drops one of the landmarks that remain.
pub fn Recheck.remove(edit self, pair: Landmark) {
  @frames.remove(pair)
  changed = @sites.remove(pair)
  for number in changed { @standings[number] = @standing_of(number) }
}

fn Recheck.standing_of(self, number: Size) -> Standing {
  pairs = @sites.pairs_at(number)
  if pairs.is_empty() { return :within_tolerance }
  if @sites.is_tied(number) { return :depends_on_tie }

  expected = match @frames {
    :given(frame) => @sites.expected(number, frame)
    :fitted(_) => @sites.expected_in_any_frame(number) else return :depends_on_fit
  }

  suspect = first_listed(pairs, expected)
  if suspect.is_too_far(@squared_tolerance) { :too_far(suspect) } else { :within_tolerance }
}

// Returns the landmark that a check lists first, if its miss is longer than the tolerance.
pub fn Recheck.worst(self) -> Suspect? {
  var worst: Suspect? = none, tied = List<Size>()
  for number, standing in @standings {
    match standing {
      :within_tolerance => {}
      :too_far(suspect) => if suspect.outranks(worst) { @challenge(edit worst, number) }
      :depends_on_fit => @challenge(edit worst, number)
      :depends_on_tie => tied.push(number)
    }
  }

  // Breaking a tie is slow, so these come last, when most of them can be ruled out.
  for number in tied {
    if @may_be_worse(number, worst) { @challenge(edit worst, number) }
  }

  worst
}

// Works out a site's misses as they are now, and replaces `worst` if one of them is worse.
fn Recheck.challenge(self, edit worst: Suspect?, number: Size) {
  suspect = first_listed(@sites.pairs_at(number), @expected(number))
  if @is_worse(suspect, worst) { worst = suspect }
}

// Whether any way of breaking a site's tie could make it the worst.
fn Recheck.may_be_worse(self, number: Size, worst: Suspect?) -> Bool {
  pairs = @sites.pairs_at(number)
  frame = @frames.frame_without(pairs) else return false
  @sites.may_expect(number, frame, expected => @is_worse(first_listed(pairs, expected), worst))
}

fn Recheck.is_worse(self, suspect: Suspect, worst: Suspect?) -> Bool {
  suspect.is_too_far(@squared_tolerance) and suspect.outranks(worst)
}

// Returns the one of these that a check lists first, or none if there are none.
pub fn Recheck.first_of(self, landmarks: [Landmark]) -> Suspect? {
  var first: Suspect? = none
  for source, pairs in landmarks.group_by(pair => pair.source) {
    suspect = first_listed(pairs, @expected(@sites.number_of(source)))
    if suspect.outranks(first) { first = suspect }
  }

  first
}

// Returns where the landmarks at the other sites would put this one, if anywhere.
fn Recheck.expected(self, number: Size) -> Point? {
  @sites.expected(number, try @frames.frame_without(@sites.pairs_at(number)))
}
