// The large jobs that have a time limit. Each has to give its exact answer within that limit.

import rubbersheet { Fraction, Frame, Framing, Landmark, Point, rectangle, weed_landmarks }

fn within<T, E>(limit: Duration, label: Str, work: fn() -> T fails E) -> T fails E {
  start = Clock.monotonic()
  answer = work()
  taken = Clock.monotonic() - start
  Console.print("{label}: {taken}")
  if taken > limit { panic("{label} took {taken}, which is over {limit}") }
  answer
}

fn is_mistake(index: Int) -> Bool { index % 50 == 25 }

// As automatic matching might give, with 2% wrong.
fn matches() -> List<Landmark> {
  List.filled_by(10_000, k => {
    (x, y) = (k * k % 100_003, k * k * k % 100_003)
    Landmark { source: Point.at(x, y), target: Point.at(x + 300 * Int(is_mistake(k)), y) }
  })
}

fn weed_matches(label: Str, framing: Framing, first: Size) {
  landmarks = matches()
  weeded = within(10s, label, () => weed_landmarks(framing, landmarks, Fraction(10)))
  dropped = weeded.dropped.map(gone => gone.index)
  good = dropped.filter(index => not is_mistake(index))
  if dropped.size != 209
      or good != [1037, 9636, 6231, 272, 7166, 388, 4171, 2748, 7652]
      or dropped.first() != first
      or dropped.last() != 2225 {
    panic("the landmarks that were dropped are {dropped}")
  }

  if weeded.dropped.any(gone => gone.reason != :too_far) { panic("a reason is wrong") }
  if not weeded.unchecked.is_empty() { panic("{weeded.unchecked} are unchecked") }
}

fn main() {
  corners = rectangle(Point.at(-10_000, -10_000), Point.at(110_000, 110_000))
  weed_matches("weeding in a pinned frame", :frame(Frame.pinned(corners)), 4025)
  weed_matches("weeding with corners", :corners(corners), 3975)
}
