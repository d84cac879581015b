// The large jobs that have a time limit. Each has to give its exact answer within that limit.

import rubbersheet {
  Fraction, Frame, Framing, Landmark, Point, Trimmed, Warp, rectangle, weed_landmarks,
}
import /tests/fixtures { pinned_square, points, staying }
import /tests/timing { timed }

fn is_mistake(index: Int) -> Bool { index % 50 == 25 }

// As automatic matching might give, with 2% wrong.
fn matches() -> List<Landmark> {
  List.filled_by(10_000, k => {
    (x, y) = (k * k % 100_003, k * k * k % 100_003)
    Landmark { source: Point.at(x, y), target: Point.at(x + 300 * Int(is_mistake(k)), y) }
  })
}

fn weed_matches(label: Str, framing: Framing, first: Size) {
  landmarks = matches()
  weeded = timed(label, () => weed_landmarks(framing, landmarks, Fraction(10)), limit: 10s)
  dropped = weeded.dropped.map(gone => gone.index)
  good = dropped.filter(index => not is_mistake(index))
  if dropped.size != 209
      or good != [1037, 9636, 6231, 272, 7166, 388, 4171, 2748, 7652]
      or dropped.first() != first
      or dropped.last() != 2225 {
    panic("the landmarks that were dropped are {dropped}")
  }

  if weeded.dropped.any(gone => gone.reason != :too_far) { panic("a reason is wrong") }
  if not weeded.unchecked.is_empty() { panic("{weeded.unchecked} are unchecked") }
}

const side = 1_000_000_000

fn repeated<T: Copy>(items: [T], times: Size) -> List<T> {
  List.filled_by(items.size * times, i => items[i % items.size])
}

// The line clips two opposite corners in turn, and thousands of triangles lie between them.
fn trim_far_parts() {
  var sources = List<Point>()
  for n in 400_000..side by 400_000 {
    sources.append(points([(n, 0), (side, n), (n, side), (0, n)]))
  }

  warp = Warp(pinned_square(side), staying(sources))
  lap = points([
    (-1000, 1000),
    (2000, 1000),
    (2000, -1000),
    (side + 1000, -1000),
    (side + 1000, side - 1000),
    (side - 2000, side - 1000),
    (side - 2000, side + 1000),
    (-1000, side + 1000),
  ])

  near = points([(0, 1000), (2000, 1000), (2000, 0)])
  far = points([(side, side - 1000), (side - 2000, side - 1000), (side - 2000, side)])
  expected = Trimmed {
    parts: repeated([near, far], 12_500),
    left_off: repeated([0, 2, 3, 4, 6, 7].map(i => lap[i]), 12_500),
  }

  line = repeated(lap, 12_500)
  forward = timed("trimming forward", () => warp.forward_trimmed(line), limit: 5s)
  backward = timed("trimming backward", () => warp.backward_trimmed(line), limit: 5s)
  if forward != expected or backward != expected { panic("the line was trimmed wrongly") }
}

fn main() {
  corners = rectangle(Point.at(-10_000, -10_000), Point.at(110_000, 110_000))
  weed_matches("weeding in a pinned frame", :frame(Frame.pinned(corners)), 4025)
  weed_matches("weeding with corners", :corners(corners), 3975)
  trim_far_parts()
}
