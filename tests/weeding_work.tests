// Weeding mustn't do a whole check for each landmark that it drops. As in building_work.tests, the
// bytes that are allocated measure the work.

import random
import rubbersheet { Fraction, Framing, Landmark, Point, check_landmarks, weed_landmarks }
import sim
import ./fixtures { pinned_square, square, staying }

const side = 1_000_000

// A grid of odd size shares circles with the corners, and such ties are slow to break.
type Placing = scattered | odd_grid | even_grid

fn Placing.sources(self) -> List<Point> {
  var rng = random.new(1)
  size = if self == :odd_grid { 31 } else { 24 }
  step = side / (size + 1)
  List.filled_by(size * size, i => {
    if self == :scattered {
      Point.at(rng.between(step, side - step), rng.between(step, side - step))
    } else {
      Point.at((i % size + 1) * step, (i / size + 1) * step)
    }
  })
}

// A rival shares a good landmark's source. One that's close is within the tolerance, but clashes.
type Mistake = moved | far_rival | close_rival

test "dropping a landmark is a fraction of the work of a check" {
  set_time_limit(120s)
  (placing, mistake) = (each(Placing.all), each(Mistake.all))
  framing = each(Framing.frame(pinned_square(side)), Framing.corners(square(side)))
  good = staying(placing.sources())
  var landmarks = copy good, rng = random.new(2)
  for i in 0..20 {
    at = 25 * i + rng.below(25)
    distance = if mistake == :close_rival { 1 } else { rng.between(100, 900) }
    source = good[at].source
    wrong = Landmark { source, target: Point(source.x().add(Fraction(distance)), source.y()) }
    if mistake == :moved { landmarks[at] = wrong } else { landmarks.push(wrong) }
  }

  checking = sim.bytes_allocated(() => { _ = check_landmarks(framing, good) })
  clean = sim.bytes_allocated(() => { _ = weed_landmarks(framing, good, Fraction(10)) })
  var drops = 0
  weeding = sim.bytes_allocated(() => {
    drops = weed_landmarks(framing, landmarks, Fraction(10)).dropped.size
  })

  expect drops >= 20 and weeding - clean < drops * checking / 3
}
