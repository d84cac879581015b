// The work of a build has to keep in proportion to its landmarks. Every geometric test allocates,
// so the bytes that are allocated measure that work, and unlike a time they're the same on each
// run.

import math { tau }
import random
import rubbersheet { Fraction, Framing, Landmark, Point, Warp, check_landmarks, weed_landmarks }
import sim
import ./fixtures { landmark, pinned_square, square, staying }
import ./scenes { refusal_of }

const side = 1_000_000

fn work_for(landmarks: [Landmark]) -> Int {
  frame = pinned_square(side)
  sim.bytes_allocated(() => { _ = refusal_of(frame, landmarks) })
}

// Four times the landmarks should take about 4 times the work. A quadratic build takes 16 times.
fn expect_linear(landmarks_for: fn(Size) -> List<Landmark>) {
  expect work_for(landmarks_for(400)) < 8 * work_for(landmarks_for(100))
}

// Each flip along this road only cures a fold once the flip before it has been made.
test "a road that makes a quarter turn takes work in proportion to its landmarks" {
  expect_linear(count => List.filled_by(count, i => {
    along = side / 4 + side / 2 * i / count
    landmark(along, side / 2, side / 2, along)
  }))
}

// Landmarks along a curve make fans of thin triangles, in which folds depend on each other.
type Curve = road | two_roads | arch | ring | spiral

// Returns the point that's this far along, from 0 to 1. It's within 1 of the origin.
fn Curve.at(self, part: F64) -> (F64, F64) {
  across = 2.0 * part - 1.0
  match self {
    :road => (across, 0.0)
    :two_roads => (1.4 * across.abs() - 0.7, if across < 0.0 { -0.5 } else { 0.5 })
    :arch => (0.7 * across, 0.7 * across * across)
    :ring => turned((1.0, 0.0), part)
    :spiral => turned((part, 0.0), 2.0 * part)
  }
}

fn turned(p: (F64, F64), turns: F64) -> (F64, F64) {
  (cos, sin) = ((tau * turns).cos(), (tau * turns).sin())
  (p.0 * cos - p.1 * sin, p.0 * sin + p.1 * cos)
}

fn placed(p: (F64, F64)) -> Point {
  scaled = [p.0, p.1].map(n => (F64(side) * (0.5 + n / 3.0)).to_int_clamped(0, side))
  Point.at(scaled[0], scaled[1])
}

test "so does any curve that's turned by any angle, whether it's accepted or refused" {
  (curve, turns) = (each(Curve.all), F64(each(0..8)) / 8.0)
  expect_linear(count => List.filled_by(count, i => {
    p = curve.at(F64(i) / F64(count))
    Landmark { source: placed(p), target: placed(turned(p, turns)) }
  }))
}

// The road makes thin triangles, among which it's slow to find a point from scratch.
test "trimming a line that weaves over an edge is about as much work as warping one" {
  road = List.filled_by(400, i => landmark(2_000 * (i + 1), side / 3, 2_000 * (i + 1), side / 2))
  warp = Warp(pinned_square(side), road)
  inside = List.filled_by(1_000, i => Point.at(1_000 * i, if i % 2 == 0 { 3 } else { 7 }))
  weaving = List.filled_by(1_000, i => Point.at(1_000 * i, if i % 2 == 0 { 3 } else { -7 }))
  warping = sim.bytes_allocated(() => { _ = warp.forward_line(inside) })
  expect sim.bytes_allocated(() => { _ = warp.forward_trimmed(weaving) }) < 3 * warping
}

// Each of these makes long rows or fans of triangles between the frame's edges.
type Clutter = on_edges | road | everywhere

fn Clutter.sources(self, count: Size) -> List<Point> {
  var rng = random.new(3)
  List.filled_by(count, i => {
    along = side / (count + 1) * (i + 1)
    match self {
      :on_edges => around(i % 4, along, 0)
      :road => Point.at(along, side / 3)
      :everywhere => Point.at(along, rng.between(1, side - 1))
    }
  })
}

// Returns a point that's some way along one of the square's edges, and some way in from it.
fn around(edge: Int, along: Int, inward: Int) -> Point {
  match edge {
    0 => Point.at(along, inward)
    1 => Point.at(side - inward, along)
    2 => Point.at(side - along, side - inward)
    else => Point.at(inward, side - along)
  }
}

// Returns a line that goes around the sheet, and dips just inside it at random places. A third of
// those are corners, where many triangles may meet.
fn dipping(seed: Int) -> List<Point> {
  var rng = random.new(seed), line = List<Point>(), edge = 0
  for _ in 0..100 {
    line.push(around(edge, -side, -side))
    if rng.below(3) == 0 {
      (along, inward) = (rng.between(1, 9), rng.between(1, 9))
      line.extend([around(edge, -along, -inward), around(edge, along, inward)])
      line.push(around(edge, -along, -inward))
    } else {
      along = rng.between(side / 10, side - side / 10)
      line.extend([around(edge, along, -1), around(edge, along, 1), around(edge, along, -1)])
    }

    line.push(around(edge, -side, -side))
    edge = (edge + rng.between(-1, 1)).floor_mod(4)
  }

  line
}

test "the work of trimming doesn't depend on the triangles between a line's parts" {
  (clutter, line, is_forward) = (each(Clutter.all), dipping(each(0..3)), each(true, false))
  works = [10, 1_000].map(count => {
    warp = Warp(pinned_square(side), staying(clutter.sources(count)))
    sim.bytes_allocated(() => {
      _ = if is_forward { warp.forward_trimmed(line) } else { warp.backward_trimmed(line) }
    })
  })

  expect works[1] < 2 * works[0]
}

// A grid of odd size shares circles with the corners, and such ties are slow to break.
type Placing = scattered | odd_grid | even_grid

fn Placing.sources(self) -> List<Point> {
  var rng = random.new(1)
  size = if self == :odd_grid { 31 } else { 24 }
  step = side / (size + 1)
  List.filled_by(size * size, i => {
    if self == :scattered {
      Point.at(rng.between(step, side - step), rng.between(step, side - step))
    } else {
      Point.at((i % size + 1) * step, (i / size + 1) * step)
    }
  })
}

// A rival shares a good landmark's source. One that's close is within the tolerance, but clashes.
type Mistake = moved | far_rival | close_rival

test "dropping a landmark is a fraction of the work of a check" {
  set_time_limit(120s)
  (placing, mistake) = (each(Placing.all), each(Mistake.all))
  framing = each(Framing.frame(pinned_square(side)), Framing.corners(square(side)))
  good = staying(placing.sources())
  var landmarks = copy good, rng = random.new(2)
  for i in 0..20 {
    at = 25 * i + rng.below(25)
    distance = if mistake == :close_rival { 1 } else { rng.between(100, 900) }
    source = good[at].source
    wrong = Landmark { source, target: Point(source.x().add(Fraction(distance)), source.y()) }
    if mistake == :moved { landmarks[at] = wrong } else { landmarks.push(wrong) }
  }

  checking = sim.bytes_allocated(() => { _ = check_landmarks(framing, good) })
  clean = sim.bytes_allocated(() => { _ = weed_landmarks(framing, good, Fraction(10)) })
  var drops = 0
  weeding = sim.bytes_allocated(() => {
    drops = weed_landmarks(framing, landmarks, Fraction(10)).dropped.size
  })

  expect drops >= 20 and weeding - clean < drops * checking / 3
}
