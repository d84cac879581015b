// Builds large warps in awkward layouts, checks them, and prints how long each part took. Then it
// trims long lines, and checks and weeds landmarks. The one optional argument is the number of
// landmarks.

import random
import rubbersheet {
  Fraction, Frame, Framing, Landmark, Point, Trimmed, Warp, check_landmarks, rectangle,
  weed_landmarks,
}
import /tests/fixtures { square }
import /tests/timing { timed }

const side = 1_000_000_000

// A smooth bulge, in a map that's mirrored and far from the origin.
fn bulged(x: Int, y: Int) -> Landmark {
  bulge = (x * (side - x) / side) * (y * (side - y) / side) / side
  target = Point(Fraction(5 * side + 3 * x + bulge, 1_000), Fraction(bulge - 3 * y, 1_000))
  Landmark { source: Point.at(x, y), target }
}

fn scattered(count: Size) -> List<Landmark> {
  var rng = random.new(1)
  List.filled_by(count, _ => bulged(rng.between(1, side - 1), rng.between(1, side - 1)))
}

// In a grid, every four neighbors are on one circle.
fn grid(count: Size) -> List<Landmark> {
  size = count.isqrt()
  step = side / (size + 1)
  List.filled_by(size * size, i => bulged((i % size + 1) * step, (i / size + 1) * step))
}

// Clusters of five, in each of which a landmark crosses the line between two others. Each cluster
// needs a flip.
fn flip_clusters(count: Size) -> List<Landmark> {
  var rng = random.new(4), landmarks = List<Landmark>()
  for _ in 0..count / 5 {
    (x, y) = (rng.between(side / 10, side - side / 10), rng.between(side / 10, side - side / 10))
    landmarks.extend([
      bulged(x - 100, y),
      bulged(x + 100, y),
      bulged(x, y - 300),
      bulged(x, y + 300),
    ])
    landmarks.push(Landmark { source: Point.at(x, y + 50), target: bulged(x, y - 50).target })
  }

  landmarks
}

// Landmarks in one line make the thinnest triangles, and so the longest walks.
fn road(count: Size) -> List<Landmark> {
  List.filled_by(count, i => bulged(side / (count + 1) * (i + 1), side / 3))
}

// A road that makes a quarter turn. It needs a flip for each landmark, and each has to wait for the
// one before.
fn turned_road(count: Size) -> List<Landmark> {
  List.filled_by(count, i => {
    along = side / 4 + side / 2 / count * i
    Landmark { source: Point.at(along, side / 2), target: bulged(side / 2, along).target }
  })
}

fn frame() -> Frame {
  Frame([bulged(0, 0), bulged(side, 0), bulged(side, side), bulged(0, side)])
}

fn check(name: Str, frame: Frame, landmarks: [Landmark]) {
  warp = timed("{name}, building", () => Warp(frame, landmarks))
  timed("{name}, every landmark both ways", () => {
    for pair in landmarks {
      if warp.forward(pair.source) != pair.target { panic("{pair.source} missed its target") }
      if warp.backward(pair.target) != pair.source { panic("{pair.target} missed its source") }
    }
  })

  var rng = random.new(2)
  points =
    List.filled_by(1_000, _ => Point(Fraction(rng.below(7 * side), 7), Fraction(rng.below(side))))
  timed("{name}, 1,000 points there and back", () => {
    for p in points {
      if warp.backward(warp.forward(p)) != p { panic("{p} didn't come back") }
    }
  })

  image = timed("{name}, a line of 10 vertices", () => warp.forward_line(points[..10]))
  if warp.forward_line(warp.backward_line(image)) != image { panic("the line didn't come back") }
}

// Returns a line of 100,000 vertices along the frame's bottom edge. Its y goes back and forth.
fn zigzag(even_y: Int, odd_y: Int) -> List<Point> {
  List.filled_by(
    100_000,
    i => Point.at(side / 100_000 * i, if i % 2 == 0 { even_y } else { odd_y }),
  )
}

fn trim_lines(name: Str, warp: Warp) {
  (inside, weaving, outside) = (zigzag(300, 700), zigzag(300, -700), zigzag(-300, -700))
  image = timed("{name}, warping a long line", () => warp.forward_line(inside))
  whole = timed("{name}, trimming it", () => warp.forward_trimmed(inside))
  if whole != Trimmed { parts: [image], left_off: [] } { panic("trimming changed the line") }

  cut = timed("{name}, trimming one that weaves over an edge", () => warp.forward_trimmed(weaving))
  if cut.parts.size != 50_000 or cut.left_off.size != 50_000 { panic("a visit was miscounted") }

  // On the target, the edge is at y = 0 too, and the sheet is below it.
  shown =
    weaving.map(p => Point(p.x().mul(Fraction(3, 1_000)).add(Fraction(5 * side, 1_000)), p.y()))
  back = timed("{name}, trimming one backward", () => warp.backward_trimmed(shown))
  if back.parts.size != 50_000 or back.left_off.size != 50_000 { panic("a visit was miscounted") }

  missed = timed("{name}, trimming one that misses", () => warp.forward_trimmed(outside))
  if missed != Trimmed { parts: [], left_off: outside } { panic("a line that misses gave a part") }
}

// Pairs the sources and the targets at random, which folds the sheet nearly everywhere.
fn check_scrambled(count: Size) {
  landmarks = scattered(count)
  var rng = random.new(3), targets = landmarks.map(pair => pair.target)
  rng.shuffle(edit targets)
  scrambled = List.filled_by(count, i => Landmark { ..landmarks[i], target: targets[i] })
  border = frame()
  named = timed("scrambled, refusing", () => {
    _ = Warp(border, scrambled) catch refusal { return refusal.landmarks.size }
    0
  })

  if named < count / 2 { panic("only {named} scrambled landmarks were named") }
}

// Moves every `step`th target a tenth of the way across the map, toward its middle.
fn with_typos(take landmarks: List<Landmark>, step: Size) -> List<Landmark> {
  for i in 0..landmarks.size by step {
    target = landmarks[i].target
    slip = if landmarks[i].source.x().compare(Fraction(side / 2)) < 0 { 300_000 } else { -300_000 }
    landmarks[i].target = Point(target.x().add(Fraction(slip)), target.y())
  }

  landmarks
}

// Gives every number all the digits of a float.
fn as_floats(landmarks: [Landmark]) -> List<Landmark> {
  landmarks.map(pair => Landmark { source: blurred(pair.source), target: blurred(pair.target) })
}

fn blurred(p: Point) -> Point {
  coordinates = [p.x(), p.y()].map(n => {
    float = n.to_float() else panic("it's small")
    Fraction.from_float(float + 0.1) else panic("it's finite")
  })

  Point(coordinates[0], coordinates[1])
}

// The first landmark is mistyped, and has to be listed first.
fn find_mistake(name: Str, framing: Framing, landmarks: [Landmark]) {
  given = with_typos(landmarks, landmarks.size)
  findings = timed("{name}, checking", () => check_landmarks(framing, given))
  if findings.size != given.size or findings[0].index != 0 { panic("the mistake isn't first") }
}

// One landmark in 50 is mistyped, and just those have to go.
fn weed_mistakes(name: Str, framing: Framing, landmarks: [Landmark]) {
  given = with_typos(landmarks, 50)
  weeded = timed("{name}, weeding", () => weed_landmarks(framing, given, Fraction(100_000)))
  dropped = weeded.dropped.map(gone => gone.index).sorted()
  if dropped != List<Size>.filled_by(given.size.ceil_div(50), i => 50 * i) {
    panic("the landmarks that were dropped are {dropped}")
  }
}

fn main() {
  count = match Env.args() {
    [] => 10_000
    [number] if number.to_int() is some(n) and n >= 100 => n
    else => panic("the argument is a number of landmarks, from 100")
  }

  check("scattered", frame(), scattered(count))
  margin = rectangle(Point.at(-side / 10, -side / 10), Point.at(side + side / 10, side + side / 10))
  check("fitted", Frame.fitted(margin, scattered(count)), scattered(count))
  surveyed = scattered(count) + frame().corners()
  outline = square(side) + [Point.at(0, 0)]
  check("fitted to its corners", Frame.fitted(outline, surveyed), surveyed)
  check("grid", frame(), grid(count))
  check("flip clusters", frame(), flip_clusters(count))
  check("road", frame(), road(count))
  check("turned road", frame(), turned_road(count))
  check_scrambled(count)

  trim_lines("scattered", Warp(frame(), scattered(count)))
  trim_lines("road", Warp(frame(), road(count)))

  find_mistake("scattered", :frame(frame()), scattered(count))
  find_mistake("fitted", :corners(margin), scattered(count))
  find_mistake("fitted to its corners", :corners(outline), surveyed)
  find_mistake("fitted to floats", :corners(margin), as_floats(scattered(count)))
  find_mistake("grid", :frame(frame()), grid(count))
  find_mistake("beside a road", :frame(frame()), [bulged(side / 2, side / 2)] + road(count))

  // Among more landmarks, a good one between two mistakes may go first. deadlines.stet has that.
  weed_mistakes("scattered", :frame(frame()), scattered(1_000))
  weed_mistakes("fitted", :corners(margin), scattered(1_000))
  weed_mistakes("fitted to floats", :corners(margin), as_floats(scattered(1_000)))
}
