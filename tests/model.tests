// A slow, plain account of a warp, from its list of pieces. It works in fractions, searches every
// piece, and uses none of the package's geometry.

import rubbersheet {
  Finding, Fraction, FrameError, Framing, Landmark, Miss, Piece, Point, Reason, Refusal, Trimmed,
}

// Twice the signed area of a triangle.
pub fn area(a: Point, b: Point, c: Point) -> Fraction {
  b.x().sub(a.x()).mul(c.y().sub(a.y())).sub(b.y().sub(a.y()).mul(c.x().sub(a.x())))
}

pub fn sign(n: Fraction) -> Int { n.numerator.sign() }

pub fn quotient(a: Fraction, b: Fraction) -> Fraction { a.div(b) else panic("division by 0") }

pub fn inverse(pieces: [Piece]) -> List<Piece> { pieces.map(reversed) }

fn reversed(piece: Piece) -> Piece { Piece { source: piece.target, target: piece.source } }

// Returns each different place that a piece which holds p sends it to.
pub fn images(pieces: [Piece], p: Point) -> List<Point> {
  var found = List<Point>()
  for piece in pieces {
    [a, b, c] = piece.source
    whole = area(a, b, c)
    weights = [area(p, b, c), area(a, p, c), area(a, b, p)].map(share => quotient(share, whole))
    if weights.any(weight => sign(weight) < 0) { continue }

    var x = Fraction(0), y = Fraction(0)
    for i, corner in piece.target {
      x = x.add(weights[i].mul(corner.x()))
      y = y.add(weights[i].mul(corner.y()))
    }

    found.push_unique(Point(x, y))
  }

  found
}

// Whether the triangles cover a convex polygon exactly once, and all run the same way as it does.
pub fn is_tiling(triangles: [[Point; 3]], polygon: [Point]) -> Bool {
  var uncovered = Fraction(0)
  for i in 2..polygon.size {
    uncovered = uncovered.add(area(polygon[0], polygon[i - 1], polygon[i]))
  }

  sense = sign(uncovered)

  for i, triangle in triangles {
    size = area(triangle[0], triangle[1], triangle[2])
    if sign(size) != sense or not triangle.all(p => holds(polygon, p)) { return false }
    uncovered = uncovered.sub(size)
    for other in triangles[..i] {
      if not shuts_out(triangle, other, sense) and not shuts_out(other, triangle, sense) {
        return false
      }
    }
  }

  sign(uncovered) == 0
}

// Whether an edge of one triangle has all of the other on its outer side.
fn shuts_out(triangle: [Point; 3], other: [Point; 3], sense: Int) -> Bool {
  [0, 1, 2].any(i => other.all(p => sign(area(triangle[i], triangle[(i + 1) % 3], p)) != sense))
}

pub fn holds(polygon: [Point], p: Point) -> Bool {
  sides =
    List.filled_by(polygon.size, i => sign(area(polygon[i], polygon[(i + 1) % polygon.size], p)))
  not (sides.has(1) and sides.has(-1))
}

// Returns the edges that p is in line with, each by the index of the corner that it starts at.
pub fn edges_through(polygon: [Point], p: Point) -> List<Int> {
  List
    .filled_by(polygon.size, i => i)
    .filter(i => sign(area(polygon[i], polygon[(i + 1) % polygon.size], p)) == 0)
}

pub fn between(p: Point, q: Point, part: Fraction) -> Point {
  Point(p.x().add(q.x().sub(p.x()).mul(part)), p.y().add(q.y().sub(p.y()).mul(part)))
}

// Returns the line with a vertex added wherever it meets an edge that it doesn't run along.
pub fn subdivided(pieces: [Piece], line: [Point]) -> List<Point> {
  var vertices = copy line.first_items(1)
  for i in 1..line.size {
    (p, q) = (line[i - 1], line[i])
    var parts = List<Fraction>()
    for piece in pieces {
      for corner, a in piece.source {
        if meeting(a, piece.source[(corner + 1) % 3], p, q) is some(part) {
          parts.push_unique(part)
        }
      }
    }

    parts.sort_with((a, b) => a.compare(b) < 0)
    vertices.append(parts.map(part => between(p, q, part)))
    vertices.push(q)
  }

  vertices
}

// Subdividing a line also cuts it at the frame, so each run of vertices that have images is a part.
pub fn trimmed(pieces: [Piece], line: [Point]) -> Trimmed {
  var parts = List<List<Point>>(), run = List<Point>()
  for p in subdivided(pieces, line) {
    if images(pieces, p) is [image] { run.push(image) } else { parts.push(replace(edit run, [])) }
  }

  parts.push(run)
  parts.retain(part => not part.is_empty())
  Trimmed { parts, left_off: line.filter(p => images(pieces, p).is_empty()) }
}

// Whether p is a vertex of the line, or between two neighboring ones.
pub fn passes_through(line: [Point], p: Point) -> Bool {
  List.filled_by(line.size, i => (line[max(i - 1, 0)], line[i])).any(((a, b)) => {
    sign(area(a, b, p)) == 0
      and a.x().compare(p.x()) * b.x().compare(p.x()) <= 0
      and a.y().compare(p.y()) * b.y().compare(p.y()) <= 0
  })
}

// Returns how far along from p to q the edge from a to b is met, if that's strictly between them.
fn meeting(a: Point, b: Point, p: Point, q: Point) -> Fraction? {
  (at_p, at_q) = (area(a, b, p), area(a, b, q))
  if sign(at_p) * sign(at_q) >= 0 or sign(area(p, q, a)) * sign(area(p, q, b)) > 0 { return none }
  quotient(at_p, at_p.sub(at_q))
}

// Returns the refusal that README.md gives for any reason but a fold, if there is one.
pub fn screened(corners: [Landmark], landmarks: [Landmark]) -> Refusal? {
  (source, target) = (corners.map(pair => pair.source), corners.map(pair => pair.target))
  for reason in [Reason.outside_frame, :off_edge, :clash] {
    offenders = List<Size>.filled_by(landmarks.size, i => i).filter(i => {
      pair = landmarks[i]
      match reason {
        :outside_frame => not holds(source, pair.source) or not holds(target, pair.target)
        :off_edge => edges_through(source, pair.source) != edges_through(target, pair.target)
        else =>
          landmarks.any(other => (other.source == pair.source) != (other.target == pair.target))
      }
    })

    if not offenders.is_empty() { return Refusal { reason, landmarks: offenders } }
  }

  none
}

// Whether a piece is flat on the target, or runs the other way from `sense`.
pub fn is_fold(piece: Piece, sense: Int) -> Bool {
  sign(area(piece.target[0], piece.target[1], piece.target[2])) != sense
}

// Whether there's no fold, or swapping one edge for the other diagonal would leave none.
pub fn is_within_one_flip(pieces: [Piece], sense: Int) -> Bool {
  folds = pieces.filter(piece => is_fold(piece, sense))
  fold = folds.first() else return true
  for neighbor in pieces {
    if not folds.all(piece => piece == fold or piece == neighbor) { continue }
    for one in rotations(fold) {
      for other in rotations(neighbor) {
        if one[0] != other[1] or one[1] != other[0] { continue }
        flipped = [piece_of(one[2], one[0], other[2]), piece_of(other[2], one[1], one[2])]
        if flipped.all(piece => not is_fold(piece, sense) and not is_fold(reversed(piece), 1)) {
          return true
        }
      }
    }
  }

  false
}

fn piece_of(a: Landmark, b: Landmark, c: Landmark) -> Piece {
  Piece { source: [a.source, b.source, c.source], target: [a.target, b.target, c.target] }
}

fn rotations(piece: Piece) -> List<List<Landmark>> {
  corners = List.filled_by(3, i => Landmark { source: piece.source[i], target: piece.target[i] })
  List.filled_by(3, i => corners[i..] + corners[..i])
}

// Returns the corners and partners of a fitted frame, in the order of `outline`.
pub fn fitted(outline: [Point], landmarks: [Landmark]) -> List<Landmark> fails FrameError {
  var different = List<Landmark>()
  for pair in landmarks { different.push_unique(pair) }
  var partners = List<Point>()
  for corner in outline { partners.push(best_fit(different, corner) else fail :no_fit) }
  if not is_convex(outline) { fail :source_not_convex }
  if not is_convex(partners) { fail :no_fit }

  for i, corner in outline {
    if different.filter(pair => pair.source == corner) is [only] { partners[i] = only.target }
  }

  if not is_convex(partners) { fail :target_not_convex }
  sources = different.map(pair => pair.source)
  if outline.any(corner => is_far_along(farthest_way(sources, corner), sources, corner)) {
    fail :no_fit
  }

  List.filled_by(outline.size, i => Landmark { source: outline[i], target: partners[i] })
}

// Whether p is more than 100 standard deviations from the mean of the sources, along a direction.
pub fn is_far_along(way: Point, sources: [Point], p: Point) -> Bool {
  along = deviation(way, sources, p)
  along.mul(along).compare(covariance(way, way, sources).mul(Fraction(100 * 100))) > 0
}

// Returns the direction along which p is the most standard deviations from the sources.
fn farthest_way(sources: [Point], p: Point) -> Point {
  (east, north) = (Point.at(1, 0), Point.at(0, 1))
  (x, y) = (deviation(east, sources, p), deviation(north, sources, p))
  both = covariance(east, north, sources)
  Point(
    covariance(north, north, sources).mul(x).sub(both.mul(y)),
    covariance(east, east, sources).mul(y).sub(both.mul(x)),
  )
}

fn covariance(one: Point, other: Point, sources: [Point]) -> Fraction {
  means = [one, other].map(way => mean(sources.map(p => dot(way, p))))
  mean(sources.map(p => dot(one, p).sub(means[0]).mul(dot(other, p).sub(means[1]))))
}

fn deviation(way: Point, sources: [Point], p: Point) -> Fraction {
  dot(way, p).sub(mean(sources.map(source => dot(way, source))))
}

fn dot(p: Point, q: Point) -> Fraction { p.x().mul(q.x()).add(p.y().mul(q.y())) }

fn mean(numbers: [Fraction]) -> Fraction {
  var total = Fraction(0)
  for n in numbers { total = total.add(n) }
  quotient(total, Fraction(numbers.size))
}

// Returns where the least-squares fit takes p. That's the mean of where each three landmarks would
// take it, weighted by the square of their triangle's area.
fn best_fit(landmarks: [Landmark], p: Point) -> Point? {
  var x = Fraction(0), y = Fraction(0), total = Fraction(0)
  for i, a in landmarks {
    for j, b in landmarks[..i] {
      for c in landmarks[..j] {
        whole = area(a.source, b.source, c.source)
        for (one, next, last) in [(a, b, c), (b, c, a), (c, a, b)] {
          weight = area(p, next.source, last.source).mul(whole)
          x = x.add(weight.mul(one.target.x()))
          y = y.add(weight.mul(one.target.y()))
          total = total.add(weight)
        }
      }
    }
  }

  Point(try x.div(total), try y.div(total))
}

// Whether every corner is strictly on the same side of each edge that it isn't an end of.
fn is_convex(polygon: [Point]) -> Bool {
  var sides = Set<Int>()
  for i, corner in polygon {
    next = (i + 1) % polygon.size
    for j, other in polygon {
      if j != i and j != next { sides.add(sign(area(corner, polygon[next], other))) }
    }
  }

  sides.size == 1 and not sides.has(0)
}

pub fn outline_of(framing: Framing) -> List<Point> {
  match framing {
    :frame(frame) => frame.corners().map(pair => pair.source)
    :corners(corners) => corners
  }
}

// Returns every target that a check could expect for a source. There are several only where points
// share a circle.
pub fn expected_targets(framing: Framing, landmarks: [Landmark], source: Point) -> List<Point> {
  outline = outline_of(framing)
  others = landmarks.filter(pair => pair.source != source and holds(outline, pair.source))
  var vertices = match framing {
    :frame(frame) => frame.corners()
    :corners(_) => fitted(outline, others) catch _ { return [] }
  }

  for pair in others {
    is_disputed = landmarks.any(other => other.source == pair.source and other != pair)
    if not is_disputed and not outline.has(pair.source) { vertices.push_unique(pair) }
  }

  var pieces = List<Piece>()
  for i, a in vertices {
    for j, b in vertices[..i] {
      for c in vertices[..j] {
        piece = piece_of(a, b, c)
        if holds(piece.source, source) and is_delaunay(piece, vertices) { pieces.push(piece) }
      }
    }
  }

  images(pieces, source)
}

// Whether the piece's sources have a circle, and no vertex is nearer to its center than they are.
fn is_delaunay(piece: Piece, vertices: [Landmark]) -> Bool {
  [a, b, c] = piece.source
  var x = Fraction(0), y = Fraction(0)
  for (one, next, last) in [(a, b, c), (b, c, a), (c, a, b)] {
    weight =
      squared_distance(one, Point.at(0, 0)).div(area(a, b, c).mul(Fraction(2))) else return false
    x = x.add(weight.mul(next.y().sub(last.y())))
    y = y.add(weight.mul(last.x().sub(next.x())))
  }

  center = Point(x, y)
  reach = squared_distance(a, center)
  vertices.all(pair => squared_distance(pair.source, center).compare(reach) >= 0)
}

fn squared_distance(p: Point, q: Point) -> Fraction {
  (x, y) = (p.x().sub(q.x()), p.y().sub(q.y()))
  x.mul(x).add(y.mul(y))
}

pub fn miss(target: Point, expected: Point) -> Miss {
  offset = Point(target.x().sub(expected.x()), target.y().sub(expected.y()))
  Miss { expected, offset, squared_length: squared_distance(target, expected) }
}

// Whether a check has to list the one finding before the other.
pub fn is_listed_before(one: Finding, other: Finding, landmarks: [Landmark]) -> Bool {
  (first, second) = (rank(one, landmarks), rank(other, landmarks))
  difference = List.filled_by(first.size, i => first[i].compare(second[i])).first_where(n => n != 0)
  difference == -1
}

fn rank(finding: Finding, landmarks: [Landmark]) -> List<Fraction> {
  Landmark { source, target } = landmarks[finding.index]
  shortness = Fraction(0).sub(finding.miss?.squared_length else Fraction(-1))
  [shortness, source.x(), source.y(), target.x(), target.y(), Fraction(finding.index)]
}
