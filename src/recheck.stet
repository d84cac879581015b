// Keeps a check up to date as landmarks are dropped, by looking again only around each one that
// goes. Its answers are those that `check_landmarks` would give for the rest.

import ./delaunay { triangulate }
import ./fraction { Fraction }
import ./frame { Landmark }
import ./framing { Framer, Framing }
import ./layout { in_vertex_order }
import ./mesh { Face }
import ./outline { Outline }
import ./point { Point }
import ./sheet { Sheet }
import ./surround { Surround, faces_holding }
import ./suspect { Suspect, first_listed }
import ./triangle { Triangle, carry }

pub type Recheck {
  // The corners, and then the other sources in vertex order. A site's number is its place in
  // `sheet.points`, and in `sites`.
  sheet: Sheet,
  sites: List<Site>,
  numbers: Map<Point, Size>,
  framer: Framer,
  squared_tolerance: Fraction,
}

// The landmarks that remain at one point, each once, and the numbers of the sites around it.
type Site { pairs: List<Landmark>, around: Surround, standing: Standing = :within }

// What's known of a site's misses until a neighbor comes or goes. Even a site that's `beyond` the
// tolerance has no miss while the frame can't be fitted without it.
type Standing = within | beyond(Suspect) | follows_fit | tied

// The landmarks' sources have to be within the outline, which has to be the framing's.
pub fn Recheck.new(
  framing: Framing,
  outline: Outline,
  landmarks: [Landmark],
  tolerance: Fraction,
) -> Recheck {
  by_source = Set.of(landmarks).keys().group_by(pair => pair.source)
  one_each = by_source.map((_, pairs) => pairs[0])
  inner = in_vertex_order(one_each.filter(pair => not outline.corners.has(pair.source)))
  sheet = Sheet(outline, inner.map(pair => pair.source))

  // A corner keeps this face, which carries it to its partner. The others are about to get theirs.
  count = outline.corners.size
  sites = List.filled_by(sheet.points.size, number => {
    face = Face { a: number % count, b: (number + 1) % count, c: (number + 2) % count }
    pairs = by_source.get(sheet.points[number]) else []
    Site { pairs, around: Surround { neighbors: [], face, tie: [] } }
  })

  every_site = List<Size>.filled_by(sites.size, number => number)
  var recheck = Recheck {
    numbers: Map.of(every_site, number => (sheet.points[number], number)),
    sheet,
    sites,
    framer: Framer(framing, landmarks),
    squared_tolerance: tolerance.mul(tolerance),
  }

  recheck.refresh(every_site, every_site)
  recheck
}

// Drops one of the landmarks that remain.
pub fn Recheck.remove(edit self, pair: Landmark) {
  number = @numbers[pair.source]
  was_vertex = @is_vertex(number)
  @sites[number].pairs.retain(other => other != pair)
  @framer.remove(pair)

  var stale = Set.of([number])
  if was_vertex {
    for other, site in @sites {
      if site.around.neighbors.has(number) { stale.add(other) }
    }
  } else if @is_vertex(number) {
    // That settled a dispute. The new vertex is a neighbor of its own neighbors, and may be one of
    // a disputed source that shares any of them.
    neighbors = Set.of(@sites[number].around.neighbors)
    stale.add_all(neighbors)
    for other, site in @sites {
      if site.pairs.size > 1 and site.around.neighbors.any(n => neighbors.has(n)) {
        stale.add(other)
      }
    }
  }

  // A site's new neighbors are among its old ones, this site, and this site's.
  nearby = Set.of(stale.keys().flat_map(other => @sites[other].around.neighbors) + [number])
  @refresh(stale.keys(), nearby.keys())
}

// Whether the others are checked against this site. Corners are too, but they're on every sheet.
fn Recheck.is_vertex(self, number: Size) -> Bool {
  number >= @sheet.outline.corners.size and @sites[number].pairs.size == 1
}

// Looks at the stale sites again. `nearby` has to include all of their neighbors.
fn Recheck.refresh(edit self, stale: [Size], nearby: [Size]) {
  (patch, numbers) = @patch_of(nearby)
  mesh = triangulate(patch)
  for number in stale {
    if @sites[number].pairs.is_empty() {
      @sites[number].around.neighbors.clear()
      @sites[number].standing = :within
      continue
    }

    if number >= patch.outline.corners.size {
      Surround { neighbors, face, tie } = Surround(mesh, patch, @sheet.points[number])
      @sites[number].around = Surround {
        neighbors: neighbors.map(vertex => numbers[vertex]),
        face: renumbered(face, numbers),
        tie: tie.map(vertex => numbers[vertex]),
      }
    }

    @sites[number].standing = @standing_of(number)
  }
}

// Returns a sheet of the corners and the vertices among these sites, and each point's number.
fn Recheck.patch_of(self, sites: [Size]) -> (Sheet, List<Size>) {
  vertices = sites.filter(number => @is_vertex(number)).sorted()
  patch = Sheet(@sheet.outline, vertices.map(number => @sheet.points[number]))
  (patch, List<Size>.filled_by(patch.outline.corners.size, corner => corner) + vertices)
}

fn renumbered(face: Face, numbers: [Size]) -> Face {
  Face { a: numbers[face.a], b: numbers[face.b], c: numbers[face.c] }
}

fn Recheck.standing_of(self, number: Size) -> Standing {
  Surround { face, tie, .. } = @sites[number].around
  if not tie.is_empty() { return :tied }

  has_corner = min(face.a, min(face.b, face.c)) < @sheet.outline.corners.size
  partners: [Point] = match @framer {
    :given(frame) => frame.target.corners
    :fitting(_) if has_corner => return :follows_fit
    :fitting(_) => []
  }

  suspect = first_listed(@sites[number].pairs, @carry_in(face, number, partners))
  if suspect.is_too_far(@squared_tolerance) { :beyond(suspect) } else { :within }
}

// Returns the landmark that a check lists first, if its miss is longer than the tolerance.
pub fn Recheck.worst(self) -> Suspect? {
  var worst: Suspect? = none, tied = List<Size>()
  for number, site in @sites {
    match site.standing {
      :within => {}
      :beyond(suspect) => if suspect.outranks(worst) { @challenge(edit worst, number) }
      :follows_fit => @challenge(edit worst, number)
      :tied => tied.push(number)
    }
  }

  // Breaking a tie is slow, so these come last, when most of them can be ruled out.
  for number in tied {
    if @may_outrank(number, worst) { @challenge(edit worst, number) }
  }

  worst
}

fn Recheck.challenge(self, edit worst: Suspect?, number: Size) {
  suspect = first_listed(@sites[number].pairs, @expected(number))
  if suspect.is_too_far(@squared_tolerance) and suspect.outranks(worst) { worst = suspect }
}

// A tie of more points than this has too many triangles to be worth trying. It takes a frame with
// several corners on one circle.
const largest_tried_tie = 6

// Whether any way of breaking a site's tie could make it the worst.
fn Recheck.may_outrank(self, number: Size, worst: Suspect?) -> Bool {
  Site { pairs, around, .. } = @sites[number]
  if around.tie.size > largest_tried_tie { return true }
  frame = @framer.frame_without(pairs) else return false
  faces_holding(@sheet, around.tie, @sheet.points[number]).any(face => {
    suspect = first_listed(pairs, @carry_in(face, number, frame.target.corners))
    suspect.is_too_far(@squared_tolerance) and suspect.outranks(worst)
  })
}

// Returns the one of these that a check lists first, or none if there are none.
pub fn Recheck.first_of(self, landmarks: [Landmark]) -> Suspect? {
  var first: Suspect? = none
  for source, pairs in landmarks.group_by(pair => pair.source) {
    suspect = first_listed(pairs, @expected(@numbers[source]))
    if suspect.outranks(first) { first = suspect }
  }

  first
}

// Returns where the landmarks at the other sites would put this one, if anywhere.
fn Recheck.expected(self, number: Size) -> Point? {
  Site { pairs, around, .. } = @sites[number]
  frame = try @framer.frame_without(pairs)
  face = if around.tie.is_empty() { around.face } else { @break_tie(number) }
  @carry_in(face, number, frame.target.corners)
}

// As in a check, a tie that needs a corner goes the way that it would in a warp of the others.
fn Recheck.break_tie(self, number: Size) -> Face {
  others = List<Size>.filled_by(@sites.size, other => other).filter(other => other != number)
  (rest, numbers) = @patch_of(others)
  renumbered(rest.locate(triangulate(rest), @sheet.points[number]), numbers)
}

// `partners` has the corners' targets, and may be empty if the face has no corner.
fn Recheck.carry_in(self, face: Face, number: Size, partners: [Point]) -> Point {
  targets = [face.a, face.b, face.c].map(vertex => {
    partners.get(vertex) else @sites[vertex].pairs[0].target
  })

  to = Triangle { a: targets[0], b: targets[1], c: targets[2] }
  carry(@sheet.points[number], @sheet.triangle(face), to)
}
