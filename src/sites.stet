// Keeps track of the triangle around each landmark's source as landmarks are dropped, by looking
// again only around each one that goes.
//
// A site is a corner of the frame or a landmark's source. It keeps its number, even once all of its
// landmarks have gone.

import ./frame { Frame, Landmark }
import ./layout { in_vertex_order }
import ./mesh { Face }
import ./outline { Outline }
import ./point { Point }
import ./sheet { Sheet }
import ./submesh { Submesh }
import ./surround { Surround, faces_holding }
import ./triangle { Triangle, carry }

// A site's number is its place in `sheet.points` and in `sites`, so the corners come first.
pub type Sites { sheet: Sheet, sites: List<Site>, numbers: Map<Point, Size> }

type Site {
  // The landmarks that remain here, each once.
  pairs: List<Landmark>,
  // This is none for a corner, which just goes to its partner, and once no landmark remains.
  around: Surround? = none,
}

// The landmarks' sources have to be within the outline.
pub fn Sites.new(outline: Outline, landmarks: [Landmark]) -> Sites {
  by_source = Set.of(landmarks).keys().group_by(pair => pair.source)
  one_each = by_source.map((_, pairs) => pairs[0])
  inner = in_vertex_order(one_each.filter(pair => not outline.corners.has(pair.source)))
  sheet = Sheet(outline, inner.map(pair => pair.source))

  every_site = List<Size>.filled_by(sheet.points.size, number => number)
  var sites = Sites {
    sites: sheet.points.map(p => Site { pairs: by_source.get(p) else [] }),
    numbers: Map.of(every_site, number => (sheet.points[number], number)),
    sheet,
  }

  sites.refresh(every_site, every_site)
  sites
}

pub fn Sites.count(self) -> Size { @sites.size }

pub fn Sites.number_of(self, source: Point) -> Size { @numbers[source] }

pub fn Sites.pairs_at(self, number: Size) -> [Landmark] { @sites[number].pairs }

fn Sites.is_corner(self, number: Size) -> Bool { number < @sheet.outline.corners.size }

// Whether the others are checked against this site's landmark. They aren't while it has a rival.
fn Sites.is_vertex(self, number: Size) -> Bool {
  not @is_corner(number) and @sites[number].pairs.size == 1
}

fn Site.neighbors(self) -> [Size] {
  if @around is some(around) { around.neighbors } else { [] }
}

// Drops one of the landmarks that remain. Returns its site, and each whose triangle may have
// changed.
pub fn Sites.remove(edit self, pair: Landmark) -> List<Size> {
  number = @numbers[pair.source]
  was_vertex = @is_vertex(number)
  @sites[number].pairs.retain(other => other != pair)

  var stale = Set.of([number])
  if was_vertex {
    for other, site in @sites {
      if site.neighbors().has(number) { stale.add(other) }
    }
  } else if @is_vertex(number) {
    // That settled a dispute. The new vertex is a neighbor of its own neighbors, and may be one of
    // a disputed source that shares any of them.
    neighbors = Set.of(@sites[number].neighbors())
    stale.add_all(neighbors)
    for other, site in @sites {
      if site.pairs.size > 1 and site.neighbors().any(n => neighbors.has(n)) { stale.add(other) }
    }
  }

  // A site's new neighbors are among its old ones, this site, and this site's.
  nearby = Set.of(stale.keys().flat_map(other => copy @sites[other].neighbors()) + [number])
  @refresh(stale.keys(), nearby.keys())
  stale.keys()
}

// Looks at the stale sites again. `nearby` has to include all of their neighbors.
fn Sites.refresh(edit self, stale: [Size], nearby: [Size]) {
  submesh = Submesh(@sheet, nearby.filter(number => @is_vertex(number)))
  for number in stale {
    @sites[number].around = if @is_corner(number) or @sites[number].pairs.is_empty() {
      none
    } else {
      submesh.surround(@sheet.points[number])
    }
  }
}

// The rest say where the other sites would put one that still has a landmark. Any frame that's
// given has to have the sites' outline as its source.

// Whether the circle of the site's triangle has four or more points, but only with the corners. Its
// neighbors then can't say which triangle of those is the one, so `expected` is slow.
pub fn Sites.is_tied(self, number: Size) -> Bool {
  @sites[number].around is some(around) and not around.tie.is_empty()
}

pub fn Sites.expected(self, number: Size, frame: Frame) -> Point {
  around = @sites[number].around else return frame.target.corners[number]
  face = if around.tie.is_empty() { around.face } else { @break_tie(number) }
  @expected_by(face, number, vertex => @target_in(frame, vertex))
}

// The same as `expected`, for a site that isn't tied. Returns none if it depends on the frame.
pub fn Sites.expected_in_any_frame(self, number: Size) -> Point? {
  face = (try @sites[number].around).face
  if face.rotations().any(side => @is_corner(side.a)) { return none }
  @expected_by(face, number, vertex => @target_of(vertex))
}

// A tie of more points than this has too many triangles to be worth trying. It takes a frame with
// several corners on one circle.
const largest_tried_tie = 6

// Whether `expected` might pass the test, for a site that's tied. This doesn't break the tie.
pub fn Sites.may_expect(self, number: Size, frame: Frame, passes: fn(Point) -> Bool) -> Bool {
  around = @sites[number].around else panic("a corner isn't tied")
  if around.tie.size > largest_tried_tie { return true }
  faces_holding(@sheet, around.tie, @sheet.points[number])
    .any(face => passes(@expected_by(face, number, vertex => @target_in(frame, vertex))))
}

// As in a check, a tie that needs a corner goes the way that it would in a warp of the others.
fn Sites.break_tie(self, number: Size) -> Face {
  every_site = List<Size>.filled_by(@sites.size, other => other)
  others = every_site.filter(other => other != number and @is_vertex(other))
  Submesh(@sheet, others).locate(@sheet.points[number])
}

fn Sites.expected_by(self, face: Face, number: Size, target: fn(Size) -> Point) -> Point {
  (a, b, c) = (target(face.a), target(face.b), target(face.c))
  carry(@sheet.points[number], @sheet.triangle(face), Triangle { a, b, c })
}

fn Sites.target_in(self, frame: Frame, vertex: Size) -> Point {
  if @is_corner(vertex) { frame.target.corners[vertex] } else { @target_of(vertex) }
}

fn Sites.target_of(self, vertex: Size) -> Point { @sites[vertex].pairs[0].target }
