// Carries a polyline from one sheet to the other, with a vertex wherever it crosses between faces.

import ./crossing_proofs
import ./image { carries, carry_in, is_image }
import ./mesh { Face, Mesh }
import ./point { Point, intersection }
import ./rim { Rim }
import ./sheet { Sheet }
import ./tiling { is_tiling }

part polyline_proofs

// The line has to be within the outline.
pub fn carry_line(mesh: Mesh, from: Sheet, to: Sheet, line: [Point]) -> List<Point> {
  proved require is_tiling(mesh, from), to.is_unfolded(mesh)
  claim is_traced(mesh, from, line, to, result)

  first = line.first() else return []
  carry_from(mesh, from, to, from.locate(mesh, first), line)
}

// Carries each of the parts of a trimmed line. None may be empty, and all but the first have to
// start on the outline.
pub fn carry_parts(
  mesh: Mesh,
  rim: Rim,
  from: Sheet,
  to: Sheet,
  parts: [List<Point>],
) -> List<List<Point>> {
  proved require is_tiling(mesh, from), to.is_unfolded(mesh)
  claim are_traced(mesh, from, parts, to, result)
  claim if parts is [only] {
    result is [image] and image == carry_line(mesh, from, to, only)
  }

  first = parts.first() else return []
  var images: List<List<Point>> = [carry_line(mesh, from, to, first)]
  for i in 1..parts.size {
    // Locating a part afresh, or walking from the one before, may cross thousands of triangles.
    // This walk takes no step, and spares the claims from relying on the rim.
    start = parts[i][0]
    face = from.walk(mesh, rim.entrance(mesh, from, parts[i]), start, start)
    images.push(carry_from(mesh, from, to, face, parts[i]))
  }

  images
}

// `first` holds the line's first vertex.
fn carry_from(mesh: Mesh, from: Sheet, to: Sheet, first: Face, line: [Point]) -> List<Point> {
  proved require is_tiling(mesh, from), to.is_unfolded(mesh)
  proved require line.first() is some(start) and from.is_in_face(mesh, first, start)
  claim is_traced(mesh, from, line, to, result)

  var face = first
  var vertices: List<Point> = [carry_in(mesh, face, from, to, line[0])]
  for i in 1..line.size {
    // The line has been traced as far as the start of this segment.
    invariant is_traced(mesh, from, line[..i], to, vertices)

    // The face holds that start, so the walk can go on from there.
    invariant vertices.last() is some(last) and carries(mesh, face, from, line[i - 1], to, last)

    spec done = vertices.size
    face = carry_segment(mesh, from, to, face, line[i - 1], line[i], edit vertices)
    proof trace_grows(mesh, from, line[..i + 1], to, vertices, done)
  }

  vertices
}

// Adds the images of a segment's crossings and of its end, and returns a face that holds that end.
// `first` holds its start, whose image is the last of the vertices.
fn carry_segment(
  mesh: Mesh,
  from: Sheet,
  to: Sheet,
  first: Face,
  start: Point,
  end: Point,
  edit vertices: List<Point>,
) -> Face {
  spec done = old vertices.size

  proved require is_tiling(mesh, from), to.is_unfolded(mesh)
  proved require vertices.last() is some(last) and carries(mesh, first, from, start, to, last)

  claim (old vertices).is_prefix_of(vertices) and vertices.size > done
  claim carries(mesh, result, from, end, to, vertices[vertices.size - 1])
  claim every i in done..vertices.size {
    is_straight(mesh, from, start, end, to, vertices[i - 1], vertices[i])
  }

  // `at` is the point of the segment that has been reached.
  spec var at = start
  proof crossing_proofs.ends_are_between(start, end)
  var face = first
  while from.exit(face, start, end) is some(exit) {
    invariant at.is_between(start, end)
      and carries(mesh, face, from, at, to, vertices[vertices.size - 1])

    meeting = intersection(from.points[exit.a], from.points[exit.b], start, end)
    bend = carry_in(mesh, exit, from, to, meeting)
    next = mesh.enter(exit)

    spec previous = vertices[vertices.size - 1]
    proof image.carries_from_any_edge(mesh, face, exit, from, at, to, previous)
    proof crossing_proofs.crosses_at_exit(from, exit, start, end, at, meeting)
    proof from.holds_what_it_covers(exit, meeting)
    proof straight_in_face(mesh, exit, from, start, end, to, at, previous, meeting, bend)
    proof image.carries_across(mesh, exit, next, from, meeting, to, bend)
    spec at = meeting

    // A line crosses several edges at once at a landmark, and may cross one at its own start.
    if bend != vertices[vertices.size - 1] { vertices.push(bend) }
    face = next
  }

  last = carry_in(mesh, face, from, to, end)
  proof straight_in_face(
    mesh,
    face,
    from,
    start,
    end,
    to,
    at,
    vertices[vertices.size - 1],
    end,
    last,
  )
  vertices.push(last)
  face
}

// The claims are written in terms of these definitions, which are never compiled.

// Whether `vertices` is the true image of a polyline. It has the images of the line's own vertices,
// in order, and between each two of them it follows the segment that they're the ends of.
pub spec fn is_traced(
  mesh: Mesh,
  from: Sheet,
  line: [Point],
  to: Sheet,
  vertices: [Point],
) -> Bool {
  decreases line.size

  if line.is_empty() or vertices.is_empty() { return line.is_empty() and vertices.is_empty() }
  end = line[line.size - 1]
  if not is_image(mesh, from, end, to, vertices[vertices.size - 1]) { return false }
  if line.size == 1 { return vertices.size == 1 }
  any done in 1..vertices.size {
    is_traced(mesh, from, line[..line.size - 1], to, vertices[..done])
      and every i in done..vertices.size {
        is_straight(mesh, from, line[line.size - 2], end, to, vertices[i - 1], vertices[i])
      }
  }
}

pub spec fn are_traced(
  mesh: Mesh,
  from: Sheet,
  parts: [List<Point>],
  to: Sheet,
  images: [List<Point>],
) -> Bool {
  images.size == parts.size
    and every i, part in parts { is_traced(mesh, from, part, to, images[i]) }
}

// Whether q and r are the images of two points of a segment that are in one face. That face's
// transform is affine, so the part of the segment between them doesn't bend.
spec fn is_straight(
  mesh: Mesh,
  from: Sheet,
  start: Point,
  end: Point,
  to: Sheet,
  q: Point,
  r: Point,
) -> Bool {
  opaque
  any face: Face {
    carries_to(mesh, face, from, start, end, to, q)
      and carries_to(mesh, face, from, start, end, to, r)
  }
}

spec fn carries_to(
  mesh: Mesh,
  face: Face,
  from: Sheet,
  start: Point,
  end: Point,
  to: Sheet,
  q: Point,
) -> Bool {
  any p: Point {
    p.is_between(start, end) and carries(mesh, face, from, p, to, q)
  }
}
