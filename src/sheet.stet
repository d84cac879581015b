// Where a mesh's vertices lie on one side of a warp, and how a straight line passes through it.

import ./mesh { Face, Mesh }
import ./outline { Outline }
import ./point { Point, area_along, turn }
import ./strips { Strips }
import ./triangle { Triangle }

// `points` has the position of each vertex, starting with the outline's corners.
pub type Sheet { pub readonly outline: Outline, pub readonly points: List<Point>, strips: Strips }

pub fn Sheet.new(take outline: Outline, landmarks: [Point]) -> Sheet {
  claim result.outline == old outline and result.points == result.outline.corners + landmarks

  points = outline.corners + landmarks
  strips = Strips(points, List<Size>.filled_by(points.size, i => i))
  Sheet { outline, points, strips }
}

pub fn Sheet.triangle(self, face: Face) -> Triangle {
  Triangle { a: @points[face.a], b: @points[face.b], c: @points[face.c] }
}

// Whether a face has some area here, and runs the same way around as the outline.
pub fn Sheet.is_upright(self, face: Face) -> Bool {
  claim result == @has_upright(face)

  @triangle(face).sense() == @outline.sense
}

// Whether p is on the inner side of each of the face's edges, or in line with it.
pub fn Sheet.check_covers(self, face: Face, p: Point) -> Bool {
  claim result == @covers(face, p)

  @side(face, p) >= 0 and @side(face.next(), p) >= 0 and @side(face.next().next(), p) >= 0
}

// Returns 1 if p is on the face's side of its first edge, -1 if it's beyond that edge, and 0 if
// it's in line with it.
pub fn Sheet.side(self, face: Face, p: Point) -> Int {
  claim result == @depth(face, p).sign()

  turn(@points[face.a], @points[face.b], p) * @outline.sense
}

// Follows the straight line from `from`, which `start` has to hold, and returns a face that holds
// `to`. Every face has to be upright, and `to` has to be within the outline.
//
// A line that meets a vertex goes around it, and crosses several edges at that one point. It can't
// go all the way around, since it only crosses an edge that `to` is strictly beyond.
pub fn Sheet.walk(self, mesh: Mesh, start: Face, from: Point, to: Point) -> Face {
  claim if @is_unfolded(mesh) and mesh.has(start) { @is_in_face(mesh, result, to) }

  var face = start
  while @exit(face, from, to) is some(exit) {
    invariant if mesh.has(start) { mesh.has(face) }

    face = mesh.enter(exit)
  }

  face
}

// Returns the face from the edge by which the line leaves it, or none if the face holds `to`.
pub fn Sheet.exit(self, face: Face, from: Point, to: Point) -> Face? {
  claim if result is none and @has_upright(face) { @shape(face).holds(to) }
  claim if result is some(side) and @has_upright(face) {
    side.is_same_as(face) and @is_exit(side, from, to)
  }

  proof if @has_vertices(face) { @shape(face).holds_by_edges(to, @outline.sense) }
  match face.rotations().filter(side => @side(side, to) < 0) {
    [] => none
    [only] => only
    // When `to` is beyond two edges, it matters which side of their corner the line passes.
    [one, other] => {
      (before, after) = if one.b == other.a { (one, other) } else { (other, one) }
      if turn(from, to, @points[before.b]) == @outline.sense { before } else { after }
    }
    else => panic("no point is beyond all three edges of an upright face")
  }
}

// Returns a face that holds p, by walking from a vertex.
pub fn Sheet.locate_from(self, mesh: Mesh, vertex: Size, p: Point) -> Face {
  @walk(mesh, mesh.face_at(vertex), @points[vertex], p)
}

// Returns a face that holds p, which has to be within the outline.
pub fn Sheet.locate(self, mesh: Mesh, p: Point) -> Face {
  claim if @is_unfolded(mesh) { @is_in_face(mesh, result, p) }

  @locate_from(mesh, @strips.near(@points, p), p)
}

// The claims are written in terms of these definitions, which are never compiled.

pub spec fn Sheet.is_unfolded(self, mesh: Mesh) -> Bool {
  every face: Face {
    if mesh.has(face) { @has_upright(face) }
  }
}

pub spec fn Sheet.has_upright(self, face: Face) -> Bool {
  @has_vertices(face) and @shape(face).area().sign() == @outline.sense
}

// Whether the face is one of the mesh's, and holds p.
pub spec fn Sheet.is_in_face(self, mesh: Mesh, face: Face, p: Point) -> Bool {
  mesh.has(face) and @has_vertices(face) and @shape(face).holds(p)
}

pub spec fn Sheet.has_vertices(self, face: Face) -> Bool {
  face.a < @points.size and face.b < @points.size and face.c < @points.size
}

pub spec fn Sheet.shape(self, face: Face) -> Triangle {
  Triangle { a: @points[face.a], b: @points[face.b], c: @points[face.c] }
}

pub spec fn Sheet.has_corner(self, face: Face, p: Point) -> Bool {
  @points.get(face.a) == p or @points.get(face.b) == p or @points.get(face.c) == p
}

// Positive on the face's side of its first edge, and 0 in line with that edge.
pub spec fn Sheet.depth(self, face: Face, p: Point) -> Int {
  if face.a >= @points.size or face.b >= @points.size { return 0 }
  area_along(@outline.sense, @points[face.a], @points[face.b], p)
}

pub spec fn Sheet.covers(self, face: Face, p: Point) -> Bool {
  @depth(face, p) >= 0 and @depth(face.next(), p) >= 0 and @depth(face.next().next(), p) >= 0
}

pub proof fn Sheet.upright_from_any_edge(self, face: Face) {
  claim @has_upright(face.next()) == @has_upright(face)
  claim @has_upright(face.next().next()) == @has_upright(face)
}

pub spec fn Sheet.is_enclosed(self) -> Bool {
  every p in @points { @outline.encloses(p) }
}

pub proof fn Sheet.holds_what_it_covers(self, face: Face, p: Point) {
  require @has_upright(face)
  claim @shape(face).holds(p) == @covers(face, p)
}

// Whether `to` is beyond the face's first edge, and the line to it doesn't leave by another first.
pub spec fn Sheet.is_exit(self, face: Face, from: Point, to: Point) -> Bool {
  @has_vertices(face)
    and @depth(face, to) < 0
    and (@depth(face.next(), to) >= 0 or area_along(@outline.sense, from, to, @points[face.b]) >= 0)
    and (@depth(face.next().next(), to) >= 0
      or area_along(@outline.sense, from, to, @points[face.a]) <= 0)
}
