// How numbered vertices are joined into triangles. The source and the target share one mesh, so it
// holds no positions.

import graph

// A triangle of the mesh, counterclockwise on the source. Where one edge matters, it's a to b.
pub data Face { a: Size, b: Size, c: Size }

// Returns the face three times, once from each edge.
pub fn Face.rotations(self) -> [Face; 3] { [self, @next(), @next().next()] }

// Returns the face from its second and third edges.
pub fn Face.other_sides(self) -> List<Face> { copy @rotations()[1..] }

// Returns the face from its second edge.
pub fn Face.next(self) -> Face { Face { a: @b, b: @c, c: @a } }

// Whether two faces are one triangle, seen from any of its edges.
pub spec fn Face.is_same_as(self, other: Face) -> Bool {
  self == other or self == other.next() or self == other.next().next()
}

pub spec fn Face.starts_lowest(self) -> Bool { @a < @b and @a < @c }

// Returns the face from its lowest vertex, which is how `Mesh.faces` lists it.
pub fn Face.from_lowest(self) -> Face {
  if @a < @b and @a < @c { self } else if @b < @c { @next() } else { @next().next() }
}

pub type Mesh {
  // For each directed edge, the third corner of the face on its left.
  apexes: Map<(Size, Size), Size>,
  // For each vertex, the far end of one edge that starts there.
  spokes: Map<Size, Size>,
}

// Returns a polygon of the vertices 0 to `corner_count - 1`, cut into a fan of triangles.
pub fn Mesh.fan(corner_count: Size) -> Mesh {
  var mesh = Mesh { apexes: Map(), spokes: Map() }
  for c in 2..corner_count { mesh.add(Face { a: 0, b: c - 1, c }) }
  mesh
}

// Returns the face to the left of the edge from a to b, if there is one.
pub fn Mesh.face_on(self, a: Size, b: Size) -> Face? { Face { a, b, c: try @apexes.get((a, b)) } }

// Returns one of the faces that meet at a vertex.
pub fn Mesh.face_at(self, vertex: Size) -> Face {
  claim @has(result)

  neighbor = @spokes.get(vertex) else panic("the vertex has been added")
  @face_on(vertex, neighbor) else panic("a spoke is replaced when its edge is removed")
}

// Returns the face on the other side of this one's first edge, or none if that's on the frame.
pub fn Mesh.across(self, face: Face) -> Face? { @face_on(face.b, face.a) }

// The same as `across`, for the edge by which a line leaves a face.
pub fn Mesh.enter(self, exit: Face) -> Face {
  @across(exit) else panic("a point within the outline isn't beyond its edge")
}

pub fn Mesh.has(self, face: Face) -> Bool { @apexes.get((face.a, face.b)) == face.c }

// Returns the faces that share an edge with this one, each from that edge.
pub fn Mesh.neighbors(self, face: Face) -> List<Face> {
  face.rotations().filter_map(side => @across(side))
}

// Returns the vertices that an edge joins to this one.
pub fn Mesh.joined_to(self, vertex: Size) -> List<Size> {
  // A vertex on the frame has faces only part of the way around, so this goes both ways.
  graph
    .reachable([@face_at(vertex).b], other => {
      [(vertex, other), (other, vertex)].filter_map(edge => @apexes.get(edge))
    })
    .keys()
}

// Returns the faces that can be reached from `starts` by crossing up to `reach` edges, each once
// and from its lowest vertex. A start that's no longer in the mesh is left out.
pub fn Mesh.faces_near(self, starts: [Face], reach: Int) -> List<Face> {
  var found = Set<Face>(), frontier = starts.filter(face => @has(face))
  for _ in 0..=reach {
    fresh = Set.of(frontier.map(face => face.from_lowest())).difference(found)
    found.add_all(fresh)
    frontier = fresh.keys().flat_map(face => @neighbors(face))
  }

  found.keys()
}

// Returns each face once, starting from its lowest vertex.
pub fn Mesh.faces(self) -> List<Face> {
  claim every face: Face { result.has(face) == (@has(face) and face.starts_lowest()) }

  @apexes.filter_map(((a, b), c) => if a < b and a < c { Face { a, b, c } } else { none })
}

// Returns each face three times, once from each edge.
pub fn Mesh.sides(self) -> List<Face> {
  claim every face: Face {
    if @has(face) { result.has(face) }
  }

  @apexes.map(((a, b), c) => Face { a, b, c })
}

// Returns the faces whose first edge has no face on its other side.
pub fn Mesh.outer_sides(self) -> List<Face> {
  claim every side: Face {
    if @has(side) and @across(side) is none { result.has(side) }
  }

  @sides().filter(side => @across(side) is none)
}

pub fn Mesh.check_joints(self, vertex_count: Size) -> Bool {
  claim if result { @is_joined(vertex_count) }

  if not @sides().all(side => side.a != side.b and @has(side.next())) { return false }
  for vertex in 0..vertex_count {
    neighbor = @spokes.get(vertex) else return false
    face = @face_on(vertex, neighbor) else return false
    prove @has(face) and face.a == vertex
  }

  true
}

// Whether every face still has all three of its edges, and every vertex is a corner of one.
pub spec fn Mesh.is_joined(self, vertex_count: Size) -> Bool {
  (every side: Face {
    if @has(side) { side.a != side.b and @has(side.next()) }
  }) and every vertex in 0..vertex_count { @uses_vertex(vertex) }
}

pub spec fn Mesh.uses_vertex(self, vertex: Int) -> Bool {
  any face: Face { @has(face) and face.a == vertex }
}

// Puts a new vertex inside a face, which becomes three.
pub fn Mesh.split_face(edit self, face: Face, vertex: Size) {
  for side in face.rotations() { @add(Face { ..side, c: vertex }) }
}

// Puts a new vertex on a face's first edge. The face on each side of it becomes two.
pub fn Mesh.split_edge(edit self, face: Face, vertex: Size) {
  if @across(face) is some(other) { @halve(other, vertex) }
  @halve(face, vertex)
}

fn Mesh.halve(edit self, face: Face, vertex: Size) {
  _ = @apexes.swap_remove((face.a, face.b))
  @add(Face { ..face, a: vertex })
  @add(Face { ..face, b: vertex })
}

// Two faces that share an edge, and the two that would replace them if it were swapped for the
// other diagonal. In each face, the first edge is the diagonal.
pub data Flip { before: [Face; 2], after: [Face; 2] }

pub fn Flip.reversed(self) -> Flip { Flip { before: @after, after: @before } }

// Returns the flip of a face's first edge, or none if that's on the frame.
pub fn Mesh.flip_of(self, face: Face) -> Flip? {
  other = try @across(face)
  after = [Face { a: other.c, b: face.c, c: face.a }, Face { a: face.c, b: other.c, c: face.b }]
  Flip { before: [face, other], after }
}

pub fn Mesh.apply(edit self, flip: Flip) {
  for face in flip.before { _ = @apexes.swap_remove((face.a, face.b)) }
  for face in flip.after { @add(face) }
}

// Undoes the flips that made these faces. The edges that this mesh still shares with `original` cut
// both into the same patches, and each patch that has one of the faces gets its old faces back.
pub fn Mesh.revert_around(edit self, faces: [Face], original: Mesh) {
  new_sides = @patches(faces, original)
  borders = new_sides.filter_map(side => original.face_on(side.a, side.b))
  old_sides = original.patches(borders, self)
  for side in new_sides { _ = @apexes.swap_remove((side.a, side.b)) }
  for side in old_sides { @add(side) }
}

// Returns the faces that can be reached from `starts` without crossing an edge that `other` has,
// each three times, once from each edge.
fn Mesh.patches(self, starts: [Face], other: Mesh) -> List<Face> {
  graph
    .reachable(starts, side => {
      if other.face_on(side.a, side.b) is not none { return [side.next()] }
      [side.next(), @across(side) else panic("the meshes have the same edges along the frame")]
    })
    .keys()
}

// Takes over the face's three edges from any faces that had them.
fn Mesh.add(edit self, face: Face) {
  for side in face.rotations() {
    @apexes[(side.a, side.b)] = side.c
    @spokes[side.a] = side.b
  }
}

// The same as `sides`, for proofs.
pub spec fn Mesh.all_sides(self) -> List<Face> {
  opaque

  claim every face: Face { result.has(face) == @has(face) }
  claim result.all_distinct(face => face)

  @apexes.entry_list().map(entry => Face { a: entry.key.0, b: entry.key.1, c: entry.value })
}
