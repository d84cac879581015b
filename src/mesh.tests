fn Mesh.listed(self) -> List<(Size, Size, Size)> {
  expect @apexes.size == 3 * @faces().size
  expect @spokes.all((vertex, _) => @face_at(vertex).a == vertex)
  @faces().map(face => (face.a, face.b, face.c)).sorted()
}

expect Mesh.fan(5).listed() == [(0, 1, 2), (0, 2, 3), (0, 3, 4)]

test "a vertex inside a face makes three" {
  var mesh = Mesh.fan(3)
  mesh.split_face(Face { a: 0, b: 1, c: 2 }, 3)
  expect mesh.listed() == [(0, 1, 3), (0, 3, 2), (1, 2, 3)]
}

test "a vertex on an inner edge splits both of its faces" {
  var mesh = Mesh.fan(4)
  mesh.split_edge(Face { a: 0, b: 2, c: 3 }, 4)
  expect mesh.listed() == [(0, 1, 4), (0, 4, 3), (1, 2, 4), (2, 3, 4)]
}

test "a vertex on the frame splits one face" {
  var mesh = Mesh.fan(4)
  mesh.split_edge(Face { a: 0, b: 1, c: 2 }, 4)
  expect mesh.listed() == [(0, 2, 3), (0, 4, 2), (1, 2, 4)]
}

test "a flip swaps the diagonal, and can be undone" {
  var mesh = Mesh.fan(4)
  expect mesh.flip_of(Face { a: 0, b: 1, c: 2 }) is none
  flip = mesh.flip_of(Face { a: 0, b: 2, c: 3 }) else panic("it's an inner edge")
  mesh.apply(flip)
  expect mesh.listed() == [(0, 1, 3), (1, 2, 3)]
  mesh.apply(flip.reversed())
  expect mesh.listed() == Mesh.fan(4).listed()
}

test "a vertex's neighbors are found, whether it's inside or on the frame" {
  var mesh = Mesh.fan(5)
  mesh.split_face(Face { a: 0, b: 2, c: 3 }, 5)
  expect mesh.joined_to(5).sorted() == [0, 2, 3]
  expect mesh.joined_to(2).sorted() == [0, 1, 3, 5]
  expect mesh.joined_to(0).sorted() == [1, 2, 3, 4, 5]
}

test "the faces near one are those within so many edges of it" {
  mesh = Mesh.fan(9)
  reach = each(0..5)
  starts = [Face { a: 4, b: 5, c: 0 }, Face { a: 1, b: 2, c: 3 }]
  expect mesh.faces_near(starts, reach).sorted_by(face => face.b)
    == mesh.faces().filter(face => (face.b - 4).abs() <= reach).sorted_by(face => face.b)
}

test "the flips around one face are undone, and those elsewhere are kept" {
  original = Mesh.fan(8)
  var mesh = copy original
  for b in [2, 3, 6] { mesh.flip_spoke(b) }
  mesh.revert_around([each(Face { a: 1, b: 2, c: 3 }, Face { a: 0, b: 1, c: 4 })], original)

  var expected = copy original
  expected.flip_spoke(6)
  expect mesh.listed() == expected.listed()
}

fn Mesh.flip_spoke(edit self, b: Size) {
  face = @face_on(0, b) else panic("it's a spoke of the fan")
  @apply(@flip_of(face) else panic("it's an inner edge"))
}
