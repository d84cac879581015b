// Why carrying a polyline face by face gives its true image. None of it is compiled.

part of polyline

// Two points of a segment that one face carries have a straight stretch between them.
proof fn straight_in_face(
  mesh: Mesh,
  face: Face,
  from: Sheet,
  start: Point,
  end: Point,
  to: Sheet,
  p: Point,
  q: Point,
  next_p: Point,
  next_q: Point,
) {
  require p.is_between(start, end), carries(mesh, face, from, p, to, q)
  require next_p.is_between(start, end), carries(mesh, face, from, next_p, to, next_q)
  claim is_straight(mesh, from, start, end, to, q, next_q)
}

// A line that's traced up to its last segment is traced in full, once that segment is.
proof fn trace_grows(
  mesh: Mesh,
  from: Sheet,
  line: [Point],
  to: Sheet,
  vertices: [Point],
  done: Int,
) {
  require line.size >= 2, 1 <= done < vertices.size
  require is_traced(mesh, from, line[..line.size - 1], to, vertices[..done])
  require is_image(mesh, from, line[line.size - 1], to, vertices[vertices.size - 1])
  require every i in done..vertices.size {
    is_straight(
      mesh,
      from,
      line[line.size - 2],
      line[line.size - 1],
      to,
      vertices[i - 1],
      vertices[i],
    )
  }

  claim is_traced(mesh, from, line, to, vertices)
}
