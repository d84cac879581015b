// The faces that touch the frame, in order around it, so that a line which comes in from outside
// can be picked up without a walk.

import ./mesh { Face, Mesh }
import ./point { Point, turn }
import ./sheet { Sheet }

// A vertex on the frame, and the far end of the first edge of each face that meets there. They run
// counterclockwise on the source, so the first is the next vertex on the frame.
type Fan { vertex: Size, spokes: List<Size> }

// For each edge of the frame, the fans from its first corner up to, but not at, its second.
pub type Rim { edges: List<List<Fan>> }

pub fn Rim.new(mesh: Mesh, corner_count: Size) -> Rim {
  next_on_frame = Map.of(mesh.outer_sides(), side => (side.a, side.b))
  edges = List.filled_by(corner_count, corner => {
    var fans = List<Fan>(), vertex = corner
    while fans.is_empty() or vertex >= corner_count {
      fans.push(Fan(mesh, vertex, next_on_frame[vertex]))
      vertex = next_on_frame[vertex]
    }

    fans
  })

  Rim { edges }
}

fn Fan.new(mesh: Mesh, vertex: Size, first: Size) -> Fan {
  var spokes = List<Size>(), spoke = first
  while mesh.face_on(vertex, spoke) is some(face) {
    spokes.push(spoke)
    spoke = face.c
  }

  Fan { vertex, spokes }
}

// Returns the face by which a line comes in. Its first vertex has to be on the outline, and the
// rest within it.
pub fn Rim.entrance(self, mesh: Mesh, sheet: Sheet, line: [Point]) -> Face {
  claim mesh.has(result)

  start = line[0]
  fan = @fan_before(sheet, start)

  // Thousands of faces may meet at a vertex, so it matters which way the line goes from there.
  var turns = 0
  if sheet.points[fan.vertex] == start and line.first_where(p => p != start) is some(next) {
    turns = fan.spokes[1..].partition_point(spoke => {
      turn(start, sheet.points[spoke], next) == sheet.outline.sense
    })
  }

  mesh.face_on(fan.vertex, fan.spokes[turns]) else panic("the rim is this mesh's")
}

// Returns the fan that's at p, or else the last one before it along its edge.
fn Rim.fan_before(self, sheet: Sheet, p: Point) -> read Fan {
  corners = sheet.outline.corners
  for edge, fans in @edges {
    end = corners[(edge + 1) % corners.size]
    if p == end or sheet.outline.side(edge, p) != 0 { continue }
    passed = fans[1..].partition_point(fan => {
      at = sheet.points[fan.vertex]
      at == p or at.precedes(p) == p.precedes(end)
    })

    return fans[passed]
  }

  panic("p is on the outline")
}
