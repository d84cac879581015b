// The Delaunay triangulation of a sheet's corners and just some of its other vertices. Its answers
// use the whole sheet's numbers.

import ./delaunay { triangulate }
import ./mesh { Face, Mesh }
import ./point { Point }
import ./sheet { Sheet }
import ./surround { Surround }

// `numbers` has the number that each of this sheet's points has in the whole one.
pub type Submesh { sheet: Sheet, mesh: Mesh, numbers: List<Size> }

// The vertices mustn't include a corner. They keep the order that they have in the whole sheet.
pub fn Submesh.new(whole: Sheet, vertices: [Size]) -> Submesh {
  inner = vertices.sorted()
  sheet = Sheet(whole.outline, inner.map(vertex => whole.points[vertex]))
  corners = List<Size>.filled_by(whole.outline.corners.size, corner => corner)
  Submesh { mesh: triangulate(sheet), sheet, numbers: corners + inner }
}

pub fn Submesh.locate(self, p: Point) -> Face { @renumbered(@sheet.locate(@mesh, p)) }

pub fn Submesh.surround(self, p: Point) -> Surround {
  Surround { neighbors, face, tie } = Surround(@mesh, @sheet, p)
  Surround {
    neighbors: neighbors.map(vertex => @numbers[vertex]),
    face: @renumbered(face),
    tie: tie.map(vertex => @numbers[vertex]),
  }
}

fn Submesh.renumbered(self, face: Face) -> Face {
  Face { a: @numbers[face.a], b: @numbers[face.b], c: @numbers[face.c] }
}
