// The best mesh that could be found for some landmarks, and who is to blame if it still folds.

import ./delaunay
import ./frame { Frame, Landmark }
import ./mesh { Face, Mesh }
import ./point { Point }
import ./refusal { Refusal, indexes_of, lists, passes_screen }
import ./sheet { Sheet }
import ./unfold { are_folds, unfold }

pub data Layout { mesh: Mesh, source: Sheet, target: Sheet, folds: List<Face> }

// The landmarks have to have passed `screen`.
pub fn lay_out(frame: Frame, landmarks: [Landmark]) -> Layout {
  claim result.source.outline == frame.source and result.target.outline == frame.target
  claim if passes_screen(frame, landmarks) {
    result.source.is_enclosed() and result.target.is_enclosed()
  }

  claim every landmark: Landmark {
    result.has_vertex(landmark) == (landmarks.has(landmark) or frame.has_corner(landmark))
  }

  claim are_folds(result.folds, result.mesh, result.target)

  vertices = inner_vertices(frame, landmarks)
  source = Sheet(frame.source, vertices.map(landmark => landmark.source))
  target = Sheet(frame.target, vertices.map(landmark => landmark.target))
  prove if passes_screen(frame, landmarks) { source.is_enclosed() and target.is_enclosed() } by {
    prove every pair in vertices {
      frame.source.encloses(pair.source) and frame.target.encloses(pair.target)
    }
  }

  var mesh = delaunay.triangulate(source)
  folds = unfold(edit mesh, source, target)
  Layout { mesh, source, target, folds }
}

// Returns each landmark once, apart from those that are corners of the frame.
fn inner_vertices(frame: Frame, landmarks: [Landmark]) -> List<Landmark> {
  claim every pair: Landmark {
    result.has(pair) == (landmarks.has(pair) and not frame.has_corner(pair))
  }

  in_vertex_order(Set.of(landmarks).difference(Set.of(frame.corners())).keys())
}

// Puts landmarks with different sources in the order that a mesh numbers them, after the corners.
// Where points share a circle, that order decides the triangles. So it mustn't depend on how the
// landmarks were listed, and checking and weeding have to use the same one as a warp.
pub fn in_vertex_order(take landmarks: List<Landmark>) -> List<Landmark> {
  landmarks.sort_with((a, b) => a.source.precedes(b.source))
  landmarks
}

// Names the landmarks at the corners of the folded faces.
pub fn Layout.blame(self, landmarks: [Landmark]) -> Refusal {
  claim result.reason == :fold
  claim lists(result.landmarks, landmarks, landmark => @is_at_fold(landmark.source))

  var corners = Set<Point>()
  for i, face in @folds {
    invariant every p: Point {
      corners.has(p) == any fold in @folds[..i] { @source.has_corner(fold, p) }
    }

    corners.add(@source.points[face.a])
    corners.add(@source.points[face.b])
    corners.add(@source.points[face.c])
  }

  offenders = indexes_of(landmarks.map(landmark => corners.has(landmark.source)))
  Refusal { reason: :fold, landmarks: offenders }
}

// Whether a fold remains, and the refusal lists just the landmarks that are at a corner of one.
pub spec fn Layout.is_blamed_by(self, refusal: Refusal, landmarks: [Landmark]) -> Bool {
  are_folds(@folds, @mesh, @target)
    and not @folds.is_empty()
    and refusal.reason == :fold
    and lists(refusal.landmarks, landmarks, landmark => @is_at_fold(landmark.source))
}

spec fn Layout.is_at_fold(self, p: Point) -> Bool {
  any fold in @folds { @source.has_corner(fold, p) }
}

pub spec fn Layout.has_vertex(self, pair: Landmark) -> Bool {
  any vertex, p in @source.points {
    p == pair.source and @target.points.get(vertex) == pair.target
  }
}
