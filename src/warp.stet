// A warp: one mesh, laid out on the source and on the target.
//
// The mesh fills a convex frame, that frame is stretched edge by edge onto another, and every face
// is upright on both sides. Together those make the warp one-to-one.

import ./frame { Frame, Landmark }
import ./image { carry_in, is_image }
import ./layout { Layout, lay_out }
import ./mesh { Face, Mesh }
import ./point { Point }
import ./polyline { are_traced, is_traced }
import ./refusal { Refusal, is_screened_out, passes_screen, screen }
import ./rim { Rim }
import ./sheet { Sheet }
import ./tiling { check_tiling, is_tiling }
import ./trim { Trimmed, any_passes_through, passes_through, trim }

pub type Warp { mesh: Mesh, rim: Rim, source: Sheet, target: Sheet }
  // The triangles tile the frame on both sides, and none is inverted or flat.
  claim is_tiling(@mesh, @source) and is_tiling(@mesh, @target)

// One of a warp's triangles. Its transform is the affine one that takes each corner to its partner.
pub data Piece { source: [Point; 3], target: [Point; 3] }

// The points that couldn't be mapped, in the order that they were given.
pub data Outside { points: List<Point> }

pub Outside is Shown {
  fn text(self) -> Text { "outside the frame: {@points}" }
}

// Builds the warp that takes each landmark's source to its target. It triangulates the sources, and
// flips edges where that cures a fold.
pub fn Warp.new(frame: Frame, landmarks: [Landmark]) -> Warp fails Refusal {
  claim if succeeds {
    result.source.outline == frame.source and result.target.outline == frame.target
  }

  claim if succeeds {
    every landmark: Landmark {
      if landmarks.has(landmark) or frame.has_corner(landmark) {
        result.pairs(landmark.source, landmark.target)
      }
    }
  }

  claim if succeeds { passes_screen(frame, landmarks) }
  claim if fails Refusal(refusal) {
    if passes_screen(frame, landmarks) {
      lay_out(frame, landmarks).is_blamed_by(refusal, landmarks)
    } else {
      is_screened_out(frame, landmarks, refusal)
    }
  }

  screen(frame, landmarks)
  attempt = lay_out(frame, landmarks)
  if not attempt.folds.is_empty() { fail attempt.blame(landmarks) }

  Layout { mesh, source, target, .. } = take attempt
  if not check_tiling(mesh, source) or not check_tiling(mesh, target) {
    panic("the faces don't tile the frame")
  }

  prove every vertex in 0..source.points.size {
    vertex < target.points.size
      and is_image(mesh, source, source.points[vertex], target, target.points[vertex])
  } by {
    image.vertex_is_carried(mesh, source, target, vertex)
  }

  Warp { rim: Rim(mesh, source.outline.corners.size), mesh, source, target }
}

// Whether a triangle takes the one point to the other. proved.stet has what follows from that.
pub spec fn Warp.pairs(self, source: Point, target: Point) -> Bool {
  is_image(@mesh, @source, source, @target, target)
}

// Points that are paired are within the frame, and neither has any other partner.
pub proof fn Warp.is_one_to_one(self, source: Point, target: Point) {
  require @pairs(source, target)
  claim @source.outline.encloses(source) and @target.outline.encloses(target)
  claim every other: Point {
    if @pairs(source, other) { other.coincides(target) }
  }

  claim every other: Point {
    if @pairs(other, target) { other.coincides(source) }
  }

  // The same face carries the target back to the source.
  image.image_is_mutual(@mesh, @source, source, @target, target)

  // The source is in a face, and so within the frame.
  image.starts_inside(@mesh, @source, source, @target, target)

  // So is the target, which is why a point that has been warped can always be warped back.
  image.starts_inside(@mesh, @target, target, @source, source)

  prove every other: Point {
    if @pairs(source, other) { other.coincides(target) }
  } by {
    image.image_is_unique(@mesh, @source, source, @target, other, target)
  }

  prove every other: Point {
    if @pairs(other, target) { other.coincides(source) }
  } by {
    image.image_is_unique(@mesh, @target, target, @source, other, source)
  }
}

// Maps a point of the source to the target.
pub fn Warp.forward(self, point: Point) -> Point fails Outside {
  claim fails == not @source.outline.encloses(point)
  claim if fails Outside(outside) { outside.points == [point] }
  claim if succeeds { @pairs(point, result) }

  map_point(@mesh, @source, @target, point)
}

// Maps a point of the target to the source.
pub fn Warp.backward(self, point: Point) -> Point fails Outside {
  claim fails == not @target.outline.encloses(point)
  claim if fails Outside(outside) { outside.points == [point] }
  claim if succeeds { @pairs(result, point) }

  map_point(@mesh, @target, @source, point)
}

fn map_point(mesh: Mesh, from: Sheet, to: Sheet, point: Point) -> Point fails Outside {
  proved require from.is_unfolded(mesh), to.is_unfolded(mesh)
  claim fails == not from.outline.encloses(point)
  claim if succeeds { is_image(mesh, from, point, to, result) }

  if not from.outline.holds(point) { fail Outside { points: [point] } }
  carry_in(mesh, from.locate(mesh, point), from, to, point)
}

// Maps a polyline of the source to the target, adding a vertex wherever it crosses between
// triangles. For a closed shape, repeat the first vertex at the end.
pub fn Warp.forward_line(self, line: [Point]) -> List<Point> fails Outside {
  claim if succeeds { is_traced(@mesh, @source, line, @target, result) }
  claim fails == line.any(point => not @source.outline.encloses(point))
  claim if fails Outside(outside) {
    outside.points == line.filter(point => not @source.outline.encloses(point))
  }

  map_line(@mesh, @source, @target, line)
}

// Maps a polyline of the target to the source, as `forward_line` does the other way.
pub fn Warp.backward_line(self, line: [Point]) -> List<Point> fails Outside {
  claim if succeeds { is_traced(@mesh, @target, line, @source, result) }
  claim fails == line.any(point => not @target.outline.encloses(point))
  claim if fails Outside(outside) {
    outside.points == line.filter(point => not @target.outline.encloses(point))
  }

  map_line(@mesh, @target, @source, line)
}

fn map_line(mesh: Mesh, from: Sheet, to: Sheet, line: [Point]) -> List<Point> fails Outside {
  proved require is_tiling(mesh, from), to.is_unfolded(mesh)
  claim if succeeds { is_traced(mesh, from, line, to, result) }
  claim fails == line.any(point => not from.outline.encloses(point))
  claim if fails Outside(outside) {
    outside.points == line.filter(point => not from.outline.encloses(point))
  }

  // The frame is convex, so a line whose vertices are within it never leaves it.
  outside = line.filter(point => not from.outline.holds(point))
  if not outside.is_empty() { fail Outside { points: outside } }

  polyline.carry_line(mesh, from, to, line)
}

// Maps the parts of a polyline that are within the frame on the source, as `forward_line` would,
// and lists the vertices that it left off. It cuts the line exactly where it meets the frame's
// edge.
pub fn Warp.forward_trimmed(self, line: [Point]) -> Trimmed {
  claim is_trimmed(@mesh, @source, line, @target, result)

  map_trimmed(@mesh, @rim, @source, @target, line)
}

// Maps the parts of a polyline that are within the frame on the target, as `forward_trimmed` does
// the other way.
pub fn Warp.backward_trimmed(self, line: [Point]) -> Trimmed {
  claim is_trimmed(@mesh, @target, line, @source, result)

  map_trimmed(@mesh, @rim, @target, @source, line)
}

fn map_trimmed(mesh: Mesh, rim: Rim, from: Sheet, to: Sheet, line: [Point]) -> Trimmed {
  proved require is_tiling(mesh, from), to.is_unfolded(mesh)
  claim is_trimmed(mesh, from, line, to, result)

  Trimmed { parts, left_off } = trim(from.outline, line)
  Trimmed { parts: polyline.carry_parts(mesh, rim, from, to, parts), left_off }
}

// Whether the result lists the vertices that are outside, and has the true images of some parts
// that pass through all of the line that's within the frame, and through nothing else.
spec fn is_trimmed(mesh: Mesh, from: Sheet, line: [Point], to: Sheet, trimmed: Trimmed) -> Bool {
  trimmed.left_off == line.filter(point => not from.outline.encloses(point))
    and any parts: List<List<Point>> {
      are_traced(mesh, from, parts, to, trimmed.parts)
        and (every part in parts { not part.is_empty() })
        and every p: Point {
          any_passes_through(parts, p) == (passes_through(line, p) and from.outline.encloses(p))
        }
    }
}

// Returns the triangles, each counterclockwise on the source.
pub fn Warp.pieces(self) -> List<Piece> {
  @mesh.faces()
    .map(face => Piece { source: corners(@source, face), target: corners(@target, face) })
}

fn corners(sheet: Sheet, face: Face) -> [Point; 3] {
  [sheet.points[face.a], sheet.points[face.b], sheet.points[face.c]]
}
