// A warp: one mesh, laid out on the source and on the target.
//
// The mesh fills a convex frame, its rim is stretched edge by edge onto another, and every face is
// upright on both sides. Together those make the warp one-to-one.

import ./frame { Frame, Landmark }
import ./image { is_image }
import ./layout { Layout, lay_out }
import ./mesh { Face, Mesh }
import ./point { Point, intersection }
import ./refusal { Refusal, is_screened_out, passes_screen, screen }
import ./sheet { Sheet }
import ./tiling { check_tiling, is_tiling }
import ./triangle { carry }

pub type Warp { mesh: Mesh, source: Sheet, target: Sheet }
  // The triangles tile the frame on both sides, and none is inverted or flat.
  claim is_tiling(@mesh, @source) and is_tiling(@mesh, @target)

// One of a warp's triangles. Its transform is the affine one that takes each corner to its partner.
pub data Piece { source: [Point; 3], target: [Point; 3] }

// The points that couldn't be mapped, in the order that they were given.
pub data Outside { points: List<Point> }

pub Outside is Shown {
  fn text(self) -> Text { "outside the frame: {@points}" }
}

// Builds the warp that takes each landmark's source to its target. It triangulates the sources, and
// flips edges where that cures a fold.
pub fn Warp.new(frame: Frame, landmarks: [Landmark]) -> Warp fails Refusal {
  claim if succeeds {
    result.source.outline == frame.source and result.target.outline == frame.target
  }

  claim if succeeds { passes_screen(frame, landmarks) }
  claim if fails Refusal(refusal) {
    if passes_screen(frame, landmarks) {
      lay_out(frame, landmarks).is_blamed_by(refusal, landmarks)
    } else {
      is_screened_out(frame, landmarks, refusal)
    }
  }

  screen(frame, landmarks)
  attempt = lay_out(frame, landmarks)
  if not attempt.folds.is_empty() { fail attempt.blame(landmarks) }

  Layout { mesh, source, target, .. } = take attempt
  if not check_tiling(mesh, source) or not check_tiling(mesh, target) {
    panic("the faces don't tile the frame")
  }

  Warp { mesh, source, target }
}

// Maps a point of the source to the target.
pub fn Warp.forward(self, point: Point) -> Point fails Outside {
  claim fails == not @source.outline.holds(point)
  claim if fails Outside(outside) { outside.points == [point] }
  claim if succeeds { is_image(@mesh, @source, point, @target, result) }

  map_point(@mesh, @source, @target, point)
}

// Maps a point of the target to the source.
pub fn Warp.backward(self, point: Point) -> Point fails Outside {
  claim fails == not @target.outline.holds(point)
  claim if fails Outside(outside) { outside.points == [point] }
  claim if succeeds { is_image(@mesh, @target, point, @source, result) }

  map_point(@mesh, @target, @source, point)
}

fn map_point(mesh: Mesh, from: Sheet, to: Sheet, point: Point) -> Point fails Outside {
  proved require from.is_unfolded(mesh), to.is_unfolded(mesh)
  claim fails == not from.outline.holds(point)
  claim if succeeds { is_image(mesh, from, point, to, result) }

  if not from.outline.holds(point) { fail Outside { points: [point] } }
  face = from.locate(mesh, point)
  image = carry_in(face, from, to, point)
  proof triangle.inside_stays_inside(from.shape(face), point, to.shape(face), image)
  image
}

fn carry_in(face: Face, from: Sheet, to: Sheet, point: Point) -> Point {
  carry(point, from.triangle(face), to.triangle(face))
}

// Maps a polyline of the source to the target, adding a vertex wherever it crosses between
// triangles. For a closed shape, repeat the first vertex at the end.
pub fn Warp.forward_line(self, line: [Point]) -> List<Point> fails Outside {
  claim fails == line.any(point => not @source.outline.holds(point))
  claim if fails Outside(outside) {
    outside.points == line.filter(point => not @source.outline.holds(point))
  }

  map_line(@mesh, @source, @target, line)
}

// Maps a polyline of the target to the source, as `forward_line` does the other way.
pub fn Warp.backward_line(self, line: [Point]) -> List<Point> fails Outside {
  claim fails == line.any(point => not @target.outline.holds(point))
  claim if fails Outside(outside) {
    outside.points == line.filter(point => not @target.outline.holds(point))
  }

  map_line(@mesh, @target, @source, line)
}

fn map_line(mesh: Mesh, from: Sheet, to: Sheet, line: [Point]) -> List<Point> fails Outside {
  claim fails == line.any(point => not from.outline.holds(point))
  claim if fails Outside(outside) {
    outside.points == line.filter(point => not from.outline.holds(point))
  }

  // The frame is convex, so a line whose vertices are within it never leaves it.
  outside = line.filter(point => not from.outline.holds(point))
  if not outside.is_empty() { fail Outside { points: outside } }

  first = line.first() else return []
  var face = from.locate(mesh, first)
  var image: List<Point> = [carry_in(face, from, to, first)]
  for i in 1..line.size {
    (start, end) = (line[i - 1], line[i])
    face = from.walk(mesh, face, start, end, exit => {
      crossing = intersection(from.points[exit.a], from.points[exit.b], start, end)
      bend = carry_in(exit, from, to, crossing)

      // A line crosses several edges at once at a landmark, and may cross one at its own start.
      if bend != image[image.size - 1] { image.push(bend) }
    })

    image.push(carry_in(face, from, to, end))
  }

  image
}

// Returns the triangles, each counterclockwise on the source.
pub fn Warp.pieces(self) -> List<Piece> {
  @mesh.faces()
    .map(face => Piece { source: corners(@source, face), target: corners(@target, face) })
}

fn corners(sheet: Sheet, face: Face) -> [Point; 3] {
  [sheet.points[face.a], sheet.points[face.b], sheet.points[face.c]]
}
