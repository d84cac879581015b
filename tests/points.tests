// Building a warp, and mapping points through it.

import rubbersheet { Fraction, Frame, Landmark, Outside, Point, Warp }
import ./fixtures { landmark, pinned_square }
import ./model
import ./scenes { Scene }
import ./spots { Spot }

test "a point moves by its share of a landmark's move" {
  warp = Warp(pinned_square(12), [landmark(6, 6, 7, 4)])
  image = Point(Fraction(19, 3), Fraction(4, 3))
  expect warp.forward(Point.at(6, 2)) == image and warp.backward(image) == Point.at(6, 2)
}

test "a point just outside the frame is reported" {
  warp = Warp(pinned_square(12), [])
  point = Point(Fraction(-1, Int.max_value()), Fraction(5))
  expect warp.forward(point) fails Outside { points: [point] }
  expect warp.backward(point) fails Outside { points: [point] }
}

test "every landmark and corner lands on its partner" (scene: Scene) {
  (warp, landmarks) = scene.build()
  for pair in landmarks + scene.frame().corners() {
    expect warp.forward(pair.source) == pair.target and warp.backward(pair.target) == pair.source
  }
}

test "the triangles cover the frame exactly once on both sides" (scene: Scene) {
  pieces = scene.build().0.pieces()
  corners = scene.frame().corners()
  expect model.is_tiling(pieces.map(piece => piece.source), corners.map(corner => corner.source))
  expect model.is_tiling(pieces.map(piece => piece.target), corners.map(corner => corner.target))
}

type Halves = Int where -1 <= it <= 17

test "points go where the model says, and come back" (scene: Scene, spots: [(Halves, Halves); 4]) {
  warp = scene.build().0
  pieces = warp.pieces()
  for (x, y) in spots {
    source = Point(Fraction(x, 2), Fraction(y, 2))
    target = scene.view.show(source)
    if model.holds(scene.shape.corners(), source) {
      expect model.images(pieces, source) == [warp.forward(source)]
      expect model.images(model.inverse(pieces), target) == [warp.backward(target)]
      expect warp.backward(warp.forward(source)) == source
      expect warp.forward(warp.backward(target)) == target
    } else {
      expect warp.forward(source) fails Outside { points: [source] }
      expect warp.backward(target) fails Outside { points: [target] }
    }
  }
}

test "the order of the landmarks doesn't matter, and nor do repeats" (scene: Scene) {
  (warp, landmarks) = scene.build()
  expect Warp(scene.frame(), landmarks.reversed() + landmarks).pieces() == warp.pieces()
}

test "the sources may be fractions, in a slanted or clockwise frame" (
  scene: Scene,
  p: Spot<8>,
  q: Spot<8>,
) {
  frame = Frame(scene.frame().corners().map(swapped))
  (warp, landmarks) = scenes.build_accepted(frame, scene.landmarks().map(swapped))
  expect landmarks.all(pair => warp.forward(pair.source) == pair.target)

  pieces = warp.pieces()
  expect model.is_tiling(
    pieces.map(piece => piece.source),
    frame.corners().map(pair => pair.source),
  )
  expect model.is_tiling(
    pieces.map(piece => piece.target),
    frame.corners().map(pair => pair.target),
  )
  line = [scene.shape.point(p), scene.shape.point(q)]
  expect warp.forward_line(warp.backward_line(line))
    == model.subdivided(model.inverse(pieces), line)
}

fn swapped(pair: Landmark) -> Landmark { Landmark { source: pair.target, target: pair.source } }
