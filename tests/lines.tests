// Warping a polyline that's within the frame.

import rubbersheet { Fraction, Outside, Point, Warp }
import ./fixtures { points, pyramid }
import ./model
import ./scenes { Scene }
import ./spots { Spot }

test "a line bends where it crosses between triangles" {
  bent = points([(0, 3), (4, 2), (10, 2), (12, 3)])
  expect pyramid().forward_line(points([(0, 3), (12, 3)])) == bent
  expect pyramid().backward_line(bent) == points([(0, 3), (3, 3), (9, 3), (12, 3)])
}

test "a line through a landmark gets one vertex there" {
  expect pyramid().forward_line(points([(0, 6), (12, 6)])) == points([(0, 6), (8, 4), (12, 6)])
  expect pyramid().forward_line(points([(0, 0), (12, 12)])) == points([(0, 0), (8, 4), (12, 12)])
}

test "a line along the frame, or one with no length, gets no more vertices" {
  lap = points([(0, 0), (12, 0), (12, 12), (0, 12), (0, 0)])
  still = each(lap, points([]), points([(0, 5)]), points([(0, 5), (0, 5), (0, 5)]))
  expect pyramid().forward_line(still) == still
}

test "every vertex outside the frame is reported" {
  stray = points([(1, 1), (13, 1), (5, 5), (5, -1)])
  expect pyramid().forward_line(stray) fails Outside { points: points([(13, 1), (5, -1)]) }
  expect pyramid().backward_line(stray) fails Outside { points: points([(13, 1), (5, -1)]) }
}

test "stray vertices are all listed, in order and with their repeats" (
  scene: Scene,
  spots: List<Spot<8>>,
) {
  warp = scene.build().0
  line =
    points([(9, 9), (4, 4), (-1, 4), (9, 9)] + spots.map(spot => (2 * spot.x - 4, 2 * spot.y - 4)))
  strays = line.filter(p => not model.holds(scene.shape.corners(), p))
  expect warp.forward_line(line) fails Outside { points: strays }

  shown_strays = strays.map(p => scene.view.show(p))
  expect warp.backward_line(line.map(p => scene.view.show(p))) fails Outside {
    points: shown_strays,
  }
}

test "a line gets the vertices that the model says" (scene: Scene, spots: [Spot<8>; 4]) {
  warp = scene.build().0
  source = spots.map(spot => scene.shape.point(spot))
  vertices = model.subdivided(warp.pieces(), source)
  expect warp.forward_line(source) == vertices.map(p => warp.forward(p))
  expect warp.backward_line(warp.forward_line(source)) == vertices

  target = source.map(p => scene.view.show(p))
  target_vertices = model.subdivided(model.inverse(warp.pieces()), target)
  expect warp.backward_line(target) == target_vertices.map(p => warp.backward(p))
  expect warp.forward_line(warp.backward_line(target)) == target_vertices
}

test "no bend is missed between two vertices" (scene: Scene, p: Spot<8>, q: Spot<8>) {
  warp = scene.build().0
  image = warp.forward_line([scene.shape.point(p), scene.shape.point(q)])
  for i in 1..image.size {
    (start, end) = (warp.backward(image[i - 1]), warp.backward(image[i]))
    for part in [Fraction(1, 100), Fraction(1, 2), Fraction(99, 100)] {
      expect warp.forward(model.between(start, end, part))
        == model.between(image[i - 1], image[i], part)
    }
  }
}
