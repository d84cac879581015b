// Trimming a polyline that runs off the sheet.

import random
import rubbersheet { Fraction, Frame, Outside, Point, Trimmed, Warp }
import ./fixtures { landmark, pinned_square, points, pyramid }
import ./model
import ./scenes { Scene, Shape }
import ./spots { Spot }

fn trimmed(parts: [List<(Int, Int)>], left_off: [(Int, Int)]) -> Trimmed {
  Trimmed { parts: parts.map(part => points(part)), left_off: points(left_off) }
}

test "a line is cut where it enters, though the ordinary call still fails" {
  line = points([(-6, 3), (6, 3)])
  expect pyramid().forward_trimmed(line) == trimmed([[(0, 3), (4, 2), (7, 2)]], [(-6, 3)])
  expect pyramid().forward_line(line) fails Outside { points: points([(-6, 3)]) }
}

test "a segment that crosses the sheet counts, and keeps its direction" {
  across: List<(Int, Int)> = [(0, 3), (4, 2), (10, 2), (12, 3)]
  expect pyramid().forward_trimmed(points([(-6, 3), (18, 3)]))
    == trimmed([across], [(-6, 3), (18, 3)])
  expect pyramid().forward_trimmed(points([(18, 3), (-6, 3)]))
    == trimmed([across.reversed()], [(18, 3), (-6, 3)])
  expect pyramid().forward_trimmed(points([(0, 3), (12, 3)])) == trimmed([across], [])
}

test "a cut is exact" {
  expect pyramid().forward_trimmed(points([(6, 6), (13, 8), (20, 20)])) == Trimmed {
    parts: [[Point.at(8, 4), Point(Fraction(12), Fraction(54, 7))]],
    left_off: points([(13, 8), (20, 20)]),
  }
}

test "a cut on a corner is one vertex" {
  expect pyramid().forward_trimmed(points([(-3, -3), (15, 15)]))
    == trimmed([[(0, 0), (8, 4), (12, 12)]], [(-3, -3), (15, 15)])
  expect pyramid().forward_trimmed(points([(-1, 1), (1, -1)]))
    == trimmed([[(0, 0)]], [(-1, 1), (1, -1)])
}

test "a cut adds no vertex where the line has one" {
  expect pyramid().forward_trimmed(points([(6, 6), (6, 6), (12, 6), (15, 6)]))
    == trimmed([[(8, 4), (8, 4), (12, 6)]], [(15, 6)])
  expect pyramid().forward_trimmed(points([(15, 6), (12, 6), (15, 9)]))
    == trimmed([[(12, 6)]], [(15, 6), (15, 9)])
}

test "a line that misses the sheet gives nothing" {
  line = each(points([(13, 0), (13, 12)]), points([(13, 5)]), points([]))
  expect pyramid().forward_trimmed(line) == Trimmed { parts: [], left_off: line }
}

test "a stretch along an edge is kept, with one vertex at a landmark" {
  warp = Warp(pinned_square(12), [landmark(6, 6, 8, 4), landmark(6, 0, 4, 0)])
  expect warp.forward_trimmed(points([(-4, 0), (20, 0)]))
    == trimmed([[(0, 0), (4, 0), (12, 0)]], [(-4, 0), (20, 0)])
  expect warp.forward_trimmed(points([(6, -3), (6, 6)])) == trimmed([[(4, 0), (8, 4)]], [(6, -3)])
}

test "each direction trims to the frame on its own side" {
  frame = Frame([
    landmark(0, 0, 100, 50),
    landmark(12, 0, 124, 56),
    landmark(12, 12, 130, 32),
    landmark(0, 12, 106, 26),
  ])

  warp = Warp(frame, [landmark(6, 6, 117, 40)])
  expect warp.backward_trimmed(points([(117, 40), (129, 40)]))
    == trimmed([[(6, 6), (12, 8)]], [(129, 40)])
  expect warp.forward_trimmed(points([(6, 6), (6, -6)]))
    == trimmed([[(117, 40), (112, 53)]], [(6, -6)])

  bends = [Point(Fraction(18, 5), Fraction(18, 5)), Point(Fraction(15, 2), Fraction(9, 2))]
  expect warp.backward_trimmed(points([(90, 44), (140, 44)])) == Trimmed {
    parts: [[Point.at(0, 3), bends[0], bends[1], Point.at(12, 6)]],
    left_off: points([(90, 44), (140, 44)]),
  }
}

test "a line that leaves and comes back keeps both parts, with nothing drawn between them" {
  expect pyramid().forward_trimmed(points([(6, 6), (18, 6), (6, 18), (6, 6)]))
    == trimmed([[(8, 4), (12, 6)], [(12, 12)], [(6, 12), (8, 4)]], [(18, 6), (6, 18)])
  expect pyramid().forward_trimmed(points([(6, 6), (15, 6), (6, 6)]))
    == trimmed([[(8, 4), (12, 6)], [(12, 6), (8, 4)]], [(15, 6)])
}

test "a line comes back by a corner of a mirrored target" {
  frame = Frame([
    landmark(0, 0, 0, 12),
    landmark(12, 0, 12, 12),
    landmark(12, 12, 12, 0),
    landmark(0, 12, 0, 0),
  ])

  line = points([(-4, 8), (8, 8), (8, 20), (20, 12), (12, 12), (4, 4)])
  expect Warp(frame, [landmark(6, 6, 8, 8)]).backward_trimmed(line)
    == trimmed([[(0, 4), (6, 6), (8, 0)], [(12, 0), (6, 6), (3, 9)]], [(-4, 8), (8, 20), (20, 12)])
}

// Returns a line that wanders on and off a scene's frame. Most of its vertices are on a coarse
// grid, so that it often repeats one, runs along an edge or passes through a corner.
fn wandering(seed: Int) -> List<Point> {
  var rng = random.new(seed)
  List.filled_by(rng.between(1, 8), _ => {
    if rng.below(4) > 0 {
      return Point.at(2 * rng.between(-1, 5), 2 * rng.between(-1, 5))
    }

    Point(Fraction(rng.between(-12, 36), 3), Fraction(rng.between(-28, 84), 7))
  })
}

test "a line is trimmed as the model says, in both directions" (scene: Scene, seed: Int) {
  (warp, source) = (scene.build().0, wandering(seed))
  expect warp.forward_trimmed(source) == model.trimmed(warp.pieces(), source)

  target = source.map(p => scene.view.show(p))
  expect warp.backward_trimmed(target) == model.trimmed(model.inverse(warp.pieces()), target)
}

test "so is every segment on a grid around each shape of frame" {
  corners = each(Shape.all).corners()
  warp = Warp(Frame.pinned(corners), [landmark(4, 4, 5, 3), landmark(4, 0, 5, 0)])
  grid = List.filled_by(49, i => Point.at(i % 7 * 2 - 2, i / 7 * 2 - 2))
  start = grid[each(0..49)]
  for end in grid {
    expect warp.forward_trimmed([start, end]) == model.trimmed(warp.pieces(), [start, end])
  }
}

test "a line that's wholly inside gives just what the ordinary call does" (
  scene: Scene,
  first: Spot<8>,
  rest: List<Spot<8>>,
) {
  warp = scene.build().0
  source = ([first] + rest).map(spot => scene.shape.point(spot))
  expect warp.forward_trimmed(source)
    == Trimmed { parts: [warp.forward_line(source)], left_off: [] }

  target = source.map(p => scene.view.show(p))
  expect warp.backward_trimmed(target)
    == Trimmed { parts: [warp.backward_line(target)], left_off: [] }
}

// Returns points all along a line, including its vertices.
fn samples(line: [Point]) -> List<Point> {
  List.filled_by(7 * line.size, n => {
    model.between(line[max(n / 7 - 1, 0)], line[n / 7], Fraction(n % 7, 6))
  })
}

test "nothing on the sheet is lost, and nothing is drawn that isn't on the line" (
  scene: Scene,
  seed: Int,
) {
  (warp, line) = (scene.build().0, wandering(seed))
  parts = warp.forward_trimmed(line).parts
  for p in samples(line).filter(p => model.holds(scene.shape.corners(), p)) {
    expect parts.any(part => model.passes_through(part, warp.forward(p)))
  }

  for q in parts.flat_map(part => samples(part)) {
    expect model.passes_through(line, warp.backward(q))
  }
}
