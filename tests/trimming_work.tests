// Trimming has to be about as much work as warping, wherever a line's parts are. As in
// building_work.tests, the bytes that are allocated measure the work.

import random
import rubbersheet { Point, Warp }
import sim
import ./fixtures { landmark, pinned_square, staying }

const side = 1_000_000

// The road makes thin triangles, among which it's slow to find a point from scratch.
test "trimming a line that weaves over an edge is about as much work as warping one" {
  road = List.filled_by(400, i => landmark(2_000 * (i + 1), side / 3, 2_000 * (i + 1), side / 2))
  warp = Warp(pinned_square(side), road)
  inside = List.filled_by(1_000, i => Point.at(1_000 * i, if i % 2 == 0 { 3 } else { 7 }))
  weaving = List.filled_by(1_000, i => Point.at(1_000 * i, if i % 2 == 0 { 3 } else { -7 }))
  warping = sim.bytes_allocated(() => { _ = warp.forward_line(inside) })
  expect sim.bytes_allocated(() => { _ = warp.forward_trimmed(weaving) }) < 3 * warping
}

// Each of these makes long rows or fans of triangles between the frame's edges.
type Clutter = on_edges | road | everywhere

fn Clutter.sources(self, count: Size) -> List<Point> {
  var rng = random.new(3)
  List.filled_by(count, i => {
    along = side / (count + 1) * (i + 1)
    match self {
      :on_edges => around(i % 4, along, 0)
      :road => Point.at(along, side / 3)
      :everywhere => Point.at(along, rng.between(1, side - 1))
    }
  })
}

// Returns a point that's some way along one of the square's edges, and some way in from it.
fn around(edge: Int, along: Int, inward: Int) -> Point {
  match edge {
    0 => Point.at(along, inward)
    1 => Point.at(side - inward, along)
    2 => Point.at(side - along, side - inward)
    else => Point.at(inward, side - along)
  }
}

// Returns a line that goes around the sheet, and dips just inside it at random places. A third of
// those are corners, where many triangles may meet.
fn dipping(seed: Int) -> List<Point> {
  var rng = random.new(seed), line = List<Point>(), edge = 0
  for _ in 0..100 {
    line.push(around(edge, -side, -side))
    if rng.below(3) == 0 {
      (along, inward) = (rng.between(1, 9), rng.between(1, 9))
      line.extend([around(edge, -along, -inward), around(edge, along, inward)])
      line.push(around(edge, -along, -inward))
    } else {
      along = rng.between(side / 10, side - side / 10)
      line.extend([around(edge, along, -1), around(edge, along, 1), around(edge, along, -1)])
    }

    line.push(around(edge, -side, -side))
    edge = (edge + rng.between(-1, 1)).floor_mod(4)
  }

  line
}

test "the work of trimming doesn't depend on the triangles between a line's parts" {
  (clutter, line, is_forward) = (each(Clutter.all), dipping(each(0..3)), each(true, false))
  works = [10, 1_000].map(count => {
    warp = Warp(pinned_square(side), staying(clutter.sources(count)))
    sim.bytes_allocated(() => {
      _ = if is_forward { warp.forward_trimmed(line) } else { warp.backward_trimmed(line) }
    })
  })

  expect works[1] < 2 * works[0]
}
