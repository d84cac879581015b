// Why a line leaves a face where Sheet.exit says that it does. None of it is compiled.

import ./mesh { Face }
import ./point { Point, Weights, area, area_along }
import ./sheet { Sheet }
import ./vector_proofs { sign_of_product }

// If the line from `start` to `end` meets a face, then it crosses the face's exit between its own
// ends, and between that edge's.
pub proof fn crosses_at_exit(
  sheet: Sheet,
  exit: Face,
  start: Point,
  end: Point,
  at: Point,
  meeting: Point,
) {
  require sheet.has_upright(exit), sheet.is_exit(exit, start, end)
  require at.is_between(start, end), sheet.covers(exit, at)
  require meeting.is_mean(start, end, Weights {
    start: -area(sheet.points[exit.a], sheet.points[exit.b], end),
    end: area(sheet.points[exit.a], sheet.points[exit.b], start),
  })

  claim meeting.is_between(start, end)
    and sheet.covers(exit, meeting)
    and sheet.depth(exit, meeting) == 0

  spec sense = sheet.outline.sense
  spec (a, b, c) = (sheet.points[exit.a], sheet.points[exit.b], sheet.points[exit.c])
  spec weights = Weights { start: -sheet.depth(exit, end), end: sheet.depth(exit, start) }
  prove every known: Weights {
    if known.start >= 0 and known.end >= 0 and at.is_mean(start, end, known) {
      weights.end >= 0
        and mean_depth(sense, b, c, start, end, weights) >= 0
        and mean_depth(sense, c, a, start, end, weights) >= 0
    }
  } by {
    side_of_mean(sense, a, b, start, end, known, at)
    side_of_mean(sense, b, c, start, end, known, at)
    side_of_mean(sense, c, a, start, end, known, at)
    leaves_between_corners(sense, a, b, c, start, end, known)
  }

  // Negating both weights leaves the mean where it is.
  prove meeting.is_mean(start, end, weights)

  // That mean is in line with the edge. The search is long without this step and the last.
  prove mean_depth(sense, a, b, start, end, weights) == 0
  side_of_mean(sense, a, b, start, end, weights, meeting)
  side_of_mean(sense, b, c, start, end, weights, meeting)
  side_of_mean(sense, c, a, start, end, weights, meeting)
}

pub spec fn mean_depth(
  sense: Int,
  a: Point,
  b: Point,
  start: Point,
  end: Point,
  weights: Weights,
) -> Int {
  weights.start * area_along(sense, a, b, start) + weights.end * area_along(sense, a, b, end)
}

// A mean's distance from a line is the mean of the distances.
pub proof fn side_of_mean(
  sense: Int,
  a: Point,
  b: Point,
  start: Point,
  end: Point,
  weights: Weights,
  p: Point,
) {
  require weights.start >= 0, weights.end >= 0, p.is_mean(start, end, weights)
  claim area_along(sense, a, b, p).sign() == mean_depth(sense, a, b, start, end, weights).sign()

  scale = weights.start * start.scale.value() + weights.end * end.scale.value()
  depth = weights.start * area(a, b, start) + weights.end * area(a, b, end)
  prove area(a, b, p) * scale == depth * p.scale.value()
  sign_of_product(area(a, b, p), scale)
  sign_of_product(depth, p.scale.value())
}

proof fn leaves_between_corners(
  sense: Int,
  a: Point,
  b: Point,
  c: Point,
  start: Point,
  end: Point,
  known: Weights,
) {
  spec weights = Weights {
    start: -area_along(sense, a, b, end),
    end: area_along(sense, a, b, start),
  }

  require area_along(sense, a, b, c) > 0, area_along(sense, a, b, end) < 0
  require area_along(sense, b, c, end) >= 0 or area_along(sense, start, end, b) >= 0
  require area_along(sense, c, a, end) >= 0 or area_along(sense, start, end, a) <= 0
  require known.start >= 0, known.end >= 0, known.start + known.end > 0
  require mean_depth(sense, a, b, start, end, known) >= 0
  require mean_depth(sense, b, c, start, end, known) >= 0
  require mean_depth(sense, c, a, start, end, known) >= 0

  claim weights.end >= 0
  claim mean_depth(sense, b, c, start, end, weights) >= 0
  claim mean_depth(sense, c, a, start, end, weights) >= 0

  // If `end` is beyond a second edge, the corner between the two is on the right side of the line.
  depth_at_crossing(a, b, c, start, end)
  size = area_along(sense, a, b, c)
  (past_a, past_b) = (area_along(sense, start, end, a), area_along(sense, start, end, b))

  // Where the line leaves, its depth in the second edge says how it passes b.
  prove mean_depth(sense, b, c, start, end, weights) == past_b * size

  // Its depth in the third says how it passes a.
  prove mean_depth(sense, c, a, start, end, weights) == -(past_a * size)

  // The size is positive, so the side on which the line passes a decides that depth's sign.
  sign_of_product(past_a, size)

  // The same goes for b.
  sign_of_product(past_b, size)

  // If it isn't, the line stays on that edge's inner side from the known point on.
  stays_inside(known, weights, area_along(sense, b, c, start), area_along(sense, b, c, end))
  stays_inside(known, weights, area_along(sense, c, a, start), area_along(sense, c, a, end))
}

// Where a line crosses the one through a and b, its depths in the other two edges say how it passes
// b and a. It's plain algebra, but with `sense` in it the search is long, and can run out in a
// program that imports the package.
proof fn depth_at_crossing(a: Point, b: Point, c: Point, start: Point, end: Point) {
  claim area(a, b, start) * area(b, c, end) - area(a, b, end) * area(b, c, start)
    == area(a, b, c) * area(start, end, b)
  claim area(a, b, start) * area(c, a, end) - area(a, b, end) * area(c, a, start)
    == -(area(a, b, c) * area(start, end, a))
}

proof fn stays_inside(known: Weights, later: Weights, at_start: Int, at_end: Int) {
  require known.start >= 0, known.end >= 0, known.start + known.end > 0, later.start > 0
  require known.start * later.end - known.end * later.start >= 0
  require known.start * at_start + known.end * at_end >= 0
  claim later.end >= 0
  claim if at_end >= 0 { later.start * at_start + later.end * at_end >= 0 }
}

pub proof fn ends_are_between(start: Point, end: Point) {
  claim start.is_between(start, end) and end.is_between(start, end)

  prove start.is_mean(start, end, Weights { start: 1, end: 0 })
  prove end.is_mean(start, end, Weights { start: 0, end: 1 })
}
