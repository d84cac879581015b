// Why cutting a segment at each edge in turn keeps just what's within the outline. None of it is
// compiled.

part of trim

// Whether p is a vertex of the line, or on one of its segments.
pub spec fn passes_through(line: [Point], p: Point) -> Bool {
  any i in 0..line.size { is_on(p, line[max(i - 1, 0)], line[i]) }
}

pub spec fn any_passes_through(parts: [List<Point>], p: Point) -> Bool {
  any i in 0..parts.size { passes_through(parts[i], p) }
}

spec fn is_on(p: Point, start: Point, end: Point) -> Bool {
  opaque
  p.is_between(start, end)
}

spec fn is_at(p: Point, start: Point, end: Point, weights: Weights) -> Bool {
  weights.start >= 0 and weights.end >= 0 and p.is_mean(start, end, weights)
}

spec fn weighted(weights: Weights, at_start: Integer, at_end: Integer) -> Int {
  weights.start * at_start.value() + weights.end * at_end.value()
}

proof fn ends_are_on(start: Point, end: Point) {
  claim is_on(start, start, end) and is_on(end, start, end)

  crossing_proofs.ends_are_between(start, end)
}

proof fn either_way(p: Point, start: Point, end: Point) {
  require is_on(p, start, end)
  claim is_on(p, end, start)

  prove every known: Weights {
    if is_at(p, start, end, known) {
      is_at(p, end, start, Weights { start: known.end, end: known.start })
    }
  }
}

// A segment includes all that's between two of its points.
proof fn nests(p: Point, a: Point, b: Point, start: Point, end: Point) {
  require is_on(p, a, b), is_on(a, start, end), is_on(b, start, end)
  claim is_on(p, start, end)

  prove every of_p: Weights {
    every of_a: Weights {
      every of_b: Weights {
        if is_at(p, a, b, of_p) and is_at(a, start, end, of_a) and is_at(b, start, end, of_b) {
          is_on(p, start, end)
        }
      }
    }
  } by {
    mean_of_means(p, of_p, a, of_a, b, of_b, start, end)
  }
}

proof fn mean_of_means(
  p: Point,
  of_p: Weights,
  a: Point,
  of_a: Weights,
  b: Point,
  of_b: Weights,
  start: Point,
  end: Point,
) {
  require is_at(p, a, b, of_p), is_at(a, start, end, of_a), is_at(b, start, end, of_b)
  claim is_on(p, start, end)

  spec (total_a, total_b) =
    (weighted(of_a, start.scale, end.scale), weighted(of_b, start.scale, end.scale))
  spec u = of_p.start * a.scale.value() * total_b
  spec v = of_p.end * b.scale.value() * total_a
  spec weights = Weights {
    start: u * of_a.start + v * of_b.start,
    end: u * of_a.end + v * of_b.end,
  }

  prove total_a > 0 and total_b > 0
  prove u >= 0 and v >= 0
  same_mean(p, a, b, of_p, start, end, weights, total_a * total_b)
}

// Two means are at the same point if the sums of one are a multiple of the other's.
proof fn same_mean(
  p: Point,
  a: Point,
  b: Point,
  known: Weights,
  c: Point,
  d: Point,
  weights: Weights,
  factor: Int,
) {
  require p.is_mean(a, b, known), factor != 0, weights.start >= 0, weights.end >= 0
  require weighted(weights, c.scaled_x, d.scaled_x)
    == factor * weighted(known, a.scaled_x, b.scaled_x)
  require weighted(weights, c.scaled_y, d.scaled_y)
    == factor * weighted(known, a.scaled_y, b.scaled_y)
  require weighted(weights, c.scale, d.scale) == factor * weighted(known, a.scale, b.scale)
  claim is_on(p, c, d)

  scaled_ratio(
    p,
    weighted(known, a.scaled_x, b.scaled_x),
    weighted(known, a.scaled_y, b.scaled_y),
    weighted(known, a.scale, b.scale),
    factor,
  )
}

proof fn scaled_ratio(p: Point, x: Int, y: Int, scale: Int, factor: Int) {
  require p.is_ratio(x, y, scale), factor != 0
  claim p.is_ratio(factor * x, factor * y, factor * scale)
}

// A segment stays on any side of an edge that both of its ends are on.
proof fn keeps_side(outline: Outline, edge: Int, p: Point, start: Point, end: Point) {
  require 0 <= edge < outline.corners.size, is_on(p, start, end)
  claim if outline.depth(edge, start) >= 0 and outline.depth(edge, end) >= 0 {
    outline.depth(edge, p) >= 0
  }

  claim if outline.depth(edge, start) < 0 and outline.depth(edge, end) < 0 {
    outline.depth(edge, p) < 0
  }

  prove every known: Weights {
    if is_at(p, start, end, known) {
      (outline.depth(edge, start) < 0
          or outline.depth(edge, end) < 0
          or outline.depth(edge, p) >= 0)
        and (outline.depth(edge, start) >= 0
          or outline.depth(edge, end) >= 0
          or outline.depth(edge, p) < 0)
    }
  } by {
    depth_of_mean(outline, edge, p, start, end, known)
  }
}

proof fn depth_of_mean(
  outline: Outline,
  edge: Int,
  p: Point,
  start: Point,
  end: Point,
  weights: Weights,
) {
  require 0 <= edge < outline.corners.size, is_at(p, start, end, weights)
  claim outline.depth(edge, p).sign()
    == (weights.start * outline.depth(edge, start) + weights.end * outline.depth(edge, end)).sign()

  spec next = if edge + 1 < outline.corners.size { edge + 1 } else { 0 }
  crossing_proofs.side_of_mean(
    outline.sense,
    outline.corners[edge],
    outline.corners[next],
    start,
    end,
    weights,
    p,
  )
}

// Cutting a segment where it comes within an edge loses only what's beyond that edge.
proof fn cut_at_edge(outline: Outline, edge: Int, start: Point, end: Point, cut: Point) {
  spec weights = Weights { start: outline.depth(edge, end), end: -outline.depth(edge, start) }

  require 0 <= edge < outline.corners.size, weights.end > 0, is_at(cut, start, end, weights)

  claim is_on(cut, start, end) and outline.depth(edge, cut) == 0
  claim every p: Point {
    if is_on(p, start, end) and outline.depth(edge, p) >= 0 { is_on(p, cut, end) }
  }

  depth_of_mean(outline, edge, cut, start, end, weights)
  prove every p: Point {
    every known: Weights {
      if is_at(p, start, end, known) and outline.depth(edge, p) >= 0 { is_on(p, cut, end) }
    }
  } by {
    depth_of_mean(outline, edge, p, start, end, known)
    comes_later(p, known, cut, weights, start, end)
  }
}

proof fn comes_later(
  p: Point,
  of_p: Weights,
  cut: Point,
  of_cut: Weights,
  start: Point,
  end: Point,
) {
  spec lead = of_p.end * of_cut.start - of_p.start * of_cut.end

  require is_at(p, start, end, of_p), is_at(cut, start, end, of_cut), of_cut.end > 0, lead >= 0

  claim is_on(p, cut, end)

  if of_cut.start == 0 {
    prove of_p.start == 0
  } else {
    spec weights = Weights {
      start: of_p.start * weighted(of_cut, start.scale, end.scale),
      end: lead * cut.scale.value(),
    }

    same_mean(p, start, end, of_p, cut, end, weights, of_cut.start * cut.scale.value())
  }
}

spec fn stays_outside(outline: Outline, start: Point, end: Point) -> Bool {
  every p: Point {
    if is_on(p, start, end) { not outline.encloses(p) }
  }
}

proof fn is_shut_out(outline: Outline, edge: Int, start: Point, end: Point) {
  require 0 <= edge < outline.corners.size
  require outline.depth(edge, start) < 0, outline.depth(edge, end) < 0
  claim stays_outside(outline, start, end)

  prove every p: Point {
    if is_on(p, start, end) { outline.depth(edge, p) < 0 }
  } by {
    keeps_side(outline, edge, p, start, end)
  }
}

proof fn stays_within(outline: Outline, start: Point, end: Point) {
  require outline.encloses(start), outline.encloses(end)
  claim every p: Point {
    if is_on(p, start, end) { outline.encloses(p) }
  }

  prove every p: Point {
    every edge in 0..outline.corners.size {
      if is_on(p, start, end) { outline.depth(edge, p) >= 0 }
    }
  } by {
    keeps_side(outline, edge, p, start, end)
  }
}

proof fn last_part_grows(before: [List<Point>], parts: [List<Point>], start: Point, end: Point) {
  spec last = before.size - 1

  require last >= 0, parts.size == before.size, parts[..last] == before[..last]
  require before[last].last() == start, parts[last] == before[last] + [end]

  claim every p: Point {
    any_passes_through(parts, p) == (any_passes_through(before, p) or is_on(p, start, end))
  }
}

proof fn part_begins(before: [List<Point>], parts: [List<Point>], entry: Point) {
  require parts.size == before.size + 1,
    parts[..before.size] == before,
    parts[before.size] == [entry]
  claim every p: Point {
    any_passes_through(parts, p) == (any_passes_through(before, p) or is_on(p, entry, entry))
  }
}

// A segment with no length adds nothing to a segment that it's on.
proof fn point_adds_nothing(at: Point, start: Point, end: Point) {
  require at == start or at == end
  claim every p: Point {
    if is_on(p, at, at) { is_on(p, start, end) }
  }

  ends_are_on(start, end)
  prove every p: Point {
    if is_on(p, at, at) { is_on(p, start, end) }
  } by {
    nests(p, at, at, start, end)
  }
}
