// Cuts a polyline where it meets an outline, and leaves off what's outside.

import big { Integer }
import ./crossing_proofs
import ./outline { Outline }
import ./point { Point, Weights, intersection }

part trim_proofs

// `parts` has a polyline for each visit that a line makes to the sheet, and `left_off` has the
// line's vertices that are outside the frame. Both are in the line's own order.
pub data Trimmed { parts: List<List<Point>>, left_off: List<Point> }

pub fn trim(outline: Outline, line: [Point]) -> Trimmed {
  // The parts pass through just those points of the line that are within the outline.
  claim every p: Point {
    any_passes_through(result.parts, p) == (passes_through(line, p) and outline.encloses(p))
  }

  claim result.left_off == line.filter(p => not outline.encloses(p))
  claim every part in result.parts { not part.is_empty() }
  claim if not line.is_empty() and line.all(p => outline.encloses(p)) {
    result.parts is [only] and only == line
  }

  var parts = List<List<Point>>(), left_off = List<Point>()
  var was_inside = false
  for i, end in line {
    invariant every p: Point {
      any_passes_through(parts, p) == (passes_through(line[..i], p) and outline.encloses(p))
    }

    invariant left_off == line[..i].filter(p => not outline.encloses(p))
    invariant was_inside == (i > 0 and outline.encloses(line[i - 1]))

    // A line that's on the sheet is at the end of its last part.
    invariant if was_inside { parts.last() is some(part) and part.last() == line[i - 1] }

    // Until a vertex is left off, the line is its own only part.
    invariant if i == 0 {
      parts.is_empty()
    } else if left_off.is_empty() {
      parts is [only] and only == line[..i]
    }

    // The first vertex counts as a segment with no length.
    start = line[max(i - 1, 0)]
    is_inside = outline.holds(end)
    if not is_inside { left_off.push(end) }

    spec before = parts
    if was_inside and is_inside {
      parts[parts.size - 1].push(end)
      proof stays_within(outline, start, end)

      // So the last part gains the whole segment.
      proof last_part_grows(before, parts, start, end)
    } else if clip(outline, start, end) is some((entry, exit)) {
      if not was_inside {
        parts.push([entry])
        proof part_begins(before, parts, entry)
        proof point_adds_nothing(entry, entry, exit)
      }

      spec (begun, cut) = (parts, exit)
      if exit != entry {
        parts[parts.size - 1].push(exit)
        proof last_part_grows(begun, parts, entry, cut)
      }

      proof if was_inside { point_adds_nothing(start, line[max(i - 2, 0)], start) }
    }

    was_inside = is_inside
  }

  Trimmed { parts, left_off }
}

// Returns the first and last points of a segment that the outline holds. It's convex, so it holds
// all that's between them too.
fn clip(outline: Outline, start: Point, end: Point) -> (Point, Point)? {
  claim every p: Point {
    (result is some((entry, exit)) and is_on(p, entry, exit))
      == (is_on(p, start, end) and outline.encloses(p))
  }

  claim if outline.encloses(start) { result is some((entry, _)) and entry == start }
  claim if outline.encloses(end) { result is some((_, exit)) and exit == end }

  proof ends_are_on(start, end)
  entry = try first_within(outline, start, end)
  exit = first_within(outline, end, entry) else panic("the outline holds the entry")
  prove every p: Point {
    if is_on(p, start, end) and outline.encloses(p) { is_on(p, entry, exit) }
  } by {
    either_way(p, entry, end)

    // The second search ran backward, so it left p between the exit and the entry.
    either_way(p, exit, entry)
  }

  proof nests(exit, end, entry, start, end)
  prove every p: Point {
    if is_on(p, entry, exit) { is_on(p, start, end) and outline.encloses(p) }
  } by {
    // Both ends are on the segment and within the outline, so all that's between them is too.
    nests(p, entry, exit, start, end)
    stays_within(outline, entry, exit)
  }

  (entry, exit)
}

// Moves along a segment to each edge that it's still beyond, and returns the first point that the
// outline holds.
fn first_within(outline: Outline, start: Point, end: Point) -> Point? {
  claim if result is some(first) { is_on(first, start, end) and outline.encloses(first) }
  claim if outline.encloses(start) { result == start }
  claim every p: Point {
    if is_on(p, start, end) and outline.encloses(p) {
      result is some(first) and is_on(p, first, end)
    }
  }

  proof ends_are_on(start, end)
  var at = start
  for edge in 0..outline.corners.size {
    // `at` only moves along the segment.
    invariant is_on(at, start, end)

    // Nothing that's within the outline has been passed.
    invariant every p: Point {
      if is_on(p, start, end) and outline.encloses(p) { is_on(p, at, end) }
    }

    // It has only gone beyond an earlier edge if the rest of the segment is beyond that edge too.
    invariant every done in 0..edge { outline.depth(done, at) >= 0 or outline.depth(done, end) < 0 }

    if outline.side(edge, at) < 0 {
      if outline.side(edge, end) < 0 {
        proof is_shut_out(outline, edge, at, end)
        return none
      }

      spec before = at
      next = (edge + 1) % outline.corners.size
      at = intersection(outline.corners[edge], outline.corners[next], at, end)
      proof cut_at_edge(outline, edge, before, end, at)
      proof nests(at, before, end, start, end)
      prove every done in 0..edge {
        outline.depth(done, at) >= 0 or outline.depth(done, end) < 0
      } by {
        keeps_side(outline, done, at, before, end)
      }
    }
  }

  prove every edge in 0..outline.corners.size {
    if outline.depth(edge, at) < 0 { stays_outside(outline, at, end) }
  } by {
    is_shut_out(outline, edge, at, end)
  }

  // A segment that passes by a corner goes beyond one edge before it comes within another.
  if outline.holds(at) { at } else { none }
}
