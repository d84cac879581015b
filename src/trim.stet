// Cuts a polyline where it meets an outline, and leaves off what's outside.

import ./outline { Outline }
import ./point { Point, intersection }

// `parts` has a polyline for each visit that a line makes to the sheet, and `left_off` has the
// line's vertices that are outside the frame. Both are in the line's own order.
pub data Trimmed { parts: List<List<Point>>, left_off: List<Point> }

pub fn trim(outline: Outline, line: [Point]) -> Trimmed {
  var parts = List<List<Point>>(), left_off = List<Point>()
  var was_inside = false
  for i, end in line {
    // The first vertex counts as a segment with no length.
    start = line[max(i - 1, 0)]
    is_inside = outline.holds(end)
    if not is_inside { left_off.push(end) }

    if was_inside and is_inside {
      parts[parts.size - 1].push(end)
    } else if clip(outline, start, end) is some((entry, exit)) {
      if not was_inside { parts.push([entry]) }
      if exit != entry { parts[parts.size - 1].push(exit) }
    }

    was_inside = is_inside
  }

  Trimmed { parts, left_off }
}

// Returns the first and last points of a segment that the outline holds. It's convex, so it holds
// all that's between them too.
fn clip(outline: Outline, start: Point, end: Point) -> (Point, Point)? {
  entry = try first_within(outline, start, end)
  exit = first_within(outline, end, entry) else panic("the outline holds the entry")
  (entry, exit)
}

fn first_within(outline: Outline, start: Point, end: Point) -> Point? {
  var at = start
  for edge in 0..outline.corners.size {
    if outline.side(edge, at) < 0 {
      if outline.side(edge, end) < 0 { return none }
      next = (edge + 1) % outline.corners.size
      at = intersection(outline.corners[edge], outline.corners[next], at, end)
    }
  }

  // A segment that passes by a corner has gone beyond one edge by the time that it's within
  // another.
  if outline.holds(at) { at } else { none }
}
