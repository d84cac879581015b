# rubbersheet

A Stet package that lines up an old map or a stretched scan with its reference. You give it pairs of
matching points, called landmarks, and a frame around them. It triangulates the sources, flips edges
where that cures an inverted triangle, and gives each triangle its own affine transform. It then
carries points and polylines either way, in exact fractions of any size.

Add it to a program with `stet add PATH/TO/THIS/FOLDER local/rubbersheet`.

```stet
import local/rubbersheet { Frame, Landmark, Point, Warp, rectangle }

fn main() {
  frame = Frame.pinned(rectangle(Point.at(0, 0), Point.at(12, 12)))
  warp = Warp(frame, [Landmark { source: Point.at(6, 6), target: Point.at(8, 4) }])

  there = warp.forward(Point.at(6, 2))
  Console.print("{there}")  // (20/3, 4/3)
  Console.print("{warp.backward(there)}")  // (6, 2)

  road = warp.forward_line([Point.at(0, 3), Point.at(12, 3)])
  Console.print("{road}")  // [(0, 3), (4, 2), (10, 2), (12, 3)]
}
```

demo/main.stet goes from a scan in pixels to a survey in meters, and handles a stray point and a
mistyped landmark. Build it with `stet build demo/main.stet -o tmp/demo`, and run `tmp/demo`.

## Calls
| Call | What it does |
|-|-|
| `Point.at(3, 4)`, `Point.parse("0.25", "22/7")`, `Point(x, y)` | Makes a point from whole numbers, text or Fractions. `x()` and `y()` read it. |
| `Fraction(1, 3)`, `Fraction.parse(text)`, `Fraction.from_float(x)` | Makes an exact number. Only `to_float()` rounds. |
| `Frame.pinned(points)` | Makes a frame that stays where it is. |
| `Frame(corners)` | Makes a frame from corners that have partners, as landmarks do. |
| `Frame.fitted(points, landmarks)` | Gives the corners partners by a least-squares affine fit to the landmarks. Leave a margin around them. |
| `Warp(frame, landmarks)` | Builds the warp, or fails with a `Refusal`. |
| `forward(point)`, `backward(point)` | Maps a point, or fails with `Outside`. |
| `forward_line(points)`, `backward_line(points)` | Maps a polyline, adding a vertex wherever it crosses between triangles. `Outside` lists every vertex that's outside the frame. |
| `pieces()` | Lists the triangles, with their corners on both sides. |

A frame is a convex polygon on both sides, and includes its edges. Its target may be a mirror image
of its source, as when y points down in a scan and up in a map.

A `Refusal` has the indexes of the offending `landmarks`, and the first of these `reason`s to apply:

| Reason | The landmarks that are listed |
|-|-|
| `:outside_frame` | Those whose source or target is outside the frame. |
| `:off_edge` | Those that move onto or off one of its edges. Sliding along an edge is fine. |
| `:clash` | Those that share a source but not a target, or a target but not a source. |
| `:fold` | Those at the corners of a triangle that's still inverted or flat. A mistyped landmark is usually listed with a few of its neighbors. |

## Speed
On one core, 100,000 scattered landmarks build in about 2 seconds and 250 MB, and a point then maps
in under 10 µs. Mapping is slower among long, thin triangles: with all 100,000 in one line it takes
5 ms. Refusing 100,000 that were paired at random takes 25 seconds.

## What's proved
These hold for every call that returns.
- Adding, subtracting, multiplying, dividing and comparing Fractions is exact.
- A point or a polyline is reported as outside exactly when it, or one of its vertices, is beyond an
  edge of the frame.
- `forward` and `backward` never extrapolate. They use a triangle that holds the point, and return
  the same weighted mean of its corners on the other side.
- Within one triangle, each corner lands exactly on its partner, and there and back restores a
  point's position exactly.

**Checked each time a warp is built:** no triangle is inverted or flat on either side. It's proved
that no Warp gets past that check.

**Only tested,** mostly against a slow, plain model on generated warps:
- The triangles cover the frame exactly once on both sides, and have every landmark as a corner.
  That's the step from one triangle to the whole sheet, so it's only tested that every landmark
  lands, and that a round trip is exact where triangles meet.
- A polyline gets the right vertices.
- No fold is left that one flip would cure, and a refusal names the right landmarks.
- Making and fitting frames, reading and printing numbers, and that equal positions are `==`.
- Every call ends, and none panics on valid input.
