# rubbersheet

This Stet package lines up an old map or a stretched scan with its reference, such as a survey. You
give it pairs of matching points, called landmarks, and a frame around them. It builds a warp, which
stretches the sheet so that every landmark lands exactly on its partner. The warp then carries
points and polylines either way, in exact fractions of any size.

The side that you start from is the *source*, and the other is the *target*. The warp cuts the
source into triangles between the landmarks, flips edges where that cures an inverted triangle, and
gives each triangle its own affine transform.

## Lining up a scan with a survey
This program fits a frame to seven landmarks, weeds out the one that's mistyped, and warps a point
and a road. To run it, make a project with `stet new app tool empty`, and save the program as
app/src/main.stet. Then, in app, run `stet add PATH/TO/THIS/FOLDER local/rubbersheet` and
`stet run src/main.stet`.

```stet
import local/rubbersheet { Fraction, Landmark, Point, rectangle, weed_landmarks }

// Pairs a pixel of the scan with its place in the survey, in meters.
fn pair(x: Int, y: Int, east: Int, north: Int) -> Landmark {
  Landmark { source: Point.at(x, y), target: Point.at(east, north) }
}

fn main() {
  landmarks = [
    pair(200, 200, 5400, 2610),
    pair(800, 200, 6620, 2590),
    pair(500, 400, 6030, 2180),
    pair(200, 600, 5390, 1800),
    pair(800, 600, 6600, 1820),
    pair(500, 700, 6900, 1600),  // That's a typo for 6000.
    pair(500, 100, 6010, 2800),
  ]

  // Nobody surveyed the corners of the scan, so `:corners` has a frame fitted to the landmarks.
  // Weeding drops those that are more than 100 meters from where the others would put them.
  scan = rectangle(Point.at(0, 0), Point.at(1000, 800))
  weeded = weed_landmarks(:corners(scan), landmarks, Fraction(100))
  for gone in weeded.dropped { Console.print("{gone.index}: {gone.reason.name}") }  // 5: too_far
  Console.print("{weeded.unchecked}")  // []

  oak = weeded.warp.forward(Point.at(350, 300))
  Console.print("{oak}")  // (5715, 2395)
  Console.print("{weeded.warp.backward(oak)}")  // (350, 300)

  // The road is straight on the scan. It gains a vertex where it crosses between triangles.
  road = weeded.warp.forward_line([Point.at(200, 300), Point.at(500, 300)])
  Console.print("{road}")  // [(10795/2, 4815/2), (5715, 2395), (18070/3, 7160/3)]
}
```

Weeding can drop a good landmark and keep a bad one, so always look at `dropped` and `unchecked`.
"Checking and weeding", below, says why. A point outside the frame is reported and never guessed.

demo/main.stet builds a warp without weeding, and handles a stray point and a mistyped landmark.
Build it with `stet build demo/main.stet -o tmp/demo`, and run `tmp/demo`.

## Calls
| Call | What it does |
|-|-|
| `Point.at(3, 4)`, `Point.parse("0.25", "22/7")`, `Point(x, y)` | Makes a point from whole numbers, text or Fractions. `x()` and `y()` read it. |
| `Fraction(1, 3)`, `Fraction.parse(text)`, `Fraction.from_float(x)` | Makes an exact number. Only `to_float()` rounds. |
| `Frame.fitted(points, landmarks)` | Makes a frame whose corners get their partners from the landmarks. |
| `Frame.pinned(points)` | Makes a frame that stays where it is. |
| `Frame(corners)` | Makes a frame from corners that have partners, as landmarks do. |
| `Warp(frame, landmarks)` | Builds the warp, or fails with a `Refusal`. |
| `forward(point)`, `backward(point)` | Maps a point, or fails with `Outside`. |
| `forward_line(points)`, `backward_line(points)` | Maps a polyline, adding a vertex wherever it crosses between triangles. `Outside` lists every vertex that's outside the frame. |
| `forward_trimmed(points)`, `backward_trimmed(points)` | Maps the parts of a polyline that are on the sheet, and lists the vertices that it left off. |
| `pieces()` | Lists the triangles, with their corners on both sides. |
| `check_landmarks(framing, landmarks)` | Says how far each landmark is from where the others would put it. |
| `weed_landmarks(framing, landmarks, tolerance)` | Drops the bad landmarks, and builds the warp from the rest. |

## Frames
A frame is the edge of the sheet, and each of its corners has a partner on the target. You can give
those partners, have them fitted to the landmarks, or pin the corners so that they stay where they
are. Pinning suits a source and a target that are in the same coordinates, as these are.

```stet
import local/rubbersheet { Frame, Landmark, Point, Warp, rectangle }

fn main() {
  frame = Frame.pinned(rectangle(Point.at(0, 0), Point.at(12, 12)))
  warp = Warp(frame, [Landmark { source: Point.at(6, 6), target: Point.at(8, 4) }])

  there = warp.forward(Point.at(6, 2))
  Console.print("{there}")  // (20/3, 4/3)
  Console.print("{warp.backward(there)}")  // (6, 2)

  road = warp.forward_line([Point.at(0, 3), Point.at(12, 3)])
  Console.print("{road}")  // [(0, 3), (4, 2), (10, 2), (12, 3)]
}
```

A frame is a convex polygon on both sides, and includes its edges. Its target may be a mirror image
of its source, as when y points down in a scan and up in a map. Its list of corners may end with the
first one again, as outlines from map files do. Any other repeated corner is refused.

For a fitted frame, spread the landmarks over the sheet. **Leave a margin around those that aren't
on a corner,** or they may be refused as outside the frame or off its edge. "How a frame is fitted",
below, has the exact rules.

## When a warp is refused
`Warp(frame, landmarks)` fails with a `Refusal` if it can't honor the landmarks. That has the
indexes of the offending `landmarks`, and the first of these `reason`s to apply:

| Reason | The landmarks that are listed |
|-|-|
| `:outside_frame` | Those whose source or target is outside the frame. |
| `:off_edge` | Those that move onto or off one of its edges. Sliding along an edge is fine. |
| `:clash` | Those that share a source but not a target, or a target but not a source. |
| `:fold` | Those at the corners of a triangle that's still inverted or flat. A mistyped landmark is usually listed, with a few of its neighbors. It always is if it's a corner of every triangle that folded before any flip. |

**A typo can drag a fitted frame so far that only good landmarks are refused.** Say that you fit the
square from (0, 0) to (100, 100) to the typo (60, 90) → (20, 40), and to (70, 60), (50, 90),
(60, 40) and (90, 70), which all stay put. The refusal lists just (50, 90), as outside the frame. So
if the listed landmarks look right, give the same corners to `check_landmarks`. That helps, but it
may not list the typo first. Here it lists it second, after (50, 90).

## Checking and weeding
Every landmark lands exactly, so a mistyped one can bend the map without being refused. These two
calls look for it. Each takes `:frame(frame)`, or `:corners(points)` to have a frame fitted. Corners
that aren't convex fail with `:source_not_convex`. Indexes are always those of your own list.

```stet
import local/rubbersheet {
  Fraction, Framing, Landmark, Point, check_landmarks, rectangle, weed_landmarks,
}

fn pair(x: Int, y: Int, east: Int, north: Int) -> Landmark {
  Landmark { source: Point.at(x, y), target: Point.at(east, north) }
}

fn main() {
  framing = Framing.corners(rectangle(Point.at(0, 0), Point.at(100, 100)))
  landmarks = [
    pair(20, 20, 1040, 1960),
    pair(80, 20, 1160, 1960),
    pair(80, 80, 1160, 1840),
    pair(20, 80, 1040, 1840),
    pair(50, 40, 11000, 1920),
    pair(50, 70, 1100, 1860),
  ]

  for finding in check_landmarks(framing, landmarks) {
    miss = finding.miss else continue
    // The first line is "4 is (9900, 0) from (1100, 1920)".
    Console.print("{finding.index} is {miss.offset} from {miss.expected}")
  }

  weeded = weed_landmarks(framing, landmarks, Fraction(5))
  for gone in weeded.dropped { Console.print("{gone.index}: {gone.reason.name}") }  // 4: too_far
  Console.print("{weeded.kept}")  // [0, 1, 2, 3, 5]
  Console.print("{weeded.unchecked}")  // []
  Console.print("{weeded.warp.forward(Point.at(50, 40))}")  // (1100, 1920)
}
```

**The longest miss isn't always the mistake,** as when landmarks are few or bad ones are neighbors.
Weeding can then drop a good landmark and keep a bad one, so look at what it dropped.

**Look at `unchecked` too.** It lists the kept landmarks that the others couldn't check, and those
may be wrong by any amount. An empty list is no guarantee: two mistakes that are close together
vouch for each other, however many good landmarks there are.

## Trimming a line
Roads and rivers run off the sheet. `forward_trimmed` cuts a line exactly where it meets the frame
on the source, leaves off what's outside, and warps the rest as `forward_line` does.
`backward_trimmed` does the same with the frame on the target. Neither can fail.

```stet
import local/rubbersheet { Frame, Landmark, Point, Warp, rectangle }

fn main() {
  frame = Frame.pinned(rectangle(Point.at(0, 0), Point.at(12, 12)))
  warp = Warp(frame, [Landmark { source: Point.at(6, 6), target: Point.at(8, 4) }])

  road = warp.forward_trimmed([Point.at(-6, 3), Point.at(6, 3)])
  Console.print("{road.parts}")  // [[(0, 3), (4, 2), (7, 2)]]
  Console.print("{road.left_off}")  // [(-6, 3)]

  // The river leaves by the right edge, and comes back by the top.
  river = warp.forward_trimmed([Point.at(6, 6), Point.at(20, 6), Point.at(6, 20), Point.at(6, 6)])
  Console.print("{river.parts}")  // [[(8, 4), (12, 6)], [(6, 12), (8, 4)]]
}
```

The result is a `Trimmed`. Its `parts` has a warped polyline for each visit that your line makes to
the sheet, in your order and running your way. **Draw each part by itself,** since joining them
would add a stretch that isn't on your line. `left_off` has your vertices that are outside the
frame, unwarped and in your order.
- A stretch along an edge is kept, and so is a crossing by a segment with both ends outside.
- A cut adds one vertex, even on a corner or a landmark, and none where you already have one.
- A line that only touches the frame gives a part of one vertex.
- A line that misses the sheet gives no parts, and nor does an empty one.

## The exact rules

### How a frame is fitted
In a fitted frame, a corner that's a landmark's source takes that landmark's target as its partner.
Every other corner, and one whose landmarks disagree, follows a least-squares affine fit to all of
the landmarks. The frame fails with `:no_fit` if the landmarks are too few or in line, or their fit
flattens the sheet, and otherwise with `:target_not_convex` if the partners aren't a convex polygon.

Landmarks along one road, or in one small patch, can't settle a frame. So a frame that passes those
tests still fails with `:no_fit` if, along any direction, **a corner is more than 100 standard
deviations from the mean of the landmarks' sources.** That's measured exactly, on the source, and
just 100 is fine. A repeated landmark counts once, and the variance divides by the count. The rule
applies in checking and weeding too. To meet it, spread the landmarks over the sheet, or give the
corners' partners with `Frame(corners)`. A fit that passes can still be poor far from its landmarks.

### How landmarks are checked
`check_landmarks` works even if the warp would be refused. It returns a `Finding` for each landmark,
with its `index` and its `miss`. A `Miss` has the `expected` target, the `offset` (the target minus
the expected one) and that offset's `squared_length`. To find the expected target, it
- leaves out every landmark with that source, and every one whose source is outside the frame,
- fits the frame to those that remain, if you gave corners, and
- uses the Delaunay triangle of their sources and the corners that holds the source, with no flips.
  A source whose landmarks disagree is skipped, but a corner always stays, with its partner in the
  frame.

The miss is none if the source is outside the frame, or the frame can't be fitted without it. The
longest miss is first, and those with none are last. Ties go to the smaller source x, and then
source y, target x, target y and index.

### How landmarks are weeded
`weed_landmarks` takes a tolerance, which is a distance on the target. A negative one fails with
`NegativeTolerance`. It first drops each landmark whose source is outside the frame, as
`:outside_frame`, and then repeats these steps:
1. It checks those that remain. If the first one's miss is longer than the tolerance, it drops that
   one as `:too_far` and starts again. A miss that equals the tolerance is fine.
2. It builds the warp. If you gave corners, it first fits the frame to the remaining landmarks, and
   fails with the frame's error if that fails.
3. If the warp is refused, it drops the listed landmark that's first in the check, with the
   refusal's reason, and starts again.

The copies of a repeated landmark go together, by index. The result has the `warp`, its `frame`, the
`kept` indexes in rising order, and the `dropped` ones in the order that they went. Each of those
has its `index`, its `reason` and the `miss` that it had then. `unchecked` has the kept indexes that
have no miss if you check the kept landmarks again. It's in rising order, and lists each copy of a
repeated landmark.

## Speed
On one core, 100,000 scattered landmarks build in about 2 seconds and 250 MB, and a point then maps
in under 10 µs. Refusing 100,000 that were paired at random takes 13 seconds. Checking 10,000 takes
about half a second, and weeding 200 mistakes from them about one, with a frame or with corners.
Weeding 2,000 from 100,000 takes 15 to 20.

Trimming a line of 100,000 vertices takes about 0.15 seconds, as warping one does, and 0.4 to 0.9 if
every segment crosses the frame's edge. It doesn't matter how far apart its parts are.

Four things are slow:
- **Long, thin triangles.** Mapping a point then takes time in proportion to the landmarks: 5 to
  12 ms with 100,000 in one line, and 4 ms with 16,000 in two upright lines.
- **A frame of thousands of corners.** Each landmark and each point is tested against every edge,
  and the corners alone can take quadratic time. With 1,000 corners, 4,000 landmarks build in 3
  seconds. A check fits every corner again for each landmark, so 10,000 take 3 seconds with 100
  corners. With as many, a line of 100,000 vertices takes 1 second, or 6 if every segment is cut.
- **Fitting a frame to fractions with unrelated denominators,** such as another warp's results. The
  exact corners get longer with each landmark, so 1,000 take 2 to 5 seconds to fit and build, and
  300 take 1 to 4 to check. Whole numbers, decimals and floats aren't affected.
- **Weeding out hundreds of landmarks, in two cases.** A refusal is only found by trying to build
  the warp, so dropping 200 of 10,000 that are within the tolerance takes 30 seconds if they fold,
  and 5 to 9 if they clash. And if you give corners, each drop checks every landmark whose triangle
  has one of them, so 200 of 10,000 take 12 to 17 seconds if all are on two roads or a ring.

## What's proved and what's only tested
A proof here covers every call that ends without a panic. That every call does so, and that good
frames and landmarks are accepted, is only tested. Most tests compare the package with a slow, plain
model, on generated warps in frames of three to eight corners.

### Warps and points
**Each warp is checked as it's built,** on both sides: no triangle is inverted or flat, each edge
has a triangle on its other side or lies along the frame, every landmark is a corner of a triangle,
and one sample point is in just one triangle. Only a bug could fail that check, and it would panic.

It's proved that every warp has passed that check, and that these follow from it:
- **Every landmark lands exactly on its partner,** in both directions, as do the frame's corners.
- **A point that's warped there and back is exactly where it started,** from either side, even
  where triangles meet. The way back is never reported as outside.
- The triangles cover the frame, with no gap and no overlap.
- `forward` and `backward` never extrapolate. They use a triangle that holds the point, and return
  the same weighted mean of its corners on the other side.

It's also proved that a point is reported as outside exactly when it's beyond an edge of the frame,
and that `Outside` then lists just that point. proved.stet states the two promises in bold in terms
of the public calls. The lemmas `has_no_gap` and `has_no_overlap`, in src/tiling.stet, prove that
the triangles cover the frame.

It's only tested that the triangles are Delaunay, apart from flips that cure folds, that `pieces`
lists them, and that the order of the landmarks doesn't change them.

### Lines and trimming
These are proved, and those about bends rest on the check above:
- A polyline is reported as outside exactly when one of its vertices is beyond an edge of the frame.
  `Outside` lists all of those vertices and no others, in order.
- A warped polyline has the images of your vertices, in order, and misses no bend. Each of its
  segments joins the images of two points that are on your segment and in one triangle.
- Trimming cuts a line into parts that pass through every point of it that's within the frame, and
  through no other point. The warped parts miss no bend either. It lists all of the vertices that
  are outside and no others, in order.
- If the ordinary call accepts a line, trimming gives just the same vertices as one part (or none,
  for an empty line), and leaves none off. proved.stet states that in terms of the public calls.

It's only tested that the vertices which are added to a polyline come in order along it, and that
none is needless, even at a cut. It's also only tested that a trimmed line has one part for each
visit, running your way, and that the parts keep your own vertices, in your order.

### Frames
These are proved:
- A frame is convex on both sides. One that's paired or pinned has just the corners and partners
  that you gave it.
- A fitted frame has just the corners that you gave it. Where the landmarks on a corner agree about
  its target, that's the corner's partner, so they're inside the frame on both sides.
- No corner of a fitted frame is more than 100 standard deviations from the mean, along any
  direction. Working out the mean and the variances of the sources is only tested.

The partners of a fitted frame's other corners are only tested. So are `rectangle`, when a frame
fails and with which error, and that a closed outline gives the same frame as an open one.

### Refusals
These are proved:
- A refusal for `:outside_frame`, `:off_edge` or `:clash` is given exactly when the table of reasons
  says, and lists just the landmarks that it says.
- A refusal for `:fold` means that a triangle was still inverted or flat when the search for cures
  ended. It lists every landmark at a corner of any such triangle, and no others.

The search for cures is only tested. The tests show that it leaves no fold that one flip would cure,
that it cures all the folds if they have a flip each, and that it tries single flips before chains
of up to three. They also show that the folds which a refusal blames were there before any flip.

### Checking and weeding
These are proved:
- A check lists each index once. Each miss is exactly the target minus the expected target, and its
  squared length is exact.
- Weeding gives the very frame and warp that the kept landmarks would. Each index is either kept or
  dropped, once, and the kept ones are in rising order.
- If the kept landmarks are checked again, each either has a miss within the tolerance or is listed
  as unchecked, and never both. That list has no other index, and is in rising order.
- Weeding fails with `NegativeTolerance` exactly when the tolerance is negative.

A check's expected targets are only tested, as are which landmarks have none and the order of its
list. The tests show that a landmark's own target never affects its expected target. They also show
that it's where the other landmarks' warp sends its source, if that warp has no flips and no four
sources on a circle.

Which landmarks weeding drops is only tested, as are their order, reasons and misses. So is when
either call fails with a frame's error, and that the order of the landmarks changes no miss, nor
which are dropped.

### Numbers
It's proved that adding, subtracting, multiplying, dividing and comparing Fractions is exact.
Reading, printing and converting numbers is only tested.

It's also only tested that two points at the same position are `==`, which relies on std's unproved
`gcd`. Landings and round trips are proved by position, but the rules on frames and refusals compare
points by `==`.

### Work and releases
Nothing here is proved. The tests show that the work of a build keeps roughly in proportion to its
landmarks. Trimming a line that weaves over one edge is about as much work as warping one, and the
triangles between its parts add little. Dropping a landmark that's too far, or that clashes, is a
fraction of the work of a check.

The tests also release and run each example on this page, and a program that makes every call.
