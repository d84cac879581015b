# Notes

## What must always hold
1. Every landmark lands exactly on its partner, in both directions.
2. A point that I warp there and back is exactly the point that I started with.
3. I never get a warp that folds or flattens the sheet. I'm told which landmarks are at the fold,
   and it's never a fold that the package's own flips made.
4. I'm not refused over a fold that flipping one edge would cure, nor over several that each have a
   flip of their own.
5. A point outside the frame is reported and never guessed, and a point inside it is always mapped.
6. A warped polyline is the true image of my line: it has a vertex wherever the line crosses between
   triangles, and no others but my own.
7. Trimming gives the true image of every part of my line that's on the sheet, with a vertex at each
   cut. It never joins two points across a stretch that was left off. A line that's wholly inside
   the frame gets just the vertices that the ordinary call gives, with none left off.
8. Nothing is rounded, unless I ask for a float.
9. If I get a fitted frame, and my landmarks agree on where one of its corners goes, that is where
   it goes.
10. I never get a fitted frame with a corner more than 100 standard deviations from the mean of its
    landmarks' sources, along any direction.
11. A landmark's own target never affects its expected target. If those with other sources give a
    warp with no flips and no four sources on a circle, it's exactly where that warp sends the
    source. That holds even if the frame's corners share a circle, with each other or with sources.
12. Weeding gives the very warp that I'd build from the kept landmarks, and each index is either
    kept or dropped, once. Each kept landmark either has a miss within my tolerance when I check
    them again, or is listed as unchecked, and never both.
13. The order of my landmarks changes no warp, no miss, nor which are dropped.
14. A program that uses any of the package's calls can be released, with nothing copied into it.

## Other rules

### Frames
- A frame has to turn at every corner, so it's refused as not convex if it lists a point partway
  along an edge.
- A paired frame's last corner only closes the outline if both its source and its target equal the
  first one's.
- It makes no difference to a warp where the frame's list of corners starts, or which way it runs.
- A warp needs no landmarks, and a fitted frame needs at least three.
- A fit counts a repeated landmark once. A fit and its standard deviations count each of two
  landmarks that share only a source.
- The limit of 100 standard deviations applies even to a corner that's a landmark's source.

### Warps and refusals
- A landmark that's repeated, or that equals a corner of the frame and its partner, counts once. If
  it offends, each of its indexes is listed.
- A refusal for a fold can miss a mistyped landmark that only blocks the cure of a fold among good
  ones.
- The search for cures is local. First it cures all the folds that one flip can, including those
  that another cure opens up. Then it tries chains of up to three flips at and beside each fold, and
  keeps one only if it leaves fewer folds. So a warp can be refused though some very different
  triangulation would have no fold, as about 4% of the refusals of six badly shaken landmarks are.
- The triangles are chosen on the source. So swapping sources and targets may give different ones,
  and the inverse of a warp is its `backward`.

### Lines
- A polyline keeps even its repeated vertices, and an empty one maps to an empty one.
- A line gets a vertex at each crossing even if it doesn't bend there. One that runs along an edge
  gets a vertex only at each landmark that it passes through.
- A polyline that's warped there and back keeps the vertices that were added, which are on the
  original line.
- A trimmed line starts a new part even if it comes back at the very point where it left. The first
  and last parts of a closed shape aren't joined.
- A vertex that's outside and repeated is listed as left off each time.

### Checking and weeding
- Where four or more sources share a circle, not counting corners, a check's triangles there all
  meet at the point on it with the smallest x, and then y. A warp makes its own choice.
- Weeding drops the landmarks whose source is outside the frame strictly by index, even if that puts
  another between two copies.
- If the tolerance is negative and the corners aren't convex, weeding fails for the tolerance.

### Numbers
- A number in text is a whole number, a decimal or a ratio, with no exponent and no spaces.
