# Notes

## Open questions
None.

## What must always hold
1. Every landmark lands exactly on its partner, in both directions.
2. A point that I warp there and back is exactly the point that I started with.
3. I never get a warp that folds or flattens the sheet. I'm told which landmarks are at the fold,
   and it's never a fold that the package's own flips made.
4. I'm not refused over a fold that flipping one edge would cure, nor over several that each have a
   flip of their own.
5. A point outside the frame is reported and never guessed, and a point inside it is always mapped.
6. A warped polyline is the true image of my line: it has a vertex wherever the line crosses between
   triangles, and no others but my own. A trimmed one also has a vertex at each cut, and never joins
   two points across a stretch that was left off.
7. Nothing is rounded, unless I ask for a float.
8. If I get a fitted frame, and my landmarks agree on where one of its corners goes, that is where
   it goes.
9. A landmark's own target never affects its expected target. If those with other sources give a
   warp with no flips and no four sources on a circle, it's exactly where that warp sends the
   source. That holds even if the frame's corners share a circle, with each other or with sources.
10. Weeding gives the very warp that I'd build from the kept landmarks. None of them misses by more
    than the tolerance when I check them again, and each index is either kept or dropped, once.
11. The order of my landmarks changes no miss, nor which are dropped.
12. Trimming a line that's wholly inside the frame gives just the vertices that the ordinary call
    does, with none left off.
13. Trimming never silently loses a part of my line that's on the sheet.
14. A program that uses any of the package's calls can be released, with nothing copied into it.
15. I never get a fitted frame with a corner more than 100 standard deviations from the mean of its
    landmarks' sources, along any direction.
16. Each landmark that weeding keeps either has a miss within my tolerance when I check them again,
    or is listed as unchecked, and never both.

## Other rules
- A frame's corners have partners, as landmarks do. The user pins them, gives them, or has them
  fitted.
- A frame is convex on both sides, and turns at every corner. So it's refused if it lists a point
  partway along an edge.
- If a frame's last corner equals its first, it counts once. In a paired frame, both its source and
  its target have to be equal. Any other repeated corner is refused as not convex.
- A fold lists every landmark at its corners, since geometry can't tell which of them is wrong. That
  can miss a mistyped landmark that only blocks the cure of a fold among good ones, or that drags a
  fitted frame away from them.
- The search for cures is local. First it cures all the folds that one flip can, including those
  that another cure opens up. Then it tries chains of up to three flips at and beside each fold, and
  keeps one only if it leaves fewer folds. So a warp can be refused though some very different
  triangulation would have no fold, as about 4% of the refusals of six badly shaken landmarks are.
- The triangles are the Delaunay triangulation of the sources and the frame's corners, apart from
  flips that cure folds. So swapping sources and targets may give different triangles, and the
  inverse of a warp is its `backward`.
- The order of the landmarks doesn't change the warp, and nor does where the frame's list of corners
  starts or which way it runs.
- A landmark that's repeated, or that equals a corner of the frame and its partner, counts once. If
  it offends, each of its indexes is listed.
- A warp needs no landmarks, and a fitted frame needs at least three.
- A fit and its standard deviations count a repeated landmark once, but count each of two that share
  only a source. The limit of 100 applies even to a corner that's a landmark's source.
- A polyline keeps all of its own vertices, even repeated ones, and an empty one maps to an empty one.
- A line gets a vertex at each crossing even if it doesn't bend there. One that runs along an edge
  gets a vertex only at each landmark that it passes through.
- A polyline that's warped there and back keeps the vertices that were added, which are on the
  original line.
- A trimmed line has one part for each visit to the sheet, which the owner has settled. It starts a
  new part even if it comes back at the very point where it left, and even if it only touches. The
  first and last parts of a closed shape aren't joined.
- A vertex that's outside and repeated is listed as left off each time.
- A number in text is a whole number, a decimal or a ratio, with no exponent and no spaces.
- Where four or more sources share a circle, not counting corners, a check's triangles there all
  meet at the point on it with the smallest x, and then y. A warp makes its own choice.
- Weeding drops the landmarks whose source is outside the frame strictly by index, even if that puts
  another between two copies.
- If the tolerance is negative and the corners aren't convex, weeding fails for the tolerance.
