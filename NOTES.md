# Notes

## Open questions
- **Where does the frame go?** SPEC.md gives partners only for the landmarks. Here the frame's
  corners have partners too: the user pins them, gives them, or has them fitted to the landmarks.
- **Which landmarks are "offending"?** A triangle is inverted by its three corners together, and
  geometry can't tell which of them is wrong. So every landmark at a corner of a remaining fold is
  listed. That can miss a mistyped landmark in two ways: it may only block the cure of a fold among
  good ones, or drag a fitted frame away from them. The alternative is to rebuild without each
  suspect in turn, which is far slower.
- **How hard should the package look for a cure?** It cures all the folds that one flip can. Then it
  tries chains of up to three flips at and beside each fold, and keeps one only if it leaves fewer
  folds. So a warp can be refused though some very different triangulation would have no fold, as
  about 4% of the refusals of six badly shaken landmarks are.
- **May a frame be concave?** Here it has to be convex on both sides, and turn at every corner.
  So it's also refused if it lists a point partway along an edge, or its first corner again at the
  end, as a GeoJSON ring does.

## What must always hold
1. Every landmark lands exactly on its partner, in both directions.
2. A point that I warp there and back is exactly the point that I started with.
3. I never get a warp that folds or flattens the sheet. I'm told which landmarks are at the fold,
   and it's never a fold that the package's own flips made.
4. I'm not refused over a fold that flipping one edge would cure, nor over several that each have a
   flip of their own.
5. A point outside the frame is reported and never guessed, and a point inside it is always mapped.
6. A warped polyline is the true image of my line: it has a vertex wherever the line crosses between
   triangles, and no others but my own.
7. Nothing is rounded, unless I ask for a float.
8. If I get a fitted frame, and my landmarks agree on where one of its corners goes, that is where
   it goes.

## Other rules
- The triangles are the Delaunay triangulation of the sources and the frame's corners, apart from
  flips that cure folds. So swapping sources and targets may give different triangles, and the
  inverse of a warp is its `backward`.
- The order of the landmarks doesn't change the warp, and nor does where the frame's list of corners
  starts or which way it runs.
- A landmark that's repeated, or that equals a corner of the frame and its partner, counts once. If
  it offends, each of its indexes is listed.
- A warp needs no landmarks. A fitted frame needs three that aren't in line.
- A polyline keeps all of its own vertices, even repeated ones, and an empty one maps to an empty one.
- A line gets a vertex at each crossing even if it doesn't bend there. One that runs along an edge
  gets a vertex only at each landmark that it passes through.
- A polyline that's warped there and back keeps the vertices that were added, which are on the
  original line.
- A number in text is a whole number, a decimal or a ratio, with no exponent and no spaces.
