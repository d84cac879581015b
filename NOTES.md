# Notes

## Open questions
- **Where does the frame go?** SPEC.md gives partners only for the landmarks. Here the frame's
  corners have partners too: the user pins them, gives them, or has them fitted to the landmarks.
- **Which landmarks are "offending"?** A triangle is inverted by its three corners together, and
  geometry can't tell which of them is wrong. So every landmark at a corner of a remaining fold is
  listed.
- **How hard should the package look for a cure?** Flips are tried around each fold, and not in every
  possible order. So a warp can be refused though some distant triangulation would have no fold.

## What must always hold
1. Every landmark lands exactly on its partner, in both directions.
2. A point that I warp there and back is exactly the point that I started with.
3. I never get a warp that folds or flattens the sheet. I'm told which landmarks are at the fold.
4. I'm not refused over a fold that flipping one edge would cure.
5. A point outside the frame is reported and never guessed, and a point inside it is always mapped.
6. A warped polyline is the true image of my line: it has a vertex wherever the line crosses between
   triangles, and no others but my own.
7. Nothing is rounded, unless I ask for a float.
