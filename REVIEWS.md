# Reviews

## 2027-01-09, at 156d38d: no bug found

### What I tried
- About 18,000 random cases against my own exact model, through the public calls. They were on small
  grids, so full of ties, with landmarks on edges and corners, repeats, clashes, closed outlines,
  mirrored targets, 25-digit numbers, and both given and fitted frames. The pieces, trimming in both
  directions, fitted corners, and a check's expected targets and order all agreed. So did rule 9 of
  NOTES.md. Shuffling the landmarks changed no warp, no miss and nothing that weeding kept.
- 10,000 landmarks in 13 awkward layouts, such as along the frame, on a circle, in a cross, in a
  grid and all the same. No build, refusal or check took over 2 seconds, even when I turned or shook
  the targets for a build.
- 29 odd spellings of numbers, 20,000 conversions to floats and back (including subnormals and
  overflow), and README.md's three examples from a separate project.

### For the owner to decide
README.md or NOTES.md names each of these gaps, so I don't count them as bugs. Each could hurt a
user.
1. **Weeding in a fitted frame can succeed with the mistake kept and good landmarks dropped.** Take
   the corners of (0, 0) to (100, 100), a tolerance of 1, the typo (90, 60) → (10, 80), and then
   (70, 20), (40, 80), (10, 10) and (70, 60), which each stay put. It drops 3 and 1, and keeps the
   typo. The three that are left have no miss, so they pass any tolerance. With one typo, it was
   kept in 33% of my trials of five landmarks, 8% of six, and none of eight or in a pinned frame.
   Should weeding say so when it can't check what it kept?
2. **In a fitted frame, a refusal often names only good landmarks.** With the same corners, take the
   typo (60, 90) → (20, 40), and then (70, 60), (50, 90), (60, 40) and (90, 70), which each stay
   put. The answer is "landmarks [2] are outside the frame". About a third of my trials, with one
   typo among 5 to 12 landmarks, were refused without naming it. A pinned frame always named it
   when it refused.
3. **A warp that exists can be refused, with as few as three landmarks.** In a frame pinned to
   (0, 0) and (10, 10), take (1, 4) → (2, 6), (9, 9) → (3, 4) and (9, 8) → (8, 6). The answer is
   "landmarks [1, 2] would fold the sheet". Yet with sources and targets swapped it's accepted, and
   that warp's `backward` honors all three.
4. **Trimming can take over a minute when its parts are far apart.** The ticket asks for about the
   time of warping. Pin a square of side S = 1,000,000,000, with a landmark that stays put every
   400,000 along each edge. Trim (-1000, 1000), (2000, 1000), (2000, -1000), (S + 1000, -1000),
   (S + 1000, S - 1000), (S - 2000, S - 1000), (S - 2000, S + 1000), (-1000, S + 1000), repeated
   12,500 times. That clips two opposite corners in turn, and took 77 seconds. As many vertices and
   parts at one corner took 0.6. A real road is unlikely to do this.
5. **Other slow cases.** Weeding 10,000 landmarks with about 180 mistakes took 77 seconds. Checking
   15,764 on a whole-number grid, in a given frame of 96 whole-number corners, took 19 seconds, and
   0.9 with the grid shifted by (1/7, 1/11).
