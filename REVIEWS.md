# Reviews

## 2027-01-09, at 156d38d: no bug found

### What I tried
- About 18,000 random cases against my own exact model, through the public calls. They were on small
  grids, so full of ties, with landmarks on edges and corners, repeats, clashes, closed outlines,
  mirrored targets, 25-digit numbers, and both given and fitted frames. The pieces, trimming in both
  directions, fitted corners, and a check's expected targets and order all agreed. So did rule 9 of
  NOTES.md. Shuffling the landmarks changed no warp, no miss and nothing that weeding kept.
- 10,000 landmarks in 13 awkward layouts, such as along the frame, on a circle, in a cross, in a
  grid and all the same. No build, refusal or check took over 2 seconds, even when I turned or shook
  the targets for a build.
- 29 odd spellings of numbers, 20,000 conversions to floats and back (including subnormals and
  overflow), and README.md's three examples from a separate project.

### For the owner to decide
README.md or NOTES.md names each of these gaps, so I don't count them as bugs. Each could hurt a
user.
1. **Weeding in a fitted frame can succeed with the mistake kept and good landmarks dropped.** Take
   the corners of (0, 0) to (100, 100), a tolerance of 1, the typo (90, 60) → (10, 80), and then
   (70, 20), (40, 80), (10, 10) and (70, 60), which each stay put. It drops 3 and 1, and keeps the
   typo. The three that are left have no miss, so they pass any tolerance. With one typo, it was
   kept in 33% of my trials of five landmarks, 8% of six, and none of eight or in a pinned frame.
   Should weeding say so when it can't check what it kept?
2. **In a fitted frame, a refusal often names only good landmarks.** With the same corners, take the
   typo (60, 90) → (20, 40), and then (70, 60), (50, 90), (60, 40) and (90, 70), which each stay
   put. The answer is "landmarks [2] are outside the frame". About a third of my trials, with one
   typo among 5 to 12 landmarks, were refused without naming it. A pinned frame always named it
   when it refused.
3. **A warp that exists can be refused, with as few as three landmarks.** In a frame pinned to
   (0, 0) and (10, 10), take (1, 4) → (2, 6), (9, 9) → (3, 4) and (9, 8) → (8, 6). The answer is
   "landmarks [1, 2] would fold the sheet". Yet with sources and targets swapped it's accepted, and
   that warp's `backward` honors all three.
4. **Trimming can take over a minute when its parts are far apart.** The ticket asks for about the
   time of warping. Pin a square of side S = 1,000,000,000, with a landmark that stays put every
   400,000 along each edge. Trim (-1000, 1000), (2000, 1000), (2000, -1000), (S + 1000, -1000),
   (S + 1000, S - 1000), (S - 2000, S - 1000), (S - 2000, S + 1000), (-1000, S + 1000), repeated
   12,500 times. That clips two opposite corners in turn, and took 77 seconds. As many vertices and
   parts at one corner took 0.6. A real road is unlikely to do this.
5. **Other slow cases.** Weeding 10,000 landmarks with about 180 mistakes took 77 seconds. Checking
   15,764 on a whole-number grid, in a given frame of 96 whole-number corners, took 19 seconds, and
   0.9 with the grid shifted by (1/7, 1/11).

## 2027-01-09, at eed0ead: one bug

### Bug
1. **A program that warps or trims a line can't be released.**
   - **Input:** run `stet new app tool`, remove its sample rules and tests, and put README.md's
     first example in src/main.stet. In app, run `stet add PATH/TO/THIS/FOLDER local/rubbersheet`
     and then `stet release`.
   - **Right answer:** a release in out/. SPEC.md asks for a package that other programs import, and
     these are README.md's own instructions and example.
   - **What it did:** it exited with 1 and built nothing: "release: FAILED: the claim at
     deps/local.rubbersheet/src/polyline.stet:12 isn't proved", after "the step on crossing.stet:110
     isn't proved. The search reached its limit". The program's `stet prove` fails too.
   - **How far it goes:** it happens with each of `forward_line`, `backward_line`, `forward_trimmed`
     and `backward_trimmed`, so with README.md's trimming example too. It happened every time, on an
     idle machine, with Stet 20270105-b000e3838. `--fresh` and `--thorough` didn't help, and nor did
     running `stet prove deps` first (which passes) or copying proofs/found/ into the program.
   - **What works:** a program that only maps points is released, and so is the weeding example.
     `stet build` works, and gives the right answers. `stet prove --thorough` and `stet release`
     pass in the package itself, so the gate doesn't see this.

### What I tried
- Releasing programs that import the package, as above.
- Rules 3 and 4 of NOTES.md, on 360,000 random warps of up to 60 landmarks, against my own list of
  the first folds and their cures. No warp folded, no refusal blamed a fold that flips had made, and
  folds with a flip each were always cured by just those flips. But see gap 8.
- 100,000 landmarks in 13 layouts, such as wobbly roads, survey tracks, towns and a ring. The
  slowest was a wobbly north-south road, which built in 16 seconds and was checked in 19. With
  20,000 whose targets were shaken, bent, mirrored or mistyped, no build or refusal took over 6.
- The same map in whole numbers, decimals, floats, 3600ths, and huge and tiny numbers, in given and
  fitted frames, with lines of 100,000 vertices both ways. No call took much over 3 seconds.
- Reducing 12,000 fractions of up to 2,700 digits, since `gcd` isn't proved. All agreed with Python.
- Weeding noisy scans, mistyped or swapped corner landmarks, and neighboring mistakes.

### For the owner to decide
These follow on from the five above. README.md or NOTES.md allows each, but it could hurt a user.

6. **Two neighboring mistakes vouch for each other, even in a pinned frame.** Pin (0, 0) to
   (100, 100), with a tolerance of 2. Take the mistakes (50, 50) → (60, 50) and (51, 50) → (61, 50),
   and then (20, 20), (80, 20), (80, 80), (20, 80) and (50, 30), which each stay put. The check
   lists both mistakes last. Weeding drops all five good landmarks, and keeps both mistakes. With
   such a pair among 5 to 50 good ones, it kept a mistake in at least 96% of my trials, so more
   landmarks hardly help. Clicking one wrongly matched feature twice would do this.
7. **Landmarks along one road can fit a frame that mirrors the map, with no warning.** Fit the
   corners of (0, 0) to (1000, 1000) to (300, 501) → (300, 499) and (700, 501) → (700, 499), with
   (100, 500), (500, 500) and (900, 500) staying put. No landmark moves by more than 2, yet
   (500, 900) goes to (500, 100). Every miss is 0, and weeding drops nothing. With five landmarks
   along a road and errors of up to 2, two thirds of the accepted warps moved that point by over
   100. `:no_fit` says "too much in line", but it's only given when they're exactly in line.
8. **A refusal can name just a triangle that one flip would have cured.** Pin (-1000, 0), (2000, 0),
   (500, 3000). Take (741, 300), (349, 551) → (139, 597), (734, 553), (502, 27),
   (444, 708) → (192, 515), (791, 389) → (560, 223), (66, 247) → (560, 278) and
   (954, 255) → (529, 389), where those with no arrow stay put. The answer is "landmarks [1, 3, 6]
   would fold the sheet". One flip of the Delaunay triangles cures that fold, while the folds
   1-2-4, 0-2-5 and 2-5-7 have no such cure and aren't named. Refusing is right, since all 7,566
   triangulations fold, and no single flip is left by the end. But a reader of rule 4 wouldn't
   expect that list. About 1 refusal in 10,000 named a landmark only for such a fold.
