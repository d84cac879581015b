import random
import ./delaunay
import ./frame { rectangle }
import ./outline { Outline }
import ./point { Point, turn }
import ./tiling { check_tiling }

fn sheet(points: [Point]) -> Sheet {
  outline = Outline.of(rectangle(Point.at(0, 0), Point.at(20, 20))) else panic("it's convex")
  Sheet(outline, points)
}

// Returns a source and a target, whose points are up to 3 apart each way.
fn shaken(seed: Int, count: Size) -> (Sheet, Sheet) {
  var rng = random.new(seed), sources = List<Point>(), targets = List<Point>()
  while sources.size < count {
    (x, y) = (rng.between(4, 16), rng.between(4, 16))
    if sources.has(Point.at(x, y)) { continue }
    sources.push(Point.at(x, y))
    targets.push(Point.at(x + rng.between(-3, 3), y + rng.between(-3, 3)))
  }

  (sheet(sources), sheet(targets))
}

// Tries every edge, and counts the folds of the whole mesh again.
fn can_one_flip_help(mesh: Mesh, source: Sheet, target: Sheet) -> Bool {
  for side in mesh.sides() {
    var flipped = copy mesh
    flipped.apply(mesh.flip_of(side) else continue)
    is_sound = flipped.faces().all(face => source.is_upright(face))
    if is_sound and find_folds(flipped, target).size < find_folds(mesh, target).size { return true }
  }

  false
}

type Count = Int where 0 <= it <= 12

test "the search ends only when no flip would leave fewer folds" (seed: Int, count: Count) {
  (source, target) = shaken(seed, count)
  start = delaunay.triangulate(source)
  var mesh = copy start
  folds = reduce_folds(edit mesh, source, target)
  expect folds == find_folds(mesh, target) and folds.size <= find_folds(start, target).size
  expect not can_one_flip_help(mesh, source, target)
  expect mesh.faces().size == start.faces().size
  expect mesh.faces().all(face => source.is_upright(face))

  // An edge is only flipped for a cure.
  if folds.size == find_folds(start, target).size {
    expect Set.of(mesh.faces()) == Set.of(start.faces())
  }
}

// In these, a late chain of flips opens up a single flip for a fold that had already been tried.
test "the search goes on for as long as it makes progress" {
  (seed, count) = each((257, 8), (291, 12))
  (source, target) = shaken(seed, count)
  var mesh = delaunay.triangulate(source)
  _ = reduce_folds(edit mesh, source, target)
  expect not can_one_flip_help(mesh, source, target)
}

test "some folds that no one flip helps are cured by a chain" {
  var cured = 0
  for seed in 0..200 {
    (source, target) = shaken(seed, 5)
    var mesh = delaunay.triangulate(source)
    if find_folds(mesh, target).is_empty() or can_one_flip_help(mesh, source, target) { continue }
    if unfold(edit mesh, source, target).is_empty() { cured += 1 }
  }

  expect cured > 0
}

test "a lone fold that one flip cures costs only that flip" {
  var tried = 0
  for seed in 0..200 {
    (source, target) = shaken(seed, 5)
    start = delaunay.triangulate(source)
    if find_folds(start, target).size != 1 or not can_one_flip_help(start, source, target) {
      continue
    }

    var mesh = copy start
    expect unfold(edit mesh, source, target).is_empty()
    expect mesh.faces().count(face => not start.has(face)) == 2
    tried += 1
  }

  expect tried >= 10
}

// Only the folds near a cure are tried again, so this tries all of them.
test "no chain of flips is left that would help" {
  for seed in 0..30 {
    (source, target) = shaken(seed, 30)
    var mesh = delaunay.triangulate(source)
    length = seed % longest_chain + 1
    cure_by_chains(edit mesh, source, target, find_folds(mesh, target), length)
    for side in find_folds(mesh, target).flat_map(fold => sides_near(mesh, fold)) {
      expect extend(edit mesh, source, target, Chain { flips_left: length }, side) is none
    }
  }
}

// NOTES.md promises three flips, so this doesn't take its length from `longest_chain`.
test "the search ends only when no chain of three flips would help" {
  (source, target) = shaken(each(0..100), 12)
  var mesh = delaunay.triangulate(source)
  folds = reduce_folds(edit mesh, source, target)
  for side in folds.flat_map(fold => sides_near(mesh, fold)) {
    expect extend(edit mesh, source, target, Chain { flips_left: 3 }, side) is none
  }
}

// Returns a target on which each fold has a flip of its own that cures it. The flips are chosen
// first, and then the points wander wherever that keeps the flipped mesh upright, making folds.
fn curable_target(source: Sheet, seed: Int) -> Sheet {
  start = delaunay.triangulate(source)
  var rng = random.new(seed), cured = copy start, sides = start.sides()
  rng.shuffle(edit sides)
  for flip in sides.filter_map(side => start.flip_of(side)) {
    is_free = flip.before.all(face => cured.has(face))
    if is_free and flip.after.all(face => source.is_upright(face)) { cured.apply(flip) }
  }

  var points = copy source.points
  for _ in 0..100 * (points.size - 4) {
    vertex = rng.between(4, points.size - 1)
    p = Point.at(rng.between(1, 19), rng.between(1, 19))
    if folds_at(cured, points, vertex, p) == 0
        and folds_at(start, points, vertex, p) >= folds_at(start, points, vertex, points[vertex]) {
      points[vertex] = p
    }
  }

  sheet(points[4..])
}

// Counts the folds that a vertex would be a corner of, if it were at p.
fn folds_at(mesh: Mesh, points: [Point], vertex: Int, p: Point) -> Int {
  mesh.sides().count(side => side.a == vertex and turn(p, points[side.b], points[side.c]) <= 0)
}

fn expect_one_flip_each(seed: Int, count: Size) {
  source = shaken(seed, count).0
  target = curable_target(source, seed)
  start = delaunay.triangulate(source)
  var mesh = copy start
  expect unfold(edit mesh, source, target).is_empty()
  expect mesh.faces().count(face => not start.has(face)) == 2 * find_folds(start, target).size
}

test "folds that each have a flip of their own are all cured" (seed: Int, count: Count) {
  expect_one_flip_each(seed, count)
}

// Only about one target in a hundred has a flip that helps at first, but spoils the others.
test "they're all cured in a crowd too" { expect_one_flip_each(each(0..200), 11) }

test "a fold that remains was there from the start, and no flip would cure it" {
  (source, target) = shaken(each(0..100), 12)
  start = delaunay.triangulate(source)
  var mesh = copy start
  folds = unfold(edit mesh, source, target)
  expect folds.all(fold => start.has(fold))
  expect check_tiling(mesh, source)
  expect_no_single_cure(mesh, source, target)
}

test "single cures go on until there's none left, even one that another has opened up" {
  (source, target) = shaken(each(0..100), 30)
  var mesh = delaunay.triangulate(source)
  cure_singly(edit mesh, source, target)
  expect_no_single_cure(mesh, source, target)
}

fn expect_no_single_cure(mesh: Mesh, source: Sheet, target: Sheet) {
  for side in find_folds(mesh, target).flat_map(fold => copy fold.rotations()[..]) {
    flip = mesh.flip_of(side) else continue
    expect not flip.after.all(face => source.is_upright(face) and target.is_upright(face))
  }
}
