import random
import ./delaunay
import ./frame { rectangle }
import ./outline { Outline }
import ./point { Point }

fn sheet(points: [Point]) -> Sheet {
  outline = Outline.of(rectangle(Point.at(0, 0), Point.at(20, 20))) else panic("it's convex")
  Sheet(outline, points)
}

// Returns a source and a target, whose points are up to 3 apart each way.
fn shaken(seed: Int, count: Size) -> (Sheet, Sheet) {
  var rng = random.new(seed), sources = List<Point>(), targets = List<Point>()
  while sources.size < count {
    (x, y) = (rng.between(4, 16), rng.between(4, 16))
    if sources.has(Point.at(x, y)) { continue }
    sources.push(Point.at(x, y))
    targets.push(Point.at(x + rng.between(-3, 3), y + rng.between(-3, 3)))
  }

  (sheet(sources), sheet(targets))
}

// Tries every edge, and counts the folds of the whole mesh again.
fn can_one_flip_help(mesh: Mesh, source: Sheet, target: Sheet) -> Bool {
  for side in mesh.sides() {
    var flipped = copy mesh
    flipped.apply(mesh.flip_of(side) else continue)
    is_sound = flipped.faces().all(face => source.is_upright(face))
    if is_sound and find_folds(flipped, target).size < find_folds(mesh, target).size { return true }
  }

  false
}

type Count = Int where 0 <= it <= 12

test "no fold remains that one flip would cure" (seed: Int, count: Count) {
  (source, target) = shaken(seed, count)
  start = delaunay.triangulate(source)
  var mesh = copy start
  folds = unfold(edit mesh, source, target)
  expect folds == find_folds(mesh, target) and folds.size <= find_folds(start, target).size
  expect not can_one_flip_help(mesh, source, target)
  expect mesh.faces().size == start.faces().size
  expect mesh.faces().all(face => source.is_upright(face))

  // An edge is only flipped for a cure.
  if folds.size == find_folds(start, target).size {
    expect Set.of(mesh.faces()) == Set.of(start.faces())
  }
}

// In these, a late chain of flips opens up a single flip for a fold that had already been tried.
test "the search goes on for as long as it makes progress" {
  (seed, count) = each((257, 8), (291, 12))
  (source, target) = shaken(seed, count)
  var mesh = delaunay.triangulate(source)
  _ = unfold(edit mesh, source, target)
  expect not can_one_flip_help(mesh, source, target)
}

test "some folds that no one flip helps are cured by a chain" {
  var cured = 0
  for seed in 0..200 {
    (source, target) = shaken(seed, 5)
    var mesh = delaunay.triangulate(source)
    if find_folds(mesh, target).is_empty() or can_one_flip_help(mesh, source, target) { continue }
    if unfold(edit mesh, source, target).is_empty() { cured += 1 }
  }

  expect cured > 0
}

test "a lone fold that one flip cures costs only that flip" {
  var tried = 0
  for seed in 0..200 {
    (source, target) = shaken(seed, 5)
    start = delaunay.triangulate(source)
    if find_folds(start, target).size != 1 or not can_one_flip_help(start, source, target) {
      continue
    }

    var mesh = copy start
    expect unfold(edit mesh, source, target).is_empty()
    expect mesh.faces().count(face => not start.has(face)) == 2
    tried += 1
  }

  expect tried >= 10
}

// Only the folds near a cure are tried again, so this tries all of them.
test "no chain of flips is left that would help" {
  for seed in 0..30 {
    (source, target) = shaken(seed, 30)
    var mesh = delaunay.triangulate(source)
    length = seed % longest_chain + 1
    cure_by_chains(edit mesh, source, target, find_folds(mesh, target), length)
    for side in find_folds(mesh, target).flat_map(fold => sides_near(mesh, fold)) {
      expect extend(edit mesh, source, target, Chain { flips_left: length }, side) is none
    }
  }
}
