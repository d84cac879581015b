// Cures folds by flipping edges. A fold is a face that's inverted or flat on the target.

import graph { Network }
import ./mesh { Face, Flip, Mesh }
import ./sheet { Sheet }

// One flip may only move a fold, or make room, so that the next can cure it. On random warps,
// chains of two flips cured many more than single ones did, and three cured a few more. Each
// further flip makes the search several times longer.
const longest_chain = 3

// Cures what folds it can, and returns the rest, each of which was in the mesh from the start.
// Every face stays upright on the source.
pub fn unfold(edit mesh: Mesh, source: Sheet, target: Sheet) -> List<Face> {
  claim are_folds(result, mesh, target)

  original = copy mesh
  folds = reduce_folds(edit mesh, source, target)
  if folds.is_empty() { return folds }

  // Flips that end in a fold may have moved it off the landmark that's at fault, and onto good
  // ones. So they're undone, apart from plain cures.
  mesh.revert_around(folds, original)
  cure_singly(edit mesh, source, target)
  find_folds(mesh, target)
}

// Flips edges for as long as that leaves fewer folds, and returns the folds that remain.
fn reduce_folds(edit mesh: Mesh, source: Sheet, target: Sheet) -> List<Face> {
  claim are_folds(result, mesh, target)

  cure_singly(edit mesh, source, target)
  var folds = find_folds(mesh, target)

  // Short chains go first, so that the mesh stays as close to Delaunay as it can.
  for length in 1..=longest_chain {
    if folds.is_empty() { break }
    cure_by_chains(edit mesh, source, target, folds, length)
    folds = find_folds(mesh, target)
  }

  folds
}

// Cures every fold that one flip can, and makes no new one. This has to come before any chain,
// since a flip that only merges two folds may use up the faces that their cures need.
fn cure_singly(edit mesh: Mesh, source: Sheet, target: Sheet) {
  var folds = find_folds(mesh, target)
  while not folds.is_empty() {
    cures = folds
      .flat_map(fold => fold.rotations().filter_map(side => mesh.flip_of(side)))
      .filter(flip => flip.after.all(face => source.is_upright(face) and target.is_upright(face)))

    var changed = List<Face>()
    for flip in most_at_once(cures) {
      mesh.apply(flip)
      changed.extend(flip.after)
    }

    folds = folds_near(mesh, target, changed, 1)
  }
}

// Returns as many of the flips as can be made when no two may share a face.
fn most_at_once(flips: [Flip]) -> List<Flip> {
  var numbers = Map<Face, Int>(), pairs = List<(Int, Int)>()
  for flip in flips {
    one = numbers.get_or_insert(flip.before[0].from_lowest(), numbers.size)
    other = numbers.get_or_insert(flip.before[1].from_lowest(), numbers.size)
    pairs.push((one, other))
  }

  network = Network.undirected(numbers.size, pairs) else panic("every face has been numbered")
  partners = network.maximum_matching()
  var chosen = List<Flip>()
  for i, (one, other) in pairs {
    if partners[one] == u32(other) { chosen.push(flips[i]) }
  }

  chosen
}

// Makes chains of up to `length` flips, until there's none that leaves fewer folds.
fn cure_by_chains(
  edit mesh: Mesh,
  source: Sheet,
  target: Sheet,
  take folds: List<Face>,
  length: Int,
) {
  while not folds.is_empty() {
    var changed = List<Face>()
    for fold in folds {
      if not mesh.has(fold) { continue }
      for side in sides_near(mesh, fold) {
        chain = extend(edit mesh, source, target, Chain { flips_left: length }, side) else continue
        changed.extend(chain.border)
        break
      }
    }

    // A cure may open up another, but only for a fold whose chains can reach what has changed. They
    // start up to one face away from it, and each flip takes in one more.
    folds = folds_near(mesh, target, changed, length + 1)
  }
}

// Returns the folds that are at most `reach` faces away from one of these.
fn folds_near(mesh: Mesh, target: Sheet, faces: [Face], reach: Int) -> List<Face> {
  mesh.faces_near(faces, reach).filter(face => not target.is_upright(face))
}

// Whether these are all the faces that are inverted or flat on the target, and no others.
pub spec fn are_folds(folds: [Face], mesh: Mesh, target: Sheet) -> Bool {
  every face: Face {
    folds.has(face) == (mesh.has(face) and face.starts_lowest() and not target.has_upright(face))
  }
}

fn find_folds(mesh: Mesh, target: Sheet) -> List<Face> {
  claim are_folds(result, mesh, target)

  mesh.faces().filter(face => not target.is_upright(face))
}

fn count_folds(faces: [Face], target: Sheet) -> Int {
  faces.count(face => not target.is_upright(face))
}

// Returns the edges of a fold, and then the other edges of the faces next to it.
fn sides_near(mesh: Mesh, fold: Face) -> List<Face> {
  fold.rotations() + mesh.neighbors(fold).flat_map(neighbor => neighbor.other_sides())
}

// A chain of flips that's being tried. `border` has the edges around the faces that it has changed.
data Chain { flips_left: Int, folds_added: Int = 0, border: List<Face> = [] }

// Flips the first edge of `side`, and goes on around the chain's border until there are fewer folds
// than the chain began with. Returns the whole chain, or none, with the faces as they were.
fn extend(edit mesh: Mesh, source: Sheet, target: Sheet, chain: Chain, side: Face) -> Chain? {
  decreases chain.flips_left

  face = try mesh.face_on(side.a, side.b)
  flip = try mesh.flip_of(face)
  if not flip.after.all(new_face => source.is_upright(new_face)) { return none }

  longer = Chain {
    flips_left: chain.flips_left - 1,
    folds_added: chain.folds_added
      + count_folds(flip.after, target)
      - count_folds(flip.before, target),
    border: flip.after.flat_map(new_face => new_face.other_sides()) + chain.border,
  }

  if longer.folds_added >= 0 and longer.flips_left <= 0 { return none }
  mesh.apply(flip)
  if longer.folds_added < 0 { return longer }
  for next in longer.border {
    // allow(deep-input): `flips_left` starts at no more than `longest_chain`.
    if extend(edit mesh, source, target, longer, next) is some(whole) { return whole }
  }

  mesh.apply(flip.reversed())
  none
}
