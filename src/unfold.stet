// Cures folds by flipping edges. A fold is a face that's inverted or flat on the target.

import ./mesh { Face, Mesh }
import ./sheet { Sheet }

// One flip may only move a fold, or make room, so that the next can cure it. On random warps,
// chains of two flips cured many more than single ones did, and three cured a few more. Each
// further flip makes the search several times longer.
const longest_chain = 3

// Flips edges for as long as that leaves fewer folds, and returns the folds that remain. Every face
// stays upright on the source.
pub fn unfold(edit mesh: Mesh, source: Sheet, target: Sheet) -> List<Face> {
  claim are_folds(result, mesh, target)

  var folds = find_folds(mesh, target)

  // Short chains go first, so that the mesh stays as close to Delaunay as it can.
  var length = 1
  while length <= longest_chain and not folds.is_empty() {
    for fold in folds {
      if not mesh.has(fold) { continue }
      for side in sides_near(mesh, fold) {
        if extend(edit mesh, source, target, Chain { flips_left: length }, side) { break }
      }
    }

    remaining = find_folds(mesh, target)
    if remaining.size == folds.size { length += 1 }
    folds = remaining
  }

  folds
}

// Whether these are all the faces that are inverted or flat on the target, and no others.
pub spec fn are_folds(folds: [Face], mesh: Mesh, target: Sheet) -> Bool {
  every face: Face {
    folds.has(face) == (mesh.has(face) and face.starts_lowest() and not target.has_upright(face))
  }
}

fn find_folds(mesh: Mesh, target: Sheet) -> List<Face> {
  claim are_folds(result, mesh, target)

  mesh.faces().filter(face => not target.is_upright(face))
}

fn count_folds(faces: [Face], target: Sheet) -> Int {
  faces.count(face => not target.is_upright(face))
}

// Returns the edges of a fold, and then the other edges of the faces next to it.
fn sides_near(mesh: Mesh, fold: Face) -> List<Face> {
  neighbors = fold.rotations().filter_map(side => mesh.across(side))
  fold.rotations() + neighbors.flat_map(neighbor => neighbor.other_sides())
}

// A chain of flips that's being tried. `rim` has the edges around the faces that it has changed.
data Chain { flips_left: Int, folds_added: Int = 0, rim: List<Face> = [] }

// Flips the first edge of `side`, and goes on around the chain's rim until there are fewer folds
// than the chain began with. Returns false, with the faces as they were, if there's no way to.
fn extend(edit mesh: Mesh, source: Sheet, target: Sheet, chain: Chain, side: Face) -> Bool {
  decreases chain.flips_left

  face = mesh.face_on(side.a, side.b) else return false
  flip = mesh.flip_of(face) else return false
  if not flip.after.all(new_face => source.is_upright(new_face)) { return false }

  longer = Chain {
    flips_left: chain.flips_left - 1,
    folds_added: chain.folds_added
      + count_folds(flip.after, target)
      - count_folds(flip.before, target),
    rim: flip.after.flat_map(new_face => new_face.other_sides()) + chain.rim,
  }

  if longer.folds_added >= 0 and longer.flips_left <= 0 { return false }
  mesh.apply(flip)
  if longer.folds_added < 0 { return true }
  for next in longer.rim {
    // allow(deep-input): `flips_left` starts at no more than `longest_chain`.
    if extend(edit mesh, source, target, longer, next) { return true }
  }

  mesh.apply(flip.reversed())
  false
}
