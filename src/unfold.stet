// Cures folds by flipping edges. A fold is a face that's inverted or flat on the target.

import ./mesh { Face, Mesh }
import ./sheet { Sheet }

// One flip may only move a fold to where the next can cure it. On random warps, chains of two
// flips cured many more than single ones did, and chains longer than this hardly any more.
const longest_chain = 3

// Flips edges for as long as that leaves fewer folds, and returns the folds that remain. Every face
// stays upright on the source.
pub fn unfold(edit mesh: Mesh, source: Sheet, target: Sheet) -> List<Face> {
  var folds = find_folds(mesh, target)

  // Short chains go first, so that the mesh stays as close to Delaunay as it can.
  var length = 1
  while length <= longest_chain and not folds.is_empty() {
    for fold in folds {
      if mesh.has(fold) {
        _ = try_chains(edit mesh, source, target, fold.rotations(), length, 0)
      }
    }

    remaining = find_folds(mesh, target)
    if remaining.size == folds.size { length += 1 }
    folds = remaining
  }

  folds
}

fn find_folds(mesh: Mesh, target: Sheet) -> List<Face> {
  mesh.faces().filter(face => not target.is_upright(face))
}

// Looks for a chain of up to `length` flips that leaves fewer folds, counting the `added` ones that
// the chain has made so far. It starts with the first edge of one of `sides`, and follows the fold
// from there. Returns false, with the faces as they were, if there's no such chain.
fn try_chains(
  edit mesh: Mesh,
  source: Sheet,
  target: Sheet,
  sides: [Face],
  length: Int,
  added: Int,
) -> Bool {
  decreases length

  if length <= 0 { return false }
  for side in sides {
    flip = mesh.flip_of(side) else continue
    if not flip.after.all(face => source.is_upright(face)) { continue }

    new_folds = flip.after.filter(face => not target.is_upright(face))
    net = added + new_folds.size - flip.before.count(face => not target.is_upright(face))
    mesh.apply(flip)
    if net < 0 { return true }

    outer_sides = new_folds.flat_map(fold => copy fold.rotations()[1..])

    // allow(deep-input): `length` starts at no more than `longest_chain`.
    if try_chains(edit mesh, source, target, outer_sides, length - 1, net) { return true }
    mesh.apply(flip.reversed())
  }

  false
}
