// Curing folds by flips, and refusing those that remain.

import random
import rubbersheet { Landmark, Point, Refusal, Warp }
import ./fixtures { landmark, pinned_square }
import ./model
import ./scenes { Scene, View, refusal_of }

fn has_edge(warp: Warp, a: Point, b: Point) -> Bool {
  warp.pieces().any(piece => piece.source.has(a) and piece.source.has(b))
}

test "an inverted or flattened triangle is cured by a flip" {
  (left, right) = (landmark(40, 50, 40, 50), landmark(60, 50, 60, 50))
  others = [left, right, landmark(50, 20, 50, 20)]
  unmoved = Warp(pinned_square(100), others + [landmark(50, 55, 50, 55)])
  expect has_edge(unmoved, left.source, right.source)

  // The middle landmark moves onto the line between its neighbors, or across it.
  middle = landmark(50, 55, 50, each(50, 45))
  warp = Warp(pinned_square(100), others + [middle])
  expect not has_edge(warp, left.source, right.source)
  expect warp.forward(middle.source) == middle.target
}

test "landmarks that change places on the frame are named, with their triangle's third corner" {
  landmarks = [
    landmark(5, 2, 5, 2),
    landmark(5, 9, 5, 9),
    landmark(6, 0, 4, 0),
    landmark(4, 0, 6, 0),
  ]
  expect Warp(pinned_square(10), landmarks) fails Refusal { reason: :fold, landmarks: [0, 2, 3] }
}

// Each site has two landmarks on the frame's bottom edge and one above them. Where those two change
// places, no flip can help.
test "every fold is named, by the indexes that were given" (are_swapped: [Bool; 5], seed: Int) {
  var given = List<(Landmark, Bool)>()
  for site, is_swapped in are_swapped {
    (x, shift) = (100 + 200 * site, if is_swapped { 4 } else { 0 })
    given.push((landmark(x - 2, 0, x - 2 + shift, 0), is_swapped))
    given.push((landmark(x + 2, 0, x + 2 - shift, 0), is_swapped))
    given.push((landmark(x, 3, x, 3), is_swapped))
    given.push((landmark(x, 50, x, 50), false))
  }

  // Some are given twice, and one is a corner of the frame, so the mesh has fewer vertices.
  var rng = random.new(seed)
  for _ in 0..6 { given.push(given[rng.below(given.size)]) }
  given.push((landmark(0, 0, 0, 0), false))
  rng.shuffle(edit given)

  offenders = List<Size>.filled_by(given.size, i => i).filter(i => given[i].1)
  expected: Refusal? = if offenders.is_empty() {
    none
  } else {
    Refusal { reason: :fold, landmarks: offenders }
  }

  expect refusal_of(pinned_square(1_000), given.map(entry => entry.0)) == expected
}

test "a mistyped landmark is named, with only its neighbors" {
  var landmarks = List.filled_by(81, i => {
    (x, y) = (10 + i / 9 * 10, 10 + i % 9 * 10)
    landmark(x, y, x, y)
  })

  landmarks[40] = landmark(50, 50, 85, 52)
  frame = pinned_square(100)
  _ = Warp(frame, landmarks) catch refusal {
    expect refusal.reason == :fold and refusal.landmarks.has(40)
    expect refusal.landmarks.all(i => 3 <= i / 9 <= 7 and 3 <= i % 9 <= 5)
    return
  }

  panic("the warp should have been refused")
}

test "landmarks that agree with the frame are never refused" (scene: Scene) {
  still = Scene { ..scene, moves: scene.moves.map(move => scenes.Move { ..move, right: 0, up: 0 }) }
  _ = Warp(still.frame(), still.landmarks())
}

test "crowded landmarks are refused only with cause, and edges flipped only for a fold" {
  var flipped = 0, refused = 0
  for seed in 0..60 {
    scene = Scene.crowded(seed)
    (warp, landmarks) = scene.build()
    corners = scene.frame().corners()
    before = scenes.unflipped(corners, landmarks)
    has_fold = before.any(piece => model.is_fold(piece, scenes.target_sense(corners)))
    expect (Set.of(warp.pieces()) != Set.of(before)) == has_fold
    if has_fold { flipped += 1 }
    if landmarks.size < scene.moves.size { refused += 1 }
  }

  // Both outcomes were really tried.
  expect flipped >= 10 and refused >= 10
}

test "mirroring the target or seeing it in perspective changes no verdict" (scene: Scene) {
  plain = Scene { ..scene, view: View.same }
  expect refusal_of(scene.frame(), scene.landmarks())
    == refusal_of(plain.frame(), plain.landmarks())
}

// The last landmark crosses the line between the first two. It's also joined to two far ones, and
// can only be freed from them once the edge between those has been flipped.
test "a fold is cured after a flip beside it has made room" {
  still = [(490, 500), (510, 500), (500, 470), (700, 540), (300, 540), (500, 960)]
  moved = landmark(500, 505, 500, 495)
  warp = Warp(pinned_square(1_000), still.map(((x, y)) => landmark(x, y, x, y)) + [moved])
  expect warp.forward(moved.source) == moved.target
}

// Two folds here share an edge. Flipping that one leaves fewer folds, but takes away their cures.
test "three folds that each have a flip of their own are cured" {
  landmarks = [
    landmark(45, 43, 34, 42),
    landmark(34, 49, 46, 56),
    landmark(80, 26, 74, 15),
    landmark(45, 82, 51, 86),
    landmark(26, 16, 21, 22),
    landmark(16, 76, 23, 66),
    landmark(59, 75, 48, 71),
    landmark(15, 47, 3, 55),
  ]

  expect refusal_of(pinned_square(100), landmarks) is none
}

// Flips can move this typo's folds onto a triangle of two good landmarks and a corner of the frame.
test "a mistyped landmark is named, though its folds could be moved to others" {
  good = [
    landmark(82, 71, 80, 71),
    landmark(73, 80, 74, 78),
    landmark(31, 48, 29, 46),
    landmark(63, 27, 63, 27),
    landmark(34, 37, 35, 39),
  ]

  expect refusal_of(pinned_square(100), [landmark(84, 75, 85, 76)] + good) is none
  refusal = refusal_of(pinned_square(100), [landmark(84, 75, 70, 76)] + good)
  expect refusal?.reason == :fold
  expect (refusal?.landmarks else []).has(0)
}

test "a fold that needs a chain of three flips is cured" {
  landmarks = [
    landmark(13, 13, 18, 19),
    landmark(10, 8, 16, 6),
    landmark(18, 15, 13, 13),
    landmark(10, 11, 15, 16),
  ]
  expect refusal_of(pinned_square(20), landmarks) is none
}

// These landmarks are refused if the chains start after just one round of single cures.
test "a cure that another opens up is made before any chain" {
  landmarks = [
    landmark(13, 9, 16, 8),
    landmark(13, 12, 13, 16),
    landmark(16, 19, 19, 15),
    landmark(7, 12, 6, 15),
    landmark(4, 15, 1, 13),
  ]
  expect refusal_of(pinned_square(20), landmarks) is none
}
