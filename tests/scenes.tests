// Generated warps. They're on a small grid, so that points often repeat, fall in line, share a
// circle or lie on the frame.

import random
import rubbersheet { Fraction, Frame, Landmark, Piece, Point, Refusal, Warp, rectangle }
import ./fixtures { points, square }
import ./model
import ./spots { Spot }

pub data Move { from: Spot<8>, right: Int where -3 <= it <= 3, up: Int where -3 <= it <= 3 }

// How the target is seen. Each keeps straight lines straight, so none of them adds or cures a fold.
pub type View = same | mirrored | in_perspective

pub type Shape = square | triangle | pentagon | octagon

pub data Scene { moves: List<Move>, view: View, shape: Shape } where moves.size <= 12

// Returns a scene with 12 moves. A generated Scene often has too few to fold.
pub fn Scene.crowded(seed: Int) -> Scene {
  var rng = random.new(seed)
  moves = List.filled_by(12, _ => {
    from = Spot<8> { x: rng.between(0, 8), y: rng.between(0, 8) }
    Move { from, right: rng.between(-3, 3), up: rng.between(-3, 3) }
  })

  Scene { moves, view: View.all[rng.below(3)], shape: Shape.all[rng.below(4)] }
}

pub fn Shape.corners(self) -> List<Point> {
  match self {
    :square => square(8)
    :triangle => points([(0, 0), (8, 0), (4, 8)])
    :pentagon => points([(0, 0), (8, 0), (8, 4), (4, 8), (0, 4)])
    :octagon => points([(2, 0), (6, 0), (8, 2), (8, 6), (6, 8), (2, 8), (0, 6), (0, 2)])
  }
}

// Returns the spot, or if the shape doesn't hold it, a point that's nearer the middle.
pub fn Shape.point(self, spot: Spot<8>) -> Point {
  var p = spot.point()
  while not model.holds(@corners(), p) { p = model.between(p, Point.at(4, 4), Fraction(1, 2)) }
  p
}

// Returns where a move ends. One that starts on an edge slides along it, and a corner stays put.
fn Shape.end_of(self, move: Move) -> Point {
  (corners, start) = (@corners(), @point(move.from))
  match model.edges_through(corners, start) {
    [] => Point(start.x().add(Fraction(move.right, 2)), start.y().add(Fraction(move.up, 2)))
    [edge] => {
      (a, b) = (corners[edge], corners[(edge + 1) % corners.size])
      part = Fraction(move.right, 16)
      Point(start.x().add(b.x().sub(a.x()).mul(part)), start.y().add(b.y().sub(a.y()).mul(part)))
    }
    else => start
  }
}

pub fn View.show(self, p: Point) -> Point {
  match self {
    :same => p
    :mirrored => Point(p.y().add(Fraction(500_000)), p.x().mul(Fraction(7, 3)))
    :in_perspective => {
      shrink = Fraction(10).div(p.x().add(Fraction(11))) else panic("x is never as low as -11")
      Point(p.x().mul(shrink), p.y().mul(shrink))
    }
  }
}

pub fn Scene.frame(self) -> Frame {
  Frame(@shape.corners().map(corner => Landmark { source: corner, target: @view.show(corner) }))
}

pub fn Scene.landmarks(self) -> List<Landmark> {
  @moves.map(move => {
    Landmark { source: @shape.point(move.from), target: @view.show(@shape.end_of(move)) }
  })
}

pub fn Scene.build(self) -> (Warp, List<Landmark>) { build_accepted(@frame(), @landmarks()) }

// Drops an offending landmark until the warp is accepted, as a user would, and returns the rest.
// Each refusal has to be deserved, or a package that refused good landmarks would pass unnoticed.
pub fn build_accepted(frame: Frame, take landmarks: List<Landmark>) -> (Warp, List<Landmark>) {
  loop {
    warp = Warp(frame, landmarks) catch refusal {
      expect_deserved(frame, landmarks, refusal)
      _ = landmarks.remove(refusal.landmarks[0])
      continue
    }

    expect model.screened(frame.corners(), landmarks) is none
    return (warp, landmarks)
  }
}

fn expect_deserved(frame: Frame, landmarks: [Landmark], refusal: Refusal) {
  corners = frame.corners()
  if model.screened(corners, landmarks) is some(expected) {
    expect refusal == expected
  } else {
    expect refusal.reason == :fold
    (pieces, sense) = (unflipped(corners, landmarks), target_sense(corners))
    expect not model.is_within_one_flip(pieces, sense)

    // Someone is named, and each of them is a corner of a fold with others who are, or the frame.
    // That fold was there before any flip, so it's the landmarks' own doing.
    named = refusal.landmarks.map(i => landmarks[i].source)
    allowed = named + corners.map(pair => pair.source)
    folds =
      pieces.filter(piece => model.is_fold(piece, sense) and piece.source.all(p => allowed.has(p)))
    expect not named.is_empty()
    expect named.all(p => folds.any(fold => fold.source.has(p)))
  }
}

pub fn target_sense(corners: [Landmark]) -> Int {
  model.sign(model.area(corners[0].target, corners[1].target, corners[2].target))
}

// Returns the pieces as they are before any flip. They come from a warp that moves nothing.
pub fn unflipped(corners: [Landmark], landmarks: [Landmark]) -> List<Piece> {
  partners = Map.of(corners + landmarks, pair => (pair.source, pair.target))
  frame = Frame.pinned(corners.map(pair => pair.source))
  still = Warp(frame, landmarks.map(pair => Landmark { ..pair, target: pair.source }))
  still.pieces().map(piece => {
    [a, b, c] = piece.source
    Piece { ..piece, target: [partners[a], partners[b], partners[c]] }
  })
}

pub fn refusal_of(frame: Frame, landmarks: [Landmark]) -> Refusal? {
  _ = Warp(frame, landmarks) catch refusal { return refusal }
  none
}
