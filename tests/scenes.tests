// Generated warps. They're on a small grid, so that points often repeat, fall in line, share a
// circle or lie on the frame.

import rubbersheet { Fraction, Frame, Landmark, Point, Warp, rectangle }

pub data Spot { x: Int where 0 <= it <= 8, y: Int where 0 <= it <= 8 }
pub data Move { from: Spot, right: Int where -3 <= it <= 3, up: Int where -3 <= it <= 3 }

// How the target is seen. Each keeps straight lines straight, so none of them adds or cures a fold.
pub type View = same | mirrored | in_perspective

pub data Scene { moves: List<Move>, view: View } where moves.size <= 12

pub fn Spot.point(self) -> Point { Point.at(@x, @y) }

pub fn View.show(self, p: Point) -> Point {
  match self {
    :same => p
    :mirrored => Point(p.y().add(Fraction(500_000)), p.x().mul(Fraction(7, 3)))
    :in_perspective => {
      shrink = Fraction(10).div(p.x().add(Fraction(11))) else panic("x is never as low as -11")
      Point(p.x().mul(shrink), p.y().mul(shrink))
    }
  }
}

pub fn Scene.frame(self) -> Frame {
  corners = rectangle(Point.at(0, 0), Point.at(8, 8))
  Frame(corners.map(corner => Landmark { source: corner, target: @view.show(corner) }))
}

pub fn Scene.landmarks(self) -> List<Landmark> {
  @moves.map(move => {
    target = Point(moved(move.from.x, move.right), moved(move.from.y, move.up))
    Landmark { source: move.from.point(), target: @view.show(target) }
  })
}

// A coordinate that's on the frame stays there.
fn moved(coordinate: Int, halves: Int) -> Fraction {
  Fraction(2 * coordinate + if 0 < coordinate < 8 { halves } else { 0 }, 2)
}

pub fn Scene.build(self) -> (Warp, List<Landmark>) { build_accepted(@frame(), @landmarks()) }

// Drops an offending landmark until the warp is accepted, as a user would, and returns the rest.
pub fn build_accepted(frame: Frame, take landmarks: List<Landmark>) -> (Warp, List<Landmark>) {
  loop {
    warp = Warp(frame, landmarks) catch refusal {
      _ = landmarks.remove(refusal.landmarks[0])
      continue
    }

    return (warp, landmarks)
  }
}

pub fn landmark(x: Int, y: Int, to_x: Int, to_y: Int) -> Landmark {
  Landmark { source: Point.at(x, y), target: Point.at(to_x, to_y) }
}

pub fn pinned_square(side: Int) -> Frame {
  Frame.pinned(rectangle(Point.at(0, 0), Point.at(side, side)))
}
