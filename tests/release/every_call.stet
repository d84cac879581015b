// A program that makes each of the package's calls, for test/release.sh to release.

import rubbersheet {
  Fraction, Frame, Framing, Landmark, Point, Warp, check_landmarks, rectangle, weed_landmarks,
}

fn pair(x: Int, y: Int, east: Int, north: Int) -> Landmark {
  Landmark { source: Point.at(x, y), target: Point.at(east, north) }
}

fn main() {
  half = Fraction.from_float(0.5) else panic("it's finite")
  third = Fraction.parse("1/3") else panic("it's a ratio")
  ratio = half.add(third).div(half.sub(third).mul(Fraction(2))) else panic("it isn't 0")
  Console.print("{ratio} {ratio.to_float() else 0.0} {half.compare(third)}")

  point = Point.parse("6", "2.0") else panic("they're numbers")
  Console.print("{Point(point.y(), point.x())}")

  square = rectangle(Point.at(0, 0), Point.at(12, 12))
  warp = Warp(Frame(Frame.pinned(square).corners()), [pair(6, 6, 8, 4)])
  Console.print("{warp.pieces().size}")
  Console.print("{warp.forward(point)} {warp.backward(Point.at(8, 4))}")
  Console.print("{warp.forward_line([Point.at(0, 3), Point.at(12, 3)])}")
  Console.print("{warp.backward_line([Point.at(0, 3), Point.at(7, 2)])}")
  Console.print("{warp.forward_trimmed([Point.at(-6, 3), Point.at(6, 3)]).parts}")
  Console.print("{warp.backward_trimmed([Point.at(8, 4), Point.at(16, 8)]).parts}")

  landmarks = [pair(2, 2, 3, 2), pair(10, 2, 11, 2), pair(6, 10, 7, 10), pair(6, 5, 7, 5)]
  Console.print("{Frame.fitted(square, landmarks).corners()[0].target}")

  (framing, mistyped) = (Framing.corners(square), landmarks[..] + [pair(6, 7, 70, 7)])
  Console.print("{check_landmarks(framing, mistyped).size}")
  Console.print("{weed_landmarks(:frame(Frame.pinned(square)), mistyped, Fraction(2)).kept}")
}
