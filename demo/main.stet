// Lines up a scanned town plan with a survey. The scan is in pixels, with y pointing down, and the
// survey is in meters, with y pointing up.

import rubbersheet { Frame, Landmark, Point, Warp, rectangle }

fn pair(x: Int, y: Int, east: Int, north: Int) -> Landmark {
  Landmark { source: Point.at(x, y), target: Point.at(east, north) }
}

const names: List<Text> = ["church", "mill", "bridge", "well", "inn"]

fn main() {
  var landmarks: List<Landmark> = [
    pair(200, 200, 5400, 2610),
    pair(800, 200, 6620, 2590),
    pair(500, 400, 6030, 2180),
    pair(200, 600, 5390, 1800),
    pair(800, 600, 6600, 1820),
  ]

  // Nobody surveyed the corners of the scan, so their partners are fitted to the landmarks.
  frame = Frame.fitted(rectangle(Point.at(0, 0), Point.at(1000, 800)), landmarks)
  warp = Warp(frame, landmarks)
  Console.print("The bridge is at {warp.forward(Point.at(500, 400))}.")

  oak = warp.forward(Point.at(333, 250))
  Console.print("The oak is at {oak}, which is {warp.backward(oak)} on the scan.")

  Console.print("A road that's straight on the scan runs through:")
  for vertex in warp.forward_line([Point.at(100, 300), Point.at(900, 300)]) {
    Console.print("  {vertex}")
  }

  _ = warp.forward(Point.at(1200, 50)) catch outside { Console.print("The farm is {outside}.") }

  // A slip of the pen puts the bridge far to the east of the mill and the inn.
  landmarks[2] = pair(500, 400, 6930, 2180)
  _ = Warp(frame, landmarks) catch refusal {
    suspects = refusal.landmarks.map(index => names[index]).join(", ")
    Console.print("With a typo, {refusal}. Check these: {suspects}.")
  }
}
