// Landmarks, and the frame around them. All that it takes to fit a frame is in fitting/.

import ./outline { Outline }
import ./point { Point }

part fitting/fitter

// A pair of matching points: where a feature is on the old sheet, and where it belongs.
pub data Landmark { source: Point, target: Point }

// The edge of the sheet: a convex polygon on the source, and the one that it's stretched to.
pub type Frame { internal readonly source: Outline, internal readonly target: Outline }
  where source.corners.size == target.corners.size
  claim @source.sense == 1

pub type FrameError = source_not_convex | target_not_convex | no_fit

pub FrameError is Shown {
  fn text(self) -> Text {
    match self {
      :source_not_convex => "the frame's source points aren't the corners of a convex polygon"
      :target_not_convex => "the frame's target points aren't the corners of a convex polygon"
      :no_fit => "the landmarks are too few, or too much in line, to fit a frame to"
    }
  }
}

// Makes a frame from three or more corners and their partners, listed in order around it. The
// targets may run the other way from the sources, as they do when y points down in a scan and up in
// a map. The list may end with its first corner again, as an outline in a map file does.
pub fn Frame.new(corners: [Landmark]) -> Frame fails FrameError {
  claim if succeeds {
    every pair: Landmark { result.has_corner(pair) == corners.has(pair) }
  }

  (ordered, source) = in_frame_order(corners, corner => corner.source)
  target = Outline.of(ordered.map(corner => corner.target)) else fail :target_not_convex
  Frame { source, target }
}

// Returns the outline that any frame with these corners has on the source.
pub fn source_outline(corners: [Point]) -> Outline fails FrameError {
  claim if succeeds {
    result.sense == 1 and every p: Point { result.corners.has(p) == corners.has(p) }
  }

  in_frame_order(corners, corner => corner).1
}

// Returns the corners counterclockwise from the leftmost, and their outline on the source. Every
// frame keeps them in that order, so that a warp doesn't depend on how they were listed.
fn in_frame_order<T: Copy + Equal>(corners: [T], source_of: fn(T) -> Point) -> (List<T>, Outline)
    fails FrameError {
  ring = without_closing(corners)
  given = Outline.of(ring.map(source_of)) else fail :source_not_convex
  var first = 0
  for i, corner in given.corners {
    if corner.precedes(given.corners[first]) { first = i }
  }

  ordered = listed_from(ring, first, given.sense)
  outline = Outline.of(ordered.map(source_of)) else panic("it's the same polygon")
  if outline.sense != 1 { panic("the corners were put in counterclockwise order") }
  (ordered, outline)
}

// Leaves out the last corner if it repeats the first.
fn without_closing<T: Equal>(corners: [T]) -> [T] {
  claim every corner: T { result.has(corner) == corners.has(corner) }

  if corners is [first, .., last] and first == last { corners[..corners.size - 1] } else { corners }
}

// Goes once around the corners, forward if `step` is 1 and backward if it's -1.
fn listed_from<T: Copy + Equal>(corners: [T], first: Size, step: Int) -> List<T> {
  require first < corners.size, step == 1 or step == -1
  claim every corner: T { result.has(corner) == corners.has(corner) }

  rotated = corners[first..] + corners[..first]
  if step == 1 { rotated } else { rotated[..1] + rotated[1..].reversed() }
}

// Makes a frame that stays where it is, for a source and a target in the same coordinates.
pub fn Frame.pinned(corners: [Point]) -> Frame fails FrameError {
  claim if succeeds {
    every pair: Landmark {
      result.has_corner(pair) == (corners.has(pair.source) and pair.target == pair.source)
    }
  }

  Frame(corners.map(corner => Landmark { source: corner, target: corner }))
}

// Returns the corners and their partners, counterclockwise around the source.
pub fn Frame.corners(self) -> List<Landmark> {
  claim every pair: Landmark { result.has(pair) == @has_corner(pair) }

  List.filled_by(@source.corners.size, i => {
    Landmark { source: @source.corners[i], target: @target.corners[i] }
  })
}

pub spec fn Frame.has_corner(self, pair: Landmark) -> Bool {
  any i in 0..@source.corners.size {
    @source.corners[i] == pair.source and @target.corners[i] == pair.target
  }
}

// Returns the four corners of the upright rectangle that has these two as opposite corners.
pub fn rectangle(corner: Point, opposite: Point) -> List<Point> {
  [corner, Point(opposite.x(), corner.y()), opposite, Point(corner.x(), opposite.y())]
}
