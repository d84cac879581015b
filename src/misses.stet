// Checks landmarks against each other, by how far each is from where the others would put it.

import ./delaunay
import ./fraction { Fraction }
import ./frame { FrameError, Landmark }
import ./framing { Framing, LeaveOneOut }
import ./layout { in_vertex_order }
import ./point { Point }
import ./sheet { Sheet }
import ./surround { face_around }
import ./triangle { Triangle, carry }

// `offset` is the landmark's target minus the expected one.
pub data Miss { expected: Point, offset: Point, squared_length: Fraction }

// What a check found about the landmark with this index. It has no miss if it has no expected
// target.
pub data Finding { index: Size, miss: Miss? }

// Returns a finding for each landmark, with the longest miss first and those with none last.
pub fn check_landmarks(framing: Framing, landmarks: [Landmark]) -> List<Finding> fails FrameError {
  claim if succeeds {
    every index: Size {
      result.count(finding => finding.index == index) == Int(index < landmarks.size)
    }
  }

  claim if succeeds {
    every finding in result {
      finding.index < landmarks.size
        and if finding.miss is some(miss) { miss.is_exact(landmarks[finding.index].target) }
    }
  }

  expected = expected_targets(framing, landmarks)
  var findings = List.filled_by(landmarks.size, index => {
    pair = landmarks[index]
    Finding { index, miss: expected.get(pair.source).map(place => Miss(pair.target, place)) }
  })

  proof counts_each_index(findings)

  // The sort is stable, so copies of a landmark stay in the order of their indexes.
  findings.sort_with((a, b) => comes_before(landmarks[a.index], a.miss, landmarks[b.index], b.miss))
  findings
}

// Without this lemma, the search is long, and could run out in a program that imports the package.
proof fn counts_each_index(findings: [Finding]) {
  require every i, finding in findings { finding.index == i }
  claim every index: Size {
    findings.count(finding => finding.index == index) == Int(index < findings.size)
  }

  if not findings.is_empty() { counts_each_index(findings[..findings.size - 1]) }
}

internal fn Miss.new(target: Point, expected: Point) -> Miss {
  claim result.expected == expected and result.is_exact(target)

  offset = target.minus(expected)
  Miss { expected, offset, squared_length: offset.squared_length() }
}

spec fn Miss.is_exact(self, target: Point) -> Bool {
  @offset.is_step(@expected, target) and @offset.has_squared_length(@squared_length)
}

// Whether a check lists the one landmark before the other.
pub fn comes_before(one: Landmark, miss: Miss?, other: Landmark, other_miss: Miss?) -> Bool {
  order = match (miss, other_miss) {
    (some(a), some(b)) => a.squared_length.compare(b.squared_length)
    (some(_), none) => 1
    (none, some(_)) => -1
    (none, none) => 0
  }

  if order != 0 { return order > 0 }
  if one.source != other.source { return one.source.precedes(other.source) }
  one.target.precedes(other.target)
}

// Returns where the landmarks with other sources would put each source, if anywhere.
fn expected_targets(framing: Framing, landmarks: [Landmark]) -> Map<Point, Point> fails FrameError {
  outline = framing.outline()
  inside = Set.of(landmarks).keys().filter(pair => outline.holds(pair.source))
  by_source = inside.group_by(pair => pair.source)
  vertices = in_vertex_order(
    inside.filter(pair => by_source[pair.source].size == 1 and not outline.corners.has(pair.source))
  )

  sheet = Sheet(outline, vertices.map(pair => pair.source))
  mesh = delaunay.triangulate(sheet)
  frames = LeaveOneOut(framing, inside)

  var expected = Map<Point, Point>()
  for source, pairs in by_source {
    frame = frames.frame_without(pairs) else continue

    // Every frame lists its corners in one order, so these line up with the sheet's first vertices.
    partners = frame.target.corners
    expected[source] = if outline.corners.find(source) is some(corner) {
      partners[corner]
    } else {
      face = face_around(mesh, sheet, source)
      targets = [face.a, face.b, face.c].map(vertex => {
        partners.get(vertex) else vertices[vertex - partners.size].target
      })

      carry(source, sheet.triangle(face), Triangle { a: targets[0], b: targets[1], c: targets[2] })
    }
  }

  expected
}
