import ../fraction { Fraction }
import ../point { turn }
import /tests/fixtures { square }
import /tests/spots { Spot }

fn sums_of_pairs(sources: [Point], targets: [Point]) -> Sums {
  var sums = Sums()
  for i, source in sources { sums.add(source, targets[i]) }
  sums
}

// A fit is the best one when its errors sum to 0, and still do if each is weighted by x or by y.
test "no other transform fits better" (pairs: List<(i8, i8, i8, i8)>) {
  sources = pairs.map(pair => Point(Fraction(pair.0, 3), Fraction(pair.1)))
  targets = pairs.map(pair => Point(Fraction(pair.2), Fraction(pair.3, 10)))
  fit = sums_of_pairs(sources, targets).best_transform() else {
    expect sources.all(a => sources.all(b => turn(sources[0], a, b) == 0))
    return
  }

  var sums = List.filled(6, Fraction(0))
  for i, source in sources {
    fitted = fit.apply(source)
    for j, weight in [Fraction(1), source.x(), source.y()] {
      sums[j] = sums[j].add(fitted.x().sub(targets[i].x()).mul(weight))
      sums[j + 3] = sums[j + 3].add(fitted.y().sub(targets[i].y()).mul(weight))
    }
  }

  expect sums.all(sum => sum == Fraction(0))
}

// The denominators differ, so that the sums' own has to grow.
data Ratio { top: i8, bottom: Int where 1 <= it <= 12 }

fn point_of(x: Ratio, y: Ratio) -> Point {
  Point(Fraction(x.top, x.bottom), Fraction(y.top, y.bottom))
}

test "taking pairs out leaves the fit of the rest" (pairs: List<[Ratio; 4]>) {
  sources = pairs.map(pair => point_of(pair[0], pair[1]))
  targets = pairs.map(pair => point_of(pair[2], pair[3]))
  var sums = sums_of_pairs(sources, targets)
  for i, source in sources.first_items(4) {
    sums.remove(source, targets[i])
    rest = sums_of_pairs(sources[i + 1..], targets[i + 1..])
    for p in [Point.at(0, 0), Point.at(1, 0), Point.at(0, 1)] {
      expect sums.best_transform().map(fit => fit.apply(p))
        == rest.best_transform().map(fit => fit.apply(p))
    }
  }
}

test "a transform flattens the plane just when it puts a triangle's corners in line" (
  spots: [Spot<2>; 3],
) {
  (sources, targets) = (square(4)[..3], spots.map(spot => spot.point()))
  transform = sums_of_pairs(sources, targets).best_transform() else panic("they aren't in line")
  expect transform.flattens() == (turn(targets[0], targets[1], targets[2]) == 0)
}
