import ./point { turn }

// A fit is the best one when its errors sum to 0, and still do if each is weighted by x or by y.
test "no other transform fits better" (pairs: List<(i8, i8, i8, i8)>) {
  sources = pairs.map(pair => Point(Fraction(pair.0, 3), Fraction(pair.1)))
  targets = pairs.map(pair => Point(Fraction(pair.2), Fraction(pair.3, 10)))
  fit = Fit.of(sources, targets) else {
    expect sources.all(a => sources.all(b => turn(sources[0], a, b) == 0))
    return
  }

  var sums = List.filled(6, Fraction(0))
  for i, source in sources {
    fitted = fit.apply(source)
    for j, weight in [Fraction(1), source.x(), source.y()] {
      sums[j] = sums[j].add(fitted.x().sub(targets[i].x()).mul(weight))
      sums[j + 3] = sums[j + 3].add(fitted.y().sub(targets[i].y()).mul(weight))
    }
  }

  expect sums.all(sum => sum == Fraction(0))
}
