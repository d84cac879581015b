// An exact least-squares fit of one affine transform to pairs of points.

import ./fraction { Fraction }
import ./point { Point }

// One coordinate of a target, as a function of the source.
type Plane { per_x: Fraction, per_y: Fraction, at_origin: Fraction }

pub type Fit { x: Plane, y: Plane }

// Returns the transform that takes each source closest to the target with the same index. Returns
// none if the sources are all in line, since many transforms then do equally well.
pub fn Fit.of(sources: [Point], targets: [Point]) -> Fit? {
  require sources.size == targets.size

  if sources.is_empty() { return none }
  (xs, ys) = (sources.map(p => p.x()), sources.map(p => p.y()))
  Fit {
    x: try Plane.of(xs, ys, targets.map(p => p.x())),
    y: try Plane.of(xs, ys, targets.map(p => p.y())),
  }
}

pub fn Fit.apply(self, p: Point) -> Point { Point(@x.at(p), @y.at(p)) }

// Solves the normal equations by Cramer's rule.
fn Plane.of(xs: [Fraction], ys: [Fraction], values: [Fraction]) -> Plane? {
  (xx, xy, yy) = (covariance(xs, xs), covariance(xs, ys), covariance(ys, ys))
  (xv, yv) = (covariance(xs, values), covariance(ys, values))
  determinant = xx.mul(yy).sub(xy.mul(xy))
  per_x = try xv.mul(yy).sub(yv.mul(xy)).div(determinant)
  per_y = try yv.mul(xx).sub(xv.mul(xy)).div(determinant)
  Plane { per_x, per_y, at_origin: mean(values).sub(per_x.mul(mean(xs))).sub(per_y.mul(mean(ys))) }
}

fn Plane.at(self, p: Point) -> Fraction { @per_x.mul(p.x()).add(@per_y.mul(p.y())).add(@at_origin) }

fn covariance(a: [Fraction], b: [Fraction]) -> Fraction {
  mean(List.filled_by(a.size, i => a[i].mul(b[i]))).sub(mean(a).mul(mean(b)))
}

fn mean(numbers: [Fraction]) -> Fraction {
  var sum = Fraction(0)
  for number in numbers { sum = sum.add(number) }
  sum.mul(Fraction(1, numbers.size))
}
