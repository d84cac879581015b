// An exact least-squares fit of one affine transform to pairs of points.

import big { Integer }
import ../fraction { divide_exactly }
import ../point { Point }
import ./spread { Spread }

// A number for each of a source's x, its y and the constant 1.
type Row = [Integer; 3]

// An affine transform: a target's coordinates as functions of the source, times `scale`.
pub type Affine { x: Row, y: Row, scale: Integer }

// All that a fit needs to know about its pairs. A pair can be taken out again, so a fit to all but
// a few doesn't have to visit the rest.
pub type Sums {
  // The sums of the source's x, its y, 1, the target's x and its y, each times the source's Row.
  rows: [Row; 5],
  // The denominator of every sum. With just one, fitting never has to reduce a fraction.
  scale: Integer,
}

// Returns the sums of no pairs.
pub fn Sums.new() -> Sums {
  zero = Integer.from_int(0)
  row = [zero, zero, zero]
  Sums { rows: [row, row, row, row, row], scale: Integer.from_int(1) }
}

pub fn Sums.add(edit self, source: Point, target: Point) { @add_times(1, source, target) }

// Takes out a pair that was added.
pub fn Sums.remove(edit self, source: Point, target: Point) { @add_times(-1, source, target) }

fn Sums.add_times(edit self, times: Int, source: Point, target: Point) {
  denominator = source.scale.mul(source.scale).mul(target.scale)
  common = @scale.magnitude.gcd(denominator.magnitude).to_integer()
  growth = divide_exactly(denominator, common)
  weight = divide_exactly(@scale, common).mul_int(times)
  @scale = @scale.mul(growth)

  position = row_of(source)
  values = position.map(n => n.mul(target.scale))
    + [target.scaled_x.mul(source.scale), target.scaled_y.mul(source.scale)]
  for i, edit row in @rows {
    weighted = values[i].mul(weight)
    for j, edit sum in row { sum = sum.mul(growth).add(weighted.mul(position[j])) }
  }
}

// Returns the transform that takes each source closest to its target. Returns none if the sources
// are all in line, since many transforms then do equally well.
pub fn Sums.best_transform(self) -> Affine? {
  // The first three rows are the matrix of the normal equations, which Cramer's rule solves.
  [a, b, c, target_x, target_y] = @rows
  (per_x, per_y, at_origin) = (cross(b, c), cross(c, a), cross(a, b))
  determinant = dot(a, per_x)
  if determinant.is_zero() { return none }
  Affine {
    x: [dot(per_x, target_x), dot(per_y, target_x), dot(at_origin, target_x)],
    y: [dot(per_x, target_y), dot(per_y, target_y), dot(at_origin, target_y)],
    scale: determinant,
  }
}

// Returns how the sources are spread.
pub fn Sums.spread(self) -> Spread {
  ([xx, xy, x], [_, yy, y], [_, _, count]) = (@rows[0], @rows[1], @rows[2])
  Spread {
    scale: count,
    mean_x: x,
    mean_y: y,
    variance_x: xx.mul(count).sub(x.mul(x)),
    variance_y: yy.mul(count).sub(y.mul(y)),
    covariance: xy.mul(count).sub(x.mul(y)),
  }
}

pub fn Affine.apply(self, p: Point) -> Point {
  position = row_of(p)
  Point.ratio(dot(@x, position), dot(@y, position), @scale.mul(p.scale))
}

// Whether it takes the whole plane onto one line or point. If not, it keeps any polygon convex.
pub fn Affine.flattens(self) -> Bool { minor(@x, @y, 0, 1).is_zero() }

// Returns x, y and 1, times the point's scale.
fn row_of(p: Point) -> Row { [p.scaled_x, p.scaled_y, p.scale] }

fn dot(a: Row, b: Row) -> Integer { a[0].mul(b[0]).add(a[1].mul(b[1])).add(a[2].mul(b[2])) }

fn cross(a: Row, b: Row) -> Row { [minor(a, b, 1, 2), minor(a, b, 2, 0), minor(a, b, 0, 1)] }

fn minor(a: Row, b: Row, i: Size, j: Size) -> Integer { a[i].mul(b[j]).sub(a[j].mul(b[i])) }
