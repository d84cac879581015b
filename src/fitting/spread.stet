// How far from some points a fit to them can be trusted.

import big { Integer }
import ../point { Point }

// Beyond this many standard deviations, a fit magnifies small errors enough to mirror a map.
const most_deviations = 100

// The means are multiplied by `scale`, and the other three by its square.
pub data Spread {
  scale: Integer,
  mean_x: Integer,
  mean_y: Integer,
  variance_x: Integer,
  variance_y: Integer,
  covariance: Integer,
}

// Whether p is within the limit of the mean, along every direction.
pub fn Spread.reaches(self, p: Point) -> Bool {
  claim result == @is_near(p)

  x = p.scaled_x.mul(@scale).sub(@mean_x.mul(p.scale))
  y = p.scaled_y.mul(@scale).sub(@mean_y.mul(p.scale))
  limit = p.scale.mul(p.scale).mul_int(most_deviations * most_deviations)
  xx = @variance_x.mul(limit).sub(x.mul(x))
  xy = @covariance.mul(limit).sub(x.mul(y))
  yy = @variance_y.mul(limit).sub(y.mul(y))

  // Along any direction, the limit's square less the distance's is a quadratic with those factors.
  prove every way: Direction {
    @room(way, p) == way.quadratic(xx.value(), xy.value(), yy.value())
  }

  is_never_negative(xx, xy, yy)
}

fn is_never_negative(xx: Integer, xy: Integer, yy: Integer) -> Bool {
  claim result == every way: Direction { way.quadratic(xx.value(), xy.value(), yy.value()) >= 0 }

  proof sign_of_quadratic(xx.value(), xy.value(), yy.value())
  xx.sign() >= 0 and yy.sign() >= 0 and xx.mul(yy).compare(xy.mul(xy)) >= 0
}

// The claims are written in terms of these definitions, which are never compiled.

// Whether there's no direction along which p is more than 100 standard deviations from the mean.
pub spec fn Spread.is_near(self, p: Point) -> Bool {
  opaque
  every way: Direction { @room(way, p) >= 0 }
}

// The square of 100 standard deviations, less that of p's distance from the mean.
spec fn Spread.room(self, way: Direction, p: Point) -> Int {
  scale = p.scale.value()
  distance = way.dot(p.scaled_x.value(), p.scaled_y.value()) * @scale.value()
    - way.dot(@mean_x.value(), @mean_y.value()) * scale
  variance = way.quadratic(@variance_x.value(), @covariance.value(), @variance_y.value())
  100 * 100 * variance * scale * scale - distance * distance
}

spec data Direction { x: Int, y: Int }

spec fn Direction.dot(self, x: Int, y: Int) -> Int { @x * x + @y * y }

spec fn Direction.quadratic(self, xx: Int, xy: Int, yy: Int) -> Int {
  xx * @x * @x + 2 * xy * @x * @y + yy * @y * @y
}

proof fn sign_of_quadratic(xx: Int, xy: Int, yy: Int) {
  claim (xx >= 0 and yy >= 0 and xx * yy >= xy * xy)
    == every way: Direction { way.quadratic(xx, xy, yy) >= 0 }

  // If the test fails, the quadratic is negative along one of these.
  prove Direction { x: 1, y: 0 }.quadratic(xx, xy, yy) == xx
  prove Direction { x: 0, y: 1 }.quadratic(xx, xy, yy) == yy
  prove Direction { x: -xy, y: xx }.quadratic(xx, xy, yy) == xx * (xx * yy - xy * xy)
  prove Direction { x: yy + 1, y: -xy }.quadratic(0, xy, yy) == -(yy + 2) * (xy * xy)

  // Otherwise it's a sum of squares.
  prove every way: Direction {
    xx * way.quadratic(xx, xy, yy)
      == way.dot(xx, xy) * way.dot(xx, xy) + (xx * yy - xy * xy) * (way.y * way.y)
  }
}
