// Reversible rubber sheet warps.

pub module

import ./src/fraction
import ./src/point

pub type Fraction = fraction.Fraction
pub type Point = point.Point
