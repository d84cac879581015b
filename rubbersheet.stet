// Reversible rubber sheet warps.

pub module

import ./src/fraction

pub type Fraction = fraction.Fraction
