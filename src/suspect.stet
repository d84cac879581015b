// Landmarks that weeding might drop, ranked as a check would list them.

import ./fraction { Fraction }
import ./frame { Landmark }
import ./misses { Miss, comes_before }
import ./point { Point }

pub data Suspect { landmark: Landmark, miss: Miss? }

// Whether a check lists this one first. It does if there's no other.
pub fn Suspect.outranks(self, other: Suspect?) -> Bool {
  rival = other else return true
  comes_before(@landmark, @miss, rival.landmark, rival.miss)
}

pub fn Suspect.is_too_far(self, squared_tolerance: Fraction) -> Bool {
  @miss is some(miss) and miss.squared_length.compare(squared_tolerance) > 0
}

// Of one or more landmarks that share a source, and so an expected target, returns the one that a
// check lists first.
pub fn first_listed(pairs: [Landmark], expected: Point?) -> Suspect {
  var first: Suspect? = none
  for pair in pairs {
    suspect = Suspect { landmark: pair, miss: expected.map(place => Miss(pair.target, place)) }
    if suspect.outranks(first) { first = suspect }
  }

  first else panic("there's a landmark")
}
