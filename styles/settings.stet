// What the styles have in common.

import random { Rng }

pub type GrowError =
  | bad_setting(Text)  // The setting with this name is outside its range.
  | impact_outside
  | too_thin  // The material is so thin that floats can't find a point inside it.

GrowError is Shown {
  fn text(self) -> Text {
    match self {
      :bad_setting(name) => "the setting {name} is outside its range"
      :impact_outside => "the impact isn't inside the outline or on its edge"
      :too_thin => "the outline is too thin to start a crack in"
    }
  }
}

// A point that's chosen in floats can miss material that's about as thin as their rounding. After
// this many misses in a row, it's :too_thin.
pub const max_misses = 100

pub fn check(name: Str, is_in_range: Bool) fails GrowError {
  if not is_in_range { fail :bad_setting(name) }
}

// A random number between -limit and limit.
pub fn within(edit rng: Rng, limit: F64) -> F64 { (2.0 * rng.float() - 1.0) * limit }
