// A limit is a comparison between sums of settings, such as `min_speed + 100 <= max_speed`.
import ./values { Number, Value, Values }

pub type Factor = Number where -1_000_000 <= it <= 1_000_000
pub data Term { factor: Factor, name: Text }

// With everything moved to the greater side, it says that `constant` plus the terms is at least 0,
// or above 0 if it's strict.
pub data Limit { text: Text, terms: List<Term>, constant: Value, is_strict: Bool }

// A product of two Numbers is counted in millionths of millionths.
const units_in_one = 1_000_000

pub fn Limit.names(self, name: Str) -> Bool { @terms.any(term => term.name == name) }

pub fn Limit.is_covered_by(self, values: Values) -> Bool {
  @terms.all(term => values.has(term.name))
}

// How far the limit is from breaking. It's negative if the limit is broken.
pub fn Limit.margin(self, values: Values) -> i128 {
  var margin = i128(@constant.units) * units_in_one - if @is_strict { 1 } else { 0 }
  for term in @terms {
    value = values.get(term.name) else panic("a limit's settings are read before it's judged")
    margin += i128(term.factor.units) * value.units
  }

  margin
}

// How much the margin would grow if one setting moved.
pub fn Limit.shift(self, name: Str, from: Value, to: Value) -> i128 {
  var shift: i128 = 0
  for term in @terms {
    if term.name == name { shift += i128(term.factor.units) * (to.units - from.units) }
  }

  shift
}

pub fn Limit.holds(self, values: Values) -> Bool { @margin(values) >= 0 }
