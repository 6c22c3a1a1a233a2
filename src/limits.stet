// A limit is a comparison between sums of settings, such as `min_speed + 100 <= max_speed`.
import ./resets { Reset }
import ./values { Number, Value, Values }

pub type Factor = Number where -1_000_000 <= it <= 1_000_000
pub data Term { factor: Factor, name: Text }

// With everything moved to the greater side, it says that `constant` plus the terms is at least 0,
// or above 0 if it's strict.
pub data Limit { text: Text, terms: List<Term>, constant: Value, is_strict: Bool }

// A product of two Numbers is counted in millionths of millionths.
const units_in_one = 1_000_000

// One setting's value, and any resets that come with it, in place of what was read.
pub data Change { name: Str, value: Value, resets: [Reset] = [] }

pub fn Change.value_of(self, name: Str) -> Value? {
  if @name == name { @value } else { resets.value_for(@resets, name) }
}

spec fn worth(term: Term, values: Values, change: Change?) -> Int {
  if change is some(made) and made.value_of(term.name) is some(value) {
    return term.factor.units * value.units
  }

  if values.get(term.name) is some(value) { term.factor.units * value.units } else { 0 }
}

spec fn is_known(term: Term, values: Values, change: Change?) -> Bool {
  values.has(term.name) or (change is some(made) and made.value_of(term.name) is not none)
}

pub spec fn total(limit: Limit, values: Values, change: Change?) -> Int {
  limit.constant.units * 1_000_000 + limit.terms.sum(term => worth(term, values, change))
}

// What it means for a limit to hold, in exact arithmetic. It can't hold on values that are missing.
pub spec fn is_kept(limit: Limit, values: Values, change: Change?) -> Bool {
  (every term in limit.terms { is_known(term, values, change) })
    and if limit.is_strict {
      total(limit, values, change) > 0
    } else {
      total(limit, values, change) >= 0
    }
}

pub fn Limit.names(self, name: Str) -> Bool {
  claim result == any term in @terms { term.name == name }

  @terms.any(term => term.name == name)
}

pub fn Limit.names_any(self, made: [Reset]) -> Bool {
  claim result == any term in @terms { resets.value_for(made, term.name) is not none }

  not made.is_empty() and @terms.any(term => resets.value_for(made, term.name) is not none)
}

pub fn Limit.is_covered_by(self, values: Values) -> Bool {
  @terms.all(term => values.has(term.name))
}

pub fn Limit.holds(self, values: Values, change: Change? = none) -> Bool {
  proved require @is_covered_by(values)
  claim result == is_kept(self, values, change)

  @margin(values, change) >= 0
}

// How far the limit is from breaking. It's negative if the limit is broken.
pub fn Limit.margin(self, values: Values, change: Change? = none) -> i128 {
  proved require @is_covered_by(values)
  claim result == total(self, values, change) - if @is_strict { 1 } else { 0 }
  claim every term in @terms { is_known(term, values, change) }

  var margin = i128(@constant.units) * units_in_one - if @is_strict { 1 } else { 0 }
  for term in @terms {
    value = if change is some(made) and made.value_of(term.name) is some(changed) {
      changed
    } else {
      values.get(term.name) else panic("a limit's settings are read before it's judged")
    }

    margin += i128(term.factor.units) * value.units
  }

  margin
}

pub spec fn growth(limit: Limit, name: Str, from: Value, to: Value) -> Int {
  limit.terms.sum(term => {
    if term.name == name { term.factor.units * (to.units - from.units) } else { 0 }
  })
}

pub proof fn change_adds_growth(limit: Limit, values: Values, name: Str, value: Value) {
  require values.has(name)
  claim total(limit, values, Change { name, value })
    == total(limit, values, none) + growth(limit, name, values[name], value)
}

// How much the margin would grow if one setting moved.
pub fn Limit.shift(self, name: Str, from: Value, to: Value) -> i128 {
  claim result == growth(self, name, from, to)

  var shift: i128 = 0
  for term in @terms {
    if term.name == name { shift += i128(term.factor.units) * (to.units - from.units) }
  }

  shift
}
