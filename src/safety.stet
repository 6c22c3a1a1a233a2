// Decides whether a change may be sent. Whatever proposes a change, this has the last word.
import ./limits { Change, Limit, is_kept }
import ./resets { Reset }
import ./sheet { Target }
import ./values { Value, Values }

pub type Motor = running | stopped
pub type Objection = already_matches | motor_running | breaks(limit: Text)

pub spec fn matches(target: Target, values: Values) -> Bool {
  values.get(target.name) is some(value) and (value == target.approved or value == target.rounded)
}

// Each limit that names the setting would hold, for the value as it's typed and as it's rounded.
// So would each that names a setting which it resets, once all of its resets are made.
pub spec fn keeps_limits(target: Target, limits: [Limit], values: Values) -> Bool {
  opaque
  every limit in limits {
    (if any term in limit.terms { term.name == target.name } {
      is_kept_both_ways(limit, values, target, [])
    })
      and if any term in limit.terms { resets.value_for(target.resets, term.name) is not none } {
        is_kept_both_ways(limit, values, target, target.resets)
      }
  }
}

pub spec fn is_kept_both_ways(limit: Limit, values: Values, target: Target, made: [Reset]) -> Bool {
  is_kept(limit, values, Change { name: target.name, value: target.approved, resets: made })
    and is_kept(limit, values, Change { name: target.name, value: target.rounded, resets: made })
}

pub fn is_met(target: Target, values: Values) -> Bool {
  claim result == matches(target, values)

  value = values.get(target.name) else return false
  value == target.approved or value == target.rounded
}

// Returns why the target's approved value mustn't be sent now, or none if it may be.
pub fn objection(target: Target, limits: [Limit], values: Values, motor: Motor) -> Objection? {
  proved require every limit in limits { limit.is_covered_by(values) }
  claim (result is none)
    == (not matches(target, values)
      and (motor is :stopped or not target.waits_for_stop)
      and keeps_limits(target, limits, values))

  // The harm: no limit that holds now, whatever it names, is broken by a change that's let through.
  claim if result is none {
    every limit in limits {
      if is_kept(limit, values, none) {
        is_kept(limit, values, Change { name: target.name, value: target.rounded })
      }
    }
  }

  // Nor is one broken by the resets that come with it.
  claim if result is none {
    every limit in limits {
      if is_kept(limit, values, none) {
        is_kept(limit, values, Change {
          name: target.name,
          value: target.rounded,
          resets: target.resets,
        })
      }
    }
  }

  if is_met(target, values) { return :already_matches }
  if target.waits_for_stop and motor is :running { return :motor_running }
  for limit in limits {
    if limit.names(target.name) and not holds_both_ways(limit, values, target, []) {
      return :breaks(limit.text)
    }

    if limit.names_any(target.resets)
        and not holds_both_ways(limit, values, target, target.resets) {
      return :breaks(limit.text)
    }
  }

  none
}

fn holds_both_ways(limit: Limit, values: Values, target: Target, made: [Reset]) -> Bool {
  proved require limit.is_covered_by(values)
  claim result == is_kept_both_ways(limit, values, target, made)

  limit.holds(values, Change { name: target.name, value: target.approved, resets: made })
    and limit.holds(values, Change { name: target.name, value: target.rounded, resets: made })
}
