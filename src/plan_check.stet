// Judges a finished plan by the safety check, and shares nothing with the search that proposed it.
import ./limits { Limit }
import ./plans { Move, expected, is_after, is_each_needed, is_safe_order, matches_after }
import ./safety { keeps_limits }
import ./values { Values }

// Each goal's setting ends up matching, or as the drive is known to store it.
pub spec fn reaches(goals: [Move], steps: [Move], start: Values) -> Bool {
  every goal in goals {
    matches_after(goal.target, steps, start)
      or expected(steps, start, goal.target.name) == goal.lands_on
  }
}

pub fn is_sound(steps: [Move], goals: [Move], limits: [Limit], start: Values) -> Bool {
  proved require every limit in limits { limit.is_covered_by(start) }
  claim if result {
    is_safe_order(steps, limits, start)
      and is_each_needed(steps, start)
      and reaches(goals, steps, start)
  }

  var values = copy start
  for turn, step in steps {
    invariant every name: Text { values.get(name) == expected(steps[..turn], start, name) }
    invariant is_each_needed(steps[..turn], start)

    // Each step so far is safe on any drive that agrees with `values` on what the limits name.
    invariant every earlier in 0..turn { is_safe_turn(steps, earlier, limits, start) }

    if safety.objection(step.target, limits, values, :stopped) is not none { return false }
    prove not matches_after(step.target, steps[..turn], start)
    proof turn_is_safe(steps, turn, limits, start, values)
    step.land(edit values)
  }

  goals.all(goal => {
    safety.is_met(goal.target, values) or values.get(goal.target.name) == goal.lands_on
  })
}

spec fn is_safe_turn(steps: [Move], turn: Int, limits: [Limit], start: Values) -> Bool {
  opaque
  0 <= turn < steps.size and every now: Values {
    if is_after(now, steps[..turn], limits, start) { keeps_limits(steps[turn].target, limits, now) }
  }
}

// Limits only depend on the settings that they name.
proof fn turn_is_safe(steps: [Move], turn: Int, limits: [Limit], start: Values, values: Values) {
  require 0 <= turn < steps.size, is_after(values, steps[..turn], limits, start)
  require keeps_limits(steps[turn].target, limits, values)
  claim is_safe_turn(steps, turn, limits, start)

  prove every now: Values {
    if is_after(now, steps[..turn], limits, start) { keeps_limits(steps[turn].target, limits, now) }
  } by {
    prove every limit in limits {
      every term in limit.terms { now.get(term.name) == values.get(term.name) }
    }
  }
}
