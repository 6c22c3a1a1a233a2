// A plan is a list of moves. This has what both planners share, and the terms that their claims
// use.
part proofs/plans

import ./limits { Limit }
import ./resets
import ./safety { keeps_limits }
import ./sheet { Target }
import ./values { Value, Values }

// A change to make, and the value that the drive is expected to store for it.
pub data Move { target: Target, lands_on: Value }

// The value that the move leaves in a setting, if it writes or resets that one.
pub fn Move.value_of(self, name: Str) -> Value? {
  if @target.name == name { @lands_on } else { resets.value_for(@target.resets, name) }
}

// Does to the values what the drive is expected to do.
pub fn Move.land(self, edit values: Values) {
  claim every name: Text {
    values.get(name) == (@value_of(name) else (old values).get(name))
  }

  // Going backward lets the first of two resets of one setting win, as it does in `value_of`. No
  // settings file has such a pair, but a Target's type doesn't rule it out.
  for at, reset in reverse @target.resets {
    invariant every name: Text {
      values.get(name) == (resets.value_for(@target.resets[at..], name) else (old values).get(name))
    }

    values[reset.setting] = reset.value
  }

  values[@target.name] = @lands_on
}

// What a setting should read once these moves have landed.
pub spec fn expected(made: [Move], start: Values, name: Str) -> Value? {
  last = made.last() else return start.get(name)
  last.value_of(name) else expected(made[..made.size - 1], start, name)
}

// Whether a drive could read `now` once these moves have landed. Only what limits name matters.
pub spec fn is_after(now: Values, made: [Move], limits: [Limit], start: Values) -> Bool {
  every limit in limits {
    every term in limit.terms { now.get(term.name) == expected(made, start, term.name) }
  }
}

// Each move passes the safety check's rule on limits, once those before it have landed.
pub spec fn is_safe_order(moves: [Move], limits: [Limit], start: Values) -> Bool {
  opaque
  every turn, move in moves {
    every now: Values {
      if is_after(now, moves[..turn], limits, start) { keeps_limits(move.target, limits, now) }
    }
  }
}

// Whether a target's setting would match once these moves have landed.
pub spec fn matches_after(target: Target, made: [Move], start: Values) -> Bool {
  expected(made, start, target.name) is some(value)
    and (value == target.approved or value == target.rounded)
}

// Each move is of a setting that doesn't match at its turn.
pub spec fn is_each_needed(moves: [Move], start: Values) -> Bool {
  every turn, move in moves { not matches_after(move.target, moves[..turn], start) }
}

pub spec fn has_no_resets(moves: [Move]) -> Bool {
  every move in moves { move.target.resets.is_empty() }
}

// No setting is moved twice.
pub spec fn moves_each_once(moves: [Move]) -> Bool {
  every later in 0..moves.size {
    every earlier in 0..later { moves[earlier].target.name != moves[later].target.name }
  }
}

// Settings for which no order was found, and the limits that tie them. If `is_certain` is false,
// the search gave up, and there may be one.
pub data NoOrder { settings: List<Text>, limits: List<Text>, is_certain: Bool }

// The search can take exponential time, and nobody should wait on that at a half-set drive.
pub const usual_max_tries = 100_000
