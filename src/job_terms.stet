// The terms in which a job's claims are stated: first of values, and then of a drive's answers.
part of job

spec fn has_every_setting(sheet: Sheet, values: Values) -> Bool {
  every name: Text {
    if is_declared(name, sheet.targets, sheet.watched) { values.has(name) }
  }
}

spec fn is_approved(sheet: Sheet, values: Values) -> Bool {
  (every target in sheet.targets { matches(target, values) })
    and every limit in sheet.limits { is_kept(limit, values, none) }
}

// Only a setting that doesn't match is ever written, so a broken limit has to name one.
spec fn is_within_reach(sheet: Sheet, values: Values) -> Bool {
  every limit in sheet.limits {
    is_kept(limit, values, none) or any target in sheet.targets {
      not matches(target, values) and any term in limit.terms { term.name == target.name }
    }
  }
}

// When its turn comes, each move is a needed change and keeps the limits.
spec fn is_safe_plan(moves: [Move], sheet: Sheet, values: Values) -> Bool {
  opaque
  (every move in moves { sheet.targets.has(move.target) })
    and is_each_needed(moves, values)
    and is_safe_order(moves, sheet.limits, values)
}

// It also expects each to round as declared, and ends with every setting matching.
spec fn is_full_plan(moves: [Move], sheet: Sheet, values: Values) -> Bool {
  opaque
  is_safe_plan(moves, sheet, values)
    and (every move in moves { move.lands_on == move.target.rounded })
    and every target in sheet.targets { matches_after(target, moves, values) }
}

spec fn is_ever_reset(name: Str, sheet: Sheet) -> Bool {
  opaque
  any target in sheet.targets { resets.value_for(target.resets, name) is not none }
}

spec fn motor_allows(moves: [Move], motor: Motor) -> Bool {
  motor is :stopped or every move in moves { not move.target.waits_for_stop }
}

// Whether work can begin on a drive. Both commands go by this, and it only depends on the drive's
// state.
spec fn is_ready(sheet: Sheet, start: Values, motor: Motor) -> Bool {
  has_every_setting(sheet, start)
    and first_plan(sheet, start) returns moves
    and motor_allows(moves, motor)
}

// The plan for the drive as it was first read.
spec fn first_moves(sheet: Sheet) -> [Move] {
  if Drive.list.calls.first()?.result is some(:ok(start)) { moves_from(sheet, start) } else { [] }
}

// There are none if the reading is refused.
spec fn moves_from(sheet: Sheet, start: Values) -> [Move] {
  opaque
  if has_every_setting(sheet, start) and first_plan(sheet, start) returns moves {
    moves
  } else {
    []
  }
}

// The move and its resets have landed as expected, and no other declared setting has changed.
spec fn has_landed(move: Move, sheet: Sheet, before: Values, after: Values) -> Bool {
  every name: Text {
    if is_declared(name, sheet.targets, sheet.watched) {
      after.get(name) == (move.value_of(name) else before.get(name))
    }
  }
}

spec fn is_unchanged(sheet: Sheet, before: Values, after: Values) -> Bool {
  every name: Text {
    if is_declared(name, sheet.targets, sheet.watched) { after.get(name) == before.get(name) }
  }
}

spec fn is_first_reading(values: Values) -> Bool {
  Drive.list.calls.first()?.result is some(:ok(listed)) and identical(listed, values)
}

spec fn is_last_reading(values: Values) -> Bool {
  last Drive.list returned :ok(listed) and identical(listed, values)
}

spec fn is_last_reading_whole(sheet: Sheet) -> Bool {
  last Drive.list returned :ok(listed) and has_every_setting(sheet, listed)
}

// The drive is listed once, and either that takes the place of the earlier values or they're kept.
spec fn replaces_reading(earlier: Values, now: Values, is_replaced: Bool) -> Bool {
  Drive.list.calls.size == 1
    and if is_replaced {
      is_last_reading(now) and is_held_up_for(0s)
    } else {
      identical(now, earlier)
    }
}

spec fn is_last_reading_approved(sheet: Sheet) -> Bool {
  last Drive.list returned :ok(values) and is_approved(sheet, values)
}

// There's the first reading, one after each write, and no other except after a pause.
spec fn has_every_reading() -> Bool {
  Drive.list.calls.size == 1 + Drive.set.calls.size + read_whole_again.calls.size
}

// A second write is only made once the first has been read back.
spec fn has_read_a_write_back() -> Bool {
  Drive.set.calls.size > 1 or (Drive.set called and has_every_reading())
}

// A limit on a setting with no number is neither kept nor broken.
spec fn is_shown_broken(limit: Limit, values: Values) -> Bool {
  (every term in limit.terms { values.has(term.name) }) and not is_kept(limit, values, none)
}

spec fn names_broken_limits(stop: Stop, sheet: Sheet, values: Values) -> Bool {
  every limit in sheet.limits {
    not is_shown_broken(limit, values) or stop.broken_limits.has(limit.text)
  }
}

// Since the last reading, the output has been held up for just this long in all. This ties
// `Run.held_up` to the waits that really happened.
spec fn is_held_up_for(wait: Duration) -> Bool {
  after Drive.list returned _ { Drive.list called or micros_held_up() == wait.micros() }
}

// Since the last reading, the output has been held up for longer than the timeout in all.
spec fn is_reading_stale(timeout: Duration) -> Bool {
  not after Drive.list returned _ { Drive.list called or micros_held_up() <= timeout.micros() }
}

// The drive last said "stopped", and nothing has been read, written or printed since.
spec fn is_motor_freshly_stopped() -> Bool {
  last Drive.status returned :ok(:stopped)
    and after Drive.list returned _ { Drive.status called }
    and after Drive.set returned _ { Drive.status called }
    and after io.write_stdout returned _ { Drive.status called }
}

spec fn is_answering() -> Bool {
  (every Drive.list returned answer { answer is :ok(_) })
    and every Drive.status returned answer { answer is :ok(_) }
}

spec fn lists_every_setting(sheet: Sheet) -> Bool {
  every Drive.list returned answer { answer is :ok(listed) and has_every_setting(sheet, listed) }
}

// The drive's first reading was `start`, and it has always given this state for its motor.
spec fn is_found_as(start: Values, motor: Motor) -> Bool {
  is_first_reading(start) and every Drive.status returned answer { answer == :ok(motor) }
}

// The drive answers, takes each value, rounds and resets as declared, and changes no other
// declared setting.
spec fn is_steady(sheet: Sheet) -> Bool {
  lists_every_setting(sheet)
    and (every Drive.set returned answer { answer is :accepted })
    and (every read_whole_again returned changed { changed.is_empty() })
    and every read_back_as_listed(target, after) returned before {
      has_landed(Move { target, lands_on: target.rounded }, sheet, before, after)
    }
}
