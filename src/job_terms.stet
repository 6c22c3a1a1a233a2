// The terms in which a job's claims are stated: first of values, and then of a drive's answers.
part of job

spec fn has_every_setting(sheet: Sheet, values: Values) -> Bool {
  every name: Text {
    if is_declared(name, sheet.targets, sheet.watched) { values.has(name) }
  }
}

spec fn is_approved(sheet: Sheet, values: Values) -> Bool {
  (every target in sheet.targets { matches(target, values) })
    and every limit in sheet.limits { is_kept(limit, values, none) }
}

// Only a setting that doesn't match is ever written, so a broken limit has to name one.
spec fn is_within_reach(sheet: Sheet, values: Values) -> Bool {
  every limit in sheet.limits {
    is_kept(limit, values, none) or any target in sheet.targets {
      not matches(target, values) and any term in limit.terms { term.name == target.name }
    }
  }
}

// Each move is a different needed change, and keeps the limits when its turn comes.
spec fn is_safe_plan(moves: [Move], sheet: Sheet, values: Values) -> Bool {
  (every move in moves {
    sheet.targets.has(move.target) and not matches(move.target, values)
  })
    and moves_each_once(moves)
    and is_safe_order(moves, sheet.limits, values)
}

// It also has every needed change, and expects each to round as declared.
spec fn is_full_plan(moves: [Move], sheet: Sheet, values: Values) -> Bool {
  is_safe_plan(moves, sheet, values)
    and (every move in moves { move.lands_on == move.target.rounded })
    and every target in sheet.targets {
      matches(target, values) or any move in moves { move.target == target }
    }
}

spec fn motor_allows(sheet: Sheet, values: Values, motor: Motor) -> Bool {
  motor is :stopped
    or every target in sheet.targets { matches(target, values) or not target.needs_stop }
}

// Whether work can begin on a drive. Both commands go by this, and it only depends on the drive's
// state.
spec fn is_ready(sheet: Sheet, start: Values, motor: Motor) -> Bool {
  has_every_setting(sheet, start)
    and first_plan(sheet, start) succeeds
    and motor_allows(sheet, start, motor)
}

// The move has landed as expected, and no other declared setting has changed.
spec fn has_landed(move: Move, sheet: Sheet, before: Values, after: Values) -> Bool {
  after.get(move.target.name) == move.lands_on and every name: Text {
    if is_declared(name, sheet.targets, sheet.watched) and name != move.target.name {
      after.get(name) == before.get(name)
    }
  }
}

spec fn is_unchanged(sheet: Sheet, before: Values, after: Values) -> Bool {
  every name: Text {
    if is_declared(name, sheet.targets, sheet.watched) { after.get(name) == before.get(name) }
  }
}

spec fn is_last_reading(values: Values) -> Bool {
  last Drive.list returned :ok(listed) and identical(listed, values)
}

spec fn is_last_reading_whole(sheet: Sheet) -> Bool {
  last Drive.list returned :ok(listed) and has_every_setting(sheet, listed)
}

// The drive is listed once, and that takes the place of the earlier values only if it's whole.
spec fn replaces_reading(sheet: Sheet, earlier: Values, now: Values, is_replaced: Bool) -> Bool {
  Drive.list.calls.size == 1
    and is_replaced == lists_every_setting(sheet)
    and if is_replaced {
      is_last_reading(now) and has_every_setting(sheet, now) and is_held_up_for(0s)
    } else {
      identical(now, earlier) and not is_last_reading_whole(sheet)
    }
}

spec fn is_last_reading_approved(sheet: Sheet) -> Bool {
  last Drive.list returned :ok(values) and is_approved(sheet, values)
}

// There's the first reading, one after each write, and no other except after a pause.
spec fn has_every_reading() -> Bool {
  Drive.list.calls.size == 1 + Drive.set.calls.size + read_again.calls.size
}

spec fn names_broken_limits(stop: Stop, sheet: Sheet, values: Values) -> Bool {
  every limit in sheet.limits { is_kept(limit, values, none) or stop.says_broken(limit.text) }
}

// Since the last reading, the output has been held up for just this long in all.
spec fn is_held_up_for(wait: Duration) -> Bool {
  after Drive.list returned _ { Drive.list called or micros_held_up() == wait.micros() }
}

// Since the last reading, the output has been held up for longer than the timeout in all.
spec fn is_reading_stale(timeout: Duration) -> Bool {
  not after Drive.list returned _ { Drive.list called or micros_held_up() <= timeout.micros() }
}

// The drive last said "stopped", and nothing has been read, written or printed since.
spec fn is_motor_freshly_stopped() -> Bool {
  last Drive.status returned :ok(:stopped)
    and after Drive.list returned _ { Drive.status called }
    and after Drive.set returned _ { Drive.status called }
    and after io.write_stdout returned _ { Drive.status called }
}

spec fn is_answering() -> Bool {
  (every Drive.list returned answer { answer is :ok(_) })
    and every Drive.status returned answer { answer is :ok(_) }
}

spec fn lists_every_setting(sheet: Sheet) -> Bool {
  every Drive.list returned answer { answer is :ok(listed) and has_every_setting(sheet, listed) }
}

// The drive's first reading was `start`, and it has always given this state for its motor.
spec fn is_found_as(start: Values, motor: Motor) -> Bool {
  Drive.list.calls.first()?.result is some(:ok(listed))
    and identical(listed, start)
    and every Drive.status returned answer { answer == :ok(motor) }
}

// The drive answers, takes each value, rounds it as declared, and changes no other declared
// setting.
spec fn is_steady(sheet: Sheet) -> Bool {
  lists_every_setting(sheet)
    and (every Drive.set returned answer { answer is :accepted })
    and (every read_again returned changed { changed.is_empty() })
    and every read_back(target, _, after) returned before {
      has_landed(Move { target, lands_on: target.rounded }, sheet, before, after)
    }
}
