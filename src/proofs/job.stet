// What follows from being a plan, and why one stays good for as long as the drive follows it.
part of job

// A full plan only writes a setting again if a write in between has reset it.
pub proof fn rewrite_follows_reset(
  moves: [Move],
  sheet: Sheet,
  values: Values,
  first: Int,
  again: Int,
) {
  require is_full_plan(moves, sheet, values), 0 <= first < again < moves.size
  require moves[first].target.name == moves[again].target.name
  claim any between in first + 1..again {
    resets.value_for(moves[between].target.resets, moves[again].target.name) is not none
  }

  plans.only_resets_undo(moves[..again], first, values)
}

// So without resets, it has each change that's needed at the start once, and no other.
pub proof fn plain_plan_has_each_change_once(moves: [Move], sheet: Sheet, values: Values) {
  require is_full_plan(moves, sheet, values), has_no_resets(moves)
  claim moves_each_once(moves)
  claim every target in sheet.targets {
    matches(target, values) == every move in moves { move.target != target }
  }

  prove every later in 0..moves.size {
    every earlier in 0..later { moves[earlier].target.name != moves[later].target.name }
  } by {
    if moves[earlier].target.name == moves[later].target.name {
      rewrite_follows_reset(moves, sheet, values, earlier, later)
    }
  }

  prove every turn, move in moves { not matches(move.target, values) } by {
    plans.only_moves_change_settings(moves[..turn], values, move.target.name)
  }

  prove every target in sheet.targets {
    matches(target, values) or any move in moves { move.target == target }
  } by {
    plans.only_moves_change_settings(moves, values, target.name)
  }
}

// Without resets, a safe order of the changes that are needed at the start is a plan.
proof fn order_is_plan(moves: [Move], sheet: Sheet, values: Values) {
  require has_no_resets(moves), moves_each_once(moves), is_safe_order(moves, sheet.limits, values)
  require every move in moves {
    sheet.targets.has(move.target) and not matches(move.target, values)
  }

  claim is_safe_plan(moves, sheet, values)
  claim if (every move in moves { move.lands_on == move.target.rounded })
      and every target in sheet.targets {
        matches(target, values) or any move in moves { move.target == target }
      } {
    is_full_plan(moves, sheet, values)
  }

  prove every turn, move in moves { not matches_after(move.target, moves[..turn], values) }

  prove every turn, move in moves {
    expected(moves, values, move.target.name) == move.lands_on
  } by {
    plans.only_resets_undo(moves, turn, values)
  }

  prove every target in sheet.targets {
    if matches(target, values) { matches_after(target, moves, values) }
  } by {
    plans.only_moves_change_settings(moves, values, target.name)
  }
}

proof fn first_move_is_allowed(moves: [Move], sheet: Sheet, values: Values) {
  require is_safe_plan(moves, sheet, values), not moves.is_empty()
  claim sheet.targets.has(moves[0].target) and not matches(moves[0].target, values)
  claim keeps_limits(moves[0].target, sheet.limits, values)
}

proof fn expected_after_first(
  first: Move,
  later: [Move],
  before: Values,
  after: Values,
  name: Str,
) {
  require after.get(name) == (first.value_of(name) else before.get(name))
  claim expected([first] + later, before, name) == expected(later, after, name)
}

proof fn rest_is_safe(moves: [Move], sheet: Sheet, before: Values, after: Values) {
  require is_safe_plan(moves, sheet, before),
    not moves.is_empty(),
    has_landed(moves[0], sheet, before, after)
  claim is_safe_plan(moves[1..], sheet, after)

  rest = moves[1..]
  prove every turn, move in rest { not matches_after(move.target, rest[..turn], after) } by {
    expected_after_first(moves[0], rest[..turn], before, after, move.target.name)
  }

  prove every turn, move in rest {
    every now: Values {
      if is_after(now, rest[..turn], sheet.limits, after) {
        keeps_limits(move.target, sheet.limits, now)
      }
    }
  } by {
    prove every limit in sheet.limits {
      every term in limit.terms {
        expected(moves[..turn + 1], before, term.name) == expected(rest[..turn], after, term.name)
      }
    } by {
      expected_after_first(moves[0], rest[..turn], before, after, term.name)
    }

    prove is_after(now, moves[..turn + 1], sheet.limits, before)
  }
}

// Making these moves would bring the drive to match.
spec fn is_on_course(moves: [Move], sheet: Sheet, values: Values) -> Bool {
  opaque
  has_every_setting(sheet, values)
    and is_within_reach(sheet, values)
    and is_full_plan(moves, sheet, values)
}

proof fn sets_course(moves: [Move], sheet: Sheet, values: Values) {
  require has_every_setting(sheet, values),
    is_within_reach(sheet, values),
    is_full_plan(moves, sheet, values)
  claim is_on_course(moves, sheet, values) and is_safe_plan(moves, sheet, values)
  claim if moves.is_empty() { is_approved(sheet, values) }
}

proof fn course_ends_in_match(moves: [Move], sheet: Sheet, values: Values) {
  about is_on_course(moves, sheet, values)
  claim if is_on_course(moves, sheet, values) and moves.is_empty() { is_approved(sheet, values) }
}

spec fn is_rest_of(whole: [Move], made: Int, moves: [Move]) -> Bool {
  opaque
  0 <= made <= whole.size and moves == whole[made..]
}

proof fn next_of_rest(whole: [Move], made: Int, moves: [Move]) {
  require is_rest_of(whole, made, moves)

  about is_rest_of(whole, made, moves)
  claim moves.is_empty() == (made == whole.size)
  claim if not moves.is_empty() {
    whole.get(made)?.target == moves[0].target and is_rest_of(whole, made + 1, moves[1..])
  }

  claim if motor_allows(whole, :running) { motor_allows(moves, :running) }
}

// None of these moves writes the setting, unless it's one that gets reset.
spec fn is_done_with(name: Str, moves: [Move], sheet: Sheet) -> Bool {
  is_ever_reset(name, sheet) or every move in moves { move.target.name != name }
}

// A safe move leaves each limit that it touches holding, and the others as they were.
proof fn stays_within_reach(move: Move, sheet: Sheet, before: Values, after: Values) {
  require has_every_setting(sheet, before), is_within_reach(sheet, before)
  require keeps_limits(move.target, sheet.limits, before), move.lands_on == move.target.rounded
  require has_landed(move, sheet, before, after)
  claim is_within_reach(sheet, after)

  moved = move.target
  prove every limit in sheet.limits {
    is_kept(limit, after, none) == is_kept(limit, before, Change {
      name: moved.name,
      value: moved.rounded,
      resets: moved.resets,
    })
  }

  prove every limit in sheet.limits {
    if not limit.names_any(moved.resets) {
      is_kept(limit, after, none)
        == is_kept(limit, before, Change { name: moved.name, value: moved.rounded })
    }
  }
}

proof fn stays_on_course(moves: [Move], sheet: Sheet, before: Values, after: Values) {
  require is_on_course(moves, sheet, before),
    not moves.is_empty(),
    has_landed(moves[0], sheet, before, after)
  claim is_on_course(moves[1..], sheet, after)
  claim if moves.size == 1 { is_approved(sheet, after) }
  claim is_done_with(moves[0].target.name, moves[1..], sheet)

  first_move_is_allowed(moves, sheet, before)
  rest_is_safe(moves, sheet, before, after)
  stays_within_reach(moves[0], sheet, before, after)
  prove every target in sheet.targets { matches_after(target, moves[1..], after) } by {
    expected_after_first(moves[0], moves[1..], before, after, target.name)
  }

  prove every again in 1..moves.size {
    if moves[again].target.name == moves[0].target.name {
      is_ever_reset(moves[0].target.name, sheet)
    }
  } by {
    rewrite_follows_reset(moves, sheet, before, 0, again)
  }
}

proof fn expected_alike(made: [Move], before: Values, after: Values, name: Str) {
  require after.get(name) == before.get(name)
  claim expected(made, after, name) == expected(made, before, name)
}

// A plan only depends on the declared settings.
proof fn plan_still_stands(moves: [Move], sheet: Sheet, before: Values, after: Values) {
  require is_safe_plan(moves, sheet, before), is_unchanged(sheet, before, after)
  claim is_safe_plan(moves, sheet, after)
  claim if is_full_plan(moves, sheet, before) { is_full_plan(moves, sheet, after) }
  claim if is_within_reach(sheet, before) { is_within_reach(sheet, after) }
  claim if is_on_course(moves, sheet, before) { is_on_course(moves, sheet, after) }

  prove every turn, move in moves { not matches_after(move.target, moves[..turn], after) } by {
    expected_alike(moves[..turn], before, after, move.target.name)
  }

  prove every turn, move in moves {
    every now: Values {
      if is_after(now, moves[..turn], sheet.limits, after) {
        keeps_limits(move.target, sheet.limits, now)
      }
    }
  } by {
    prove is_after(now, moves[..turn], sheet.limits, before)
  }
}

// The drive was on course, and its first move has rounded and reset as declared.
spec fn has_kept_course(moves: [Move], sheet: Sheet, before: Values, after: Values) -> Bool {
  is_on_course(moves, sheet, before)
    and not moves.is_empty()
    and has_landed(
      Move { target: moves[0].target, lands_on: moves[0].target.rounded },
      sheet,
      before,
      after,
    )
}

// Every write so far has been read back and reported, and `values` is the last reading, and whole.
spec fn is_between_writes(sheet: Sheet, values: Values) -> Bool {
  is_last_reading(values)
    and has_every_setting(sheet, values)
    and has_every_reading()
    and report.change.calls.size == Drive.set.calls.size
    and read_whole_again never failed
    and (every read_whole_again returned changed { changed.is_empty() })
    and read_back_as_listed never failed
    and report.change never failed
}

// The moves are safe from this reading. Until the first write, they're the plan that was printed.
spec fn may_follow(moves: [Move], sheet: Sheet, values: Values) -> Bool {
  is_safe_plan(moves, sheet, values)
    and (Drive.set called or is_within_reach(sheet, values))
    and (Drive.set called
      or moves.is_empty()
      or (last report.plan(_, printed, _) returned _
        and printed == moves
        and is_full_plan(moves, sheet, values)))
}
