// Why a plan stays good for as long as the drive follows it.
part of job

proof fn first_move_is_allowed(moves: [Move], sheet: Sheet, values: Values) {
  require is_safe_plan(moves, sheet, values), not moves.is_empty()
  claim keeps_limits(moves[0].target, sheet.limits, values)
}

proof fn expected_after_first(
  first: Move,
  later: [Move],
  before: Values,
  after: Values,
  name: Str,
) {
  require after.get(name) == expected([first], before, name)
  claim expected([first] + later, before, name) == expected(later, after, name)
}

proof fn rest_is_safe(moves: [Move], sheet: Sheet, before: Values, after: Values) {
  require is_safe_plan(moves, sheet, before),
    not moves.is_empty(),
    has_landed(moves[0], sheet, before, after)
  claim is_safe_plan(moves[1..], sheet, after)

  rest = moves[1..]
  prove every turn, move in rest {
    every now: Values {
      if is_after(now, rest[..turn], sheet.limits, after) {
        keeps_limits(move.target, sheet.limits, now)
      }
    }
  } by {
    prove every limit in sheet.limits {
      every term in limit.terms {
        expected(moves[..turn + 1], before, term.name) == expected(rest[..turn], after, term.name)
      }
    } by {
      expected_after_first(moves[0], rest[..turn], before, after, term.name)
    }

    prove is_after(now, moves[..turn + 1], sheet.limits, before)
  }
}

// Making these moves would bring the drive to match.
spec fn is_on_course(moves: [Move], sheet: Sheet, values: Values) -> Bool {
  opaque
  has_every_setting(sheet, values)
    and is_within_reach(sheet, values)
    and is_full_plan(moves, sheet, values)
}

proof fn stays_on_course(moves: [Move], sheet: Sheet, before: Values, after: Values) {
  require is_on_course(moves, sheet, before),
    not moves.is_empty(),
    has_landed(moves[0], sheet, before, after)
  claim is_on_course(moves[1..], sheet, after)
  claim if motor_allows(sheet, before, :running) { motor_allows(sheet, after, :running) }

  first_move_is_allowed(moves, sheet, before)
  rest_is_safe(moves, sheet, before, after)
  moved = moves[0].target
  prove every target in sheet.targets {
    matches(target, after) == (matches(target, before) or target == moved)
  }

  prove every limit in sheet.limits {
    is_kept(limit, after, none)
      == is_kept(limit, before, Change { name: moved.name, value: moved.rounded })
  }

  prove every limit in sheet.limits {
    if not limit.names(moved.name) { is_kept(limit, after, none) == is_kept(limit, before, none) }
  }
}

// A plan only depends on the declared settings.
proof fn plan_still_stands(moves: [Move], sheet: Sheet, before: Values, after: Values) {
  require is_safe_plan(moves, sheet, before), is_unchanged(sheet, before, after)
  claim is_safe_plan(moves, sheet, after)
  claim if is_full_plan(moves, sheet, before) { is_full_plan(moves, sheet, after) }
  claim if is_within_reach(sheet, before) { is_within_reach(sheet, after) }
  claim if is_on_course(moves, sheet, before) { is_on_course(moves, sheet, after) }
  claim motor_allows(sheet, after, :running) == motor_allows(sheet, before, :running)

  prove every turn, move in moves {
    every now: Values {
      if is_after(now, moves[..turn], sheet.limits, after) {
        keeps_limits(move.target, sheet.limits, now)
      }
    }
  } by {
    prove every limit in sheet.limits {
      every term in limit.terms {
        expected(moves[..turn], before, term.name) == expected(moves[..turn], after, term.name)
      }
    }

    prove is_after(now, moves[..turn], sheet.limits, before)
  }

  prove every limit in sheet.limits { is_kept(limit, after, none) == is_kept(limit, before, none) }
}
