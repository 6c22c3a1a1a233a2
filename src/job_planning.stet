// How a job gets its plans: the first, and a new one when the drive does something unexpected.
part of job

// Plans from the first reading, or fails if that breaks limits which no needed change could mend.
// Later plans don't ask this, so a limit that a side effect breaks doesn't hold up other changes.
fn first_plan(sheet: Sheet, values: Values) -> List<Move> {
  proved require has_every_setting(sheet, values)
  claim if succeeds {
    is_within_reach(sheet, values) and is_full_plan(result, sheet, values)
  }

  // Only the planner can refuse a drive that's within reach.
  claim if fails stop {
    stop.reason is :no_order(_) or not is_within_reach(sheet, values)
  }

  unmet = sheet.targets.filter(target => not safety.is_met(target, values))
  needed = Set.of(unmet.map(target => copy target.name))
  lasting = sheet.limits.filter(limit => {
    not limit.holds(values) and not limit.terms.any(term => needed.has(term.name))
  })

  if not lasting.is_empty() {
    // The first of them shows that the drive is out of reach.
    proof {
      limit = lasting[0]
      prove sheet.limits.has(limit) and not is_kept(limit, values, none)
      prove every target in sheet.targets { matches(target, values) or needed.has(target.name) }
      prove every term in limit.terms { not needed.has(term.name) }
      prove not is_within_reach(sheet, values)
    }

    fail Stop { reason: :out_of_reach, broken_limits: lasting.map(limit => copy limit.text) }
  }

  // Otherwise each broken limit names a setting that doesn't match.
  prove every limit in sheet.limits {
    is_kept(limit, values, none) or any target in sheet.targets {
      not matches(target, values) and any term in limit.terms { term.name == target.name }
    }
  } by {
    prove not lasting.has(limit)
    if limit.terms.first_where(term => needed.has(term.name)) is some(named) {
      prove any target in unmet { target.name == named.name }
    }
  }

  plan(sheet, values, History.new())
}

// Returns how long the output held up the new plan.
fn replan(edit moves: List<Move>, sheet: Sheet, values: Values, history: History) -> Wait {
  proved require has_every_setting(sheet, values)
  claim Drive.list never called
  claim if succeeds {
    is_safe_plan(moves, sheet, values) and result.micros() == micros_held_up()
  }

  old_moves = replace(edit moves, plan(sheet, values, history))
  check_motor(moves)
  is_same = moves.map(move => copy move.target.name) == old_moves.map(move => copy move.target.name)
  if is_same or moves.is_empty() { 0s } else { report.plan("New plan", moves, values) }
}

fn plan(sheet: Sheet, values: Values, history: History) -> List<Move> {
  proved require has_every_setting(sheet, values)
  claim if succeeds { is_safe_plan(result, sheet, values) }
  claim if succeeds and history.is_blank() { is_full_plan(result, sheet, values) }
  claim if fails stop { stop.reason is :no_order(_) or not history.is_blank() }

  moves = history.moves(sheet.targets, values)
  if moves.first_where(move => history.is_futile(move.target.name)) is some(futile) {
    fail Stop(:keeps_resetting(futile.target.name))
  }

  // If none of the needed changes resets anything, no others can come to be needed.
  if moves.all(move => move.target.resets.is_empty()) {
    ordered = plain_planner.order(moves, sheet.limits, values) catch e { fail Stop(:no_order(e)) }
    proof order_is_plan(ordered, sheet, values)
    return ordered
  }

  reset_planner.plan(history.moves_for(sheet.targets), sheet.limits, values) catch e {
    fail Stop(:no_order(e))
  }
}
