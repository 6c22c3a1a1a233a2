// The steps of a job, in the order that `apply` takes them. Each claims what `apply`'s proof needs
// of it, so read a step's body first.
part of job

// How far `apply` has got with its writes.
data Run {
  values: Values,     // the last reading
  moves: List<Move>,  // what's left of the plan
  held_up: Wait,      // how long the output has been held up since that reading
  history: History,
  is_read_back: Bool = false,  // whether any write has been
}

// Reads the drive, makes a plan and prints it, unless the drive is refused or needs no change.
fn Run.start(sheet: Sheet) -> Run {
  claim Drive.list.calls.size == 1
  claim if succeeds {
    is_first_reading(result.values) and is_last_reading(result.values)
  }

  claim if succeeds { is_held_up_for(result.held_up) }

  // Its plan is the one that `preview` prints, and would bring the drive to match.
  claim if succeeds {
    moves_from(sheet, result.values) == result.moves and first_moves(sheet) == result.moves
  }

  claim if succeeds {
    has_every_setting(sheet, result.values) and is_on_course(result.moves, sheet, result.values)
  }

  claim if succeeds { may_follow(result.moves, sheet, result.values) }

  // It passes just the drives that `preview` does.
  claim every start: Values {
    every motor: Motor {
      if succeeds and is_found_as(start, motor) {
        is_ready(sheet, start, motor) and motor_allows(result.moves, motor)
      }
    }
  }

  claim if fails stop {
    stop.reason is :output_lost(_) or every start: Values {
      every motor: Motor {
        not is_found_as(start, motor) or not is_ready(sheet, start, motor)
      }
    }
  }

  values = read_whole(sheet)

  // The prover needs help to follow the total of the waits since a reading, so that's stated at
  // the reading, and again before anything is printed.
  prove is_held_up_for(0s)
  prove is_first_reading(values)
  prove every start: Values {
    every motor: Motor {
      if is_first_reading(start) {
        is_ready(sheet, start, motor) == is_ready(sheet, values, motor)
      }
    }
  }

  moves = first_plan(sheet, values)
  prove moves_from(sheet, values) == moves
  proof sets_course(moves, sheet, values)
  check_motor(moves)
  prove report.say never called
  prove is_held_up_for(0s)
  held_up: Wait = if moves.is_empty() { 0s } else { report.plan("Plan", moves, values) }
  Run { values, moves, held_up, history: History.new() }
}

// Fails if the motor would hold up any of the moves, so that they aren't left half made.
fn check_motor(moves: [Move]) {
  claim if fails stop {
    stop.reason is :fault(_)
      or (stop.reason is :motor_running(_)
        and every Drive.status returned answer { answer is :ok(_) })
  }

  claim every motor: Motor {
    if every Drive.status returned answer { answer == :ok(motor) } {
      succeeds == motor_allows(moves, motor)
    }
  }

  if moves.any(move => move.target.waits_for_stop) { hold_for_motor(moves, read_motor()) }
}

// The same, for a motor that has just been asked about.
fn hold_for_motor(moves: [Move], motor: Motor) {
  claim succeeds == motor_allows(moves, motor)

  held = moves.filter(move => move.target.waits_for_stop).map(move => copy move.target.name)
  if motor is :running and not held.is_empty() { fail Stop(:motor_running(Set.of(held).keys())) }
}

// Reads the drive again, and fails if any of the file's settings has changed.
fn Run.resume_after_pause(edit self, sheet: Sheet) {
  proved require is_safe_plan(@moves, sheet, @values)

  // It takes one reading, which replaces the last unless it fails.
  claim Drive.list.calls.size == 1 and read_whole_again.calls.size == 1
  claim (read_whole_again never failed) == lists_every_setting(sheet)
  claim if read_whole_again never failed { is_last_reading(@values) }
  claim every read_whole_again(_, kept) failed _ { identical(kept, @values) }
  claim succeeds
    == (read_whole_again never failed
      and every read_whole_again returned changed { changed.is_empty() })
  claim if succeeds { has_every_setting(sheet, @values) and is_held_up_for(0s) }

  // The plan is as good as it was.
  claim if succeeds { is_safe_plan(@moves, sheet, @values) }
  claim if succeeds and is_full_plan(@moves, sheet, old @values) {
    is_full_plan(@moves, sheet, @values)
  }

  claim if succeeds and is_within_reach(sheet, old @values) { is_within_reach(sheet, @values) }
  claim if succeeds and is_on_course(@moves, sheet, old @values) {
    is_on_course(@moves, sheet, @values)
  }

  spec stale = @values
  changed = read_whole_again(sheet, edit @values)
  if not changed.is_empty() { fail Stop(:changed_in_pause(changed)) }
  @held_up = 0s
  proof plan_still_stands(@moves, sheet, stale, @values)
}

// Fails if the user or the motor forbids another write. The motor may start at any time, so it's
// asked about afresh for each one.
fn clear_to_write(moves: [Move], should_stop: fn() -> Bool) -> Motor {
  claim if succeeds { motor_allows(moves, result) }
  claim every state: Motor {
    if motor_allows(moves, state) and every Drive.status returned answer { answer == :ok(state) } {
      if fails stop { stop.reason is :interrupted }
    }
  }

  motor = read_motor()
  if should_stop() { fail Stop(:interrupted) }
  hold_for_motor(moves, motor)
  motor
}

// Sends the plan's next move, reads it back, reports it, and brings the plan up to date. These stay
// in one function because the proof about `held_up` isn't found if `apply` has to add up the waits.
fn Run.make_move(edit self, sheet: Sheet, motor: Motor) {
  proved require has_every_setting(sheet, @values), is_safe_plan(@moves, sheet, @values)
  proved require not @moves.is_empty(), motor_allows(@moves, motor)

  // It makes one write. Any listing after that becomes the last reading, and gets a report.
  claim Drive.set.calls.size == 1 and Drive.list.calls.size <= 1
  claim every Drive.set(name, _) returned _ { name == (old @moves)[0].target.name }
  claim if last Drive.list returned :ok(_) {
    is_last_reading(@values)
      and @is_read_back
      and report.change.calls.size == 1
      and read_back_as_listed never failed
  } else {
    fails and identical(@values, old @values) and @is_read_back == old @is_read_back
  }

  claim every read_back_as_listed(_, kept) failed _ { identical(kept, @values) }

  // A report that can't be printed is the reason for stopping.
  claim if succeeds { report.change never failed }
  claim if fails stop {
    every report.change failed lost { stop.reason == lost.reason }
  }

  // The run is left ready for its next move.
  claim if succeeds {
    has_every_setting(sheet, @values) and is_safe_plan(@moves, sheet, @values)
  }

  claim if succeeds { is_held_up_for(@held_up) }

  // A steady drive stays on course.
  claim if is_steady(sheet) and is_on_course(old @moves, sheet, old @values) {
    if fails stop {
      stop.reason is :output_lost(_)
    } else {
      @moves == (old @moves)[1..]
        and is_on_course(@moves, sheet, @values)
        and is_done_with((old @moves)[0].target.name, @moves, sheet)
    }
  }

  proof first_move_is_allowed(@moves, sheet, @values)
  target = @moves[0].target
  prove any approved in sheet.targets { approved == target }
  refusal = send(target, sheet.limits, @values, motor)
  before = read_back_as_listed(target, edit @values)
  @is_read_back = true

  // As in `start`, these steps carry the total of the waits from the reading past the printing.
  prove is_held_up_for(0s)
  @held_up = report.change(target, before, @values)
  prove is_held_up_for(@held_up)
  if refusal is some(answer) { fail Stop(:refused(target.name, answer)) }
  check_whole(sheet, @values)
  @held_up += update_plan(edit @moves, edit @history, sheet, before, @values)
}

// Sends a target's value, and returns the drive's reason if it refuses.
fn send(target: Target, limits: [Limit], values: Values, motor: Motor) -> Text? {
  proved require every limit in limits { limit.is_covered_by(values) }

  // So the safety check never objects, and the panic below is never reached.
  proved require not matches(target, values) and keeps_limits(target, limits, values)
  proved require motor is :stopped or not target.waits_for_stop
  claim every safety.objection returned objection { objection is none }
  claim before Drive.set(_, _) { safety.objection called }

  // It makes one write, to the target.
  claim Drive.set.calls.size == 1
  claim before Drive.set(name, value) { name == target.name and value == target.approved }
  claim every Drive.set(name, _) returned _ { name == target.name }

  // Only the drive can keep the value from being accepted.
  claim if every Drive.set returned answer { answer is :accepted } { succeeds and result is none }

  if safety.objection(target, limits, values, motor) is not none {
    panic("a plan only has needed changes, in a safe order, and the motor allows them")
  }

  match Drive.set(target.name, target.approved) {
    :accepted => none
    :refused(reason) => reason
    :failed(fault) => fail Stop(:unconfirmed(target.name, fault))
    :timed_out | :canceled | :malformed => fail Stop(:unconfirmed(target.name, :silent))
  }
}

// Takes the move that was just made off the plan, and plans again unless it went as expected.
// Returns how long the output held up a new plan.
fn update_plan(
  edit moves: List<Move>,
  edit history: History,
  sheet: Sheet,
  before: Values,
  after: Values,
) -> Wait {
  proved require not moves.is_empty(), is_safe_plan(moves, sheet, before)
  proved require has_every_setting(sheet, after)
  claim Drive.list never called
  claim if succeeds {
    is_safe_plan(moves, sheet, after) and result.micros() == micros_held_up()
  }

  // A drive that does as the file declares needs no new plan.
  claim if has_kept_course(old moves, sheet, before, after) {
    succeeds
      and moves == (old moves)[1..]
      and is_on_course(moves, sheet, after)
      and is_done_with((old moves)[0].target.name, moves, sheet)
  }

  spec planned = moves
  proof {
    if has_kept_course(planned, sheet, before, after) {
      stays_on_course(planned, sheet, before, after)
    }
  }

  move = moves.remove(0)
  history.record(move.target, sheet.targets, before, after)
  if not went_as_planned(move, sheet, before, after) {
    return replan(edit moves, sheet, after, history)
  }

  proof rest_is_safe(planned, sheet, before, after)
  0s
}

fn went_as_planned(move: Move, sheet: Sheet, before: Values, after: Values) -> Bool {
  claim result == has_landed(move, sheet, before, after)

  sheet.names().all(name => after.get(name) == (move.value_of(name) else before.get(name)))
}

// Says that the drive matches, or fails with how it doesn't.
fn confirm(sheet: Sheet, values: Values) {
  proved require has_every_setting(sheet, values)
  claim before report.success(_) { is_approved(sheet, values) }
  claim if succeeds { is_approved(sheet, values) }
  claim if is_approved(sheet, values) { succeeds or fails Stop { reason: :output_lost(_), .. } }

  unmet = sheet.targets.filter(target => not safety.is_met(target, values))
  broken = broken_limits(sheet, values)
  if not unmet.is_empty() or not broken.is_empty() {
    fail Stop(:mismatch(unmet.map(target => copy target.name))).with_broken(broken)
  }

  report.success(sheet)
}

// Once any write has been read back, a stop names the limits that the last reading shows broken.
fn Run.with_broken_limits(self, take stop: Stop, sheet: Sheet) -> Stop {
  claim result.reason == stop.reason
  claim if @is_read_back { names_broken_limits(result, sheet, @values) }

  if @is_read_back { stop.with_broken(broken_limits(sheet, @values)) } else { stop }
}

fn broken_limits(sheet: Sheet, values: Values) -> List<Text> {
  claim every limit in sheet.limits { not is_shown_broken(limit, values) or result.has(limit.text) }
  claim result.is_empty() == every limit in sheet.limits { not is_shown_broken(limit, values) }

  broken = sheet.limits.filter(limit => limit.is_covered_by(values) and not limit.holds(values))
  broken.map(limit => copy limit.text)
}
