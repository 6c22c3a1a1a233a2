// Reads a drive, and brings it to a sheet's values.
part job_planning, job_readings, job_terms, proofs/job

import io
import ./drive { Drive, Fault }
import ./history { History }
import ./limits { Change, Limit, is_kept }
import ./plain_planner
import ./plans {
  Move, expected, has_no_resets, is_after, is_each_needed, is_safe_order, matches_after,
  moves_each_once,
}
import ./report { Wait, micros_held_up }
import ./reset_planner
import ./resets
import ./safety { Motor, keeps_limits, matches }
import ./sheet { Sheet, Target, is_declared }
import ./stop { Stop }
import ./values { Values }

// Prints the changes that are needed, in a safe order.
pub fn preview(sheet: Sheet) {
  claim Drive.set never called
  claim if succeeds {
    Drive.list.calls.size == 1
      and last Drive.list returned :ok(values)
      and is_within_reach(sheet, values)
  }

  // The plan that it prints only has needed changes, in a safe order, and ends with a match.
  claim before report.plan(_, moves, values) {
    last Drive.list returned :ok(listed)
      and identical(listed, values)
      and is_full_plan(moves, sheet, values)
  }

  // That's the plan which `apply` follows.
  claim before report.plan(_, moves, _) { first_moves(sheet) == moves }

  // It succeeds only once it has printed that plan, or said that the drive matches.
  claim if succeeds { report.plan returned _ or report.success returned _ }

  // It passes a drive that's ready, and refuses one that isn't, unless its output is lost.
  claim every start: Values {
    every motor: Motor {
      if is_found_as(start, motor) and not fails Stop { reason: :output_lost(_), .. } {
        succeeds == is_ready(sheet, start, motor)
      }
    }
  }

  // A lost answer is never blamed on the drive's state, so exit code 1 is always such a refusal.
  claim if fails stop {
    stop.is_io() or (is_answering() and stop.reason is not :output_lost(_))
  }

  // It says that the drive matches if it does, and never otherwise.
  claim before report.success(_) { is_last_reading_approved(sheet) }
  claim if succeeds { report.success called or not is_last_reading_approved(sheet) }

  values = read_whole(sheet)
  moves = first_plan(sheet, values)
  if moves.is_empty() { return confirm(sheet, values) }
  proof first_move_is_allowed(moves, sheet, values)
  _ = report.plan("Plan", moves, values)
  check_motor(moves)
}

// Makes the changes that are needed, and plans again whenever the drive does something unexpected.
// `should_stop` is asked just before each change is typed, so none begins after a request to stop,
// and one that has begun is always finished and read back. A reading expires once the output has
// been held up for longer than `timeout`.
pub fn apply(sheet: Sheet, timeout: Wait, should_stop: fn() -> Bool) {
  // ---- What may be sent (rules 1 to 4 of NOTES.md)

  // Only an approved value is sent, and only if, going by the last values read, it's needed and it
  // keeps every limit that names it or a setting that it resets. If it or such a setting needs a
  // stopped motor, the drive has only just said so.
  claim before Drive.set(name, value) {
    last Drive.list returned :ok(values) and any target in sheet.targets {
      target.name == name
        and value == target.approved
        and not matches(target, values)
        and keeps_limits(target, sheet.limits, values)
        and (not target.waits_for_stop or is_motor_freshly_stopped())
    }
  }

  // ---- Readings (rules 5 and 10)

  // Every change is read back before the next is sent. The only other reading is the first, or one
  // that replaces a stale one.
  claim before Drive.set(_, _) { has_every_reading() }
  claim before read_whole_again(_, _) { is_reading_stale(timeout) }
  claim if fails {
    Drive.list.calls.size <= 1 + Drive.set.calls.size + read_whole_again.calls.size
  }

  // No write follows a listing that lacks a number for any of the file's settings.
  claim before Drive.set(_, _) { is_last_reading_whole(sheet) }

  // Nor has the output been held up for longer than the timeout since that listing.
  claim before Drive.set(_, _) { not is_reading_stale(timeout) }

  // Nor has a reading after such a pause shown that a declared setting changed.
  claim before Drive.set(_, _) {
    every read_whole_again returned changed { changed.is_empty() }
  }

  // Those claims see what `say` prints, and nothing is printed any other way.
  claim never uses Log
  claim never uses Stdout except [report.say]

  // Each reading is compared with the one before it, and with the write between them if there was
  // one. That's how a drive is judged to be steady, below.
  claim before read_back_as_listed(target, values) {
    is_last_reading(values) and last Drive.set(name, _) returned _ and name == target.name
  }

  claim before read_whole_again(_, values) { is_last_reading(values) and has_every_reading() }

  // ---- Reports

  // Each write that's followed by a listing gets a report.
  claim if has_every_reading() and (last Drive.list returned :ok(_) or read_whole_again failed _) {
    report.change.calls.size == Drive.set.calls.size
  }

  claim before Drive.set(_, _) { report.change.calls.size == Drive.set.calls.size }

  // A report that can't be printed ends the run, and its failure is the reason for stopping.
  claim if succeeds { report.change never failed }
  claim if fails stop {
    every report.change failed lost { stop.reason == lost.reason }
  }

  // ---- Success (rule 6)

  // Success means that the last values, read after every change, match the file and keep its
  // limits.
  claim if succeeds { has_every_reading() and is_last_reading_approved(sheet) }

  // The same goes for saying so.
  claim before report.success(_) { has_every_reading() and is_last_reading_approved(sheet) }

  // ---- Before the first write (rule 7)

  // The first write is only made to a drive whose limits are within reach.
  claim before Drive.set(_, _) {
    Drive.set called or (last Drive.list returned :ok(values) and is_within_reach(sheet, values))
  }

  // Nor is it made until a plan has been printed that has every needed change, in a safe order.
  claim before Drive.set(_, _) {
    Drive.set called
      or (last Drive.list returned :ok(values)
        and last report.plan(_, moves, _) returned _
        and is_full_plan(moves, sheet, values))
  }

  // ---- Agreement with `preview` (rule 8)

  // Nothing is written to a drive that `preview` would refuse.
  claim before Drive.set(_, _) {
    Drive.set called or every start: Values {
      every motor: Motor {
        if is_found_as(start, motor) { is_ready(sheet, start, motor) }
      }
    }
  }

  // On a drive that `preview` would pass, and that does as it's told, only the user can stop it.
  claim every start: Values {
    every motor: Motor {
      if is_found_as(start, motor) and is_ready(sheet, start, motor) and is_steady(sheet) {
        if fails stop { stop.reason is :interrupted | :output_lost(_) }
      }
    }
  }

  // Such a drive is sent the writes that `preview` would print, in their order, and no others.
  claim never uses Drive.set except [send]
  claim before send(target, _, _, _) {
    not is_steady(sheet) or first_moves(sheet).get(Drive.set.calls.size)?.target == target
  }

  claim if succeeds and is_steady(sheet) { Drive.set.calls.size == first_moves(sheet).size }

  // Such a drive is sent each setting at most once, unless the file declares a reset of it.
  claim before Drive.set(name, _) {
    not is_steady(sheet) or not Drive.set(name) called or is_ever_reset(name, sheet)
  }

  // ---- Limits that are left broken (rule 9)

  // If it fails once any write has been read back, its reason for stopping names every limit that
  // the last reading shows broken. A listing after a write counts, whatever it lacks.
  claim if fails stop {
    if has_read_a_write_back()
        and read_whole_again never failed
        and last Drive.list returned :ok(values) {
      names_broken_limits(stop, sheet, values)
    }
  }

  // If the reading after a later write is what failed, it goes by the one before.
  claim if fails stop {
    Drive.set.calls.size <= 1
      or every read_back_as_listed(_, values) failed _ { names_broken_limits(stop, sheet, values) }
  }

  // So it does if the reading after a pause is what failed.
  claim if fails stop {
    not Drive.set called
      or every read_whole_again(_, values) failed _ { names_broken_limits(stop, sheet, values) }
  }

  var values = read_whole(sheet), history = History.new()
  spec first = values
  prove is_held_up_for(0s)
  prove Drive.list.calls.first()?.result is some(:ok(listed)) and identical(listed, first)
  prove every start: Values {
    every motor: Motor {
      if is_found_as(start, motor) {
        is_ready(sheet, start, motor) == is_ready(sheet, first, motor)
      }
    }
  }

  var moves = first_plan(sheet, values)
  spec whole = moves
  prove moves_from(sheet, first) == whole
  prove first_moves(sheet) == whole
  prove every start: Values {
    every motor: Motor {
      if is_found_as(start, motor) and is_ready(sheet, start, motor) { motor_allows(whole, motor) }
    }
  }

  proof sets_course(moves, sheet, values)
  if moves.is_empty() { return confirm(sheet, values) }
  check_motor(moves)
  prove report.say never called
  prove is_held_up_for(0s)

  // How long the output has been held up since `values` were read.
  var held_up = report.plan("Plan", moves, values)
  prove is_held_up_for(held_up)

  // Whether any write has been read back.
  var is_read_back = false
  {
    while not moves.is_empty() {
      invariant is_last_reading(values) and has_every_setting(sheet, values)
      invariant has_every_reading()
      invariant is_read_back == Drive.set called
      invariant is_held_up_for(held_up)
      invariant read_whole_again never failed
        and read_back_as_listed never failed
        and report.change never failed

      // What's left of the plan is always safe from the last reading.
      invariant is_safe_plan(moves, sheet, values)
      invariant Drive.set called or is_within_reach(sheet, values)
      invariant Drive.set called
        or (last report.plan(_, printed, _) returned _
          and printed == moves
          and is_full_plan(moves, sheet, values))

      // The rest is about a steady drive, which stays on course from its first reading to its last.
      invariant Drive.list.calls[0].result is some(:ok(listed)) and identical(listed, first)
      invariant if is_steady(sheet) { is_on_course(moves, sheet, values) }
      invariant if is_steady(sheet) { is_rest_of(whole, Drive.set.calls.size, moves) }
      invariant not is_steady(sheet)
        or every Drive.set(name, _) returned _ { is_done_with(name, moves, sheet) }

      if held_up > timeout {
        spec stale = values
        changed = read_whole_again(sheet, edit values)
        if not changed.is_empty() { fail Stop(:changed_in_pause(changed)) }
        proof plan_still_stands(moves, sheet, stale, values)
        prove is_held_up_for(0s)
      }

      prove not is_reading_stale(timeout)
      prove if is_steady(sheet) { is_on_course(moves, sheet, values) }

      proof {
        if is_steady(sheet) { next_of_rest(whole, Drive.set.calls.size, moves) }
      }

      // The motor may start at any time, so it's asked about afresh for each write.
      motor = read_motor()
      if should_stop() { fail Stop(:interrupted) }
      hold_for_motor(moves, motor)
      proof first_move_is_allowed(moves, sheet, values)
      spec planned = moves
      move = moves.remove(0)
      target = move.target
      prove first_moves(sheet) == whole
      prove every read_whole_again returned changed { changed.is_empty() }
      prove last Drive.list returned :ok(listed)
        and not matches(target, listed)
        and keeps_limits(target, sheet.limits, listed)
      prove any approved in sheet.targets { approved == target }
      prove not target.waits_for_stop or is_motor_freshly_stopped()
      refusal = send(target, sheet.limits, values, motor)
      before = read_back_as_listed(target, edit values)
      is_read_back = true

      // On a steady drive, the last two readings differ by just this move.
      proof {
        prove sheet.targets.has(target)
        prove if is_steady(sheet) { is_on_course(planned, sheet, before) }
        prove if is_steady(sheet) { move.lands_on == target.rounded }
        prove if is_steady(sheet) { has_landed(move, sheet, before, values) }
        if is_steady(sheet) { stays_on_course(planned, sheet, before, values) }
      }

      prove not is_steady(sheet)
        or every Drive.set(name, _) returned _ { is_done_with(name, moves, sheet) }

      prove is_held_up_for(0s)
      held_up = report.change(target, before, values)
      prove is_held_up_for(held_up)
      if refusal is some(reason) { fail Stop(:refused(target.name, reason)) }
      check_whole(sheet, values)

      history.record(target, sheet.targets, before, values)
      if went_as_planned(move, sheet, before, values) {
        proof rest_is_safe(planned, sheet, before, values)
      } else {
        prove not is_steady(sheet)
        prove is_held_up_for(held_up)
        held_up += replan(edit moves, sheet, values, history)
        prove is_held_up_for(held_up)
      }
    }

    proof {
      if is_steady(sheet) {
        sets_course(moves, sheet, values)
        next_of_rest(whole, Drive.set.calls.size, moves)
      }
    }

    confirm(sheet, values)
  } catch stop {
    prove if read_whole_again never failed and last Drive.list returned :ok(_) {
      is_last_reading(values) and (is_read_back or not has_read_a_write_back())
    }

    prove every read_whole_again(_, kept) failed _ {
      identical(kept, values) and is_read_back == Drive.set called
    }

    prove every read_back_as_listed(_, kept) failed _ {
      identical(kept, values) and is_read_back == (Drive.set.calls.size > 1)
    }

    if not is_read_back { fail stop }
    ending = stop.with_broken(broken_limits(sheet, values))
    prove names_broken_limits(ending, sheet, values)
    fail ending
  }
}

fn went_as_planned(move: Move, sheet: Sheet, before: Values, after: Values) -> Bool {
  claim result == has_landed(move, sheet, before, after)

  sheet.names().all(name => after.get(name) == (move.value_of(name) else before.get(name)))
}

// Sends a target's value, and returns the drive's reason if it refuses.
fn send(target: Target, limits: [Limit], values: Values, motor: Motor) -> Text? {
  proved require every limit in limits { limit.is_covered_by(values) }

  // So the safety check never objects, and the panic below is never reached.
  proved require not matches(target, values) and keeps_limits(target, limits, values)
  proved require motor is :stopped or not target.waits_for_stop
  claim every safety.objection returned objection { objection is none }
  claim before Drive.set(_, _) { safety.objection called }

  // It makes one write, to the target.
  claim Drive.set.calls.size == 1
  claim before Drive.set(name, value) { name == target.name and value == target.approved }
  claim every Drive.set(name, _) returned _ { name == target.name }

  // Only the drive can keep the value from being accepted.
  claim if every Drive.set returned answer { answer is :accepted } { succeeds and result is none }

  if safety.objection(target, limits, values, motor) is not none {
    panic("a plan only has needed changes, in a safe order, and the motor allows them")
  }

  match Drive.set(target.name, target.approved) {
    :accepted => none
    :refused(reason) => reason
    :failed(fault) => fail Stop(:unconfirmed(target.name, fault))
    :timed_out | :canceled | :malformed => fail Stop(:unconfirmed(target.name, :silent))
  }
}

// Fails if the motor would hold up any of the moves, so that they aren't left half made.
fn check_motor(moves: [Move]) {
  claim if fails stop {
    stop.reason is :fault(_)
      or (stop.reason is :motor_running(_)
        and every Drive.status returned answer { answer is :ok(_) })
  }

  claim every motor: Motor {
    if every Drive.status returned answer { answer == :ok(motor) } {
      succeeds == motor_allows(moves, motor)
    }
  }

  if moves.any(move => move.target.waits_for_stop) { hold_for_motor(moves, read_motor()) }
}

// The same, for a motor that has just been asked about.
fn hold_for_motor(moves: [Move], motor: Motor) {
  claim succeeds == motor_allows(moves, motor)

  held = moves.filter(move => move.target.waits_for_stop).map(move => copy move.target.name)
  if motor is :running and not held.is_empty() { fail Stop(:motor_running(Set.of(held).keys())) }
}

// Says that the drive matches, or fails with how it doesn't.
fn confirm(sheet: Sheet, values: Values) {
  proved require has_every_setting(sheet, values)
  claim before report.success(_) { is_approved(sheet, values) }
  claim if succeeds { is_approved(sheet, values) }
  claim if is_approved(sheet, values) { succeeds or fails Stop { reason: :output_lost(_), .. } }

  unmet = sheet.targets.filter(target => not safety.is_met(target, values))
  broken = broken_limits(sheet, values)
  if not unmet.is_empty() or not broken.is_empty() {
    fail Stop(:mismatch(unmet.map(target => copy target.name))).with_broken(broken)
  }

  report.success(sheet)
}

fn broken_limits(sheet: Sheet, values: Values) -> List<Text> {
  claim every limit in sheet.limits { not is_shown_broken(limit, values) or result.has(limit.text) }
  claim result.is_empty() == every limit in sheet.limits { not is_shown_broken(limit, values) }

  broken = sheet.limits.filter(limit => limit.is_covered_by(values) and not limit.holds(values))
  broken.map(limit => copy limit.text)
}
