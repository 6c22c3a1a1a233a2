// Reads a drive, and brings it to a sheet's values. This file has the two commands and what they
// promise. Their steps are in job_steps.stet.
part job_planning, job_readings, job_steps, job_terms, proofs/job

import io
import ./drive { Drive, Fault }
import ./history { History }
import ./limits { Change, Limit, is_kept }
import ./plain_planner
import ./plans {
  Move, expected, has_no_resets, is_after, is_each_needed, is_safe_order, matches_after,
  moves_each_once,
}
import ./report { Wait, micros_held_up }
import ./reset_planner
import ./resets
import ./safety { Motor, keeps_limits, matches }
import ./sheet { Sheet, Target, is_declared }
import ./stop { Stop }
import ./values { Values }

// Prints the changes that are needed, in a safe order.
pub fn preview(sheet: Sheet) {
  claim Drive.set never called
  claim if succeeds {
    Drive.list.calls.size == 1
      and last Drive.list returned :ok(values)
      and is_within_reach(sheet, values)
  }

  // The plan that it prints only has needed changes, in a safe order, and ends with a match.
  claim before report.plan(_, moves, values) {
    last Drive.list returned :ok(listed)
      and identical(listed, values)
      and is_full_plan(moves, sheet, values)
  }

  // That's the plan which `apply` follows.
  claim before report.plan(_, moves, _) { first_moves(sheet) == moves }

  // It succeeds only once it has printed that plan, or said that the drive matches.
  claim if succeeds { report.plan returned _ or report.success returned _ }

  // It passes a drive that's ready, and refuses one that isn't, unless its output is lost.
  claim every start: Values {
    every motor: Motor {
      if is_found_as(start, motor) and not fails Stop { reason: :output_lost(_), .. } {
        succeeds == is_ready(sheet, start, motor)
      }
    }
  }

  // A lost answer is never blamed on the drive's state, so exit code 1 is always such a refusal.
  claim if fails stop {
    stop.is_io() or (is_answering() and stop.reason is not :output_lost(_))
  }

  // It says that the drive matches if it does, and never otherwise.
  claim before report.success(_) { is_last_reading_approved(sheet) }
  claim if succeeds { report.success called or not is_last_reading_approved(sheet) }

  values = read_whole(sheet)
  moves = first_plan(sheet, values)
  if moves.is_empty() { return confirm(sheet, values) }
  proof first_move_is_allowed(moves, sheet, values)
  _ = report.plan("Plan", moves, values)
  check_motor(moves)
}

// Makes the changes that are needed, and plans again whenever the drive does something unexpected.
// `should_stop` is asked just before each change is typed, so none begins after a request to stop,
// and one that has begun is always finished and read back. A reading expires once the output has
// been held up for longer than `timeout`.
pub fn apply(sheet: Sheet, timeout: Wait, should_stop: fn() -> Bool) {
  // ---- What may be sent (rules 1 to 4 of NOTES.md)

  // Only an approved value is sent, and only if, going by the last values read, it's needed and it
  // keeps every limit that names it or a setting that it resets. If it or such a setting needs a
  // stopped motor, the drive has only just said so.
  claim before Drive.set(name, value) {
    last Drive.list returned :ok(values) and any target in sheet.targets {
      target.name == name
        and value == target.approved
        and not matches(target, values)
        and keeps_limits(target, sheet.limits, values)
        and (not target.waits_for_stop or is_motor_freshly_stopped())
    }
  }

  // ---- Readings (rules 5 and 10)

  // Every change is read back before the next is sent. The only other reading is the first, or one
  // that replaces a stale one.
  claim before Drive.set(_, _) { has_every_reading() }
  claim before read_whole_again(_, _) { is_reading_stale(timeout) }
  claim if fails {
    Drive.list.calls.size <= 1 + Drive.set.calls.size + read_whole_again.calls.size
  }

  // No write follows a listing that lacks a number for any of the file's settings.
  claim before Drive.set(_, _) { is_last_reading_whole(sheet) }

  // Nor has the output been held up for longer than the timeout since that listing.
  claim before Drive.set(_, _) { not is_reading_stale(timeout) }

  // Nor has a reading after such a pause shown that a declared setting changed.
  claim before Drive.set(_, _) {
    every read_whole_again returned changed { changed.is_empty() }
  }

  // Those claims see what `say` prints, and nothing is printed any other way.
  claim never uses Log
  claim never uses Stdout except [report.say]

  // Each reading is compared with the one before it, and with the write between them if there was
  // one. That's how a drive is judged to be steady, below.
  claim before read_back_as_listed(target, values) {
    is_last_reading(values) and last Drive.set(name, _) returned _ and name == target.name
  }

  claim before read_whole_again(_, values) { is_last_reading(values) and has_every_reading() }

  // ---- Reports

  // Each write that's followed by a listing gets a report.
  claim if has_every_reading() and (last Drive.list returned :ok(_) or read_whole_again failed _) {
    report.change.calls.size == Drive.set.calls.size
  }

  claim before Drive.set(_, _) { report.change.calls.size == Drive.set.calls.size }

  // A report that can't be printed ends the run, and its failure is the reason for stopping.
  claim if succeeds { report.change never failed }
  claim if fails stop {
    every report.change failed lost { stop.reason == lost.reason }
  }

  // ---- Success (rule 6)

  // Success means that the last values, read after every change, match the file and keep its
  // limits.
  claim if succeeds { has_every_reading() and is_last_reading_approved(sheet) }

  // The same goes for saying so.
  claim before report.success(_) { has_every_reading() and is_last_reading_approved(sheet) }

  // ---- Before the first write (rule 7)

  // The first write is only made to a drive whose limits are within reach.
  claim before Drive.set(_, _) {
    Drive.set called or (last Drive.list returned :ok(values) and is_within_reach(sheet, values))
  }

  // Nor is it made until a plan has been printed that has every needed change, in a safe order.
  claim before Drive.set(_, _) {
    Drive.set called
      or (last Drive.list returned :ok(values)
        and last report.plan(_, moves, _) returned _
        and is_full_plan(moves, sheet, values))
  }

  // ---- Agreement with `preview` (rule 8)

  // Nothing is written to a drive that `preview` would refuse.
  claim before Drive.set(_, _) {
    Drive.set called or every start: Values {
      every motor: Motor {
        if is_found_as(start, motor) { is_ready(sheet, start, motor) }
      }
    }
  }

  // On a drive that `preview` would pass, and that does as it's told, only the user can stop it.
  claim every start: Values {
    every motor: Motor {
      if is_found_as(start, motor) and is_ready(sheet, start, motor) and is_steady(sheet) {
        if fails stop { stop.reason is :interrupted | :output_lost(_) }
      }
    }
  }

  // Such a drive is sent the writes that `preview` would print, in their order, and no others.
  claim never uses Drive.set except [send]
  claim before send(target, _, _, _) {
    not is_steady(sheet) or first_moves(sheet).get(Drive.set.calls.size)?.target == target
  }

  claim if succeeds and is_steady(sheet) { Drive.set.calls.size == first_moves(sheet).size }

  // Such a drive is sent each setting at most once, unless the file declares a reset of it.
  claim before Drive.set(name, _) {
    not is_steady(sheet) or not Drive.set(name) called or is_ever_reset(name, sheet)
  }

  // ---- Limits that are left broken (rule 9)

  // If it fails once any write has been read back, its reason for stopping names every limit that
  // the last reading shows broken. A listing after a write counts, whatever it lacks.
  claim if fails stop {
    if has_read_a_write_back()
        and read_whole_again never failed
        and last Drive.list returned :ok(values) {
      names_broken_limits(stop, sheet, values)
    }
  }

  // If the reading after a later write is what failed, it goes by the one before.
  claim if fails stop {
    Drive.set.calls.size <= 1
      or every read_back_as_listed(_, values) failed _ { names_broken_limits(stop, sheet, values) }
  }

  // So it does if the reading after a pause is what failed.
  claim if fails stop {
    not Drive.set called
      or every read_whole_again(_, values) failed _ { names_broken_limits(stop, sheet, values) }
  }

  var run = Run.start(sheet)
  spec first_reading = run.values
  spec planned = run.moves
  {
    while not run.moves.is_empty() {
      invariant is_between_writes(sheet, run.values) and run.is_read_back == Drive.set called
      invariant is_held_up_for(run.held_up)
      invariant may_follow(run.moves, sheet, run.values)

      // A steady drive stays on course from its first reading to its last. These are kept apart
      // because the proof isn't found if they're joined in one term.
      invariant is_first_reading(first_reading)
      invariant if is_steady(sheet) { is_on_course(run.moves, sheet, run.values) }
      invariant if is_steady(sheet) { is_rest_of(planned, Drive.set.calls.size, run.moves) }
      invariant not is_steady(sheet)
        or every Drive.set(name, _) returned _ { is_done_with(name, run.moves, sheet) }

      if run.held_up > timeout { run.resume_after_pause(sheet) }
      motor = clear_to_write(run.moves, should_stop)
      run.make_move(sheet, motor)
    }

    confirm(sheet, run.values)
  } catch stop {
    fail run.with_broken_limits(stop, sheet)
  }
}
