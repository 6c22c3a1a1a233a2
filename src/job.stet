// Reads a drive, and works out how to bring it to a sheet's values.
import ./drive { Drive, Fault }
import ./limits { is_kept }
import ./planner { Move }
import ./report
import ./safety { Motor, matches }
import ./sheet { Sheet }
import ./stop { Stop }
import ./values { Values }

// Prints the changes that are needed, in a safe order.
pub fn preview(sheet: Sheet) {
  claim Drive.set never called

  values = read_values(sheet)
  moves = plan(sheet, values)
  if moves.is_empty() { return confirm(sheet, values) }
  report.plan(moves, values)
  check_motor(moves)
}

fn plan(sheet: Sheet, values: Values) -> List<Move> {
  needed = sheet.targets.filter(target => not safety.is_met(target, values))
  moves = needed.map(target => Move { target, lands_on: target.rounded })
  planner.order(moves, sheet.limits, values) catch e { fail Stop.no_order(e) }
}

// Fails if the motor would hold up any of the moves, so that they aren't left half made.
fn check_motor(moves: [Move]) {
  held = moves.filter(move => move.target.needs_stop).map(move => copy move.target.name)
  if not held.is_empty() and read_motor() is :running { fail Stop.motor_running(held) }
}

// Says that the drive matches, or fails with how it doesn't.
fn confirm(sheet: Sheet, values: Values) {
  claim if succeeds {
    (every target in sheet.targets { matches(target, values) })
      and every limit in sheet.limits { is_kept(limit, values, none) }
  }

  unmet = sheet.targets.filter(target => not safety.is_met(target, values))
  broken = sheet.limits.filter(limit => not limit.holds(values))
  if not unmet.is_empty() or not broken.is_empty() {
    fail Stop.mismatch(unmet.map(target => copy target.name), broken.map(limit => copy limit.text))
  }

  report.success()
}

fn read_values(sheet: Sheet) -> Values {
  values = match Drive.list() {
    :ok(listed) => listed
    :failed(fault) => fail Stop.fault(fault)
    :timed_out | :canceled | :malformed => fail Stop.fault(:silent)
  }

  missing = sheet.names().filter(name => not values.has(name))
  if not missing.is_empty() { fail Stop.missing(missing) }
  values
}

fn read_motor() -> Motor {
  match Drive.status() {
    :ok(motor) => motor
    :failed(fault) => fail Stop.fault(fault)
    :timed_out | :canceled | :malformed => fail Stop.fault(:silent)
  }
}
