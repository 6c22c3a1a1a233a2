// Examples of both commands. Those of resets are in job_resets.tests, and of `--only` in
// job_only.tests.
import system { FakeStdout }
import tasks
import ./bench {
  Bench, apply_file, expect_both, message_of, overspeed, preview_of, printed, reason_of, timeout,
  written,
}
import ./sheet_file
import ./simulator { Simulator }
import ./values { Value }

with Drive = Bench {}, Stdout = FakeStdout.new()

const mill_file: Str = """
  set min_speed = 900
  set max_speed = 1780
  set accel_time = 45
  watch rated_speed
  limit 0 <= min_speed <= max_speed <= 1.2 * rated_speed
  """

fn mill(max_speed: Value, rated_speed: Value) -> Simulator {
  simulator.parse("""
    set min_speed = 600
    set max_speed = {max_speed}
    set accel_time = 30
    set rated_speed = {rated_speed}
    """)
}

const new_motor_file: Str = """
  set motor_type = 3
  set max_speed = 1780
  set accel_time = 45
  watch rated_speed
  limit max_speed <= 1.2 * rated_speed
  """

// A drive that resets rated_speed to this value when motor_type is written.
fn old_motor(rated_speed: Value = 990) -> Simulator {
  simulator.parse("""
    set motor_type = 1
    set max_speed = 1780
    set accel_time = 30
    set rated_speed = 1490
    writing motor_type resets rated_speed to {rated_speed}
    """)
}

const new_motor_plan: Str = "Plan:\n  1. motor_type: 1 -> 3\n  2. accel_time: 30 -> 45\n"

// A reader who holds up every line of output for twice the timeout.
type SlowReader {}

SlowReader is Stdout {
  fn write(self, _data: [u8]) { panic("all output is unbuffered") }

  fn flush(self) -> Stdout.flush { :done }

  fn write_unbuffered(self, _data: [u8], _more_ms: Int) -> Stdout.write_unbuffered {
    _ = tasks.sleep(timeout * 2)
    :done
  }
}

test "a preview lists only what's needed, in a safe order" {
  Drive.drive = simulator.parse("set low = 1\nset high = 2\nset ramp = 3")
  preview_of(
    "set low = 10, needs stop\nset high = 24, rounds to 10\nset ramp = 3\nlimit low < high"
  )
  expect printed() == "Plan:\n  1. high: 2 -> 24, rounds to 20\n  2. low: 1 -> 10, needs stop\n"
}

test "a preview of a drive that matches" {
  Drive.drive = simulator.parse("set high = 20\nset other = 1")
  preview_of("set high = 24, rounds to 10")
  expect printed() == "The drive matches the file.\n"
}

test "a preview says what would stop the changes" {
  Drive.drive = simulator.parse("set a = 1\nset b = 5")
  Drive.drive.motor = :running
  expect reason_of(() => preview_of("set a = 2, needs stop\nset b = 6")) == :motor_running(["a"])
  expect reason_of(() => preview_of("set a = 2\nset c = 1\nwatch d")) == :missing(["c", "d"])
  expect reason_of(() => preview_of("set a = 6\nwatch b\nlimit a < b")) is :no_order(_)
  expect preview_of("set a = 1\nwatch b\nlimit a > b") fails Stop {
    reason: :out_of_reach,
    broken_limits: ["a > b"],
  }
}

test "changes are made in a safe order and read back, and a second run makes none" {
  Drive.drive = simulator.parse("set low = 1\nset high = 0, rounds to 10\nset ramp = 3")
  file = "set low = 10\nset high = 24, rounds to 10\nset ramp = 3\nlimit low < high"
  apply_file(file)
  expect printed() == """
    Plan:
      1. high: 0 -> 24, rounds to 20
      2. low: 1 -> 10
    high: was 0, now reads 20, rounded from 24
    low: was 1, now reads 10
    The drive matches the file.

    """

  apply_file(file)
  expect written() == "high low"
}

test "nothing is written unless everything can be" {
  Drive.drive = simulator.parse("set a = 1\nset b = 1\nset c = 1")
  Drive.drive.motor = :running
  expect reason_of(() => apply_file("set a = 2\nset b = 2, needs stop")) == :motor_running(["b"])
  expect reason_of(() => apply_file("set a = 2\nset b = 2\nwatch c\nlimit b <= c")) is :no_order(_)
  expect reason_of(() => apply_file("set a = 2\nset d = 2")) == :missing(["d"])
  expect written() == ""
}

test "a drive is refused if it breaks a limit that no needed change names" {
  Drive.drive = mill(max_speed: 1780, rated_speed: each(990, 1483.333333))
  _ = expect_both(mill_file, ending: "the drive breaks max_speed <= 1.2 * rated_speed")
}

test "a drive that only just keeps that limit is brought to match" {
  Drive.drive = mill(max_speed: 1780, rated_speed: 1483.333334)
  preview_of(mill_file)
  apply_file(mill_file)
  expect written() == "min_speed accel_time"
}

test "a broken limit is no obstacle if a needed change mends it" {
  Drive.drive = mill(max_speed: 2000, rated_speed: 1490)
  preview_of(mill_file)
  apply_file(mill_file)
  expect written() == "min_speed max_speed accel_time"
}

test "there's no safe order if a needed change names a broken limit and can't mend it" {
  Drive.drive = mill(max_speed: 1100, rated_speed: 990)
  _ = expect_both(
    mill_file,
    ending: "there's no safe order for max_speed, given max_speed <= 1.2 * rated_speed",
  )
}

test "every limit that no change could mend is given, ahead of a running motor" {
  Drive.drive =
    simulator.parse("set current_limit = 150\nset frame_amps = 200\nset bus_volts = 560")
  Drive.drive.motor = :running
  file = """
    set current_limit = 600, needs stop
    watch frame_amps
    watch bus_volts
    limit frame_amps >= 700
    limit bus_volts >= 650
    """

  _ = expect_both(
    file,
    ending: "the drive breaks frame_amps >= 700, and the drive breaks bus_volts >= 650",
  )
}

test "such a limit comes ahead of having no safe order, and other broken ones aren't given" {
  Drive.drive = simulator.parse("set a = 9\nset b = 1")
  _ = expect_both(
    "set a = 5\nwatch b\nlimit a <= b\nlimit b >= 2",
    ending: "the drive breaks b >= 2",
  )
}

test "settings that both match can break a limit, if only one of them is rounded" {
  Drive.drive = simulator.parse("set low = 14\nset high = 10\nset ramp = 1")
  file = """
    set low = 14, rounds down to 10
    set high = 14, rounds down to 10
    set ramp = 5
    limit low <= high
    """

  _ = expect_both(file, ending: "the drive breaks low <= high")
}

test "a side effect isn't counted on to mend a limit" {
  Drive.drive = simulator.parse("set a = 1\nset b = 1\nwriting a resets b to 2")
  _ = expect_both("set a = 2\nwatch b\nlimit b >= 2", ending: "the drive breaks b >= 2")
}

test "a limit that a side effect breaks is reported once the other changes are made" {
  Drive.drive = old_motor()
  preview_of(new_motor_file)
  expect message_of(() => apply_file(new_motor_file)) == overspeed
  expect written() == "motor_type accel_time"
}

test "such a limit is also reported if a later change is refused" {
  Drive.drive = old_motor()
  Drive.locked = "accel_time"
  expect message_of(() => apply_file(new_motor_file))
    == "the drive refused accel_time: locked, and {overspeed}"
}

test "such a limit is also reported if a later write gets no proper answer" {
  (rated_speed, ending) = each((Value(990), ", and {overspeed}"), (Value(1490), ""))
  Drive.drive = old_motor(rated_speed)
  Drive.garbled = "accel_time"
  expect message_of(() => apply_file(new_motor_file))
    == "accel_time may have been written, but the console is garbled: noise{ending}"
}

test "such a limit is also reported if the motor starts" {
  Drive.drive = old_motor()
  Drive.motor_starts_after = "motor_type"
  expect message_of(() => apply_file(new_motor_file.replace("= 45", "= 45, needs stop")))
    == "the motor has to be stopped to change accel_time, and {overspeed}"
  expect written() == "motor_type"
}

test "such a limit is also reported after a request to stop" {
  (rated_speed, ending) = each((Value(990), ", and {overspeed}"), (Value(1490), ""))
  Drive.drive = old_motor(rated_speed)
  sheet = sheet_file.parse(new_motor_file)
  expect message_of(() => apply(sheet, timeout, () => not Drive.drive.writes.is_empty()))
    == "interrupted before the next change{ending}"
  expect written() == "motor_type"
}

test "such a limit is also reported when settings that reset each other are given up on" {
  Drive.drive = simulator.parse("""
    set max_speed = 1500
    set control_mode = 1
    set min_speed = 900
    writing control_mode resets max_speed to 500
    writing max_speed resets control_mode to 1
    """)

  file = """
    set max_speed = 1780
    set control_mode = 2
    set min_speed = 900
    limit min_speed <= max_speed
    """

  expect message_of(() => apply_file(file))
    == "gave up on max_speed, which other writes keep resetting"
      + ", and the drive breaks min_speed <= max_speed"
  expect Drive.set.calls.size == 8
}

test "a write that turns a setting into a word is still reported, with what it left broken" {
  Drive.drive = old_motor()
  Drive.becomes_word = "accel_time"
  expect message_of(() => apply_file(new_motor_file))
    == "the drive shows no number for accel_time, and {overspeed}"
  expect written() == "motor_type"
  expect printed() == new_motor_plan + """
    motor_type: was 1, now reads 3
      rated_speed changed too: was 1490, now reads 990
      accel_time changed too: was 30, now reads nothing

    """
}

test "a limit on a setting with no number isn't called broken" {
  Drive.drive = old_motor()
  Drive.becomes_word = "rated_speed"
  expect reason_of(() => apply_file(new_motor_file)) == :missing(["rated_speed"])
  expect written() == "motor_type"
  expect printed() == new_motor_plan + """
    motor_type: was 1, now reads 3
      rated_speed changed too: was 1490, now reads nothing

    """
}

test "the setting that's written may itself lose its number, even in the last write" {
  Drive.drive = simulator.parse("set a = 1")
  Drive.becomes_word = "a"
  expect reason_of(() => apply_file("set a = 2")) == :missing(["a"])
  expect printed().ends_with("a: was 1, now reads nothing, though 2 was sent\n")
}

test "a refusal is given ahead of a setting with no number" {
  Drive.drive = old_motor()
  Drive.becomes_word = "accel_time"
  Drive.locked = "motor_type"
  expect reason_of(() => apply_file(new_motor_file)) == :refused("motor_type", "locked")
  expect printed().ends_with("  accel_time changed too: was 30, now reads nothing\n")
}

test "a running motor is no obstacle if what needs it stopped matches" {
  Drive.drive = simulator.parse("set a = 1\nset b = 1")
  Drive.drive.motor = :running
  apply_file("set a = 2\nset b = 1, needs stop")
  expect written() == "a"
}

test "a motor that starts partway is noticed" {
  Drive.drive = simulator.parse("set a = 1\nset b = 1")
  Drive.motor_starts_after = "a"
  expect reason_of(() => apply_file("set a = 2, needs stop\nset b = 2, needs stop"))
    == :motor_running(["b"])
  expect written() == "a"
}

test "such a motor also holds up the changes that don't need it stopped" {
  Drive.drive = simulator.parse("set a = 1\nset b = 1\nset c = 1")
  Drive.motor_starts_after = "a"
  expect reason_of(() => apply_file("set a = 2\nset b = 2\nset c = 2, needs stop"))
    == :motor_running(["c"])
  expect written() == "a"
}

test "a refusal is read back, and ends the run" {
  Drive.drive = simulator.parse("set a = 1\nset b = 1\nlimit a < 2")
  expect reason_of(() => apply_file("set a = 2\nset b = 2")) == :refused("a", "no")
  expect written() == "a"
  expect printed().ends_with("a: was 1, now reads 1, though 2 was sent\n")
}

test "a write whose answer is lost isn't repeated or followed" {
  Drive.drive = simulator.parse("set a = 1\nset b = 1")
  Drive.set.answer_next(each(:failed(:silent), :timed_out))
  expect reason_of(() => apply_file("set a = 2\nset b = 2")) == :unconfirmed("a", :silent)
  expect written() == "a"
}

test "nor is one that can't be read back" {
  Drive.drive = simulator.parse("set a = 1\nset b = 1")
  Drive.list.answer_next(:ok(Drive.drive.values))
  Drive.list.answer_next(:failed(:closed))
  expect reason_of(() => apply_file("set a = 2\nset b = 2")) == :unconfirmed("a", :closed)
  expect written() == "a"
}

test "a pause costs a reading only if there's a write left" with Stdout = SlowReader {} {
  Drive.drive = simulator.parse("set a = 1\nset b = 1")
  preview_of("set a = 2\nset b = 2")
  expect replace(edit Drive.commands, []) == ["list"]
  apply_file("set a = 2\nset b = 2")
  expect Drive.commands.join(" ") == "list list status set list list status set list"
}

test "a reading that fails after a pause ends the run" with Stdout = SlowReader {} {
  Drive.drive = old_motor()
  Drive.list.answer_next(:ok(Drive.drive.values))
  Drive.list.answer_next(:failed(:silent))
  expect reason_of(() => apply_file(new_motor_file)) == :fault(:silent)
  expect written() == ""
}

test "broken limits are then judged by the last whole reading" with Stdout = SlowReader {} {
  Drive.drive = simulator.parse("set a = 1")
  start: Values = Map.of_pairs([("a", 1), ("b", 1), ("c", 5)])
  reset: Values = Map.of_pairs([("a", 2), ("b", 1), ("c", 0)])
  partial: Values = Map.of_pairs([("a", 2), ("c", 5)])
  for listed in [start, start, reset, partial] { Drive.list.answer_next(:ok(listed)) }
  expect message_of(() => apply_file("set a = 2\nset b = 2\nwatch c\nlimit c > 0"))
    == "the drive shows no number for b, and the drive breaks c > 0"
  expect written() == "a"
}

test "a request to stop is met between changes" {
  Drive.drive = simulator.parse("set a = 1\nset b = 1")
  sheet = sheet_file.parse("set a = 2\nset b = 2")
  expect reason_of(() => apply(sheet, timeout, () => not Drive.drive.writes.is_empty()))
    == :interrupted
  expect written() == "a"
  expect printed().ends_with("a: was 1, now reads 2\n")
}

test "whichever command a request to stop comes during, no write begins after it" {
  Drive.drive = simulator.parse("set a = 1\nset b = 1\nset c = 1\nwriting b resets a to 0")
  sheet = sheet_file.parse("set a = 2, needs stop\nset b = 2\nset c = 2")
  request = each(0..16)
  apply(sheet, timeout, () => Drive.commands.size > request) catch stop {
    expect stop == Stop(:interrupted)
  }

  expect not Drive.commands[min(request + 1, Drive.commands.size)..].has("set")
  expect Drive.list.calls.size == Drive.set.calls.size + 1
}
