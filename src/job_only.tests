// Examples of runs that `--only` narrows to some settings.
import system { FakeStdout }
import ./bench { Bench, drive_for, expect_both, macro_file, overspeed }
import ./drive { Drive }
import ./simulator

with Drive = Bench {}, Stdout = FakeStdout.new()

const waiting_file: Str = """
  set min_speed = 1550
  set max_speed = 1780
  set accel_time = 45
  set control_mode = 2, needs stop
  watch rated_speed
  limit min_speed <= max_speed <= 1.2 * rated_speed
  writing control_mode resets accel_time to 10
  """

const named_match: Str = "The named settings match the file.\n"

test "a change that waits for a stop doesn't hold up the named settings" {
  Drive.drive = drive_for(waiting_file, [900, 1500, 30, 1, 1490])
  Drive.drive.motor = :running
  shown = expect_both(waiting_file, only: ["min_speed", "max_speed"], writes: "max_speed min_speed")
  expect shown.by_apply == """
    Plan:
      1. max_speed: 1500 -> 1780
      2. min_speed: 900 -> 1550
    max_speed: was 1500, now reads 1780
    min_speed: was 900, now reads 1550
    The named settings match the file.

    """
}

test "a setting that isn't named isn't written to make room" {
  Drive.drive = drive_for(waiting_file, [900, 1500, 30, 1, 1490])
  message = "there's no safe order for min_speed, given min_speed <= max_speed"
  _ = expect_both(waiting_file, only: ["min_speed"], ending: message)
}

test "named settings are planned for their resets" {
  Drive.drive = drive_for(waiting_file, [900, 1500, 30, 1, 1490])
  _ = expect_both(
    waiting_file,
    only: ["accel_time", "control_mode"],
    writes: "control_mode accel_time",
  )
}

test "a named setting still waits for a stop" {
  Drive.drive = drive_for(waiting_file, [900, 1500, 30, 1, 1490])
  Drive.drive.motor = :running
  message = "the motor has to be stopped to change control_mode"
  _ = expect_both(waiting_file, only: ["accel_time", "control_mode"], ending: message)
}

test "so does one that resets a setting which needs a stop and isn't named" {
  Drive.drive = drive_for(macro_file, [1, 250])
  Drive.drive.motor = :running
  _ = expect_both(
    macro_file,
    only: ["macro"],
    ending: "the motor has to be stopped to change macro",
  )
}

test "a setting that isn't named isn't restored after its reset" {
  Drive.drive = drive_for(waiting_file, [900, 1500, 45, 1, 1490])
  expect expect_both(waiting_file, only: ["control_mode"], writes: "control_mode").by_apply == """
    Plan:
      1. control_mode: 1 -> 2, needs stop
         resets accel_time: 45 -> 10
    control_mode: was 1, now reads 2
      accel_time changed too: was 45, now reads 10
    The named settings match the file.

    """
}

test "named settings that match get no writes, whatever the others hold" {
  Drive.drive = drive_for(waiting_file, [900, 1500, 45, 1, 1490])
  expect expect_both(waiting_file, only: ["accel_time"]).by_apply == named_match
}

test "success is about the named settings, even if all of them are named" {
  Drive.drive = drive_for(waiting_file, [1550, 1780, 45, 2, 1490])
  names: List<Text> = ["min_speed", "max_speed", "accel_time", "control_mode"]
  expect expect_both(waiting_file, only: names).by_apply == named_match
}

test "every limit has to hold, even one that has no named setting" {
  Drive.drive = drive_for(waiting_file, [900, 1500, each(30, 45), 1, 990])
  _ = expect_both(waiting_file, only: ["accel_time"], ending: overspeed)
}

test "a setting that isn't named is still read, and is given among the watched ones" {
  Drive.drive = simulator.parse("set other = 1")
  _ = expect_both(
    "watch a\nset b = 1\nwatch c\nset d = 1",
    only: ["d"],
    ending: "the drive shows no number for d, a, b, c",
  )
}
