import system { FakeStdout }
import ./sheet_file
import ./simulator { Simulator }
import ./values { Value }

// A simulated drive, without its console.
type Bench { drive: Simulator = simulator.parse("") }

Bench is Drive {
  fn list(self) -> Drive.list { :ok(@drive.values) }

  fn status(self) -> Drive.status { :ok(@drive.motor) }

  fn set(edit self, name: Str, value: Value) -> Drive.set {
    if @drive.receive("set {name} {value}\r").contains("\nOK") { :accepted } else { :refused("no") }
  }
}

with Drive = Bench {}, Stdout = FakeStdout.new()

fn printed() -> Text { Stdout.out.utf8_lossy() }

fn preview_of(file: Str) { preview(sheet_file.parse(file)) }

test "a preview lists only what's needed, in a safe order" {
  Drive.drive = simulator.parse("set low = 1\nset high = 2\nset ramp = 3")
  preview_of(
    "set low = 10, needs stop\nset high = 24, rounds to 10\nset ramp = 3\nlimit low < high"
  )
  expect printed() == "Plan:\n  1. high: 2 -> 24, rounds to 20\n  2. low: 1 -> 10, needs stop\n"
}

test "a preview of a drive that matches" {
  Drive.drive = simulator.parse("set high = 20\nset other = 1")
  preview_of("set high = 24, rounds to 10")
  expect printed() == "The drive matches the file.\n"
}

test "a preview says what would stop the changes" {
  Drive.drive = simulator.parse("set a = 1\nset b = 5")
  Drive.drive.motor = :running
  expect preview_of("set a = 2, needs stop\nset b = 6") fails :motor_running(["a"])
  expect preview_of("set a = 2\nset c = 1\nwatch d") fails :missing(["c", "d"])
  expect preview_of("set a = 6\nwatch b\nlimit a < b") fails :no_order(_)
  expect preview_of("set a = 1\nwatch b\nlimit a > b") fails :mismatch([], ["a > b"])
}
