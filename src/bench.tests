// What the tests of jobs share: a simulated drive, and ways to run the commands on it.
import system { FakeStdout }
import ./drive { Drive }
import ./job { apply, preview }
import ./sheet_file { BadLine }
import ./simulator { Simulator }
import ./stop { Reason, Stop }
import ./values { Value }

// A simulated drive, without its console.
pub data Bench {
  drive: Simulator = simulator.parse(""),
  motor_starts_after: Text = "",  // a setting whose write is followed by someone starting the motor
  locked: Text = "",              // a setting whose writes are refused
  garbled: Text = "",             // a setting whose writes get no proper answer
  becomes_word: Text = "",        // a setting that has no number once anything has been sent
  commands: List<Text> = [],
}

pub Bench is Drive {
  fn list(edit self) -> Drive.list {
    @commands.push("list")
    var listed = copy @drive.values
    if @commands.has("set") { listed.retain((name, _) => name != @becomes_word) }
    :ok(listed)
  }

  fn status(edit self) -> Drive.status {
    @commands.push("status")
    :ok(@drive.motor)
  }

  fn set(edit self, name: Str, value: Value) -> Drive.set {
    @commands.push("set")
    if name == @locked { return :refused("locked") }
    if name == @garbled { return :failed(:garbled("noise")) }
    answer = @drive.receive("set {name} {values.show(value)}\r")
    if name == @motor_starts_after { @drive.motor = :running }
    if answer.contains("\nOK") { :accepted } else { :refused("no") }
  }
}

with Drive = Bench {}, Stdout = FakeStdout.new()

pub const timeout = 1s
pub const succeeded: Str = "it succeeded"
pub const overspeed: Str = "the drive breaks max_speed <= 1.2 * rated_speed"

pub const macro_file: Str = """
  set macro = 2
  set motor_current = 250, needs stop
  writing macro resets motor_current to 100
  """

// A drive that holds these values, in the file's order, and that resets as the file says.
pub fn drive_for(file: Str, start: [Int]) -> Simulator {
  var lines = file.lines().filter(line => line.starts_with("writing")).map(line => copy line)
  for at, name in sheet_file.parse(file).names() { lines.push("set {name} = {start[at]}") }
  simulator.parse(lines.join("\n"))
}

pub fn preview_of(file: Str) { preview(sheet_file.parse(file)) }

pub fn apply_file(file: Str) { apply(sheet_file.parse(file), timeout, () => false) }

pub fn message_of(command: fn() fails Stop | BadLine) -> Text {
  command() catch Stop(stop) { return stop.describe() }
  succeeded
}

// Expects a command to stop, and to name no broken limit.
pub fn reason_of(command: fn() fails Stop | BadLine) -> Reason {
  command() catch Stop(stop) {
    expect stop.broken_limits.is_empty()
    return stop.reason
  }

  panic("it succeeded")
}

pub fn printed() -> Text { Stdout.out.utf8_lossy() }

pub fn written() -> Text { Drive.set.calls.map(call => copy call.args.name).join(" ") }

pub data Printed { by_preview: Text, by_apply: Text }

// Runs `preview` and then `apply`, and expects both to end this way, with just these writes. With
// `only`, it runs them as `--only` does.
pub fn expect_both(
  file: Str,
  only: [Text] = [],
  ending: Str = succeeded,
  writes: Str = "",
) -> Printed {
  whole = sheet_file.parse(file)
  sheet = if only.is_empty() { whole } else { whole.narrowed_to(only) }
  expect message_of(() => preview(sheet)) == ending
  by_preview = printed()
  expect message_of(() => apply(sheet, timeout, () => false)) == ending
  by_apply = copy printed()[by_preview.size..]
  expect written() == writes
  if ending == succeeded {
    expect by_apply.starts_with(by_preview) and not printed().contains("New plan")
  } else {
    // Neither prints anything for a drive that it refuses, except the plan that a motor holds up.
    expect by_apply == "" and (by_preview == "" or ending.starts_with("the motor has to be"))
  }

  Printed { by_preview, by_apply }
}
