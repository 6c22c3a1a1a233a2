import random
import system { FakeStdout }
import tasks
import ./bench {
  Bench, apply_file, expect_both, message_of, preview_of, printed, succeeded, timeout, written,
}
import ./sheet_file
import ./simulator { Simulator }
import ./values { Value }

with Drive = Bench {}, Stdout = FakeStdout.new()

test "a preview lists only what's needed, in a safe order" {
  Drive.drive = simulator.parse("set low = 1\nset high = 2\nset ramp = 3")
  preview_of(
    "set low = 10, needs stop\nset high = 24, rounds to 10\nset ramp = 3\nlimit low < high"
  )
  expect printed() == "Plan:\n  1. high: 2 -> 24, rounds to 20\n  2. low: 1 -> 10, needs stop\n"
}

test "a preview of a drive that matches" {
  Drive.drive = simulator.parse("set high = 20\nset other = 1")
  preview_of("set high = 24, rounds to 10")
  expect printed() == "The drive matches the file.\n"
}

test "a preview says what would stop the changes" {
  Drive.drive = simulator.parse("set a = 1\nset b = 5")
  Drive.drive.motor = :running
  expect preview_of("set a = 2, needs stop\nset b = 6") fails :motor_running(["a"])
  expect preview_of("set a = 2\nset c = 1\nwatch d") fails :missing(["c", "d"])
  expect preview_of("set a = 6\nwatch b\nlimit a < b") fails :no_order(_)
  expect preview_of("set a = 1\nwatch b\nlimit a > b") fails :mismatch([], ["a > b"])
}

test "changes are made in a safe order and read back, and a second run makes none" {
  Drive.drive = simulator.parse("set low = 1\nset high = 0, rounds to 10\nset ramp = 3")
  file = "set low = 10\nset high = 24, rounds to 10\nset ramp = 3\nlimit low < high"
  apply_file(file)
  expect printed() == """
    Plan:
      1. high: 0 -> 24, rounds to 20
      2. low: 1 -> 10
    high: was 0, now reads 20, rounded from 24
    low: was 1, now reads 10
    The drive matches the file.

    """

  apply_file(file)
  expect written() == "high low"
}

test "nothing is written unless everything can be" {
  Drive.drive = simulator.parse("set a = 1\nset b = 1\nset c = 1")
  Drive.drive.motor = :running
  expect apply_file("set a = 2\nset b = 2, needs stop") fails :motor_running(["b"])
  expect apply_file("set a = 2\nset b = 2\nwatch c\nlimit b <= c") fails :no_order(_)
  expect apply_file("set a = 2\nset d = 2") fails :missing(["d"])
  expect written() == ""
}

const mill_file: Str = """
  set min_speed = 900
  set max_speed = 1780
  set accel_time = 45
  watch rated_speed
  limit 0 <= min_speed <= max_speed <= 1.2 * rated_speed
  """

fn mill(max_speed: Value, rated_speed: Value) -> Simulator {
  simulator.parse("""
    set min_speed = 600
    set max_speed = {max_speed}
    set accel_time = 30
    set rated_speed = {rated_speed}
    """)
}

test "a drive is refused if it breaks a limit that no needed change names" {
  Drive.drive = mill(max_speed: 1780, rated_speed: each(990, 1483.333333))
  _ = expect_both(mill_file, ending: "the drive breaks max_speed <= 1.2 * rated_speed")
}

test "a drive that only just keeps that limit is brought to match" {
  Drive.drive = mill(max_speed: 1780, rated_speed: 1483.333334)
  preview_of(mill_file)
  apply_file(mill_file)
  expect written() == "min_speed accel_time"
}

test "a broken limit is no obstacle if a needed change mends it" {
  Drive.drive = mill(max_speed: 2000, rated_speed: 1490)
  preview_of(mill_file)
  apply_file(mill_file)
  expect written() == "min_speed max_speed accel_time"
}

test "there's no safe order if a needed change names a broken limit and can't mend it" {
  Drive.drive = mill(max_speed: 1100, rated_speed: 990)
  _ = expect_both(
    mill_file,
    ending: "there's no safe order for max_speed, given max_speed <= 1.2 * rated_speed",
  )
}

test "every limit that no change could mend is given, ahead of a running motor" {
  Drive.drive =
    simulator.parse("set current_limit = 150\nset frame_amps = 200\nset bus_volts = 560")
  Drive.drive.motor = :running
  file = """
    set current_limit = 600, needs stop
    watch frame_amps
    watch bus_volts
    limit frame_amps >= 700
    limit bus_volts >= 650
    """

  _ = expect_both(
    file,
    ending: "the drive breaks frame_amps >= 700, and the drive breaks bus_volts >= 650",
  )
}

test "such a limit comes ahead of having no safe order, and other broken ones aren't given" {
  Drive.drive = simulator.parse("set a = 9\nset b = 1")
  _ = expect_both(
    "set a = 5\nwatch b\nlimit a <= b\nlimit b >= 2",
    ending: "the drive breaks b >= 2",
  )
}

test "settings that both match can break a limit, if only one of them is rounded" {
  Drive.drive = simulator.parse("set low = 14\nset high = 10\nset ramp = 1")
  file = """
    set low = 14, rounds down to 10
    set high = 14, rounds down to 10
    set ramp = 5
    limit low <= high
    """

  _ = expect_both(file, ending: "the drive breaks low <= high")
}

test "a side effect isn't counted on to mend a limit" {
  Drive.drive = simulator.parse("set a = 1\nset b = 1\nwriting a resets b to 2")
  _ = expect_both("set a = 2\nwatch b\nlimit b >= 2", ending: "the drive breaks b >= 2")
}

const new_motor_file: Str = """
  set motor_type = 3
  set max_speed = 1780
  set accel_time = 45
  watch rated_speed
  limit max_speed <= 1.2 * rated_speed
  """

const overspeed: Str = "the drive breaks max_speed <= 1.2 * rated_speed"

// A drive that resets rated_speed to this value when motor_type is written.
fn old_motor(rated_speed: Value = 990) -> Simulator {
  simulator.parse("""
    set motor_type = 1
    set max_speed = 1780
    set accel_time = 30
    set rated_speed = 1490
    writing motor_type resets rated_speed to {rated_speed}
    """)
}

test "a limit that a side effect breaks is reported once the other changes are made" {
  Drive.drive = old_motor()
  preview_of(new_motor_file)
  expect message_of(() => apply_file(new_motor_file)) == overspeed
  expect written() == "motor_type accel_time"
}

test "such a limit is also reported if a later change is refused" {
  Drive.drive = old_motor()
  Drive.locked = "accel_time"
  expect message_of(() => apply_file(new_motor_file))
    == "the drive refused accel_time: locked, and {overspeed}"
}

test "such a limit is also reported if a later write gets no proper answer" {
  (rated_speed, ending) = each((Value(990), ", and {overspeed}"), (Value(1490), ""))
  Drive.drive = old_motor(rated_speed)
  Drive.garbled = "accel_time"
  expect message_of(() => apply_file(new_motor_file))
    == "accel_time may have been written, but the console is garbled: noise{ending}"
}

test "such a limit is also reported if the motor starts" {
  Drive.drive = old_motor()
  Drive.motor_starts_after = "motor_type"
  expect message_of(() => apply_file(new_motor_file.replace("= 45", "= 45, needs stop")))
    == "the motor has to be stopped to change accel_time, and {overspeed}"
  expect written() == "motor_type"
}

test "such a limit is also reported after a request to stop" {
  (rated_speed, ending) = each((Value(990), ", and {overspeed}"), (Value(1490), ""))
  Drive.drive = old_motor(rated_speed)
  sheet = sheet_file.parse(new_motor_file)
  expect message_of(() => apply(sheet, timeout, () => not Drive.drive.writes.is_empty()))
    == "interrupted before the next change{ending}"
  expect written() == "motor_type"
}

test "such a limit is also reported when settings that reset each other are given up on" {
  Drive.drive = simulator.parse("""
    set max_speed = 1500
    set control_mode = 1
    set min_speed = 900
    writing control_mode resets max_speed to 500
    writing max_speed resets control_mode to 1
    """)

  file = """
    set max_speed = 1780
    set control_mode = 2
    set min_speed = 900
    limit min_speed <= max_speed
    """

  expect message_of(() => apply_file(file))
    == "gave up on max_speed, which other writes keep resetting"
      + ", and the drive breaks min_speed <= max_speed"
  expect Drive.set.calls.size == 8
}

const new_motor_plan: Str = "Plan:\n  1. motor_type: 1 -> 3\n  2. accel_time: 30 -> 45\n"

test "a write that turns a setting into a word is still reported, with what it left broken" {
  Drive.drive = old_motor()
  Drive.becomes_word = "accel_time"
  expect message_of(() => apply_file(new_motor_file))
    == "the drive shows no number for accel_time, and {overspeed}"
  expect written() == "motor_type"
  expect printed() == new_motor_plan + """
    motor_type: was 1, now reads 3
      rated_speed changed too: was 1490, now reads 990
      accel_time changed too: was 30, now reads nothing

    """
}

test "a limit on a setting with no number isn't called broken" {
  Drive.drive = old_motor()
  Drive.becomes_word = "rated_speed"
  expect apply_file(new_motor_file) fails :missing(["rated_speed"])
  expect written() == "motor_type"
  expect printed() == new_motor_plan + """
    motor_type: was 1, now reads 3
      rated_speed changed too: was 1490, now reads nothing

    """
}

test "the setting that's written may itself lose its number, even in the last write" {
  Drive.drive = simulator.parse("set a = 1")
  Drive.becomes_word = "a"
  expect apply_file("set a = 2") fails :missing(["a"])
  expect printed().ends_with("a: was 1, now reads nothing, though 2 was sent\n")
}

test "a refusal is given ahead of a setting with no number" {
  Drive.drive = old_motor()
  Drive.becomes_word = "accel_time"
  Drive.locked = "motor_type"
  expect apply_file(new_motor_file) fails :refused("motor_type", "locked")
  expect printed().ends_with("  accel_time changed too: was 30, now reads nothing\n")
}

test "a running motor is no obstacle if what needs it stopped matches" {
  Drive.drive = simulator.parse("set a = 1\nset b = 1")
  Drive.drive.motor = :running
  apply_file("set a = 2\nset b = 1, needs stop")
  expect written() == "a"
}

test "a motor that starts partway is noticed" {
  Drive.drive = simulator.parse("set a = 1\nset b = 1")
  Drive.motor_starts_after = "a"
  expect apply_file("set a = 2, needs stop\nset b = 2, needs stop") fails :motor_running(["b"])
  expect written() == "a"
}

test "such a motor also holds up the changes that don't need it stopped" {
  Drive.drive = simulator.parse("set a = 1\nset b = 1\nset c = 1")
  Drive.motor_starts_after = "a"
  expect apply_file("set a = 2\nset b = 2\nset c = 2, needs stop") fails :motor_running(["c"])
  expect written() == "a"
}

test "a refusal is read back, and ends the run" {
  Drive.drive = simulator.parse("set a = 1\nset b = 1\nlimit a < 2")
  expect apply_file("set a = 2\nset b = 2") fails :refused("a", "no")
  expect written() == "a"
  expect printed().ends_with("a: was 1, now reads 1, though 2 was sent\n")
}

test "a write whose answer is lost isn't repeated or followed" {
  Drive.drive = simulator.parse("set a = 1\nset b = 1")
  Drive.set.answer_next(each(:failed(:silent), :timed_out))
  expect apply_file("set a = 2\nset b = 2") fails :unconfirmed("a", :silent)
  expect written() == "a"
}

test "nor is one that can't be read back" {
  Drive.drive = simulator.parse("set a = 1\nset b = 1")
  Drive.list.answer_next(:ok(Drive.drive.values))
  Drive.list.answer_next(:failed(:closed))
  expect apply_file("set a = 2\nset b = 2") fails :unconfirmed("a", :closed)
  expect written() == "a"
}

// A reader who holds up every line of output for twice the timeout.
type SlowReader {}

SlowReader is Stdout {
  fn write(self, _data: [u8]) { panic("all output is unbuffered") }

  fn flush(self) -> Stdout.flush { :done }

  fn write_unbuffered(self, _data: [u8], _more_ms: Int) -> Stdout.write_unbuffered {
    _ = tasks.sleep(timeout * 2)
    :done
  }
}

test "a pause costs a reading only if there's a write left" with Stdout = SlowReader {} {
  Drive.drive = simulator.parse("set a = 1\nset b = 1")
  preview_of("set a = 2\nset b = 2")
  expect replace(edit Drive.commands, []) == ["list"]
  apply_file("set a = 2\nset b = 2")
  expect Drive.commands.join(" ") == "list list status set list list status set list"
}

test "a reading that fails after a pause ends the run" with Stdout = SlowReader {} {
  Drive.drive = old_motor()
  Drive.list.answer_next(:ok(Drive.drive.values))
  Drive.list.answer_next(:failed(:silent))
  expect apply_file(new_motor_file) fails :fault(:silent)
  expect written() == ""
}

test "broken limits are then judged by the last whole reading" with Stdout = SlowReader {} {
  Drive.drive = simulator.parse("set a = 1")
  start: Values = Map.of_pairs([("a", 1), ("b", 1), ("c", 5)])
  reset: Values = Map.of_pairs([("a", 2), ("b", 1), ("c", 0)])
  partial: Values = Map.of_pairs([("a", 2), ("c", 5)])
  for listed in [start, start, reset, partial] { Drive.list.answer_next(:ok(listed)) }
  expect message_of(() => apply_file("set a = 2\nset b = 2\nwatch c\nlimit c > 0"))
    == "the drive shows no number for b, and the drive breaks c > 0"
  expect written() == "a"
}

test "a setting that's reset as a side effect is restored, and every side effect is reported" {
  Drive.drive = simulator.parse("""
    set current = 5
    set mode = 1
    set boost = 7
    writing mode resets current to 0
    writing mode resets boost to 0
    """)

  apply_file("set current = 5\nset mode = 2")
  expect printed() == """
    Plan:
      1. mode: 1 -> 2
    mode: was 1, now reads 2
      current changed too: was 5, now reads 0
      boost changed too: was 7, now reads 0
    New plan:
      1. current: 0 -> 5
    current: was 0, now reads 5
    The drive matches the file.

    """
}

test "a side effect that takes a setting's number away is reported" {
  Drive.list.answer_next(:ok(Map.of_pairs([("mode", 1), ("boost", 7)])))
  Drive.drive = simulator.parse("set mode = 1")
  apply_file("set mode = 2")
  expect printed().contains("  boost changed too: was 7, now reads nothing\n")
}

test "a reset changes the order of what's left" {
  Drive.drive =
    simulator.parse("set mode = 1\nset low = 1\nset high = 9\nwriting mode resets high to 2")
  apply_file("set mode = 2\nset low = 5\nset high = 9\nlimit low <= high")
  expect written() == "mode high low"
}

test "rounding that isn't declared is sent once, and the rest goes on" {
  Drive.drive = simulator.parse("set high = 0, rounds to 10\nset low = 0")
  expect apply_file("set high = 24\nset low = 20\nlimit low <= high") fails :mismatch(["high"], [])
  expect written() == "high low"
  expect printed().contains("high: was 0, now reads 20, though 24 was sent\n")
}

test "rounding that isn't declared can rule out the next change" {
  Drive.drive = simulator.parse("set high = 0, rounds to 10\nset low = 0")
  expect apply_file("set high = 24\nset low = 22\nlimit low <= high") fails :no_order(_)
  expect written() == "high"
}

test "a setting that's rounded and then reset is sent again" {
  Drive.drive = simulator.parse("set a = 0, rounds to 10\nset b = 0\nwriting b resets a to 0")
  expect apply_file("set a = 24\nset b = 1") fails :mismatch(["a"], [])
  expect written() == "a b a"
}

test "a reset setting isn't restored if that needs a stop and the motor runs" {
  Drive.drive = simulator.parse("set a = 1\nset b = 1\nwriting a resets b to 0")
  Drive.drive.motor = :running
  expect apply_file("set a = 2\nset b = 1, needs stop") fails :motor_running(["b"])
  expect written() == "a"
}

test "settings that reset each other are given up on" {
  Drive.drive =
    simulator.parse("set a = 0\nset b = 0\nwriting a resets b to 0\nwriting b resets a to 0")
  expect apply_file("set a = 1\nset b = 1") fails :keeps_resetting("a")
  expect written() == "a b a b a b a b"
}

test "resets that form no loop are always overcome, in any order" {
  var rng = random.new(2)
  for _ in 0..300 {
    size = 2 + rng.below(9)
    var drive_file = "", lines = List<Text>()
    for n in 0..size {
      drive_file.add("set s{n} = {rng.below(3)}\n")
      lines.push("set s{n} = 2")
      for cause in 0..n {
        if rng.below(2) == 0 {
          drive_file.add("writing s{cause} resets s{n} to {rng.below(3)}\n")
        }
      }
    }

    rng.shuffle(edit lines)
    Drive.drive = simulator.parse(drive_file)
    apply_file(lines.join("\n"))
    expect Drive.drive.values.all((_, value) => value == 2)
  }
}

test "they're also overcome if the file declares some of them, or declares some wrongly" {
  var rng = random.new(8)
  for _ in 0..1500 {
    size = 2 + rng.below(9)
    var drive_file = "set gain = 0\n", lines: List<Text> = ["watch gain"]
    for n in 0..size {
      drive_file.add("set s{n} = {rng.below(3)}\n")
      lines.push("set s{n} = 2")
      if rng.below(2) == 0 { lines.push("writing s{n} resets gain to 0") }
      for cause in 0..n {
        reset = "writing s{cause} resets s{n} to {rng.below(3)}\n"
        if rng.below(2) == 0 { drive_file.add(reset) }
        if rng.below(size) == 0 { lines.push(reset) }
      }
    }

    rng.shuffle(edit lines)
    Drive.drive = simulator.parse(drive_file)
    expect message_of(() => apply_file(lines.join("\n"))) == succeeded
    expect Drive.drive.values.all((name, value) => name == "gain" or value == 2)
  }
}

test "settings that reset each other are given up on, if one of the two resets is declared" {
  Drive.drive =
    simulator.parse("set a = 0\nset b = 0\nwriting a resets b to 0\nwriting b resets a to 0")
  expect apply_file("set a = 1\nset b = 1\nwriting a resets b to 0") fails :keeps_resetting("a")
  expect written() == "a b a b a b a b"
}

// A drive that holds these values, in the file's order, and that resets as the file says.
fn drive_for(file: Str, start: [Int]) -> Simulator {
  var lines = file.lines().filter(line => line.starts_with("writing")).map(line => copy line)
  for at, name in sheet_file.parse(file).names() { lines.push("set {name} = {start[at]}") }
  simulator.parse(lines.join("\n"))
}

const mode_file: Str = """
  set accel_time = 45
  set control_mode = 2, needs stop
  watch speed_gain
  writing control_mode resets accel_time to 10
  writing control_mode resets speed_gain to 1
  """

const mode_drive: Str = "set accel_time = 45\nset control_mode = 1\nset speed_gain = 12.5\n"

test "a plan shows each reset, and restores a setting that matched at first" {
  Drive.drive = simulator.parse(mode_drive + mode_file.lines()[3..].join("\n"))
  previewed = expect_both(mode_file, writes: "control_mode accel_time").by_preview
  expect previewed == """
    Plan:
      1. control_mode: 1 -> 2, needs stop
         resets accel_time: 45 -> 10
         resets speed_gain: 12.5 -> 1
      2. accel_time: 10 -> 45

    """

  expect printed() == previewed.repeat(2) + """
    control_mode: was 1, now reads 2
      accel_time changed too: was 45, now reads 10
      speed_gain changed too: was 12.5, now reads 1
    accel_time: was 10, now reads 45
    The drive matches the file.

    """
}

test "a setting isn't written only to be wiped, and a reset that changes nothing isn't shown" {
  Drive.drive = drive_for(mode_file, [30, 1, 1])
  expect expect_both(mode_file, writes: "control_mode accel_time").by_preview == """
    Plan:
      1. control_mode: 1 -> 2, needs stop
         resets accel_time: 30 -> 10
      2. accel_time: 10 -> 45

    """
}

test "a drive that matches gets no writes, whatever resets are declared" {
  Drive.drive = simulator.parse(mode_drive.replace("mode = 1", "mode = 2"))
  expect expect_both(mode_file, writes: "").by_preview == "The drive matches the file.\n"
}

test "a reset that doesn't happen as declared is no failure, and needs no new plan" {
  (reset, names) = each(
    ("", "control_mode"),
    ("writing control_mode resets accel_time to 20", "control_mode accel_time"),
  )

  Drive.drive = simulator.parse(mode_drive + reset)
  _ = expect_both(mode_file, writes: names)
}

test "a setting that a reset was to mend gets a new plan if it doesn't" {
  Drive.drive = simulator.parse("set a = 0\nset b = 5")
  apply_file("set a = 1\nset b = 2\nwriting a resets b to 2")
  expect printed().contains("a: was 0, now reads 1\nNew plan:\n  1. b: 5 -> 2\n")
  expect written() == "a b"
}

const motor_type_file: Str = """
  set motor_type = 3
  set max_speed = 1188
  watch rated_speed
  limit max_speed <= 1.2 * rated_speed
  writing motor_type resets rated_speed to 990
  """

test "a write makes room for a reset" {
  Drive.drive = drive_for(motor_type_file, [1, 1780, 1490])
  _ = expect_both(motor_type_file, writes: "max_speed motor_type")
}

test "a reset makes room for a write" {
  Drive.drive = drive_for(motor_type_file, [1, 900, 800])
  _ = expect_both(motor_type_file, writes: "motor_type max_speed")
}

test "there's no safe order if a reset would break a limit" {
  Drive.drive = drive_for(motor_type_file, [1, 1780, 1490])
  _ = expect_both(
    motor_type_file.replace("1188", "1780"),
    ending: "there's no safe order for motor_type, given max_speed <= 1.2 * rated_speed",
  )
}

test "a declared reset isn't counted on to mend a limit that no needed change names" {
  Drive.drive = drive_for(motor_type_file, [1, 1188, 800])
  _ = expect_both(motor_type_file, ending: overspeed)
}

const current_file: Str = """
  set motor_current = 250
  set current_limit = 350
  limit current_limit <= 1.5 * motor_current
  writing motor_current resets current_limit to 150
  """

test "a setting is written early and again after its reset, if nothing else is safe" {
  Drive.drive = drive_for(current_file, [400, 600])
  expect expect_both(current_file, writes: "current_limit motor_current current_limit").by_preview
    == """
      Plan:
        1. current_limit: 600 -> 350
        2. motor_current: 400 -> 250
           resets current_limit: 350 -> 150
        3. current_limit: 150 -> 350

      """
}

test "it's only written after its reset if that's safe" {
  Drive.drive = drive_for(current_file, [400, 375])
  _ = expect_both(current_file, writes: "motor_current current_limit")
}

test "a second write that's now expected to land elsewhere is no new plan" {
  Drive.drive = drive_for(current_file, [400, 600])
  file = current_file.replace("= 350", "= 352, rounds to 10")
  _ = expect_both(file, writes: "current_limit motor_current current_limit")
}

const chain_file: Str = """
  set c = 3
  set b = 2
  set a = 1
  writing a resets b to 0
  writing b resets c to 0
  """

test "restoring one setting can reset another" {
  Drive.drive = drive_for(chain_file, [3, 2, 0])
  _ = expect_both(chain_file, writes: "a b c")
}

test "a reset can mend a setting, and sets off no other" {
  file = chain_file.replace("b to 0", "b to 2")
  Drive.drive = drive_for(file, [3, 5, 0])
  expect expect_both(file, writes: "a").by_preview
    == "Plan:\n  1. a: 0 -> 1\n     resets b: 5 -> 2\n"
}

const macro_file: Str = """
  set macro = 2
  set motor_current = 250, needs stop
  writing macro resets motor_current to 100
  """

test "a write that resets a setting which needs a stop needs one itself" {
  Drive.drive = drive_for(macro_file, [1, 250])
  Drive.drive.motor = :running
  ending = "the motor has to be stopped to change macro, motor_current"
  expect expect_both(macro_file, ending: ending).by_preview == """
    Plan:
      1. macro: 1 -> 2, needs stop
         resets motor_current: 250 -> 100
      2. motor_current: 100 -> 250, needs stop

    """
}

test "it does even if the reset would change nothing" {
  file = macro_file.replace("to 100", "to 250")
  Drive.drive = drive_for(file, [1, 250])
  Drive.drive.motor = :running
  ending = "the motor has to be stopped to change macro"
  expect expect_both(file, ending: ending).by_preview == "Plan:\n  1. macro: 1 -> 2, needs stop\n"
}

test "a message names a setting once, however often it's planned" {
  Drive.drive = drive_for(current_file, [400, 600])
  file = current_file.replace("= 350", "= 350, needs stop")
  Drive.drive.motor = :running
  ending = "the motor has to be stopped to change current_limit, motor_current"
  _ = expect_both(file, ending: ending)
}

const waiting_file: Str = """
  set min_speed = 1550
  set max_speed = 1780
  set accel_time = 45
  set control_mode = 2, needs stop
  watch rated_speed
  limit min_speed <= max_speed <= 1.2 * rated_speed
  writing control_mode resets accel_time to 10
  """

const named_match: Str = "The named settings match the file.\n"

test "a change that waits for a stop doesn't hold up the named settings" {
  Drive.drive = drive_for(waiting_file, [900, 1500, 30, 1, 1490])
  Drive.drive.motor = :running
  shown = expect_both(waiting_file, only: ["min_speed", "max_speed"], writes: "max_speed min_speed")
  expect shown.by_apply == """
    Plan:
      1. max_speed: 1500 -> 1780
      2. min_speed: 900 -> 1550
    max_speed: was 1500, now reads 1780
    min_speed: was 900, now reads 1550
    The named settings match the file.

    """
}

test "a setting that isn't named isn't written to make room" {
  Drive.drive = drive_for(waiting_file, [900, 1500, 30, 1, 1490])
  message = "there's no safe order for min_speed, given min_speed <= max_speed"
  _ = expect_both(waiting_file, only: ["min_speed"], ending: message)
}

test "named settings are planned for their resets" {
  Drive.drive = drive_for(waiting_file, [900, 1500, 30, 1, 1490])
  _ = expect_both(
    waiting_file,
    only: ["accel_time", "control_mode"],
    writes: "control_mode accel_time",
  )
}

test "a named setting still waits for a stop" {
  Drive.drive = drive_for(waiting_file, [900, 1500, 30, 1, 1490])
  Drive.drive.motor = :running
  message = "the motor has to be stopped to change control_mode"
  _ = expect_both(waiting_file, only: ["accel_time", "control_mode"], ending: message)
}

test "so does one that resets a setting which needs a stop and isn't named" {
  Drive.drive = drive_for(macro_file, [1, 250])
  Drive.drive.motor = :running
  _ = expect_both(
    macro_file,
    only: ["macro"],
    ending: "the motor has to be stopped to change macro",
  )
}

test "a setting that isn't named isn't restored after its reset" {
  Drive.drive = drive_for(waiting_file, [900, 1500, 45, 1, 1490])
  expect expect_both(waiting_file, only: ["control_mode"], writes: "control_mode").by_apply == """
    Plan:
      1. control_mode: 1 -> 2, needs stop
         resets accel_time: 45 -> 10
    control_mode: was 1, now reads 2
      accel_time changed too: was 45, now reads 10
    The named settings match the file.

    """
}

test "named settings that match get no writes, whatever the others hold" {
  Drive.drive = drive_for(waiting_file, [900, 1500, 45, 1, 1490])
  expect expect_both(waiting_file, only: ["accel_time"]).by_apply == named_match
}

test "success is about the named settings, even if all of them are named" {
  Drive.drive = drive_for(waiting_file, [1550, 1780, 45, 2, 1490])
  names: List<Text> = ["min_speed", "max_speed", "accel_time", "control_mode"]
  expect expect_both(waiting_file, only: names).by_apply == named_match
}

test "every limit has to hold, even one that has no named setting" {
  Drive.drive = drive_for(waiting_file, [900, 1500, each(30, 45), 1, 990])
  _ = expect_both(waiting_file, only: ["accel_time"], ending: overspeed)
}

test "a setting that isn't named is still read, and is given among the watched ones" {
  Drive.drive = simulator.parse("set other = 1")
  _ = expect_both(
    "watch a\nset b = 1\nwatch c\nset d = 1",
    only: ["d"],
    ending: "the drive shows no number for d, a, b, c",
  )
}

test "a request to stop is met between changes" {
  Drive.drive = simulator.parse("set a = 1\nset b = 1")
  sheet = sheet_file.parse("set a = 2\nset b = 2")
  expect apply(sheet, timeout, () => not Drive.drive.writes.is_empty()) fails :interrupted
  expect written() == "a"
  expect printed().ends_with("a: was 1, now reads 2\n")
}

test "whichever command a request to stop comes during, no write begins after it" {
  Drive.drive = simulator.parse("set a = 1\nset b = 1\nset c = 1\nwriting b resets a to 0")
  sheet = sheet_file.parse("set a = 2, needs stop\nset b = 2\nset c = 2")
  request = each(0..16)
  apply(sheet, timeout, () => Drive.commands.size > request) catch :interrupted {}
  expect not Drive.commands[min(request + 1, Drive.commands.size)..].has("set")
  expect Drive.list.calls.size == Drive.set.calls.size + 1
}
