// Examples of drives that reset or round settings: first undeclared, and then as the file declares.
import random
import system { FakeStdout }
import ./bench {
  Bench, apply_file, drive_for, expect_both, macro_file, message_of, overspeed, printed, reason_of,
  succeeded, written,
}
import ./drive { Drive }
import ./simulator
import ./stop

with Drive = Bench {}, Stdout = FakeStdout.new()

const mode_file: Str = """
  set accel_time = 45
  set control_mode = 2, needs stop
  watch speed_gain
  writing control_mode resets accel_time to 10
  writing control_mode resets speed_gain to 1
  """

const mode_drive: Str = "set accel_time = 45\nset control_mode = 1\nset speed_gain = 12.5\n"

const motor_type_file: Str = """
  set motor_type = 3
  set max_speed = 1188
  watch rated_speed
  limit max_speed <= 1.2 * rated_speed
  writing motor_type resets rated_speed to 990
  """

const current_file: Str = """
  set motor_current = 250
  set current_limit = 350
  limit current_limit <= 1.5 * motor_current
  writing motor_current resets current_limit to 150
  """

const chain_file: Str = """
  set c = 3
  set b = 2
  set a = 1
  writing a resets b to 0
  writing b resets c to 0
  """

test "a setting that's reset as a side effect is restored, and every side effect is reported" {
  Drive.drive = simulator.parse("""
    set current = 5
    set mode = 1
    set boost = 7
    writing mode resets current to 0
    writing mode resets boost to 0
    """)

  apply_file("set current = 5\nset mode = 2")
  expect printed() == """
    Plan:
      1. mode: 1 -> 2
    mode: was 1, now reads 2
      current changed too: was 5, now reads 0
      boost changed too: was 7, now reads 0
    New plan:
      1. current: 0 -> 5
    current: was 0, now reads 5
    The drive matches the file.

    """
}

test "a side effect that takes a setting's number away is reported" {
  Drive.list.answer_next(:ok(Map.of_pairs([("mode", 1), ("boost", 7)])))
  Drive.drive = simulator.parse("set mode = 1")
  apply_file("set mode = 2")
  expect printed().contains("  boost changed too: was 7, now reads nothing\n")
}

test "a reset changes the order of what's left" {
  Drive.drive =
    simulator.parse("set mode = 1\nset low = 1\nset high = 9\nwriting mode resets high to 2")
  apply_file("set mode = 2\nset low = 5\nset high = 9\nlimit low <= high")
  expect written() == "mode high low"
}

test "rounding that isn't declared is sent once, and the rest goes on" {
  Drive.drive = simulator.parse("set high = 0, rounds to 10\nset low = 0")
  expect reason_of(() => apply_file("set high = 24\nset low = 20\nlimit low <= high"))
    == :mismatch(["high"])
  expect written() == "high low"
  expect printed().contains("high: was 0, now reads 20, though 24 was sent\n")
}

test "rounding that isn't declared can rule out the next change" {
  Drive.drive = simulator.parse("set high = 0, rounds to 10\nset low = 0")
  expect apply_file("set high = 24\nset low = 22\nlimit low <= high") fails stop.Stop {
    reason: :no_order(_),
    broken_limits: [],
  }

  expect written() == "high"
}

test "a setting that's rounded and then reset is sent again" {
  Drive.drive = simulator.parse("set a = 0, rounds to 10\nset b = 0\nwriting b resets a to 0")
  expect reason_of(() => apply_file("set a = 24\nset b = 1")) == :mismatch(["a"])
  expect written() == "a b a"
}

test "a reset setting isn't restored if that needs a stop and the motor runs" {
  Drive.drive = simulator.parse("set a = 1\nset b = 1\nwriting a resets b to 0")
  Drive.drive.motor = :running
  expect reason_of(() => apply_file("set a = 2\nset b = 1, needs stop")) == :motor_running(["b"])
  expect written() == "a"
}

test "settings that reset each other are given up on" {
  Drive.drive =
    simulator.parse("set a = 0\nset b = 0\nwriting a resets b to 0\nwriting b resets a to 0")
  expect reason_of(() => apply_file("set a = 1\nset b = 1")) == :keeps_resetting("a")
  expect written() == "a b a b a b a b"
}

test "resets that form no loop are always overcome, in any order" {
  var rng = random.new(2)
  for _ in 0..300 {
    size = 2 + rng.below(9)
    var drive_file = "", lines = List<Text>()
    for n in 0..size {
      drive_file.add("set s{n} = {rng.below(3)}\n")
      lines.push("set s{n} = 2")
      for cause in 0..n {
        if rng.below(2) == 0 {
          drive_file.add("writing s{cause} resets s{n} to {rng.below(3)}\n")
        }
      }
    }

    rng.shuffle(edit lines)
    Drive.drive = simulator.parse(drive_file)
    apply_file(lines.join("\n"))
    expect Drive.drive.values.all((_, value) => value == 2)
  }
}

test "they're also overcome if the file declares some of them, or declares some wrongly" {
  var rng = random.new(8)
  for _ in 0..1500 {
    size = 2 + rng.below(9)
    var drive_file = "set gain = 0\n", lines: List<Text> = ["watch gain"]
    for n in 0..size {
      drive_file.add("set s{n} = {rng.below(3)}\n")
      lines.push("set s{n} = 2")
      if rng.below(2) == 0 { lines.push("writing s{n} resets gain to 0") }
      for cause in 0..n {
        reset = "writing s{cause} resets s{n} to {rng.below(3)}\n"
        if rng.below(2) == 0 { drive_file.add(reset) }
        if rng.below(size) == 0 { lines.push(reset) }
      }
    }

    rng.shuffle(edit lines)
    Drive.drive = simulator.parse(drive_file)
    expect message_of(() => apply_file(lines.join("\n"))) == succeeded
    expect Drive.drive.values.all((name, value) => name == "gain" or value == 2)
  }
}

test "settings that reset each other are given up on, if one of the two resets is declared" {
  Drive.drive =
    simulator.parse("set a = 0\nset b = 0\nwriting a resets b to 0\nwriting b resets a to 0")
  expect reason_of(() => apply_file("set a = 1\nset b = 1\nwriting a resets b to 0"))
    == :keeps_resetting("a")
  expect written() == "a b a b a b a b"
}

test "a plan shows each reset, and restores a setting that matched at first" {
  Drive.drive = simulator.parse(mode_drive + mode_file.lines()[3..].join("\n"))
  previewed = expect_both(mode_file, writes: "control_mode accel_time").by_preview
  expect previewed == """
    Plan:
      1. control_mode: 1 -> 2, needs stop
         resets accel_time: 45 -> 10
         resets speed_gain: 12.5 -> 1
      2. accel_time: 10 -> 45

    """

  expect printed() == previewed.repeat(2) + """
    control_mode: was 1, now reads 2
      accel_time changed too: was 45, now reads 10
      speed_gain changed too: was 12.5, now reads 1
    accel_time: was 10, now reads 45
    The drive matches the file.

    """
}

test "a setting isn't written only to be wiped, and a reset that changes nothing isn't shown" {
  Drive.drive = drive_for(mode_file, [30, 1, 1])
  expect expect_both(mode_file, writes: "control_mode accel_time").by_preview == """
    Plan:
      1. control_mode: 1 -> 2, needs stop
         resets accel_time: 30 -> 10
      2. accel_time: 10 -> 45

    """
}

test "a reset's value may have an exponent or a plus sign" {
  (spelled, shown) = each(("1e3", "1000"), ("+5", "5"))
  file = "set a = 1\nwatch b\nwriting a resets b to {spelled}"
  Drive.drive = drive_for(file, [0, 0])
  expect expect_both(file, writes: "a").by_preview
    == "Plan:\n  1. a: 0 -> 1\n     resets b: 0 -> {shown}\n"
}

test "a drive that matches gets no writes, whatever resets are declared" {
  Drive.drive = simulator.parse(mode_drive.replace("mode = 1", "mode = 2"))
  expect expect_both(mode_file, writes: "").by_preview == "The drive matches the file.\n"
}

test "a reset that doesn't happen as declared is no failure, and needs no new plan" {
  (reset, names) = each(
    ("", "control_mode"),
    ("writing control_mode resets accel_time to 20", "control_mode accel_time"),
  )

  Drive.drive = simulator.parse(mode_drive + reset)
  _ = expect_both(mode_file, writes: names)
}

test "a setting that a reset was to mend gets a new plan if it doesn't" {
  Drive.drive = simulator.parse("set a = 0\nset b = 5")
  apply_file("set a = 1\nset b = 2\nwriting a resets b to 2")
  expect printed().contains("a: was 0, now reads 1\nNew plan:\n  1. b: 5 -> 2\n")
  expect written() == "a b"
}

test "a write makes room for a reset" {
  Drive.drive = drive_for(motor_type_file, [1, 1780, 1490])
  _ = expect_both(motor_type_file, writes: "max_speed motor_type")
}

test "a reset makes room for a write" {
  Drive.drive = drive_for(motor_type_file, [1, 900, 800])
  _ = expect_both(motor_type_file, writes: "motor_type max_speed")
}

test "there's no safe order if a reset would break a limit" {
  Drive.drive = drive_for(motor_type_file, [1, 1780, 1490])
  _ = expect_both(
    motor_type_file.replace("1188", "1780"),
    ending: "there's no safe order for motor_type, given max_speed <= 1.2 * rated_speed",
  )
}

test "a declared reset isn't counted on to mend a limit that no needed change names" {
  Drive.drive = drive_for(motor_type_file, [1, 1188, 800])
  _ = expect_both(motor_type_file, ending: overspeed)
}

test "a setting is written early and again after its reset, if nothing else is safe" {
  Drive.drive = drive_for(current_file, [400, 600])
  expect expect_both(current_file, writes: "current_limit motor_current current_limit").by_preview
    == """
      Plan:
        1. current_limit: 600 -> 350
        2. motor_current: 400 -> 250
           resets current_limit: 350 -> 150
        3. current_limit: 150 -> 350

      """
}

test "it's only written after its reset if that's safe" {
  Drive.drive = drive_for(current_file, [400, 375])
  _ = expect_both(current_file, writes: "motor_current current_limit")
}

test "a second write that's now expected to land elsewhere is no new plan" {
  Drive.drive = drive_for(current_file, [400, 600])
  file = current_file.replace("= 350", "= 352, rounds to 10")
  _ = expect_both(file, writes: "current_limit motor_current current_limit")
}

test "restoring one setting can reset another" {
  Drive.drive = drive_for(chain_file, [3, 2, 0])
  _ = expect_both(chain_file, writes: "a b c")
}

test "a reset can mend a setting, and sets off no other" {
  file = chain_file.replace("b to 0", "b to 2")
  Drive.drive = drive_for(file, [3, 5, 0])
  expect expect_both(file, writes: "a").by_preview
    == "Plan:\n  1. a: 0 -> 1\n     resets b: 5 -> 2\n"
}

test "a write that resets a setting which needs a stop needs one itself" {
  Drive.drive = drive_for(macro_file, [1, 250])
  Drive.drive.motor = :running
  ending = "the motor has to be stopped to change macro, motor_current"
  expect expect_both(macro_file, ending: ending).by_preview == """
    Plan:
      1. macro: 1 -> 2, needs stop
         resets motor_current: 250 -> 100
      2. motor_current: 100 -> 250, needs stop

    """
}

test "it does even if the reset would change nothing" {
  file = macro_file.replace("to 100", "to 250")
  Drive.drive = drive_for(file, [1, 250])
  Drive.drive.motor = :running
  ending = "the motor has to be stopped to change macro"
  expect expect_both(file, ending: ending).by_preview == "Plan:\n  1. macro: 1 -> 2, needs stop\n"
}

test "a message names a setting once, however often it's planned" {
  Drive.drive = drive_for(current_file, [400, 600])
  file = current_file.replace("= 350", "= 350, needs stop")
  Drive.drive.motor = :running
  ending = "the motor has to be stopped to change current_limit, motor_current"
  _ = expect_both(file, ending: ending)
}
