// These tests run the real main on a simulated machine.
import server/scenarios { CommandResult, run_command }

fn run_with_file(arguments: Str, contents: [u8]) -> CommandResult {
  var outcome = CommandResult {}
  scenarios.run(main, autostart: false, files: [("mill", contents)], () => {
    outcome = run_command(arguments)
  })

  outcome
}

fn refused(message: Str) -> CommandResult {
  CommandResult { exit_code: 2, stderr: "driveset: {message}\n" }
}

fn any_command() -> Str {
  each("check mill", "plan mill console", "apply mill console")
}

test "check accepts a good file" with scenarios {
  expect run_with_file("check mill", "set a = 1\nset b = 2\nlimit a < b\n")
    == CommandResult { stdout: "The file has 2 approved values and 1 limit.\n" }
}

// `stet test --thorough` also damages this, so it has every part of the format.
test "check accepts a mill's file" with scenarios {
  file = """
    # Ball mill 2, after its rebuild with a larger motor.
    set min_speed = 1550
    set max_speed = 1784, rounds to 10  # rpm
    set current_limit = 600, rounds up to 25
    set P1.current = 412.7, needs stop, rounds down to 0.5
    set trim = -2.5

    watch rated_speed

    limit 0 <= min_speed < max_speed <= 1.2 * rated_speed
    limit 1.5 * P1.current >= current_limit + 10 > -trim - 1

    writing P1.current resets current_limit to 150
    writing P1.current resets rated_speed to 990.5  # rpm

    """

  expect run_with_file("check mill", file)
    == CommandResult { stdout: "The file has 5 approved values and 5 limits.\n" }
}

test "check names the line of a mistake" with scenarios {
  expect run_with_file("check mill", "set a = 1\nset a = 2\n")
    == refused("mill:2: a is declared twice")
}

test "a misspelt `writing` gets a hint that has it" with scenarios {
  file = "set a = 1\nset b = 2\nwritting a resets b to 0\n"
  expect run_with_file("{each("check", "simulate")} mill", file)
    == refused("mill:3: expected set, watch, limit or writing")
}

test "each command refuses a reset that can't be planned for" with scenarios {
  (line, message) = each(
    ("writing w resets a to 0", "w has no `set` line"),
    ("writing a resets x to 0", "x has no `set` or `watch` line"),
    ("writing a resets b to 7", "a already resets b"),
    ("writing b resets a to 0", "the resets form a loop"),
    ("writing a resets a to 0", "the resets form a loop"),
  )

  file = "set a = 1\nset b = 2\nwatch w\nwriting a resets b to 0\n{line}\n"
  expect run_with_file(any_command(), file) == refused("mill:5: {message}")
}

test "a file with nothing to set is refused" with scenarios {
  expect run_with_file("check mill", "# To do\n") == refused("mill: it has no `set` lines")
}

const cut_short: Str = "this line has no line break, so the file may be cut short"

test "a file that ends in the middle of a line is refused" with scenarios {
  file = each(
    "# Ball mill 2\nset min_speed = 155",
    "# Ball mill 2\nset min_sp",
    "# Ball mill 2\nset min_speed = 155\r",
    "set min_speed = 1550\n# end",
  )

  expect run_with_file(any_command(), file) == refused("mill:2: {cut_short}")
}

test "wherever a line is cut, and whatever else is wrong, that's the mistake given" with scenarios {
  first = each("# Mill 2, at 40 °C\n", "\u{feff}sett a = 1\r\n", "# One\r# Two\n")
  whole = "{first}set low = 15.5, needs stop\r\n\n  watch high  # in m³\nlimit low < high\n"
  kept = whole.bytes[..each(1..whole.size)]
  if kept.ends_with("\n") or kept == "\u{feff}".bytes { return }

  line = kept.split('\n').count()
  expect run_with_file(any_command(), kept) == refused("mill:{line}: {cut_short}")
}

test "a file's last line may end with LF or CR LF" with scenarios {
  expect run_with_file("check mill", "# Ball mill 2\nset min_speed = 155{each("\n", "\r\n")}")
    == CommandResult { stdout: "The file has 1 approved value and 0 limits.\n" }
}

test "an empty file has no line to cut, even with a byte-order mark" with scenarios {
  expect run_with_file(any_command(), each("", "\u{feff}"))
    == refused("mill: it has no `set` lines")
}

test "a file that isn't text is refused" with scenarios {
  expect run_with_file("{each("check", "simulate")} mill", concat(["set a = 1 # ", [0xff], "\n"]))
    == refused("mill: it isn't UTF-8 text")
}

test "a drive file's last line needs no line break" with scenarios {
  expect run_with_file("simulate mill", "set a = 1\nset a = 2")
    == refused("mill:2: a is declared twice")
}

test "a missing file is refused" with scenarios {
  expect run_with_file("check other", "") == refused("other: no such file or folder")
}

test "a timeout of zero is refused, before the console is opened" with scenarios {
  expect run_with_file("{each("plan", "apply")} mill console --timeout 0s", "set a = 1\n")
    == refused("--timeout: has to be above 0 (see --help)")
}

const mill_file: Str = "set accel_time = 45\nset min_speed = 1550\nwatch rated_speed\n"

test "the first wrong name after --only is refused, before the console is opened" with scenarios {
  (options, problem) = each(
    ("--only accel_time,ramp,fan", "ramp has no `set` line"),
    ("--only rated_speed", "rated_speed has no `set` line"),
    ("--only accel_time,", "a name is empty"),
    ("--only ''", "a name is empty"),
    ("--only ,ramp", "a name is empty"),
    ("--only accel_time --only ramp, --only fan", "ramp has no `set` line"),
    ("--only 'accel_time, min_speed'", " min_speed has no `set` line"),
  )

  expect run_with_file("{each("plan", "apply")} mill console {options}", mill_file)
    == refused("--only: {problem}")
}

test "the whole file is checked first, whatever --only names" with scenarios {
  arguments = "{each("plan", "apply")} mill console --only {each("accel_time", "ramp")}"
  expect run_with_file(arguments, mill_file + "limit min_speed < 1000\n")
    == refused("mill:4: the values break min_speed < 1000")
}

test "only plan and apply take --only, and their help describes it" with scenarios {
  outcome = run_with_file("{each("check", "simulate")} mill --only accel_time", mill_file)
  expect outcome.exit_code == 2 and outcome.stderr.contains("unknown option --only")
  expect run_with_file("{each("plan", "apply")} --help", "").stdout.contains("--only NAMES")
}
