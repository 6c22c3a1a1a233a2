import random
import ./values { Number }

fn complaint(text: Str) -> Text {
  _ = parse(text) catch e { return "{e.number}: {e.message}" }
  "none"
}

test "a file declares values, rounding, stops and watched settings" {
  sheet = parse("""
    # Ball mill 2

    set max_speed = 1654, rounds to 10  # rpm
    set P1.current=-412.4,needs stop, rounds down to 0.5
    watch rated_speed
    """)

  expect sheet.names() == ["max_speed", "P1.current", "rated_speed"]
  expect sheet.targets.map(target => (target.approved, target.rounded, target.needs_stop))
    == [(1654, 1650, false), (-412.4, -412, true)]
}

test "a file from a Windows editor" {
  expect parse("\u{feff}set a = 1\r\nwatch b\r\n").names() == ["a", "b"]
}

test "a comment that ends in a lone CR doesn't hide the limit after it" {
  expect complaint("set a = 5 # rpm\rwatch b\rlimit a <= b\r")
    == "1: a line has to end with LF or CR LF"
}

// Every line break that Unicode has.
fn any_line_break() -> Str {
  each("\n", "\r\n", "\r", "\u{b}", "\u{c}", "\u{85}", "\u{2028}", "\u{2029}")
}

test "however its lines end, a file is read whole or else refused" {
  var text = ""
  for line in ["set a = 1", "set b = 2", "limit a < b"] {
    text.add("{line}{each("", " # why")}{any_line_break()}")
  }

  sheet = parse(text) catch _ { return }
  expect sheet.names() == ["a", "b"] and sheet.limits.size == 1
}

test "a mistake is refused, with its line" {
  expect complaint("\nsett a = 1") == "2: expected set, watch, limit or writing"
  expect complaint("set 1a = 1") == "1: expected a setting's name"
  expect complaint("set a 1") == "1: expected = after a"
  expect complaint("set a = 1\nwatch a") == "2: a is declared twice"
  expect complaint("set a = 1 needs stop") == "1: didn't expect needs stop"
  expect complaint("set a = 1, rounds 5") == "1: expected `to` and a step"
  expect complaint("set a = 1, rounds to 0") == "1: a step has to be above 0"
  expect complaint("set a = 1000000000000, rounds up to 7")
    == "1: 1000000000000 rounds out of range"
  expect complaint("set a = 15, rounds to 10")
    == "1: 15 is halfway between steps, so say if it rounds up or down"
  expect complaint("set a = {each("", "-", "on", "0.1234567", "1000000000001")}")
    == "1: expected a number within a trillion, of at most 6 decimals"
  expect complaint("set a = 1,{each("500", "needs stopp", "rounds to 1, rounds to 2")}")
    == "1: expected one `rounds to STEP`, or `needs stop`"
}

test "an approved value may not have an exponent or a plus sign" {
  expect complaint("set a = 1e3") == "1: didn't expect e3"
  expect complaint("set a = +5") == "1: expected a number within a trillion, of at most 6 decimals"
}

// Whether a line's limits all hold when a is 10 and b is 20.
fn holds(line: Str) -> Bool {
  values: Values = Map.of_pairs([("a", 10), ("b", 20)])
  parse("limit {line}\nwatch a\nwatch b").limits.all(limit => limit.holds(values))
}

test "a limit means what it says, right up to its edge" {
  expect holds(each("a <= b", "b >= a", "a + 10 <= b", "a < b - 9.999999", "2 * a <= b", "-a < -9"))
  expect holds(each("0 <= a <= b <= 20", "0.5*b>=a", "a + a - b >= 0", "21 > b > a", "a - -1 > 10"))
  expect not holds(each("b <= a", "a >= b", "a + 10 < b", "b > 2 * a", "a + 10.000001 <= b"))
  expect not holds(each("0 <= a <= b <= 19", "11 <= a <= b", "2.000001 * a <= b", "-a > -10"))
}

test "each comparison in a chain keeps its own words" {
  expect parse("watch a\nlimit 0 <=  a + 1 < 9  # why").limits.map(limit => copy limit.text)
    == ["0 <= a + 1", "a + 1 < 9"]
}

test "the largest numbers are compared exactly" {
  sheet = "set a = 1000000000000\nset b = 999999999999.999999\n"
  expect complaint("{sheet}limit 1000000 * a > 1000000 * b") == "none"
  expect complaint("{sheet}limit 0.000001 * a <= 0.000001 * b").contains("the values break")
}

test "a mistake in a limit is refused" {
  expect complaint("watch a\nlimit a") == "2: expected <=, <, >= or >"
  expect complaint("watch a\nlimit 0 < a < 9\n\nlimit a < c") == "4: c has no `set` or `watch` line"
  expect complaint("watch a\nlimit 0 < a * 2") == "2: didn't expect * 2"
  expect complaint("watch a\nlimit 0 < 1000001 * a") == "2: a factor has to be within a million"
  expect complaint("watch a\nlimit a < 1000000000000 + 1")
    == "2: the numbers add up to more than a trillion"
}

test "a file can't break its own limits" {
  expect complaint("set a = 2\nset b = 1\nlimit a <= b") == "3: the values break a <= b"
  expect complaint("set a = 16, rounds to 10\nset b = 18\nlimit a <= b")
    == "3: once they're rounded, the values break a <= b"
}

test "a reset may be declared anywhere, and each setting's are kept in the file's order" {
  sheet = parse("""
    writing a resets w to -2.5  # the factory's value
    set a = 1
    writing b resets w to 3
    set b = 2
    watch w
      writing  a resets b to 0
    """)

  expect sheet.targets.map(target => target.resets.map(reset => (copy reset.setting, reset.value)))
    == [[("w", -2.5), ("b", 0)], [("w", 3)]]
}

test "a write waits for a stop if it resets a setting that needs one, and that isn't passed on" {
  sheet = parse("""
    set a = 1
    set b = 1
    set c = 1, needs stop
    set d = 1
    writing a resets b to 0
    writing b resets c to 1
    writing c resets d to 0
    """)

  expect sheet.targets.map(target => target.waits_for_stop) == [false, true, true, false]
}

test "a reset that isn't in its form is refused" {
  ending = each("", " a resets b", " a resets b to", " a resets b to x", " a resets b to 1, 2")
  expect complaint("set a = 1\nwatch b\nwriting{ending}")
    == "3: expected `writing NAME resets NAME to VALUE`"
}

test "a reset's words are only separated by whitespace" {
  expect complaint("set a = 1\nwatch b\n{each("\t", "\u{c}")}writing\ta resets b to 1#why")
    == "none"
  expect complaint("writing{each("#", ":", "-")} a resets b to 1")
    == "1: expected set, watch, limit or writing"
}

test "a loop is blamed on the first line that completes one" {
  var rng = random.new(8), loops = 0
  for _ in 0..500 {
    var file = "", pairs = Set<(Int, Int)>(), expected = "none"
    var leads = Set.of(List.filled_by(6, n => (n, n)))
    for _ in 0..rng.below(9) { pairs.add((rng.below(6), rng.below(6))) }
    for at, (cause, setting) in pairs.keys() {
      file.add("writing s{cause} resets s{setting} to 0\n")
      if expected == "none" and leads.has((setting, cause)) {
        expected = "{at + 1}: the resets form a loop"
        loops += 1
      }

      for from in 0..6 {
        for to in 0..6 {
          if leads.has((from, cause)) and leads.has((setting, to)) { leads.add((from, to)) }
        }
      }
    }

    for n in 0..6 { file.add("set s{n} = 1\n") }
    expect complaint(file) == expected
  }

  expect 100 < loops < 400
}

// A number as a file has it, written without the program's help.
fn in_tenths(tenths: Int) -> Text {
  "{if tenths < 0 { "-" } else { "" }}{tenths.abs() / 10}.{tenths.abs() % 10}"
}

fn as_value(tenths: Int) -> Value { Number.units(tenths * 100_000) }

type Tenths = Int where -300 <= it <= 300
type StepInTenths = Int where 1 <= it <= 40

// Looks through every multiple of the step for the one that the README describes.
fn rounded_by_search(value: Int, step: Int, direction: Direction) -> Int? {
  multiples = List.filled_by(801, n => (n - 400) * step).filter(multiple => match direction {
    :nearest => true
    :down => multiple.abs() <= value.abs()
    :up => multiple.abs() >= value.abs() and multiple * value >= 0
  })

  nearest = multiples.sorted_by(multiple => (multiple - value).abs())
  is_tie = nearest.get(1) is some(next) and (next - value).abs() == (nearest[0] - value).abs()
  if is_tie { none } else { nearest[0] }
}

test "a set line means what it says, with its options in either order" (
  value: Tenths,
  step: StepInTenths,
  direction: Direction,
  needs_stop: Bool,
  is_stop_first: Bool,
) {
  word = if direction is :nearest { "" } else { " {direction.name}" }
  var options: List<Text> = [", rounds{word} to {in_tenths(step)}"]
  if needs_stop {
    options.insert(if is_stop_first { 0 } else { 1 }, ", needs stop")
  }

  file = "set a = {in_tenths(value)}{options.join("")}\nset b = {in_tenths(value)}"
  rounded = rounded_by_search(value, step, direction) else {
    expect complaint(file).contains("is halfway between steps")
    return
  }

  expect parse(file).targets.map(target => (target.approved, target.rounded, target.needs_stop))
    == [(as_value(value), as_value(rounded), needs_stop), (as_value(value), as_value(value), false)]
}

// One side of a comparison, and its worth in tenths when the settings have these whole values.
data Side { text: Text, tenths: Int }

fn random_part(edit rng: random.Rng, settings: [Int]) -> Side {
  at = rng.below(settings.size)
  number = 5 * (rng.below(9) - 4)
  match rng.below(3) {
    0 => Side { text: in_tenths(number), tenths: number }
    1 => Side { text: "s{at}", tenths: 10 * settings[at] }
    else => Side { text: "{in_tenths(number)} * s{at}", tenths: number * settings[at] }
  }
}

fn random_side(edit rng: random.Rng, settings: [Int]) -> Side {
  var side = Side { text: "", tenths: 0 }
  for at in 0..=rng.below(3) {
    part = random_part(edit rng, settings)
    if rng.below(3) == 0 {
      side = Side { text: "{side.text} - {part.text}", tenths: side.tenths - part.tenths }
    } else {
      plus = if at == 0 { "" } else { " + " }
      side = Side { text: "{side.text}{plus}{part.text}", tenths: side.tenths + part.tenths }
    }
  }

  side
}

test "each comparison in a limit holds exactly when plain arithmetic says so" {
  var rng = random.new(5), ties = 0
  for _ in 0..2000 {
    settings = List.filled_by(3, _ => rng.below(5) - 2)
    var left = random_side(edit rng, settings), verdicts = List<Bool>()
    var line = "limit {left.text}"
    for _ in 0..=rng.below(3) {
      right = random_side(edit rng, settings)
      (symbol, is_true) = match rng.below(4) {
        0 => ("<=", left.tenths <= right.tenths)
        1 => ("<", left.tenths < right.tenths)
        2 => (">=", left.tenths >= right.tenths)
        else => (">", left.tenths > right.tenths)
      }

      // A false comparison of plain numbers is refused, so both sides get a setting.
      line.add(" + s0 {symbol} {right.text}")
      verdicts.push(is_true)
      if left.tenths == right.tenths { ties += 1 }
      left = right
    }

    var listed = Values()
    for at, value in settings { listed["s{at}"] = Number(value) }
    limits = parse("watch s0\nwatch s1\nwatch s2\n{line} + s0").limits
    expect limits.map(limit => limit.holds(listed)) == verdicts
  }

  expect ties > 200
}
