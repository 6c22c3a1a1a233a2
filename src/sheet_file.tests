fn complaint(text: Str) -> Text {
  _ = parse(text) catch e { return "{e.number}: {e.message}" }
  "none"
}

test "a file declares values, rounding, stops and watched settings" {
  sheet = parse("""
    # Ball mill 2

    set max_speed = 1654, rounds to 10  # rpm
    set P1.current=-412.4,needs stop, rounds down to 0.5
    watch rated_speed
    """)

  expect sheet.names() == ["max_speed", "P1.current", "rated_speed"]
  expect sheet.targets.map(target => (target.approved, target.rounded, target.needs_stop))
    == [(1654, 1650, false), (-412.4, -412, true)]
}

test "a file from a Windows editor" {
  expect parse("\u{feff}set a = 1\r\nwatch b\r\n").names() == ["a", "b"]
}

test "a mistake is refused, with its line" {
  expect complaint("\nsett a = 1") == "2: expected set, watch or limit"
  expect complaint("set 1a = 1") == "1: expected a setting's name"
  expect complaint("set a 1") == "1: expected = after a"
  expect complaint("set a = 1\nwatch a") == "2: a is declared twice"
  expect complaint("set a = 1 needs stop") == "1: didn't expect needs stop"
  expect complaint("set a = 1, rounds 5") == "1: expected `to` and a step"
  expect complaint("set a = 1, rounds to 0") == "1: a step has to be above 0"
  expect complaint("set a = 1000000000000, rounds up to 7")
    == "1: 1000000000000 rounds out of range"
  expect complaint("set a = 15, rounds to 10")
    == "1: 15 is halfway between steps, so say if it rounds up or down"
  expect complaint("set a = {each("", "-", "on", "0.1234567", "1000000000001")}")
    == "1: expected a number within a trillion, of at most 6 decimals"
  expect complaint("set a = 1,{each("500", "needs stopp", "rounds to 1, rounds to 2")}")
    == "1: expected one `rounds to STEP`, or `needs stop`"
}

// Whether a line's limits all hold when a is 10 and b is 20.
fn holds(line: Str) -> Bool {
  values: Values = Map.of_pairs([("a", 10), ("b", 20)])
  parse("limit {line}\nwatch a\nwatch b").limits.all(limit => limit.holds(values))
}

test "a limit means what it says, right up to its edge" {
  expect holds(each("a <= b", "b >= a", "a + 10 <= b", "a < b - 9.999999", "2 * a <= b", "-a < -9"))
  expect holds(each("0 <= a <= b <= 20", "0.5*b>=a", "a + a - b >= 0", "21 > b > a", "a - -1 > 10"))
  expect not holds(each("b <= a", "a >= b", "a + 10 < b", "b > 2 * a", "a + 10.000001 <= b"))
  expect not holds(each("0 <= a <= b <= 19", "11 <= a <= b", "2.000001 * a <= b", "-a > -10"))
}

test "each comparison in a chain keeps its own words" {
  expect parse("watch a\nlimit 0 <=  a + 1 < 9  # why").limits.map(limit => copy limit.text)
    == ["0 <= a + 1", "a + 1 < 9"]
}

test "the largest numbers are compared exactly" {
  sheet = "set a = 1000000000000\nset b = 999999999999.999999\n"
  expect complaint("{sheet}limit 1000000 * a > 1000000 * b") == "none"
  expect complaint("{sheet}limit 0.000001 * a <= 0.000001 * b").contains("the values break")
}

test "a mistake in a limit is refused" {
  expect complaint("watch a\nlimit a") == "2: expected <=, <, >= or >"
  expect complaint("watch a\nlimit 0 < a < 9\n\nlimit a < c") == "4: c has no `set` or `watch` line"
  expect complaint("watch a\nlimit 0 < a * 2") == "2: didn't expect * 2"
  expect complaint("watch a\nlimit 0 < 1000001 * a") == "2: a factor has to be within a million"
  expect complaint("watch a\nlimit a < 1000000000000 + 1")
    == "2: the numbers add up to more than a trillion"
}

test "a file can't break its own limits" {
  expect complaint("set a = 2\nset b = 1\nlimit a <= b") == "3: the values break a <= b"
  expect complaint("set a = 16, rounds to 10\nset b = 18\nlimit a <= b")
    == "3: once they're rounded, the values break a <= b"
}
