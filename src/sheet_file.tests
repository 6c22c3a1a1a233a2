fn complaint(text: Str) -> Text {
  _ = parse(text) catch e { return "{e.number}: {e.message}" }
  "none"
}

test "a file declares values, rounding, stops and watched settings" {
  sheet = parse("""
    # Ball mill 2

    set max_speed = 1654, rounds to 10  # rpm
    set P1.current=-412.4,needs stop, rounds down to 0.5
    watch rated_speed
    """)

  expect sheet.names() == ["max_speed", "P1.current", "rated_speed"]
  expect sheet.targets.map(target => (target.approved, target.rounded, target.needs_stop))
    == [(1654, 1650, false), (-412.4, -412, true)]
}

test "a file from a Windows editor" {
  expect parse("\u{feff}set a = 1\r\nwatch b\r\n").names() == ["a", "b"]
}

test "a mistake is refused, with its line" {
  expect complaint("\nsett a = 1") == "2: expected set or watch"
  expect complaint("set 1a = 1") == "1: expected a setting's name"
  expect complaint("set a 1") == "1: expected = after a"
  expect complaint("set a = 1\nwatch a") == "2: a is declared twice"
  expect complaint("set a = 1 needs stop") == "1: didn't expect needs stop"
  expect complaint("set a = 1, rounds 5") == "1: expected `to` and a step"
  expect complaint("set a = 1, rounds to 0") == "1: a step has to be above 0"
  expect complaint("set a = 1000000000000, rounds up to 7")
    == "1: 1000000000000 rounds out of range"
  expect complaint("set a = 15, rounds to 10")
    == "1: 15 is halfway between steps, so say if it rounds up or down"
  expect complaint("set a = {each("", "-", "on", "0.1234567", "1000000000001")}")
    == "1: expected a number within a trillion, of at most 6 decimals"
  expect complaint("set a = 1,{each("500", "needs stopp", "rounds to 1, rounds to 2")}")
    == "1: expected one `rounds to STEP`, or `needs stop`"
}
