import ./sheet_file

// Judges the file's first setting, on a drive that holds these two values.
fn judge(file: Str, low: Value, high: Value, motor: Motor = :stopped) -> Objection? {
  sheet = sheet_file.parse(file)
  objection(sheet.targets[0], sheet.limits, Map.of_pairs([("low", low), ("high", high)]), motor)
}

test "a minimum can be raised to the maximum, but not past it" {
  file = "set low = 1000\nwatch high\nlimit low <= high"
  expect judge(file, 0, 1000) is none
  expect judge(file, 0, 999.999999) == :breaks("low <= high")
}

test "the value has to fit both as it's typed and as it's rounded" {
  expect judge("set low = 996, rounds to 10\nwatch high\nlimit low <= high", 0, 998)
    is some(:breaks(_))
  expect judge("set low = 994, rounds to 10\nwatch high\nlimit low <= high", 0, 992)
    is some(:breaks(_))
}

test "a limit that's broken already has to be mended by any change that it names" {
  expect judge("set low = 500\nwatch high\nlimit low <= high", 900, 100) is some(:breaks(_))
  expect judge("set low = 50\nwatch high\nlimit low <= high", 900, 100) is none
  expect judge("set low = 50\nwatch high\nlimit high >= 200", 900, 100) is none
}

test "a running motor holds back only what needs it stopped" {
  expect judge("set low = 5, needs stop", 0, 0, :running) == :motor_running
  expect judge("set low = 5, needs stop", 0, 0, :stopped) is none
  expect judge("set low = 5", 0, 0, :running) is none
}

test "a value matches as approved or as rounded, and not because it's near" {
  file = "set low = 1234, rounds to 10"
  expect judge(file, each(1234, 1230), 0) == :already_matches
  expect judge(file, each(1232, 1240), 0) is none
}

const resets_high: Str = "watch high\nwriting low resets high to"

test "a limit on a reset setting has to hold after the reset, even if that changes nothing" {
  expect judge("set low = 1\nlimit high >= 5\n{resets_high} 4", 0, each(4, 9))
    == :breaks("high >= 5")
  expect judge("set low = 1\nlimit high >= 5\n{resets_high} 5", 0, each(4, 9)) is none
}

test "a limit on both settings has to hold before the reset and after it, for both values" {
  file = "set low = {each(996, 1000)}, rounds to 10\nlimit low <= high\n{resets_high}"
  expect judge("{file} 1000", 0, 1000) is none
  expect judge("{file} 998", 0, 1000) is some(:breaks(_))
  expect judge("{file} 1000", 0, 998) is some(:breaks(_))
  expect judge("set low = 994, rounds to 10\nlimit low <= high\n{resets_high} 992", 0, 1000)
    is some(:breaks(_))
}

test "a running motor holds back a write that resets what needs it stopped" {
  file = "set low = 5\nset high = 9, needs stop\nwriting low resets high to {each(0, 9)}"
  expect judge(file, 0, 9, :running) == :motor_running
  expect judge(file, 0, 9, :stopped) is none
}
