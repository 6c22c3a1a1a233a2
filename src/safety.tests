import ./sheet_file

// Judges the file's first setting, on a drive that holds these two values.
fn judge(file: Str, low: Value, high: Value, motor: Motor = :stopped) -> Objection? {
  sheet = sheet_file.parse(file)
  objection(sheet.targets[0], sheet.limits, Map.of_pairs([("low", low), ("high", high)]), motor)
}

test "a minimum can be raised to the maximum, but not past it" {
  file = "set low = 1000\nwatch high\nlimit low <= high"
  expect judge(file, 0, 1000) is none
  expect judge(file, 0, 999.999999) == :breaks("low <= high")
}

test "the value has to fit both as it's typed and as it's rounded" {
  expect judge("set low = 996, rounds to 10\nwatch high\nlimit low <= high", 0, 998)
    is some(:breaks(_))
  expect judge("set low = 994, rounds to 10\nwatch high\nlimit low <= high", 0, 992)
    is some(:breaks(_))
}

test "a limit that's broken already has to be mended by any change that it names" {
  expect judge("set low = 500\nwatch high\nlimit low <= high", 900, 100) is some(:breaks(_))
  expect judge("set low = 50\nwatch high\nlimit low <= high", 900, 100) is none
  expect judge("set low = 50\nwatch high\nlimit high >= 200", 900, 100) is none
}

test "a running motor holds back only what needs it stopped" {
  expect judge("set low = 5, needs stop", 0, 0, :running) == :motor_running
  expect judge("set low = 5, needs stop", 0, 0, :stopped) is none
  expect judge("set low = 5", 0, 0, :running) is none
}

test "a value matches as approved or as rounded, and not because it's near" {
  file = "set low = 1234, rounds to 10"
  expect judge(file, each(1234, 1230), 0) == :already_matches
  expect judge(file, each(1232, 1240), 0) is none
}
