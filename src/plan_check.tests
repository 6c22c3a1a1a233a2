import ./sheet_file

// Judges writes of the settings at these positions, on a drive that holds 400 and 600.
fn passes(writes: [Int]) -> Bool {
  sheet = sheet_file.parse("""
    set motor = 250
    set most = 350
    limit most <= 1.5 * motor
    writing motor resets most to 150
    """)

  goals = sheet.targets.map(target => Move { target, lands_on: target.rounded })
  start: Values = Map.of_pairs([("motor", 400), ("most", 600)])
  is_sound(writes.map(at => copy goals[at]), goals, sheet.limits, start)
}

test "a plan is refused if it breaks a limit, writes what matches or leaves a setting wrong" {
  expect passes([1, 0, 1])
  expect not passes([0, 1]) and not passes([1, 1, 0, 1]) and not passes([1, 0])
}
