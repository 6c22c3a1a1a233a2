import ./sheet_file

const file: Str = """
  watch a
  set b = 1, needs stop
  set c = 2, rounds to 10
  watch d
  set e = 3
  set f = 4
  limit a <= b <= c + 1
  writing e resets b to 0
  writing f resets e to 0
  """

test "a narrowed sheet watches the settings that aren't named, all in the file's order" {
  whole = sheet_file.parse(file)
  narrowed = whole.narrowed_to(["f", "c", "f"])
  expect narrowed.targets == [whole.targets[1], whole.targets[3]]
  expect narrowed.watched == ["a", "b", "d", "e"]
  expect narrowed.limits == whole.limits
}

test "a write still waits for a stop if it resets a setting that needs one and is left out" {
  expect sheet_file.parse(file).narrowed_to(["e"]).targets[0].waits_for_stop
}

test "that need isn't passed on to a write that resets it" {
  narrowed = sheet_file.parse(file).narrowed_to(["e", "f"])
  expect narrowed.targets.map(target => target.waits_for_stop) == [true, false]
}
