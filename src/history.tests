import ./sheet_file

test "the limit on a setting's writes leaves out those that a declared reset has undone" {
  var history = History.new()
  targets = sheet_file.parse("set a = 1\nset b = 1\nwriting a resets b to 0").targets
  right: Values = Map.of_pairs([("a", 1), ("b", 1)])
  reset: Values = Map.of_pairs([("a", 1), ("b", 0)])
  for _ in 0..5 {
    history.record(targets[1], targets, reset, right)
    history.record(targets[0], targets, right, reset)
  }

  expect history.is_futile("a") and not history.is_futile("b")
}
