import system { FakeStdout }
import ./values { Value }

with Stdout = FakeStdout.new()

// What a listing can have for a setting.
fn any_reading() -> Value? { each(none, 1, 2) }

fn listing(b: Value?, c: Value?) -> Values {
  var listed: Values = Map.of_pairs([("a", 5)])
  if b is some(value) { listed["b"] = value }
  if c is some(value) { listed["c"] = value }
  listed
}

test "each other setting is reported once if its reading changed, and otherwise not at all" {
  before = listing(any_reading(), any_reading())
  after = listing(any_reading(), any_reading())
  _ = change(Target.new("a", 5), before, after)
  printed = Stdout.out.utf8_lossy()
  for name in ["b", "c"] {
    expect printed.count("  {name} changed too")
      == if before.get(name) == after.get(name) { 0 } else { 1 }
  }
}
