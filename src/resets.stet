// A reset is a side effect: each accepted write of one setting puts a value in another.
import graph
import ./values { Value }

// What a write does to another setting.
pub data Reset { setting: Text, value: Value }

// The value that these resets put in a setting, if they put one there.
pub fn value_for(resets: [Reset], name: Str) -> Value? {
  claim (result is none) == every reset in resets { reset.setting != name }
  claim if result is some(value) {
    any reset in resets { reset.setting == name and reset.value == value }
  }

  resets.first_where(reset => reset.setting == name)?.value
}

// A reset as a file declares it, with the setting whose writes cause it.
pub data Declared { cause: Text, reset: Reset }

// The position of the first reset that completes a loop with those before it.
pub fn find_loop(declared: [Declared]) -> Int? {
  if not has_loop(declared) { return none }
  List.filled_by(declared.size, at => at).partition_point(at => not has_loop(declared[..=at]))
}

fn has_loop(declared: [Declared]) -> Bool {
  edges = declared.map(each => (copy each.cause, copy each.reset.setting))
  graph.dependency_order(declared.map(each => copy each.cause), edges) is :cycle(_)
}
