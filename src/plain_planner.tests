import random
import ./limits { Term }
import ./sheet_file
import ./values { Direction, Number, Rounding }

// Orders all of a file's settings, from a drive that holds the values in `start`, and 0 elsewhere.
fn plan(file: Str, start: [(Str, Value)] = [], max_tries: Size = usual_max_tries) -> Text {
  sheet = sheet_file.parse(file)
  var values: Values = Map.of(sheet.names(), name => (copy name, 0))
  for (name, value) in start { values[name] = value }
  moves = sheet.targets.map(target => Move { target, lands_on: target.rounded })
  order(moves, sheet.limits, values, max_tries).map(move => copy move.target.name).join(" ")
}

test "a range is raised from the top, and lowered from the bottom" {
  file = "set low = 10\nset mid = 20\nset high = 30\nlimit low <= mid <= high"
  expect plan(file) == "high mid low"
  expect plan(file, [("low", 40), ("mid", 50), ("high", 60)]) == "low mid high"
}

test "settings that no limit links keep the file's order" {
  expect plan("set b = 1\nset c = 1\nset a = 1") == "b c a"
}

test "settings that can only move together have no order" {
  file = "set a = 50\nset b = 50\nset c = 1\nlimit a - 10 <= b <= a + 10\nlimit c < 9"
  expect plan(file) fails NoOrder {
    settings: ["a", "b"],
    limits: ["a - 10 <= b", "b <= a + 10"],
    is_certain: true,
  }
}

// Either a or b may go first, but starting with a leaves no way to go on.
fn trap(n: Int) -> Text {
  """
    set a{n} = 2
    set b{n} = 1
    set c{n} = 3
    limit a{n} + b{n} <= c{n} + 2
    limit c{n} <= 3 * b{n}

    """
}

test "a first move that's allowed but leads nowhere is taken back" {
  expect plan(trap(0)) == "b0 c0 a0"
}

test "separate choices don't multiply" {
  file = List.filled_by(100, n => trap(n)).join("")
  expect plan(file, max_tries: 300).words().count() == 300
}

test "a search that gives up doesn't say that there's no order" {
  expect plan(trap(0), max_tries: 1) fails NoOrder { is_certain: false, .. }
}

// A small problem in whole numbers, for the model below. A rule is
// `constant + Σ factor × value >= 0`.
data Dial { from: Int, typed: Int, rounded: Int, lands_on: Int }
data Rule { factors: List<Int>, constant: Int }

fn Rule.is_kept(self, state: [Int]) -> Bool {
  var total = @constant
  for at, factor in @factors { total += factor * state[at] }
  total >= 0
}

fn may_turn(dial: Dial, at: Int, state: [Int], rules: [Rule]) -> Bool {
  for value in [dial.typed, dial.rounded, dial.lands_on] {
    var next = copy state
    next[at] = value
    if rules.any(rule => rule.factors[at] != 0 and not rule.is_kept(next)) { return false }
  }

  true
}

// Tries every order.
fn has_order(dials: [Dial], left: [Int], state: [Int], rules: [Rule]) -> Bool {
  for at in left {
    var next = copy state
    next[at] = dials[at].lands_on
    rest = left.filter(other => other != at)
    if may_turn(dials[at], at, state, rules) and has_order(dials, rest, next, rules) { return true }
  }

  left.is_empty()
}

fn random_dial(edit rng: random.Rng) -> Dial {
  typed = rng.below(9)
  rounded = if rng.below(4) == 0 { typed + rng.below(3) - 1 } else { typed }
  lands_on = if rng.below(8) == 0 { rng.below(9) } else { rounded }
  Dial { from: rng.below(9), typed, rounded, lands_on }
}

// Most rules only just hold at the start or the end, so that the order matters.
fn random_rule(edit rng: random.Rng, dials: [Dial]) -> Rule {
  factors = dials.map(_ => if rng.below(2) == 0 { 0 } else { rng.below(5) - 2 })
  var at_start = 0, at_end = 0
  for at, dial in dials {
    at_start += factors[at] * dial.from
    at_end += factors[at] * dial.lands_on
  }

  Rule { factors, constant: rng.below(8) - 1 - min(at_start, at_end) }
}

// The planner is given each value plus this, since a small one can't round to its neighbor.
const offset = 100

fn as_value(number: Int) -> Value { Number(number + offset) }

fn as_target(dial: Dial, name: Str) -> Target {
  direction: Direction = if dial.rounded < dial.typed { :down } else { :up }
  Target.new(name, as_value(dial.typed), Rounding { step: as_value(dial.rounded), direction })
}

fn as_limit(rule: Rule) -> Limit {
  var terms = List<Term>()
  for at, factor in rule.factors {
    if factor != 0 { terms.push(Term { factor: Number(factor), name: "{at}" }) }
  }

  constant = Number(rule.constant - offset * rule.factors.sum())
  Limit { text: "", terms, constant, is_strict: false }
}

test "an order is found exactly when trying them all finds one, and it's safe" {
  var rng = random.new(1), solved = 0, refused = 0
  for _ in 0..3000 {
    dials = List.filled_by(2 + rng.below(5), _ => random_dial(edit rng))
    rules = List.filled_by(1 + rng.below(5), _ => random_rule(edit rng, dials))
    var state = dials.map(dial => dial.from), values = Values(), moves = List<Move>()
    for at, dial in dials {
      values["{at}"] = as_value(dial.from)
      target = as_target(dial, "{at}")
      expect target.rounded == as_value(dial.rounded)
      moves.push(Move { target, lands_on: as_value(dial.lands_on) })
    }

    all = List.filled_by(dials.size, at => Int(at))
    steps = order(moves, rules.map(as_limit), values) catch e {
      expect e.is_certain and not has_order(dials, all, state, rules)
      refused += 1
      continue
    }

    positions = steps.map(step => step.target.name.to_int() else panic("names are positions"))
    expect positions.sorted() == all
    for at in positions {
      expect may_turn(dials[at], at, state, rules)
      state[at] = dials[at].lands_on
    }

    solved += 1
  }

  expect solved > 500 and refused > 100
}
