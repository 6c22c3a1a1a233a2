import random
import ./sheet_file
import ./values { Number }

// Plans for a drive that holds these values, in the file's order, and 0 in the settings after them.
fn plan_for(file: Str, start: [Int] = [], max_tries: Size = usual_max_tries) -> Text {
  sheet = sheet_file.parse(file)
  var values = Values()
  for at, name in sheet.names() { values[name] = Number(start.get(at) else 0) }
  moves = sheet.targets.map(target => Move { target, lands_on: target.rounded })
  plan(moves, sheet.limits, values, max_tries).map(move => copy move.target.name).join(" ")
}

test "a setting is written after its reset, unless the reset mends it" {
  file = "set b = 2\nset a = 1\nwriting a resets b to"
  expect plan_for("{file} 0", [each(2, 5)]) == "a b"
  expect plan_for("{file} 2", [each(2, 5)]) == "a"
}

test "settings that nothing links keep the file's order" {
  file = "set b = 1\nset c = 1\nset d = 1\nset a = 1\nlimit a + b + c + d < 9"
  expect plan_for("{file}\nwriting b resets a to 0") == "b c d a"
}

const current_file: Str = """
  set motor = 250
  set most = 350
  limit most <= 1.5 * motor
  writing motor resets most to 150

  """

test "a setting is only written ahead of its reset if that makes room" {
  expect plan_for(current_file, [400, 600]) == "most motor most"
  expect plan_for(current_file, [400, 375]) == "motor most"
}

test "a search that gives up doesn't say that there's no order" {
  expect plan_for(current_file, [400, 600], max_tries: 1) fails NoOrder { is_certain: false, .. }
}

test "a write that's held up is named, and not those that it would reset" {
  file = """
    set a = 1
    set b = 1
    watch w
    limit a <= w
    limit b <= 5
    writing a resets b to 0
    """

  expect plan_for(file) fails NoOrder { settings: ["a"], limits: ["a <= w"], is_certain: true }
}

test "a setting that couldn't be restored is named" {
  file = "set a = 1\nset b = 5, rounds down to 4\nwatch w\nlimit b <= w\nwriting a resets b to 0"
  expect plan_for(file, [0, 4, 4]) fails NoOrder {
    settings: ["b"],
    limits: ["b <= w"],
    is_certain: true,
  }
}

test "settings that no reset touches are refused as if none were declared" {
  file = """
    set a = 3
    set b = 3
    set mode = 1
    watch w
    watch gain
    limit a + b <= w + 4
    writing mode resets gain to 1
    """

  expect plan_for(file) fails NoOrder {
    settings: ["a", "b"],
    limits: ["a + b <= w + 4"],
    is_certain: true,
  }
}

fn for_each_number(count: Size, lines: fn(Int) -> Text) -> Text {
  List.filled_by(count, n => lines(n + 1)).join("")
}

test "separate choices don't multiply" {
  file = for_each_number(200, n => current_file.replace("motor", "m{n}").replace("most", "c{n}"))
  start = List.filled_by(400, at => [400, 600][at % 2])
  expect plan_for(file, start, max_tries: 1000).words().count() == 600
}

test "a write that can never be made is found at the end of a long chain of resets" {
  chain = for_each_number(100, n => "set s{n} = 1\nwriting s{n} resets s{n + 1} to 0\n")
  expect plan_for("{chain}set s101 = 1\nwatch w\nlimit s101 <= w", max_tries: 200) fails NoOrder {
    settings: ["s101"],
    limits: ["s101 <= w"],
    is_certain: true,
  }
}

// Settings that the motor resets, each of which is at most the next.
fn wiped_chain(size: Size) -> Text {
  for_each_number(size, n => "set p{n} = 5\nwriting motor resets p{n} to 1\n")
    + for_each_number(size - 1, n => "limit p{n} <= p{n + 1}\n")
}

test "settings that could be written early, to no purpose, aren't tried" {
  writes = plan_for(current_file + wiped_chain(1000), [400, 600], max_tries: 10).words().list()
  expect writes[..2] == ["most", "motor"]
  expect writes.size == 1003 and Set.of(writes).size == 1002
}

test "nor are they when there's no safe order" {
  pairs = for_each_number(100, n => """
    set low{n} = 5
    set high{n} = 5
    limit low{n} <= high{n}
    writing mode resets low{n} to 1
    writing mode resets high{n} to 1

    """)

  file = """
    set mode = 1
    set a = 50
    set b = 50
    limit a - 10 <= b <= a + 10
    writing mode resets a to 0
    writing mode resets b to 0
    """

  expect plan_for("{file}\n{pairs}", max_tries: 200) fails NoOrder {
    settings: ["a", "b"],
    limits: ["a - 10 <= b", "b <= a + 10"],
    is_certain: true,
  }
}

// Each setting can only be written once those before it are right, and it resets them all.
fn counter(size: Size) -> Text {
  for_each_number(size, n => {
    "set s{n} = 1\nwatch w{n}\nwriting s{n} resets w{n} to 1\n" + for_each_number(n - 1, low => """
      limit s{n} <= s{low} + w{n}
      writing s{n} resets s{low} to 0
      writing s{n} resets w{low} to 0

      """)
  })
}

test "a plan that doubles with each setting is found, or given up on before the stack runs out" {
  set_time_limit(120s)
  expect plan_for(counter(8)).words().count() == 255
  expect plan_for(counter(17)) fails NoOrder { is_certain: false, .. }
}

// A small problem in whole numbers, for a model that's written from README.md and NOTES.md, and
// shares no code with the planner. The settings after the last dial are watched. A rule is
// `constant + Σ factor × value >= 0`.
data Dial { typed: Int, rounded: Int, lands_on: Int, resets: Map<Int, Int> = Map() }
data Rule { factors: List<Int>, constant: Int }
data Puzzle { dials: List<Dial>, rules: List<Rule>, start: List<Int> }

fn Rule.is_kept(self, state: [Int]) -> Bool {
  var total = @constant
  for at, factor in @factors { total += factor * state[at] }
  total >= 0
}

fn Puzzle.is_right(self, at: Int, state: [Int]) -> Bool {
  [@dials[at].typed, @dials[at].rounded, @dials[at].lands_on].has(state[at])
}

fn Puzzle.is_solved(self, state: [Int]) -> Bool {
  List.filled_by(@dials.size, at => at).all(at => @is_right(at, state))
}

// The state after a write, or none if it isn't safe.
fn Puzzle.turn(self, at: Int, state: [Int]) -> List<Int>? {
  if @is_right(at, state) { return none }
  dial = @dials[at]
  var next = copy state
  for value in [dial.typed, dial.rounded, dial.lands_on] {
    next = copy state
    next[at] = value
    if @rules.any(rule => rule.factors[at] != 0 and not rule.is_kept(next)) { return none }
    for other, reset_to in dial.resets { next[other] = reset_to }
    for other, _ in dial.resets {
      if @rules.any(rule => rule.factors[other] != 0 and not rule.is_kept(next)) { return none }
    }
  }

  next
}

fn Puzzle.is_safe(self, turns: [Int]) -> Bool {
  var state = copy @start
  for at in turns { state = @turn(at, state) else return false }
  @is_solved(state)
}

// Visits every state that safe writes can reach.
fn Puzzle.has_plan(self, may_rewrite: Bool) -> Bool {
  var seen = Set<(List<Int>, List<Int>)>(), visited = 0
  seen.put((@start, []))
  while visited < seen.size {
    (state, written) = copy seen.key_at(visited)
    visited += 1
    if @is_solved(state) { return true }
    for at, dial in @dials {
      if written.any(other => dial.resets.has(other)) { continue }
      next = @turn(at, state) else continue
      seen.put((next, if may_rewrite { [] } else { (written + [at]).sorted() }))
    }
  }

  false
}

fn Puzzle.resets_a_written(self, turns: [Int]) -> Bool {
  for turn, at in turns {
    if turns[..turn].any(earlier => @dials[at].resets.has(earlier)) { return true }
  }

  false
}

fn random_puzzle(edit rng: random.Rng) -> Puzzle {
  var dials = List.filled_by(2 + rng.below(6), _ => {
    typed = rng.below(6)
    rounded = if rng.below(6) == 0 { typed + rng.below(3) - 1 } else { typed }
    Dial { typed, rounded, lands_on: if rng.below(12) == 0 { rng.below(6) } else { rounded } }
  })

  start = List.filled_by(dials.size + rng.below(3), _ => rng.below(6))
  var end = copy start, ranks = List.filled_by(start.size, at => at)
  rng.shuffle(edit ranks)
  rarity = 2 + rng.below(5)
  dial_count = dials.size
  for at, edit dial in dials {
    end[at] = dial.lands_on
    for other in 0..start.size {
      is_later = other >= dial_count or ranks[other] > ranks[at]
      if is_later and rng.below(rarity) == 0 { dial.resets[other] = rng.below(6) }
    }
  }

  // Most rules only just hold at the start or the end, so that the order matters.
  sparseness = 2 + rng.below(3)
  rules = List.filled_by(1 + rng.below(4), _ => {
    factors = start.map(_ => if rng.below(sparseness) == 0 { rng.below(5) - 2 } else { 0 })
    var at_start = 0, at_end = 0
    for at, factor in factors {
      at_start += factor * start[at]
      at_end += factor * end[at]
    }

    Rule { factors, constant: rng.below(4) - min(at_start, at_end) }
  })

  Puzzle { dials, rules, start }
}

// The planner is given each value plus this, since a small one can't round to its neighbor.
const offset = 100

fn Puzzle.file(self) -> Text {
  var file = ""
  for at, dial in @dials {
    direction = if dial.rounded < dial.typed { "down" } else { "up" }
    file.add("set s{at} = {dial.typed + offset}, rounds {direction} to {dial.rounded + offset}\n")
    for other, value in dial.resets {
      file.add("writing s{at} resets s{other} to {value + offset}\n")
    }
  }

  for at in @dials.size..@start.size { file.add("watch s{at}\n") }

  // A limit that has a watched setting needn't hold for the file's own values.
  file.add("watch zero\n")
  for rule in @rules {
    file.add("limit 0 <= zero + {rule.constant - offset * rule.factors.sum()}")
    for at, factor in rule.factors {
      if factor != 0 { file.add(" + {factor} * s{at}") }
    }

    file.add("\n")
  }

  file
}

fn Puzzle.solve(self) -> List<Int> {
  sheet = sheet_file.parse(@file()) catch e { panic("{e.message}") }
  var values: Values = Map.of_pairs([("zero", 0)]), moves = List<Move>()
  for at, value in @start { values["s{at}"] = Number(value + offset) }
  for at, target in sheet.targets {
    moves.push(Move { target, lands_on: Number(@dials[at].lands_on + offset) })
  }

  plan(moves, sheet.limits, values).map(move => {
    move.target.name[1..].to_int() else panic("a name is s and a position")
  })
}

test "a plan is found just if there is one, and only rewrites if it must, with no write to spare" {
  var rng = random.new(1), once = 0, rewritten = 0, refused = 0
  for _ in 0..12_000 {
    puzzle = random_puzzle(edit rng)
    turns = puzzle.solve() catch e {
      expect e.is_certain and not puzzle.has_plan(may_rewrite: true)
      expect not e.settings.is_empty() and not e.limits.is_empty()
      refused += 1
      continue
    }

    expect puzzle.is_safe(turns)
    for at in 0..turns.size { expect not puzzle.is_safe(turns[..at] + turns[at + 1..]) }
    if puzzle.resets_a_written(turns) {
      expect not puzzle.has_plan(may_rewrite: false)
      rewritten += 1
    } else {
      once += 1
    }
  }

  expect once > 1000 and rewritten > 200 and refused > 1000
}
