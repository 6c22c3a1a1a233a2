// A drive that rounds and resets as declared, on which a search can try writes and take them back.
// Settings and limits are known by their positions, and a write by that of its setting.
import ./limits { Limit }
import ./plans { Move }
import ./values { Value, Values }

// A value that a write puts in a setting, which is its own or one that it resets.
pub data Put { write: Size, setting: Size, value: Value }

// How much a setting counts toward a limit's margin.
pub data Weight { setting: Size, limit: Size, factor: i128 }

// A limit that has to hold once these settings have these values.
pub data Check { limit: Size, changes: List<(Weight, Value)> }

pub data Write {
  final_values: [Value; 3],  // as it's typed, as it's rounded and as it's expected to land
  puts: List<Put>,           // its own, and then its resets
  checks: List<Check>,
}

pub fn Write.resets(self) -> [Put] { @puts[1..] }

pub data Setting {
  value: Value,
  weights: List<Weight> = [],
  puts: List<Put> = [],  // each way in which it can change
  times_written: Int = 0,
}

pub type Board {
  pub readonly writes: List<Write>,
  pub readonly settings: List<Setting>,
  pub readonly weights: List<List<Weight>>,  // for each limit
  pub readonly margins: List<i128>,          // for each limit
  pub readonly made: List<Size> = [],
  overwritten: List<Value> = [],  // for each put of the writes in `made`
}

// `moves` has one for each setting that has an approved value, whether or not it matches.
pub fn Board.new(moves: [Move], limits: [Limit], values: Values) -> Board {
  proved require every limit in limits { limit.is_covered_by(values) }

  names = Set.of(moves.map(move => copy move.target.name) + values.keys())
  var settings = names.map(name => Setting { value: values[name] })
  var weights = List<List<Weight>>()
  for at, limit in limits {
    var factors = Map<Size, i128>()
    for term in limit.terms {
      factors.get_or_insert(position(names, term.name), 0) += term.factor.units
    }

    weights.push(factors.map((setting, factor) => Weight { setting, limit: at, factor }))
    for weight in weights[at] { settings[weight.setting].weights.push(weight) }
  }

  writes = moves.map(move => describe_write(move, names, settings))
  for write in writes {
    for put in write.puts { settings[put.setting].puts.push(put) }
  }

  Board { writes, settings, weights, margins: limits.map(limit => limit.margin(values)) }
}

fn position(names: Set<Text>, name: Str) -> Size {
  names.position(name) else panic("a setting is read before it's planned")
}

fn describe_write(move: Move, names: Set<Text>, settings: [Setting]) -> Write {
  write = position(names, move.target.name)
  final_values = [move.target.approved, move.target.rounded, move.lands_on]
  resets = move.target.resets.map(reset => {
    Put { write, setting: position(names, reset.setting), value: reset.value }
  })

  var after_resets = Map<Size, List<(Weight, Value)>>()
  for reset in resets {
    for weight in settings[reset.setting].weights {
      after_resets.get_or_insert(weight.limit, []).push((weight, reset.value))
    }
  }

  var checks = List<Check>()
  for weight in settings[write].weights {
    worst = final_values.min_by(value => weight.factor * value.units) else panic("it has three")
    checks.push(Check { limit: weight.limit, changes: [(weight, worst)] })
    if edit after_resets.get(weight.limit) is some(changes) { changes.push((weight, worst)) }
  }

  checks.append(after_resets.map((limit, changes) => Check { limit, changes }))
  own: List<Put> = [Put { write, setting: write, value: move.lands_on }]
  Write { final_values, puts: own + resets, checks }
}

// Whether a setting that held this value would need no write. A watched one never does.
pub fn Board.accepts(self, setting: Size, value: Value) -> Bool {
  write = @writes.get(setting) else return true
  write.final_values.has(value)
}

pub fn Board.is_done(self, setting: Size) -> Bool { @accepts(setting, @settings[setting].value) }

// How much a limit's margin would grow if one of its settings took this value.
pub fn Board.shift(self, weight: Weight, value: Value) -> i128 {
  weight.factor * (value.units - @settings[weight.setting].value.units)
}

pub fn Board.passes(self, check: Check) -> Bool {
  @margins[check.limit] + check.changes.sum(((weight, value)) => @shift(weight, value)) >= 0
}

pub fn Board.is_allowed(self, write: Size) -> Bool {
  not @is_done(write) and @writes[write].checks.all(check => @passes(check))
}

pub fn Board.resets_a_written(self, write: Size) -> Bool {
  @writes[write].resets().any(reset => @settings[reset.setting].times_written > 0)
}

pub fn Board.make(edit self, write: Size) {
  @made.push(write)
  @settings[write].times_written += 1
  for put in copy @writes[write].puts {
    @overwritten.push(@settings[put.setting].value)
    @store(put.setting, put.value)
  }
}

// Takes back all but the first `keep` writes.
pub fn Board.take_back(edit self, keep: Size) {
  for write in reverse @made.split_off(keep) {
    @settings[write].times_written -= 1
    for put in @writes[write].puts.reversed() {
      @store(put.setting, @overwritten.pop() else panic("each put has saved a value"))
    }
  }
}

fn Board.store(edit self, setting: Size, value: Value) {
  for weight in @settings[setting].weights { @margins[weight.limit] += @shift(weight, value) }
  @settings[setting].value = value
}
