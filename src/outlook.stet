// What may still happen to some of a board's settings, in any order of writes. It errs on the side
// of what's possible, so a search can rely on it to rule things out.
part leads

import graph
import ./board { Board, Check, Put, Weight }
import ./values { Value }

// The least and the most that a setting may come to hold.
data Span { low: Value, high: Value }

fn Span.including(self, value: Value) -> Span {
  Span { low: min(@low, value), high: max(@high, value) }
}

fn Span.best_for(self, weight: Weight) -> Value {
  if weight.factor > 0 { @high } else { @low }
}

fn Span.worst_for(self, weight: Weight) -> Value {
  if weight.factor > 0 { @low } else { @high }
}

pub type Outlook {
  may_rewrite: Bool,                // whether a write may reset a setting that has been written
  possible: Set<Size>,              // the writes that a plan may have
  certain: Set<Size>,               // those that it has to have
  spans: Map<Size, Span>,           // for each setting that may change
  pub readonly at_risk: Set<Size>,  // the limits that may be broken at some point
}

// Settings that share no write, and no limit at risk, with any others.
pub data Group { settings: List<Size> = [], writes: List<Size> = [], limits: List<Size> = [] }

pub fn Outlook.new(board: Board, settings: [Size], may_rewrite: Bool) -> Outlook {
  wrong = settings.filter(setting => not board.is_done(setting))
  possible = writes_from(board, wrong, write => may_rewrite or not board.resets_a_written(write))
  var spans = Map<Size, Span>(), mendable = Set<Size>()
  for write in possible {
    for put in board.writes[write].puts {
      now = board.settings[put.setting].value
      edit span = spans.get_or_insert(put.setting, Span { low: now, high: now })
      span = span.including(put.value)
      if put.setting != write and board.accepts(put.setting, put.value) {
        mendable.add(put.setting)
      }
    }
  }

  var least_margins = Map<Size, i128>()
  for setting, span in spans {
    // A write is also judged by values that its setting may never hold.
    var judged = span
    if possible.has(setting) {
      for value in board.writes[setting].final_values { judged = judged.including(value) }
    }

    for weight in board.settings[setting].weights {
      least_margins.get_or_insert(weight.limit, board.margins[weight.limit]) += board.shift(
        weight,
        judged.worst_for(weight),
      )
    }
  }

  at_risk =
    Set.of(least_margins.filter_map((limit, margin) => if margin < 0 { limit } else { none }))
  certain = writes_from(board, wrong, write => not mendable.has(write))
  Outlook { may_rewrite, possible, certain, spans, at_risk }
}

// The writes of the settings that are wrong, and of those that their resets make wrong in turn,
// going only through those that count.
fn writes_from(board: Board, wrong: [Size], counts: fn(Size) -> Bool) -> Set<Size> {
  graph.reachable(wrong.filter(counts), write => {
    board.writes[write].resets()
      .filter(reset => not board.accepts(reset.setting, reset.value) and counts(reset.setting))
      .map(reset => reset.setting)
  })
}

// Whether a write that's certain to be needed can never be made.
pub fn Outlook.is_hopeless(self, board: Board) -> Bool {
  best_margins = Map.of(@at_risk.keys(), limit => {
    (limit, board.margins[limit] + board.weights[limit].sum(weight => @best_shift(board, weight)))
  })

  @certain.any(
    write => not @possible.has(write) or board.writes[write].checks.any(check => {
      best_margins.get(check.limit) is some(best)
        and best < check.changes.sum(((weight, value)) => {
          @best_shift(board, weight) - board.shift(weight, value)
        })
    })
  )
}

// The most that one setting may add to a limit's margin.
fn Outlook.best_shift(self, board: Board, weight: Weight) -> i128 {
  span = @spans.get(weight.setting) else return 0
  board.shift(weight, span.best_for(weight))
}

// The writes that are needed whatever else is done, and that can't get in the way of another.
pub fn Outlook.harmless_writes(self, board: Board) -> List<Size> {
  @possible.keys().sorted().filter(write => {
    board.writes[write].resets().is_empty()
      and not @may_be_reset(board, write)
      and @strained_by(board, board.writes[write].puts[0]).is_empty()
  })
}

fn Outlook.may_be_reset(self, board: Board, setting: Size) -> Bool {
  @changes_to(board, setting).any(put => put.write != setting)
}

fn Outlook.changes_to(self, board: Board, setting: Size) -> List<Put> {
  board.settings[setting].puts.filter(put => @possible.has(put.write))
}

// The limits at risk for which another of the setting's possible values would be better.
fn Outlook.strained_by(self, board: Board, put: Put) -> List<Size> {
  board.settings[put.setting].weights
    .filter(weight => {
      @at_risk.has(weight.limit) and board.shift(weight, put.value) < @best_shift(board, weight)
    })
    .map(weight => weight.limit)
}

// Splits the settings that may change into groups that can each be planned alone.
pub fn Outlook.groups(self, board: Board) -> List<Group> {
  var linked = graph.UnionFind.new(), first_settings = Map<Size, Size>()
  for write in @possible {
    for reset in board.writes[write].resets() { _ = linked.union(write, reset.setting) }
  }

  settings = @spans.keys().sorted()
  for setting in settings {
    for weight in board.settings[setting].weights {
      if @at_risk.has(weight.limit) {
        _ = linked.union(setting, first_settings.get_or_insert(weight.limit, setting))
      }
    }
  }

  var groups = Map<Size, Group>()
  for setting in settings {
    edit group = groups.get_or_insert(linked.find(setting), Group {})
    group.settings.push(setting)
    if @possible.has(setting) { group.writes.push(setting) }
  }

  for limit in @at_risk.keys().sorted() {
    groups[linked.find(first_settings[limit])].limits.push(limit)
  }

  groups.values()
}
