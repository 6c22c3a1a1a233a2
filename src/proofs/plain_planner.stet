// Why the search, which only knows of margins and effects, finds orders that keep the limits.
part of plain_planner

// What one move's effects add to a limit's margin.
spec fn landed_on(own: [Effect], limit: Int) -> Int {
  own.sum(effect => if effect.limit == limit { effect.landed } else { 0 })
}

// The same, for several moves.
spec fn gain(effects: [List<Effect>], made: [Size], limit: Int) -> Int {
  made.sum(move => if effects.get(move) is some(own) { landed_on(own, limit) } else { 0 })
}

spec fn flattened(groups: [List<Size>]) -> [Size] { groups.flat_map(group => group) }

spec fn are_all_among(moves_of: Map<Size, List<Size>>, moves: [Size]) -> Bool {
  every _, tied in moves_of {
    every move in tied { moves.has(move) }
  }
}

spec fn has_no_repeats(moves: [Size]) -> Bool {
  every move: Size { moves.count_of(move) <= 1 }
}

// How much a limit's margin grows when a move's setting goes from where it started to `to`.
spec fn growth_to(limit: Limit, move: Move, start: Values, to: Value) -> Int {
  if start.get(move.target.name) is some(from) {
    growth(limit, move.target.name, from, to)
  } else {
    0
  }
}

// Whether `limits_of` lists, once each, the limits that name each setting. It only covers the first
// `done` limits, and these terms of the next.
spec fn is_index(
  limits_of: Map<Text, List<Size>>,
  limits: [Limit],
  done: Int,
  terms: [Term],
) -> Bool {
  (every _, naming in limits_of { has_no_repeats(naming) }) and every name: Text {
    every at: Size {
      (limits_of.get(name) is some(naming) and naming.has(at))
        == ((at < done and at < limits.size and limits[at].names(name))
          or (at == done and any term in terms { term.name == name }))
    }
  }
}

// Whether these are the move's effects on all of the limits.
spec fn are_effects_of(own: [Effect], move: Move, limits: [Limit], start: Values) -> Bool {
  start.has(move.target.name)
    and (every at, limit in limits {
      landed_on(own, at) == growth_to(limit, move, start, move.lands_on)
    })
    and every at, limit in limits {
      if limit.names(move.target.name) {
        any effect in own {
          effect.limit == at
            and effect.worst <= growth_to(limit, move, start, move.target.approved)
            and effect.worst <= growth_to(limit, move, start, move.target.rounded)
        }
      }
    }
}

spec fn Search.stands_for(self, moves: [Move], limits: [Limit], start: Values) -> Bool {
  @effects.size == moves.size
    and @first_margins.size == limits.size
    and (every at, move in moves { are_effects_of(@effects[at], move, limits, start) })
    and every at, limit in limits {
      limit.is_covered_by(start)
        and @first_margins[at] == total(limit, start, none) - if limit.is_strict { 1 } else { 0 }
    }
}

spec fn expected_total(limit: Limit, made: [Move], start: Values) -> Int {
  limit.constant.units * 1_000_000 + limit.terms.sum(term => {
    if expected(made, start, term.name) is some(value) {
      term.factor.units * value.units
    } else {
      0
    }
  })
}

// Moves of different settings each add their own growth to a limit.
proof fn growths_add_up(limit: Limit, made: [Move], start: Values) {
  require has_no_resets(made)
  require moves_each_once(made), every move in made { start.has(move.target.name) }
  claim expected_total(limit, made, start)
    == total(limit, start, none) + made.sum(move => growth_to(limit, move, start, move.lands_on))

  if made.last() is some(last) {
    earlier = made[..made.size - 1]
    growths_add_up(limit, earlier, start)
    only_moves_change_settings(earlier, start, last.target.name)
  }
}

// One limit at one turn, for the value as it's typed or as it's rounded.
proof fn limit_is_kept(
  limit: Limit,
  made: [Move],
  next: Move,
  to: Value,
  start: Values,
  now: Values,
) {
  require has_no_resets(made)
  require moves_each_once(made + [next]),
    every move in made + [next] { start.has(move.target.name) }
  require limit.is_covered_by(start), limit.names(next.target.name)
  require every term in limit.terms { now.get(term.name) == expected(made, start, term.name) }
  require total(limit, start, none)
      + made.sum(move => growth_to(limit, move, start, move.lands_on))
      + growth_to(limit, next, start, to)
    >= if limit.is_strict { 1 } else { 0 }
  claim is_kept(limit, now, Change { name: next.target.name, value: to })

  growths_add_up(limit, made, start)
  only_moves_change_settings(made, start, next.target.name)
  prove every term in limit.terms { now.has(term.name) } by {
    only_moves_change_settings(made, start, term.name)
  }

  change_adds_growth(limit, now, next.target.name, to)
}

proof fn gain_is_growth(
  search: Search,
  made: [Size],
  moves: [Move],
  limits: [Limit],
  start: Values,
  at: Int,
) {
  require search.stands_for(moves, limits, start), 0 <= at < limits.size
  require every move in made { move < moves.size }
  claim gain(search.effects, made, at)
    == made.map(move => moves[move]).sum(move => growth_to(limits[at], move, start, move.lands_on))
}

proof fn turn_is_safe(
  search: Search,
  moves: [Move],
  limits: [Limit],
  start: Values,
  steps: [Move],
  turn: Int,
  now: Values,
) {
  require search.stands_for(moves, limits, start), steps == search.made.map(move => moves[move])
  require has_no_resets(steps)
  require moves_each_once(steps),
    0 <= turn < steps.size,
    is_after(now, steps[..turn], limits, start)
  claim keeps_limits(steps[turn].target, limits, now)

  next = steps[turn]
  prove are_effects_of(search.effects[search.made[turn]], next, limits, start)
  prove every at, limit in limits {
    if limit.names(next.target.name) {
      is_kept(limit, now, Change { name: next.target.name, value: next.target.approved })
        and is_kept(limit, now, Change { name: next.target.name, value: next.target.rounded })
    }
  } by {
    gain_is_growth(search, search.made[..turn], moves, limits, start, at)
    limit_is_kept(limit, steps[..turn], next, next.target.approved, start, now)
    limit_is_kept(limit, steps[..turn], next, next.target.rounded, start, now)
  }
}

proof fn search_is_safe(
  search: Search,
  moves: [Move],
  limits: [Limit],
  start: Values,
  steps: [Move],
) {
  require search.stands_for(moves, limits, start), steps == search.made.map(move => moves[move])
  require moves_each_once(steps), has_no_resets(steps)
  claim is_safe_order(steps, limits, start)

  prove every turn, move in steps {
    every now: Values {
      if is_after(now, steps[..turn], limits, start) { keeps_limits(move.target, limits, now) }
    }
  } by {
    turn_is_safe(search, moves, limits, start, steps, turn, now)
  }
}
