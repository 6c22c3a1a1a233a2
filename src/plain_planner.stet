// Finds an order in which no change breaks a limit, for changes that reset nothing. If a needed
// change has resets, reset_planner.stet makes the plan.
//
// Most changes are harmless: making one now can't get in the way of another. Those are made without
// looking back, which is all it takes while each limit links two settings. Limits that link more
// can leave a real choice, and only then are the alternatives searched.
part proofs/plain_planner

import ./limits { Change, Limit, Term, change_adds_growth, growth, is_kept, total }
import ./plans {
  Move, NoOrder, expected, has_no_resets, is_after, is_safe_order, moves_each_once,
  only_moves_change_settings, usual_max_tries,
}
import ./safety { keeps_limits }
import ./sheet { Target }
import ./values { Value, Values }

// What a move does to one limit's margin: once it has landed, and at worst on its way there.
data Effect { limit: Size, landed: i128, worst: i128 }

// Moves and limits are known by their positions.
type Search {
  effects: List<List<Effect>>,  // for each move
  margins: List<i128>,          // for each limit, after the moves in `made`
  threats: List<i128>,          // for each limit, the most that the other moves can take from it
  tries_left: Size,
  made: List<Size> = [],
  dead_ends: Set<List<Size>> = Set(),
  first_margins: ProofOnly<List<i128>>,
}
  claim @margins.size == @first_margins.size
  claim every own in @effects {
    every effect in own { effect.limit < @margins.size }
  }
  claim every move in @made { move < @effects.size }
  // The margins are never stale, however many moves have been made and taken back.
  claim every limit, margin in @margins {
    margin == @first_margins[limit] + gain(@effects, @made, limit)
  }
  // Each move that has been made was allowed at its turn.
  claim every turn, move in @made {
    every effect in @effects[move] {
      @first_margins[effect.limit] + gain(@effects, @made[..turn], effect.limit) + effect.worst >= 0
    }
  }
  claim every method {
    @effects == old @effects and @first_margins == old @first_margins
  }

// Puts moves that reset nothing in a safe order. Where the limits leave a choice, they keep the
// order they came in.
pub fn order(
  moves: [Move],
  limits: [Limit],
  values: Values,
  max_tries: Size = usual_max_tries,
) -> List<Move> {
  proved require has_no_resets(moves)
  proved require moves_each_once(moves), every move in moves { values.has(move.target.name) }
  proved require every limit in limits { limit.is_covered_by(values) }
  claim if succeeds {
    is_safe_order(result, limits, values) and moves_each_once(result)
  }

  // No move is lost, repeated or made up.
  claim if succeeds { is_permutation(result, moves) }

  var search = Search.new(moves, limits, values, max_tries)
  positions = List.filled_by(moves.size, move => Size(move))
  spec all = positions
  prove has_no_repeats(all)
  left = search.make_harmless(positions)
  groups = search.tied_groups(left)
  for at, group in groups {
    invariant is_permutation(search.made + flattened(groups[at..]), all)
    invariant search.stands_for(moves, limits, values)

    ties = search.ties(group)
    if not search.try_each_first(group) {
      fail NoOrder {
        settings: group.map(move => copy moves[move].target.name),
        limits: ties.map(limit => copy limits[limit].text),
        is_certain: search.tries_left > 0,
      }
    }
  }

  prove is_permutation(search.made, all)
  proof permutation_map(search.made, all, move => moves[move])
  prove all.map(move => moves[move]) == moves
  steps = search.made.map(move => copy moves[move])
  prove moves_each_once(steps)
  proof search_is_safe(search, moves, limits, values, steps)
  steps
}

fn Search.new(moves: [Move], limits: [Limit], values: Values, max_tries: Size) -> Search {
  proved require every limit in limits { limit.is_covered_by(values) }
  claim result.made.is_empty() and result.stands_for(moves, limits, values)

  var limits_of = Map<Text, List<Size>>()
  for at, limit in limits {
    invariant is_index(limits_of, limits, at, [])

    for done, term in limit.terms {
      invariant is_index(limits_of, limits, at, limit.terms[..done])

      _ = limits_of.get_or_insert(term.name, []).push_unique(at)
    }
  }

  var effects = List<List<Effect>>(), threats = List.filled(limits.size, i128(0))
  for done, move in moves {
    invariant is_index(limits_of, limits, limits.size, [])
    invariant effects.size == done

    // This is the Search's own claim, which is slow to prove from the rest.
    invariant every own in effects {
      every effect in own { effect.limit < limits.size }
    }

    invariant every at in 0..done { are_effects_of(effects[at], moves[at], limits, values) }

    Target { name, approved, rounded, .. } = move.target
    from = values.get(name) else panic("a setting is read before it's planned")
    var own = List<Effect>()
    naming = limits_of.get_or_insert(name, [])
    for seen, at in naming {
      invariant own.size == seen
      invariant every each, effect in own {
        effect.limit == naming[each]
          and effect.limit < limits.size
          and effect.worst <= growth(limits[effect.limit], name, from, approved)
          and effect.worst <= growth(limits[effect.limit], name, from, rounded)
      }

      invariant every each, limit in limits {
        landed_on(own, each)
          == if naming[..seen].has(each) { growth(limit, name, from, move.lands_on) } else { 0 }
      }

      // No limit is listed twice, so none is counted twice.
      prove not naming[..seen].has(at) and naming[..=seen] == naming[..seen] + [at]
      limit = limits[at]
      landed = limit.shift(name, from, move.lands_on)
      worst = min(landed, min(limit.shift(name, from, approved), limit.shift(name, from, rounded)))
      own.push(Effect { limit: at, landed, worst })
      threats[at] += threat(worst)
    }

    effects.push(own)
  }

  margins = limits.map(limit => limit.margin(values))
  Search { effects, first_margins: proof_only(margins), margins, threats, tries_left: max_tries }
}

fn threat(shift: i128) -> i128 { max(-shift, 0) }

fn Search.is_allowed(self, move: Size) -> Bool {
  @effects[move].all(effect => @margins[effect.limit] + effect.worst >= 0)
}

// Whether a limit could be broken at some point, in some order of the remaining moves.
fn Search.is_at_risk(self, limit: Size) -> Bool { @margins[limit] < @threats[limit] }

fn Search.is_harmless(self, move: Size) -> Bool {
  @is_allowed(move)
    and @effects[move].all(effect => effect.landed >= 0 or not @is_at_risk(effect.limit))
}

fn Search.make(edit self, move: Size) {
  proved require move < @effects.size and @is_allowed(move)
  claim @made == old @made + [move]

  @made.push(move)
  for at, effect in @effects[move] {
    invariant every limit, margin in @margins {
      margin == (old @margins)[limit] + landed_on(@effects[move][..at], limit)
    }

    @margins[effect.limit] += effect.landed
    @threats[effect.limit] -= threat(effect.worst)
  }
}

fn Search.take_back(edit self, keep: Size) {
  claim @made == (old @made)[..keep]

  undone = @made.split_off(keep)
  for turn, move in undone {
    invariant every limit, margin in @margins {
      margin == (old @margins)[limit] - gain(@effects, undone[..turn], limit)
    }

    for effect in @effects[move] {
      @margins[effect.limit] -= effect.landed
      @threats[effect.limit] += threat(effect.worst)
    }
  }
}

// Makes moves for as long as any is harmless, and returns the rest.
fn Search.make_harmless(edit self, take moves: List<Size>) -> List<Size> {
  claim (old @made).is_prefix_of(@made)
  claim is_permutation(@made + result, old @made + moves)

  var left = moves
  loop {
    invariant is_permutation(@made + left, old @made + old moves)

    var waiting = List<Size>()
    for at, move in left {
      invariant is_permutation(@made + waiting + left[at..], old @made + old moves)

      if @is_harmless(move) { @make(move) } else { waiting.push(move) }
    }

    if waiting.size == left.size { return waiting }
    left = waiting
  }
}

// The limits at risk that these moves affect.
fn Search.ties(self, moves: [Size]) -> List<Size> {
  var ties = Set<Size>()
  for move in moves {
    for effect in @effects[move] {
      if @is_at_risk(effect.limit) { ties.add(effect.limit) }
    }
  }

  ties.keys().sorted()
}

// Splits moves into sorted groups that share no limit at risk, so that each can be ordered alone.
fn Search.tied_groups(self, moves: [Size]) -> List<List<Size>> {
  proved require has_no_repeats(moves)
  claim is_permutation(flattened(result), moves)

  var moves_of = Map<Size, List<Size>>()
  for move in moves {
    for limit in @ties([move]) { moves_of.get_or_insert(limit, []).push(move) }
  }

  var groups = List<List<Size>>(), grouped = Set<Size>()
  for at, first in moves {
    invariant every each in grouped { moves.has(each) }
    invariant every each in moves[..at] { grouped.has(each) }
    invariant every each: Size {
      flattened(groups).count_of(each) == if grouped.has(each) { 1 } else { 0 }
    }

    var group = List<Size>(), reached: List<Size> = [first]
    while reached.pop() is some(move) {
      invariant every each in grouped { moves.has(each) }
      invariant every each in reached { moves.has(each) }
      invariant every each in moves[..at] { grouped.has(each) }
      invariant grouped.has(first) or reached == [first]
      invariant every each: Size {
        flattened(groups).count_of(each) + group.count_of(each)
          == if grouped.has(each) { 1 } else { 0 }
      }

      if grouped.has(move) { continue }
      grouped.add(move)
      group.push(move)
      for limit in @ties([move]) {
        invariant are_all_among(moves_of, moves)
        invariant every each in reached { moves.has(each) }

        if moves_of.swap_remove(limit) is some(others) { reached.append(others) }
      }
    }

    if not group.is_empty() { groups.push(group.sorted()) }
  }

  groups
}

// Makes all of a group's moves and returns true, or makes none of them.
fn Search.try_each_first(edit self, group: [Size]) -> Bool {
  proved require has_no_repeats(group)
  claim (old @made).is_prefix_of(@made)
  claim if result { is_permutation(@made, old @made + group) } else { @made == old @made }

  if @dead_ends.has(group) { return false }
  start = @made.size
  for first in group {
    invariant @made == old @made

    if not @is_allowed(first) { continue }
    if @tries_left == 0 { return false }
    @tries_left -= 1
    @make(first)
    others = group.filter(move => move != first)
    prove is_permutation([first] + others, group)
    left = @make_harmless(others)
    if @try_groups(@tied_groups(left)) { return true }
    @take_back(start)
  }

  @dead_ends.add(copy group)
  false
}

// Makes each group's moves in turn. If one fails, the earlier ones stay made.
fn Search.try_groups(edit self, groups: [List<Size>]) -> Bool {
  proved require has_no_repeats(flattened(groups))
  claim (old @made).is_prefix_of(@made)
  claim if result { is_permutation(@made, old @made + flattened(groups)) }

  for at, group in groups {
    invariant (old @made).is_prefix_of(@made)
    invariant is_permutation(@made, old @made + flattened(groups[..at]))

    if not @try_each_first(group) { return false }
  }

  true
}
