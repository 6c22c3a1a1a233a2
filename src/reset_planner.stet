// Finds a plan when a needed write resets other settings. Which settings are written, and how
// often, then depends on the order, so this searches the drive's states and not a fixed set of
// changes.
import ./board { Board }
import ./limits { Limit }
import ./planner { Move, NoOrder, usual_max_tries }
import ./values { Value, Values }

type Search {
  board: Board,
  tries_left: Size,
  may_rewrite: Bool = false,  // whether a write may reset a setting that has been written
  dead_ends: Set<List<(Value, Bool)>> = Set(),
}

// `moves` has one for each setting that has an approved value, whether or not it matches.
pub fn plan(
  moves: [Move],
  limits: [Limit],
  values: Values,
  max_tries: Size = usual_max_tries,
) -> List<Move> {
  proved require every limit in limits { limit.is_covered_by(values) }
  claim if succeeds {
    every move in result { moves.has(move) }
  }

  var search = Search { board: Board(moves, limits, values), tries_left: max_tries }
  all = List.filled_by(moves.size, write => Size(write))
  if not search.plan_group(all) {
    (held_up, in_the_way) = search.blame(all)
    fail NoOrder {
      settings: held_up.map(write => copy moves[write].target.name),
      limits: in_the_way.map(limit => copy limits[limit].text),
      is_certain: search.tries_left > 0,
    }
  }

  search.board.made.map(write => copy moves[write])
}

// Only writes a setting ahead of its reset if there's no other way.
fn Search.plan_group(edit self, group: [Size]) -> Bool {
  start = @board.made.size
  for may_rewrite in [false, true] {
    @may_rewrite = may_rewrite
    @dead_ends.clear()
    if @try_each_first(group) {
      while @drop_spare_writes(group, start) {}
      return true
    }
  }

  false
}

// Brings all of a group's settings to match and returns true, or makes no write.
fn Search.try_each_first(edit self, group: [Size]) -> Bool {
  if group.all(write => @board.is_done(write)) { return true }
  state = @board.settings.map(setting => (setting.value, setting.times_written > 0))
  if @dead_ends.has(state) { return false }
  start = @board.made.size
  for first in group {
    if not @board.is_allowed(first) { continue }
    if not @may_rewrite and @board.resets_a_written(first) { continue }
    if @tries_left == 0 { return false }
    @tries_left -= 1
    @board.make(first)
    if @try_each_first(group) { return true }
    @board.take_back(start)
  }

  @dead_ends.add(state)
  false
}

// Leaves out each write since `start` that the plan is safe without, and returns whether there was
// one. That may leave an earlier write spare too.
fn Search.drop_spare_writes(edit self, group: [Size], start: Size) -> Bool {
  planned = copy @board.made[start..]
  var last_reset = Map<Size, Size>()
  for at, write in planned {
    for reset in @board.writes[write].resets() { last_reset[reset.setting] = at }
  }

  @board.take_back(start)
  for at, write in planned {
    // A setting's last write can't be spare, unless a reset follows it.
    is_undone = last_reset.get(write) is some(turn) and turn > at
    if not is_undone or not @would_finish(group, planned[at + 1..]) { @board.make(write) }
  }

  @board.made.size < start + planned.size
}

fn Search.would_finish(edit self, group: [Size], writes: [Size]) -> Bool {
  start = @board.made.size
  for write in writes {
    if not @board.is_allowed(write) { break }
    @board.make(write)
  }

  is_safe = @board.made.size == start + writes.size and group.all(write => @board.is_done(write))
  @board.take_back(start)
  is_safe
}

// Makes writes for as long as any is safe, and returns those that are then held up, and the limits
// in their way.
fn Search.blame(edit self, group: [Size]) -> (List<Size>, List<Size>) {
  while @tries_left > 0 and group.any(write => @board.is_allowed(write)) {
    @tries_left -= 1
    for write in group {
      if @board.is_allowed(write) { @board.make(write) }
    }
  }

  held_up = group.filter(write => not @board.is_done(write))
  var in_the_way = Set<Size>()
  for write in held_up {
    for check in @board.writes[write].checks {
      if not @board.passes(check) { in_the_way.add(check.limit) }
    }
  }

  (held_up, in_the_way.keys().sorted())
}
