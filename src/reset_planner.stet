// Finds a plan when a needed write resets other settings. Which settings are written, and how
// often, then depends on the order, so this searches the drive's states and not a fixed set of
// changes. As in plain_planner.stet, harmless writes are made without looking back, and settings
// that can't get in each other's way are searched apart.
import ./board { Board }
import ./limits { Limit }
import ./outlook { Group, Leads, Outlook }
import ./plan_check { reaches }
import ./plans { Move, NoOrder, is_each_needed, is_safe_order, usual_max_tries }
import ./values { Value, Values }

// A try takes time and memory in proportion to its group. So that a large one doesn't take longer
// to give up on, a try that leads nowhere counts once more for each of this many settings.
const settings_per_try = 50

// A few settings can need a plan of exponential length, and each try within another takes stack.
const max_depth = 10_000

// All that a group's future depends on.
data Position { group: Group, values: List<Value>, margins: List<i128> }

type Search {
  board: Board,
  tries_left: Size,
  depth: Int = 0,
  may_rewrite: Bool = true,  // whether a write may reset a setting that has been written
  dead_ends: Set<Position> = Set(),
}

// `moves` has one for each setting that has an approved value, whether or not it matches. Writes
// that can't affect each other keep the order that they came in.
pub fn plan(
  moves: [Move],
  limits: [Limit],
  values: Values,
  max_tries: Size = usual_max_tries,
) -> List<Move> {
  proved require every limit in limits { limit.is_covered_by(values) }
  claim if succeeds {
    every move in result { moves.has(move) }
  }

  claim if succeeds {
    is_safe_order(result, limits, values)
      and is_each_needed(result, values)
      and reaches(moves, result, values)
  }

  var search = Search { board: Board(moves, limits, values), tries_left: max_tries }
  all = List.filled_by(moves.size, write => Size(write))
  at_risk = Outlook(search.board, all, may_rewrite: true).at_risk
  outlook = search.make_harmless(all)
  for group in outlook.groups(search.board) {
    if search.plan_group(group) { continue }
    (held_up, in_the_way) = search.blame(group)
    fail NoOrder {
      settings: held_up.map(write => copy moves[write].target.name),
      limits: in_the_way.map(limit => copy limits[limit].text),
      is_certain: search.tries_left > 0,
    }
  }

  steps = in_given_order(search.board, at_risk).map(write => copy moves[write])
  if not plan_check.is_sound(steps, moves, limits, values) {
    panic("the search only makes writes that are safe, and ends with none needed")
  }

  steps
}

// Sorts the writes that were made, as far as it can without swapping two that share a setting or a
// limit at risk. History relies on that order to overcome resets that aren't declared.
fn in_given_order(board: Board, at_risk: Set<Size>) -> List<Size> {
  var last_on_setting = Map<Size, Size>(), last_on_limit = Map<Size, Size>()
  var followers = board.made.map(_ => List<Size>()), waits = List<Int>()
  for turn, write in board.made {
    settings = board.writes[write].puts.map(put => put.setting)
    limits = board.writes[write].checks.map(check => check.limit).filter(at => at_risk.has(at))
    leaders = settings.filter_map(setting => last_on_setting.get(setting))
      + limits.filter_map(limit => last_on_limit.get(limit))
    for leader in leaders { followers[leader].push(turn) }
    waits.push(leaders.size)
    for setting in settings { last_on_setting[setting] = turn }
    for limit in limits { last_on_limit[limit] = turn }
  }

  var ready = Heap<(Size, Size)>(), sorted = List<Size>()
  for turn, write in board.made {
    if waits[turn] == 0 { ready.push((write, turn), (a, b) => a < b) }
  }

  while ready.pop((a, b) => a < b) is some((write, turn)) {
    sorted.push(write)
    for follower in followers[turn] {
      waits[follower] -= 1
      if waits[follower] == 0 {
        ready.push((board.made[follower], follower), (a, b) => a < b)
      }
    }
  }

  sorted
}

// Makes writes for as long as any is harmless, and returns the outlook after them.
fn Search.make_harmless(edit self, settings: [Size]) -> Outlook {
  loop {
    outlook = Outlook(@board, settings, @may_rewrite)
    harmless = outlook.harmless_writes(@board)
    if not @make_allowed(harmless) { return outlook }
    while @make_allowed(harmless) {}
  }
}

// Makes each of these writes that's safe at its turn, and returns whether any was.
fn Search.make_allowed(edit self, writes: [Size]) -> Bool {
  start = @board.made.size
  for write in writes {
    if @board.is_allowed(write) { @board.make(write) }
  }

  @board.made.size > start
}

// Only writes a setting ahead of its reset if there's no other way.
fn Search.plan_group(edit self, group: Group) -> Bool {
  start = @board.made.size
  for may_rewrite in [false, true] {
    @may_rewrite = may_rewrite
    @dead_ends.clear()
    if @finish(group.settings) {
      while @drop_spare_writes(group, start) {}
      return true
    }

    @board.take_back(start)
  }

  false
}

// Brings these settings to match. If it fails, some writes may stay made.
fn Search.finish(edit self, settings: [Size]) -> Bool {
  groups = @groups_left(settings) else return false
  for group in groups {
    if not @try_each_first(group) { return false }
  }

  true
}

// The groups that harmless writes leave, or none if there's plainly no plan. An outlook is as large
// as its group, so none is kept while the search goes deeper.
fn Search.groups_left(edit self, settings: [Size]) -> List<Group>? {
  outlook = @make_harmless(settings)
  if outlook.is_hopeless(@board) { none } else { outlook.groups(@board) }
}

// Brings all of a group's settings to match and returns true, or makes no write.
fn Search.try_each_first(edit self, group: Group) -> Bool {
  if @dead_ends.has(@position(group)) { return false }
  start = @board.made.size
  var leads = Leads()
  while @next_lead(group, edit leads) is some(first) {
    if @depth == max_depth { @tries_left = 0 }
    if @tries_left == 0 { return false }
    @tries_left -= 1
    @board.make(first)
    @depth += 1
    is_finished = @finish(group.settings)
    @depth -= 1
    if is_finished { return true }
    @board.take_back(start)
    @tries_left -= min(group.settings.size / settings_per_try, @tries_left)
  }

  @dead_ends.put(@position(group))
  false
}

fn Search.next_lead(self, group: Group, edit leads: Leads) -> Size? {
  Outlook(@board, group.settings, @may_rewrite).next_lead(@board, edit leads)
}

fn Search.position(self, group: Group) -> Position {
  Position {
    group,
    values: group.settings.map(setting => @board.settings[setting].value),
    margins: group.limits.map(limit => @board.margins[limit]),
  }
}

// Leaves out each write since `start` that the plan is safe without, and returns whether there was
// one. That may leave an earlier write spare too.
fn Search.drop_spare_writes(edit self, group: Group, start: Size) -> Bool {
  planned = copy @board.made[start..]
  var last_reset = Map<Size, Size>()
  for at, write in planned {
    for reset in @board.writes[write].resets() { last_reset[reset.setting] = at }
  }

  @board.take_back(start)
  for at, write in planned {
    // A setting's last write can't be spare, unless a reset follows it.
    is_undone = last_reset.get(write) is some(turn) and turn > at
    if not is_undone or not @would_finish(group, planned[at + 1..]) { @board.make(write) }
  }

  @board.made.size < start + planned.size
}

fn Search.would_finish(edit self, group: Group, writes: [Size]) -> Bool {
  start = @board.made.size
  for write in writes {
    if not @board.is_allowed(write) { break }
    @board.make(write)
  }

  is_safe = @board.made.size == start + writes.size
    and group.settings.all(setting => @board.is_done(setting))
  @board.take_back(start)
  is_safe
}

// The writes of a group that are held up, and the limits in their way. With resets, many of the
// group's writes may be no trouble, so those that are safe are made first.
fn Search.blame(edit self, group: Group) -> (List<Size>, List<Size>) {
  if group.writes.all(write => @board.writes[write].resets().is_empty()) {
    return (group.writes, group.limits)
  }

  while @tries_left > 0 and @make_allowed(group.writes) { @tries_left -= 1 }
  if @tries_left == 0 { return (group.writes, group.limits) }
  held_up = group.writes.filter(write => not @board.is_done(write))
  checks = held_up.flat_map(write => @board.writes[write].checks)
  in_the_way = checks.filter(check => not @board.passes(check)).map(check => check.limit)
  (held_up, Set.of(in_the_way).keys().sorted())
}
