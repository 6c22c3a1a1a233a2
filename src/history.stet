// What a run has learned from its writes, and which changes that leaves to make.
import ./plans { Move, moves_each_once }
import ./safety { matches }
import ./sheet { Target, has_distinct_names }
import ./values { Values }

pub type History {
  writes: Map<Text, Int> = Map(),  // how many each has had that no declared reset has undone
  landed: Values = Map(),          // what each setting read after its latest write
  disturbers: Set<Text> = Set(),   // settings whose writes have changed another target
  standing: Set<Text> = Set(),     // settings whose latest write still counts
}

pub spec fn History.is_blank(self) -> Bool { @writes.is_empty() and @landed.is_empty() }

pub fn History.new() -> History { History {} }

pub fn History.record(
  edit self,
  written: Target,
  targets: [Target],
  before: Values,
  after: Values,
) {
  proved require after.has(written.name)

  name = written.name
  @writes.increment(name)
  @standing.add(name)
  @landed[name] = after.get(name) else panic("a write is read back")
  if targets.any(other => other.name != name and before.get(other.name) != after.get(other.name)) {
    @disturbers.add(name)
  }

  // Declared resets form no loop, so the writes that they call for come to an end by themselves.
  for reset in written.resets {
    kept = @landed.get(reset.setting)
    is_undone = before.get(reset.setting) == kept and after.get(reset.setting) != kept
    if is_undone and @standing.swap_remove(reset.setting) { @writes[reset.setting] -= 1 }
  }
}

// The changes still to make. A setting that the drive has rounded its own way is left there, since
// sending it again would do the same, unless something has reset it since.
//
// The least-written come first. So a setting isn't restored while another that may reset it is
// still waiting, and a chain of resets costs one more round for each link.
pub fn History.moves(self, targets: [Target], values: Values) -> List<Move> {
  claim if has_distinct_names(targets) { moves_each_once(result) }
  claim every move in result {
    targets.has(move.target) and not matches(move.target, values)
  }

  // Before any write, none is left out, and each is expected to round as declared.
  claim if @is_blank() {
    every target in targets {
      if values.has(target.name) and not matches(target, values) {
        result.has(Move { target, lands_on: target.rounded })
      }
    }
  }

  claim if @is_blank() {
    every move in result { move.lands_on == move.target.rounded }
  }

  needed = targets.filter(target => {
    not safety.is_met(target, values) and values.get(target.name) != @landed.get(target.name)
  })

  @moves_for(needed)
}

// A move for each of these targets, whether or not it's needed, in the same order as `moves`.
pub fn History.moves_for(self, targets: [Target]) -> List<Move> {
  claim every move in result { targets.has(move.target) }
  claim if has_distinct_names(targets) { moves_each_once(result) }
  claim if @is_blank() {
    (every target in targets { result.has(Move { target, lands_on: target.rounded }) })
      and every move in result { move.lands_on == move.target.rounded }
  }

  targets
    .sorted_by(target => @writes_of(target.name))
    .map(target => Move { target, lands_on: @landed.get(target.name) else target.rounded })
}

// Whether a setting has been written more often than any chain of the resets seen so far explains,
// with one to spare. Then settings are resetting each other, and writing more won't end it.
pub fn History.is_futile(self, name: Str) -> Bool { @writes_of(name) >= @disturbers.size + 2 }

fn History.writes_of(self, name: Str) -> Int { @writes.get(name) else 0 }
