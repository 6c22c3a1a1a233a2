// What a list of moves can leave in a setting.
part of plans

pub proof fn only_moves_change_settings(made: [Move], start: Values, name: Str) {
  claim if every move in made { move.value_of(name) is none } {
    expected(made, start, name) == start.get(name)
  }

  claim if start.has(name) { expected(made, start, name) is not none }
}

// Once a setting has been written, it holds what one of its writes left, unless it's reset later.
pub proof fn only_resets_undo(made: [Move], turn: Int, start: Values) {
  require 0 <= turn < made.size
  claim any later in turn..made.size {
    if made[later].target.name == made[turn].target.name {
      expected(made, start, made[turn].target.name) == made[later].lands_on
    } else {
      resets.value_for(made[later].target.resets, made[turn].target.name) is not none
    }
  }

  if made[made.size - 1].value_of(made[turn].target.name) is none {
    only_resets_undo(made[..made.size - 1], turn, start)
  }
}
