// What a job prints as it goes.
import io
import ./plans { Move }
import ./safety
import ./sheet { Sheet, Target }
import ./stop { Stop }
import ./values { Values }

// How long the output held something up.
pub type Wait = Duration where it >= 0s

// The total of all the waits, in microseconds, up to the most that a Duration holds.
pub spec fn micros_held_up() -> Int {
  min(say.calls.sum(call => (call.result else 0s).micros()), 1 << 60)
}

pub fn plan(title: Str, moves: [Move], before: Values) -> Wait {
  claim succeeds or fails Stop { reason: :output_lost(_), .. }
  claim if succeeds { result.micros() == micros_held_up() }

  var waited = say("{title}:"), now = copy before
  for at, move in moves {
    invariant waited.micros() == micros_held_up()

    target = move.target
    var line =
      "  {at + 1}. {target.name}: {shown(now, target.name)} -> {values.show(target.approved)}"
    if move.lands_on != target.approved { line.add(", rounds to {values.show(move.lands_on)}") }
    if target.waits_for_stop { line.add(", needs stop") }
    waited += say(line)
    for reset in target.resets {
      invariant waited.micros() == micros_held_up()

      if now.get(reset.setting) != reset.value {
        old_value = shown(now, reset.setting)
        waited += say("     resets {reset.setting}: {old_value} -> {values.show(reset.value)}")
      }
    }

    move.land(edit now)
  }

  waited
}

// Says what was read back after a target was sent, or fails with all that it had to say.
pub fn change(target: Target, before: Values, after: Values) -> Wait {
  claim succeeds or fails Stop { reason: :output_lost(_), .. }
  claim if succeeds { result.micros() == micros_held_up() }
  claim if fails stop {
    last change_lines returned lines and stop == Stop(:output_lost(lines))
  }

  lines = change_lines(target, before, after)
  var waited: Wait = 0s
  for line in lines {
    invariant waited.micros() == micros_held_up()

    waited += say(line) catch _ { fail Stop(:output_lost(lines)) }
  }

  waited
}

// One for the target, and one for each side effect on any other setting.
fn change_lines(target: Target, before: Values, after: Values) -> List<Text> {
  name = target.name
  approved = values.show(target.approved)
  remark = if not safety.is_met(target, after) {
    ", though {approved} was sent"
  } else if after.get(name) != target.approved {
    ", rounded from {approved}"
  } else {
    ""
  }

  var lines: List<Text> = [
    "{name}: was {shown(before, name)}, now reads {shown(after, name)}{remark}",
  ]

  for other in after.keys() + before.keys().filter(listed => not after.has(listed)) {
    if other != name and before.get(other) != after.get(other) {
      lines.push(
        "  {other} changed too: was {shown(before, other)}, now reads {shown(after, other)}"
      )
    }
  }

  lines
}

pub fn success(sheet: Sheet) {
  if sheet.is_narrowed {
    _ = say("The named settings match the file.")
  } else {
    _ = say("The drive matches the file.")
  }
}

fn shown(listed: Values, name: Str) -> Text { listed.get(name).map(values.show) else "nothing" }

// This isn't buffered. A buffer would be written at the next wait, and could stall there, between
// the check of the motor and the write that relies on it.
pub fn say(line: Str) -> Wait {
  start = Clock.monotonic()
  io.write_stdout("{line}\n") catch _ { fail Stop(:output_lost([])) }
  Clock.monotonic() - start
}
