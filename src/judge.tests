// A drive in whole numbers that's written from the spec, and shares no code with the program. It
// would store anything, and fails the test if it's sent what it shouldn't be.
import random
import tasks
import ./bench { timeout }
import ./drive { Drive }
import ./values { Number, Value, Values }

pub data Knob {
  value: Int,
  approved: Int,
  step: Int,
  declares_step: Bool,
  needs_stop: Bool,
  is_watched: Bool = false,
  is_left_out: Bool = false,  // it has a `set` line, but `--only` doesn't name it
  landed: Int? = none,        // what its latest write left in it
}

pub data Link { low: Int, gap: Int, high: Int }  // low + gap <= high
pub data SideEffect { cause: Int, knob: Int, value: Int }

pub data Judge {
  knobs: List<Knob> = [],
  links: List<Link> = [],
  side_effects: List<SideEffect> = [],
  declared: List<SideEffect> = [],  // those that the file has, which needn't happen
  writes_until_start: Int = 0,
  is_read_back: Bool = false,
  log: List<Text> = [],  // each write, as `k1: 3 -> 7`
  last_listed: List<Knob> = [],
  commands: Int = 0,
  silent_at: Int? = none,  // the number of a command whose answer is lost
  refuses_at: Int? = none,
  words: List<Int> = [],  // the knobs that are listed with no number, after this many writes
  words_after: Int = 0,
}

fn Knob.stored(self) -> Int { @approved - @approved % @step }

fn Knob.declared(self) -> Int {
  if @declares_step { @stored() } else { @approved }
}

pub fn Knob.is_right(self) -> Bool {
  @is_watched or @is_left_out or @value == @approved or @value == @declared()
}

// One that the drive has stored its own way isn't sent again, unless it's reset.
fn Knob.is_waiting(self) -> Bool { not @is_right() and @landed != @value }

pub fn Link.holds(self, knobs: [Knob]) -> Bool { knobs[@low].value + @gap <= knobs[@high].value }

pub fn Link.text(self) -> Text { "k{@low} + {@gap} <= k{@high}" }

fn Judge.answers_next_command(edit self) -> Bool {
  @commands += 1
  @commands != @silent_at
}

// Whether the declared resets of a knob that has just been turned would be safe.
fn Judge.may_reset(self, cause: Int) -> Bool {
  resets = @declared.filter(effect => effect.cause == cause)
  var knobs = copy @knobs
  for reset in resets { knobs[reset.knob].value = reset.value }
  resets.all(reset => {
    (@writes_until_start > 0 or not knobs[reset.knob].needs_stop or knobs[reset.knob].is_watched)
      and @links.all(link => not [link.low, link.high].has(reset.knob) or link.holds(knobs))
  })
}

pub Judge is Drive {
  fn list(edit self) -> Drive.list {
    if not @answers_next_command() { return :failed(:silent) }
    @is_read_back = true
    @last_listed = @knobs
    var listed = Values()
    for at, knob in @knobs {
      if @log.size < @words_after or not @words.has(at) { listed["k{at}"] = Number(knob.value) }
    }

    :ok(listed)
  }

  fn status(edit self) -> Drive.status {
    if not @answers_next_command() { return :failed(:silent) }
    :ok(if @writes_until_start > 0 { :stopped } else { :running })
  }

  fn set(edit self, name: Str, value: Value) -> Drive.set {
    at = name[1..].to_int() else panic("a name is k and a position")
    knob = copy @knobs[at]
    expect @is_read_back and value == Number(knob.approved) and not knob.is_right()
    expect @writes_until_start > 0 or not knob.needs_stop

    // No change goes ahead while another has to wait for the motor.
    expect @writes_until_start > 0
      or not @knobs.any(other => other.needs_stop and other.is_waiting())
    @log.push("{name}: {knob.value} -> {knob.approved}")
    for possible in [knob.approved, knob.declared()] {
      @knobs[at].value = possible
      expect @links.all(link => (link.low != at and link.high != at) or link.holds(@knobs))
      expect @may_reset(at)
    }

    @knobs[at].value = knob.stored()
    for effect in @side_effects {
      if effect.cause == at { @knobs[effect.knob].value = effect.value }
    }

    @knobs[at].landed = @knobs[at].value
    @writes_until_start -= 1
    @is_read_back = false
    if not @answers_next_command() { return :failed(:silent) }
    if @log.size == @refuses_at { :refused("no") } else { :accepted }
  }
}

pub fn Judge.file(self) -> Text {
  var file = ""
  for at, knob in @knobs {
    if knob.is_watched {
      file.add("watch k{at}\n")
      continue
    }

    file.add("set k{at} = {knob.approved}")
    if knob.declares_step { file.add(", rounds down to {knob.step}") }
    file.add(if knob.needs_stop { ", needs stop\n" } else { "\n" })
  }

  for link in @links { file.add("limit {link.text()}\n") }
  for effect in @declared {
    file.add("writing k{effect.cause} resets k{effect.knob} to {effect.value}\n")
  }

  file
}

// A slow drive, and a reader who holds up some lines of output and may use the keypad meanwhile.
pub data Pauses {
  judge: Judge,
  rng: random.Rng,
  held: Duration = 0s,            // since the last listing
  is_listed_again: Bool = false,  // since the last write
  changed: List<Text> = [],       // what that listing showed to have changed
  resumed: Int = 0,               // how many writes followed such a listing
}

pub Pauses is Drive {
  fn list(edit self) -> Drive.list {
    if @judge.is_read_back {
      expect @held > timeout
      @is_listed_again = true
      differing = List
        .filled_by(@judge.knobs.size, at => at)
        .filter(at => @judge.knobs[at].value != @judge.last_listed[at].value)
      @changed = differing.sorted_by(at => @judge.knobs[at].is_watched).map(at => "k{at}")
    }

    @held = 0s
    _ = tasks.sleep(timeout)
    @judge.list()
  }

  fn status(edit self) -> Drive.status {
    _ = tasks.sleep(timeout)
    @judge.status()
  }

  fn set(edit self, name: Str, value: Value) -> Drive.set {
    expect @held <= timeout and @changed.is_empty()
    if replace(edit @is_listed_again, false) { @resumed += 1 }
    @judge.set(name, value)
  }
}

pub Pauses is Stdout {
  fn write(self, _data: [u8]) { panic("all output is unbuffered") }

  fn flush(self) -> Stdout.flush { :done }

  fn write_unbuffered(edit self, _data: [u8], _more_ms: Int) -> Stdout.write_unbuffered {
    pause = [0s, 0s, 0s, timeout / 2, timeout, timeout + 1ms][@rng.below(6)]
    _ = tasks.sleep(pause)
    @held += pause
    if @held > timeout and @rng.below(3) == 0 {
      @judge.knobs[@rng.below(@judge.knobs.size)].value = @rng.below(20)
    }

    :done
  }
}

pub fn random_judge(edit rng: random.Rng) -> Judge {
  size = 2 + rng.below(6)
  knobs = List.filled_by(size, _ => Knob {
    value: rng.below(20),
    approved: rng.below(20),
    step: 1 + rng.below(3),
    declares_step: rng.below(8) > 0,
    needs_stop: rng.below(4) == 0,
  })

  // The approved values keep every link, with little to spare.
  links = List.filled_by(rng.below(size), _ => {
    low = rng.below(size)
    high = rng.below(size)
    Link { low, high, gap: knobs[high].stored() - knobs[low].approved - rng.below(6) }
  })

  side_effects = List.filled_by(rng.below(4), _ => {
    SideEffect { cause: rng.below(size), knob: rng.below(size), value: rng.below(20) }
  })

  Judge { knobs, links, side_effects, writes_until_start: rng.below(20) }
}

// A drive that rounds as declared, has no side effects, and whose motor stays as it is.
pub fn steady_judge(edit rng: random.Rng) -> Judge {
  size = 2 + rng.below(5)
  knobs = List.filled_by(size, _ => {
    approved = rng.below(20)
    Knob {
      value: if rng.below(3) == 0 { rng.below(20) } else { approved - rng.below(3) },
      approved,
      step: 1 + rng.below(4),
      declares_step: true,
      needs_stop: rng.below(4) == 0,
      is_watched: rng.below(4) == 0,
    }
  })

  // The approved values keep every link as typed and as rounded, but a mix of the two may not.
  links = List.filled_by(rng.below(size + 1), _ => {
    low = rng.below(size)
    high = rng.below(size)
    as_typed = knobs[high].approved - knobs[low].approved
    as_rounded = knobs[high].stored() - knobs[low].stored()
    Link { low, high, gap: min(as_typed, as_rounded) - rng.below(3) }
  })

  Judge { knobs, links, writes_until_start: if rng.below(4) == 0 { 0 } else { Int.max_value() } }
}

// Resets that form no loop. Some put in the approved value, and many are near it.
pub fn random_resets(edit rng: random.Rng, knobs: [Knob]) -> List<SideEffect> {
  var resets = List<SideEffect>(), ranks = List.filled_by(knobs.size, at => at)
  rng.shuffle(edit ranks)
  for cause in 0..knobs.size {
    for at, knob in knobs {
      if not knobs[cause].is_watched and ranks[cause] < ranks[at] and rng.below(3) == 0 {
        value = [knob.approved, knob.approved + rng.below(7) - 3, rng.below(20)][rng.below(3)]
        resets.push(SideEffect { cause, knob: at, value })
      }
    }
  }

  resets
}
