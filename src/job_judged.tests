// Runs both commands on thousands of random drives, which judge what they're sent.
import random
import sim
import system { FakeStdout }
import ./bench { apply_file, message_of, preview_of, succeeded, timeout }
import ./drive { Drive }
import ./job { apply, preview }
import ./judge { Judge, Knob, Pauses, random_judge, random_resets, steady_judge }
import ./sheet { Sheet }
import ./sheet_file

with Stdout = FakeStdout.new()

// Returns whether `apply` succeeds, and checks that it was right to. Either way, the judge fails
// the test if it's sent anything unsafe.
fn is_brought_to_match(edit judge: Judge, sheet: Sheet) -> Bool {
  with Drive = edit judge { apply(sheet, timeout, () => false) } catch _ { return false }
  expect judge.is_read_back and judge.knobs.all(knob => knob.is_right())
  expect judge.links.all(link => link.holds(judge.knobs))
  true
}

// Leaves out some of the knobs, and returns the sheet for a run that names the rest.
fn Judge.name_some(edit self, edit rng: random.Rng) -> Sheet {
  var names = List<Text>()
  for at in 0..@knobs.size {
    if @knobs[at].is_watched { continue }
    if rng.below(3) == 0 { @knobs[at].is_left_out = true } else { names.push("k{at}") }
  }

  rng.shuffle(edit names)
  sheet_file.parse(@file()).narrowed_to(names)
}

// All that both commands print, write and end with, when the output is held up now and then.
fn transcript(sheet: Sheet, judge: Judge, seed: Int) -> Text {
  var previewed = copy judge, pauses = Pauses { judge, rng: random.new(seed) }
  seen = Stdout.out.size
  planned = with Drive = edit previewed { message_of(() => preview(sheet)) }
  applied = with Drive = edit previewed { message_of(() => apply(sheet, timeout, () => false)) }
  paused = with Drive, Stdout = edit pauses { message_of(() => apply(sheet, timeout, () => false)) }
  "{Stdout.out[seen..].utf8_lossy()} {planned} {applied} {paused} {pauses.judge.log}"
}

test "whatever a drive rounds or resets, and whenever it starts, it's sent nothing unsafe" {
  var rng = random.new(3), successes = 0
  for _ in 0..1000 {
    var judge = random_judge(edit rng)
    sheet = sheet_file.parse(judge.file())
    if is_brought_to_match(edit judge, sheet) { successes += 1 }
  }

  expect 200 < successes < 800
}

test "whether or not a drive resets as declared, it's sent nothing unsafe" {
  var rng = random.new(9), successes = 0
  for _ in 0..2000 {
    var judge = random_judge(edit rng)
    judge.declared = random_resets(edit rng, judge.knobs)
    judge.side_effects.append(judge.declared.filter(_ => rng.below(4) > 0))
    sheet = sheet_file.parse(judge.file())
    if is_brought_to_match(edit judge, sheet) { successes += 1 }
  }

  expect 400 < successes < 1600
}

test "whatever a drive does, it's only sent named settings, and nothing unsafe" {
  var rng = random.new(11), successes = 0, left_wrong = 0
  for _ in 0..2000 {
    var judge = random_judge(edit rng)
    judge.writes_until_start = rng.below(6)
    judge.declared = random_resets(edit rng, judge.knobs)
    judge.side_effects.append(judge.declared.filter(_ => rng.below(4) > 0))
    sheet = judge.name_some(edit rng)
    if not is_brought_to_match(edit judge, sheet) { continue }
    successes += 1
    if judge.knobs.any(knob => not Knob { ..knob, is_left_out: false }.is_right()) {
      left_wrong += 1
    }
  }

  expect 400 < successes < 1600 and left_wrong > 200
}

test "whatever stops a run that has written, its message ends with each broken limit, once" {
  var rng = random.new(6), endings = List<Text>()
  for _ in 0..4000 {
    var judge = random_judge(edit rng), turns = 0
    judge.silent_at = rng.below(30)
    judge.refuses_at = rng.below(10)
    if rng.below(4) == 0 { judge.links.append(copy judge.links) }
    sheet = sheet_file.parse(judge.file())
    stops_at = rng.below(10)
    loses_output_at = rng.below(10)
    Stdout.lost = false
    message = with Drive = edit judge {
      message_of(() => apply(sheet, timeout, () => {
        turns += 1
        Stdout.lost = turns == loses_output_at
        turns == stops_at
      }))
    }

    if judge.log.is_empty() { continue }
    has_read_back = judge.is_read_back or judge.log.size > 1
    var broken = List<Text>()
    for link in judge.links {
      if has_read_back and not link.holds(judge.last_listed) {
        broken.push_unique("the drive breaks {link.text()}")
      }
    }

    expect message.count("the drive breaks") == broken.size
    expect message.ends_with(broken.join(", and "))
    if not broken.is_empty() { endings.push(message) }
  }

  for reason in ["interrupted", "answer", "keep", "refused", "motor", "output", "no safe order"] {
    expect endings.any(message => message.contains(reason))
  }

  expect endings.any(message => message.contains("may have been written"))
}

test "whichever settings a write turns into words, the run ends with all that its listing shows" {
  var rng = random.new(13), named = 0, unknown = 0, refused = 0
  for _ in 0..4000 {
    var judge = random_judge(edit rng)
    every_knob = List.filled_by(judge.knobs.size, at => at)
    judge.words = every_knob.filter(_ => rng.below(3) == 0)
    judge.words_after = 1 + rng.below(3)
    judge.refuses_at = rng.below(8)
    file = judge.file()
    message = with Drive = edit judge { message_of(() => apply_file(file)) }
    if judge.words.is_empty() or judge.log.size < judge.words_after { continue }
    expect judge.log.size == judge.words_after

    var reasons: List<Text> = [
      "the drive shows no number for k{judge.words.map(at => "{at}").join(", k")}",
    ]
    name = judge.log[judge.log.size - 1].cut(':').0
    if judge.refuses_at == judge.log.size {
      reasons = ["the drive refused {name}: no"]
      refused += 1
    }

    for link in judge.links.filter(link => not link.holds(judge.knobs)) {
      if judge.words.has(link.low) or judge.words.has(link.high) {
        unknown += 1
      } else {
        reasons.push_unique("the drive breaks {link.text()}")
        named += 1
      }
    }

    expect message == reasons.join(", and ")

    // The output ends with that write's report, which has each number that went.
    lines = Stdout.out.split_off(0).utf8_lossy().lines().map(line => copy line)
    start = lines.find_last_where(line => not line.starts_with(" ")) else panic("there's a plan")
    expect lines[start].starts_with("{name}: was ")
    expect lines[start..].count(line => line.contains("now reads nothing")) == judge.words.size
  }

  expect named > 20 and unknown > 20 and refused > 20
}

test "a drive is read again just when the pauses since its last reading add up to too long" {
  sim.set_max_delay(0ms)  // Some pauses add up to exactly the timeout.
  var rng = random.new(7), stopped = 0, resumed = 0
  for seed in 0..2000 {
    var pauses = Pauses { judge: random_judge(edit rng), rng: random.new(seed) }
    for edit knob in pauses.judge.knobs { knob.is_watched = rng.below(4) == 0 }
    file = pauses.judge.file()
    message = with Drive, Stdout = edit pauses { message_of(() => apply_file(file)) }
    if not pauses.changed.is_empty() {
      reason = "{pauses.changed.join(", ")} changed while the output was held up"
      broken = pauses.judge.links
        .filter(link => not pauses.judge.log.is_empty() and not link.holds(pauses.judge.knobs))
        .map(link => ", and the drive breaks {link.text()}")
      expect message == reason + Set.of(broken).keys().join("")
      stopped += 1
    } else if pauses.is_listed_again {
      // It's only read again for a write, which nothing else can then have stopped.
      expect message.starts_with("the motor has to be stopped")
    } else {
      expect not message.contains("held up")
    }

    resumed += pauses.resumed
  }

  expect stopped > 100 and resumed > 100
}

test "apply succeeds if plan does, and otherwise writes nothing and gives the same reason" {
  var rng = random.new(4), changed = 0, out_of_reach = 0, held_up = 0
  for _ in 0..4000 {
    var judge = steady_judge(edit rng)
    file = judge.file()
    start = copy judge.knobs
    planned = with Drive = edit judge { message_of(() => preview_of(file)) }
    applied = with Drive = edit judge { message_of(() => apply_file(file)) }
    expect applied == planned

    // A knob that's right is never written, so a link between two of them stays as it is.
    lasting = judge.links
      .filter(link => start[link.low].is_right() and start[link.high].is_right())
      .filter(link => not link.holds(start))
    if planned == succeeded {
      expect judge.knobs.all(knob => knob.is_right())
      expect judge.links.all(link => link.holds(judge.knobs))
      if judge.knobs != start { changed += 1 }
    } else if lasting.is_empty() {
      expect judge.knobs == start
      expect planned.starts_with("there's no safe order") or planned.starts_with("the motor has")
      held_up += 1
    } else {
      expect judge.knobs == start
      expect planned == lasting.map(link => "the drive breaks {link.text()}").join(", and ")
      out_of_reach += 1
    }
  }

  expect changed > 300 and out_of_reach > 200 and held_up > 200
}

test "the lines that plan prints are the writes that apply then makes, in that order" {
  var rng = random.new(5), reordered = 0
  for _ in 0..1000 {
    var judge = steady_judge(edit rng)
    file = judge.file()
    seen = Stdout.out.size
    with Drive = edit judge { preview_of(file) } catch _ { continue }
    lines = Stdout.out[seen..].utf8_lossy().lines().map(line => copy line.cut(',').0)
    with Drive = edit judge { apply_file(file) }
    if judge.log.is_empty() {
      expect lines == ["The drive matches the file."]
    } else {
      expect lines[0] == "Plan:"
      expect lines[1..] == List.filled_by(judge.log.size, at => "  {at + 1}. {judge.log[at]}")
    }

    if not judge.log.is_sorted() { reordered += 1 }
  }

  expect reordered > 10
}

test "on a drive that resets as declared, apply makes just the writes that plan prints, or none" {
  var rng = random.new(10), restored = 0, rewritten = 0, refused = 0
  for _ in 0..6000 {
    var judge = steady_judge(edit rng)
    judge.declared = random_resets(edit rng, judge.knobs)
    judge.side_effects = judge.declared
    file = judge.file()
    wrong = judge.knobs.count(knob => not knob.is_right())
    seen = Stdout.out.size
    planned = with Drive = edit judge { message_of(() => preview_of(file)) }
    lines = Stdout.out[seen..].utf8_lossy().lines().map(line => copy line.cut(',').0)
    applied = with Drive = edit judge { message_of(() => apply_file(file)) }
    expect applied == planned and not Stdout.out[seen..].contains("New plan")
    if planned != succeeded {
      expect judge.log.is_empty()
      refused += 1
      continue
    }

    expect judge.knobs.all(knob => knob.is_right())
    expect lines[1..].filter(line => not line.starts_with("     resets "))
      == List.filled_by(judge.log.size, at => "  {at + 1}. {judge.log[at]}")
    if judge.log.size > wrong { restored += 1 }
    if Set.of(judge.log.map(write => copy write.cut(':').0)).size < judge.log.size {
      rewritten += 1
    }
  }

  expect restored > 100 and rewritten > 10 and refused > 500
}

test "naming settings is like cutting down the file, except that no need for a stop is lost" {
  sim.set_max_delay(0ms)  // Some pauses add up to exactly the timeout.
  var rng = random.new(12), successes = 0, stopped = 0
  for seed in 0..2000 {
    var judge = steady_judge(edit rng)
    judge.declared = random_resets(edit rng, judge.knobs)
    judge.side_effects = judge.declared.filter(_ => rng.below(4) > 0)
    sheet = judge.name_some(edit rng)
    var cut_down = copy judge
    for edit knob in cut_down.knobs { knob.is_watched = knob.is_watched or knob.is_left_out }
    cut_down.declared = judge.declared.filter(reset => not judge.knobs[reset.cause].is_left_out)

    // A write that resets a setting which needs a stop goes on needing one itself.
    var marked = Set<Int>()
    for reset in cut_down.declared {
      knob = judge.knobs[reset.knob]
      if knob.is_left_out and knob.needs_stop and not judge.knobs[reset.cause].needs_stop {
        cut_down.knobs[reset.cause].needs_stop = true
        marked.add(reset.cause)
      }
    }

    // No file can say that without also passing the need on to a write that resets this one.
    if cut_down.declared.any(reset => marked.has(reset.knob)) { continue }

    named = transcript(sheet, judge, seed)
    expect named.replace("The named settings match", "The drive matches")
      == transcript(sheet_file.parse(cut_down.file()), judge, seed)
    if named.contains("The named settings match") { successes += 1 }
    if named.contains("changed while the output was held up") { stopped += 1 }
  }

  expect successes > 500 and stopped > 20
}
