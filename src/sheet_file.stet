// Reads a settings file, or a drive file for the simulator. README.md describes both.
import scan { Scanner }
import ./limits { Factor, Limit, Term }
import ./resets { Declared, Reset }
import ./sheet { Sheet, Target, has_distinct_names, is_declared }
import ./values { Direction, Rounding, Step, Value, Values }

pub data BadLine { number: Int, message: Text }
data Mistake { message: Text }

const name_chars = ascii_set_where(c => c is 'a'..='z' | 'A'..='Z' | '0'..='9' | '_' | '.')
const number_chars = ascii_set("0123456789.")
const byte_order_mark: Str = "\u{feff}"

// The lines read so far. Its limits and resets may still name settings that haven't been declared.
type Draft {
  targets: List<Target> = [],
  watched: List<Text> = [],
  limits: List<Limit> = [],
  resets: List<Declared> = [],
  names: Set<Text> = Set(),
  // The number of the line that each of `watched`, `limits` and `resets` came from.
  watch_lines: List<Int> = [],
  limit_lines: List<Int> = [],
  reset_lines: List<Int> = [],
}
  claim has_distinct_names(@targets)
  claim every name: Text { @names.has(name) == is_declared(name, @targets, @watched) }

pub fn parse(text: Str) -> Sheet {
  var draft = Draft {}
  for index, line in split_lines(text) { draft.read_line(line, index + 1) }

  // A limit or a reset may come before the settings that it names, so these are checked last.
  draft.check_limits()
  draft.check_resets()
  Sheet.new(draft.targets, draft.watched, draft.limits, draft.resets, draft.names.keys())
}

// The sheet has the values that a drive starts with. Its resets are kept apart, since unlike a
// settings file's they may repeat a pair or form a loop.
pub data DriveFile { sheet: Sheet, side_effects: List<Declared> }

pub fn parse_drive(text: Str) -> DriveFile {
  claim if succeeds { result.sheet.watched.is_empty() }

  // A drive file may begin with up to four byte-order marks, and `split_lines` only drops two.
  lines = split_lines(text.trim_prefix(byte_order_mark.repeat(2)))

  // Here a wrong `writing` line is only given if the file has no other kind of mistake.
  var draft = Draft {}, bad_resets = List<BadLine>()
  for index, line in lines {
    draft.read_line(line, index + 1) catch bad {
      if is_reset(line) { bad_resets.push(bad) } else { fail bad }
    }
  }

  draft.check_limits()
  if not draft.watched.is_empty() {
    fail BadLine {
      number: draft.watch_lines[0],
      message: "each of a drive's settings needs a value to start with",
    }
  }

  for at, Declared { cause, reset } in draft.resets {
    if not draft.names.has(cause) or not draft.names.has(reset.setting) {
      number = draft.reset_lines[at]
      bad_resets.push(BadLine { number, message: "both settings need a `set` line" })
    }
  }

  if bad_resets.min_by(bad => bad.number) is some(first) { fail first }
  sheet = Sheet.new(draft.targets, draft.watched, draft.limits, [], draft.names.keys())
  DriveFile { sheet, side_effects: draft.resets }
}

// What's left of a line that was cut is often a valid line, with another value or no `needs stop`.
pub fn check_last_line(contents: [u8]) {
  lines = contents.strip_prefix(byte_order_mark) else contents
  if lines.last() is some(last) and last != '\n' {
    fail BadLine {
      number: lines.count(byte => byte == '\n') + 1,
      message: "this line has no line break, so the file may be cut short",
    }
  }
}

// Refuses any other line break. An editor may show one as a new line, which a comment would
// swallow.
pub fn split_lines(text: Str) -> List<Str> {
  lines = text.trim_prefix(byte_order_mark).lines()
  if lines.find_where(line => line.trim().char_list().any(is_line_break)) is some(index) {
    fail BadLine { number: index + 1, message: "a line has to end with LF or CR LF" }
  }

  lines
}

fn is_line_break(char: Char) -> Bool {
  char is '\r' | '\u{b}' | '\u{c}' | '\u{85}' | '\u{2028}' | '\u{2029}'
}

fn Draft.check_limits(self) {
  approved = Map.of(@targets, target => (copy target.name, target.approved))
  rounded = Map.of(@targets, target => (copy target.name, target.rounded))
  for at, limit in @limits {
    check_limit(limit, @names, approved, rounded) catch e {
      fail BadLine { number: @limit_lines[at], message: e.message }
    }
  }
}

fn check_limit(limit: Limit, names: Set<Text>, approved: Values, rounded: Values) {
  proved require every name, _ in approved { rounded.has(name) }

  if limit.terms.first_where(term => not names.has(term.name)) is some(unknown) {
    fail Mistake { message: "{unknown.name} has no `set` or `watch` line" }
  }

  if not limit.is_covered_by(approved) { return }  // It depends on what the drive holds.
  if not limit.holds(approved) { fail Mistake { message: "the values break {limit.text}" } }
  if not limit.holds(rounded) {
    fail Mistake { message: "once they're rounded, the values break {limit.text}" }
  }
}

fn Draft.check_resets(self) {
  loop_at = resets.find_loop(@resets)
  watched = Set.of(@watched)
  var pairs = Set<(Text, Text)>()
  for at, Declared { cause, reset } in @resets {
    message: Text = if not @names.has(cause) or watched.has(cause) {
      "{cause} has no `set` line"
    } else if not @names.has(reset.setting) {
      "{reset.setting} has no `set` or `watch` line"
    } else if not pairs.put((cause, reset.setting)) {
      "{cause} already resets {reset.setting}"
    } else if loop_at == at {
      "the resets form a loop"
    } else {
      continue
    }

    fail BadLine { number: @reset_lines[at], message }
  }
}

fn Draft.read_line(edit self, line: Str, number: Int) {
  var s = scan.new(line, scan.Comments { line: "#" })
  if s.skip_to_token() is none { return }
  read_declaration(edit s, edit self) catch e { fail BadLine { number, message: e.message } }
  @watch_lines.grow_to(@watched.size, number)
  @limit_lines.grow_to(@limits.size, number)
  @reset_lines.grow_to(@resets.size, number)
}

fn read_declaration(edit s: Scanner, edit draft: Draft) {
  if eat_keyword(edit s, "set") {
    name = read_new_name(edit s, draft.names)
    draft.targets.push(read_target(edit s, name))
    draft.names.add(name)
  } else if eat_keyword(edit s, "watch") {
    name = read_new_name(edit s, draft.names)
    draft.watched.push(name)
    draft.names.add(name)
  } else if eat_keyword(edit s, "limit") {
    draft.limits.append(read_limits(edit s))
  } else if is_reset(s.rest) {
    draft.resets.push(parse_reset(s.rest))
    return  // That took the whole line.
  } else {
    fail Mistake { message: "expected set, watch, limit or writing" }
  }

  if s.skip_to_token() is not none { fail Mistake { message: "didn't expect {s.rest.trim()}" } }
}

fn is_reset(line: Str) -> Bool { line.words().first() == "writing" }

// Unlike the other lines, this one is split into words at whitespace. Its value may be spelled in
// any way that a drive's reading may, such as `1e3` or `+5`.
fn parse_reset(line: Str) -> Declared {
  if line.cut('#').0.words().list() is ["writing", cause, "resets", setting, "to", spelled]
      and values.parse(spelled) is some(value) {
    return Declared { cause, reset: Reset { setting, value } }
  }

  fail Mistake { message: "expected `writing NAME resets NAME to VALUE`" }
}

// Reads what follows the name in `set max_speed = 1654, rounds to 10, needs stop`.
fn read_target(edit s: Scanner, take name: Text) -> Target {
  claim if succeeds { result.name == name }

  if not s.eat_token("=") { fail Mistake { message: "expected = after {name}" } }
  approved = read_value(edit s)
  var rounding: Rounding? = none, needs_stop = false
  while s.eat_token(",") {
    if rounding is none and eat_keyword(edit s, "rounds") {
      rounding = read_rounding(edit s)
    } else if eat_keyword(edit s, "needs") and eat_keyword(edit s, "stop") {
      needs_stop = true
    } else {
      fail Mistake { message: "expected one `rounds to STEP`, or `needs stop`" }
    }
  }

  Target.new(name, approved, rounding, needs_stop) catch e {
    problem = match e {
      :tie => "is halfway between steps, so say if it rounds up or down"
      :out_of_range => "rounds out of range"
    }

    fail Mistake { message: "{values.show(approved)} {problem}" }
  }
}

fn read_rounding(edit s: Scanner) -> Rounding {
  direction: Direction = if eat_keyword(edit s, "down") {
    :down
  } else if eat_keyword(edit s, "up") {
    :up
  } else {
    :nearest
  }

  if not eat_keyword(edit s, "to") { fail Mistake { message: "expected `to` and a step" } }
  step = Step.of(read_value(edit s)) else fail Mistake { message: "a step has to be above 0" }
  Rounding { step, direction }
}

// One side of a comparison.
data Sum { text: Text = "", terms: List<Term> = [], constant: Value = 0 }

// A symbol comes before any that's a prefix of it.
table Comparison | symbol: Str | is_rising: Bool | is_strict: Bool {
  at_most        | "<="        | true            | false
  below          | "<"         | true            | true
  at_least       | ">="        | false           | false
  above          | ">"         | false           | true
}

// Reads a chain such as `0 <= min_speed < max_speed`, which is a limit for each comparison.
fn read_limits(edit s: Scanner) -> List<Limit> {
  var limits = List<Limit>(), left = read_sum(edit s)
  while read_comparison(edit s) is some(comparison) {
    right = read_sum(edit s)
    text = "{left.text} {comparison.symbol} {right.text}"
    excess = if comparison.is_rising { subtract(right, left) } else { subtract(left, right) }
    limits.push(Limit {
      text,
      terms: excess.terms,
      constant: excess.constant,
      is_strict: comparison.is_strict,
    })

    left = right
  }

  if limits.is_empty() { fail Mistake { message: "expected <=, <, >= or >" } }
  limits
}

fn read_comparison(edit s: Scanner) -> Comparison? {
  for comparison in Comparison.all {
    if s.eat_token(comparison.symbol) { return comparison }
  }

  none
}

fn read_sum(edit s: Scanner) -> Sum {
  _ = s.skip_to_token()
  start = s.offset()
  var sum = Sum {}, is_negative = s.eat_token("-")
  loop {
    part = read_product(edit s)
    sum = if is_negative { subtract(sum, part) } else { add(sum, part) }
    is_negative = s.eat_token("-")
    if not is_negative and not s.eat_token("+") { break }
  }

  // Looking for another part has skipped any comment.
  Sum { ..sum, text: s.text_since(start).cut('#').0.trim() }
}

// Reads `100`, `max_speed` or `1.5 * max_speed`.
fn read_product(edit s: Scanner) -> Sum {
  if is_at_name(edit s) {
    return Sum { terms: [Term { factor: 1, name: read_name(edit s) }] }
  }

  number = read_value(edit s)
  if not s.eat_token("*") { return Sum { constant: number } }
  factor = Factor.of(number) else fail Mistake { message: "a factor has to be within a million" }
  Sum { terms: [Term { factor, name: read_name(edit s) }] }
}

fn add(take a: Sum, b: Sum) -> Sum {
  constant = Value.of(a.constant + b.constant)
    else fail Mistake { message: "the numbers add up to more than a trillion" }
  Sum { terms: a.terms + b.terms, constant }
}

fn subtract(take a: Sum, b: Sum) -> Sum {
  terms = b.terms.map(term => Term { factor: -term.factor, name: term.name })
  add(a, Sum { terms, constant: -b.constant })
}

fn read_new_name(edit s: Scanner, names: Set<Text>) -> Text {
  name = read_name(edit s)
  if names.has(name) { fail Mistake { message: "{name} is declared twice" } }
  name
}

fn read_name(edit s: Scanner) -> Text {
  if not is_at_name(edit s) { fail Mistake { message: "expected a setting's name" } }
  copy s.eat_word(name_chars)
}

fn is_at_name(edit s: Scanner) -> Bool { s.skip_to_token() is some(first) and first.is_letter() }

fn read_value(edit s: Scanner) -> Value {
  sign = if s.eat_token("-") { "-" } else { "" }
  values.parse("{sign}{s.eat_word(number_chars)}")
    else fail Mistake { message: "expected a number within a trillion, of at most 6 decimals" }
}

fn eat_keyword(edit s: Scanner, keyword: Str) -> Bool { s.eat_keyword(keyword, name_chars) }
