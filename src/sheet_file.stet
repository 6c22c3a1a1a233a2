// Reads a settings file. README.md describes the format.
import scan { Scanner }
import ./sheet { Sheet, Target }
import ./values { Direction, Rounding, Step, Value }

pub data BadLine { number: Int, message: Text }
data Mistake { message: Text }

const name_chars = ascii_set_where(c => c is 'a'..='z' | 'A'..='Z' | '0'..='9' | '_' | '.')
const number_chars = ascii_set("0123456789.")
const byte_order_mark: Str = "\u{feff}"

pub fn parse(text: Str) -> Sheet {
  var sheet = Sheet {}, names = Set<Text>()
  for index, line in text.trim_prefix(byte_order_mark).lines() {
    var s = scan.new(line, scan.Comments { line: "#" })
    if s.skip_to_token() is none { continue }
    read_declaration(edit s, edit sheet, edit names) catch e {
      fail BadLine { number: index + 1, message: e.message }
    }
  }

  sheet
}

fn read_declaration(edit s: Scanner, edit sheet: Sheet, edit names: Set<Text>) {
  if eat_keyword(edit s, "set") {
    name = read_new_name(edit s, edit names)
    sheet.targets.push(read_target(edit s, name))
  } else if eat_keyword(edit s, "watch") {
    sheet.watched.push(read_new_name(edit s, edit names))
  } else {
    fail Mistake { message: "expected set or watch" }
  }

  if s.skip_to_token() is not none { fail Mistake { message: "didn't expect {s.rest.trim()}" } }
}

// Reads what follows the name in `set max_speed = 1654, rounds to 10, needs stop`.
fn read_target(edit s: Scanner, take name: Text) -> Target {
  if not s.eat_token("=") { fail Mistake { message: "expected = after {name}" } }
  approved = read_value(edit s)
  var target = Target { name, approved, rounded: approved }
  while s.eat_token(",") {
    if target.rounding is none and eat_keyword(edit s, "rounds") {
      rounding = read_rounding(edit s)
      target.rounded = round(approved, rounding)
      target.rounding = rounding
    } else if eat_keyword(edit s, "needs") and eat_keyword(edit s, "stop") {
      target.needs_stop = true
    } else {
      fail Mistake { message: "expected one `rounds to STEP`, or `needs stop`" }
    }
  }

  target
}

fn read_rounding(edit s: Scanner) -> Rounding {
  direction: Direction = if eat_keyword(edit s, "down") {
    :down
  } else if eat_keyword(edit s, "up") {
    :up
  } else {
    :nearest
  }

  if not eat_keyword(edit s, "to") { fail Mistake { message: "expected `to` and a step" } }
  step = Step.of(read_value(edit s)) else fail Mistake { message: "a step has to be above 0" }
  Rounding { step, direction }
}

fn round(approved: Value, rounding: Rounding) -> Value {
  shown = values.show(approved)
  if rounding.is_tie(approved) {
    fail Mistake { message: "{shown} is halfway between steps, so say if it rounds up or down" }
  }

  rounding.round(approved) else fail Mistake { message: "{shown} rounds out of range" }
}

fn read_new_name(edit s: Scanner, edit names: Set<Text>) -> Text {
  name = read_name(edit s)
  if names.has(name) { fail Mistake { message: "{name} is declared twice" } }
  names.add(name)
  name
}

fn read_name(edit s: Scanner) -> Text {
  if not is_at_name(edit s) { fail Mistake { message: "expected a setting's name" } }
  copy s.eat_word(name_chars)
}

fn is_at_name(edit s: Scanner) -> Bool { s.skip_to_token() is some(first) and first.is_letter() }

fn read_value(edit s: Scanner) -> Value {
  sign = if s.eat_token("-") { "-" } else { "" }
  values.parse("{sign}{s.eat_word(number_chars)}")
    else fail Mistake { message: "expected a number within a trillion, of at most 6 decimals" }
}

fn eat_keyword(edit s: Scanner, keyword: Str) -> Bool { s.eat_keyword(keyword, name_chars) }
