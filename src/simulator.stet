// A simulated drive, from the bytes typed at its console to the bytes that it shows.
import ./limits { Change }
import ./safety { Motor }
import ./sheet { Sheet }
import ./sheet_file { BadLine }
import ./values { Value, Values }

const prompt: Str = "drive> "

// A side effect: each accepted write of `cause` puts `value` in `setting`.
data Reset { cause: Text, setting: Text, value: Value }

pub type Simulator {
  sheet: Sheet,
  resets: List<Reset>,
  pub readonly values: Values,
  pub motor: Motor = :stopped,
  pub writes: List<Text> = [],  // Each `set` command that has come, with its answer.
  line: Text = "",
}
  claim every limit in @sheet.limits { limit.is_covered_by(@values) }

// A drive file is a settings file whose values are the ones that the drive starts with. It may also
// have lines such as `writing motor_type resets motor_current to 100`.
pub fn parse(text: Str) -> Simulator {
  lines = sheet_file.split_lines(text)
  sheet = sheet_file.parse(lines.map(line => if is_reset(line) { "" } else { line }).join("\n"))
  if not sheet.watched.is_empty() {
    index = lines.find_where(is_watch) else panic("a watched setting has a line")
    fail BadLine {
      number: index + 1,
      message: "each of a drive's settings needs a value to start with",
    }
  }

  values = Map.of(sheet.targets, target => (copy target.name, target.rounded))
  var resets = List<Reset>()
  for index, line in lines {
    number = index + 1
    if not is_reset(line) { continue }
    reset = parse_reset(line)
      else fail BadLine { number, message: "expected `writing NAME resets NAME to VALUE`" }
    if not values.has(reset.cause) or not values.has(reset.setting) {
      fail BadLine { number, message: "both settings need a `set` line" }
    }

    resets.push(reset)
  }

  Simulator { sheet, resets, values }
}

fn is_watch(line: Str) -> Bool {
  (not sheet_file.parse(line).watched.is_empty()) catch _ { false }
}

fn is_reset(line: Str) -> Bool { line.words().first() == "writing" }

fn parse_reset(line: Str) -> Reset? {
  ["writing", cause, "resets", setting, "to", value] =
    line.cut('#').0.words().list() else return none
  Reset { cause, setting, value: try values.parse(value) }
}

// Takes what was typed, and returns what the console shows in response.
pub fn Simulator.receive(edit self, typed: [u8]) -> Text {
  var shown = ""
  for key in typed {
    match key {
      '\r' | '\n' => {
        command = replace(edit @line, "")
        for line in @answer(command) { shown.add("\r\n{line}") }
        shown.add("\r\n{prompt}")
      }
      0x15 => {  // Ctrl-U
        @line.clear()
        shown.add("\r\n{prompt}")
      }
      // Terminals send either of these for Backspace.
      0x08 | 0x7f => if @line.pop() is not none { shown.add("\u{8} \u{8}") }
      ' '..='~' => {
        @line.push(key)
        shown.push(key)
      }
      else => {}
    }
  }

  shown
}

fn Simulator.answer(edit self, command: Str) -> List<Text> {
  match command.words().list() {
    [] => []
    ["list"] => @values.map((name, value) => "{name} = {values.show(value)}")
    ["status"] => ["motor {@motor.name}"]
    ["set", name, value] => {
      answer: Text = if @store(name, value) is some(refusal) { "ERR {refusal}" } else { "OK" }
      @writes.push("{command}: {answer}")
      [answer]
    }
    else => ["ERR the commands are list, status and set NAME VALUE"]
  }
}

// Returns why the drive refuses, or none once it has stored the value.
fn Simulator.store(edit self, name: Str, typed: Str) -> Text? {
  setting = @sheet.targets.first_where(target => target.name == name) else return "no such setting"
  var value = values.parse(typed) else return "not a number"
  if setting.rounding is some(rounding) { value = rounding.round(value) else return "out of range" }
  if setting.needs_stop and @motor is :running { return "the motor is running" }
  for limit in @sheet.limits {
    if limit.names(name) and not limit.holds(@values, Change { name, value }) {
      return "it would break {limit.text}"
    }
  }

  @values[name] = value
  for reset in @resets {
    if reset.cause == name { @values[reset.setting] = reset.value }
  }

  none
}
