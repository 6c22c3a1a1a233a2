// A simulated drive, from the bytes typed at its console to the bytes that it shows.
import ./limits { Change }
import ./resets { Declared }
import ./safety { Motor }
import ./sheet { Sheet }
import ./sheet_file { DriveFile }
import ./values { Values }

const prompt: Str = "drive> "

pub type Simulator {
  sheet: Sheet,
  side_effects: List<Declared>,
  pub readonly values: Values,
  pub motor: Motor = :stopped,
  pub writes: List<Text> = [],  // Each `set` command that has come, with its answer.
  line: Text = "",
}
  claim every limit in @sheet.limits { limit.is_covered_by(@values) }

pub fn parse(text: Str) -> Simulator {
  DriveFile { sheet, side_effects } = sheet_file.parse_drive(text)
  values = Map.of(sheet.targets, target => (copy target.name, target.rounded))
  Simulator { sheet, side_effects, values }
}

// Takes what was typed, and returns what the console shows in response.
pub fn Simulator.receive(edit self, typed: [u8]) -> Text {
  var shown = ""
  for key in typed {
    match key {
      '\r' | '\n' => {
        command = replace(edit @line, "")
        for line in @answer(command) { shown.add("\r\n{line}") }
        shown.add("\r\n{prompt}")
      }
      0x15 => {  // Ctrl-U
        @line.clear()
        shown.add("\r\n{prompt}")
      }
      // Terminals send either of these for Backspace.
      0x08 | 0x7f => if @line.pop() is not none { shown.add("\u{8} \u{8}") }
      ' '..='~' => {
        @line.push(key)
        shown.push(key)
      }
      else => {}
    }
  }

  shown
}

fn Simulator.answer(edit self, command: Str) -> List<Text> {
  match command.words().list() {
    [] => []
    ["list"] => @values.map((name, value) => "{name} = {values.show(value)}")
    ["status"] => ["motor {@motor.name}"]
    ["set", name, value] => {
      answer: Text = if @store(name, value) is some(refusal) { "ERR {refusal}" } else { "OK" }
      @writes.push("{command}: {answer}")
      [answer]
    }
    else => ["ERR the commands are list, status and set NAME VALUE"]
  }
}

// Returns why the drive refuses, or none once it has stored the value.
fn Simulator.store(edit self, name: Str, typed: Str) -> Text? {
  setting = @sheet.targets.first_where(target => target.name == name) else return "no such setting"
  var value = values.parse(typed) else return "not a number"
  if setting.rounding is some(rounding) { value = rounding.round(value) else return "out of range" }
  if setting.needs_stop and @motor is :running { return "the motor is running" }
  for limit in @sheet.limits {
    if limit.names(name) and not limit.holds(@values, Change { name, value }) {
      return "it would break {limit.text}"
    }
  }

  @values[name] = value
  for declared in @side_effects {
    if declared.cause == name { @values[declared.reset.setting] = declared.reset.value }
  }

  none
}
