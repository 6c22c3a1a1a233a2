// Speaks the drive's console language, which README.md describes.
import printf
import tasks
import ./drive { Drive, Fault }
import ./safety { Motor }
import ./values { Value, Values }

// The bytes to and from the drive.
pub port Wire {
  send(bytes: [u8]) within forever -> sent | closed
  receive() within forever -> ok(List<u8>) | closed
}

const prompt: Str = "\ndrive> "
const enter: Str = "\r"
const drop_line: Str = "\u{15}"  // Ctrl-U

// Far more than any list of settings. It stops a device that never shows a prompt filling memory.
const max_answer_bytes = 16 << 20

// `timeout` is the time that each command has, from its first key to the next prompt.
pub type Session { timeout: Duration }

// Gets the console to an empty line. Someone may have left half a command there, so this never
// presses Enter. And answers to an earlier run may still be on their way, so it types a marker and
// discards everything up to its echo.
pub fn Session.start(timeout: Duration) -> Session {
  claim before Wire.send(bytes) { not bytes.has('\r') and not bytes.has('\n') }
  claim if fails { is_line_dropped() }

  marker = "#{Random.below(1_000_000_000).zero_pad(9)}"
  tasks.limit_waits(timeout, () => {
    send("{drop_line}{marker}")
    _ = receive_until("{prompt}{marker}")
    send(drop_line)
    _ = receive_until(prompt)
  }) catch e {
    fail abandon_line(e)
  }

  Session { timeout }
}

pub Session is Drive {
  fn list(self) -> Drive.list {
    claim before Wire.send(bytes) { is_part_of(bytes, "list") }
    claim if result is :failed(_) { is_line_dropped() }

    // A reading is the drive's own answer to this call, and is never remembered or guessed.
    claim if result is :ok(listed) {
      last Session.ask returned answer
        and last parse_list(parsed) returned read
        and parsed == answer
        and identical(read, listed)
    }

    :ok(parse_list(@ask("list"))) catch e { :failed(abandon_line(e)) }
  }

  fn status(self) -> Drive.status {
    claim before Wire.send(bytes) { is_part_of(bytes, "status") }
    claim if result is :failed(_) { is_line_dropped() }

    // "Stopped" is the drive's own answer to this call, and is never remembered or guessed.
    claim if result is :ok(:stopped) { Session.ask returned "motor stopped" }

    :ok(parse_status(@ask("status"))) catch e { :failed(abandon_line(e)) }
  }

  fn set(self, name: Str, value: Value) -> Drive.set {
    claim before Wire.send(bytes) { is_part_of(bytes, "set {name} {values.show(value)}") }
    claim if result is :failed(_) { is_line_dropped() }

    // It's never tried again, since the reading and the motor's state would no longer be fresh.
    claim Session.ask.calls.size <= 1
    claim if result is :accepted { Session.ask returned "OK" }

    answer = @ask("set {name} {values.show(value)}") catch e { return :failed(abandon_line(e)) }
    if answer == "OK" { return :accepted }
    reason = answer.strip_prefix("ERR") else return :failed(abandon_line(unexpected(answer)))
    :refused(printf.replace_control_chars(reason.trim()))
  }
}

// All that's typed for a command: its text, Enter, and after a fault Ctrl-U.
spec fn is_part_of(typed: [u8], command: [u8]) -> Bool {
  typed == command or typed == enter or typed == drop_line
}

// The last key to be sent was Ctrl-U, so a drive that still hears has nothing typed.
spec fn is_line_dropped() -> Bool { last Wire.send(bytes) returned _ and bytes == drop_line }

fn Session.ask(self, command: Str) -> Text {
  // The command is typed once. Enter follows only if all that came back is its exact echo.
  claim before Wire.send(bytes) {
    if Wire.send.calls.size == 0 {
      bytes == command
    } else {
      bytes == enter and Wire.send.calls.size == 1 and received() == command
    }
  }

  answer = tasks.limit_waits(@timeout, () => {
    type_and_check(command)
    send(enter)
    receive_until(prompt)
  })

  copy answer.utf8_lossy().trim()
}

spec fn received() -> [u8] {
  Wire.receive.calls.flat_map(call => if call.result is some(:ok(bytes)) { bytes } else { [] })
}

// Types a command, and fails unless the drive echoes just that. Noise could have turned it into
// another valid command.
fn type_and_check(command: Str) {
  claim if succeeds { received() == command }

  send(command)
  var echo = List<u8>()
  while echo != command.bytes {
    echo.append(receive())
    if not command.bytes.starts_with(echo) {
      fail Fault.garbled("`{command}` was echoed as `{excerpt(echo.utf8_lossy())}`")
    }
  }
}

// Drops whatever a fault has left typed, in case someone presses Enter later. That's needed even
// once Enter has been sent, since noise can lose it or change it.
fn abandon_line(take fault: Fault) -> Fault {
  _ = tasks.uncanceled(1s, () => Wire.send(drop_line))
  fault
}

// Returns what came before `ending`, after which the drive has to be waiting for input.
fn receive_until(ending: Str) -> List<u8> {
  var shown = List<u8>()
  loop {
    searched = max(shown.size - ending.size, 0)
    shown.append(receive())
    if shown[searched..].find_bytes(ending) is some(at) {
      rest = shown.split_off(searched + at)
      if rest.size > ending.size { fail unexpected(rest[ending.size..].utf8_lossy()) }
      return shown
    }

    if shown.size > max_answer_bytes { fail Fault.garbled("its output doesn't end") }
  }
}

fn send(text: Str) {
  match Wire.send(text) {
    :sent => {}
    :closed | :malformed => fail Fault.closed
    :timed_out | :canceled => fail Fault.silent
  }
}

fn receive() -> List<u8> {
  match Wire.receive() {
    :ok(bytes) => bytes
    :closed | :malformed => fail Fault.closed
    :timed_out | :canceled => fail Fault.silent
  }
}

// Leaves out settings that aren't numbers, such as a firmware version.
fn parse_list(answer: Str) -> Values {
  var listed = Values(), names = Set<Text>()
  for line in answer.lines() {
    (before, some(shown)) = line.cut('=') else fail unexpected(line)
    name = printf.replace_control_chars(before.trim())
    if names.has(name) { fail Fault.garbled("it lists {excerpt(name)} twice") }
    if values.parse(shown.trim()) is some(value) { listed[name] = value }
    names.add(name)
  }

  listed
}

// Anything but a plain "stopped" or "running" is a fault, so that nothing is guessed about a motor.
fn parse_status(answer: Str) -> Motor {
  match answer {
    "motor stopped" => :stopped
    "motor running" => :running
    else => fail unexpected(answer)
  }
}

fn unexpected(text: Str) -> Fault { :garbled("didn't expect `{excerpt(text)}`") }

fn excerpt(text: Str) -> Text { printf.replace_control_chars(text.first_bytes(80)) }
