import sim
import ./simulator { Simulator }

// A simulated drive at the end of a line that may be slow or noisy.
type Cable {
  drive: Simulator = simulator.parse("set speed = 100\nset mode = 1, needs stop"),
  shown: List<u8> = [],
  chunk_size: Size = 4096,
  noise_in: (Text, Text) = ("", ""),   // Replaces some text on its way to the drive.
  noise_out: (Text, Text) = ("", ""),  // The same, on its way back.
  keys: Int = 0,                       // how many have been typed
  misheard: (Int, Text)? = none,       // The number of one key, and what the drive hears for it.
}

fn with_noise(bytes: [u8], noise: (Text, Text)) -> List<u8> {
  if noise.0.is_empty() { copy bytes } else { bytes.replace(noise.0, noise.1) }
}

Cable is Wire {
  fn send(edit self, bytes: [u8]) -> Wire.send {
    var heard = List<u8>()
    for key in with_noise(bytes, @noise_in) {
      if @misheard is some((at, other)) and at == @keys {
        heard.extend(other)
      } else {
        heard.push(key)
      }

      @keys += 1
    }

    @shown.append(with_noise(@drive.receive(heard), @noise_out))
    :sent
  }

  fn receive(edit self) -> Wire.receive {
    if @shown.is_empty() {
      _ = tasks.sleep(forever)
      return :timed_out
    }

    rest = @shown.split_off(min(@chunk_size, @shown.size))
    :ok(replace(edit @shown, rest))
  }
}

with Wire = Cable {}

test "each command works, however the answers are split" {
  Wire.chunk_size = each(1, 3, 4096)
  session = Session.start(1s)
  expect session.set("speed", -12.5) is :accepted
  expect session.list() is :ok(listed) and listed.get("speed") == -12.5 and listed.size == 2
  expect session.status() is :ok(:stopped)
  Wire.drive.motor = :running
  expect session.status() is :ok(:running)
  expect session.set("mode", 2) is :refused("the motor is running")
}

test "a half-typed command isn't run, and old answers aren't believed" {
  _ = Wire.send("status\rset speed 1")
  Wire.drive.motor = :running
  Wire.chunk_size = each(1, 4096)
  expect Session.start(1s).status() is :ok(:running)
  expect Wire.drive.writes.is_empty()
}

test "a command that's damaged on its way is dropped, and not entered" {
  session = Session.start(1s)
  Wire.noise_in = ("150", each("950", "15", "1500", "50"))
  expect session.set("speed", 150) is :failed(:garbled(_) | :silent)
  _ = Wire.send("\r")
  expect Wire.drive.writes.is_empty()
}

test "so is one whose Enter is lost, or is heard as a digit" {
  session = Session.start(1s)
  Wire.noise_in = ("\r", each("", "5"))
  expect session.set("speed", 30) is :failed(:silent)
  expect is_nothing_typed() and Wire.drive.writes.is_empty()
}

// Gives each command once, and returns whether that ended on a fault.
fn ends_on_fault() -> Bool {
  session = Session.start(1s) catch _ { return true }
  session.list() is :failed(_)
    or session.status() is :failed(_)
    or session.set("speed", 30) is :failed(_)
}

// Whether Enter would only bring another prompt.
fn is_nothing_typed() -> Bool {
  var drive = copy Wire.drive
  drive.receive("\r") == "\r\ndrive> "
}

test "whichever key noise hits, a fault leaves nothing typed" {
  _ = Wire.drive.receive(each("", "set speed 9"))
  at = each(0..37)
  Wire.misheard = (at, each("", "5", "55", "\r", "\r5", "\u{15}", "\u{15}5", "\u{7f}"))
  Wire.chunk_size = each(1, 4096)
  if ends_on_fault() { expect is_nothing_typed() } else { expect Wire.keys == 37 }
}

test "so does one whose cause is in what the drive shows" {
  Wire.noise_out = (each("#", "drive> ", "list", "=", "stopped", "30", "OK"), each("", "?"))
  expect ends_on_fault() and is_nothing_typed()
}

test "an answer that makes no sense is a fault" {
  Wire.noise_out = ("stopped", "stopping")
  expect Session.start(1s).status() is :failed(:garbled("didn't expect `motor stopping`"))
  Wire.noise_out = ("OK", "0K")
  expect Session.start(1s).set("speed", 1) is :failed(:garbled("didn't expect `0K`"))
  Wire.noise_out = ("mode =", "speed =")
  expect Session.start(1s).list() is :failed(:garbled("it lists speed twice"))
  Wire.noise_out = ("mode =", "mode")
  expect Session.start(1s).list() is :failed(:garbled("didn't expect `mode 1`"))
  session = Session.start(1s)
  Wire.noise_out = ("drive> ", "drive> ALARM")
  expect session.list() is :failed(:garbled("didn't expect `ALARM`"))
}

test "a setting that isn't a number is left out" {
  Wire.noise_out = ("mode = 1", "mode = v2.1")
  expect Session.start(1s).list() is :ok(listed) and listed.keys() == ["speed"]
}

test "a device that isn't a drive is never sent Enter" {
  sim.set_max_delay(0ms)  // Otherwise the last Ctrl-U takes time.
  Wire.noise_out = ("drive> ", "$ ")
  started = Clock.monotonic()
  expect Session.start(3s) fails :silent
  expect Clock.monotonic() - started == 3s
  expect Wire.send.calls.all(call => not call.args.bytes.has('\r'))
}

test "a console that closes is a fault" {
  session = Session.start(1s)
  Wire.receive.answer_next(:closed)
  expect session.list() is :failed(:closed)
}

test "any value reaches its own setting, and reads back exactly" (value: Value) {
  session = Session.start(1s)
  expect session.set("speed", value) is :accepted
  expect session.list() is :ok(listed) and listed.get("speed") == value and listed.get("mode") == 1
}

test "a line of noise in a listing can't change the reading above it" (noise: List<u8>) {
  session = Session.start(1s)
  Wire.receive.answer_next(:ok(copy "list".bytes))
  Wire.receive.answer_next(:ok(concat(["\r\nspeed = 100\r\n", noise, "\r\nmode = 1\r\ndrive> "])))
  if session.list() is :ok(listed) { expect listed.get("speed") == 100 }
  expect Wire.drive.writes.is_empty()
}

test "a console that can't be typed at is a fault" {
  session = Session.start(1s)
  Wire.send.answer_next(:closed)
  expect session.set("speed", 1) is :failed(:closed)
  Wire.send.answer_next(:timed_out)
  expect Session.start(1s) fails :silent
  expect Wire.drive.writes.is_empty()
}

test "an answer that never ends is given up on" {
  for _ in 0..17 { Wire.receive.answer_next(:ok(List.filled(1 << 20, u8('x')))) }
  expect Session.start(1s) fails :garbled("its output doesn't end")
}
