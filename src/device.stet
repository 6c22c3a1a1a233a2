// Opens a drive's console: a pseudo-terminal, or any other terminal device.
import exec
import io
import net
import ./console { Wire }
import ./tty

pub data CantOpen { reason: Text }

// The console is ours alone until this is dropped.
pub type Device { terminal: net.Conn, lock: io.Lock }

// The terminal is left raw afterward, since its echo would type the drive's output back at it.
pub fn open(path: Path) -> Device {
  // This comes first, because locking a mistyped path would create a file there.
  terminal = match Exec.open_stream(path, :both) {
    :ok(opened) => opened
    :failed(:invalid | :not_file) => fail CantOpen { reason: "it isn't a terminal" }
    :failed(cause) => fail CantOpen { reason: "{cause.error()}" }
  }

  :ok(modes) = Exec.modes(terminal) else fail CantOpen { reason: "it isn't a terminal" }

  // Two programs on one console would each act on readings that the other had made stale.
  lock = io.lock(path, 0s) catch e {
    fail CantOpen { reason: if e.reason is :busy { "another program is using it" } else { "{e}" } }
  }

  :done = Exec.set_modes(terminal, tty.raw(modes))
    else fail CantOpen { reason: "its modes can't be set" }
  Device { terminal, lock }
}

pub Device is Wire {
  fn send(self, bytes: [u8]) -> Wire.send {
    // Just these bytes are written, and only once. Part of them may have gone even if it fails.
    claim before Net.write(_, written) { written == bytes and not Net.write called }

    match Net.write(@terminal, bytes) {
      :sent => :sent
      :closed | :malformed => :closed
      :timed_out | :canceled => :timed_out
    }
  }

  fn receive(self) -> Wire.receive {
    var bytes = List<u8>()
    match Net.read(@terminal, edit bytes, 65_536) {
      :ok(_) => :ok(bytes)
      :closed | :malformed => :closed
      :timed_out | :canceled => :timed_out
    }
  }
}
