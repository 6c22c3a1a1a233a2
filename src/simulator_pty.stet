// Puts a simulated drive's console on a pseudo-terminal.
import error
import exec
import io
import net
import sockets
import tasks
import ./simulator { Simulator }
import ./tty

// Prints the terminal's path, and then each write that the drive gets, until the program is ended.
// SIGUSR1 starts the motor and SIGUSR2 stops it, whoever is using the console.
pub fn serve(take drive: Simulator) {
  // Holding the console's side open keeps the terminal alive between clients.
  :ok(master, console) =
    Exec.open_terminal(24, 80) else fail error.other("no pseudo-terminal could be opened")
  :ok(path) = Exec.terminal_name(console) else fail error.other("the pseudo-terminal has no path")
  :done = Exec.set_modes(console, tty.raw(exec.TerminalModes {}))
    else fail error.other("the pseudo-terminal couldn't be set up")

  sockets.receive_signals([:usr1, :usr2], signals => {
    io.write_stdout("{path}\n")
    loop {
      var typed = List<u8>()
      (read, signal) = tasks.race(() => Net.read(master, edit typed, 4096), () => signals.next())
      if read is :closed | :malformed { fail error.other("the pseudo-terminal was closed") }
      if signal is some(kind) {
        drive.motor = if kind is :usr1 { :running } else { :stopped }
        io.write_stdout("motor {drive.motor.name}\n")
      }

      // The log comes first, so a client that has its answer can count on finding its write there.
      shown = drive.receive(typed)
      for write in replace(edit drive.writes, []) { io.write_stdout("{write}\n") }
      master.add(shown)
    }
  })
}
