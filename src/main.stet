// The command line: its options, its messages and its exit codes.
import cli
import io
import sockets
import system
import tasks
import unix
import ./console { Session, Wire }
import ./device { Device }
import ./drive { Drive }
import ./job
import ./report
import ./sheet { Sheet }
import ./sheet_file { BadLine }
import ./simulator
import ./simulator_pty
import ./stop { Stop }

// job.apply's claims cover every write, since nothing else can make one.
claim never uses Drive.set except [job.apply]

// No job gets its sheet from anywhere else, so at_console's claims about `--only` cover them all.
claim never uses job.apply except [at_console]
claim never uses job.preview except [at_console]

// Nothing else types at the console, where it could make a write of its own.
claim never uses Wire.send except [Session.start, Drive]
claim never uses Net.write except [Wire.send, simulator_pty.serve]

// Only these two can say that a drive matches.
claim never uses report.success except [job.preview, job.apply]

// Any other way of printing would end the program with its own exit code if the output were lost,
// and could hold a line back until just before a write. cli is left only the mistakes, which go to
// standard error.
claim never uses Stdout except [io.write_stdout, cli.read, cli.report]
claim before cli.report(mistake) { mistake.reason is not :help }

// Brings a motor drive's settings to the approved values, in an order that keeps their limits.
data Options { command: Command }

type Command =
  | check(file: cli.File)  // check a settings file, without a drive
  | plan(file: cli.File, console: cli.File, Connect)  // show the changes that a drive needs
  | apply(file: cli.File, console: cli.File, Connect)  // make those changes
  | simulate(drive_file: cli.File, Simulate)  // run a simulated drive, and print its console's path

data Connect {
  timeout: Timeout = 10s,  // how long the drive gets for each command
  only: List<Text>,        // change just these settings, separated by commas, and watch the rest
}

type Timeout = Duration where it > 0s, "has to be above 0"

data Simulate {
  running: Bool,  // start with the motor running
}

Options is cli.Cli { command as "COMMAND" }
Connect is cli.Cli { only as "--only NAMES" }
Simulate is cli.Cli

table Trouble | exit_code: u8 {
  unmatched   | 1
  bad_file    | 2
  bad_option  | 2
  io          | 3
}

data Failure {
  trouble: Trouble,
  message: Text,
  unprinted: List<Text> = [],  // lines that standard output didn't take, which come first
}

fn parse_file<T: Owned>(file: cli.File, parse: fn([u8]) -> T fails BadLine | io.Error) -> T {
  parse(io.read(file.path())) catch e {
    message: Text = match e {
      io.Error(error) => error.unquoted()
      BadLine(line) => "{file.text()}:{line.number}: {line.message}"
    }

    fail Failure { trouble: :bad_file, message }
  }
}

fn text_of(file: cli.File, contents: [u8]) -> Str {
  contents.utf8() else fail io.error(file.path(), :not_utf8)
}

fn load(file: cli.File) -> Sheet {
  sheet = parse_file(file, contents => {
    // This comes first, since a cut may fall inside a character.
    sheet_file.check_last_line(contents)
    sheet_file.parse(text_of(file, contents))
  })

  // Every drive would match an empty file, which is more likely a failed copy than an intent.
  if sheet.targets.is_empty() {
    fail Failure { trouble: :bad_file, message: "{file.text()}: it has no `set` lines" }
  }

  sheet
}

// Without the option, every setting counts as named.
spec fn is_named(name: Str, only: [Text]) -> Bool {
  only.is_empty() or any option in only { option.split(',').remaining().has(name) }
}

// It has all of the file's limits, and just the named targets. Each of those is as the whole file
// has it, so it has the same resets and waits for the same stops.
spec fn is_named_part(sheet: Sheet, whole: Sheet, only: [Text]) -> Bool {
  sheet.limits == whole.limits
    and (every target in sheet.targets {
      whole.targets.has(target) and is_named(target.name, only)
    })
    and every target in whole.targets {
      sheet.targets.has(target) or not is_named(target.name, only)
    }
}

// The sheet for a run that has these `--only` options, if it has any.
fn select(whole: Sheet, only: [Text]) -> Sheet {
  claim if only.is_empty() { succeeds and identical(result, whole) }
  claim if succeeds { is_named_part(result, whole, only) }

  if only.is_empty() { return whole }
  names = only.flat_map(option => option.split(',').map(name => copy name))
  approved = Set.of(whole.targets.map(target => copy target.name))
  if names.first_where(name => not approved.has(name)) is some(wrong) {
    problem: Text = if wrong.is_empty() { "a name is empty" } else { "{wrong} has no `set` line" }
    fail Failure { trouble: :bad_option, message: "--only: {problem}" }
  }

  whole.narrowed_to(names)
}

fn check_file(sheet: Sheet) {
  approved = sheet.targets.size.with_noun("approved value", "approved values")
  print("The file has {approved} and {sheet.limits.size.with_noun("limit", "limits")}.")
}

fn print(text: Str) {
  _ = report.say(text) catch stop { fail Failure { trouble: :io, message: stop.describe() } }
}

type Work = preview | apply

// Opens the console and holds it for as long as `work` runs.
fn at_console(path: cli.File, options: Connect, whole: Sheet, work: Work) {
  // A job only writes its sheet's targets, so no setting is written unless it's named. And its
  // success is about every named setting, and every limit in the file.
  claim before job.apply(given, _, _) { is_named_part(given, whole, options.only) }
  claim before job.preview(given) { is_named_part(given, whole, options.only) }

  sheet = select(whole, options.only)
  opened = device.open(path.path()) catch e {
    fail Failure { trouble: :io, message: "{path.text()}: {e.reason}" }
  }

  with Wire = opened {
    run_job(options.timeout, sheet, work) catch stop {
      fail Failure {
        trouble: if stop.is_io() { :io } else { :unmatched },
        message: stop.describe(),
        unprinted: stop.unprinted(),
      }
    }
  }
}

fn run_job(timeout: Duration, sheet: Sheet, work: Work) {
  session = Session.start(timeout) catch fault { fail Stop(:fault(fault)) }
  with Drive = session {
    match work {
      :preview => job.preview(sheet)
      :apply => apply_until_signal(sheet, timeout)
    }
  }
}

// A signal ends the program, but only between changes. That goes for Ctrl-Z too, since a run that
// was resumed later would act on old readings.
fn apply_until_signal(sheet: Sheet, timeout: Duration) {
  sockets.receive_signals([:int, :term, :hup, :tstp], signals => {
    with Interrupt = FirstSignal {} {
      var outcome: Stop? = none
      tasks.cancel_when(
        () => job.apply(sheet, timeout, () => first_signal(signals) is not none),
        () => outwait_last_change(signals, timeout),
      ) catch stop {
        outcome = stop
      }

      if first_signal(signals) is some(signal) { Signals.exit_with_signal(signal) }
      if outcome is some(stop) { fail stop }
    }
  })
}

// Returns once a signal has come, and the change in hand has had the time to be written, read back
// and printed. A run that's still going by then is stuck on output that nobody is reading.
fn outwait_last_change(signals: sockets.SignalQueue, timeout: Duration) {
  while first_signal(signals) is none {
    if tasks.sleep(100ms) is not :woke { return }
  }

  _ = tasks.sleep(timeout * 3)
}

// The queue gives a signal only once, but two tasks ask about it. Neither waits on the queue, where
// it could take a signal without the other knowing yet.
fn first_signal(signals: sockets.SignalQueue) -> unix.SignalKind? {
  Interrupt.remember(signals.next(wait: 0s))
}

shared port Interrupt = FirstSignal { remember }

type FirstSignal { signal: unix.SignalKind? = none }

fn FirstSignal.remember(edit self, arrived: unix.SignalKind?) -> unix.SignalKind? {
  @signal = @signal else arrived
  @signal
}

fn simulate_drive(file: cli.File, options: Simulate) {
  var drive = parse_file(file, contents => simulator.parse(text_of(file, contents)))
  if options.running { drive.motor = :running }
  simulator_pty.serve(drive) catch e { fail Failure { trouble: :io, message: "{e}" } }
}

// A byte-order mark alone is an empty file.
spec fn has_whole_lines(contents: [u8]) -> Bool {
  contents.last() is none | some('\n') or contents == "\u{feff}".bytes
}

fn run(command: Command) {
  // Only `apply` can write, and neither command succeeds unless its job did.
  claim if command is not :apply(_, _, _) { job.apply never called }
  claim if succeeds and command is :apply(_, _, _) { job.apply returned _ }
  claim if succeeds and command is :plan(_, _, _) { job.preview returned _ }

  // The console is only opened for a file that doesn't end in the middle of a line.
  claim before device.open(_) {
    io.read.calls.size == 1 and last io.read returned contents and has_whole_lines(contents)
  }

  match command {
    :check(file) => check_file(load(file))
    :plan(file, path, options) => at_console(path, options, load(file), :preview)
    :apply(file, path, options) => at_console(path, options, load(file), :apply)
    :simulate(file, options) => simulate_drive(file, options)
  }
}

fn exit_code_of(work: fn() fails Failure) -> u8 {
  work() catch failure {
    // Unlike io.print_error, this can't keep a signal from ending a run that nobody is reading.
    for line in failure.unprinted { Log.line(system.unquoted_line(line)) }
    return io.report(failure.trouble.exit_code, "driveset: {system.unquoted_line(failure.message)}")
  }

  0
}

fn main() -> u8 {
  options = cli.read<Options>("driveset", prints_help: false) catch e {
    if e.reason is not :help { return cli.report(e) }
    return exit_code_of(() => print(e.help.map(line => "{line}").join("\n")))
  }

  exit_code_of(() => run(options.command))
}
