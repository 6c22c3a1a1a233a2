// The command line: its options, its messages and its exit codes.
import cli
import io
import system
import ./sheet { Sheet }
import ./sheet_file

// Brings a motor drive's settings to the approved values, in an order that keeps their limits.
data Options { command: Command }

type Command =
  | check(file: cli.File)  // check a settings file, without a drive

Options is cli.Cli { command as "COMMAND" }

table Trouble | exit_code: u8 {
  bad_file    | 2
}

data Failure { trouble: Trouble, message: Text }

fn load(file: cli.File) -> Sheet {
  text = io.read_text(file.path()) catch e {
    fail Failure { trouble: :bad_file, message: e.unquoted() }
  }

  sheet = sheet_file.parse(text) catch e {
    fail Failure { trouble: :bad_file, message: "{file.text()}:{e.number}: {e.message}" }
  }

  // Every drive would match an empty file, which is more likely a failed copy than an intent.
  if sheet.targets.is_empty() {
    fail Failure { trouble: :bad_file, message: "{file.text()}: it has no `set` lines" }
  }

  sheet
}

fn run(command: Command) {
  match command {
    :check(file) => {
      sheet = load(file)
      approved = sheet.targets.size.with_noun("approved value", "approved values")
      Console.print("The file has {approved} and {sheet.limits.size.with_noun("limit", "limits")}.")
    }
  }
}

fn main() -> u8 {
  options = cli.read<Options>("driveset") catch e { return cli.report(e) }
  run(options.command) catch failure {
    return io.report(failure.trouble.exit_code, "driveset: {system.unquoted_line(failure.message)}")
  }

  0
}
