// These tests run the real main on a simulated machine.
import server/scenarios { CommandResult, run_command }

fn run_with_file(arguments: Str, text: Str) -> CommandResult {
  var outcome = CommandResult {}
  scenarios.run(main, autostart: false, files: [("mill", text)], () => {
    outcome = run_command(arguments)
  })

  outcome
}

fn refused(message: Str) -> CommandResult {
  CommandResult { exit_code: 2, stderr: "driveset: {message}\n" }
}

test "check accepts a good file" with scenarios {
  expect run_with_file("check mill", "set a = 1\nset b = 2\nlimit a < b\n")
    == CommandResult { stdout: "The file has 2 approved values and 1 limit.\n" }
}

test "check names the line of a mistake" with scenarios {
  expect run_with_file("check mill", "set a = 1\nset a = 2\n")
    == refused("mill:2: a is declared twice")
}

test "a file with nothing to set is refused" with scenarios {
  expect run_with_file("check mill", "# To do\n") == refused("mill: it has no `set` lines")
}

test "a missing file is refused" with scenarios {
  expect run_with_file("check other", "") == refused("other: no such file or folder")
}
