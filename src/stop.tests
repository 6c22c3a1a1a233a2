fn no_order(is_certain: Bool) -> Reason {
  :no_order(NoOrder { settings: ["a", "b"], limits: ["a < b", "b < 9"], is_certain })
}

test "the drive's state is told apart from trouble in reaching it, which sets the exit code" {
  state = Stop(
    each<Reason>(
      :missing(["a"]),
      no_order(true),
      no_order(false),
      :motor_running(["a"]),
      :keeps_resetting("a"),
      :refused("a", "no"),
      :mismatch(["a"]),
      :out_of_reach,
      :changed_in_pause(["a"]),
    )
  )

  trouble = Stop(each<Reason>(:fault(:silent), :output_lost([]), :unconfirmed("a", :closed)))
  expect not state.is_io() and trouble.is_io()
  expect not state.with_broken(["a < b"]).is_io() and trouble.with_broken(["a < b"]).is_io()
}

test "a search that gave up isn't reported as having no order" {
  expect Stop(no_order(true)).describe() == "there's no safe order for a, b, given a < b and b < 9"
  expect Stop(no_order(false)).describe()
    == "gave up searching for a safe order for a, b, given a < b and b < 9"
}

test "a message names the setting that it's about" {
  expect Stop(:missing(["a", "b"])).describe() == "the drive shows no number for a, b"
  expect Stop(:keeps_resetting("a")).describe() == "gave up on a, which other writes keep resetting"
  expect Stop(:refused("a", "too high")).describe() == "the drive refused a: too high"
  expect Stop(:unconfirmed("a", :silent)).describe()
    == "a may have been written, but the drive didn't answer in time"
}
