// Why a job ended without the drive matching its file.
import ./drive { Fault }
import ./plans { NoOrder }

pub type Stop =
  | fault(Fault)
  | missing(settings: List<Text>)
  | no_order(NoOrder)
  | motor_running(settings: List<Text>)
  | keeps_resetting(setting: Text)
  | refused(setting: Text, reason: Text)
  | unconfirmed(setting: Text, cause: Fault)
  | mismatch(settings: List<Text>, broken_limits: List<Text>)
  | changed_in_pause(settings: List<Text>)
  | interrupted
  | output_lost(report: List<Text>)  // the lines about a write, if it was lost during those
  | left_broken(cause: Stop, broken_limits: List<Text>)

// Adds the limits that the drive is left breaking, each once. A mismatch has its own place for
// them.
pub fn Stop.with_broken(take self, limits: [Text]) -> Stop {
  claim every limit in limits { result.says_broken(limit) }
  claim if self is :interrupted | :output_lost(_) { result.reason() == self }

  distinct = Set.of(limits).keys()
  if self is :mismatch(settings, _) { return :mismatch(settings, distinct) }
  if limits.is_empty() { self } else { :left_broken(self, distinct) }
}

pub fn Stop.describe(self) -> Text {
  match self {
    :fault(fault) => fault.describe()
    :missing(settings) => "the drive shows no number for {settings.join(", ")}"
    :no_order(tied) => {
      verdict = if tied.is_certain { "there's no" } else { "gave up searching for a" }
      "{verdict} safe order for {tied.settings.join(", ")}, given {tied.limits.join(" and ")}"
    }
    :motor_running(settings) => "the motor has to be stopped to change {settings.join(", ")}"
    :keeps_resetting(setting) => "gave up on {setting}, which other writes keep resetting"
    :refused(setting, reason) => "the drive refused {setting}: {reason}"
    :unconfirmed(setting, cause) => "{setting} may have been written, but {cause.describe()}"
    :mismatch(settings, broken_limits) => {
      unmet = settings.map(name => "the drive didn't keep the approved {name}")
      join_with_broken(unmet, broken_limits)
    }
    :changed_in_pause(settings) => "{settings.join(", ")} changed while the output was held up"
    :interrupted => "interrupted before the next change"
    :output_lost(_) => "the output can't be written"
    :left_broken(cause, broken_limits) => join_with_broken([cause.describe()], broken_limits)
  }
}

// The report of a write that couldn't be printed in full, if there's one.
pub fn Stop.unprinted(self) -> [Text] {
  match self {
    :output_lost(report) => report
    :left_broken(cause, _) => cause.unprinted()
    else => []
  }
}

fn join_with_broken(take reasons: List<Text>, limits: [Text]) -> Text {
  (reasons + limits.map(limit => "the drive breaks {limit}")).join(", and ")
}

// Why the job ended, whatever it left broken.
pub spec fn Stop.reason(self) -> Stop {
  if self is :left_broken(cause, _) { cause } else { self }
}

pub spec fn Stop.says_broken(self, limit: Str) -> Bool {
  match self {
    :mismatch(_, broken_limits) | :left_broken(_, broken_limits) => broken_limits.has(limit)
    else => false
  }
}

// Whether the trouble is in reaching the drive or the user, and not in the drive's state.
pub fn Stop.is_io(self) -> Bool {
  claim if self is :fault(_) | :output_lost(_) { result }

  match self {
    :fault(_) | :unconfirmed(_, _) | :output_lost(_) => true
    :missing(_) | :no_order(_) | :motor_running(_) | :mismatch(_, _) => false
    :keeps_resetting(_) | :refused(_, _) | :changed_in_pause(_) | :interrupted => false
    :left_broken(cause, _) => cause.is_io()
  }
}
