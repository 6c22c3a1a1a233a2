// Why a job ended without the drive matching its file.
import ./drive { Fault }
import ./plans { NoOrder }

pub data Stop { reason: Reason, broken_limits: List<Text> }

pub type Reason =
  | fault(Fault)
  | missing(settings: List<Text>)
  | out_of_reach  // the first reading breaks limits that no needed change names
  | no_order(NoOrder)
  | motor_running(settings: List<Text>)
  | keeps_resetting(setting: Text)
  | refused(setting: Text, answer: Text)
  | unconfirmed(setting: Text, cause: Fault)
  | mismatch(settings: List<Text>)  // no write is left, but these differ or a limit is broken
  | changed_in_pause(settings: List<Text>)
  | interrupted
  | output_lost(report: List<Text>)  // the lines about a write, if it was lost during those

pub fn Stop.new(take reason: Reason) -> Stop { Stop { reason, broken_limits: [] } }

// Gives it the limits that the drive is left breaking, each once.
pub fn Stop.with_broken(take self, limits: [Text]) -> Stop {
  claim every limit in limits { result.broken_limits.has(limit) }
  claim result.reason == @reason

  Stop { reason: @reason, broken_limits: Set.of(limits).keys() }
}

pub fn Stop.describe(self) -> Text {
  (@reason.clauses() + @broken_limits.map(limit => "the drive breaks {limit}")).join(", and ")
}

// What a message says ahead of the broken limits, which is nothing if they're all that's wrong.
fn Reason.clauses(self) -> List<Text> {
  match self {
    :fault(fault) => [fault.describe()]
    :missing(settings) => ["the drive shows no number for {settings.join(", ")}"]
    :out_of_reach => []
    :no_order(tied) => {
      verdict = if tied.is_certain { "there's no" } else { "gave up searching for a" }
      ["{verdict} safe order for {tied.settings.join(", ")}, given {tied.limits.join(" and ")}"]
    }
    :motor_running(settings) => ["the motor has to be stopped to change {settings.join(", ")}"]
    :keeps_resetting(setting) => ["gave up on {setting}, which other writes keep resetting"]
    :refused(setting, answer) => ["the drive refused {setting}: {answer}"]
    :unconfirmed(setting, cause) => ["{setting} may have been written, but {cause.describe()}"]
    :mismatch(settings) => settings.map(name => "the drive didn't keep the approved {name}")
    :changed_in_pause(settings) => ["{settings.join(", ")} changed while the output was held up"]
    :interrupted => ["interrupted before the next change"]
    :output_lost(_) => ["the output can't be written"]
  }
}

// The report of a write that couldn't be printed in full, if there's one.
pub fn Stop.unprinted(self) -> [Text] {
  if @reason is :output_lost(report) { report } else { [] }
}

// Whether the trouble is in reaching the drive or the user, and not in the drive's state.
pub fn Stop.is_io(self) -> Bool {
  claim if @reason is :fault(_) | :output_lost(_) { result }

  match @reason {
    :fault(_) | :unconfirmed(_, _) | :output_lost(_) => true
    :missing(_) | :out_of_reach | :no_order(_) | :motor_running(_) | :mismatch(_) => false
    :keeps_resetting(_) | :refused(_, _) | :changed_in_pause(_) | :interrupted => false
  }
}
