// What the tool can ask of a drive, whatever its console's language.
import ./safety { Motor }
import ./values { Value, Values }

// After a fault, the console is in an unknown state and isn't used again.
pub type Fault = silent | closed | garbled(Text)

pub port Drive {
  list() within forever -> ok(Values) | failed(Fault)
  status() within forever -> ok(Motor) | failed(Fault)
  set(name: Str, value: Value) within forever -> accepted | refused(Text) | failed(Fault)
}

pub fn Fault.describe(self) -> Text {
  match self {
    :silent => "the drive didn't answer in time"
    :closed => "the console was closed"
    :garbled(what) => "the console is garbled: {what}"
  }
}
