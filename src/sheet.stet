// What a settings file declares: the approved values, and the limits that link settings.
import ./limits { Limit }
import ./values { Rounding, Value }

pub data Sheet {
  targets: List<Target> = [],
  watched: List<Text> = [],  // Settings that limits depend on, but that are never written.
  limits: List<Limit> = [],
}

// A setting that has an approved value.
pub data Target {
  name: Text,
  approved: Value,
  rounded: Value,  // What the declared rounding makes of `approved`.
  rounding: Rounding? = none,
  needs_stop: Bool = false,
}

pub fn Sheet.names(self) -> List<Text> { @targets.map(target => copy target.name) + @watched }
