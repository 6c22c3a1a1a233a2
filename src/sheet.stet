// What a settings file declares: the approved values, and the limits that link settings.
import ./limits { Limit }
import ./values { Rounding, Value }

pub type Sheet {
  pub readonly targets: List<Target>,
  pub readonly watched: List<Text>,  // Settings that limits depend on, but that are never written.
  pub readonly limits: List<Limit>,
}
  // No setting has two approved values.
  claim has_distinct_names(@targets)
  // Limits only name declared settings, which are the ones that every reading has to have.
  claim every limit in @limits {
    every term in limit.terms { is_declared(term.name, @targets, @watched) }
  }

pub spec fn has_distinct_names(targets: [Target]) -> Bool {
  every later in 0..targets.size {
    every earlier in 0..later { targets[earlier].name != targets[later].name }
  }
}

pub spec fn is_declared(name: Str, targets: [Target], watched: [Text]) -> Bool {
  (any target in targets { target.name == name }) or watched.has(name)
}

pub fn Sheet.new(
  take targets: List<Target>,
  take watched: List<Text>,
  take limits: List<Limit>,
) -> Sheet {
  proved require has_distinct_names(targets)
  proved require every limit in limits {
    every term in limit.terms { is_declared(term.name, targets, watched) }
  }

  Sheet { targets, watched, limits }
}

pub fn Sheet.names(self) -> List<Text> {
  claim every name: Text { result.has(name) == is_declared(name, @targets, @watched) }

  @targets.map(target => copy target.name) + @watched
}

// A setting that has an approved value.
pub type Target {
  pub readonly name: Text,
  pub readonly approved: Value,
  pub readonly rounded: Value,
  pub readonly rounding: Rounding?,
  pub readonly needs_stop: Bool,
}
  claim is_rounded_as_declared(@approved, @rounding, @rounded)

// `rounded` is the one value that the declared rounding allows, or with none, the approved value.
spec fn is_rounded_as_declared(approved: Value, declared: Rounding?, rounded: Value) -> Bool {
  opaque
  rounding = declared else return rounded == approved
  every value: Value { rounding.allows(approved, value) == (value == rounded) }
}

pub type BadRounding = tie | out_of_range

pub fn Target.new(
  take name: Text,
  approved: Value,
  rounding: Rounding? = none,
  needs_stop: Bool = false,
) -> Target {
  claim if succeeds {
    result.name == name
      and result.approved == approved
      and result.rounding == rounding
      and result.needs_stop == needs_stop
  }

  var rounded = approved
  if rounding is some(declared) {
    if declared.is_tie(approved) { fail BadRounding.tie }
    rounded = declared.round(approved) else fail BadRounding.out_of_range
  }

  Target { name, approved, rounded, rounding, needs_stop }
}
