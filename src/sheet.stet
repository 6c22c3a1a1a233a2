// What a settings file declares: the approved values, and the limits and resets that link settings.
import ./limits { Limit }
import ./resets { Declared, Reset }
import ./values { Rounding, Value }

pub type Sheet {
  pub readonly targets: List<Target>,
  // Settings that are read but never written, though a reset may change them. They're the file's
  // `watch` lines, and any `set` lines that `--only` leaves out.
  pub readonly watched: List<Text>,
  pub readonly limits: List<Limit>,
  pub readonly is_narrowed: Bool = false,  // whether `--only` chose the targets, even all of them
  // The file's other targets. A write that resets one of them may still have to wait for a stop.
  pub readonly left_out: List<Target> = [],
  file_order: List<Text>,  // every setting, whether it's set or watched
}
  // No setting has two approved values.
  claim has_distinct_names(@targets)
  // Limits only name declared settings, which are the ones that every reading has to have.
  claim every limit in @limits {
    every term in limit.terms { is_declared(term.name, @targets, @watched) }
  }
  claim has_stops_as_declared(@targets, @left_out)
  claim every name: Text {
    @file_order.has(name) == is_declared(name, @targets, @watched)
  }

// A write waits for a stop just if its own setting needs one, or a setting that it resets does,
// even one that's left out.
spec fn has_stops_as_declared(targets: [Target], left_out: [Target]) -> Bool {
  opaque
  every target in targets {
    target.waits_for_stop
      == (target.needs_stop or any reset in target.resets {
        any other in targets + left_out { other.name == reset.setting and other.needs_stop }
      })
  }
}

pub spec fn has_distinct_names(targets: [Target]) -> Bool {
  every later in 0..targets.size {
    every earlier in 0..later { targets[earlier].name != targets[later].name }
  }
}

pub spec fn is_declared(name: Str, targets: [Target], watched: [Text]) -> Bool {
  (any target in targets { target.name == name }) or watched.has(name)
}

pub fn Sheet.new(
  targets: [Target],
  take watched: List<Text>,
  take limits: List<Limit>,
  declared: [Declared],
  take file_order: List<Text>,
) -> Sheet {
  proved require has_distinct_names(targets)
  proved require every name: Text { file_order.has(name) == is_declared(name, targets, watched) }
  proved require every limit in limits {
    every term in limit.terms { is_declared(term.name, targets, watched) }
  }

  claim not result.is_narrowed and result.left_out.is_empty()

  var resets_of = Map<Text, List<Reset>>()
  for each in declared { resets_of.get_or_insert(each.cause, []).push(each.reset) }
  stopped = Set.of(targets.filter(target => target.needs_stop).map(target => copy target.name))
  linked = targets.map(target => target.with_resets(resets_of.get(target.name) else [], stopped))
  Sheet { targets: linked, watched, limits, file_order }
}

// Keeps the targets that are named, and watches the others. Those that are kept don't change, so
// one still waits for a stop if it resets a setting that needs one and is left out.
pub fn Sheet.narrowed_to(self, names: [Text]) -> Sheet {
  claim result.is_narrowed
  claim every target in result.targets { @targets.has(target) and names.has(target.name) }
  claim every target in @targets {
    if names.has(target.name) { result.targets.has(target) } else { result.left_out.has(target) }
  }

  // Every setting is still read, and every limit is still kept.
  claim every name: Text {
    is_declared(name, result.targets, result.watched) == is_declared(name, @targets, @watched)
  }

  claim result.limits == @limits

  named = Set.of(names)
  targets = @targets.filter(target => named.has(target.name))
  kept = Set.of(targets.map(target => copy target.name))
  Sheet {
    ..self,
    targets,
    watched: @file_order.filter(name => not kept.has(name)),
    is_narrowed: true,
    left_out: @left_out + @targets.filter(target => not named.has(target.name)),
  }
}

pub fn Sheet.names(self) -> List<Text> {
  claim every name: Text { result.has(name) == is_declared(name, @targets, @watched) }

  @targets.map(target => copy target.name) + @watched
}

// A setting that has an approved value.
pub type Target {
  pub readonly name: Text,
  pub readonly approved: Value,
  pub readonly rounded: Value,
  pub readonly rounding: Rounding?,
  pub readonly needs_stop: Bool,
  pub readonly resets: List<Reset>,   // what writing it does to other settings, in the file's order
  pub readonly waits_for_stop: Bool,  // whether it needs a stop, or a setting that it resets does
}
  claim @waits_for_stop or not @needs_stop
  claim is_rounded_as_declared(@approved, @rounding, @rounded)

// `rounded` is the one value that the declared rounding allows, or with none, the approved value.
spec fn is_rounded_as_declared(approved: Value, declared: Rounding?, rounded: Value) -> Bool {
  opaque
  rounding = declared else return rounded == approved
  every value: Value { rounding.allows(approved, value) == (value == rounded) }
}

pub type BadRounding = tie | out_of_range

pub fn Target.new(
  take name: Text,
  approved: Value,
  rounding: Rounding? = none,
  needs_stop: Bool = false,
) -> Target {
  claim if succeeds {
    result.name == name
      and result.approved == approved
      and result.rounding == rounding
      and result.needs_stop == needs_stop
  }

  var rounded = approved
  if rounding is some(declared) {
    if declared.is_tie(approved) { fail BadRounding.tie }
    rounded = declared.round(approved) else fail BadRounding.out_of_range
  }

  Target { name, approved, rounded, rounding, needs_stop, resets: [], waits_for_stop: needs_stop }
}

// `stopped` has the settings that need a stop.
fn Target.with_resets(self, take resets: List<Reset>, stopped: Set<Text>) -> Target {
  waits_for_stop = @needs_stop or resets.any(reset => stopped.has(reset.setting))
  Target { ..self, resets, waits_for_stop }
}
