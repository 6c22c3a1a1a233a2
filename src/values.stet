// The numbers that settings hold, and how a drive rounds them.

pub type Number = Decimal(6)

// The range covers any 32-bit register, and keeps the sums in a limit exact.
pub type Value = Number where -1_000_000_000_000 <= it <= 1_000_000_000_000
pub type Step = Value where it > 0

// A drive's settings, by name.
pub type Values = Map<Text, Value>

// `down` is toward zero and `up` is away from it.
pub type Direction = nearest | down | up
pub data Rounding { step: Step, direction: Direction }

pub fn parse(text: Str) -> Value? { Value.of(try Number.read(text)) }

pub fn show(value: Value) -> Text { value.text().without_trailing_zeros() }

// Whether `rounded` is the step beside `value` in the declared direction. At a tie, both are.
pub spec fn Rounding.allows(self, value: Value, rounded: Value) -> Bool {
  distance = (rounded.units - value.units).abs()
  rounded.units % @step.units == 0 and distance < @step.units and match @direction {
    :nearest => 2 * distance <= @step.units
    :down => rounded.units.abs() <= value.units.abs()
    :up => rounded.units.abs() >= value.units.abs()
  }
}

// Returns the multiple of the step that a drive would store, or none if that's out of range.
pub fn Rounding.round(self, value: Value) -> Value? {
  claim if result is some(rounded) { @allows(value, rounded) }

  // Except at a tie, nothing else is allowed. So it's only none if no value in range would do.
  claim every other: Value {
    if @allows(value, other) and not @is_tie(value) { result == other }
  }

  size = value.units.abs()
  excess = size % @step.units
  goes_up = match @direction {
    :nearest => 2 * excess >= @step.units
    :down => false
    :up => excess > 0
  }

  rounded = if goes_up { size - excess + @step.units } else { size - excess }
  Value.of(Number.units(if value < 0 { -rounded } else { rounded }))
}

// Whether the value is halfway between two steps, where drives differ in which is the nearest.
pub fn Rounding.is_tie(self, value: Value) -> Bool {
  @direction is :nearest and 2 * (value.units.abs() % @step.units) == @step.units
}
