test "numbers are exact, and are shown without padding" {
  expect parse("412.50") == 412.5
  expect parse("-0.000001") == -0.000001
  expect show(412.5) == "412.5"
    and show(1500) == "1500"
    and show(0) == "0"
    and show(-0.25) == "-0.25"
  expect parse(each("", "fast", "1,5", "0.0000001", "1000000000001")) is none
}

test "what's shown reads back" (value: Value) { expect parse(show(value)) == value }

test "each direction of rounding" {
  nearest = Rounding { step: 10, direction: :nearest }
  expect nearest.round(1234) == 1230 and nearest.round(1236) == 1240
  expect nearest.round(-1236) == -1240
  expect nearest.is_tie(-1235) and not nearest.is_tie(1234) and not nearest.is_tie(1230)

  down = Rounding { step: 0.5, direction: :down }
  expect down.round(412.9) == 412.5 and down.round(-412.9) == -412.5
  expect not down.is_tie(0.25)

  up = Rounding { step: 0.5, direction: :up }
  expect up.round(412.1) == 412.5 and up.round(-412.1) == -412.5 and up.round(412) == 412
}

test "rounding out of range has no answer" {
  expect Rounding { step: 7, direction: :up }.round(1_000_000_000_000) is none
}
