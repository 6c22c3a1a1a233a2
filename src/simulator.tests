import ./sheet_file { BadLine }

fn new_drive() -> Simulator {
  parse("""
    set low = 0
    set high = 100, rounds to 10
    set mode = 1, needs stop
    limit low <= high
    writing mode resets high to 50  # the factory's value
    """)
}

fn complaint(text: Str) -> Text {
  _ = parse(text) catch e { return "{e.number}: {e.message}" }
  "none"
}

test "the console echoes, answers and prompts" {
  var drive = new_drive()
  expect drive.receive("li") == "li"
  expect drive.receive("st\r") == "st\r\nlow = 0\r\nhigh = 100\r\nmode = 1\r\ndrive> "
  expect drive.receive("status\r\r") == "status\r\nmotor stopped\r\ndrive> \r\ndrive> "
  expect drive.receive("help\r").contains("ERR the commands are")
}

test "a line can be corrected or dropped" {
  var drive = new_drive()
  expect drive.receive("set low 9\u{15}") == "set low 9\r\ndrive> "
  _ = drive.receive("set low 59\u{7f}\r")
  expect drive.writes == ["set low 5: OK"]
}

test "the drive rounds, and resets one setting when another is written" {
  var drive = new_drive()
  _ = drive.receive("set high 126\r")
  expect drive.values.get("high") == 130
  _ = drive.receive("set mode 2\r")
  expect drive.values.get("high") == 50
}

test "a drive's resets may repeat a pair, where the last wins, or form a loop" {
  var drive = parse("""
    set a = 14, rounds to 10
    set b = 0
    writing a resets b to 3
    writing a resets b to 4
    writing b resets a to 7
    """)

  expect drive.receive("list\r") == "list\r\na = 10\r\nb = 0\r\ndrive> "
  expect drive.receive("set a 20\rlist\r").ends_with("list\r\na = 20\r\nb = 4\r\ndrive> ")
  expect drive.receive("set b 1\rlist\r").ends_with("list\r\na = 7\r\nb = 1\r\ndrive> ")
}

test "a refused write changes nothing" {
  var drive = new_drive()
  drive.motor = :running
  _ = drive.receive("set low 101\rset mode 2\rset other 1\rset low x\r")
  expect drive.values == new_drive().values
  expect drive.writes == [
    "set low 101: ERR it would break low <= high",
    "set mode 2: ERR the motor is running",
    "set other 1: ERR no such setting",
    "set low x: ERR not a number",
  ]
}

test "a mistake in a drive file is refused, with its line" {
  expect complaint("writing a resets a to 1\nset a") == "2: expected = after a"
  expect complaint("set a = 1\nwriting a resets a")
    == "2: expected `writing NAME resets NAME to VALUE`"
  expect complaint("set a = 1\nwriting a resets b to 1") == "2: both settings need a `set` line"
  expect complaint("watch a") == "1: each of a drive's settings needs a value to start with"
  expect complaint("\u{feff}watch b\nset a = 1\nlimit a < b")
    == "1: each of a drive's settings needs a value to start with"
  expect complaint("set watchdog = 1\nlimit 0 < b\nwatch b")
    == "3: each of a drive's settings needs a value to start with"
}

test "a drive file's first wrong `writing` line is given, but only after its other mistakes" {
  (unknown, malformed) = ("writing a resets x to 1\n", "writing a\n")
  expect complaint("set a = 1\n{unknown}{malformed}") == "2: both settings need a `set` line"
  expect complaint("set a = 1\n{malformed}{unknown}")
    == "2: expected `writing NAME resets NAME to VALUE`"

  start = "set a = 1\n{each(unknown, malformed)}"
  expect complaint("{start}set b") == "3: expected = after b"
  expect complaint("{start}watch b") == "3: each of a drive's settings needs a value to start with"
  expect complaint("{start}watch b\nlimit a < 0") == "4: the values break a < 0"
}

test "a drive file may begin with several byte-order marks" {
  expect complaint("\u{feff}".repeat(each(1..=4)) + "set a = 1") == "none"
}

test "a drive file's lines can't hide in a comment either" {
  first = each("set c = 1", "writing a resets a to 1")
  ending = each("\r", "\u{b}", "\u{c}", "\u{85}", "\u{2028}", "\u{2029}")
  expect complaint("set a = 1\n{first} # why{ending}set b = 1")
    == "2: a line has to end with LF or CR LF"
}

test "a drive file with any text put in it is read or refused" (at: Size, damage: Text) {
  file = "set a = 9, rounds to 2.5\nset b = 1, needs stop # c\nlimit b < a\nwriting b resets a to 5"
  cut = at % (file.size + 1)
  text = "{file[..cut]}{damage}{each("", "\nwatch c\n")}{file[cut..]}"
  var drive = parse(text) catch e {
    expect 1 <= e.number <= text.lines().size
    return
  }

  expect drive.receive("set b 2\rlist\r").ends_with(prompt)
}

test "any bytes can be typed" (typed: List<u8>) {
  var drive = new_drive()
  _ = drive.receive(typed)
  expect drive.receive("\u{15}status\r").ends_with("motor stopped\r\ndrive> ")
}

test "in either kind of file, the hint for a misspelt first word has the word that was meant" {
  line = each("set c = 3", "watch c", "limit a < b", "writing a resets b to 0")
  start = "set a = 1\nset b = 2\n"
  _ = sheet_file.parse(start + line)

  // A letter is left out, doubled or changed.
  word = line.cut(' ').0
  at = each(0..word.size)
  slip = each("", word[at..=at].repeat(2), "X", "é")
  file = "{start}{word[..at]}{slip}{line[at + 1..]}"
  hint = complaint(file)
  expect hint.starts_with("3: expected ") and hint.split_in(ascii_set(", ")).has(word)
  expect sheet_file.parse(file) fails BadLine { number: 3, message: hint.trim_prefix("3: ") }
}
