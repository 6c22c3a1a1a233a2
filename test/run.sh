#!/bin/sh
# Tests the output and exit codes of the built program, $PROGRAM. It runs in an empty folder.
set -eu
. "$(dirname "$0")/rig.sh"

# Runs a command, saves what it prints in the files out and err, and checks its exit code.
expect_exit() {
  expected_code=$1
  shift
  code=0
  "$@" > out 2> err || code=$?
  if [ "$code" != "$expected_code" ]; then
    echo "$*: expected exit code $expected_code, but got $code: $(cat err)"
    exit 1
  fi
}

expect_text() {
  grep -qF -- "$2" "$1" || { echo "expected '$2' in $1, but got: $(cat "$1")"; exit 1; }
}

printf 'set max_speed = 1650\n' > approved
expect_exit 0 "$PROGRAM" check approved
expect_text out '1 approved value'

expect_exit 2 "$PROGRAM" check missing
expect_text err 'no such file or folder'

expect_exit 0 "$PROGRAM" --help
expect_text out usage

# Lost output has the same exit code, whatever was to be printed.
for words in 'check approved' --help; do
  expect_exit 3 sh -c '"$PROGRAM" $1 > /dev/full' sh "$words"
  expect_text err "the output can't be written"
done

# A path that isn't a console is left as it was.
expect_exit 3 "$PROGRAM" plan approved missing
expect_text err 'missing: no such file or folder'
test ! -e missing
cp approved other
expect_exit 3 "$PROGRAM" plan approved other
expect_text err "other: it isn't a terminal"
cmp approved other

printf 'set max_speed = 1500\nset rated_speed = 990\n' > drive
start_simulator drive

# A drive that can't be brought to match is refused, and the plan below finds it unchanged.
printf 'set max_speed = 1650\nwatch rated_speed\nlimit rated_speed >= 1400\n' > other_motor
for command in plan apply; do
  expect_exit 1 "$PROGRAM" "$command" other_motor "$console"
  echo 'driveset: the drive breaks rated_speed >= 1400' | cmp - err
  test ! -s out
done

expect_exit 0 "$PROGRAM" plan approved "$console"
expect_text out 'max_speed: 1500 -> 1650'

expect_exit 0 "$PROGRAM" apply approved "$console"
expect_text out 'max_speed: was 1500, now reads 1650'
expect_exit 0 "$PROGRAM" plan approved "$console"
expect_text out 'The drive matches the file.'
