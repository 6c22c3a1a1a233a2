#!/bin/sh
# Runs `plan` and `apply` with --only, on simulated drives.
set -eu
. "$(dirname "$0")/rig.sh"

# Starts a drive that holds these five values. Any other argument is for `simulate`.
start_drive() {
  printf 'set min_speed = %s\nset max_speed = %s\nset accel_time = %s\n' "$1" "$2" "$3" > drive
  printf 'set control_mode = %s\nset rated_speed = %s\n' "$4" "$5" >> drive
  grep writing approved >> drive
  shift 5
  start_simulator drive "$@"
}

# Ends the drive, and checks the names of the settings that it was sent.
expect_writes() {
  stop_simulator
  expect "$1" "$(cut -d ' ' -f 2 writes | paste -s -d ' ')"
}

expect() {
  test "$1" = "$2" || { printf 'expected:\n%s\nbut got:\n%s\n' "$1" "$2"; exit 1; }
}

# Runs a command with these options, and checks its exit code and its message.
run() {
  code=0
  "$PROGRAM" "$1" approved "$console" $2 > out 2> err || code=$?
  expect "${3:-0}${4:+ driveset: $4}" "$code$(sed 's/^/ /' err)"
}

refuse_both() {
  run plan "$1" 1 "$2"
  run apply "$1" 1 "$2"
}

mkfifo log
cat > approved <<'END'
set min_speed = 1550
set max_speed = 1780
set accel_time = 45
set control_mode = 2, needs stop
watch rated_speed
limit min_speed <= max_speed <= 1.2 * rated_speed
writing control_mode resets accel_time to 10
END

success='The named settings match the file.'
stop_needed='the motor has to be stopped to change control_mode'
plan='Plan:
  1. max_speed: 1500 -> 1780
  2. min_speed: 900 -> 1550'

for options in '--only min_speed,max_speed' '--only max_speed --only min_speed,max_speed'; do
  start_drive 900 1500 30 1 1490 --running
  refuse_both '' "$stop_needed"
  refuse_both '--only accel_time,control_mode' "$stop_needed"
  run plan "$options"
  expect "$plan" "$(cat out)"
  run apply "$options"
  expect "$plan
max_speed: was 1500, now reads 1780
min_speed: was 900, now reads 1550
$success" "$(cat out)"
  expect_writes 'max_speed min_speed'
done

start_drive 900 1500 30 1 1490
refuse_both '--only min_speed' "there's no safe order for min_speed, given min_speed <= max_speed"
run apply '--only accel_time,control_mode'
expect_writes 'control_mode accel_time'

start_drive 900 1500 45 1 1490
for command in plan apply; do
  run $command '--only accel_time'
  expect "$success" "$(cat out)"
done

# The option may also come before the file and the console.
"$PROGRAM" apply --only control_mode approved "$console" > out
expect "$success" "$(tail -n 1 out)"
expect_writes control_mode

start_drive 1550 1780 45 2 1490
for command in plan apply; do
  run $command '--only min_speed,max_speed,accel_time,control_mode'
  expect "$success" "$(cat out)"
done
expect_writes ''

start_drive 900 1500 30 1 990
refuse_both '--only accel_time' 'the drive breaks max_speed <= 1.2 * rated_speed'
expect_writes ''
