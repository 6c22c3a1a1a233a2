#!/bin/sh
# Runs the example in README.md.
set -eu
. "$(dirname "$0")/rig.sh"

examples=$(dirname "$0")/../examples
start_simulator "$examples/mill.drive"
"$PROGRAM" apply "$examples/mill.settings" "$console" > out
diff - out <<'END'
Plan:
  1. max_speed: 1500 -> 1784, rounds to 1780
  2. motor_current: 330 -> 412.5, needs stop
  3. control_mode: 1 -> 2, needs stop
  4. min_speed: 900 -> 1550
  5. current_limit: 450 -> 600
max_speed: was 1500, now reads 1780, rounded from 1784
motor_current: was 330, now reads 412.5
control_mode: was 1, now reads 2
  accel_time changed too: was 45, now reads 10
New plan:
  1. min_speed: 900 -> 1550
  2. current_limit: 450 -> 600
  3. accel_time: 10 -> 45
min_speed: was 900, now reads 1550
current_limit: was 450, now reads 600
accel_time: was 10, now reads 45
The drive matches the file.
END

"$PROGRAM" apply "$examples/mill.settings" "$console" > out
echo 'The drive matches the file.' | diff - out
