#!/bin/sh
# Plans and applies a write that resets 1,000 linked settings, and that needs another written early.
set -eu
. "$(dirname "$0")/rig.sh"

# Takes motor_current, current_limit, and the value of each of the rest.
settings() {
  echo "set motor_current = $1"
  echo "set current_limit = $2"
  echo 'limit current_limit <= 1.5 * motor_current'
  echo 'writing motor_current resets current_limit to 150'
  awk -v value="$3" 'BEGIN {
    for (n = 1; n <= 1000; n++) print "set p" n " = " value "\nwriting motor_current resets p" n " to 1"
    for (n = 2; n <= 1000; n++) print "limit p" n - 1 " <= p" n
  }'
}

settings 400 600 0 > drive
settings 250 350 5 > approved
start_simulator drive

timeout 10 "$PROGRAM" plan approved "$console" > plan
sed -n 's/^  [0-9]*\. \(.*\): .* -> \(.*\)/set \1 \2: OK/p' plan > planned
{
  printf 'set %s: OK\n' 'current_limit 350' 'motor_current 250' 'current_limit 350'
  awk 'BEGIN { for (n = 1000; n >= 1; n--) print "set p" n " 5: OK" }'
} | cmp - planned

"$PROGRAM" apply approved "$console" > out
stop_simulator
cmp planned writes
test "$(grep -c 'New plan' out)" = 0
tail -n 1 out | grep -qx 'The drive matches the file.'
