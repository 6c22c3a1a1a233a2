#!/bin/sh
# Raises 1,000 linked settings, which the file lists in the opposite of the only safe order.
set -eu
. "$(dirname "$0")/rig.sh"

# Takes the number of settings, and the value that they count up from.
chain() {
  awk -v size="$1" -v start="$2" 'BEGIN {
    for (n = 1; n <= size; n++) print "set speed" n " = " start + n
    for (n = 2; n <= size; n++) print "limit speed" n - 1 " < speed" n
  }'
}

# Expects `apply` to raise the top 1,000 of a chain. Takes the chain's size, the line for success,
# and any options.
raise_top() {
  size=$1
  success=$2
  shift 2
  chain "$size" 0 > drive
  chain "$size" 5000 > approved
  start_simulator drive
  "$PROGRAM" apply approved "$console" "$@" > out
  stop_simulator
  awk -v size="$size" 'BEGIN {
    for (n = size; n > size - 1000; n--) print "set speed" n " " 5000 + n ": OK"
  }' | cmp - writes
  tail -n 1 out | grep -qx "$success"
}

raise_top 1000 'The drive matches the file.'
raise_top 2000 'The named settings match the file.' --only "$(seq -f speed%g -s , 1001 2000)"
