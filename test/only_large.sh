#!/bin/sh
# Raises the top 1,000 of a chain of 2,000 linked settings, by naming them.
set -eu

chain() {
  awk -v start="$1" 'BEGIN {
    for (n = 1; n <= 2000; n++) print "set speed" n " = " start + n
    for (n = 2; n <= 2000; n++) print "limit speed" n - 1 " < speed" n
  }'
}

chain 0 > drive
chain 5000 > approved
mkfifo log
timeout 300 "$PROGRAM" simulate drive > log &
simulator=$!
trap 'kill $simulator' EXIT
exec 3< log
read -r console <&3
cat <&3 > writes &

"$PROGRAM" apply approved "$console" --only "$(seq -f speed%g -s , 1001 2000)" > out
kill $simulator
trap - EXIT
wait $!
awk 'BEGIN { for (n = 2000; n > 1000; n--) print "set speed" n " " 5000 + n ": OK" }' | cmp - writes
tail -n 1 out | grep -qx 'The named settings match the file.'
