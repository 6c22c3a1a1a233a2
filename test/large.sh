#!/bin/sh
# Raises a chain of 1,000 linked settings, which the file lists in the opposite of the only safe order.
set -eu

chain() {
  awk -v start="$1" 'BEGIN {
    for (n = 1; n <= 1000; n++) print "set speed" n " = " start + n
    for (n = 2; n <= 1000; n++) print "limit speed" n - 1 " < speed" n
  }'
}

chain 0 > drive
chain 5000 > approved
mkfifo log
timeout 300 "$PROGRAM" simulate drive > log &
trap "kill $!" EXIT
exec 3< log
read -r console <&3
head -n 1000 <&3 > writes &

"$PROGRAM" apply approved "$console" > out
wait $!
awk 'BEGIN { for (n = 1000; n >= 1; n--) print "set speed" n " " 5000 + n ": OK" }' | cmp - writes
tail -n 1 out | grep -qx 'The drive matches the file.'
