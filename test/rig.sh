# What the shell scripts share: a simulated drive, which ends when the script does.

# Takes the arguments for `simulate`, and sets $console to its console's path.
start_simulator() {
  test -p log || mkfifo log
  timeout 300 "$PROGRAM" simulate "$@" > log &
  simulator=$!
  trap 'kill $simulator' EXIT
  exec 3< log
  read -r console <&3
  cat <&3 > writes &
  logger=$!
}

# After this, the file `writes` has a line for each write that the drive got.
stop_simulator() {
  kill $simulator
  trap - EXIT
  wait $logger
}
