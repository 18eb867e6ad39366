# What the scripts in this folder share. It has no #! line, so it isn't run as one of them.

# The options that name the rehearsal's soundtrack and its two players.
dome="--soundtrack 127.0.0.1:$PORT --fps 30
  --player 127.0.0.1:$((PORT + 1)) --player 127.0.0.1:$((PORT + 2))"

# It takes commands on descriptor 3, and ends when that's closed. What it prints goes to `seen`.
start_rehearsal() {
  mkfifo console
  "$BIN/rehearsal" --port "$PORT" --players 2 < console > seen &
  exec 3> console
}

# Starts the keeper on the rehearsal, with any further options. What it prints goes to `notices`.
start_keeper() {
  "$PROGRAM" $dome "$@" > notices 3>&- &
  keeper=$!
  trap 'kill $keeper 2> /dev/null || true' EXIT
}

stop_keeper() {
  kill $keeper
  wait $keeper || fail "the keeper exited with $?"
}

fail() {
  echo "$1"
  cat notices
  tail -n 3 seen
  exit 1
}

# Tries a command every 100 ms until it succeeds, for up to 30 s. Each try has a new look at the dome.
wait_until() {
  for _ in $(seq 300); do
    echo look >&3
    sleep 0.1
    if "$@"; then return; fi
  done
  fail "gave up waiting until $*"
}

# Whether exactly this many lines of the last look match the pattern.
dome_shows() { [ "$(tail -n 3 seen | grep -cE "$2")" -eq "$1" ]; }

# Whether at least this many notices match the pattern.
notices_have() { [ "$(grep -cE "$2" notices)" -ge "$1" ]; }
