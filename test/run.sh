#!/bin/sh
# Runs the built keeper against the built rehearsal, over real sockets and in real time.
set -eu

mkfifo console
"$BIN/rehearsal" --port "$PORT" --players 2 < console > seen &
exec 3> console  # The rehearsal ends when this is closed.
"$PROGRAM" --soundtrack "127.0.0.1:$PORT" --fps 30 \
  --player "127.0.0.1:$((PORT + 1))" --player "127.0.0.1:$((PORT + 2))" > notices 3>&- &
keeper=$!
trap 'kill $keeper 2> /dev/null || true' EXIT

fail() {
  echo "$1"
  cat notices
  tail -n 3 seen
  exit 1
}

# Looks at the dome until this many players match the pattern.
wait_until_seen() {
  for _ in $(seq 300); do
    echo look >&3
    sleep 0.1
    if [ "$(tail -n 3 seen | grep -cE "$2")" = "$1" ]; then return; fi
  done
  fail "never saw $1 of '$2'"
}

in_step=': lit, frames ahead: -?[01]$'
wait_until_seen 2 "$in_step"

echo 'crash 2' >&3
wait_until_seen 1 'player 2: dark'
wait_until_seen 2 "$in_step"

echo 'skip 10m' >&3
wait_until_seen 1 'blackouts: [2-9]'
wait_until_seen 2 "$in_step"

echo pause >&3
wait_until_seen 2 ': lit, frames ahead: 0$'

tail -n 1 seen | grep -q 'orders to the soundtrack: 0$' || fail 'the soundtrack got an order'

kill $keeper
wait $keeper || fail "the keeper exited with $?"
grep -q 'soundtrack: skipped, and playing' notices || fail 'the skip was not announced'
grep -qE ',2,18[0-9]{3},playing,.*,lit,show' drift.csv || fail 'the log lacks the return after the skip'
