#!/bin/sh
# Runs the built keeper with projectors' delays, over real sockets and in real time.
set -eu

# A long command line, with a delay for each of 10,000 players.
echo 'logo 0:00 0 59' > show.txt
set -- --soundtrack 127.0.0.1:7000 --fps 30 --clips show.txt --check \
  $(awk 'BEGIN { for (n = 1; n <= 10000; n++) printf "--delay %d=%d --player 127.0.0.1:%d\n", n, n % 201, 7000 + n }')
[ "$("$PROGRAM" "$@")" = 'logo: 0:00.000 to 0:02.000, frames 0 to 59' ]
status=0
"$PROGRAM" "$@" --delay 10000=1 2> complaint || status=$?
[ $status -eq 2 ]
grep -q -e --delay complaint

mkfifo console
"$BIN/rehearsal" --port "$PORT" --players 2 < console > seen &
exec 3> console  # The rehearsal ends when this is closed.
"$PROGRAM" --soundtrack "127.0.0.1:$PORT" --fps 30 --delay 2=200 \
  --player "127.0.0.1:$((PORT + 1))" --player "127.0.0.1:$((PORT + 2))" > notices 3>&- &
keeper=$!
trap 'kill $keeper 2> /dev/null || true' EXIT

fail() {
  echo "$1"
  cat notices
  tail -n 3 seen
  exit 1
}

# Looks at the dome until both players are lit, and their frames ahead match these patterns.
wait_until_ahead() {
  for _ in $(seq 300); do
    echo look >&3
    sleep 0.1
    if [ "$(tail -n 3 seen | grep -cE "(1: lit, frames ahead: $1|2: lit, frames ahead: $2)$")" = 2 ]; then return; fi
  done
  fail "never saw them $1 and $2 frames ahead"
}

wait_until_ahead '-?[01]' '[567]'
echo pause >&3
wait_until_ahead 0 0

kill $keeper
wait $keeper || fail "the keeper exited with $?"
grep -qE ',2,[0-9]+,playing,-?[01],-?[01],.*,lit,show' drift.csv || fail 'the log counts the delay as drift'
