#!/bin/sh
# Runs the built keeper with a very long running order, over real sockets and in real time.
set -eu

# The rehearsal knows of no clips, so each one here has the frames that the whole film would have.
awk 'BEGIN { for (n = 0; n < 70000; n++) printf "clip-%d %d:05 %d %d\n", n, n, n * 1800 + 150, n * 1800 + 239 }' > show.txt
set -- --soundtrack "127.0.0.1:$PORT" --fps 30 --clips show.txt \
  --player "127.0.0.1:$((PORT + 1))" --player "127.0.0.1:$((PORT + 2))"

"$PROGRAM" "$@" --check > listing
[ "$(wc -l < listing)" -eq 70000 ]
[ "$(tail -n 1 listing)" = 'clip-69999: 69999:05.000 to 69999:08.000, frames 125998350 to 125998439' ]

mkfifo console
"$BIN/rehearsal" --port "$PORT" --players 2 < console > seen &
exec 3> console  # The rehearsal ends when this is closed.
printf 'pause\nskip 69998m\n' >&3
"$PROGRAM" "$@" > notices 3>&- &
keeper=$!
trap 'kill $keeper 2> /dev/null || true' EXIT

fail() {
  echo "$1"
  cat notices
  exit 1
}

# Waits until this many notices match the pattern.
wait_for() {
  for _ in $(seq 300); do
    if [ "$(grep -cE "$2" notices)" -ge "$1" ]; then return; fi
    sleep 0.1
  done
  fail "never saw $1 of '$2'"
}

wait_for 2 ': dark, and ready$'
echo play >&3
wait_for 2 ': lit$'
wait_for 1 'clip: waiting for clip-69999$'
wait_for 4 ': dark, and ready$'

kill $keeper
wait $keeper || fail "the keeper exited with $?"
[ "$(grep -cE ',125996[0-9]{3},playing,-?[01],-?[01],.*,lit,show' drift.csv)" -ge 2 ] || fail 'the log lacks the start'
grep -qE ',125998350,paused,,,.*,dark,$' drift.csv || fail 'the log lacks the wait'
