#!/bin/sh
# Runs the built keeper with projectors' delays, over real sockets and in real time.
set -eu
. "$(dirname "$0")/common.sh"

# A long command line, with a delay for each of 10,000 players.
echo 'logo 0:00 0 59' > show.txt
set -- --soundtrack 127.0.0.1:7000 --fps 30 --clips show.txt --check \
  $(awk 'BEGIN { for (n = 1; n <= 10000; n++) printf "--delay %d=%d --player 127.0.0.1:%d\n", n, n % 201, 7000 + n }')
[ "$("$PROGRAM" "$@")" = 'logo: 0:00.000 to 0:02.000, frames 0 to 59' ]
status=0
"$PROGRAM" "$@" --delay 10000=1 2> complaint || status=$?
[ $status -eq 2 ]
grep -q -e --delay complaint

start_rehearsal
start_keeper --delay 2=200

wait_until dome_shows 2 '(1: lit, frames ahead: -?[01]|2: lit, frames ahead: [567])$'
echo pause >&3
wait_until dome_shows 2 ': lit, frames ahead: 0$'

stop_keeper
grep -qE ',2,[0-9]+,playing,-?[01],-?[01],.*,lit,show' drift.csv || fail 'the log counts the delay as drift'
