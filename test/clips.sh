#!/bin/sh
# Runs the built keeper with a very long running order, over real sockets and in real time.
set -eu
. "$(dirname "$0")/common.sh"

# The rehearsal knows of no clips, so each one here has the frames that the whole film would have.
awk 'BEGIN { for (n = 0; n < 70000; n++) printf "clip-%d %d:05 %d %d\n", n, n, n * 1800 + 150, n * 1800 + 239 }' > show.txt
"$PROGRAM" $dome --clips show.txt --check > listing
[ "$(wc -l < listing)" -eq 70000 ]
[ "$(tail -n 1 listing)" = 'clip-69999: 69999:05.000 to 69999:08.000, frames 125998350 to 125998439' ]

start_rehearsal
printf 'pause\nskip 69998m\n' >&3
start_keeper --clips show.txt

wait_until notices_have 2 ': dark, and ready$'
echo play >&3
wait_until notices_have 2 ': lit$'
wait_until notices_have 1 'clip: waiting for clip-69999$'
wait_until notices_have 4 ': dark, and ready$'

stop_keeper
[ "$(grep -cE ',125996[0-9]{3},playing,-?[01],-?[01],.*,lit,show' drift.csv)" -ge 2 ] || fail 'the log lacks the start'
grep -qE ',125998350,paused,,,.*,dark,$' drift.csv || fail 'the log lacks the wait'
