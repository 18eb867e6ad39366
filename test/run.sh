#!/bin/sh
# Runs the built keeper against the built rehearsal, over real sockets and in real time.
set -eu
. "$(dirname "$0")/common.sh"

start_rehearsal
start_keeper

in_step=': lit, frames ahead: -?[01]$'
wait_until dome_shows 2 "$in_step"

echo 'crash 2' >&3
wait_until dome_shows 1 'player 2: dark'
wait_until dome_shows 2 "$in_step"

echo 'skip 10m' >&3
wait_until dome_shows 1 'blackouts: [2-9]'
wait_until dome_shows 2 "$in_step"

echo pause >&3
wait_until dome_shows 2 ': lit, frames ahead: 0$'

tail -n 1 seen | grep -q 'orders to the soundtrack: 0$' || fail 'the soundtrack got an order'

stop_keeper
grep -q 'soundtrack: skipped, and playing' notices || fail 'the skip was not announced'
grep -qE ',2,18[0-9]{3},playing,.*,lit,show' drift.csv || fail 'the log lacks the return after the skip'
