#!/bin/sh
# Runs the demo with real processes: both queues are swamped, cleared and left idle.
. "$(dirname "$0")"/helpers.sh
patience=90

for file in add probe worker config.json; do cp "$here/../demo/$file" .; done

has_done() { test "$(ls "data/$1/done" | wc -l)" = "$2"; }
is_at_minimum() { grep slots: log | tail -n 1 | grep -q '1 working + 0 departing = 1 of 6'; }

./add mail 200
start_scaler

wait_for grep -q 'mail: .* -> 6 workers' log
./add video 20
wait_for has_done mail 200
wait_for has_done video 20
wait_for is_at_minimum
grep -q 'SHORT by .*: all 6 slots are assigned' log

stop_scaler
if grep unasked log; then exit 1; fi

# By the workers' own record, all six slots were used, never a seventh, and none is left.
test "$(awk '{ n += ($1 == "+") ? 1 : -1; if (n > most) most = n } END { print most, n }' processes.log)" = "6 0"
