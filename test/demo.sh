#!/bin/sh
# Runs the demo with real processes: both queues are swamped, cleared and left idle.
set -e
cp "$(dirname "$0")"/../demo/add "$(dirname "$0")"/../demo/probe "$(dirname "$0")"/../demo/worker \
  "$(dirname "$0")"/../demo/config.json .

# wait_for TEST...: waits up to a minute and a half for the test to pass.
wait_for() {
  for _ in $(seq 900); do
    if "$@"; then return; fi
    sleep 0.1
  done
  echo "still not true: $*"
  cat log
  exit 1
}

has_done() { test "$(ls "data/$1/done" | wc -l)" = "$2"; }
is_at_minimum() { grep slots: log | tail -n 1 | grep -q '1 working + 0 departing = 1 of 6'; }

./add mail 200
"$PROGRAM" config.json > log &
scaler=$!
trap 'kill $scaler 2> /dev/null || true' EXIT

wait_for grep -q 'mail: .* -> 6 workers' log
./add video 20
wait_for has_done mail 200
wait_for has_done video 20
wait_for is_at_minimum
grep -q 'SHORT by .*: all 6 slots are assigned' log

kill -TERM $scaler
wait $scaler
if grep unasked log; then exit 1; fi

# By the workers' own record, all six slots were used, never a seventh, and none is left.
test "$(awk '{ n += ($1 == "+") ? 1 : -1; if (n > most) most = n } END { print most, n }' processes.log)" = "6 0"
