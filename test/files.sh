#!/bin/sh
# However few files the scaler may open, its probes still run when its pools are at their largest,
# and so the pools shrink again.
. "$(dirname "$0")"/helpers.sh

# show WAITING RUNNING
show() {
  echo "{\"waiting\": $1, \"running\": $2, \"arrived\": 0, \"completed\": 0}" > next
  mv next reading
}

is_full() { test "$(grep -c 'slots: .* = \([0-9]*\) of \1$' log)" -ge 2; }
is_empty() { grep slots: log | tail -n 1 | grep -q ' = 0 of '; }

# check OPEN_FILES SLOTS QUEUES
check() {
  queues=$(seq -s , -f '{"name": "q%g", "probe": ["cat", "reading"], "worker": ["sleep", "120"],
    "target_wait_seconds": 1}' "$3")
  echo "{\"slots\": $2, \"poll_seconds\": 1, \"window_polls\": 1, \"queues\": [$queues]}" > config.json
  show 100000 1
  start_scaler "ulimit -n $1"
  wait_for is_full
  show 0 0
  wait_for is_empty
  stop_scaler
  if grep 'too many files' log; then exit 1; fi
}

check 256 120 1
check 128 100000 3
check 512 100000 40
check 1024 600 2
grep -q 'using 314 of the 600 slots, since the limit on open files is 1024' log

# Minimums that can't be met are refused.
sed 's/"name"/"min": 200, "name"/g' config.json > greedy.json
(ulimit -n 1024 && exec timeout 30 "$PROGRAM" greedy.json 2> error) || echo $? > status
test "$(cat status)" = 2
grep -q 'the limit of 1024 open files is too low' error
