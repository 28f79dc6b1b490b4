#!/bin/sh
# While its log has no room, the scaler keeps its workers, and it logs again once there is some.
. "$(dirname "$0")"/helpers.sh

cat > config.json <<'END'
{"slots": 1, "poll_seconds": 0.1, "queues": [{"name": "a", "probe": ["sh", "-c", "echo >> polls"],
  "worker": ["sleep", "120"], "min": 1, "target_wait_seconds": 5}]}
END

has_polled() { test "$(wc -l < polls)" -ge "$1"; }

# A limit on the size of files stands in for a full disk. Six polls fill these 1,024 bytes.
: > polls
start_scaler "trap '' XFSZ && ulimit -f 2" 2> errors
wait_for has_polled 15

: > log
wait_for grep -q 'slots: 0 starting + 1 working' log
grep -q "couldn't log" errors
