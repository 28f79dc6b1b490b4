#!/bin/sh
# A real probe that prints its counters and exits with 0 gives a reading, though a helper outlives it.
set -e

cat > probe <<'END'
sleep 3 &
echo '{"waiting": 5, "running": 0, "arrived": 5, "completed": 0}'
END
cat > config.json <<'END'
{"slots": 1, "poll_seconds": 2, "queues": [
  {"name": "mail", "probe": ["sh", "probe"], "worker": ["sleep", "120"], "target_wait_seconds": 9}]}
END

poll_once() {
  : > log
  "$PROGRAM" config.json > log &
  scaler=$!
  for _ in $(seq 300); do
    if grep -q ' slots: ' log; then return; fi
    sleep 0.1
  done
}

trap 'kill $scaler 2> /dev/null || true' EXIT
poll_once
kill -TERM $scaler
wait $scaler
if grep 'the probe failed' log; then exit 1; fi
grep -q 'mail: worker 1 started' log
