#!/bin/sh
# Fifty swamped queues share five hundred slots evenly. Then one queue has them all, and crashes.
set -e

cat > probe <<'END'
#!/bin/sh
echo '{"waiting": 9223372036854775807, "running": 1, "arrived": 0, "completed": 0}'
END
chmod +x probe
queues=$(seq -s , -f '{"name": "q%g", "probe": ["./probe"], "worker": ["sleep", "120"], "min": 1,
  "target_wait_seconds": 30}' 50)
echo "{\"slots\": 500, \"poll_seconds\": 2, \"queues\": [$queues]}" > config.json

"$PROGRAM" config.json > log &
scaler=$!
trap 'kill $scaler 2> /dev/null || true' EXIT
for _ in $(seq 600); do
  if [ "$(grep -c ': 10 -> 10 workers' log)" -ge 50 ] && grep -q '= 500 of 500' log; then break; fi
  sleep 0.1
done

kill -TERM $scaler
wait $scaler
test "$(grep ': 10 -> 10 workers' log | cut -d ' ' -f 2 | sort -u | wc -l)" = 50
test "$(grep -c ' started, ' log)" = "$(grep -c ' left: ' log)"
test "$(awk '/ started, / { if (++n > most) most = n } / left: / { n-- } END { print most }' log)" = 500

# Its workers take longer to start than to be established, but each has ended long before that.
cat > config.json <<'END'
{"slots": 500, "poll_seconds": 0.1, "queues": [
  {"name": "pdf", "probe": ["./probe"], "worker": ["false"], "min": 500, "target_wait_seconds": 30}]}
END
"$PROGRAM" config.json > log &
scaler=$!
for _ in $(seq 400); do
  if grep -q 'keep crashing' log; then break; fi
  sleep 0.1
done

kill -TERM $scaler
wait $scaler
grep -q 'keep crashing' log
