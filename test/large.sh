#!/bin/sh
# Fifty swamped queues share five hundred slots evenly. Then one queue has them all, and crashes.
. "$(dirname "$0")"/helpers.sh

cat > probe <<'END'
#!/bin/sh
echo '{"waiting": 9223372036854775807, "running": 1, "arrived": 0, "completed": 0}'
END
chmod +x probe
queues=$(seq -s , -f '{"name": "q%g", "probe": ["./probe"], "worker": ["sleep", "120"], "min": 1,
  "target_wait_seconds": 30}' 50)
echo "{\"slots\": 500, \"poll_seconds\": 2, \"queues\": [$queues]}" > config.json

is_shared_evenly() {
  test "$(grep -c ': 10 -> 10 workers' log)" -ge 50 && grep -q '= 500 of 500' log
}

patience=60
start_scaler
wait_for is_shared_evenly
stop_scaler
test "$(grep ': 10 -> 10 workers' log | cut -d ' ' -f 2 | sort -u | wc -l)" = 50
test "$(grep -c ' started, ' log)" = "$(grep -c ' left: ' log)"
test "$(most_workers_at_once)" = 500

# Its workers take longer to start than to be established, but each has ended long before that.
cat > config.json <<'END'
{"slots": 500, "poll_seconds": 0.1, "queues": [
  {"name": "pdf", "probe": ["./probe"], "worker": ["false"], "min": 500, "target_wait_seconds": 30}]}
END
patience=40
start_scaler
wait_for grep -q 'keep crashing' log
stop_scaler
