#!/bin/sh
# With real processes, an old worker is asked to leave only once its successor has warmed up, and
# then finishes its task. It stays while its successors crash. Then fifty pools share ten free slots.
. "$(dirname "$0")"/helpers.sh

echo '{"waiting": 0, "running": 0, "arrived": 0, "completed": 0}' > counters

# Each takes the next letter as its name. The second and third crash, and any after the fourth don't
# say what they do.
cat > worker <<'END'
trap 'leaving=1' TERM
for me in a b c d ''; do mkdir "worker-$me" 2> /dev/null && break; done
note() { if [ -n "$me" ]; then printf '%s ' "$me-$1" >> events; fi; }
note starts
case $me in b|c) exit 1;; esac
sleep 0.3
note warm
while [ -z "$leaving" ]; do sleep 0.05; done
note asked
sleep 0.3
note finishes
END
cat > config.json <<'END'
{"slots": 2, "poll_seconds": 0.5, "queues": [
  {"name": "mail", "probe": ["cat", "counters"], "worker": ["sh", "worker"], "target_wait_seconds": 9,
   "min": 1, "max": 1, "warm_up_seconds": 1, "max_age_seconds": 3}]}
END

start_scaler
wait_for grep -q 'mail: worker 1 left: exit code 0' log
stop_scaler
test "$(cat events)" = \
  'a-starts a-warm b-starts c-starts d-starts d-warm a-asked a-finishes d-asked d-finishes '
grep -q ' mail: worker 4 started, pid [0-9]*, to replace worker 1$' log

queues=$(seq -s , -f '{"name": "q%g", "probe": ["cat", "counters"], "worker": ["sleep", "120"],
  "min": 1, "target_wait_seconds": 30, "max_age_seconds": 4}' 50)
echo "{\"slots\": 60, \"poll_seconds\": 0.2, \"queues\": [$queues]}" > config.json
has_replaced_all() { test "$(grep ' left: ' log | cut -d ' ' -f 2 | sort -u | wc -l)" = 50; }

start_scaler
wait_for has_replaced_all
stop_scaler
test "$(most_workers_at_once)" = 60
