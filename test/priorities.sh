#!/bin/sh
# With real processes, a low priority that has filled the slots gives up all but one. As its workers
# finish their tasks, their slots go to a pool that has none, and then by priority and weight.
. "$(dirname "$0")"/helpers.sh

echo '{"waiting": 500, "running": 8, "arrived": 508, "completed": 0}' > swamped
echo '{"waiting": 0, "running": 0, "arrived": 508, "completed": 0}' > others

# Once it's asked to leave, it finishes when it can take the file `finish`.
cat > worker <<'END'
trap 'leaving=1' TERM
until [ -n "$leaving" ] && { [ -e over ] || mv finish finished 2> /dev/null; }; do sleep 0.05; done
END
cat > config.json <<'END'
{"slots": 10, "poll_seconds": 0.5, "queues": [
  {"name": "bulk", "probe": ["cat", "swamped"], "worker": ["sh", "worker"], "target_wait_seconds": 1,
   "priority": -1, "weight": 2},
  {"name": "pdf", "probe": ["cat", "others"], "worker": ["sleep", "120"], "target_wait_seconds": 1,
   "min": 1},
  {"name": "mail", "probe": ["cat", "others"], "worker": ["sleep", "120"], "target_wait_seconds": 1,
   "min": 1, "weight": 2},
  {"name": "login", "probe": ["cat", "others"], "worker": ["sleep", "120"], "target_wait_seconds": 1,
   "min": 1, "max": 3, "priority": 1},
  {"name": "backup", "probe": ["cat", "others"], "worker": ["sleep", "120"], "target_wait_seconds": 1,
   "priority": -2}]}
END

have_started() { test "$(grep -c ' started, ' log)" = "$1"; }

start_scaler
trap ': > over; clean_up' EXIT
wait_for have_started 10
wait_for last_says bulk '7 -> 7 workers'

sed 's/508/1016/' swamped > next
mv next others
wait_for last_says bulk \
  '1 -> 1 workers | priority -1 | weight 2 | needs .*: all 10 slots are assigned, 8 to higher priorities'
wait_for last_says mail '3 -> 3 workers | weight 2 | needs .*, 3 to higher priorities'
have_started 10

for started in $(seq 11 16); do
  : > finish
  wait_for have_started $started
done

: > over
stop_scaler
order=$(grep ' started, ' log | tail -n 6 | cut -d ' ' -f 2 | tr -d '\n')
test "$order" = backup:login:login:pdf:mail:mail:
test "$(grep -c 'bulk: worker .* left: exit code 0' log)" = 7
