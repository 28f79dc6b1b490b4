#!/bin/sh
# With real processes, a queue whose workers fail or are killed as they start gives up its share of
# the slots, and has it back once they're mended. One whose workers exit with 0 keeps it.
. "$(dirname "$0")"/helpers.sh

echo '{"waiting": 500, "running": 8, "arrived": 508, "completed": 0}' > counters

# Once the file `broken` is there, it ends as that says.
cat > worker <<'END'
while [ ! -e broken ]; do sleep 0.1; done
. ./broken
END
cat > config.json <<'END'
{"slots": 8, "poll_seconds": 0.2, "queues": [
  {"name": "pdf", "probe": ["cat", "counters"], "worker": ["sh", "worker"], "target_wait_seconds": 1},
  {"name": "mail", "probe": ["cat", "counters"], "worker": ["sleep", "120"], "target_wait_seconds": 1}]}
END

break_with() { echo "$1" > next; mv next broken; }
is_shared_evenly() { last_says pdf '4 -> 4 workers | needs' && last_says mail '4 -> 4 workers'; }
has_quit_often() { test "$(grep -c 'ended unasked: exit code 0' log)" -ge 40; }

start_scaler
wait_for is_shared_evenly

break_with 'exit 0'
wait_for has_quit_often
if grep 'keep crashing' log; then exit 1; fi

for ending in 'exit 1' 'kill -KILL $$'; do
  break_with "$ending"
  wait_for last_says pdf '1 -> 1 workers | its new workers keep crashing | needs .* | SHORT by'
  wait_for last_says mail '7 -> 7 workers'
  rm broken
  wait_for is_shared_evenly
done

stop_scaler
