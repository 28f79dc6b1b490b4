#!/bin/sh
# With real processes and 40 slots, work that about 7 workers could do is on time with at most 16.
# The target is 20 polls, and a task that has waited for more than 25 is overdue.
. "$(dirname "$0")"/helpers.sh

# Counts its polls, adds the planned tasks, and at the end gives a verdict.
cat > probe <<'END'
. ./plan
mkdir -p tasks alive
echo >> polls; now=$(wc -l < polls)
verdict() { echo "$1" > verdict; exit 1; }
[ -s verdict ] && exit 1
for batch in $batches; do
  last=${batch%:*}
  [ $last = $now ] && for n in $(seq ${batch#*:}); do : > tasks/w$((100 + now))-$n; done
done
ls tasks > seen
oldest=$(grep ^w seen | head -n 1 | cut -c 2-4)
[ $(ls alive | wc -l) -gt 16 ] && verdict too-many-workers
[ -z "$oldest" ] && [ $now -gt $last ] && verdict right-sized
[ -n "$oldest" ] && [ $((100 + now - oldest)) -gt 25 ] && verdict overdue
[ "$missing" = $now ] && exit 1
printf '{"waiting":%d,"running":%d,"arrived":%d,"completed":%d}\n' \
  $(grep -c ^w seen) $(grep -c ^r seen) $(wc -l < seen) $(grep -c ^d seen)
END

cat > worker <<'END'
trap 'leaving=1' TERM
mkdir -p tasks alive; : > alive/$$
sleep $1
while [ -z "$leaving" ]; do
  got=
  for task in tasks/w*; do
    [ -e "$task" ] && mv "$task" tasks/r${task#*/w} 2> /dev/null && got=${task#*/w} && break
  done
  if [ -n "$got" ]; then sleep 0.6; mv tasks/r$got tasks/d$got; else sleep 0.05; fi
done
rm alive/$$
END

# check WARM_UP MINIMUM BATCHES [MISSING_POLL], where a batch is POLL:TASKS.
check() {
  cd "$(mktemp -d ./case.XXXXXX)"
  echo "batches='$3' missing='$4'" > plan
  cat > config.json <<END
{"slots": 40, "poll_seconds": 0.2, "window_polls": 4, "queues": [
  {"name": "video", "probe": ["sh", "../probe"], "worker": ["sh", "../worker", "$1"],
   "target_wait_seconds": 4, "warm_up_seconds": $1, "min": $2}]}
END
  start_scaler
  wait_for test -s verdict
  stop_scaler
  if [ "$(cat verdict)" != right-sized ]; then
    echo "$(cat verdict): $*"
    cat log
    exit 1
  fi
  cd ..
}

check 0 0 1:42
check 0 0 2:42
check 0.4 1 '1:1 9:40'
check 0 0 1:42 9
check 0 0 '3:24 9:24'
check 0 0 "$(seq -s ' ' -f %g:2 18)"
