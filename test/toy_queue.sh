# A toy queue that judges how long its tasks wait, for waits.sh and sizes.sh. They source it after
# helpers.sh, and set these:
#
#   window_polls, target_wait   as in the config, whose polls are 0.2 seconds apart
#   task_seconds                how long a task takes
#   idle_seconds                how long a worker that finds no task waits to look again
#   polls_allowed               a task that has waited for more gives the verdict overdue
#   workers_allowed             any more at once give the verdict too-many-workers
#
# Each task is a file in tasks/. Its name begins with w, r or d, for waiting, running or done, and
# then has the poll at which it was added, plus 100 so that the oldest sorts first.

# Counts its polls, adds the planned tasks, and at the end gives a verdict.
cat > probe <<'END'
. ./plan
echo >> polls; now=$(wc -l < polls)
verdict() { echo "$1" > verdict; exit 1; }
[ -s verdict ] && exit 1
for batch in $batches; do
  last=${batch%:*}
  [ $last = $now ] && for n in $(seq ${batch#*:}); do : > tasks/w$((100 + now))-$n; done
done
ls tasks > seen
oldest=$(grep ^w seen | head -n 1 | cut -c 2-4)
[ $(ls alive | wc -l) -gt $workers_allowed ] && verdict too-many-workers
[ -z "$oldest" ] && [ $now -gt $last ] && verdict on-time
[ -n "$oldest" ] && [ $((100 + now - oldest)) -gt $polls_allowed ] && verdict overdue
[ "$missing" = $now ] && exit 1
printf '{"waiting":%d,"running":%d,"arrived":%d,"completed":%d}\n' \
  $(grep -c ^w seen) $(grep -c ^r seen) $(wc -l < seen) $(grep -c ^d seen)
END

cat > worker <<'END'
trap 'leaving=1' TERM
. ./plan
: > alive/$$
sleep $warm_up
while [ -z "$leaving" ]; do
  got=
  for task in tasks/w*; do
    [ -e "$task" ] && mv "$task" tasks/r${task#*/w} 2> /dev/null && got=${task#*/w} && break
  done
  if [ -n "$got" ]; then sleep $task_seconds; mv tasks/r$got tasks/d$got; else sleep $idle_seconds; fi
done
rm alive/$$
END

# check VERDICT SLOTS WARM_UP MORE_SETTINGS BATCHES [MISSING_POLL], where a batch is POLL:TASKS. If
# tasks are to be overdue, the log has to give a shortfall.
check() {
  cd "$(mktemp -d ./case.XXXXXX)"
  mkdir tasks alive
  cat > plan <<END
warm_up=$3 batches='$5' missing='$6'
task_seconds=$task_seconds idle_seconds=$idle_seconds
polls_allowed=$polls_allowed workers_allowed=$workers_allowed
END
  cat > config.json <<END
{"slots": $2, "poll_seconds": 0.2, "window_polls": $window_polls, "queues": [
  {"name": "mail", "probe": ["sh", "../probe"], "worker": ["sh", "../worker"],
   "target_wait_seconds": $target_wait, "warm_up_seconds": $3 $4}]}
END
  start_scaler
  wait_for test -s verdict
  stop_scaler
  if [ "$(cat verdict)" != "$1" ]; then
    echo "got $(cat verdict), but expected: $*"
    cat log
    exit 1
  fi
  [ "$1" = on-time ] || grep -q SHORT log
  cd ..
}
