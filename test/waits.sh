#!/bin/sh
# With real processes, a batch is taken within its target wait, unless there's no room for its
# workers. The target is 15 polls, and a task that has waited for more than 20 is overdue.
. "$(dirname "$0")"/helpers.sh

# Counts its polls, adds the planned tasks, and at the end gives a verdict.
cat > probe <<'END'
. ./plan
mkdir -p waiting running done
echo >> polls; now=$(wc -l < polls); touch arrivals
verdict() { echo "$1" > verdict; exit 1; }
[ -s verdict ] && exit 1
for batch in $batches; do
  last=${batch%:*}
  [ $last = $now ] && for n in $(seq ${batch#*:}); do : > waiting/$((100 + now))-$n; echo >> arrivals; done
done
oldest=$(ls waiting | head -n 1); running=$(ls running | wc -l)
[ -z "$oldest" ] && [ $now -gt $last ] && verdict on-time
[ -n "$oldest" ] && [ $((100 + now - ${oldest%-*})) -gt 20 ] && verdict overdue
[ "$missing" = $now ] && exit 1
printf '{"waiting":%d,"running":%d,"arrived":%d,"completed":%d}\n' \
  $(ls waiting | wc -l) $running $(wc -l < arrivals) $(ls done | wc -l)
END

cat > worker <<'END'
trap 'leaving=1' TERM
sleep $1
while [ -z "$leaving" ]; do
  got=
  for task in waiting/*; do
    [ -e "$task" ] && mv "$task" running/ 2> /dev/null && got=${task#*/} && break
  done
  sleep 0.4
  [ -z "$got" ] || mv running/$got done/
done
END

# check VERDICT SLOTS WARM_UP MORE_SETTINGS BATCHES [MISSING_POLL], where a batch is POLL:TASKS.
check() {
  cd "$(mktemp -d ./case.XXXXXX)"
  echo "batches='$5' missing='$6'" > plan
  cat > config.json <<END
{"slots": $2, "poll_seconds": 0.2, "window_polls": 2, "queues": [
  {"name": "mail", "probe": ["sh", "../probe"], "worker": ["sh", "../worker", "$3"],
   "target_wait_seconds": 3, "warm_up_seconds": $3 $4}]}
END
  start_scaler
  wait_for test -s verdict
  stop_scaler
  if [ "$(cat verdict)" != "$1" ]; then
    echo "expected: $*"
    cat log
    exit 1
  fi
  [ "$1" = on-time ] || grep -q SHORT log
  cd ..
}

check on-time 18 0 '' 1:80
check on-time 18 0.4 ', "min": 1' 5:80
check on-time 18 0 '' '1:70 9:40'
check on-time 18 0 '' 1:80 12
check overdue 18 0 ', "max": 4' 1:80
check overdue 4 0 '' 1:80
