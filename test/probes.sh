#!/bin/sh
# A real probe gives a reading just if it prints its counters and exits with 0, whatever helpers it
# leaves and however late in the poll. None of them outlives the poll.
. "$(dirname "$0")"/helpers.sh

# probe HELPER DELAY ENDING. It only runs once, and all that it starts share a lock.
cat > probe <<'END'
mkdir "ran-$1-$2-$3" 2> /dev/null || exit 1
exec 9> helpers.lock
flock -s 9
sleep $2
case $1 in
  sleeper) sleep 60 & ;;
  quiet) sleep 60 > /dev/null 2>&1 & ;;
  watchdog) (sleep 60; echo too late) & ;;
  stubborn) (trap '' TERM; sleep 60) & ;;
  daemon) setsid sleep 60 & ;;
  labeler) exec 2> >(sed 's/^/probe: /' >&2; sleep 60) ;;
  tee) exec > >(tee /dev/null) ;;
  slow_filter) exec > >(all=$(cat); sleep 0.1; echo "$all"; sleep 60) ;;
esac
printf '{"waiting": 5, "running": 0, "arrived": 5, "completed": 0'
[ $3 = cut ] || echo '}'
case $3 in
  fails) exit 1 ;;
  killed) kill -KILL $$ ;;
  hangs) trap 'exit 0' TERM; sleep 60 & wait ;;
esac
exit 0
END

# The longer delay leaves less of the poll than helpers would otherwise get.
names=$(for helper in none sleeper quiet watchdog stubborn daemon labeler tee slow_filter; do
  for delay in 0 4.05; do
    for ending in good cut fails killed hangs; do echo $helper-$delay-$ending; done
  done
done)
queues=$(for name in $names; do
  echo "{\"name\": \"$name\", \"probe\": [\"bash\", \"probe\", \"$(echo $name | sed 's/-/", "/g')\"],"
  echo '"worker": ["sleep", "120"], "target_wait_seconds": 9},'
done)
echo "{\"slots\": 100, \"poll_seconds\": 5, \"queues\": [${queues%,}]}" > config.json

start_scaler
wait_for grep -q ' slots: ' log
flock -n helpers.lock true
stop_scaler
echo "$names" | grep good | sort > expected
grep ': worker [0-9]* started' log | cut -d ' ' -f 2 | tr -d : | sort | diff expected -
