# What the scripts here share. Each one sources it, and since it has no #! line, it isn't run itself.
set -e

here=$(cd "$(dirname "$0")" && pwd)
patience=30

# wait_for TEST...: waits up to $patience seconds for the test to pass.
wait_for() {
  for _ in $(seq $((patience * 10))); do
    if "$@"; then return; fi
    sleep 0.1
  done
  echo "still not true: $*"
  tail -n 100 log
  exit 1
}

# start_scaler [SETUP]: runs config.json in the background, with a new log. SETUP is a command for
# its process to run first, such as a ulimit.
start_scaler() {
  : > log
  (eval "$1" && exec "$PROGRAM" config.json >> log) &
  scaler=$!
}

# This fails unless it exits with 0.
stop_scaler() {
  kill -TERM $scaler
  wait $scaler
}

# A script that fails mustn't leave its scaler running.
clean_up() { kill $scaler 2> /dev/null || true; }
trap clean_up EXIT

# last_says QUEUE PATTERN: whether the queue's last decision matches.
last_says() { grep " $1: [0-9]* -> " log | tail -n 1 | grep -q "$2"; }

most_workers_at_once() {
  awk '/ started, / { if (++n > most) most = n } / left: / { n-- } END { print most }' log
}
