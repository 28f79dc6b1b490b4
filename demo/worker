#!/bin/sh
# worker QUEUE SECONDS: warms up for a second, and then takes that long over each task.
set -e
leaving=
trap 'leaving=1' TERM
echo "+ $1" >> processes.log
trap 'echo "- $1" >> processes.log' EXIT

# The scaler assumes that tasks are taken oldest first. If another worker gets to one first, the move
# fails, and this tries the next.
take_oldest() {
  for task in $(ls -tr "data/$1/waiting" 2> /dev/null); do
    if mv "data/$1/waiting/$task" "data/$1/running/" 2> /dev/null; then return; fi
  done
  return 1
}

sleep 1
while [ -z "$leaving" ]; do
  if take_oldest "$1"; then
    sleep "$2"
    mv "data/$1/running/$task" "data/$1/done/"
  else
    sleep 0.1
  fi
done
