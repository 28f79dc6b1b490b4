#!/bin/sh
# worker QUEUE SECONDS: warms up for a second, and then takes that long over each task.
set -e
leaving=
trap 'leaving=1' TERM
echo "+ $1" >> processes.log
trap 'echo "- $1" >> processes.log' EXIT

sleep 1
while [ -z "$leaving" ]; do
  task=$(ls "data/$1/waiting" 2> /dev/null | shuf -n 1)
  if [ -n "$task" ] && mv "data/$1/waiting/$task" "data/$1/running/" 2> /dev/null; then
    sleep "$2"
    mv "data/$1/running/$task" "data/$1/done/"
  else
    sleep 0.1
  fi
done
