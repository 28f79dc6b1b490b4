#!/bin/sh
# probe QUEUE: prints a toy queue's counters.
set -e
count() { ls "data/$1" 2> /dev/null | wc -l; }
printf '{"waiting":%d,"running":%d,"arrived":%d,"completed":%d}\n' \
  $(count "$1/waiting") $(count "$1/running") $(cat "data/$1/arrivals" 2> /dev/null | wc -l) \
  $(count "$1/done")
