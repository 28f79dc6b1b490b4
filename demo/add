#!/bin/sh
# add QUEUE COUNT: adds tasks to a toy queue, which is a folder with a file for each task.
set -e
mkdir -p "data/$1/waiting" "data/$1/running" "data/$1/done"
for n in $(seq "$2"); do
  : > "data/$1/waiting/$$-$n"
  echo >> "data/$1/arrivals"
done
