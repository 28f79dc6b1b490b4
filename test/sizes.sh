#!/bin/sh
# With real processes and 40 slots, work that about 7 workers could do is on time with at most 16.
# The target is 20 polls, and a task that has waited for more than 25 is overdue.
. "$(dirname "$0")"/helpers.sh
. "$here"/toy_queue.sh

window_polls=4 target_wait=4 task_seconds=0.6 idle_seconds=0.05 polls_allowed=25 workers_allowed=16

check on-time 40 0 '' 1:42
check on-time 40 0 '' 2:42
check on-time 40 0.4 ', "min": 1' '1:1 9:40'
check on-time 40 0 '' 1:42 9
check on-time 40 0 '' '3:24 9:24'
check on-time 40 0 '' "$(seq -s ' ' -f %g:2 18)"
