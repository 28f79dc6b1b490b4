#!/bin/sh
# With real processes, a batch is taken within its target wait, unless there's no room for its
# workers. The target is 15 polls, and a task that has waited for more than 20 is overdue.
. "$(dirname "$0")"/helpers.sh
. "$here"/toy_queue.sh

window_polls=2 target_wait=3 task_seconds=0.4 idle_seconds=0.4 polls_allowed=20 workers_allowed=18

check on-time 18 0 '' 1:80
check on-time 18 0.4 ', "min": 1' 5:80
check on-time 18 0 '' '1:70 9:40'
check on-time 18 0 '' 1:80 12
check overdue 18 0 ', "max": 4' 1:80
check overdue 4 0 '' 1:80
