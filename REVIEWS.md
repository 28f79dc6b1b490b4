# Reviews

## 2027-01-07, at c6ed2ae
I ran the built program with real processes, against queues that time each task. That covered 80 random
runs with `max_age_seconds`, half of them with scarce slots, crashing workers, gaps and resets. I also
tried odd settings and probe output, 500 queues on 1,200 slots, 2,000 replacements in a row, a low limit
on open files, a worker's program going missing, `kill_after_seconds` with detached children, a lock
reached through a link, and a kill and restart during a replacement. No scaler passed its slots, panicked
or replaced a worker too young, and the random runs cut no task short. I didn't try a slow probe or a
limit on processes.

### Bug: a pool shrinks on the strength of the very worker that it then dismisses, and tasks are late
**Input.** The worker warms up for 20s, and then takes tasks oldest first, for 0.2s each.

    {"slots": 200, "poll_seconds": 0.25, "queues": [{"name": "mail", "probe": ["./probe"],
      "worker": ["./worker"], "min": 1, "warm_up_seconds": 20, "target_wait_seconds": 22,
      "max_age_seconds": 30}]}

Add 15 tasks 21.1s after the scaler starts, 100 at 26.1s, and 2 at 27.1s.

**The right answer.** Every task is taken within 22s, give or take two polls and a task. README.md
promises that, given room, and so does rule 5 of NOTES.md. Without `max_age_seconds`, the same traffic
waits 19.9s at most, and 3 workers are started.

**What it did.** Workers 2 and 3 started at about 27s, and worker 1's successor at 30s. Then:

    31.11s mail: 3 -> 2 workers | needs 1 | ... | 1 working x 17.235s = 17.235s covers it
    31.11s mail: worker 1 asked to leave
    31.36s mail: 2 -> 25 workers | needs 25 | ...

Worker 1 was that "1 working", so the sum was false. For 15s nobody worked on the 77 waiting tasks. 53 were
taken after more than 22.95s, and the last after 25.5s. No line said `SHORT`, and 175 slots were free. A
second run was the same, with 52 late. The ticket does ask that the old worker leave when the target falls,
but here the target fell only because that worker was counted on to stay.

### For the owner to decide
I saw each of these. The ticket, README.md or NOTES.md allows them, but they could hurt. Polls were 0.25s
or 0.2s, unless it says otherwise.
1. **A bad deploy can cost a pool its last good worker.** With `min` 1 and a 2s warm-up, every new worker
   crashed after 1.5s. When the target fell from 2 to 1, the good worker was asked to leave for its age, though
   the log said `its new workers keep crashing`. 25 of 50 tasks were never done. Without `max_age_seconds`,
   all were. Should a crashing pool keep its old worker when its target falls?
2. **A successor that has crashed can count as established,** if a child of its lingers. One exited with 1
   after 0.1s, and left a child that ignored SIGTERM for 3s. With a 1s warm-up, the good old worker was
   asked to leave. One that crashes just after it's established does the same, and its queue never counts
   as crashing.
3. **Replacements can fill every slot, even if the workers do leave when asked.** A pool with `max` 1,
   30s tasks and a 2s age came to run 6 tasks at once, on all 6 slots. A queue with priority 100 and a 1s
   target then waited 8.5s. Should a replacement wait for the last old worker to end?
4. **One missing slot can call off every replacement,** one at each poll, if successors only notice SIGTERM
   once they've warmed up. Three pools lost theirs within 0.4s, for a queue that wanted one worker.
5. **A busy scaler replaces nobody.** A swamped queue with no `max` took all 4 slots, and its workers lived
   eight times their age limit, until I stopped it. This is the first open question in NOTES.md.
6. **Deleting the lock file lets a second scaler start.** Two ran 6 workers on 3 slots. No page says so.
7. **A broken probe keeps idle workers for good.** They held all 4 slots, and a queue with priority 100
   got none for its overdue tasks. So did the third of three busy queues on 2 slots, with no probe broken.
8. **Without an `epoch`, a reset that the totals have outgrown shrinks a pool,** here from 9 workers to 1.
9. **Poor readings size a pool poorly.** With every other reading missing, tasks waited 6.5s for a 2s
   target while slots were free. With 100 tasks of 0.1s after each 1s poll, a pool swung between 6 and 19.

## 2027-01-07, at 4652b01
I looked where the review above didn't, with the built program and real processes. In 144 timed runs,
three quarters of them with a probe that was slow, hung, or hung now and then, no task was late. In 240
runs with extreme counters and settings, each stopped at a random time, no scaler panicked, passed its slots
or left a worker behind. It recovered from failing forks, and its memory and open files were flat over
12,000 polls. Workers finished 75s tasks after it was stopped or killed, even under a wrapper. I also tried
`nohup`, a paused worker, deleting the running program, what workers inherit, and 6,000 slots. The failing
forks were injected, since `ulimit -u` doesn't bind root, so a real limit on processes is still untried.
I didn't retry the bug above, and no code has changed since.

### Bug 1: idle workers are kept for tasks that departing workers are running, and another queue gets none
**Input.** Each worker takes tasks oldest first, and finishes its current one at SIGTERM.

    {"slots": 4, "poll_seconds": 0.5, "queues": [
      {"name": "video", "probe": ["./probe", "video"], "worker": ["./worker", "video"],
       "target_wait_seconds": 1},
      {"name": "login", "probe": ["./probe", "login"], "worker": ["./worker", "login"],
       "target_wait_seconds": 1, "priority": 100}]}

Start with four video tasks, of 5s, 5s, 90s and 90s, in that order. After 20s, add 10 logins of 0.1s.

**The right answer.** Login gets a worker within a few polls. Video's workers 1 and 2 have been idle for
about 15s, and nothing is waiting or due for them, so they're surplus. SPEC.md and rule 4 of NOTES.md have surplus
workers asked to leave. README.md says that an urgent queue waits for another's running tasks, but these
two slots had none.

**What it did.** It asked the busy workers, 3 and 4, to leave, and then kept the idle ones for those two tasks.

    video: 2 -> 2 workers | needs 2 | in 0/s, out 0/s | 0 waiting + 2 running + 0 due in 1s = 2 tasks | ...
    login: 1 -> 1 workers | priority 100 | needs 1 | SHORT by 1: waiting for departing workers' slots | 10 overdue | ...
    slots: 0 starting + 2 working + 2 departing = 4 of 4 | 1 yet to start

The first login waited 70.6s for its 1s target, until a 90s task ended. Half the slots were idle throughout.
A run with scripted counters and equal priorities did the same.

### Bug 2: a probe that prints its counters and exits with 0 gives no reading, if a helper outlives it
**Input.** One queue with `"poll_seconds": 0.5`, no `min`, and this probe, which labels its errors:

    #!/bin/bash
    exec 2> >(sed 's/^/probe: /' >&2)
    echo '{"waiting":5,"running":0,"arrived":5,"completed":0}'

**The right answer.** The reading counts, and a worker starts, as it does without the `exec` line. README.md
asks only that a probe "prints the queue's counters and exits with 0", and by hand this one does, at once.

**What it did.** All 10 polls logged `the probe failed: "./p": its output may be truncated`, though the
output was whole, and no worker was ever started. The same came of `exec > >(tee -a probe.log)`, a watchdog
such as `(sleep 3; kill $$) &`, a background process with its output sent to /dev/null, and a Python probe
that uses `multiprocessing.shared_memory`. With `| tee >(gzip >> probe.gz)`, one reading in 10 was lost.

### Bug 3: a pause in the scaler is counted as task time
**Input.** One queue with `min` 1, a 1s warm-up, a 30s target, 0.25s polls and 100 slots. Every task takes
0.5s. Run three tasks, and stop reading the log, so that its pipe is full. Add one task 0.5s later. Read
the log again after 60s, and 5s after that add 50 tasks.

**The right answer.** A task time of at most 1s, and so at most 2 workers. README.md says that for equal
tasks it's "never more than two polls above that". With no pause, one worker was kept.

**What it did.** `1 -> 14 workers | needs 14 | ... | 50 x 7.898s = 394.885s of work`. A 30s SIGSTOP in place
of the full pipe gave 4.106s and 8 workers. The estimate recovered as soon as a task finished.

### For the owner to decide
I saw each of these. README.md or NOTES.md allows them, or doesn't say, but they could hurt. Polls were
0.25s, unless it says otherwise.
1. **Regular batches can keep half the slots warming up for good.** With the default poll and window, 12
   slots, 2s tasks and 30s warm-ups, a queue with priority 1 and a 60s target got 60 tasks every 45s, beside
   a swamped one. Its target swung between 2 and 11, as the window held one batch or two. In 7 minutes, 69 of
   the 119 dismissed workers hadn't warmed up, and the swamped queue took 484 tasks. With `max` 4 on the
   first queue it took 1,461, and the first's worst wait was the same. Equal priorities swung too. Should a
   slot that has just changed hands stay put for a warm-up?
2. **One broken probe switches priorities off.** On 6 slots, a held queue had 2 and a swamped one with
   priority -100 had 4. A queue with priority 100 got no worker, until I stopped the run 19s later. Unlike
   item 7 above, most of the slots belonged to a queue whose readings were good.
3. **A task that a dead worker left as `running` inflates the next batch.** Two minutes after one worker was
   killed, 50 tasks of 0.5s were timed at 29s each, and drew 51 workers where one would do.
4. **Workers that exit with 0 after a few tasks leave tasks late, with no `SHORT`.** With five tasks for each
   worker, a 3s warm-up and a 5s target, 185 of 403 were late, while at most 8 of 200 slots were used. With
   20 for each, none were. README.md doesn't list this among the limits of the target wait.
5. **A queue whose tasks haven't been timed waits for two warm-ups, with no `SHORT`.** With no `min`, a 10s
   warm-up and a 12s target, 86 of 100 tasks were late, and the last waited 20.5s.
6. **Nothing is decided while a large pool starts.** Starting 6,000 workers took 21s, with 1s polls. A queue
   with priority 100 and a 2s target waited 18s, and the log had no decision in that time.
7. **Killing the scaler by its file cuts tasks short.** `pidof /path/to/scaler` also lists a helper for each
   worker. SIGKILL to the scaler and its helper killed a worker in mid-task, with no SIGTERM. SIGTERM to
   both was safe, and `pidof scaler` lists only the scaler.
