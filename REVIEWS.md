# Reviews

## 2027-01-07, at c6ed2ae
I ran the built program with real processes, against queues that time each task. That covered 80 random
runs with `max_age_seconds`, half of them with scarce slots, crashing workers, gaps and resets. I also
tried odd settings and probe output, 500 queues on 1,200 slots, 2,000 replacements in a row, a low limit
on open files, a worker's program going missing, `kill_after_seconds` with detached children, a lock
reached through a link, and a kill and restart during a replacement. No scaler passed its slots, panicked
or replaced a worker too young, and the random runs cut no task short. I didn't try a slow probe or a
limit on processes.

### Bug: a pool shrinks on the strength of the very worker that it then dismisses, and tasks are late
**Input.** The worker warms up for 20s, and then takes tasks oldest first, for 0.2s each.

    {"slots": 200, "poll_seconds": 0.25, "queues": [{"name": "mail", "probe": ["./probe"],
      "worker": ["./worker"], "min": 1, "warm_up_seconds": 20, "target_wait_seconds": 22,
      "max_age_seconds": 30}]}

Add 15 tasks 21.1s after the scaler starts, 100 at 26.1s, and 2 at 27.1s.

**The right answer.** Every task is taken within 22s, give or take two polls and a task. README.md
promises that, given room, and so does rule 5 of NOTES.md. Without `max_age_seconds`, the same traffic
waits 19.9s at most, and 3 workers are started.

**What it did.** Workers 2 and 3 started at about 27s, and worker 1's successor at 30s. Then:

    31.11s mail: 3 -> 2 workers | needs 1 | ... | 1 working x 17.235s = 17.235s covers it
    31.11s mail: worker 1 asked to leave
    31.36s mail: 2 -> 25 workers | needs 25 | ...

Worker 1 was that "1 working", so the sum was false. For 15s nobody worked on the 77 waiting tasks. 53 were
taken after more than 22.95s, and the last after 25.5s. No line said `SHORT`, and 175 slots were free. A
second run was the same, with 52 late. The ticket does ask that the old worker leave when the target falls,
but here the target fell only because that worker was counted on to stay.

### For the owner to decide
I saw each of these. The ticket, README.md or NOTES.md allows them, but they could hurt. Polls were 0.25s
or 0.2s, unless it says otherwise.
1. **A bad deploy can cost a pool its last good worker.** With `min` 1 and a 2s warm-up, every new worker
   crashed after 1.5s. When the target fell from 2 to 1, the good worker was asked to leave for its age, though
   the log said `its new workers keep crashing`. 25 of 50 tasks were never done. Without `max_age_seconds`,
   all were. Should a crashing pool keep its old worker when its target falls?
2. **A successor that has crashed can count as established,** if a child of its lingers. One exited with 1
   after 0.1s, and left a child that ignored SIGTERM for 3s. With a 1s warm-up, the good old worker was
   asked to leave. One that crashes just after it's established does the same, and its queue never counts
   as crashing.
3. **Replacements can fill every slot, even if the workers do leave when asked.** A pool with `max` 1,
   30s tasks and a 2s age came to run 6 tasks at once, on all 6 slots. A queue with priority 100 and a 1s
   target then waited 8.5s. Should a replacement wait for the last old worker to end?
4. **One missing slot can call off every replacement,** one at each poll, if successors only notice SIGTERM
   once they've warmed up. Three pools lost theirs within 0.4s, for a queue that wanted one worker.
5. **A busy scaler replaces nobody.** A swamped queue with no `max` took all 4 slots, and its workers lived
   eight times their age limit, until I stopped it. This is the first open question in NOTES.md.
6. **Deleting the lock file lets a second scaler start.** Two ran 6 workers on 3 slots. No page says so.
7. **A broken probe keeps idle workers for good.** They held all 4 slots, and a queue with priority 100
   got none for its overdue tasks. So did the third of three busy queues on 2 slots, with no probe broken.
8. **Without an `epoch`, a reset that the totals have outgrown shrinks a pool,** here from 9 workers to 1.
9. **Poor readings size a pool poorly.** With every other reading missing, tasks waited 6.5s for a 2s
   target while slots were free. With 100 tasks of 0.1s after each 1s poll, a pool swung between 6 and 19.
