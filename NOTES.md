# Notes

## Rules that must always hold
1. Starting, working and departing workers together never exceed the slot limit.
2. Every queue gets its minimum before any gets extra, and no pool's target is above its maximum.
3. A missing reading or a counter that has reset never causes a pool to shrink: neither that queue's
   pool, nor another's.
4. Every surplus worker is asked to leave, and gets to finish its current task.
5. A queue gets the workers to take each task within its target wait, unless the slots or its own
   maximum run out, and then the log says so. Its limits are in README.md, under "The target wait".
6. Every decision is logged with its arithmetic, the time left that it used, any shortfall and any
   overdue tasks.
7. While tasks are overdue, their pool gives up workers only to a queue with a better right to them.
8. Steady tasks never seem more than two polls slower than they are, even if their pool grows or the scaler
   pauses. Its limit, for slow probes, is in README.md, under "The estimates".
9. When every reading is trusted, a crashing queue is given nothing beyond its minimum, or its established
   workers and one more, while a queue that isn't crashing lacks a slot that it asks for.
10. When every reading is trusted, no queue is given more than both its minimum and one worker while a
    higher priority that isn't crashing lacks a worker that it needs and its maximum allows.
11. When every reading is trusted, no queue is given more than both its minimum and one worker while
    another that needs one, and may have one, gets none.
12. No worker is asked to leave for its age before it has reached `max_age_seconds`.
13. A worker that's replaced gets to finish its current task, within any `kill_after_seconds`.
14. While a pool's target is above 0, it never loses an old worker for its age before the successor is
    established.
15. Replacing workers never gives a pool more than one extra process at a time, leaving aside successors
    that were called off.

## Other rules
- A pool is held at a queue's first reading, at a missing one and the next, and from a reset until a
  whole window has been measured after it. A held pool may grow into slots that are free or being given
  up anyway, but no other pool shrinks for its sake, whatever their priorities. It competes for those
  slots as usual, so it may get them ahead of the queue that they were given up for.
- Only a trusted poll moves on the window for which spare workers are kept. A need that's found while a
  pool is held counts as the last trusted poll's.
- A missing reading doesn't move the rates' window on, and its decision gives no count of overdue tasks.
- The first poll at which totals are back at their values from before a reset gives no rates, and times
  no task.
- Without an `epoch`, totals that reset and pass their old values between two polls look like a lull.
- Slots go to minimums, first workers, other needed workers, spare ones, and then what crashing queues
  want beyond their ration. After the minimums, each round goes by priority, then by the fewest workers
  above the minimum for the weight, and then by listing.
- A crashing queue has the same right to a first worker as any other. A queue that needs no worker has
  no such right, so even its last one is spare.
- A slot that a departing worker frees goes to a pool below its minimum, then to one with no starting or
  working worker, and then to the rest, whether the worker is needed or spare. The last two groups each
  go by priority, weight and listing.
- The slots that a decision says went to higher priorities are those queues' whole targets, with their
  minimums, even if they're held or crashing.
- A queue that's too late to be on time needs the workers that would clear its late tasks in one warm-up
  and one poll, and at least one more than it has if those have warmed up and left tasks overdue. But it
  needs no more than one for each task.
- Overdue tasks give no priority over other queues. Their pool's workers count as needed, up to one for
  each task that's late or running, and any others as spare.
- A config whose minimums add up to more than the slots is refused.
- Tasks that raise `waiting` but not `arrived`, as retries may, count as new.
- The task time is measured over more than the window if few tasks finished in it. While a backlog is
  being timed it leaves out quieter polls, and the poll in which the workers began once there's another.
- A task that's running all through missing readings is timed through them. One whose start was missed,
  before the first reading, in a gap or at a reset, can raise the task time but not lower it.
- Missed polls only affect the timing of tasks. They hold no pool, and rates are measured across them.
- A task that stops running without being completed is left out of the task time, if its worker is then
  idle or gone. Otherwise its time is added to the next task's.
- A forecast that's the same as `in` to three decimal places isn't shown.
- Until one of its tasks has been timed or is overdue, a queue with work needs one worker.
- If the warm-up is as long as the target wait, or longer, the wait is counted from the warm-up's end.
  A task is then overdue only after both.
- A worker that's departing because it was replaced is taken to hold a running task, like any other.
- A worker is taken to be busy with one task at a time, and a queue to have no workers but the scaler's.
- The newest workers are asked to leave first, after any whose successor is established. One that has
  been asked is never taken back. It keeps its slot for as long as it takes to leave, unless its queue
  sets a limit.
- A worker that has reached its queue's `max_age_seconds` at a poll is replaced, one at a time in each pool
  and oldest first. It's asked to leave once its successor is established, or its pool's target is 0.
- With no free slot, an old worker stays until there is one. It's never asked to leave first to make room.
- A replacement may take a pool one process past its `max`.
- A successor isn't part of its pool's target, and its pool's need is worked out without it. It starts in
  a slot that no pool awaits within its ration, so it goes ahead of a crashing queue's last slots. Among
  successors, a slot goes to the highest priority, and then to the pool with the oldest worker.
- If a poll finds too few free slots for the workers that pools lack within their rations, it calls off a
  replacement for each missing slot, newest successor first. The old worker stays, and is due again at the
  next poll. The successor counts as any other worker, so the pool's newest leaves if it's one too many.
- A crashing queue whose last slot has gone to a successor is said to be waiting for departing workers.
- Replacements carry on while a pool is held or crashing, or has overdue tasks.
- A pool's next successor can start as soon as the worker that it last replaced has ended, even between
  polls. An old worker that left with its successor, at a target of 0, counts as replaced. No other
  departing worker is waited for, and nor is a successor whose old worker ended by itself.
- A worker that ends unasked, or can't be started, is replaced at the next poll, whatever its exit
  code. Its pool starts no other until then.
- A worker lives, and keeps its slot, until all the processes that it started have ended too. Probes
  take no slot.
- A worker's life is timed until the scaler sees it end. That can be a quarter of a poll late while
  many are being started, and later while the scaler is paused.
- A departing worker that becomes established clears its queue's count of failures, but isn't one of the
  established workers that a crashing queue competes for.
- If one start has failed and another worker has become established since the last poll, in either
  order, the count is one.
- Failed starts aren't forgotten with time. Only a newly established worker clears them.
- Among crashing queues, each of the last slots goes by priority, weight and listing, whether the queue
  needs that slot or would keep it as a spare.
- While departing workers fill slots, a crashing queue starts a worker in one of its last slots only if
  that leaves a slot for every worker with a better right. One that's already started isn't asked to
  leave for that.
- Decisions wait for the slowest probe, which is killed after one poll interval, or 1 MiB of output.
  They wait for its helpers too, which get no SIGTERM before they're killed.
- Every probe and worker program has to exist when the scaler starts. The config is read only then.
- A start that's under way when the scaler is stopped is finished, and that worker is then asked to leave.
- The scaler pauses while its log isn't being read, even if it's asked to stop. If the reader closes it,
  the scaler stops as at SIGTERM, but exits with 141.
- A line that can't be logged, as on a full disk, goes to standard error, and the scaler carries on.
