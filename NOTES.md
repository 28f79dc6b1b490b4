# Notes
README.md explains the terms that are used here.

## Rules that must always hold
1. Starting, working and departing workers together never exceed the slot limit.
2. Every queue gets its minimum before any gets extra, and no pool's target is above its maximum.
3. A missing reading or a counter that has reset never causes a pool to shrink: neither that queue's
   pool, nor another's.
4. Every surplus or replaced worker is asked to leave, and gets to finish its current task, within any
   `kill_after_seconds`.
5. A queue gets the workers to take each task within its target wait, unless the slots or its own
   maximum run out, and then the log says so. Its limits, such as a task time that's measured too short,
   are in README.md under [The target wait](README.md#the-target-wait).
6. Every decision is logged with its arithmetic, the time left that it used, any shortfall and any
   overdue tasks.
7. While tasks are overdue, their pool gives up workers only to a queue with a better right to them.
8. Steady tasks never seem more than two polls slower than they are, even if their pool grows or the scaler
   pauses. Its limit, for slow probes, is in README.md under [The estimates](README.md#the-estimates).
9. When every reading is trusted, a crashing queue is given nothing beyond its minimum, or its established
   workers and one more, while a queue that isn't crashing lacks a slot that it asks for.
10. When every reading is trusted, no queue is given more than both its minimum and one worker while
    another that needs one, and may have one, gets none. Nor while a higher priority that isn't crashing
    lacks a worker that it needs and its maximum allows.
11. No worker is asked to leave for its age before it has reached `max_age_seconds`, nor, while its pool's
    target is above 0, before its successor is established.
12. Replacing workers never gives a pool more than one extra process at a time, leaving aside successors
    that were called off.

## Other rules
**Readings**
- A probe is killed after one poll interval, or 1 MiB of output. Its helpers get no SIGTERM before they're
  killed. Probes take no slot.
- A missing reading doesn't move the rates' window on, and its decision gives no count of overdue tasks.
- The first poll at which totals are back at their values from before a reset gives no rates, and times
  no task.
- Tasks that raise `waiting` but not `arrived`, as retries may, count as new.
- A forecast that's the same as `in` to three decimal places isn't shown.

**The task time**
- A worker is taken to be busy with one task at a time, and a queue to have no workers but the scaler's.
- The task time is measured over more than the window if few tasks finished in it. While a backlog is
  being timed it leaves out quieter polls, and the poll in which the workers began once there's another.
- A task that's running all through missing readings or missed polls is timed through them. One whose start
  was missed, before the first reading, in a gap or at a reset, can raise the task time but not lower it.
- A task that stops running without being completed is left out of the task time, if its worker is then
  idle or gone. Otherwise its time is added to the next task's.

**Slots**
- A held pool may grow into slots that are free or being given up anyway. It competes for those as usual,
  so it may get them ahead of the queue that they were given up for.
- For keeping spares, a need that's found while a pool is held counts as the last trusted poll's.
- Overdue tasks give no priority over other queues. Their pool's workers count as needed, up to one for
  each task that's late or running, and any others as spare.
- When a slot is freed, it makes no difference whether a pool wants it for a needed worker or a spare.
- A worker that has started beyond a ration isn't asked to leave because departing workers fill the slots
  that a better right is waiting for.
- A crashing queue whose last slot has gone to a successor is said to be waiting for departing workers.

**Workers**
- A worker that has been asked to leave is never taken back.
- A worker that ends unasked, or can't be started, is replaced at the next poll, whatever its exit
  code. Its pool starts no other until then.
- A worker lives, and keeps its slot, until the scaler sees that it and all the processes that it started
  have ended. That can be a quarter of a poll late while many are being started, and later while the scaler
  is paused.
- A departing worker that becomes established clears its queue's count of failures, but adds nothing to a
  ration. If a start has also failed since the last poll, in either order, the count is one.
- A pool's next successor can start as soon as the worker that it last replaced has ended, even between
  polls. An old worker that left with its successor, at a target of 0, counts as replaced. No other
  departing worker is waited for, and nor is a successor whose old worker ended by itself.

**Starting, stopping and the log**
- Every probe and worker program has to exist when the scaler starts. The config is read only then.
- A start that's under way when the scaler is stopped is finished, and that worker is then asked to leave.
- The scaler pauses while its log isn't being read, even if it's asked to stop. If the reader closes it,
  the scaler stops as at SIGTERM, but exits with 141.
- A line that can't be logged, as on a full disk, goes to standard error, and the scaler carries on.
