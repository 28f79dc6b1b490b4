# Notes

## Open questions
- **What if the minimums add up to more than the slots?** Both rules can't hold then, so such a
  config is refused.
- **How long may a departing worker take?** As long as it needs, unless its queue sets a limit. It
  keeps its slot meanwhile.
- **How long does a queue with no readings keep its workers?** For good, since the spec says "never".
  Other queues may go short meanwhile, and the log says so.
- **What about a reset that can't be seen?** Totals that reset and pass their old values between two
  polls look like a lull. Only a probe's `epoch` rules that out. Without one, the scaler covers the
  likely case, a second reset soon after one that it saw, by holding the pool for a window.
- **Are some queues more important?** The spec gives no priorities, so extra slots are shared evenly,
  and an odd one goes to the queue that's listed first. With more busy queues than slots, only a
  minimum guarantees a queue a worker.

## Rules that must always hold
1. Starting, working and departing workers together never exceed the slot limit.
2. Every queue gets its minimum before any gets extra.
3. A missing reading or a counter that has reset never causes a pool to shrink: neither that queue's
   pool, nor another's.
4. A surplus worker gets to finish its current task.
5. A queue gets the workers that would clear it within its target wait, unless the slots or its own
   maximum run out.
6. Every decision is logged with its arithmetic, and with any shortfall.

## Other rules
- A pool is held at a queue's first reading, at a missing one and the next, and from a reset until a
  whole window has been measured after it. A held pool may grow into free slots, but takes none from
  another.
- A missing reading doesn't move the window on.
- Until one of its tasks has been seen running, a queue with work needs one worker.
- If the warm-up is as long as the target wait, or longer, the wait is counted from the warm-up's end.
- A worker is taken to be busy with one task at a time, and a queue to have no workers but the scaler's.
- The newest workers are asked to leave first. One that has been asked is never taken back.
- A worker that ends unasked, or can't be started, is replaced at the next poll, whatever its exit
  code. Its pool starts no other until then.
- A worker keeps its slot until all the processes that it started have ended too. Probes take no slot.
- Decisions wait for the slowest probe, which is killed after one poll interval, or 1 MiB of output.
- Every probe and worker program has to exist when the scaler starts. The config is read only then.
- The scaler pauses while its log isn't being read. If the reader closes it, the scaler stops as at
  SIGTERM, but exits with 141.
