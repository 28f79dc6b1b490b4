# Notes

## Open questions
- **What if the minimums add up to more than the slots?** Both rules can't hold then, so such a
  config is refused.
- **How long may a departing worker take?** As long as it needs, unless its queue sets a limit. It
  keeps its slot meanwhile.
- **How long does a queue with no readings keep its workers?** For good, since the spec says "never".
  Other queues may go short meanwhile, and the log says so.

## Rules that must always hold
1. Starting, working and departing workers together never exceed the slot limit.
2. Every queue gets its minimum before any gets extra.
3. A missing reading or a counter that has reset never causes a pool to shrink: neither that queue's
   pool, nor another's.
4. A surplus worker gets to finish its current task.
5. A queue gets the workers that would clear it within its target wait, unless the slots or its own
   maximum run out.
6. Every decision is logged with its arithmetic, and with any shortfall.
