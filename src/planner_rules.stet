// What the claims on `decide` mean, in the same groups. These never run, and are kept apart from
// the code that they judge. `i` is a queue's position, and `was` is its pool or tracker before the
// poll.
part of planner

// The plan, the ledger and the trackers

spec fn Plan.has_queue(self, i: Int) -> Bool { 0 <= i < @assessments.size == @targets.size }
spec fn Plan.assigns_all(self, slots: Int) -> Bool { @targets.sum() == slots }

spec fn Assessment.need(self) -> Need {
  Need { workers: @demand?.sizing.need else 0, is_trusted: not @bid.is_held }
}

spec fn Assessment.bids_for(self, pool: Pool, queue: Queue) -> Bool {
  @bid.current == pool.target
    and @bid.minimum == pool.minimum
    and queue.has_precedence(@bid.precedence)
}

spec fn Tracker.has_observed(self, reading: Reading?, was: Tracker) -> Bool {
  @meter.polls == was.meter.polls + [reading]
    and @meter.window == was.meter.window
    and @queue == was.queue
    and @timing == was.timing
}

// Slots

// No queue gets a better right to a slot by calling a spare worker needed, or asks for a new one
// that it doesn't need.
spec fn Assessment.bids_honestly(self) -> Bool {
  needed = @bid.wanted - @bid.spare
  needed <= max(@need().workers, @bid.minimum) and @bid.wanted <= max(needed, @bid.current)
}

// No pool grows beyond its queue's maximum.
spec fn Plan.keeps_to_maximum(self, i: Int, was: Pool, queue: Queue) -> Bool {
  @has_queue(i) and if queue.allows(was.target) { queue.allows(@targets[i]) }
}

// A queue only gets less than it needs if it's at its maximum, or every slot is assigned.
spec fn Plan.meets_need(self, i: Int, queue: Queue, slots: Int) -> Bool {
  @has_queue(i)
    and if @assessments[i].demand is some(demand) and @targets[i] < demand.sizing.need {
      not queue.allows(@targets[i] + 1) or @assigns_all(slots)
    }
}

// From its third poll with a failed start, a queue's ration is its minimum, or its established
// workers and one more.
spec fn Tracker.gives_ration(self, ration: Int?, pool: Pool, now: MonotonicTime) -> Bool {
  most = ration else return @crashes.failed_polls < 3
  long_enough = @timing.warm_up + @timing.poll_interval * 2
  established = pool.active.count(worker => now - worker.started >= long_enough)
  @crashes.failed_polls >= 3 and most == max(pool.minimum, established + 1)
}

// When no pool is held

spec fn Plan.holds_no_pool(self) -> Bool { @assessments.all(each => not each.bid.is_held) }

// Nobody is given more than both its minimum and one worker while a queue that needs one, and may
// have one, gets none.
spec fn Plan.puts_first_workers_first(self, trackers: [Tracker]) -> Bool {
  trackers.size == @assessments.size == @targets.size and every i, given in @assessments {
    every j, other in @assessments {
      if @targets[j] == 0 and other.need().workers > 0 and trackers[j].queue.allows(1) {
        @targets[i] <= max(given.bid.minimum, 1)
      }
    }
  }
}

// Nobody is given more than both its minimum and one worker while a higher priority that isn't
// crashing lacks a worker that it needs, and may have.
spec fn Plan.puts_higher_priorities_first(self, trackers: [Tracker]) -> Bool {
  trackers.size == @assessments.size == @targets.size and every i, given in @assessments {
    every j, other in @assessments {
      if trackers[j].queue.priority > trackers[i].queue.priority
          and other.bid.ration is none
          and @targets[j] < other.need().workers
          and trackers[j].queue.allows(@targets[j] + 1) {
        @targets[i] <= max(given.bid.minimum, 1)
      }
    }
  }
}

// A crashing queue is given nothing beyond its ration while one that isn't crashing lacks a slot
// that it asks for.
spec fn Plan.puts_crashing_queues_last(self) -> Bool {
  @assessments.size == @targets.size and every i, crashing in @assessments {
    every j, other in @assessments {
      if crashing.bid.ration is some(most) and @targets[i] > most {
        other.bid.ration is not none or @targets[j] >= other.bid.wanted
      }
    }
  }
}

// Missing readings and resets

// That's so from a missing reading or a reset until it has settled.
spec fn Tracker.has_cause_to_hold(self, reading: Reading?, was: Tracker) -> Bool {
  not meter.carries_on(was.meter.baseline, reading)
    or was.meter.spans_to_settle > 0
    or meter.is_in_doubt(@meter.polls, @meter.window)
}

// A held pool keeps its target and its size. Unless a replacement is under way, it keeps every one
// of its workers.
spec fn Plan.holds(self, i: Int, was: Pool, pool: Pool) -> Bool {
  @has_queue(i)
    and @assessments[i].bid.is_held
    and pool.target >= was.target
    and pool.active.size >= was.active.size
    and if was.successor is none {
      pool.active == was.active and every id in @leaving { id.pool != i }
    }
}

// Leaving and replacing

spec fn Tracker.finds_too_old(self, pool: Pool, now: MonotonicTime) -> Bool {
  pool.active.size > 0 and @queue.max_age is some(limit) and now - pool.active[0].started >= limit
}

spec fn Tracker.has_established_successor(self, pool: Pool, now: MonotonicTime) -> Bool {
  pool.successor is some(successor)
    and now - successor.started >= @timing.warm_up + @timing.poll_interval * 2
}

// Until its oldest worker has reached the maximum age, a pool only loses its newest workers beyond
// its target, and can't start a successor.
spec fn Tracker.spares_the_young(self, was: Pool, pool: Pool, now: MonotonicTime) -> Bool {
  @finds_too_old(was, now) or fleet.is_resized(was, pool.target, :stays, pool)
}

// A worker that has reached that age is due, unless its pool is to be empty or its replacement is
// called off. It leaves just when its successor is established, or the target is 0.
spec fn Tracker.replaces_the_old(self, was: Pool, pool: Pool, now: MonotonicTime) -> Bool {
  if not @finds_too_old(was, now) { return true }

  if @has_established_successor(was, now) or (pool.target == 0 and was.successor is not none) {
    fleet.is_resized(was, pool.target, :leaves, pool)
      and pool.departing.get(was.departing.size) == was.active[0]
  } else {
    fleet.is_resized(was, pool.target, :due, pool)
      or (fleet.is_resized(was, pool.target, :stays, pool)
        and (pool.target == 0 or was.successor is not none))
  }
}

// Whatever its target does, a pool that's to have any workers keeps its oldest until another that
// can take its place is established.
spec fn Tracker.keeps_the_oldest(self, was: Pool, pool: Pool, now: MonotonicTime) -> Bool {
  was.active.size == 0
    or pool.target == 0
    or pool.active.first() == was.active[0]
    or @has_established_successor(was, now)
}

// No replacement leaves a pool with fewer workers than it had, or than its target if that's less.
spec fn shrinks_only_to_target(was: Pool, pool: Pool) -> Bool {
  pool.active.size >= min(was.active.size, pool.target)
}

// How many workers a queue needs

// Each need is worked out from its own queue's reading and pool.
spec fn is_demand_of(
  demand: Demand?,
  reading: Reading?,
  pool: Pool,
  timing: Timing,
  now: MonotonicTime,
) -> Bool {
  latest = reading else return demand is none
  ages = pool.active.map(worker => now - worker.started)
  Counters { waiting, running, .. } = latest.counters
  remaining = Counters {
    ..latest.counters,
    running: if waiting == 0 { max(running - pool.departing.size, 0) } else { running },
  }

  demand is some(found)
    and found.counters == latest.counters
    and found.with_departing == running - remaining.running
    and (waiting > 0 or found.sizing.deadline is none)
    and sizing.adds_up(found.sizing, remaining, found.rates, timing, ages)
    and sizing.covers_the_queue(found.sizing.need, remaining, found.rates, timing, ages)
}

// With nothing waiting, no worker is needed but for a task that's due, or one that's running and
// that no departing worker could have.
spec fn Assessment.leaves_tasks_to_departing(self, was: Pool) -> Bool {
  demand = @demand else return true
  demand.counters.waiting > 0
    or demand.sizing.need
      <= demand.sizing.expected + max(demand.counters.running - was.departing.size, 0)
}

// No pool gives up a worker that it needed within the window, unless every slot is assigned.
spec fn Plan.keeps_recent_needs(self, i: Int, was: Tracker, tracker: Tracker, slots: Int) -> Bool {
  if not @has_queue(i) { return false }

  each = @assessments[i]
  tracker.recent_needs.all == was.recent_needs.all + [each.need()]
    and tracker.recent_needs.are_within(each.peak)
    and (@targets[i] >= min(each.peak, each.bid.current) or @assigns_all(slots))
}

// A pool with overdue tasks asks for every worker that it has, so it never loses one to a free
// slot.
spec fn Plan.keeps_workers_while_overdue(self, i: Int, slots: Int) -> Bool {
  @has_queue(i)
    and if @assessments[i].demand is some(demand) and demand.overdue > 0 {
      bid = @assessments[i].bid
      bid.wanted >= bid.current and (@targets[i] >= bid.current or @assigns_all(slots))
    }
}

// Whatever the task time seems to be, tasks aren't left overdue while their pool could grow.
spec fn Plan.grows_if_outpaced(
  self,
  i: Int,
  was: Pool,
  tracker: Tracker,
  slots: Int,
  now: MonotonicTime,
) -> Bool {
  @has_queue(i)
    and if is_outpaced(was, @assessments[i].demand, tracker.timing, now) {
      @targets[i] > was.active.size
        or not tracker.queue.allows(@targets[i] + 1)
        or @assigns_all(slots)
    }
}

// Whether tasks are overdue, though the pool has warmed up, is at work, and has no worker to spare.
spec fn is_outpaced(pool: Pool, demand: Demand?, timing: Timing, now: MonotonicTime) -> Bool {
  demand is some(found)
    and found.overdue > 0
    and pool.active.all(worker => now - worker.started >= timing.warm_up)
    and (found.counters.running > 0 or found.rates.completions > 0.0)
    and found.overdue + found.counters.running > pool.active.size
}
