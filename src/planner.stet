// Turns one poll of every queue into the size of every pool.
import ./backlog { Backlog, Deadline }
import ./config { Config, Queue }
import ./counts { Count }
import ./crashes { Crashes }
import ./fleet { Fleet, Pool, WorkerId }
import ./meter { Counters, Meter, Rates, Reading, Trust }
import ./needs { Need, RecentNeeds }
import ./shares { Bid, Priority, Slots }
import ./sizing { Sizing, Timing }
import ./turnover

// What a reading calls for.
pub data Demand {
  counters: Counters,
  with_departing: Count = 0,  // running tasks that the sizing leaves to departing workers
  overdue: Count,
  rates: Rates,
  sizing: Sizing,
}

// What's known of one queue after a poll, and what it asks for.
pub data Assessment {
  trust: Trust,
  demand: Demand?,  // none if the reading is missing
  peak: Count,      // the greatest need in the window
  bid: Bid,
}

spec fn Assessment.need(self) -> Need {
  Need { workers: @demand?.sizing.need else 0, is_trusted: not @bid.is_held }
}

spec fn Assessment.bids_honestly(self) -> Bool {
  needed = @bid.wanted - @bid.spare
  needed <= max(@need().workers, @bid.minimum) and @bid.wanted <= max(needed, @bid.current)
}

// Each list but `leaving` has an item for each queue.
pub data Plan {
  assessments: List<Assessment>,
  targets: List<Slots>,
  seated: List<Size>,       // how much of each target has a slot before any departing worker ends
  leaving: List<WorkerId>,  // the surplus workers, and any that have been replaced
}

// The sum of the targets of the queues whose priority is higher than this.
pub fn Plan.assigned_above(self, priority: Priority) -> Int {
  var total = 0
  for i, each in @assessments {
    if each.bid.precedence.priority > priority { total += @targets[i] }
  }

  total
}

// What's remembered of one queue from poll to poll.
pub type Tracker {
  pub readonly queue: Queue,
  pub readonly timing: Timing,
  pub readonly meter: Meter,
  backlog: Backlog,
  pub readonly recent_needs: RecentNeeds,
  pub readonly crashes: Crashes,
}
  claim @recent_needs.window == @meter.window
  claim @crashes.time_to_establish == @timing.warm_up + @timing.poll_interval * 2

pub spec fn Tracker.is_for(self, queue: Queue, settings: Config) -> Bool {
  @queue == queue
    and @meter.window == settings.window
    and @timing.target_wait == queue.target_wait
    and @timing.warm_up == queue.warm_up
    and @timing.poll_interval == settings.poll_interval
}

pub fn trackers_for(settings: Config) -> List<Tracker> {
  claim result.size == settings.queues.size
  claim every i, tracker in result { tracker.is_for(settings.queues[i], settings) }
  claim every tracker in result { tracker.meter.spans_to_settle == 0 }

  window = settings.window
  settings.queues.map(queue => {
    timing = queue.timing(settings.poll_interval)
    Tracker {
      queue,
      timing,
      meter: Meter.new(window, settings.poll_interval),
      backlog: Backlog.new(timing.allowed_wait()),
      recent_needs: RecentNeeds.new(window),
      crashes: Crashes.new(timing),
    }
  })
}

// Resizes the pools. The caller has to ask the plan's `leaving` workers to leave.
pub fn decide(
  edit trackers: List<Tracker>,
  edit workers: Fleet,
  readings: [Reading?],
  now: MonotonicTime,
) -> Plan {
  require trackers.size == workers.pools.size and readings.size == trackers.size
  claim trackers.size == old trackers.size and workers.pools.size == trackers.size
  claim workers.slots == old workers.slots
  claim result.assessments.size == trackers.size and result.targets.size == trackers.size
  claim every i, pool in workers.pools { pool.target == result.targets[i] }
  claim every i, was in old workers.pools { workers.pools[i].precedence == was.precedence }
  claim result.targets == shares.divide(result.assessments.map(each => each.bid), workers.slots)
  claim fleet.lists_those_who_left(result.leaving, old workers.pools, workers.pools)

  claim every i, was in old workers.pools {
    result.assessments[i].bid.current == was.target
      and result.assessments[i].bid.minimum == was.minimum
      and trackers[i].queue.has_precedence(result.assessments[i].bid.precedence)
  }

  // No queue gets a better right to a slot by calling a spare worker needed, or asks for a new one
  // that it doesn't need.
  claim every each in result.assessments { each.bids_honestly() }

  // No pool grows beyond its queue's maximum.
  claim every i, was in old workers.pools {
    trackers[i].queue == (old trackers)[i].queue
      and if trackers[i].queue.allows(was.target) { trackers[i].queue.allows(result.targets[i]) }
  }

  claim every i, was in old trackers {
    trackers[i].meter.polls == was.meter.polls + [readings[i]]
      and trackers[i].meter.window == was.meter.window
      and trackers[i].timing == was.timing
  }

  // Each need is worked out from its own queue's reading and pool.
  claim every i, was in old workers.pools {
    is_demand_of(result.assessments[i].demand, readings[i], was, trackers[i].timing, now)
  }

  // With nothing waiting, no worker is needed but for a task that's due, or one that's running and
  // that no departing worker could have.
  claim every i, was in old workers.pools {
    if result.assessments[i].demand is some(demand) and demand.counters.waiting == 0 {
      demand.sizing.need
        <= demand.sizing.expected + max(demand.counters.running - was.departing.size, 0)
    }
  }

  // A queue only gets less than it needs if it's at its maximum, or every slot is assigned.
  claim every i, each in result.assessments {
    if each.demand is some(demand) and result.targets[i] < demand.sizing.need {
      not trackers[i].queue.allows(result.targets[i] + 1) or result.targets.sum() == workers.slots
    }
  }

  // From a missing reading or a reset until it has settled, the pool keeps its target and its size.
  // Unless a replacement is under way, it keeps every one of its workers.
  claim every i, was in old workers.pools {
    if not meter.carries_on((old trackers)[i].meter.baseline, readings[i])
        or (old trackers)[i].meter.spans_to_settle > 0
        or meter.is_in_doubt(trackers[i].meter.polls, trackers[i].meter.window) {
      result.assessments[i].bid.is_held
        and workers.pools[i].target >= was.target
        and workers.pools[i].active.size >= was.active.size
        and if was.successor is none {
          workers.pools[i].active == was.active and every id in result.leaving { id.pool != i }
        }
    }
  }

  // No pool gives up a worker that it needed within the window, unless every slot is assigned.
  claim every i, each in result.assessments {
    trackers[i].recent_needs.all == (old trackers)[i].recent_needs.all + [each.need()]
      and trackers[i].recent_needs.are_within(each.peak)
      and (result.targets[i] >= min(each.peak, each.bid.current)
        or result.targets.sum() == workers.slots)
  }

  // A pool with overdue tasks asks for every worker that it has, so it never loses one to a free
  // slot.
  claim every i, each in result.assessments {
    if each.demand is some(demand) and demand.overdue > 0 {
      each.bid.wanted >= each.bid.current
        and (result.targets[i] >= each.bid.current or result.targets.sum() == workers.slots)
    }
  }

  // Whatever the task time seems to be, tasks aren't left overdue while their pool could grow.
  claim every i, was in old workers.pools {
    if is_outpaced(was, result.assessments[i].demand, trackers[i].timing, now) {
      result.targets[i] > was.active.size
        or not trackers[i].queue.allows(result.targets[i] + 1)
        or result.targets.sum() == workers.slots
    }
  }

  // Until its oldest worker has reached the maximum age, a pool only loses its newest workers
  // beyond its target, and can't start a successor.
  claim every i, was in old workers.pools {
    if not trackers[i].finds_too_old(was, now) {
      fleet.is_resized(was, result.targets[i], :stays, workers.pools[i])
    }
  }

  // From then on that worker is due, unless its pool is to be empty or its replacement is called
  // off. It leaves just when its successor is established, or the target is 0.
  claim every i, was in old workers.pools {
    if trackers[i].finds_too_old(was, now) {
      if trackers[i].has_established_successor(was, now)
          or (result.targets[i] == 0 and was.successor is not none) {
        fleet.is_resized(was, result.targets[i], :leaves, workers.pools[i])
          and workers.pools[i].departing[was.departing.size] == was.active[0]
      } else {
        fleet.is_resized(was, result.targets[i], :due, workers.pools[i])
          or (fleet.is_resized(was, result.targets[i], :stays, workers.pools[i])
            and (result.targets[i] == 0 or was.successor is not none))
      }
    }
  }

  // No replacement leaves a pool with fewer workers than it had, or than its target if that's less.
  claim every i, was in old workers.pools {
    workers.pools[i].active.size >= min(was.active.size, result.targets[i])
  }

  // Whatever its target does, a pool that's to have any workers keeps its oldest until another that
  // can take its place is established.
  claim every i, was in old workers.pools {
    if was.active.size > 0 and result.targets[i] > 0 {
      workers.pools[i].active[0] == was.active[0] or trackers[i].has_established_successor(was, now)
    }
  }

  // A crashing queue is given nothing beyond its minimum, or its established workers and one more,
  // while one that isn't crashing lacks a slot that it asks for.
  claim every i, was in old workers.pools {
    trackers[i].gives_ration(result.assessments[i].bid.ration, was, now)
      and workers.pools[i].ration == result.assessments[i].bid.ration
  }

  claim if result.assessments.all(each => not each.bid.is_held) {
    every i, crashing in result.assessments {
      every j, other in result.assessments {
        if crashing.bid.ration is some(most) and result.targets[i] > most {
          other.bid.ration is not none or result.targets[j] >= other.bid.wanted
        }
      }
    }
  }

  // Nobody is given more than both its minimum and one worker while a queue that needs one, and may
  // have one, gets none.
  claim if result.assessments.all(each => not each.bid.is_held) {
    every i, given in result.assessments {
      every j, other in result.assessments {
        if result.targets[j] == 0 and other.need().workers > 0 and trackers[j].queue.allows(1) {
          result.targets[i] <= max(given.bid.minimum, 1)
        }
      }
    }
  }

  // Nor while a higher priority that isn't crashing lacks a worker that it needs, and may have.
  claim if result.assessments.all(each => not each.bid.is_held) {
    every i, given in result.assessments {
      every j, other in result.assessments {
        if trackers[j].queue.priority > trackers[i].queue.priority
            and other.bid.ration is none
            and result.targets[j] < other.need().workers
            and trackers[j].queue.allows(result.targets[j] + 1) {
          result.targets[i] <= max(given.bid.minimum, 1)
        }
      }
    }
  }

  var assessments = List<Assessment>()
  for i in 0..trackers.size {
    assessments.push(trackers[i].assess(readings[i], workers.pools[i], workers.slots, now))
  }

  targets = shares.divide(assessments.map(each => each.bid), workers.slots)
  rations = assessments.map(each => each.bid.ration)
  var verdicts = List.filled_by(trackers.size, i => {
    turnover.verdict(
      workers.pools[i],
      targets[i],
      trackers[i].queue.max_age,
      trackers[i].crashes,
      now,
    )
  })

  turnover.make_way(edit verdicts, workers.pools, workers.slots_missing(targets, rations))
  leaving = workers.retarget(targets, rations, verdicts)
  Plan { assessments, targets, seated: workers.sizes_when_filled(now), leaving }
}

fn Tracker.assess(
  edit self,
  reading: Reading?,
  pool: Pool,
  slots: Slots,
  now: MonotonicTime,
) -> Assessment {
  require pool.minimum <= pool.target
  claim result.bid.minimum == pool.minimum and result.bid.current == pool.target
  claim result.bid.is_held == (result.trust is not :trusted)
  claim result.bid.is_held
    == (not meter.carries_on(old @meter.baseline, reading) or old @meter.spans_to_settle > 0)
  claim @meter.polls == old @meter.polls + [reading] and @meter.window == old @meter.window
  claim if meter.is_in_doubt(@meter.polls, @meter.window) { result.bid.is_held }

  claim @queue == old @queue and @timing == old @timing
  claim is_demand_of(result.demand, reading, pool, @timing, now)
  claim if is_outpaced(pool, result.demand, @timing, now) {
    result.need().workers > pool.active.size
  }

  claim if @queue.allows(pool.target) { @queue.allows(result.bid.wanted) }
  claim @gives_ration(result.bid.ration, pool, now)
  claim @queue.has_precedence(result.bid.precedence)

  // It asks for all that it needs, as far as it could have that, and any more are spare.
  claim result.bids_honestly()
  claim if result.demand is some(demand) {
    result.bid.wanted - result.bid.spare >= min(demand.sizing.need, @queue.maximum else slots)
  }

  claim if result.demand is some(demand) and demand.overdue > 0 { result.bid.wanted >= pool.target }

  claim @recent_needs.all == old @recent_needs.all + [result.need()]
  claim @recent_needs.are_within(result.peak) and result.bid.wanted >= min(result.peak, pool.target)

  // This comes first, while the meter still has the reading before.
  if reading is some(latest) and not @meter.doubts_zeros(latest.counters) {
    @backlog.observe(latest.counters.waiting, @meter.new_arrivals(latest.counters), latest.at)
  }

  starting = pool.lineup().count(worker => now - worker.started < @timing.warm_up)
  trust = @meter.observe(reading, pool.processes(), starting)
  demand = reading.map(latest => @demand(latest, pool, now))
  need = demand?.sizing.need else 0
  @recent_needs.add(Need { workers: need, is_trusted: trust is :trusted })
  @crashes.observe(pool, now)

  needed = max(min(need, @queue.maximum else slots), pool.minimum)

  // A pool grows at once, but keeps spare workers until a whole window has passed without a need
  // for them, and while any task is overdue.
  peak = @recent_needs.peak()
  has_overdue = (demand?.overdue else 0) > 0
  wanted = max(needed, if has_overdue { pool.target } else { min(peak, pool.target) })
  bid = Bid {
    minimum: pool.minimum,
    current: pool.target,
    wanted,
    spare: wanted - needed,
    is_held: trust is not :trusted,
    ration: @crashes.ration(pool, now),
    precedence: @queue.precedence(),
  }

  Assessment { trust, demand, peak, bid }
}

fn Tracker.demand(self, reading: Reading, pool: Pool, now: MonotonicTime) -> Demand {
  claim is_demand_of(result, reading, pool, @timing, now)
  claim if is_outpaced(pool, result, @timing, now) { result.sizing.need > pool.active.size }

  counters = reading.counters

  // Through zeros that are in doubt, the backlog is only kept in case its tasks come back.
  deadlines: List<Deadline> = if counters.waiting > 0 { @backlog.deadlines(reading.at) } else { [] }
  overdue = if counters.waiting > 0 { @backlog.overdue(reading.at) } else { 0 }
  rates = @meter.rates()
  ages = pool.active.map(worker => now - worker.started)

  // A departing worker may really be idle, so no waiting task is staked on its having one.
  with_departing = if counters.waiting > 0 { 0 } else { min(pool.departing.size, counters.running) }
  remaining = Counters { ..counters, running: counters.running - with_departing }
  Demand {
    counters,
    with_departing,
    overdue,
    rates,
    sizing: sizing.size(remaining, deadlines, rates, @timing, ages),
  }
}

spec fn is_demand_of(
  demand: Demand?,
  reading: Reading?,
  pool: Pool,
  timing: Timing,
  now: MonotonicTime,
) -> Bool {
  latest = reading else return demand is none
  ages = pool.active.map(worker => now - worker.started)
  Counters { waiting, running, .. } = latest.counters
  remaining = Counters {
    ..latest.counters,
    running: if waiting == 0 { max(running - pool.departing.size, 0) } else { running },
  }

  demand is some(found)
    and found.counters == latest.counters
    and found.with_departing == running - remaining.running
    and (waiting > 0 or found.sizing.deadline is none)
    and sizing.adds_up(found.sizing, remaining, found.rates, timing, ages)
    and sizing.covers_the_queue(found.sizing.need, remaining, found.rates, timing, ages)
}

spec fn Tracker.gives_ration(self, ration: Int?, pool: Pool, now: MonotonicTime) -> Bool {
  most = ration else return @crashes.failed_polls < 3
  long_enough = @timing.warm_up + @timing.poll_interval * 2
  established = pool.active.count(worker => now - worker.started >= long_enough)
  @crashes.failed_polls >= 3 and most == max(pool.minimum, established + 1)
}

spec fn Tracker.finds_too_old(self, pool: Pool, now: MonotonicTime) -> Bool {
  pool.active.size > 0 and @queue.max_age is some(limit) and now - pool.active[0].started >= limit
}

spec fn Tracker.has_established_successor(self, pool: Pool, now: MonotonicTime) -> Bool {
  pool.successor is some(successor)
    and now - successor.started >= @timing.warm_up + @timing.poll_interval * 2
}

// Whether tasks are overdue, though the pool has warmed up, is at work, and has no worker to spare.
spec fn is_outpaced(pool: Pool, demand: Demand?, timing: Timing, now: MonotonicTime) -> Bool {
  demand is some(found)
    and found.overdue > 0
    and pool.active.all(worker => now - worker.started >= timing.warm_up)
    and (found.counters.running > 0 or found.rates.completions > 0.0)
    and found.overdue + found.counters.running > pool.active.size
}
