// Turns one poll of every queue into the size of every pool.
part planner_rules

import ./backlog { Backlog, Deadline }
import ./config { Config, Queue }
import ./counts { Count }
import ./crashes { Crashes }
import ./fleet { Fleet, Pool, WorkerId }
import ./meter { Counters, Meter, Rates, Reading, Trust }
import ./needs { Need, RecentNeeds }
import ./shares { Bid, Priority, Slots }
import ./sizing { Sizing, Timing }
import ./turnover

// What a reading calls for.
pub data Demand {
  counters: Counters,
  with_departing: Count = 0,  // running tasks that the sizing leaves to departing workers
  overdue: Count,
  rates: Rates,
  sizing: Sizing,
}

// What's known of one queue after a poll, and what it asks for.
pub data Assessment {
  trust: Trust,
  demand: Demand?,  // none if the reading is missing
  peak: Count,      // the greatest need in the window
  bid: Bid,
}

// Each list but `leaving` has an item for each queue.
pub data Plan {
  assessments: List<Assessment>,
  targets: List<Slots>,
  seated: List<Size>,       // how much of each target has a slot before any departing worker ends
  leaving: List<WorkerId>,  // the surplus workers, and any that have been replaced
}

// The sum of the targets of the queues whose priority is higher than this.
pub fn Plan.assigned_above(self, priority: Priority) -> Int {
  var total = 0
  for i, each in @assessments {
    if each.bid.precedence.priority > priority { total += @targets[i] }
  }

  total
}

// What's remembered of one queue from poll to poll.
pub type Tracker {
  pub readonly queue: Queue,
  pub readonly timing: Timing,
  pub readonly meter: Meter,
  backlog: Backlog,
  pub readonly recent_needs: RecentNeeds,
  pub readonly crashes: Crashes,
}
  claim @recent_needs.window == @meter.window
  claim @crashes.time_to_establish == @timing.warm_up + @timing.poll_interval * 2

pub spec fn Tracker.is_for(self, queue: Queue, settings: Config) -> Bool {
  @queue == queue
    and @meter.window == settings.window
    and @timing.target_wait == queue.target_wait
    and @timing.warm_up == queue.warm_up
    and @timing.poll_interval == settings.poll_interval
}

pub fn trackers_for(settings: Config) -> List<Tracker> {
  claim result.size == settings.queues.size
  claim every i, tracker in result { tracker.is_for(settings.queues[i], settings) }
  claim every tracker in result { tracker.meter.spans_to_settle == 0 }

  window = settings.window
  settings.queues.map(queue => {
    timing = queue.timing(settings.poll_interval)
    Tracker {
      queue,
      timing,
      meter: Meter.new(window, settings.poll_interval),
      backlog: Backlog.new(timing.allowed_wait()),
      recent_needs: RecentNeeds.new(window),
      crashes: Crashes.new(timing),
    }
  })
}

// Resizes the pools. The caller has to ask the plan's `leaving` workers to leave. The claims are
// grouped as in README.md, and planner_rules.stet spells each one out.
pub fn decide(
  edit trackers: List<Tracker>,
  edit workers: Fleet,
  readings: [Reading?],
  now: MonotonicTime,
) -> Plan {
  require trackers.size == workers.pools.size and readings.size == trackers.size

  // The plan, the ledger and the trackers
  claim trackers.size == old trackers.size and workers.pools.size == trackers.size
  claim workers.slots == old workers.slots
  claim result.assessments.size == trackers.size and result.targets.size == trackers.size
  claim every i, pool in workers.pools { pool.target == result.targets[i] }
  claim every i, was in old workers.pools { workers.pools[i].precedence == was.precedence }
  claim every i, was in old workers.pools { result.assessments[i].bids_for(was, trackers[i].queue) }
  claim every i, was in old trackers { trackers[i].has_observed(readings[i], was) }

  // Slots
  claim result.targets == shares.divide(result.assessments.map(each => each.bid), workers.slots)
  claim every each in result.assessments { each.bids_honestly() }
  claim every i, was in old workers.pools { result.keeps_to_maximum(i, was, trackers[i].queue) }
  claim every i, tracker in trackers { result.meets_need(i, tracker.queue, workers.slots) }
  claim every i, was in old workers.pools {
    trackers[i].gives_ration(result.assessments[i].bid.ration, was, now)
      and workers.pools[i].ration == result.assessments[i].bid.ration
  }

  // When no pool is held
  claim if result.holds_no_pool() { result.puts_first_workers_first(trackers) }
  claim if result.holds_no_pool() { result.puts_higher_priorities_first(trackers) }
  claim if result.holds_no_pool() { result.puts_crashing_queues_last() }

  // Missing readings and resets
  claim every i, was in old workers.pools {
    if trackers[i].has_cause_to_hold(readings[i], (old trackers)[i]) {
      result.holds(i, was, workers.pools[i])
    }
  }

  // Leaving and replacing
  claim fleet.lists_those_who_left(result.leaving, old workers.pools, workers.pools)
  claim every i, was in old workers.pools {
    trackers[i].spares_the_young(was, workers.pools[i], now)
  }

  claim every i, was in old workers.pools {
    trackers[i].replaces_the_old(was, workers.pools[i], now)
  }

  claim every i, was in old workers.pools {
    trackers[i].keeps_the_oldest(was, workers.pools[i], now)
  }

  claim every i, was in old workers.pools { shrinks_only_to_target(was, workers.pools[i]) }

  // How many workers a queue needs
  claim every i, was in old workers.pools {
    is_demand_of(result.assessments[i].demand, readings[i], was, trackers[i].timing, now)
  }

  claim every i, was in old workers.pools { result.assessments[i].leaves_tasks_to_departing(was) }
  claim every i, was in old trackers {
    result.keeps_recent_needs(i, was, trackers[i], workers.slots)
  }

  claim every i in 0..trackers.size { result.keeps_workers_while_overdue(i, workers.slots) }
  claim every i, was in old workers.pools {
    result.grows_if_outpaced(i, was, trackers[i], workers.slots, now)
  }

  var assessments = List<Assessment>()
  for i in 0..trackers.size {
    assessments.push(trackers[i].assess(readings[i], workers.pools[i], workers.slots, now))
  }

  targets = shares.divide(assessments.map(each => each.bid), workers.slots)
  rations = assessments.map(each => each.bid.ration)
  var verdicts = List.filled_by(trackers.size, i => {
    turnover.verdict(
      workers.pools[i],
      targets[i],
      trackers[i].queue.max_age,
      trackers[i].crashes,
      now,
    )
  })

  turnover.make_way(edit verdicts, workers.pools, workers.slots_missing(targets, rations))
  leaving = workers.retarget(targets, rations, verdicts)
  Plan { assessments, targets, seated: workers.sizes_when_filled(now), leaving }
}

fn Tracker.assess(
  edit self,
  reading: Reading?,
  pool: Pool,
  slots: Slots,
  now: MonotonicTime,
) -> Assessment {
  require pool.minimum <= pool.target
  claim result.bid.minimum == pool.minimum and result.bid.current == pool.target
  claim result.bid.is_held == (result.trust is not :trusted)
  claim result.bid.is_held
    == (not meter.carries_on(old @meter.baseline, reading) or old @meter.spans_to_settle > 0)
  claim @meter.polls == old @meter.polls + [reading] and @meter.window == old @meter.window
  claim if meter.is_in_doubt(@meter.polls, @meter.window) { result.bid.is_held }

  claim @queue == old @queue and @timing == old @timing
  claim is_demand_of(result.demand, reading, pool, @timing, now)
  claim if is_outpaced(pool, result.demand, @timing, now) {
    result.need().workers > pool.active.size
  }

  claim if @queue.allows(pool.target) { @queue.allows(result.bid.wanted) }
  claim @gives_ration(result.bid.ration, pool, now)
  claim @queue.has_precedence(result.bid.precedence)

  // It asks for all that it needs, as far as it could have that, and any more are spare.
  claim result.bids_honestly()
  claim if result.demand is some(demand) {
    result.bid.wanted - result.bid.spare >= min(demand.sizing.need, @queue.maximum else slots)
  }

  claim if result.demand is some(demand) and demand.overdue > 0 { result.bid.wanted >= pool.target }

  claim @recent_needs.all == old @recent_needs.all + [result.need()]
  claim @recent_needs.are_within(result.peak) and result.bid.wanted >= min(result.peak, pool.target)

  // This comes first, while the meter still has the reading before.
  if reading is some(latest) and not @meter.doubts_zeros(latest.counters) {
    @backlog.observe(latest.counters.waiting, @meter.new_arrivals(latest.counters), latest.at)
  }

  starting = pool.lineup().count(worker => now - worker.started < @timing.warm_up)
  trust = @meter.observe(reading, pool.processes(), starting)
  demand = reading.map(latest => @demand(latest, pool, now))
  need = demand?.sizing.need else 0
  @recent_needs.add(Need { workers: need, is_trusted: trust is :trusted })
  @crashes.observe(pool, now)

  needed = max(min(need, @queue.maximum else slots), pool.minimum)

  // A pool grows at once, but keeps spare workers until a whole window has passed without a need
  // for them, and while any task is overdue.
  peak = @recent_needs.peak()
  has_overdue = (demand?.overdue else 0) > 0
  wanted = max(needed, if has_overdue { pool.target } else { min(peak, pool.target) })
  bid = Bid {
    minimum: pool.minimum,
    current: pool.target,
    wanted,
    spare: wanted - needed,
    is_held: trust is not :trusted,
    ration: @crashes.ration(pool, now),
    precedence: @queue.precedence(),
  }

  Assessment { trust, demand, peak, bid }
}

fn Tracker.demand(self, reading: Reading, pool: Pool, now: MonotonicTime) -> Demand {
  claim is_demand_of(result, reading, pool, @timing, now)
  claim if is_outpaced(pool, result, @timing, now) { result.sizing.need > pool.active.size }

  counters = reading.counters

  // Through zeros that are in doubt, the backlog is only kept in case its tasks come back.
  deadlines: List<Deadline> = if counters.waiting > 0 { @backlog.deadlines(reading.at) } else { [] }
  overdue = if counters.waiting > 0 { @backlog.overdue(reading.at) } else { 0 }
  rates = @meter.rates()
  ages = pool.active.map(worker => now - worker.started)

  // A departing worker may really be idle, so no waiting task is staked on its having one.
  with_departing = if counters.waiting > 0 { 0 } else { min(pool.departing.size, counters.running) }
  remaining = Counters { ..counters, running: counters.running - with_departing }
  Demand {
    counters,
    with_departing,
    overdue,
    rates,
    sizing: sizing.size(remaining, deadlines, rates, @timing, ages),
  }
}
