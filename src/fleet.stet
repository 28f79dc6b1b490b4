// The ledger of worker processes. It decides who may start and who has to leave, and knows nothing
// of real processes, so its rules can be proved.
import ./shares { Precedence, Rank, Slots }

pub data WorkerId { pool: Size, serial: Int }
pub data Worker { serial: Int, started: MonotonicTime }

// Why a worker ended.
pub type Cause = asked | unasked

// How its process did. Only exit code 0 is clean.
pub type Outcome = clean | crashed | never_started

// A worker whose slot has been freed.
pub data FormerWorker {
  started: MonotonicTime,
  ended: MonotonicTime,
  cause: Cause,
  outcome: Outcome,
}

pub fn FormerWorker.last_alive(self) -> MonotonicTime {
  if @outcome is :never_started { @started } else { @ended }
}

// What a poll decides about the age of a pool's oldest worker.
pub type Verdict =
  | stays   // any successor counts as an ordinary worker from now on
  | due     // a successor may start, or carry on if it has
  | leaves  // its successor takes its place

// One queue's workers.
pub data Pool {
  minimum: Slots,
  precedence: Precedence,
  target: Slots,
  ration: Int? = none,  // if its new workers keep crashing, any beyond this many come last of all
  active: List<Worker> = [],  // those that are starting or working, oldest first
  is_due: Bool = false,  // the oldest of those is due to be replaced
  successor: Worker? = none,  // started to replace it, and not counted toward the target until then
  departing: List<Worker> = [],
  last_replaced: Int? = none,      // the serial of the last worker to leave for a successor
  ended: List<FormerWorker> = [],  // since the targets were last set
  // A worker ended unasked. None starts until the next targets are set, so that a broken program
  // isn't run in a tight loop.
  is_paused: Bool = false,
}

pub fn Pool.processes(self) -> Int { @active.size + @outside_target() }

fn Pool.outside_target(self) -> Int {
  @departing.size + if @successor is none { 0 } else { 1 }
}

// All the starting and working workers, with any successor, oldest first.
pub fn Pool.lineup(self) -> List<Worker> {
  claim match @successor {
    none => result == @active
    some(successor) => result.size == @active.size + 1
      and result.has(successor)
      and (every worker in @active { result.has(worker) })
      and (every worker in result { worker == successor or @active.has(worker) })
      and if @active.size > 0 and @active[0].serial < successor.serial { result[0] == @active[0] }
  }

  successor = @successor else return @active
  at = @active.size - @active.count(worker => worker.serial > successor.serial)
  @active[..at] + [successor] + @active[at..]
}

// Each replacement waits for the last one's old worker to end, or they could fill every slot.
pub fn Pool.awaits_successor(self) -> Bool {
  @is_due
    and @successor is none
    and not @is_paused
    and @departing.all(worker => @last_replaced != worker.serial)
}

// A pool that's below its minimum has the missing workers' slots kept for it.
fn Pool.reserved(self) -> Int { max(@active.size, @minimum) + @outside_target() }

spec fn Pool.is_beyond_ration(self) -> Bool { @active.size > (@ration else @active.size) }

// How many of its target's workers it has yet to start, leaving out any beyond its ration.
spec fn Pool.lacks(self) -> Int { max(min(@target, @ration else @target) - @active.size, 0) }

fn Pool.is_below(self, size: Int) -> Bool { not @is_paused and @active.size < size }

fn within_ration(target: Slots, ration: Int?) -> Int { min(target, ration else target) }

fn Pool.may_grow_within_ration(self) -> Bool { @is_below(within_ration(@target, @ration)) }

fn Pool.may_grow(self, are_slots_scarce: Bool) -> Bool {
  if are_slots_scarce { @may_grow_within_ration() } else { @is_below(@target) }
}

// Its processes, and the workers that it would lack of this target, up to any ration.
fn Pool.slots_wanted(self, target: Slots, ration: Int?) -> Int {
  max(@active.size, within_ration(target, ration)) + @outside_target()
}

fn Pool.rank(self) -> Rank {
  Rank {
    tier: if @active.is_empty() { 0 } else { 1 },
    precedence: @precedence,
    extra: @active.size - @minimum,
  }
}

pub type Fleet { pub readonly slots: Slots, pub readonly pools: List<Pool>, launches: Int = 0 }
  claim @pools.sum(pool => pool.reserved()) <= @slots
  claim @pools.sum(pool => pool.target) <= @slots
  claim every pool in @pools {
    pool.minimum <= pool.target and pool.active.size <= pool.target
  }
  claim every pool in @pools { pool.minimum <= (pool.ration else pool.minimum) }
  claim every pool in @pools {
    if pool.is_due { pool.active.size > 0 } else { pool.successor is none }
  }
  // A successor is newer than the worker that it replaces.
  claim every pool in @pools {
    every worker in pool.active { worker.serial <= @launches }
  }
  claim every pool in @pools {
    if pool.successor is some(successor) {
      pool.active.size > 0 and pool.active[0].serial < successor.serial <= @launches
    }
  }

// Starting, working and departing workers together never exceed the limit, and they always leave
// room for every worker that's missing from a minimum.
pub proof fn never_overfull(fleet: Fleet) {
  claim fleet.pools.sum(pool => pool.lineup().size + pool.departing.size) <= fleet.slots
  claim fleet.pools.sum(pool => max(pool.minimum - pool.active.size, 0))
    <= fleet.slots - fleet.pools.sum(pool => pool.lineup().size + pool.departing.size)
}

pub fn Fleet.new(slots: Slots, minimums: [Slots], precedences: [Precedence]) -> Fleet {
  require minimums.sum() <= slots and precedences.size == minimums.size
  claim result.slots == slots and result.pools.size == minimums.size
  claim every i, pool in result.pools { pool.minimum == minimums[i] and pool.processes() == 0 }
  claim every i, pool in result.pools { pool.precedence == precedences[i] }

  pools = List.filled_by(minimums.size, i => {
    Pool { minimum: minimums[i], precedence: precedences[i], target: minimums[i] }
  })

  Fleet { slots, pools }
}

// Whether it has the same settings, and the same targets and replaced workers, which only a poll
// or a stop may change.
pub spec fn Fleet.has_settings_and_decisions_of(self, other: Fleet) -> Bool {
  @slots == other.slots and @pools.size == other.pools.size and every i, pool in other.pools {
    @pools[i].minimum == pool.minimum
      and @pools[i].precedence == pool.precedence
      and @pools[i].target == pool.target
      and @pools[i].last_replaced == pool.last_replaced
  }
}

// Gives a slot to one new worker, which the caller has to start. Returns none if no pool may grow.
pub fn Fleet.admit(edit self, now: MonotonicTime) -> WorkerId? {
  claim @has_settings_and_decisions_of(old self)
  claim match result {
    none => @pools == old @pools
    some(id) => id.pool < @pools.size and every i, was in old @pools {
      @pools[i].processes() == was.processes() + if i == id.pool { 1 } else { 0 }
    }
  }

  // Nobody gets an extra worker or a successor while a pool that could start one is below its
  // minimum.
  claim if result is some(id)
      and (@pools[id.pool].active.size > @pools[id.pool].minimum
        or @pools[id.pool].successor != (old @pools)[id.pool].successor) {
    every pool in @pools { pool.is_paused or pool.active.size >= pool.minimum }
  }

  // Nor does any pool grow ahead of one that has a better right, and could start a worker.
  claim if result is some(id)
      and @pools[id.pool].active.size
        > max((old @pools)[id.pool].active.size, @pools[id.pool].minimum) {
    every i, was in old @pools {
      was.is_paused
        or was.active.size == was.target
        or (was.lacks() == 0
          and (old @pools).sum(each => each.processes() + each.lacks()) >= @slots)
        or starts_first(old @pools, id.pool, i)
    }
  }

  // A successor, or a start beyond a ration, leaves a free slot for each worker that any pool lacks
  // within its own.
  claim if result is some(id)
      and (@pools[id.pool].is_beyond_ration()
        or @pools[id.pool].successor != (old @pools)[id.pool].successor) {
    @pools.sum(pool => pool.processes() + pool.lacks()) <= @slots
  }

  // A successor only starts for a worker that's due, and for one at a time.
  claim every i, was in old @pools {
    @pools[i].successor == was.successor or was.awaits_successor()
  }

  // Nor does it start until the worker that its pool last replaced has ended.
  claim every i, was in old @pools {
    if @pools[i].successor != was.successor {
      every worker in was.departing { was.last_replaced != worker.serial }
    }
  }

  // No worker that's due is left without one if a slot is to spare.
  claim if result is none and @pools.any(pool => pool.awaits_successor()) {
    @pools.sum(pool => pool.processes() + pool.lacks()) >= @slots
  }

  // A pool only stays below its target if it's paused, or has its minimum and there's no room, or
  // has its ration and the others lack all the room that there is.
  claim if result is none {
    every pool in @pools {
      pool.is_paused
        or pool.active.size == pool.target
        or (pool.active.size >= pool.minimum
          and @pools.sum(each => max(each.active.size, each.minimum) + each.outside_target())
            == @slots)
        or (pool.active.size >= (pool.ration else pool.target)
          and @pools.sum(each => each.processes() + each.lacks()) >= @slots)
    }
  }

  // A successor comes after the workers that pools lack, but before any that's beyond a ration.
  growing = @next_to_grow()
  is_within_ration = growing is some(first) and @pools[first].may_grow_within_ration()
  replacing = if is_within_ration { none } else { @next_to_replace() }

  at = try (replacing else growing)
  worker = Worker { serial: @launches + 1, started: now }
  @launches = worker.serial
  if replacing is none { @pools[at].active.push(worker) } else { @pools[at].successor = worker }
  WorkerId { pool: at, serial: worker.serial }
}

// The serial of the worker that this one is to replace, if it's a successor.
pub fn Fleet.predecessor_of(self, id: WorkerId) -> Int? {
  pool = @pools[id.pool]
  if pool.successor?.serial == id.serial { pool.active[0].serial } else { none }
}

// A pool with no starting or working worker goes first. Otherwise it goes by precedence, and then
// to the earlier pool.
spec fn starts_first(pools: [Pool], a: Int, b: Int) -> Bool {
  require 0 <= a < pools.size and 0 <= b < pools.size

  a_has = pools[a].active.size
  b_has = pools[b].active.size
  if (a_has == 0) != (b_has == 0) { return a_has == 0 }

  a_extra = a_has - pools[a].minimum
  b_extra = b_has - pools[b].minimum
  shares.precedes(pools[a].precedence, a_extra, pools[b].precedence, b_extra, wins_ties: a <= b)
}

// How many workers each pool will have once all that may start now have started.
pub fn Fleet.sizes_when_filled(self, now: MonotonicTime) -> List<Size> {
  claim result.size == @pools.size

  var filled = copy self
  while filled.admit(now) is not none {}
  filled.pools.map(pool => pool.active.size)
}

// How many of the workers that these targets call for, within any rations, would find no free slot.
pub fn Fleet.slots_missing(self, targets: [Slots], rations: [Int?]) -> Int {
  require targets.size == @pools.size and rations.size == @pools.size

  var wanted = 0
  for i, pool in @pools { wanted += pool.slots_wanted(targets[i], rations[i]) }
  max(wanted - @slots, 0)
}

fn Fleet.next_to_grow(self) -> Size? {
  if @pools.find_where(pool => pool.is_below(pool.minimum)) is some(at) { return at }
  if @pools.sum(pool => pool.reserved()) >= @slots { return none }

  @first_in_line(@are_slots_scarce())
}

// Among equal priorities the oldest worker goes first, or pools that are always due could keep
// another waiting for good.
fn Fleet.next_to_replace(self) -> Size? {
  if @are_slots_scarce() { return none }

  List
    .filled_by(@pools.size, at => at)
    .filter(at => @pools[at].awaits_successor())
    .min_by(at => (-@pools[at].precedence.priority, @pools[at].active[0].serial))
}

// Whether no slot would be left if every pool had its target, up to any ration. Departing workers
// and successors may even leave too few for that.
fn Fleet.are_slots_scarce(self) -> Bool {
  @pools.sum(pool => pool.slots_wanted(pool.target, pool.ration)) >= @slots
}

// Slots may come free one at a time, so each goes to the pool that has the best right to it.
fn Fleet.first_in_line(self, are_slots_scarce: Bool) -> Size? {
  claim match result {
    none => every pool in @pools { not pool.may_grow(are_slots_scarce) }
    some(first) => first < @pools.size
      and @pools[first].may_grow(are_slots_scarce)
      and every i, pool in @pools {
        if pool.may_grow(are_slots_scarce) { starts_first(@pools, first, i) }
      }
  }

  var best: Size? = none
  for at, pool in @pools {
    if not pool.may_grow(are_slots_scarce) { continue }
    if best is some(rival) and not pool.rank().is_ahead_of(@pools[rival].rank()) { continue }

    best = at
  }

  best
}

// Sets each pool's size, and returns the surplus and replaced workers, which the caller has to ask
// to leave. They keep their slots until they're released.
pub fn Fleet.retarget(
  edit self,
  targets: [Slots],
  rations: [Int?],
  verdicts: [Verdict],
) -> List<WorkerId> {
  proved require rations.size == @pools.size and verdicts.size == @pools.size
  proved require targets.size == @pools.size and targets.sum() <= @slots
  proved require every i, pool in @pools { pool.minimum <= targets[i] }
  proved require every i, pool in @pools { pool.minimum <= (rations[i] else pool.minimum) }
  proved require every i, pool in @pools { pool.can_follow(verdicts[i], targets[i]) }
  claim @slots == old @slots and @pools.size == old @pools.size
  claim every i, was in old @pools { is_resized(was, targets[i], verdicts[i], @pools[i]) }
  claim every i, pool in @pools { pool.ration == rations[i] }
  claim lists_those_who_left(result, old @pools, @pools)

  pools = List.filled_by(@pools.size, i => @pools[i].resized(targets[i], rations[i], verdicts[i]))
  leaving = newly_departing(@pools, pools)
  @pools = pools
  leaving
}

pub spec fn Pool.can_follow(self, verdict: Verdict, target: Int) -> Bool {
  match verdict {
    :stays => true
    :due => @active.size > 0 and target > 0
    :leaves => @successor is not none
  }
}

// After any that's replaced, the newest workers go first, since they may not have warmed up yet.
fn Pool.resized(self, target: Slots, ration: Int?, verdict: Verdict) -> Pool {
  proved require @can_follow(verdict, target)
  claim is_resized(self, target, verdict, result) and result.ration == ration

  is_due = verdict is :due
  workers = if is_due { @active } else { @lineup() }
  first = if verdict is :leaves { 1 } else { 0 }
  end = min(first + target, workers.size)
  Pool {
    minimum: @minimum,
    precedence: @precedence,
    target,
    ration,
    active: workers[first..end],
    is_due,
    successor: if is_due { @successor } else { none },
    departing: @departing + workers[..first] + workers[end..],
    last_replaced: if verdict is :leaves { workers[0].serial } else { @last_replaced },
  }
}

pub spec fn is_resized(was: Pool, target: Int, verdict: Verdict, now: Pool) -> Bool {
  workers = if verdict is :due { was.active } else { was.lineup() }
  replaced = if verdict is :leaves { min(workers.size, 1) } else { 0 }
  others = workers[replaced..]
  now.target == target
    and now.minimum == was.minimum
    and now.precedence == was.precedence
    and not now.is_paused
    and now.ended.size == 0
    and now.is_due == (verdict is :due)
    and now.successor == (if verdict is :due { was.successor } else { none })
    and now.active.size == min(others.size, target)
    and now.active == others[..now.active.size]
    and now.departing == was.departing + workers[..replaced] + others[now.active.size..]
    and now.last_replaced == (if replaced > 0 { workers[0].serial } else { was.last_replaced })
}

fn newly_departing(was: [Pool], now: [Pool]) -> List<WorkerId> {
  require was.size == now.size
  claim lists_those_who_left(result, was, now)

  var ids = List<WorkerId>()
  for i, pool in now {
    for at in was[i].departing.size..pool.departing.size {
      ids.push(WorkerId { pool: i, serial: pool.departing[at].serial })
    }
  }

  ids
}

// Whether `ids` has each worker that became departing, and no other. One that was left out would
// never be asked to leave, and would hold its slot for good.
pub spec fn lists_those_who_left(ids: [WorkerId], was: [Pool], now: [Pool]) -> Bool {
  was.size == now.size
    and (every i in 0..now.size {
      every at in was[i].departing.size..now[i].departing.size {
        ids.has(WorkerId { pool: i, serial: now[i].departing[at].serial })
      }
    })
    and every id in ids {
      id.pool < now.size and any at in was[id.pool].departing.size..now[id.pool].departing.size {
        now[id.pool].departing[at].serial == id.serial
      }
    }
}

// Asks every worker to leave, for good.
pub fn Fleet.disband(edit self) -> List<WorkerId> {
  claim @slots == old @slots and @pools.size == old @pools.size
  claim every i, was in old @pools {
    @pools[i].target == 0 and @pools[i].departing == was.departing + was.lineup()
  }

  claim lists_those_who_left(result, old @pools, @pools)

  pools = @pools.map(pool => Pool {
    minimum: 0,
    precedence: pool.precedence,
    target: 0,
    departing: pool.departing + pool.lineup(),
  })

  everyone = newly_departing(@pools, pools)
  @pools = pools
  everyone
}

// Frees the slot of a worker whose process has ended, or never started.
pub fn Fleet.release(edit self, id: WorkerId, outcome: Outcome, ended: MonotonicTime) -> Cause {
  require id.pool < @pools.size
  claim @has_settings_and_decisions_of(old self)
  claim every i, was in old @pools {
    @pools[i].processes() == was.processes() - if i == id.pool { 1 } else { 0 }
  }

  edit pool = @pools[id.pool]
  if pool.departing.find_where(worker => worker.serial == id.serial) is some(at) {
    worker = pool.departing.remove(at)
    pool.ended.push(FormerWorker { started: worker.started, ended, cause: :asked, outcome })
    return :asked
  }

  // A replacement is over when either worker ends, and the other then carries on as usual.
  if pool.successor?.serial == id.serial or pool.active.first()?.serial == id.serial {
    pool.active = pool.lineup()
    pool.successor = none
    pool.is_due = false
  }

  at = pool.active.find_where(worker => worker.serial == id.serial)
    else panic("a worker ends only once")
  worker = pool.active.remove(at)
  pool.ended.push(FormerWorker { started: worker.started, ended, cause: :unasked, outcome })
  pool.is_paused = true
  :unasked
}
