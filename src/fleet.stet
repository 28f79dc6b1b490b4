// The ledger of worker processes. It decides who may start and who has to leave, and knows nothing
// of real processes, so its rules can be proved.
import ./shares { Precedence, Rank, Slots }

pub data WorkerId { pool: Size, serial: Int }
pub data Worker { serial: Int, started: MonotonicTime }

pub type Ending = asked | unasked
pub type Exit = clean | crashed | never_started  // Only exit code 0 is clean.

// A worker whose slot has been freed.
pub data Ended { started: MonotonicTime, at: MonotonicTime, ending: Ending, exit: Exit }

pub fn Ended.last_alive(self) -> MonotonicTime {
  if @exit is :never_started { @started } else { @at }
}

// One queue's workers.
pub data Pool {
  minimum: Slots,
  precedence: Precedence,
  target: Slots,
  ration: Int? = none,  // if its new workers keep crashing, any beyond this many come last of all
  active: List<Worker> = [],  // those that are starting or working, oldest first
  departing: List<Worker> = [],
  ended: List<Ended> = [],  // since the targets were last set
  // A worker ended unasked. None starts until the next targets are set, so that a broken program
  // isn't run in a tight loop.
  is_paused: Bool = false,
}

pub fn Pool.processes(self) -> Int { @active.size + @departing.size }

// A pool that's below its minimum has the missing workers' slots kept for it.
fn Pool.reserved(self) -> Int { max(@active.size, @minimum) + @departing.size }

spec fn Pool.is_beyond_ration(self) -> Bool { @active.size > (@ration else @active.size) }

// How many of its target's workers it has yet to start, leaving out any beyond its ration.
spec fn Pool.lacks(self) -> Int { max(min(@target, @ration else @target) - @active.size, 0) }

fn Pool.is_below(self, size: Int) -> Bool { not @is_paused and @active.size < size }

fn Pool.rationed_target(self) -> Int { min(@target, @ration else @target) }

fn Pool.may_grow(self, are_slots_scarce: Bool) -> Bool {
  @is_below(if are_slots_scarce { @rationed_target() } else { @target })
}

fn Pool.rank(self) -> Rank {
  Rank {
    tier: if @active.is_empty() { 0 } else { 1 },
    precedence: @precedence,
    extra: @active.size - @minimum,
  }
}

pub type Fleet { pub readonly slots: Slots, pub readonly pools: List<Pool>, launches: Int = 0 }
  claim @pools.sum(pool => pool.reserved()) <= @slots
  claim @pools.sum(pool => pool.target) <= @slots
  claim every pool in @pools {
    pool.minimum <= pool.target and pool.active.size <= pool.target
  }
  claim every pool in @pools { pool.minimum <= (pool.ration else pool.minimum) }

// Starting, working and departing workers together never exceed the limit, and they always leave
// room for every worker that's missing from a minimum.
pub proof fn never_overfull(fleet: Fleet) {
  claim fleet.pools.sum(pool => pool.active.size + pool.departing.size) <= fleet.slots
  claim fleet.pools.sum(pool => max(pool.minimum - pool.active.size, 0))
    <= fleet.slots - fleet.pools.sum(pool => pool.active.size + pool.departing.size)
}

pub fn Fleet.new(slots: Slots, minimums: [Slots], precedences: [Precedence]) -> Fleet {
  require minimums.sum() <= slots and precedences.size == minimums.size
  claim result.slots == slots and result.pools.size == minimums.size
  claim every i, pool in result.pools { pool.minimum == minimums[i] and pool.processes() == 0 }
  claim every i, pool in result.pools { pool.precedence == precedences[i] }

  pools = List.filled_by(minimums.size, i => {
    Pool { minimum: minimums[i], precedence: precedences[i], target: minimums[i] }
  })

  Fleet { slots, pools }
}

// Gives a slot to one new worker, which the caller has to start. Returns none if no pool may grow.
pub fn Fleet.admit(edit self, now: MonotonicTime) -> WorkerId? {
  claim @slots == old @slots and @pools.size == old @pools.size
  claim match result {
    none => @pools == old @pools
    some(id) => id.pool < @pools.size and every i, was in old @pools {
      @pools[i].processes() == was.processes() + if i == id.pool { 1 } else { 0 }
    }
  }

  // Nobody gets an extra worker while a pool that could start one is below its minimum.
  claim if result is some(id) and @pools[id.pool].active.size > @pools[id.pool].minimum {
    every pool in @pools { pool.is_paused or pool.active.size >= pool.minimum }
  }

  // Nor does anyone get one ahead of a pool that has a better right, and could start one.
  claim if result is some(id) and @pools[id.pool].active.size > @pools[id.pool].minimum {
    every i, was in old @pools {
      was.is_paused
        or was.active.size == was.target
        or (was.lacks() == 0
          and (old @pools).sum(each => each.processes() + each.lacks()) >= @slots)
        or starts_first(old @pools, id.pool, i)
    }
  }

  // A start beyond a ration leaves a free slot for each worker that any pool lacks within its own.
  claim if result is some(id) and @pools[id.pool].is_beyond_ration() {
    @pools.sum(pool => pool.processes() + pool.lacks()) <= @slots
  }

  // A pool only stays below its target if it's paused, or has its minimum and there's no room, or
  // has its ration and the others lack all the room that there is.
  claim if result is none {
    every pool in @pools {
      pool.is_paused
        or pool.active.size == pool.target
        or (pool.active.size >= pool.minimum
          and @pools.sum(each => max(each.active.size, each.minimum) + each.departing.size)
            == @slots)
        or (pool.active.size >= (pool.ration else pool.target)
          and @pools.sum(each => each.processes() + each.lacks()) >= @slots)
    }
  }

  at = try @next_to_grow()
  id = WorkerId { pool: at, serial: @launches + 1 }
  @launches = id.serial
  @pools[at].active.push(Worker { serial: id.serial, started: now })
  id
}

// A pool with no starting or working worker goes first. Otherwise it goes by precedence, and then
// to the earlier pool.
spec fn starts_first(pools: [Pool], a: Int, b: Int) -> Bool {
  require 0 <= a < pools.size and 0 <= b < pools.size

  a_has = pools[a].active.size
  b_has = pools[b].active.size
  if (a_has == 0) != (b_has == 0) { return a_has == 0 }

  a_extra = a_has - pools[a].minimum
  b_extra = b_has - pools[b].minimum
  shares.precedes(pools[a].precedence, a_extra, pools[b].precedence, b_extra, wins_ties: a <= b)
}

// How many workers each pool will have once all that may start now have started.
pub fn Fleet.sizes_when_filled(self, now: MonotonicTime) -> List<Size> {
  claim result.size == @pools.size

  var filled = copy self
  while filled.admit(now) is not none {}
  filled.pools.map(pool => pool.active.size)
}

fn Fleet.next_to_grow(self) -> Size? {
  if @pools.find_where(pool => pool.is_below(pool.minimum)) is some(at) { return at }
  if @pools.sum(pool => pool.reserved()) >= @slots { return none }

  // Departing workers may leave too few slots for every target.
  are_slots_scarce = @pools.sum(
    pool => max(pool.active.size, pool.rationed_target()) + pool.departing.size
  ) >= @slots

  @first_in_line(are_slots_scarce)
}

// Slots may come free one at a time, so each goes to the pool that has the best right to it.
fn Fleet.first_in_line(self, are_slots_scarce: Bool) -> Size? {
  claim match result {
    none => every pool in @pools { not pool.may_grow(are_slots_scarce) }
    some(first) => first < @pools.size
      and @pools[first].may_grow(are_slots_scarce)
      and every i, pool in @pools {
        if pool.may_grow(are_slots_scarce) { starts_first(@pools, first, i) }
      }
  }

  var best: Size? = none
  for at, pool in @pools {
    if not pool.may_grow(are_slots_scarce) { continue }
    if best is some(rival) and not pool.rank().is_ahead_of(@pools[rival].rank()) { continue }

    best = at
  }

  best
}

// Sets each pool's size, and returns the surplus workers, which the caller has to ask to leave.
// They keep their slots until they're released.
pub fn Fleet.retarget(edit self, targets: [Slots], rations: [Int?]) -> List<WorkerId> {
  proved require rations.size == @pools.size
  proved require targets.size == @pools.size and targets.sum() <= @slots
  proved require every i, pool in @pools { pool.minimum <= targets[i] }
  proved require every i, pool in @pools { pool.minimum <= (rations[i] else pool.minimum) }
  claim @slots == old @slots and @pools.size == old @pools.size
  claim every i, was in old @pools { is_resized(was, targets[i], @pools[i]) }
  claim every i, pool in @pools { pool.ration == rations[i] }
  claim lists_those_who_left(result, old @pools, @pools)
  claim every id in result {
    id.pool < targets.size and targets[id.pool] < (old @pools)[id.pool].active.size
  }

  var surplus = List<WorkerId>()
  for i, pool in @pools {
    for worker in pool.surplus(targets[i]) {
      surplus.push(WorkerId { pool: i, serial: worker.serial })
    }
  }

  prove every i, pool in @pools {
    every at in targets[i]..pool.active.size {
      surplus.has(WorkerId { pool: i, serial: pool.active[at].serial })
    }
  }

  prove every id in surplus {
    id.pool < @pools.size and any at in targets[id.pool]..@pools[id.pool].active.size {
      @pools[id.pool].active[at].serial == id.serial
    }
  }

  @pools = List.filled_by(@pools.size, i => @pools[i].resized(targets[i], rations[i]))
  surplus
}

// The newest workers go first, since they may not have warmed up yet.
fn Pool.surplus(self, target: Slots) -> [Worker] { @active[min(target, @active.size)..] }

fn Pool.resized(self, target: Slots, ration: Int?) -> Pool {
  claim is_resized(self, target, result) and result.ration == ration

  Pool {
    minimum: @minimum,
    precedence: @precedence,
    target,
    ration,
    active: @active.first_items(target),
    departing: @departing + @surplus(target),
  }
}

pub spec fn is_resized(was: Pool, target: Int, now: Pool) -> Bool {
  now.target == target
    and now.minimum == was.minimum
    and now.precedence == was.precedence
    and not now.is_paused
    and now.ended.size == 0
    and now.active.size == min(was.active.size, target)
    and now.active == was.active[..now.active.size]
    and now.departing == was.departing + was.active[now.active.size..]
}

// Whether `ids` has each worker that became departing, and no other. One that was left out would
// never be asked to leave, and would hold its slot for good.
pub spec fn lists_those_who_left(ids: [WorkerId], was: [Pool], now: [Pool]) -> Bool {
  was.size == now.size
    and (every i in 0..now.size {
      every at in was[i].departing.size..now[i].departing.size {
        ids.has(WorkerId { pool: i, serial: now[i].departing[at].serial })
      }
    })
    and every id in ids {
      id.pool < now.size and any at in was[id.pool].departing.size..now[id.pool].departing.size {
        now[id.pool].departing[at].serial == id.serial
      }
    }
}

// Asks every worker to leave, for good.
pub fn Fleet.disband(edit self) -> List<WorkerId> {
  claim @slots == old @slots and @pools.size == old @pools.size
  claim every i, was in old @pools {
    @pools[i].target == 0 and @pools[i].departing == was.departing + was.active
  }

  claim lists_those_who_left(result, old @pools, @pools)

  var everyone = List<WorkerId>()
  for i, pool in @pools {
    for worker in pool.active { everyone.push(WorkerId { pool: i, serial: worker.serial }) }
  }

  @pools = @pools.map(pool => Pool {
    minimum: 0,
    precedence: pool.precedence,
    target: 0,
    departing: pool.departing + pool.active,
  })

  everyone
}

// Frees the slot of a worker whose process has ended, or never started.
pub fn Fleet.release(edit self, id: WorkerId, exit: Exit, ended_at: MonotonicTime) -> Ending {
  require id.pool < @pools.size
  claim @slots == old @slots and @pools.size == old @pools.size
  claim every i, was in old @pools {
    @pools[i].processes() == was.processes() - if i == id.pool { 1 } else { 0 }
  }

  edit pool = @pools[id.pool]
  if pool.departing.find_where(worker => worker.serial == id.serial) is some(at) {
    worker = pool.departing.remove(at)
    pool.ended.push(Ended { started: worker.started, at: ended_at, ending: :asked, exit })
    return :asked
  }

  at = pool.active.find_where(worker => worker.serial == id.serial)
    else panic("a worker ends only once")
  worker = pool.active.remove(at)
  pool.ended.push(Ended { started: worker.started, at: ended_at, ending: :unasked, exit })
  pool.is_paused = true
  :unasked
}
