// Decides when a pool's oldest worker is replaced for its age.
import ./crashes { Crashes }
import ./fleet { Pool, Verdict }
import ./shares { Slots }

// `target` is the one that this poll has given the pool.
pub fn verdict(
  pool: Pool,
  target: Slots,
  max_age: Duration?,
  crashes: Crashes,
  now: MonotonicTime,
) -> Verdict {
  limit = max_age else return :stays
  oldest = pool.active.first() else return :stays
  if now - oldest.started < limit { return :stays }

  // A pool that's to be empty has no warm-up to wait for.
  if pool.successor is some(successor)
      and (target == 0 or crashes.is_established(successor.started, now)) {
    return :leaves
  }

  if target > 0 { :due } else { :stays }
}

// A successor only borrows its slot, so one replacement is called off for each slot that the pools'
// targets are missing. The newest successors go first, since they have the least warm-up to lose.
pub fn make_way(edit verdicts: List<Verdict>, pools: [Pool], slots_missing: Int) {
  require verdicts.size == pools.size
  claim verdicts.size == pools.size
  claim every i, was in old verdicts {
    verdicts[i] == was
      or (slots_missing > 0
        and was is :due
        and pools[i].successor is not none
        and verdicts[i] is :stays)
  }

  for _ in 0..slots_missing {
    at = newest_under_way(verdicts, pools) else return
    verdicts[at] = :stays
  }
}

fn newest_under_way(verdicts: [Verdict], pools: [Pool]) -> Size? {
  require verdicts.size == pools.size

  var newest: Size? = none, greatest_serial = 0
  for at, pool in pools {
    if verdicts[at] is :due and pool.successor is some(successor) {
      if newest is none or successor.serial > greatest_serial {
        newest = at
        greatest_serial = successor.serial
      }
    }
  }

  newest
}
