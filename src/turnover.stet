// Decides when a pool's oldest worker is replaced for its age.
import ./crashes { Crashes }
import ./fleet { Pool, Verdict }
import ./shares { Slots }

// `target` is the one that this poll has given the pool.
pub fn verdict(
  pool: Pool,
  target: Slots,
  max_age: Duration?,
  crashes: Crashes,
  now: MonotonicTime,
) -> Verdict {
  limit = max_age else return :stays
  oldest = pool.active.first() else return :stays
  if now - oldest.started < limit { return :stays }

  if pool.successor is some(successor)
      and (target < pool.target or crashes.is_established(successor.started, now)) {
    return :leaves
  }

  if target > 0 { :due } else { :stays }
}
