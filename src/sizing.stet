// Works out how many workers would clear one queue within its target wait.
import ./meter { Count, Counters, Rates }

pub data Timing { target_wait: Duration, warm_up: Duration }
  where 0s < target_wait <= forever and 0s <= warm_up <= forever

// The answer, with each step that led to it, for the log.
pub data Sizing {
  horizon: Duration,       // the time in which the queue should be cleared
  expected: Count,         // the tasks that will arrive in that time
  tasks: Count,            // those, and the ones that are waiting or running
  work: Duration,          // how long one worker would take over them
  supply: List<Duration>,  // how much of that each of the pool's workers can do in time
  new_supply: Duration,    // and how much a new one could
  workers_for_work: Count,
  need: Count,
}

// `ages` has the time since each of the pool's workers was started, oldest first.
pub fn size(counters: Counters, rates: Rates, timing: Timing, ages: [Duration]) -> Sizing {
  claim is_enough_and_no_more(
    result.workers_for_work, result.work, result.supply, result.new_supply,
  )
  claim result.need
    == if result.tasks == 0 { 0 } else { min(max(result.workers_for_work, 1), result.tasks) }

  // A task is never left with nobody to do it, whatever the rates seem to be.
  claim if counters.waiting > 0 { result.need > 0 }

  // These estimates saturate, at more than any number of slots could get through.
  horizon = timing.horizon()
  expected = (rates.arrivals * horizon.float_seconds()).ceil().to_int_clamped(low: 0)
  tasks = counters.waiting.saturating_add(counters.running).saturating_add(expected)
  work = rates.task_time * tasks

  supply = ages.map(age => horizon - max(timing.warm_up - age, 0s))
  new_supply = horizon - timing.warm_up
  workers_for_work = workers_for(work, supply, new_supply)

  // Two workers can't share a task. And until a task has been timed, it takes a worker to find out.
  need = min(max(workers_for_work, 1), tasks)
  Sizing { horizon, expected, tasks, work, supply, new_supply, workers_for_work, need }
}

// If no new worker could be ready within the target wait, that wait is counted from when one is.
fn Timing.horizon(self) -> Duration {
  if @warm_up < @target_wait { @target_wait } else { @warm_up + @target_wait }
}

fn workers_for(work: Duration, supply: [Duration], new_supply: Duration) -> Count {
  require new_supply > 0s and supply.all(each => each >= 0s)
  claim is_enough_and_no_more(result, work, supply, new_supply)

  var left = work
  for count, each in supply {
    invariant left.micros() == work.micros() - capacity(count, supply, new_supply)

    if left <= 0s { return count }
    left -= each
  }

  if left <= 0s { supply.size } else { supply.size + left.micros().ceil_div(new_supply.micros()) }
}

spec fn is_enough_and_no_more(
  workers: Int,
  work: Duration,
  supply: [Duration],
  new_supply: Duration,
) -> Bool {
  capacity(workers, supply, new_supply) >= work.micros()
    and (workers == 0 or capacity(workers - 1, supply, new_supply) < work.micros())
}

// The work that a pool of this size could do in time, if it keeps its oldest workers.
spec fn capacity(workers: Int, supply: [Duration], new_supply: Duration) -> Int {
  kept = min(max(workers, 0), supply.size)
  supply[..kept].sum(each => each.micros()) + (workers - kept) * new_supply.micros()
}
