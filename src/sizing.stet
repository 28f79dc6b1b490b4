// Works out how many workers would take each of one queue's tasks within its target wait.
import ./backlog { Deadline }
import ./counts { Count }
import ./meter { Counters, Rates }

pub data Timing { target_wait: Duration, warm_up: Duration, poll_interval: Duration }
  where 0s < target_wait <= forever and 0s <= warm_up <= forever and 0s < poll_interval <= forever

// If no new worker could be ready within the target wait, that wait is counted from when one is.
pub fn Timing.allowed_wait(self) -> Duration {
  if @warm_up < @target_wait { @target_wait } else { @warm_up + @target_wait }
}

// The least time that new workers are ordered for. As the time left for them neared nothing, the
// smallest backlog would otherwise call for every slot.
fn Timing.catch_up(self) -> Duration { @warm_up + @poll_interval }

// The answer, with each step that led to it, for the log.
pub data Sizing {
  deadline: Deadline?,     // none if this is for the whole queue, and the tasks that are to come
  horizon: Duration,       // the time in which the tasks should be cleared
  expected: Count,         // the tasks that will arrive in that time, and count toward it
  tasks: Count,            // those, and the ones that are waiting or running
  work: Duration,          // how long one worker would take over them
  supply: List<Duration>,  // how much of that each of the pool's workers can do in time
  new_supply: Duration,    // and how much a new one could
  workers_for_work: Count,
  adds_one: Bool = false,  // the pool has left tasks overdue, so it needs one more than it has
  need: Count,
}

// Returns the greatest need, of the whole queue's and each deadline's. `ages` has the time since
// each of the pool's workers was started, oldest first.
pub fn size(
  counters: Counters,
  deadlines: [Deadline],
  rates: Rates,
  timing: Timing,
  ages: [Duration],
) -> Sizing {
  claim adds_up(result, counters, rates, timing, ages)
  claim if result.deadline is some(deadline) { deadlines.has(deadline) }
  claim covers_the_queue(result.need, counters, rates, timing, ages)
  claim every deadline in deadlines {
    if deadline.time_left < whole_wait(timing) {
      meets(result.need, deadline, counters.running, rates.task_time, timing, ages)
    }
  }

  claim every deadline in deadlines {
    makes_up_for(result.need, deadline, counters, rates, timing, ages)
  }

  // A task is never left with nobody to do it, whatever the rates seem to be.
  claim if counters.waiting > 0 { result.need > 0 }

  // These estimates saturate, at more than any number of slots could get through.
  horizon = timing.allowed_wait()
  expected = (rates.forecast * horizon.float_seconds()).ceil().to_int_clamped(low: 0)
  tasks = counters.waiting.saturating_add(counters.running).saturating_add(expected)
  var greatest = Sizing { ..to_clear(tasks, horizon, rates.task_time, timing, ages), expected }

  for deadline in reverse deadlines {
    // Tasks that have all their time left are covered above.
    if deadline.time_left >= horizon { continue }

    sizing = to_meet(deadline, counters, rates, timing, ages)
    if sizing.need >= greatest.need { greatest = sizing }
  }

  greatest
}

// Later tasks wait behind the deadline's, so only the running ones are in their way.
fn to_meet(
  deadline: Deadline,
  counters: Counters,
  rates: Rates,
  timing: Timing,
  ages: [Duration],
) -> Sizing {
  claim result.deadline == deadline and adds_up(result, counters, rates, timing, ages)
  claim meets(result.need, deadline, counters.running, rates.task_time, timing, ages)
  claim makes_up_for(result.need, deadline, counters, rates, timing, ages)

  task_time = rates.task_time
  tasks = deadline.waiting.saturating_add(counters.running)
  supply = supply_within(deadline.time_left, timing, ages)
  is_on_course = deadline.time_left > 0s and supply.sum() >= task_time * tasks
  if is_on_course or deadline.time_left >= timing.catch_up() {
    return Sizing { ..to_clear(tasks, deadline.time_left, task_time, timing, ages), deadline }
  }

  // Overdue tasks show that the task time can't be right: a worker may have hung, or no poll could
  // time a task. More workers won't help if all are idle or there's no task for another, and any
  // that are starting come first.
  adds_one = deadline.time_left < 0s
    and (counters.running > 0 or rates.completions > 0.0)
    and tasks > ages.size
    and ages.all(age => age >= timing.warm_up)
  least = ages.size + if adds_one { 1 } else { 0 }

  // The extra time is only for new workers to warm up in, and is no reason to let any go.
  late = to_clear(tasks, timing.catch_up(), task_time, timing, ages)
  Sizing { ..late, deadline, adds_one, need: max(late.need, min(least, tasks)) }
}

fn to_clear(
  tasks: Count,
  horizon: Duration,
  task_time: Duration,
  timing: Timing,
  ages: [Duration],
) -> Sizing {
  claim result.deadline is none and result.expected == 0 and not result.adds_one
  claim result.tasks == tasks and result.horizon == horizon
  claim follows_from_tasks(result, task_time, timing, ages)
  claim result.need >= tasks
    or can_do(result.need, task_time * tasks, horizon, timing.warm_up, ages)

  work = task_time * tasks
  supply = supply_within(horizon, timing, ages)
  new_supply = max(horizon - timing.warm_up, 0s)
  workers_for_work = workers_for(work, supply, new_supply)

  // Two workers can't share a task. And until a task has been timed, it takes a worker to find out.
  need = min(max(workers_for_work, 1), tasks)
  Sizing {
    deadline: none,
    horizon,
    expected: 0,
    tasks,
    work,
    supply,
    new_supply,
    workers_for_work,
    need,
  }
}

fn supply_within(horizon: Duration, timing: Timing, ages: [Duration]) -> List<Duration> {
  claim result == times_at_work(horizon, timing.warm_up, ages)

  ages.map(age => max(horizon - max(timing.warm_up - age, 0s), 0s))
}

fn workers_for(work: Duration, supply: [Duration], new_supply: Duration) -> Count {
  require supply.all(each => each >= 0s)
  require new_supply > 0s or supply.sum() >= work
  claim is_enough_and_no_more(result, work, supply, new_supply)

  var left = work
  for count, each in supply {
    invariant left.micros() == work.micros() - capacity(count, supply, new_supply)

    if left <= 0s { return count }
    left -= each
  }

  if left <= 0s { supply.size } else { supply.size + left.micros().ceil_div(new_supply.micros()) }
}

// Whether each step comes from the reading, the rates and the pool, and leads to the need.
pub spec fn adds_up(
  steps: Sizing,
  counters: Counters,
  rates: Rates,
  timing: Timing,
  ages: [Duration],
) -> Bool {
  follows_from_tasks(steps, rates.task_time, timing, ages) and match steps.deadline {
    some(deadline) => is_for_deadline(
      steps, deadline, counters.running, rates.task_time, timing, ages,
    )
      and steps.adds_one
        == (has_missed(deadline, counters, rates, timing, ages) and steps.tasks > ages.size)
    none => steps.horizon == whole_wait(timing)
      and not steps.adds_one
      and steps.expected == due(rates, timing)
      and steps.tasks == all_tasks(counters, rates, timing)
  }
}

// A deadline is only put back for a pool that would miss it, when it's too late to order more.
spec fn is_for_deadline(
  steps: Sizing,
  deadline: Deadline,
  running: Count,
  task_time: Duration,
  timing: Timing,
  ages: [Duration],
) -> Bool {
  soonest = timing.warm_up + timing.poll_interval
  in_time = times_at_work(deadline.time_left, timing.warm_up, ages)
  would_miss = deadline.time_left <= 0s or in_time.sum() < task_time * steps.tasks
  steps.expected == 0
    and steps.tasks == min(deadline.waiting + running, Int.max_value())
    and steps.horizon
      == if would_miss { max(deadline.time_left, soonest) } else { deadline.time_left }
}

// The need is the smallest pool that covers the work, unless a pool that's behind is larger, with
// any worker that it adds.
spec fn follows_from_tasks(
  steps: Sizing,
  task_time: Duration,
  timing: Timing,
  ages: [Duration],
) -> Bool {
  is_behind = steps.deadline is some(deadline) and deadline.time_left < steps.horizon
  least = if steps.adds_one { ages.size + 1 } else if is_behind { max(ages.size, 1) } else { 1 }
  steps.work == task_time * steps.tasks
    and steps.supply == times_at_work(steps.horizon, timing.warm_up, ages)
    and steps.new_supply == time_at_work(steps.horizon, timing.warm_up, 0s)
    and is_enough_and_no_more(steps.workers_for_work, steps.work, steps.supply, steps.new_supply)
    and steps.need == min(max(steps.workers_for_work, least), steps.tasks)
}

// Whether these workers can each take one task, or get through them all within the wait, counting
// those that are due.
pub spec fn covers_the_queue(
  workers: Int,
  counters: Counters,
  rates: Rates,
  timing: Timing,
  ages: [Duration],
) -> Bool {
  tasks = all_tasks(counters, rates, timing)
  workers >= tasks
    or can_do(workers, rates.task_time * tasks, whole_wait(timing), timing.warm_up, ages)
}

spec fn all_tasks(counters: Counters, rates: Rates, timing: Timing) -> Int {
  min(counters.waiting + counters.running + due(rates, timing), Int.max_value())
}

spec fn due(rates: Rates, timing: Timing) -> Int {
  (rates.forecast * whole_wait(timing).float_seconds()).ceil().to_int_clamped(low: 0)
}

spec fn whole_wait(timing: Timing) -> Duration {
  timing.target_wait + if timing.warm_up >= timing.target_wait { timing.warm_up } else { 0s }
}

// Whether these workers can each take one of a deadline's tasks, or get through them all in time.
// Once it's too late to order more, they may take a warm-up and a poll, so long as nobody leaves.
spec fn meets(
  workers: Int,
  deadline: Deadline,
  running: Count,
  task_time: Duration,
  timing: Timing,
  ages: [Duration],
) -> Bool {
  tasks = deadline.waiting.saturating_add(running)
  work = task_time * tasks
  soonest = timing.warm_up + timing.poll_interval
  workers >= tasks
    or can_do(workers, work, deadline.time_left, timing.warm_up, ages)
    or (deadline.time_left < soonest
      and workers >= ages.size
      and can_do(workers, work, soonest, timing.warm_up, ages))
}

// Whether a pool that has warmed up, and isn't idle, has let a deadline pass.
spec fn has_missed(
  deadline: Deadline,
  counters: Counters,
  rates: Rates,
  timing: Timing,
  ages: [Duration],
) -> Bool {
  deadline.time_left < 0s
    and (counters.running > 0 or rates.completions > 0.0)
    and every age in ages { age >= timing.warm_up }
}

// Whether these workers are more than a pool that missed the deadline, or one for each of its
// tasks.
pub spec fn makes_up_for(
  workers: Int,
  deadline: Deadline,
  counters: Counters,
  rates: Rates,
  timing: Timing,
  ages: [Duration],
) -> Bool {
  if has_missed(deadline, counters, rates, timing, ages) {
    workers > ages.size or workers >= deadline.waiting + counters.running
  } else {
    true
  }
}

spec fn can_do(
  workers: Int,
  work: Duration,
  time: Duration,
  warm_up: Duration,
  ages: [Duration],
) -> Bool {
  supply = times_at_work(time, warm_up, ages)
  any some_of_them in 0..=workers {
    capacity(some_of_them, supply, time_at_work(time, warm_up, 0s)) >= work.micros()
  }
}

spec fn times_at_work(time: Duration, warm_up: Duration, ages: [Duration]) -> [Duration] {
  ages.map(age => time_at_work(time, warm_up, age))
}

spec fn time_at_work(time: Duration, warm_up: Duration, age: Duration) -> Duration {
  ready_in = if age >= warm_up { 0s } else { warm_up - age }
  if ready_in < time { time - ready_in } else { 0s }
}

spec fn is_enough_and_no_more(
  workers: Int,
  work: Duration,
  supply: [Duration],
  new_supply: Duration,
) -> Bool {
  capacity(workers, supply, new_supply) >= work.micros()
    and (workers == 0 or capacity(workers - 1, supply, new_supply) < work.micros())
}

// The work that a pool of this size could do in time, if it keeps its oldest workers.
spec fn capacity(workers: Int, supply: [Duration], new_supply: Duration) -> Int {
  kept = min(max(workers, 0), supply.size)
  supply[..kept].sum(each => each.micros()) + (workers - kept) * new_supply.micros()
}
