// Words each decision for the log, with its arithmetic.
import io
import tasks
import ./backlog { Deadline }
import ./config { Queue }
import ./fleet { Fleet }
import ./meter { Trust }
import ./planner { Assessment, Demand }
import ./shares { Slots }
import ./sizing { Sizing }

// Says what the queue was given and why, and then how its need was worked out.
pub fn decision(
  queue: Queue,
  assessment: Assessment,
  target: Slots,
  seated: Size,
  slots: Slots,
  assigned_above: Int,  // the slots that went to higher priorities
) -> Text {
  var parts: List<Text> = ["{queue.name}: {assessment.bid.current} -> {target} workers"]
  if queue.priority != 0 { parts.push("priority {queue.priority}") }
  if queue.weight != 1 { parts.push("weight {queue.weight}") }
  if doubt(assessment.trust) is some(reason) { parts.push("won't shrink: {reason}") }
  if assessment.bid.ration is not none { parts.push("its new workers keep crashing") }
  if assessment.demand is some(demand) {
    need = demand.sizing.need
    parts.push("needs {need}")
    if need > target {
      parts.push(shortfall(queue, need, target, slots, assigned_above))
    }

    if min(need, target) > seated {
      parts.push("SHORT by {min(need, target) - seated}: waiting for departing workers' slots")
    }

    if demand.overdue > 0 { parts.push("{demand.overdue} overdue") }
    if need < target and target == queue.minimum {
      parts.push("at its minimum")
    } else if need < target and demand.overdue > 0 {
      parts.push("keeps its workers until those are taken")
    } else if need < target and not assessment.bid.is_held {
      parts.push("needed {assessment.peak} within the window")
    }

    parts.append(arithmetic(demand))
  }

  parts.join(" | ")
}

table doubt(trust: Trust) -> Str? {
  :trusted     => none
  :missing     => "the reading is missing"
  :reset       => "the counters have reset"
  :no_baseline => "no earlier reading to compare with"
  :settling    => "the counters reset recently"
}

fn shortfall(queue: Queue, need: Int, target: Slots, slots: Slots, assigned_above: Int) -> Text {
  if queue.maximum == target { return "SHORT by {need - target}: at its maximum" }

  line = "SHORT by {need - target}: all {slots} slots are assigned"
  if assigned_above > 0 { "{line}, {assigned_above} to higher priorities" } else { line }
}

fn arithmetic(demand: Demand) -> List<Text> {
  Demand { counters, with_departing, rates, sizing: steps, .. } = demand
  arrivals = per_second(rates.arrivals)
  forecast = per_second(rates.forecast)
  noun = if steps.tasks == 1 { "task" } else { "tasks" }
  var parts: List<Text> = ["in {arrivals}, out {per_second(rates.completions)}"]
  if forecast != arrivals { parts.push("forecast {forecast}") }
  if steps.deadline is some(deadline) {
    parts.push(time_left(deadline, counters.waiting, steps.horizon))
    parts.push("{deadline.waiting} waiting + {counters.running} running = {steps.tasks} {noun}")
  } else {
    var sum = "{counters.waiting} waiting + {counters.running} running"
    if with_departing > 0 { sum += " - {with_departing} with departing workers" }
    parts.push("{sum} + {steps.expected} due in {steps.horizon} = {steps.tasks} {noun}")
  }

  if steps.tasks == 0 { return parts }
  if rates.task_time == 0s {
    parts.push("no task timed yet, so one worker")
  } else {
    parts.push("{steps.tasks} x {brief(rates.task_time)} = {brief(steps.work)} of work")
    parts.push("{supply(steps)} covers it")
  }

  if steps.need < steps.workers_for_work { parts.push("but one worker for each task is enough") }
  if steps.need > max(steps.workers_for_work, 1) {
    parts.push(
      if steps.adds_one {
        "but {steps.supply.size} left tasks overdue, so it needs one more"
      } else {
        "but it's behind, so it still needs {steps.need}"
      }
    )
  }

  parts
}

fn time_left(deadline: Deadline, waiting: Int, horizon: Duration) -> Text {
  left = "{max(deadline.time_left, 0s)} left for the oldest {deadline.waiting} of {waiting}"
  if horizon == deadline.time_left { left } else { "{left}, so catching up in {horizon}" }
}

// Adds up what the workers can do in time, as in "2 x 30s + 3 new x 20s = 120s".
fn supply(steps: Sizing) -> Text {
  kept = steps.supply.first_items(steps.workers_for_work)
  ready = kept.count(each => each == steps.horizon)
  added = steps.workers_for_work - kept.size

  var terms = List<Text>(), by_starting = 0s
  for each in kept {
    if each < steps.horizon { by_starting += each }
  }

  if ready > 0 { terms.push("{ready} working x {steps.horizon}") }
  if ready < kept.size {
    terms.push("{brief(by_starting)} from {kept.size - ready} starting")
  }

  if added > 0 { terms.push("{added} new x {steps.new_supply}") }

  total = steps.horizon * ready + by_starting + steps.new_supply * added
  "{terms.join(" + ")} = {brief(total)}"
}

// Leaves out the microseconds where they don't matter.
fn brief(time: Duration) -> Duration {
  if time < 100ms { time } else { (time + 500us).round_down(1ms) }
}

fn per_second(rate: F64) -> Text { "{rate.to_fixed(3).without_trailing_zeros()}/s" }

// Says how the slots are being used. A pool may be below its target while others' workers depart.
pub fn slot_use(workers: Fleet, queues: [Queue], now: MonotonicTime) -> Text {
  var starting = 0, working = 0, departing = 0, unstarted = 0
  for i, pool in workers.pools {
    lineup = pool.lineup()
    warm = lineup.count(worker => now - worker.started >= queues[i].warm_up)
    starting += lineup.size - warm
    working += warm
    departing += pool.departing.size
    unstarted += pool.target - pool.active.size
  }

  in_use = starting + working + departing
  var line = "slots: {starting} starting + {working} working + {departing} departing"
  line += " = {in_use} of {workers.slots}"
  if unstarted > 0 { line += " | {unstarted} yet to start" }
  waiting = workers.pools.count(pool => pool.awaits_successor())
  if waiting > 0 {
    line += " | {waiting.with_noun("replacement", "replacements")} waiting for a slot"
  }

  line
}

// Console.print would drop every line after the first that it couldn't write.
pub fn log(line: Str) {
  stamped = "{Clock.now()} {line}"
  tasks.uncanceled(forever, () => io.write_stdout("{stamped}\n")) catch e {
    if e.reason is :closed {
      Console.print(stamped)  // A print to a closed pipe is what stops the scaler.
    } else {
      io.print_error("scaler: couldn't log ({e.unquoted()}): {stamped}")
    }
  }
}
