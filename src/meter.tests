// Takes a reading ten seconds after the last one, of a queue with eight workers.
fn Meter.read(
  edit self,
  running: Count,
  arrived: Count,
  completed: Count,
  epoch: Str = "",
  waiting: Count = 0,
) -> Trust {
  at = (@baseline?.at else Clock.monotonic()) + 10s
  counters = Counters { waiting, running, arrived, completed, epoch }
  @observe(Reading { counters, at }, workers: 8)
}

// Two workers are busy, and each takes half a second for a task.
fn steady() -> Meter {
  var meter = Meter.new(3, 10s)
  expect meter.read(2, 1000, 900) == :no_baseline
  expect meter.read(2, 1050, 940) == :trusted
  meter
}

const steady_rates = Rates { arrivals: 5.0, forecast: 0.0, completions: 4.0, task_time: 500ms }

test "rates come from the counters' growth, and idle workers don't make tasks look slow" {
  expect steady().rates() == steady_rates
}

test "tasks that were fetched ahead don't make tasks look slow either" {
  var meter = Meter.new(3, 10s)
  _ = meter.read(500, 0, 0)
  _ = meter.read(500, 0, 80)
  expect meter.rates().task_time == 1s
}

test "rates are averaged over the window, and the task time outlasts an idle spell" {
  var meter = steady()
  _ = meter.read(0, 1050, 960)

  // The two tasks that were in hand at the first reading weren't timed from their start.
  task_time = 29.5s / 58
  expect meter.rates() == Rates { arrivals: 2.5, forecast: 0.0, completions: 3.0, task_time }

  for _ in 0..10 { _ = meter.read(0, 1050, 960) }
  expect meter.rates() == Rates { arrivals: 0.0, forecast: 0.0, completions: 0.0, task_time }
}

fn forecast_for_each_poll(arrivals: [Count], window: Window) -> F64 {
  var meter = Meter.new(window, 10s)
  for polls in 0..=arrivals.size { _ = meter.read(0, arrivals[..polls].sum(), 0) }
  meter.rates().forecast * 10.0
}

test "the busiest poll counts at the rate of the next busiest" {
  expect forecast_for_each_poll([0, 0, 0, 100], window: 4) == 0.0
  expect forecast_for_each_poll([2, 2, 10, 10], window: 4) == 6.0
  expect forecast_for_each_poll([5, 100, 5], window: 4) == 5.0
  expect forecast_for_each_poll([100, 0, 0, 0, 100], window: 4) == 0.0
  expect forecast_for_each_poll([100], window: 4) == 0.0
  expect forecast_for_each_poll([0, 100], window: 1) == 100.0
}

test "a task that outlasts the window is timed in full" {
  var meter = Meter.new(3, 10s)
  for _ in 0..30 { _ = meter.read(1, 5, 0) }
  expect meter.rates().task_time == 290s

  _ = meter.read(1, 5, 1)
  expect meter.rates().task_time == 300s
}

test "long tasks that finish at nearly the same time don't look quick" {
  var meter = Meter.new(1, 10s)
  for _ in 0..30 { _ = meter.read(8, 100, 0) }
  _ = meter.read(8, 100, 1)
  _ = meter.read(8, 100, 8)
  expect meter.rates().task_time == 310s

  // Tasks that really are quick soon take their place.
  _ = meter.read(8, 100, 88)
  expect meter.rates().task_time == 1.575s
  _ = meter.read(8, 200, 168)
  expect meter.rates().task_time == 1s
}

test "tasks that ran between polls don't make a backlog look light" {
  var meter = Meter.new(12, 10s)
  for i in 0..=12 { _ = meter.read(0, i * 50, i * 50) }
  _ = meter.read(8, 1000, 610, waiting: 382)
  _ = meter.read(8, 1000, 690, waiting: 302)
  expect meter.rates().task_time == 1.15s  // Eight of the eighty had already run for two seconds.
}

test "nothing is measured across a missing reading, which may hide a reset" {
  var meter = steady()
  expect meter.observe(none, 8) == :missing
  expect meter.read(2, 1051, 941) == :no_baseline
  expect meter.rates() == steady_rates
}

test "tasks are timed across missed polls as across missing readings, and the rates go on" {
  var paused = steady(), blind = steady()
  counters = Counters { waiting: 0, running: 2, arrived: 1150, completed: each(940, 941, 1020) }
  reading = Reading { counters, at: (paused.last_seen_at else panic("it has readings")) + 20s }
  expect paused.observe(reading, 8) == :trusted and paused.rates().arrivals == 5.0
  _ = blind.observe(none, 8)
  _ = blind.observe(reading, 8)
  expect paused.stopwatch == blind.stopwatch
}

test "a reading that a pause held up times no task, but those in hand are timed through it" {
  (completed, task_time) = each((0, 60s), (1, 15s))
  var meter = Meter.new(3, 10s)
  start = Clock.monotonic()
  for running in [0, 1, 1] { _ = meter.read(running, 2, 0) }

  counters = Counters { waiting: 0, running: 1, arrived: 2, completed }
  _ = meter.observe(Reading { counters, at: start + 40s, is_time_unknown: true }, 8)
  _ = meter.observe(Reading { counters, at: start + 70s }, 8)
  _ = meter.read(0, 2, completed + 1)
  expect meter.rates().task_time == task_time
}

test "no task is timed from a reading that a pause held up, though the next comes on time" {
  var meter = steady()
  at = (meter.last_seen_at else panic("it has readings")) + 10s
  counters = Counters { waiting: 0, running: 2, arrived: 1100, completed: 980 }
  _ = meter.observe(Reading { counters, at, is_time_unknown: true }, 8)
  _ = meter.read(2, 1150, 990)
  expect meter.rates().task_time == steady_rates.task_time

  _ = meter.read(2, 1200, 1000)
  expect meter.rates().task_time > steady_rates.task_time
}

test "a poll that's up to half an interval late still times tasks" {
  (elapsed, task_time) = each((15s, 625ms), (15s + 1us, 500ms))
  var meter = steady()
  counters = Counters { waiting: 0, running: 2, arrived: 1100, completed: 980 }
  at = (meter.last_seen_at else panic("it has readings")) + elapsed
  _ = meter.observe(Reading { counters, at }, 8)
  expect (meter.rates().task_time - task_time).abs() < 5ms
}

test "either counter going down is a reset, and so is a new epoch" {
  var meter = steady()
  (arrived, completed, epoch) = each((3, 999, ""), (1100, 3, ""), (1100, 999, "b"))
  expect meter.read(2, arrived, completed, epoch) == :reset
  expect meter.rates() == steady_rates
}

test "a passing reading of zeros isn't followed by a flood" {
  var meter = steady()
  expect meter.read(0, 0, 0) == :reset
  expect meter.read(2, 1150, 1020) == :no_baseline
  expect meter.read(2, 1200, 1060) == :settling
  expect meter.rates() == Rates { ..steady_rates, forecast: 5.0 }
}

test "a total that comes back isn't a flood, however long it was gone" {
  var meter = steady()
  (arrived, completed) = each((0, 0), (0, 940), (1050, 0))
  for _ in 0..each(2, 20) { _ = meter.read(0, arrived, completed) }
  before = meter.rates()
  _ = meter.read(2, 1150, 1020)
  expect meter.rates() == before

  _ = meter.read(2, 1200, 1060)
  expect meter.rates().completions > 0.0
}

test "a reset is noticed across a gap, and trust returns after a whole window" {
  var meter = steady()
  expect meter.observe(none, 8) == :missing
  trusts = List.filled_by(6, i => meter.read(2, i * 50, i * 40))
  expect trusts == [:reset, :no_baseline, :settling, :settling, :settling, :trusted]
}

test "arrivals are counted across a gap, but not across a reset" {
  var meter = steady()
  _ = meter.observe(none, 8)
  later = Counters { waiting: 0, running: 0, arrived: 1070, completed: 950 }
  expect meter.new_arrivals(later) == 20
  expect meter.new_arrivals(Counters { ..later, arrived: 3 }) == 0
  expect meter.new_arrivals(Counters { ..later, epoch: "b" }) == 0
}

test "any counters give finite rates" (readings: List<(Count, Count, Count)>) {
  var meter = Meter.new(3, 10s)
  for (running, arrived, completed) in readings {
    _ = meter.read(running, arrived, completed)
    rates = meter.rates()
    expect 0.0 <= rates.arrivals < F64.infinity() and 0.0 <= rates.completions < F64.infinity()
    expect 0.0 <= rates.forecast < F64.infinity()
    expect 0s <= rates.task_time < forever
  }
}
