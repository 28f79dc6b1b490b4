fn need(
  waiting: Count,
  arrivals: F64 = 0.0,
  task_time: Duration = 1s,
  warm_up: Duration = 0s,
  ages: [Duration] = [],
  deadlines: [Deadline] = [],
) -> Int {
  counters = Counters { waiting, running: 0, arrived: 0, completed: 0 }
  rates = Rates { arrivals, forecast: arrivals, completions: 0.0, task_time }
  size(
    counters,
    deadlines,
    rates,
    Timing { target_wait: 30s, warm_up, poll_interval: 5s },
    ages,
  ).need
}

test "the workers have to clear the backlog and keep up with what arrives" {
  expect need(0) == 0
  expect need(90) == 3 and need(91) == 4
  expect need(0, arrivals: 2.0) == 2 and need(90, arrivals: 2.0) == 5
}

test "a worker does nothing until it has warmed up" {
  expect need(90, warm_up: 20s) == 9
  expect need(90, warm_up: 20s, ages: [1h, 1h, 20s]) == 3
  expect need(90, warm_up: 20s, ages: [1h, 10s]) == 6
}

test "workers that are still starting aren't ordered twice" {
  age = each(0s, 1s, 19s)
  expect need(90, warm_up: 20s, ages: List.filled(9, age)) <= 9
}

test "a warm-up that takes the whole target wait puts the deadline back" {
  expect need(90, warm_up: each(30s, 10m)) == 3
}

test "there's a worker for any task, and never more workers than tasks" {
  expect need(1000, task_time: 0s) == 1
  expect need(0, arrivals: 0.001) == 1
  expect need(4, task_time: 1h) == 4
}

fn oldest(waiting: Count, time_left: Duration) -> Deadline { Deadline { waiting, time_left } }

test "the tightest deadline sets the need, wherever it is in the queue" {
  expect need(90, deadlines: [oldest(90, 10s)]) == 9
  expect need(90, deadlines: [oldest(60, 10s), oldest(90, 20s)]) == 6
  expect need(90, deadlines: [oldest(10, 10s), oldest(80, 20s), oldest(90, 30s)]) == 4
  expect need(900, deadlines: [oldest(10, 10s), oldest(900, 30s)]) == 30
}

test "a pool that's on course may shrink, even when no new worker could be ready in time" {
  expect need(20, warm_up: 20s, ages: List.filled(9, 1h), deadlines: [oldest(20, 4s)]) == 5
}

test "a pool that's behind lets nobody go, and adds workers only if they'd find work" {
  left = each(2s, 1ms, 0s, -1h)
  ages = List.filled(4, 1h)
  expect need(20, warm_up: 20s, ages: ages, deadlines: [oldest(20, left)]) == 4
  expect need(130, warm_up: 20s, ages: ages, deadlines: [oldest(130, left)]) == 10
}

test "a pool that has left tasks overdue adds a worker, unless it's idle or one is starting" {
  counters = Counters { waiting: 5, running: each(0, 2), arrived: 0, completed: 0 }
  rates = Rates {
    arrivals: 0.0,
    forecast: 0.0,
    completions: each(0.0, 0.1),
    task_time: each(0s, 1s),
  }

  timing = Timing { target_wait: 30s, warm_up: 20s, poll_interval: 5s }
  is_idle = counters.running == 0 and rates.completions == 0.0
  expect size(counters, [oldest(5, -1ms)], rates, timing, [1h, 20s]).need
    == if is_idle { 2 } else { 3 }
  expect size(counters, [oldest(5, -1ms)], rates, timing, [1h, 19s]).need == 2
  expect size(counters, [oldest(5, 0s)], rates, timing, [1h, 20s]).need == 2
}

test "the largest counters don't overflow" {
  expect need(Int.max_value(), arrivals: 1e25, task_time: 24h) > 1_000_000_000
  expect need(Int.max_value(), deadlines: [oldest(Int.max_value(), each(1ms, -1h))]) > 1_000_000_000
}

type Seconds = Int where 0 <= it <= 40

// Plays the 30 seconds one at a time, with tasks that take a second each.
fn clears(waiting: Int, workers: Int, warm_up: Int, ages: [Seconds]) -> Bool {
  var left = waiting
  for second in 0..30 {
    for worker in 0..workers {
      if (ages.get(worker) else 0) + second >= warm_up { left -= 1 }
    }
  }

  left <= 0
}

test "the need is the smallest pool that clears the queue in a simulation" (
  waiting: u8,
  warm_up: Seconds,
  ages: List<Seconds>,
) {
  if warm_up >= 30 { return }
  oldest_first = ages.sorted().reversed()
  workers = need(waiting, warm_up: 1s * warm_up, ages: oldest_first.map(age => 1s * age))
  expect clears(waiting, workers, warm_up, oldest_first)
  expect workers == 0 or not clears(waiting, workers - 1, warm_up, oldest_first)
}
