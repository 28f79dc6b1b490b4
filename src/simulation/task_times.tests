// How close the task time comes to what tasks really take, and the pools that it leads to.
import /src/meter { Counters }
import ./lanes { Lane, Setup, patient, tick, zeros }
import ./runs { Run }
import ./spells { Few, Many, Minimum, Several, Spell, Traffic, WarmUp }

type Past = new_scaler | idle | timed_a_task

// Eleven workers would take these hundred three-second tasks in time.
fn run_slow_batch(past: Past) -> Lane {
  var run = Run.new(Setup { slots: 100, minimum: 1, poll: 5, window: 12, task_time: 30 })
  if past is :timed_a_task { run.first_lane().add(1) }
  if past is not :new_scaler {
    for _ in 0..40 { run.poll() }
  }

  run.first_lane().add(100)
  run.poll_until_all_are_taken()
  run.first_lane()
}

test "a batch's tasks don't seem slower as its pool grows" {
  expect 3s <= run_slow_batch(each(Past.all)).longest_task_time() <= 4s
}

test "a batch isn't expected to come again, and takes about the workers that it needs" {
  lane = run_slow_batch(each(Past.all))
  expect lane.largest_pool() <= 16 and lane.most_at_once <= 16
  expect lane.longest_wait <= lane.setup.allowed_wait()
  for line in lane.log {
    expect line.contains("+ 0 due in") or not line.contains("due in")
    expect not line.contains("SHORT")
  }
}

test "totals that come back after passing zeros don't make tasks seem quick, and shrink the pool" {
  var run = Run.new(Setup { ..patient, task_time: 3000 })
  run.first_lane().counters = Counters { ..zeros, arrived: 100_000, completed: 100_000 }
  for _ in 0..20 { run.play(:batch(10, 30)) }
  run.first_lane().sizes.clear()
  run.first_lane().reset(:passing_zeros(each(1, 2, 10)))
  for _ in 0..4 { run.play(:batch(10, 30)) }
  expect run.first_lane().sizes.all(size => size >= 19)
}

test "steady tasks never seem more than two polls slower than they are, whatever happens" (
  minimum: Minimum,
  poll: Few,
  window: Few,
  target_wait: Many,
  warm_up: WarmUp,
  task_time: Several,
  day: [Spell; 5],
) {
  var run = Run.new(Setup { slots: 1000, minimum, poll, window, target_wait, warm_up, task_time })
  run.play_all(day)
  expect run.first_lane().longest_task_time() <= run.first_lane().setup.longest_task_time()
}

test "steady tasks never seem more than two polls slower, though the scaler pauses as pools grow" (
  poll: Few,
  window: Few,
  target_wait: Many,
  warm_up: WarmUp,
  task_time: Several,
  day: [(Traffic, Many); 5],
) {
  var run = Run.new(Setup { slots: 1000, poll, window, target_wait, warm_up, task_time })
  for (traffic, pause) in day {
    run.play(traffic)
    run.pause(pause)
  }

  run.poll_until_all_are_taken()
  expect run.first_lane().longest_task_time() <= run.first_lane().setup.longest_task_time()
}

test "tasks that were fetched ahead don't seem slower while new workers warm up" (
  fetched: Few,
  poll: Few,
  window: Few,
  warm_up: WarmUp,
  task_time: Several,
) {
  var run = Run.new(Setup { fetched, poll, window, target_wait: 50, warm_up, task_time })
  run.first_lane().add(200)
  run.poll_until_all_are_taken()
  expect run.first_lane().longest_task_time() <= run.first_lane().setup.longest_task_time()
}

test "once timed, steady tasks never seem a whole poll quicker than they are" (
  poll: Few,
  window: Few,
  target_wait: Many,
  warm_up: WarmUp,
  task_time: Several,
  day: [Spell; 5],
) {
  var run = Run.new(Setup { slots: 1000, poll, window, target_wait, warm_up, task_time })
  run.first_lane().add(1)
  while run.first_lane().counters.completed == 0 { run.poll() }
  run.poll()
  run.first_lane().task_times.clear()

  run.play_all(day)
  for time in run.first_lane().task_times { expect time > tick * (task_time - poll) }
}

// Polls are five seconds apart, as by default, and a task takes from a fiftieth to a fifth of that.
fn short_tasks(task_time: Few, window: Few, warm_up: LongWarmUp) -> Setup {
  Setup { slots: 1000, minimum: 1, poll: 50, window, target_wait: 600, warm_up, task_time }
}

type LongWarmUp = Int where 0 <= it <= 120

test "a steady pool times a backlog of short tasks to within a tenth, after a window" (
  workers: Few,
  task_time: Few,
  window: Few,
  warm_up: LongWarmUp,
  day: [Spell; 2],
) {
  var run =
    Run.new(Setup { ..short_tasks(task_time, window, warm_up), minimum: workers, maximum: workers })
  run.play_all(day)

  // It may take three polls for the workers to warm up, and two for a reset to pass.
  run.first_lane().add(workers * (window + 11) * run.first_lane().setup.poll.ceil_div(task_time))
  for _ in 0..window + 5 { run.poll() }
  run.first_lane().task_times.clear()
  for _ in 0..5 { run.poll() }
  actual = tick * task_time
  for time in run.first_lane().task_times { expect (time - actual).abs() <= actual / 10 }
}

// A warm worker times a first batch. After a lull comes one with a minute's work for `workers`. The
// task times that are kept are the last from the lull, and those for which the second one waited.
fn run_short_batches(setup: Setup, first: Int, workers: Int) -> Lane {
  var run = Run.new(setup)
  for _ in 0..3 { run.poll() }
  run.first_lane().add(first)
  for _ in 0..20 { run.poll() }
  run.first_lane().task_times = copy run.first_lane().task_times.last_items(1)
  run.first_lane().add(workers * setup.target_wait / setup.task_time)
  run.poll_until_all_are_taken()
  run.first_lane()
}

// The first batch's end may have left an error, as no poll can tell when its workers ran out of
// tasks.
test "as their pool grows, short tasks are timed to within a quarter, or no worse than before" (
  more_tasks: Many,
  workers: Several,
  task_time: Few,
  window: Few,
  warm_up: LongWarmUp,
) {
  setup = short_tasks(task_time, window, warm_up)
  lane = run_short_batches(setup, first: 2 * setup.poll / task_time + more_tasks, workers)
  actual = tick * task_time
  before = lane.task_times[0]
  expect before >= actual / 2
  for time in lane.task_times {
    expect min(before, actual) * 3 / 4 <= time <= max(before, actual) * 5 / 4
  }

  expect lane.longest_wait <= setup.longest_allowed()
}

test "short tasks don't seem slow because new workers begin just before a poll" {
  setup = short_tasks(task_time: 10, window: 10, warm_up: each(40, 49))
  lane = run_short_batches(setup, first: 20, workers: 20)
  expect lane.task_times[0] == 1_113_281us  // This is what the first batch left.
  expect lane.longest_task_time() == lane.task_times[0] and lane.largest_pool() <= 25
}

test "tasks that really slow down, or hang, raise the task time and the pool" {
  var run = Run.new(Setup {})
  run.play(:stream(5, 40))
  expect run.first_lane().task_times.last() == 1s and run.first_lane().sizes.last() == 6

  run.first_lane().setup.task_time = each(50, 1_000_000)
  for _ in 0..2 { run.play(:stream(5, 25)) }
  expect (run.first_lane().task_times.last() else 0s)
    >= min(tick * run.first_lane().setup.task_time, 20s)
  expect (run.first_lane().sizes.last() else 0) >= 25
}
