// These tests follow every task of one simulated queue, to see how long it really waits. Time is
// counted in ticks of 100ms.
import ./config { Config, Queue }
import ./fleet { Fleet, WorkerId }
import ./meter { Counters, Reading }
import ./planner { Tracker }
import ./report
import ./shares { Slots }

const tick = 100ms

// The defaults are the demo's video queue, with more slots and a longer target wait.
data Setup {
  slots: Slots = 40,
  minimum: Slots = 0,
  maximum: Slots? = none,
  poll: Int = 10,
  window: Int = 4,
  target_wait: Int = 300,
  warm_up: Int = 10,
  task_time: Int = 10,
}

data Process { id: WorkerId, free_at: Int, is_busy: Bool = false, is_leaving: Bool = false }

type Run {
  setup: Setup,
  queue: Queue,
  trackers: List<Tracker>,
  workers: Fleet,
  start: MonotonicTime,
  now: Int = 0,
  processes: List<Process> = [],
  counters: Counters = Counters { waiting: 0, running: 0, arrived: 0, completed: 0 },
  // When a poll first showed each waiting task, oldest first. The newest may not be here yet.
  shown: Deque<Int> = Deque(),
  longest_wait: Int = 0,
  sizes: List<Int> = [],  // the pool's target after each poll
  log: List<Text> = [],
}

fn Run.new(setup: Setup) -> Run {
  queue = Queue {
    name: "video",
    probe: ["count"],
    worker: ["work"],
    minimum: setup.minimum,
    maximum: setup.maximum,
    target_wait: tick * setup.target_wait,
    warm_up: tick * setup.warm_up,
  }

  Run {
    setup,
    queue,
    trackers: planner.trackers_for(Config {
      slots: setup.slots,
      poll_interval: tick * setup.poll,
      window: setup.window,
      queues: [queue],
    }),
    workers: Fleet.new(setup.slots, [setup.minimum]),
    start: Clock.monotonic(),
  }
}

fn Run.add(edit self, tasks: Int) {
  @counters.waiting += tasks
  @counters.arrived += tasks
}

// Polls, and then lets the workers work until the next poll is due.
fn Run.poll(edit self, is_missing: Bool = false) {
  at = @start + tick * @now
  while not is_missing and @shown.size < @counters.waiting { @shown.push_back(@now) }
  reading = if is_missing { none } else { some(Reading { counters: @counters, at }) }
  plan = planner.decide(edit @trackers, edit @workers, [reading], at)
  @sizes.push(plan.targets[0])
  @log.push(report.decision(@queue, plan.assessments[0], plan.targets[0], @setup.slots))
  for edit process in @processes {
    if plan.surplus.has(process.id) { process.is_leaving = true }
  }

  for _ in 0..@setup.poll { @work() }
}

fn Run.work(edit self) {
  while @workers.admit(@start + tick * @now) is some(id) {
    @processes.push(Process { id, free_at: @now + @setup.warm_up })
  }

  for was in replace(edit @processes, []) {
    var process = was
    if process.is_busy and process.free_at <= @now {
      process.is_busy = false
      @counters.running -= 1
      @counters.completed += 1
    }

    if process.is_leaving and not process.is_busy {
      _ = @workers.release(process.id)
      continue
    }

    if process.free_at <= @now and @counters.waiting > 0 {
      process = Process { ..process, is_busy: true, free_at: @now + @setup.task_time }
      @take_oldest()
    }

    @processes.push(process)
  }

  @now += 1
}

fn Run.take_oldest(edit self) {
  @counters.waiting -= 1
  @counters.running += 1
  if @shown.pop_front() is some(since) { @longest_wait = max(@longest_wait, @now - since) }
}

fn Run.poll_until_all_are_taken(edit self) {
  while @counters.waiting > 0 { @poll() }
}

// The target wait, give or take two polls and one task's time.
fn Setup.longest_allowed(self) -> Int { @target_wait + 2 * @poll + @task_time }

fn Run.largest_pool(self) -> Int { @sizes.max() else 0 }

test "a batch is taken within its target wait, by about as many workers as that takes" {
  var run = Run.new(Setup { window: each(4, 12) })
  run.add(300)
  run.poll_until_all_are_taken()
  expect run.longest_wait <= run.setup.longest_allowed()
  expect run.largest_pool() <= 13
}

// A small, quick queue, where each batch is a poll's number and the tasks that it first shows.
table Case    | setup: Setup                              | batches: List<(Int, Int)> | missing: Int? | has_room: Bool {
  cold        | quick                                     | [(1, 80)]                 | none          | true
  warming_up  | Setup { ..quick, warm_up: 4, minimum: 1 } | [(5, 80)]                 | none          | true
  two_batches | quick                                     | [(1, 70), (9, 40)]        | none          | true
  gap         | quick                                     | [(1, 80)]                 | 12            | true
  low_maximum | Setup { ..quick, maximum: 4 }             | [(1, 80)]                 | none          | false
  few_slots   | Setup { ..quick, slots: 4 }               | [(1, 80)]                 | none          | false
}

const quick = Setup { slots: 18, poll: 2, window: 2, target_wait: 30, warm_up: 0, task_time: 4 }

test "tasks are on time unless the slots or the maximum run out, and then the log says so" {
  case = each(Case.all)
  var run = Run.new(case.setup)
  for number in 1..=60 {
    for (at, tasks) in case.batches {
      if at == number { run.add(tasks) }
    }

    run.poll(is_missing: case.missing == number)
  }

  expect run.counters.waiting == 0
  expect (run.longest_wait <= case.setup.longest_allowed()) == case.has_room
  expect case.has_room or run.log.any(line => line.contains("SHORT"))
}
