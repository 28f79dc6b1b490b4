// One simulated queue and its workers. It follows every task, to see how long it really waits. Time
// is counted in ticks of 100ms.
import /src/config { Queue }
import /src/fleet { Fleet, WorkerId }
import /src/meter { Counters }
import /src/planner { Plan }
import /src/report
import /src/shares { Priority, Slots, Weight }
import ./spells { Reset, Turn }

pub const tick = 100ms

// The defaults are the demo's video queue, with more slots and a longer target wait.
pub data Setup {
  slots: Slots = 40,
  minimum: Slots = 0,
  maximum: Slots? = none,
  priority: Priority = 0,
  weight: Weight = 1,
  poll: Int = 10,
  window: Int = 4,
  target_wait: Int = 300,
  warm_up: Int = 10,
  max_age: Int? = none,
  task_time: Int = 10,
  extra_times: List<Int> = [0],  // each task in turn takes this much longer
  fetched: Int = 1,              // how many tasks the probe counts as running for each busy worker
}

// Polls are as by default, and a task may wait for ten minutes.
pub const patient = Setup { poll: 50, window: 12, target_wait: 6000 }

pub data Process { id: WorkerId, free_at: Int, is_busy: Bool = false, is_leaving: Bool = false }

// Whether the polls have had the chance to time a task of the present backlog.
pub type TaskTiming = possible_at(Int) | done_at(Int)

pub const zeros = Counters { waiting: 0, running: 0, arrived: 0, completed: 0 }

// One queue, its workers, and what has become of its tasks.
pub data Lane {
  setup: Setup,
  queue: Queue,
  now: Int = 0,
  processes: List<Process> = [],
  counters: Counters = zeros,
  printed: Counters = zeros,  // the last reading
  zeros_to_print: Int = 0,
  // When a poll first showed each waiting task, oldest first. The newest may not be here yet.
  shown: Deque<Int> = Deque(),
  taken: Int = 0,
  longest_wait: Int = 0,
  most_late: Int = 0,        // how far any task went beyond its deadline
  short_at: List<Int> = [],  // the polls at which the log gave a shortfall
  unexplained: Int = 0,      // tasks that were late with no shortfall in the time that they had
  timing: TaskTiming = :possible_at(0),
  unmeasured: Int = 1,  // how many of the next readings have none before them to be compared with
  uncounted: Int = 0,  // arrivals since the last reading
  has_reset: Bool = false,  // since the last reading that wasn't all zeros
  lost: Int = 0,  // arrivals that no poll could count, because of a reset
  mistakable: Int = 0,  // how many of the oldest tasks may seem older because of those
  sizes: List<Int> = [],  // the pool's target after each poll
  most_at_once: Int = 0,  // processes, even if they're departing
  task_times: List<Duration> = [],  // what was logged for each reading
  log: List<Text> = [],
}

pub fn Lane.new(name: Str, setup: Setup) -> Lane {
  queue = Queue {
    name,
    probe: ["count"],
    worker: ["work"],
    minimum: setup.minimum,
    maximum: setup.maximum,
    priority: setup.priority,
    weight: setup.weight,
    target_wait: tick * setup.target_wait,
    warm_up: tick * setup.warm_up,
    max_age: setup.max_age.map(age => tick * age),
  }

  Lane { setup, queue }
}

pub fn Lane.add(edit self, tasks: Int) {
  @counters.waiting += tasks
  @counters.arrived += tasks
  @uncounted += tasks
}

pub fn Lane.reset_totals(edit self) {
  @counters = Counters { ..@counters, arrived: 0, completed: 0 }
  @unmeasured = 2
  @has_reset = true
}

pub fn Lane.reset(edit self, reset: Reset) {
  Counters { waiting, running, arrived, completed, .. } = copy @counters
  totals = match reset {
    :zeroed => (0, 0)
    :recounted => (waiting + running, 0)
    :completed_only => (arrived, 0)
    :epoch_only => (arrived, completed)
    :passing_zeros(polls) => {
      // Zeros are an empty queue, and no reset, if no total falls or they outlast the settling.
      if @printed.arrived > 0 { @zeros_to_print = min(polls, @setup.window + 2) }
      return
    }
  }

  @reset_totals()
  @counters = Counters { waiting, running, arrived: totals.0, completed: totals.1, epoch: "{@now}" }
}

// Plays a turn as far as its poll, and returns what the probe prints.
pub fn Lane.read(edit self, turn: Turn) -> Counters? {
  if turn.reset is some(reset) { @reset(reset) }
  @add(turn.tasks)
  if turn.is_missing {
    @unmeasured = max(@unmeasured, 1)
    return none
  }

  if @zeros_to_print > 0 {
    @zeros_to_print -= 1
    if @timing is :possible_at(time) {  // No task can be timed until the readings return.
      @timing = :possible_at(max(time, @now + @setup.slowest() + 2 * @setup.poll))
    }

    @unmeasured = max(@unmeasured, 1)
    @printed = Counters { ..zeros, epoch: @printed.epoch }
  } else {
    @show()
    @printed = Counters { ..@counters, running: @counters.running * @setup.fetched }
  }

  @printed
}

// Carries out a decision, and checks what it makes of overdue tasks.
pub fn Lane.follow(edit self, plan: Plan, position: Size) {
  assessment = plan.assessments[position]
  target = plan.targets[position]
  line = report.decision(
    @queue,
    assessment,
    target,
    plan.seated[position],
    @setup.slots,
    plan.assigned_above(@queue.priority),
  )
  if line.contains("SHORT") { @short_at.push(@now) }
  @sizes.push(target)
  @log.push(line)
  if assessment.demand is some(demand) {
    @task_times.push(demand.rates.task_time)
    if demand.counters.waiting == @counters.waiting {
      @expect_overdue_tasks_to_count(demand.overdue, line)
    }

    if demand.overdue > 0 { @expect_pool_to_be_kept(plan, position) }
  }

  for edit process in @processes {
    if plan.leaving.has(process.id) { process.is_leaving = true }
  }
}

// Only a queue with a better right may take its workers.
fn Lane.expect_pool_to_be_kept(self, plan: Plan, position: Size) {
  expect plan.targets[position] >= plan.assessments[position].bid.current
    or plan.targets.sum() == @setup.slots
}

// Every decision in every test has to pass this. No count can tell lost arrivals from old tasks, so
// each may add one to the overdue, until the tasks that were waiting after the reset have been
// taken.
fn Lane.expect_overdue_tasks_to_count(self, logged: Int, line: Str) {
  overdue = @shown.count(since => @now - since > @setup.allowed_wait())
  expect overdue <= logged <= max(overdue, min(overdue + @lost, @mistakable))
  expect if logged == 0 {
    not line.contains("overdue")
  } else {
    line.contains("| {logged} overdue |")
  }
}

fn Lane.show(edit self) {
  // If other queues have all the slots, no task can be timed until this one gets a worker.
  awaits_a_slot = @timing is :possible_at(_) and @processes.all(process => process.is_leaving)
  if @shown.is_empty() or awaits_a_slot {
    @timing = :possible_at(@now + @setup.warm_up + @setup.slowest() + @setup.poll)
  } else if @timing is :possible_at(time) and time <= @now and @unmeasured == 0 {
    @timing = :done_at(@now)
  }

  while @shown.size < @counters.waiting { @shown.push_back(@now) }
  if @has_reset and @uncounted > 0 {
    @lost += @uncounted
    @mistakable = @counters.waiting
  }

  if @counters != (Counters { ..zeros, epoch: @counters.epoch }) { @has_reset = false }
  @uncounted = 0
  @unmeasured = max(@unmeasured - 1, 0)
}

pub fn Lane.start(edit self, id: WorkerId) {
  @processes.push(Process { id, free_at: @now + @setup.warm_up })
}

pub fn Lane.work(edit self, edit workers: Fleet, time: MonotonicTime) {
  @most_at_once = max(@most_at_once, @processes.size)
  for was in replace(edit @processes, []) {
    var process = was
    if process.is_busy and process.free_at <= @now {
      process.is_busy = false
      @counters.running -= 1
      @counters.completed += 1
    }

    if process.is_leaving and not process.is_busy {
      _ = workers.release(process.id, :clean, time)
      continue
    }

    if process.free_at <= @now and @counters.waiting > 0 {
      process = Process { ..process, is_busy: true, free_at: @now + @setup.time_of(@taken) }
      @take_oldest()
    }

    @processes.push(process)
  }

  @now += 1
}

fn Lane.take_oldest(edit self) {
  @counters.waiting -= 1
  @counters.running += 1
  @taken += 1
  @mistakable = max(@mistakable - 1, 0)
  if @mistakable == 0 { @lost = 0 }

  since = @shown.pop_front() else return
  @longest_wait = max(@longest_wait, @now - since)

  // Workers can't be ordered until a task has been timed, and then they have to warm up.
  timed = if @timing is :done_at(time) { time } else { @now }
  deadline = max(since + @setup.allowed_wait(), timed + @setup.warm_up)
  @most_late = max(@most_late, @now - deadline)

  latest = deadline + @setup.leeway()
  if @now > latest and not @short_at.any(at => since <= at <= latest) { @unexplained += 1 }
}

pub fn Setup.allowed_wait(self) -> Int {
  if @warm_up >= @target_wait { @warm_up + @target_wait } else { @target_wait }
}

fn Setup.time_of(self, task: Int) -> Int { @task_time + @extra_times[task % @extra_times.size] }
fn Setup.slowest(self) -> Int { @task_time + (@extra_times.max() else 0) }
pub fn Setup.leeway(self) -> Int { 2 * @poll + @slowest() }
pub fn Setup.longest_allowed(self) -> Int { @allowed_wait() + @leeway() }
pub fn Setup.longest_task_time(self) -> Duration { tick * (@slowest() + 2 * @poll) }

pub fn Lane.largest_pool(self) -> Int { @sizes.max() else 0 }
pub fn Lane.longest_task_time(self) -> Duration { @task_times.max() else 0s }
