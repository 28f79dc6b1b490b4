import ./config { Config }
import ./meter { Counters, Rates, Reading }
import ./shares { Bid }

const mail = Queue {
  name: "mail",
  probe: ["count"],
  worker: ["work"],
  minimum: 1,
  maximum: 7,
  target_wait: 30s,
  warm_up: 10s,
}

// The pool has two workers, and a third that will be ready in six seconds.
fn line(
  waiting: Int,
  target: Slots,
  trust: Trust = :trusted,
  rates: Rates = Rates { arrivals: 0.0, forecast: 0.0, completions: 0.0, task_time: 500ms },
  deadlines: [Deadline] = [],
  overdue: Int = 0,
  ration: Int? = none,
  queue: Queue = mail,
  assigned_above: Int = 0,
) -> Text {
  counters = Counters { waiting, running: 0, arrived: 0, completed: 0 }
  steps = sizing.size(counters, deadlines, rates, queue.timing(5s), [1h, 1h, 4s])
  assessment = Assessment {
    trust,
    demand: if trust is :missing {
      none
    } else {
      Demand { counters, overdue, rates, sizing: steps }
    },
    peak: 3,
    bid: Bid { minimum: 1, current: 3, wanted: target, is_held: trust is not :trusted, ration },
  }

  decision(queue, assessment, target, seated: target, slots: 8, assigned_above: assigned_above)
}

test "a decision shows every step of its arithmetic" {
  expect line(120, 6, rates: Rates {
    arrivals: 5.0,
    forecast: 5.0,
    completions: 3.75,
    task_time: 500ms,
  })
      .split_text(" | ")
      .list()
    == [
      "mail: 3 -> 6 workers",
      "needs 6",
      "in 5/s, out 3.75/s",
      "120 waiting + 0 running + 150 due in 30s = 270 tasks",
      "270 x 500ms = 135s of work",
      "2 working x 30s + 24s from 1 starting + 3 new x 20s = 144s covers it",
    ]
}

test "the arithmetic shows the time left that it used" {
  expect line(120, 5, deadlines: [Deadline { waiting: 90, time_left: 15s }])
      .split_text(" | ")
      .list()
    == [
      "mail: 3 -> 5 workers",
      "needs 5",
      "in 0/s, out 0/s",
      "15s left for the oldest 90 of 120",
      "90 waiting + 0 running = 90 tasks",
      "90 x 500ms = 45s of work",
      "2 working x 15s + 9s from 1 starting + 2 new x 5s = 49s covers it",
    ]
}

test "a forecast that differs is shown, whichever tasks set the need" {
  rates = Rates { arrivals: 5.0, forecast: 0.5, completions: 3.75, task_time: 500ms }
  expect line(120, 3, rates: rates)
    .contains("| in 5/s, out 3.75/s | forecast 0.5/s | 120 waiting + 0 running + 15 due in 30s")
  expect line(120, 5, rates: rates, deadlines: [Deadline { waiting: 90, time_left: 15s }])
    .contains("| in 5/s, out 3.75/s | forecast 0.5/s | 15s left for")
}

test "a pool that's behind shows the time in which it will catch up" {
  expect line(20, 3, deadlines: [Deadline { waiting: 20, time_left: 2s }])
      .split_text(" | ")
      .list()[3..]
    == [
      "2s left for the oldest 20 of 20, so catching up in 15s",
      "20 waiting + 0 running = 20 tasks",
      "20 x 500ms = 10s of work",
      "1 working x 15s = 15s covers it",
      "but it's behind, so it still needs 3",
    ]
}

test "a pool that has left tasks overdue is only said to need one more if there's a task for it" {
  (waiting, ending) = each(
    (2, "but it's behind, so it still needs 2"),
    (3, "but it's behind, so it still needs 3"),
    (4, "but 3 left tasks overdue, so it needs one more"),
  )

  rates = Rates { arrivals: 0.0, forecast: 0.0, completions: 1.0, task_time: 500ms }
  deadlines = [Deadline { waiting, time_left: -1s }]
  warm = Queue { ..mail, warm_up: 0s }
  expect line(waiting, 4, rates: rates, deadlines: deadlines, queue: warm).ends_with(ending)
}

test "times are rounded to the millisecond, unless they're very short" {
  expect line(1, 1, rates: Rates {
    arrivals: 0.0,
    forecast: 0.0,
    completions: 0.0,
    task_time: 1_502_660us,
  }).contains("= 1 task | 1 x 1.503s = 1.503s of work")

  expect line(1001, 1, rates: Rates {
    arrivals: 0.0,
    forecast: 0.0,
    completions: 0.0,
    task_time: 250us,
  }).contains("= 1001 tasks | 1001 x 0.25ms = 250ms of work")
}

test "a shortfall is given with its cause" {
  expect line(400, 5).contains("| needs 9 | SHORT by 4: all 8 slots are assigned |")
  expect line(400, 7).contains("| needs 9 | SHORT by 2: at its maximum |")
}

test "the slots that went to higher priorities are only given if the queue is short of slots" {
  expect line(400, 5, assigned_above: 3)
    .contains("| SHORT by 4: all 8 slots are assigned, 3 to higher priorities |")
  expect line(400, 7, assigned_above: 1) == line(400, 7)
  expect line(1, 1, assigned_above: 7) == line(1, 1)
}

test "overdue tasks are counted" {
  expect line(400, 7, deadlines: [Deadline { waiting: 150, time_left: -3s }], overdue: 150)
    .contains(
      "| needs 11 | SHORT by 4: at its maximum | 150 overdue | in 0/s, out 0/s | 0s left for"
    )
  expect line(1, 3, deadlines: [Deadline { waiting: 1, time_left: -3s }], overdue: 1)
    .contains("| needs 1 | 1 overdue | keeps its workers until those are taken |")
}

test "a pool that's larger than its need says why" {
  expect line(0, 1).contains("| needs 0 | at its minimum |")
  expect line(0, 3).contains("| needs 0 | needed 3 within the window |")
  expect line(0, 3, :reset).contains("| won't shrink: the counters have reset | needs 0 | in 0/s")
  expect line(0, 3, :missing) == "mail: 3 -> 3 workers | won't shrink: the reading is missing"
}

test "a crashing queue's decision says so, and is otherwise the same" {
  expect line(400, 1, ration: 1)
    == line(400, 1).replace("| needs 9 |", "| its new workers keep crashing | needs 9 |")
  expect line(0, 3, :missing, ration: 1)
    == "mail: 3 -> 3 workers | won't shrink: the reading is missing | its new workers keep crashing"
}

test "a priority or a weight that isn't the default comes straight after the pool's size" {
  (priority, weight, shown) =
    each((-1, 2, "priority -1 | weight 2"), (100, 1, "priority 100"), (0, 100, "weight 100"))

  trust = each(Trust.all)
  ration = each(none, some(1))
  expect line(400, 3, trust, ration: ration, queue: Queue { ..mail, priority, weight })
    == line(400, 3, trust, ration: ration).replace("-> 3 workers |", "-> 3 workers | {shown} |")
}

test "a need that doesn't follow from the work says why" {
  expect line(50, 1, rates: Rates { arrivals: 0.0, forecast: 0.0, completions: 0.0, task_time: 0s })
    .ends_with("= 50 tasks | no task timed yet, so one worker")
  expect line(2, 2, rates: Rates { arrivals: 0.0, forecast: 0.0, completions: 0.0, task_time: 1h })
    .ends_with("covers it | but one worker for each task is enough")
}

test "the slots are counted by what their workers are doing" {
  var workers = Fleet.new(4, [1], [mail.precedence()])
  start = Clock.monotonic()
  _ = workers.retarget([4], [none], [:stays])
  for delay in [0s, 1s, 1s, 1s] { _ = workers.admit(start + delay) }
  _ = workers.retarget([3], [none], [:stays])
  _ = workers.retarget([4], [none], [:stays])
  expect slot_use(workers, [mail], start + 10s)
    == "slots: 2 starting + 1 working + 1 departing = 4 of 4 | 1 yet to start"
}

// Tasks arrive at a steady rate from one poll to the next.
data Spell { per_second: u8, seconds: Few = 1 }
type Few = Int where 1 <= it <= 6

// Returns the last decision. No task is ever seen waiting, and the target wait is 32s.
fn line_after(spells: [Spell], window: Few) -> Text {
  queue = Queue { ..mail, target_wait: 32s }
  var trackers = planner.trackers_for(Config { slots: 8, window, queues: [queue] })
  var workers = Fleet.new(8, [1], [queue.precedence()])
  var at = Clock.monotonic()
  var arrived = 0
  var last = ""
  for spell in [Spell { per_second: 0 }] + spells {
    at += 1s * spell.seconds
    arrived += spell.per_second * spell.seconds
    counters = Counters { waiting: 0, running: 0, arrived, completed: 0 }
    plan = planner.decide(edit trackers, edit workers, [Reading { counters, at }], at)
    last = decision(
      queue,
      plan.assessments[0],
      plan.targets[0],
      plan.seated[0],
      slots: 8,
      assigned_above: 0,
    )
  }

  last
}

test "tasks are due as if no poll's rate were above the second highest, and the log adds up" (
  first: Spell,
  rest: List<Spell>,
  window: Few,
) {
  spells = [first] + rest
  recent = spells.last_items(window)
  highest_first = recent.map(spell => Int(spell.per_second)).sorted().reversed()
  limit = if window == 1 { highest_first[0] } else { highest_first.get(1) else 0 }
  seconds = recent.sum(spell => spell.seconds)
  arrived = recent.sum(spell => spell.per_second * spell.seconds)
  counted = recent.sum(spell => min(Int(spell.per_second), limit) * spell.seconds)

  var expected = "in {per_second(F64(arrived) / F64(seconds))}, out 0/s | "
  if counted != arrived {
    expected += "forecast {per_second(F64(counted) / F64(seconds))} | "
  }

  expected += "0 waiting + 0 running + {(counted * 32).ceil_div(seconds)} due in 32s"
  expect line_after(spells, window).contains(expected)
}

// What one decision is made from. The times are in tenths of a second, except for the task time.
data Inputs {
  waiting: u8,
  running: Handful,  // by the workers that stay
  departing: Handful,
  forecast: Handful,  // per second
  task_micros: TaskMicros,
  target_wait: Period,
  warm_up: u8,
  poll: Period,
  ages: List<u8>,
  deadline: (u8, i8)?,  // how many of the tasks it's for, and their time left
  target: u8,
  is_at_maximum: Bool,
}

type Handful = Int where 0 <= it <= 6
type Period = Int where 1 <= it <= 300
type TaskMicros = Int where 1 <= it <= 20_000_000

const tenth = 100ms

fn Inputs.oldest(self) -> Deadline? {
  (tasks, left) = try @deadline
  if @waiting == 0 { return none }
  Deadline { waiting: Int(tasks).clamp(1, @waiting), time_left: tenth * Int(left) }
}

fn Inputs.with_departing(self) -> Int {
  if @waiting == 0 { @departing } else { 0 }
}

fn Inputs.oldest_first(self) -> List<Duration> { @ages.sorted().reversed().map(age => tenth * age) }

fn Inputs.line(self) -> Text {
  queue = Queue {
    ..mail,
    minimum: 0,
    maximum: Int(@target) + if @is_at_maximum { 0 } else { 1 },
    target_wait: tenth * @target_wait,
    warm_up: tenth * @warm_up,
  }

  counters = Counters { waiting: @waiting, running: @running, arrived: 0, completed: 0 }
  arrivals = F64(@forecast)
  rates = Rates { arrivals, forecast: arrivals, completions: 0.0, task_time: 1us * @task_micros }
  deadlines: List<Deadline> = if @oldest() is some(deadline) { [deadline] } else { [] }
  steps = sizing.size(counters, deadlines, rates, queue.timing(tenth * @poll), @oldest_first())
  assessment = Assessment {
    trust: :trusted,
    demand: Demand {
      counters: Counters { ..counters, running: @running + @with_departing() },
      with_departing: @with_departing(),
      overdue: 0,
      rates,
      sizing: steps,
    },
    peak: @target,
    bid: Bid { minimum: 0, current: 0, wanted: @target },
  }

  decision(queue, assessment, @target, seated: @target, slots: 300, assigned_above: 0)
}

// What the oldest `workers` can do in `time`, if any that the pool lacks are started now.
fn Inputs.work_done(self, workers: Int, time: Duration) -> Duration {
  ages = @oldest_first()
  var done = 0s
  for i in 0..workers {
    yet_to_warm_up = max(tenth * @warm_up - (ages.get(i) else 0s), 0s)
    done += max(time - yet_to_warm_up, 0s)
  }

  done
}

fn number(word: Str) -> Int { word.to_int() else panic("not a number: {word}") }

fn duration(word: Str) -> Duration {
  unit = if word.ends_with("ms") { 1e3 } else { 1e6 }
  amount = word.trim_suffix("s").trim_suffix("m").to_float() else panic("not a time: {word}")
  1us * ((amount * unit).round().to_int() else panic("too long: {word}"))
}

// Returns the words of the line's part that has `sign` in it, or no words if there's no such part.
fn part(line: Str, sign: Str) -> List<Text> {
  found = line.split_text(" | ").first_where(each => each.contains(sign)) else return []
  found.words().map(word => "{word.trim_suffix(",")}")
}

// Checks the sum of the tasks, and returns it with the time that the line gives them.
fn read_tasks(line: Str, inputs: Inputs) -> (Int, Duration) {
  var sum = part(line, " waiting + ")
  waiting = number(sum[0])
  tasks = number(sum[sum.size - 2])
  var running = number(sum[3])
  if inputs.with_departing() > 0 {
    expect sum[5..10].join(" ") == "- {inputs.departing} with departing workers"
    running -= number(sum[6])
    sum.remove_range(5, 10)
  }

  expect running == inputs.running

  left = part(line, " left for ")
  if left.is_empty() {
    wait = inputs.target_wait
      + if inputs.warm_up >= inputs.target_wait { inputs.warm_up } else { 0 }
    expect waiting == inputs.waiting and duration(sum[9]) == tenth * wait
    expect tasks == waiting + running + number(sum[6])
    return (tasks, tenth * wait)
  }

  oldest = inputs.oldest() else panic("there's no deadline to show")
  expect duration(left[0]) == max(oldest.time_left, 0s) and number(left[7]) == inputs.waiting
  expect number(left[5]) == oldest.waiting and waiting == oldest.waiting
  expect tasks == waiting + running
  (tasks, duration(left.get(12) else left[0]))
}

// Checks the sum of what the workers can do, and returns how many they are, with that sum.
fn read_workers(line: Str) -> (Int, Duration) {
  sum = part(line, " covers it")
  var workers = 0, total = 0s
  for term in sum[..sum.size - 4].split_where(word => word == "+") {
    if term[1] == "from" {
      workers += number(term[2])
      total += duration(term[0])
    } else {
      workers += number(term[0])
      total += duration(term[3]) * number(term[0])
    }
  }

  expect total == duration(sum[sum.size - 3])
  (workers, total)
}

// A time may be rounded to the millisecond, but only from 100ms up.
fn shows(word: Str, time: Duration) -> Bool {
  (duration(word) - time).abs() <= if time < 100ms { 0s } else { 500us }
}

test "whatever a decision is made from, a reader can redo its sums from the log" (inputs: Inputs) {
  line = inputs.line()
  need = number(part(line, "needs ")[1])
  cause = if inputs.is_at_maximum { "at its maximum" } else { "all 300 slots are assigned" }
  shortfall = if need > inputs.target { "SHORT by {need - inputs.target}: {cause}" } else { "" }
  expect part(line, "SHORT").join(" ") == shortfall

  (tasks, time) = read_tasks(line, inputs)
  if tasks == 0 {
    expect need == 0 and line.ends_with("= 0 tasks")
    return
  }

  task_time = 1us * inputs.task_micros
  work = task_time * tasks
  product = part(line, " of work")
  expect number(product[0]) == tasks and shows(product[2], task_time) and shows(product[4], work)

  (workers, total) = read_workers(line)
  expect total == inputs.work_done(workers, time)
  expect total >= work and inputs.work_done(workers - 1, time) < work
  if need < workers {
    expect need == tasks and line.ends_with("| but one worker for each task is enough")
  } else if need > max(workers, inputs.ages.size) {
    expect line.ends_with("| but {need - 1} left tasks overdue, so it needs one more")
    expect need == inputs.ages.size + 1 and need <= tasks and line.contains("| 0s left for")
  } else if need > workers {
    expect line.ends_with("| but it's behind, so it still needs {need}")
    expect need == min(inputs.ages.size, tasks) and line.contains("so catching up in")
  } else {
    expect line.ends_with("covers it")
  }
}
