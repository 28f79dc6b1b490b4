import ./config { Config }
import ./meter { Counters, Rates, Reading }
import ./shares { Bid }

const mail = Queue {
  name: "mail",
  probe: ["count"],
  worker: ["work"],
  minimum: 1,
  maximum: 7,
  target_wait: 30s,
  warm_up: 10s,
}

// The pool has two workers, and a third that will be ready in six seconds.
fn line(
  waiting: Int,
  target: Slots,
  trust: Trust = :trusted,
  rates: Rates = Rates { arrivals: 0.0, forecast: 0.0, completions: 0.0, task_time: 500ms },
  deadlines: [Deadline] = [],
  overdue: Int = 0,
) -> Text {
  counters = Counters { waiting, running: 0, arrived: 0, completed: 0 }
  steps = sizing.size(counters, deadlines, rates, mail.timing(5s), [1h, 1h, 4s])
  assessment = Assessment {
    trust,
    demand: if trust is :missing {
      none
    } else {
      Demand { counters, overdue, rates, sizing: steps }
    },
    peak: 3,
    bid: Bid { minimum: 1, current: 3, wanted: target, is_held: trust is not :trusted },
  }

  decision(mail, assessment, target, slots: 8)
}

test "a decision shows every step of its arithmetic" {
  expect line(120, 6, rates: Rates {
    arrivals: 5.0,
    forecast: 5.0,
    completions: 3.75,
    task_time: 500ms,
  })
      .split_text(" | ")
      .list()
    == [
      "mail: 3 -> 6 workers",
      "needs 6",
      "in 5/s, out 3.75/s",
      "120 waiting + 0 running + 150 due in 30s = 270 tasks",
      "270 x 500ms = 135s of work",
      "2 working x 30s + 24s from 1 starting + 3 new x 20s = 144s covers it",
    ]
}

test "the arithmetic shows the time left that it used" {
  expect line(120, 5, deadlines: [Deadline { waiting: 90, time_left: 15s }])
      .split_text(" | ")
      .list()
    == [
      "mail: 3 -> 5 workers",
      "needs 5",
      "in 0/s, out 0/s",
      "15s left for the oldest 90 of 120",
      "90 waiting + 0 running = 90 tasks",
      "90 x 500ms = 45s of work",
      "2 working x 15s + 9s from 1 starting + 2 new x 5s = 49s covers it",
    ]
}

test "a forecast that differs is shown, whichever tasks set the need" {
  rates = Rates { arrivals: 5.0, forecast: 0.5, completions: 3.75, task_time: 500ms }
  expect line(120, 3, rates: rates)
    .contains("| in 5/s, out 3.75/s | forecast 0.5/s | 120 waiting + 0 running + 15 due in 30s")
  expect line(120, 5, rates: rates, deadlines: [Deadline { waiting: 90, time_left: 15s }])
    .contains("| in 5/s, out 3.75/s | forecast 0.5/s | 15s left for")
}

test "a pool that's behind shows the time in which it will catch up" {
  expect line(20, 3, deadlines: [Deadline { waiting: 20, time_left: 2s }])
      .split_text(" | ")
      .list()[3..]
    == [
      "2s left for the oldest 20 of 20, so catching up in 15s",
      "20 waiting + 0 running = 20 tasks",
      "20 x 500ms = 10s of work",
      "1 working x 15s = 15s covers it",
      "but it's behind, so it still needs 3",
    ]
}

test "times are rounded to the millisecond, unless they're very short" {
  expect line(1, 1, rates: Rates {
    arrivals: 0.0,
    forecast: 0.0,
    completions: 0.0,
    task_time: 1_502_660us,
  }).contains("= 1 task | 1 x 1.503s = 1.503s of work")

  expect line(1001, 1, rates: Rates {
    arrivals: 0.0,
    forecast: 0.0,
    completions: 0.0,
    task_time: 250us,
  }).contains("= 1001 tasks | 1001 x 0.25ms = 250ms of work")
}

test "a shortfall is given with its cause" {
  expect line(400, 5).contains("| needs 9 | SHORT by 4: all 8 slots are assigned |")
  expect line(400, 7).contains("| needs 9 | SHORT by 2: at its maximum |")
}

test "overdue tasks are counted" {
  expect line(400, 7, deadlines: [Deadline { waiting: 150, time_left: -3s }], overdue: 150)
    .contains(
      "| needs 11 | SHORT by 4: at its maximum | 150 overdue | in 0/s, out 0/s | 0s left for"
    )
  expect line(1, 3, deadlines: [Deadline { waiting: 1, time_left: -3s }], overdue: 1)
    .contains("| needs 1 | 1 overdue | keeps its workers until those are taken |")
}

test "a pool that's larger than its need says why" {
  expect line(0, 1).contains("| needs 0 | at its minimum |")
  expect line(0, 3).contains("| needs 0 | needed 3 within the window |")
  expect line(0, 3, :reset).contains("| won't shrink: the counters have reset | needs 0 | in 0/s")
  expect line(0, 3, :missing) == "mail: 3 -> 3 workers | won't shrink: the reading is missing"
}

test "a need that doesn't follow from the work says why" {
  expect line(50, 1, rates: Rates { arrivals: 0.0, forecast: 0.0, completions: 0.0, task_time: 0s })
    .ends_with("= 50 tasks | no task timed yet, so one worker")
  expect line(2, 2, rates: Rates { arrivals: 0.0, forecast: 0.0, completions: 0.0, task_time: 1h })
    .ends_with("covers it | but one worker for each task is enough")
}

test "the slots are counted by what their workers are doing" {
  var workers = Fleet.new(4, [1])
  start = Clock.monotonic()
  _ = workers.retarget([4])
  for delay in [0s, 1s, 1s, 1s] { _ = workers.admit(start + delay) }
  _ = workers.retarget([3])
  _ = workers.retarget([4])
  expect slot_use(workers, [mail], start + 10s)
    == "slots: 2 starting + 1 working + 1 departing = 4 of 4 | 1 yet to start"
}

// Tasks arrive at a steady rate from one poll to the next.
data Spell { per_second: u8, seconds: Few = 1 }
type Few = Int where 1 <= it <= 6

// Returns the last decision. No task is ever seen waiting, and the target wait is 32s.
fn line_after(spells: [Spell], window: Few) -> Text {
  queue = Queue { ..mail, target_wait: 32s }
  var trackers = planner.trackers_for(Config { slots: 8, window, queues: [queue] })
  var workers = Fleet.new(8, [1]), at = Clock.monotonic(), arrived = 0, last = ""
  for spell in [Spell { per_second: 0 }] + spells {
    at += 1s * spell.seconds
    arrived += spell.per_second * spell.seconds
    counters = Counters { waiting: 0, running: 0, arrived, completed: 0 }
    plan = planner.decide(edit trackers, edit workers, [Reading { counters, at }], at)
    last = decision(queue, plan.assessments[0], plan.targets[0], slots: 8)
  }

  last
}

test "tasks are due as if no poll's rate were above the second highest, and the log adds up" (
  first: Spell,
  rest: List<Spell>,
  window: Few,
) {
  spells = [first] + rest
  recent = spells.last_items(window)
  highest_first = recent.map(spell => Int(spell.per_second)).sorted().reversed()
  limit = if window == 1 { highest_first[0] } else { highest_first.get(1) else 0 }
  seconds = recent.sum(spell => spell.seconds)
  arrived = recent.sum(spell => spell.per_second * spell.seconds)
  counted = recent.sum(spell => min(Int(spell.per_second), limit) * spell.seconds)

  var expected = "in {per_second(F64(arrived) / F64(seconds))}, out 0/s | "
  if counted != arrived {
    expected += "forecast {per_second(F64(counted) / F64(seconds))} | "
  }

  expected += "0 waiting + 0 running + {(counted * 32).ceil_div(seconds)} due in 32s"
  expect line_after(spells, window).contains(expected)
}
