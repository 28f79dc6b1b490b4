// These tests run the real main with fake programs and simulated time. The scripts in test/ use
// real processes.
import exec { Script }
import server/scenarios { CommandResult, HostProcess, run_command, start_command, wait }
import ./scenes/log { logged, most_processes_at_once, printed_log, processes_of, story, task_times }
import ./scenes/machine {
  break_probe, busy_for_a_minute, queue, runs_until_asked, runs_until_killed, set_counters,
  start_scaler, starts, with_machine, write_config,
}

with scenarios

test "the minimums start at once, and leave when the scaler is stopped" {
  with_machine(() => {
    scaler = start_scaler(5, [queue("a", `,"min":2`), queue("b", `,"min":1`)])
    wait(1s)
    expect starts("work-a") == 2 and starts("work-b") == 1

    scaler.signal(each(:term, :int, :hup))
    expect scaler.wait_for_exit(1s) == 0
    expect logged(scaler, "asked to leave") == 3 and logged(scaler, " left: ") == 3
  })
}

test "whenever a stop comes among the starts, none is logged as a failure, and all are asked to leave" {
  with_machine(() => {
    scaler = start_scaler(300, [queue("a", `,"min":300`)])
    wait(200ms + 500us * each(0..10))
    scaler.signal(each(:term, :int, :hup))
    expect scaler.wait_for_exit(5s) == 0
    expect logged(scaler, "unasked") == 0 and logged(scaler, "couldn't") == 0

    started = starts("work-a")
    expect 0 < started < 300 and logged(scaler, " started, ") == started
    expect logged(scaler, "asked to leave") == started and logged(scaler, " left: ") == started
  })
}

test "a worker gets to finish its task" {
  with_machine(() => {
    Exec.register("work-a", busy_for_a_minute)
    scaler = start_scaler(1, [queue("a", `,"min":1`)])
    wait(1s)
    scaler.signal(:term)
    expect scaler.wait_for_exit(58s) is none
    expect scaler.wait_for_exit(2s) == 0
    expect logged(scaler, "a: worker 1 left: exit code 0") == 1
  })
}

test "a worker is only killed if its queue sets a limit, which counts from when it's asked" {
  with_machine(() => {
    Exec.register("work-a", busy_for_a_minute)
    scaler = start_scaler(1, [queue("a", `,"min":1,"kill_after_seconds":10`)])
    wait(20s)
    scaler.signal(:term)
    expect scaler.wait_for_exit(9s) is none
    expect scaler.wait_for_exit(2s) == 0
    expect logged(scaler, "a: worker 1 left: killed for taking too long") == 1
  })
}

test "a bad config starts nothing" {
  with_machine(() => {
    expect run_command("config.json").exit_code == 2

    write_config(1, [queue("a", `,"min":1,"warmup":3`)])
    expect run_command("config.json").exit_code == 2

    write_config(8, [queue("a", `,"weight":0`)])
    expect run_command("config.json") == CommandResult {
      exit_code: 2,
      stderr: "scaler: \"config.json\":1: weight must be 1 to 100\n",
    }

    write_config(4, [queue("a", `,"max_age_seconds":0`)])
    refusal = run_command("config.json")
    expect refusal.exit_code == 2 and refusal.stderr.contains("max_age_seconds")

    write_config(1, [queue("a", `,"min":1`), queue("c")])
    expect run_command("config.json") == CommandResult {
      exit_code: 2,
      stderr: "scaler: queue c can't run count-c: no such file or folder\n",
    }

    expect Exec.calls.is_empty()
  })
}

test "a pool grows with its backlog, logs its shortfall, and shrinks once it's idle" {
  with_machine(() => {
    set_counters("a", waiting: 100, running: 1)
    scaler = start_scaler(4, [queue("a", `,"warm_up_seconds":10`)])
    wait(1s)
    expect logged(scaler, "a: 0 -> 1 workers | won't shrink: no earlier reading") == 1
    expect logged(scaler, "slots: 1 starting + 0 working + 0 departing = 1 of 4") == 1

    wait(5s)
    expect logged(scaler, "a: 1 -> 4 workers | needs 17 | SHORT by 13: all 4 slots are assigned")
      == 1
    expect logged(scaler, "= 101 tasks | 101 x 2.5s = 252.5s of work") == 1

    set_counters("a", waiting: 0)
    wait(55s)
    expect starts("work-a") == 4 and logged(scaler, "asked to leave") == 0
    wait(10s)
    expect logged(scaler, "a: 4 -> 0 workers") == 1 and logged(scaler, " left: ") == 4
  })
}

test "a task that's overdue is logged, and keeps the pool until it's taken" {
  with_machine(() => {
    set_counters("a", waiting: 100, running: 1)
    scaler = start_scaler(4, [queue("a")])
    wait(28s)
    expect logged(scaler, "overdue") == 0
    wait(10s)
    expect logged(scaler, "all 4 slots are assigned | 100 overdue |") > 0

    set_counters("a", waiting: 1)
    wait(3m)
    expect logged(scaler, "a: 4 -> 4 workers | needs 1 | 1 overdue |") == 36

    set_counters("a", waiting: 0)
    wait(1m)
    expect logged(scaler, " left: ") == 4
  })
}

test "a slot passes to another queue only when its departing worker has ended" {
  with_machine(() => {
    Exec.register("work-a", busy_for_a_minute)
    set_counters("a", waiting: 100, running: 1)
    set_counters("b", waiting: 0)
    scaler = start_scaler(2, [queue("a"), queue("b")])
    wait(12s)
    expect starts("work-a") == 2

    set_counters("b", waiting: 100)
    wait(45s)
    expect logged(scaler, "a: worker 2 asked to leave") == 1 and starts("work-b") == 0
    expect logged(scaler, "1 working + 1 departing = 2 of 2 | 1 yet to start") > 0
    expect logged(scaler, "b: 1 -> 1 workers | needs 1 | SHORT by 1: waiting for departing") == 8
    wait(9s)
    expect starts("work-b") == 1
  })
}

// Four workers have long tasks, and the newest `busy` of them never finish theirs.
fn start_long_tasks(slots: Int, busy: Int, window: Int) -> HostProcess {
  for _ in busy..4 { Exec.register_once("work-a", runs_until_asked) }

  Exec.register("work-a", runs_until_killed)
  set_counters("a", waiting: 0, running: 4)
  set_counters("b", waiting: 0)
  queues = [queue("a"), queue("b", `,"priority":100`)]
  scaler = start_scaler(slots, queues, ",\"window_polls\":{window}")
  wait(41s)
  expect processes_of(scaler, "a") == 4
  scaler
}

test "idle workers aren't kept from another queue for the tasks that departing ones are running" {
  with_machine(() => {
    scaler = start_long_tasks(slots: 4, busy: 2, window: 4)
    set_counters("a", waiting: 0, running: 2)
    wait(25s)
    expect story(scaler).ends_with("60s 3 asked, 60s 4 asked")
    sum = "0 waiting + 2 running - 2 with departing workers + 0 due in 30s = 0 tasks"
    expect logged(scaler, "| needs 0 | needed 2 within the window | in 0/s, out 0/s | {sum}\n") == 1

    wait(15s)
    set_counters("b", waiting: 10)
    wait(5s)
    expect story(scaler, "a").ends_with("60s 4 asked, 80s 1 asked, 80s 2 asked")
    expect story(scaler, "b") == "85s 5 started"
  })
}

test "each departing worker is taken to have one running task, but only if none is waiting" {
  (waiting, running, left) = each((0, 3, 2), (0, 1, 0), (0, 0, 0), (1, 2, 3))
  with_machine(() => {
    scaler = start_long_tasks(slots: 10, busy: 1, window: 2)
    set_counters("a", waiting: 0, running: 3)
    wait(10s)
    expect story(scaler).ends_with("50s 4 asked")

    set_counters("a", waiting: waiting, running: running)
    wait(1m)
    expect processes_of(scaler, "a") == left + 1
    expect (logged(scaler, "with departing workers") > 0) == (waiting == 0 and running > 0)
  })
}

table Breakage | probe: Script {
  exits        | Script { code: 1, steps: [:stdout(`{"waiting":0,"running":0,"arrived":1000,"completed":0}`)] }
  hangs        | runs_until_killed
  silent       | Script {}
  garbled      | Script { steps: [:stdout("0 0 0 0")] }
  partial      | Script { steps: [:stdout(`{"running":0,"arrived":1000,"completed":0}`)] }
  negative     | Script { steps: [:stdout(`{"waiting":-1,"running":0,"arrived":1000,"completed":0}`)] }
  removed      | Script { runnable: false }
}

test "a broken probe shrinks nothing, and the other queues carry on" {
  with_machine(() => {
    set_counters("a", waiting: 100, running: 1)
    set_counters("b", waiting: 0)
    scaler = start_scaler(5, [queue("a", `,"max":3`), queue("b")])
    wait(12s)

    Exec.register("count-a", each(Breakage.all).probe)
    set_counters("b", waiting: 100, running: 1)
    wait(3m)
    expect starts("work-a") == 3 and starts("work-b") == 2 and logged(scaler, "asked to leave") == 0
    expect logged(scaler, "a: the probe failed: ") >= 34
    expect logged(scaler, "a: 3 -> 3 workers | won't shrink: the reading is missing") >= 34

    scaler.signal(:term)
    expect scaler.wait_for_exit(1s) == 0
  })
}

test "a pause in the scaler isn't counted as task time" {
  with_machine(() => {
    set_counters("a", waiting: 0, arrived: 0)
    scaler = start_scaler(10, [queue("a", `,"min":1`)], `,"poll_seconds":0.5`)
    wait(250ms)
    for (running, completed) in [(1, 0), (0, 1), (1, 1)] {
      set_counters("a", waiting: 0, running, arrived: running + completed, completed)
      wait(500ms)
    }

    scaler.signal(:stop)
    set_counters("a", waiting: 0, arrived: 2, completed: 2)
    wait(30s)
    scaler.signal(:cont)
    wait(2s)
    set_counters("a", waiting: 50, arrived: 52, completed: 2)
    wait(500ms)
    expect logged(scaler, "| 50 waiting + ") == 1 and starts("work-a") == 1
    expect task_times(scaler).last() == 500ms
  })
}

type Tenths = Int where 1 <= it <= 40
type Millis = Int where 0 <= it <= 9
type Few = Int where 0 <= it <= 2

// It begins some whole polls after the last one ended, and a little more, so it may be mid-probe.
data Pause { polls_after: Few, and_millis: Millis, lasts: Tenths }

// One worker takes a task, rests, and takes the next, whatever the scaler is doing.
data Treadmill { task_time: Duration, rest: Duration, time: Duration = 0s }

fn Treadmill.run(edit self, tenths: Int) {
  for _ in 0..tenths {
    @time += 100ms
    completed = @time / (@rest + @task_time)
    is_busy = @time - (@rest + @task_time) * completed >= @rest
    running = if is_busy { 1 } else { 0 }
    set_counters("a", waiting: 0, running, arrived: running + completed, completed)
    wait(100ms)
  }
}

test "wherever the scaler is paused, steady tasks never seem more than two polls slower" (
  task_time: Tenths,
  rest: Tenths,
  pauses: [Pause; 4],
) {
  with_machine(() => {
    var queue_a = Treadmill { task_time: 100ms * task_time, rest: 100ms * rest }
    set_counters("a", waiting: 0, arrived: 0)
    scaler = start_scaler(1, [queue("a", `,"min":1`)], `,"poll_seconds":0.5`)
    for pause in pauses {
      queue_a.run(5 * pause.polls_after)
      wait(1ms * pause.and_millis)
      scaler.signal(:stop)
      queue_a.run(pause.lasts)
      scaler.signal(:cont)
    }

    queue_a.run(20)
    for time in task_times(scaler) { expect time <= queue_a.task_time + 2 * 500ms }
  })
}

test "counters that keep resetting shrink nothing" {
  with_machine(() => {
    set_counters("a", waiting: 100, running: 1)
    scaler = start_scaler(3, [queue("a")])
    wait(12s)
    for arrived in reverse 0..10 {
      set_counters("a", waiting: 0, arrived: arrived)
      wait(30s)
    }

    expect logged(scaler, "won't shrink: the counters have reset") == 10
    expect starts("work-a") == 3 and logged(scaler, "asked to leave") == 0
  })
}

test "a worker that keeps failing is started once for each poll" {
  with_machine(() => {
    set_counters("a", waiting: 0)
    scaler = start_scaler(3, [queue("a", `,"min":1`)])
    Exec.register(
      "work-a",
      each(Script { code: 3, steps: [:sleep(1s)] }, Script { code: 0, steps: [:sleep(100ms)] }),
    )
    wait(58s)
    expect starts("work-a") == 12 and logged(scaler, "ended unasked") == 12
  })
}

test "a second scaler waits until the first one's workers have gone" {
  with_machine(() => {
    Exec.register("work-a", busy_for_a_minute)
    first = start_scaler(2, [queue("a", `,"min":2`)])
    wait(1s)
    second = start_command("config.json")
    wait(1s)
    first.signal(:term)
    wait(55s)
    expect starts("work-a") == 2 and logged(second, "waiting for another scaler") == 1

    wait(5s)
    expect first.exit_code() == 0 and starts("work-a") == 4
  })
}

test "scalers with different locks run side by side" {
  with_machine(() => {
    _ = start_scaler(1, [queue("a", `,"min":1`)])
    _ = start_command("config.json --lock other.lock")
    wait(1s)
    expect starts("work-a") == 2
  })
}

test "a worker that can't be started is tried again, and holds no slot meanwhile" {
  with_machine(() => {
    set_counters("a", waiting: 0)
    scaler = start_scaler(1, [queue("a")])
    wait(1s)
    Exec.register("work-a", Script { runnable: false })
    set_counters("a", waiting: 1)
    wait(10s)
    expect logged(scaler, "ended unasked: its program can't be run") == 2

    Exec.register("work-a", busy_for_a_minute)
    wait(5s)
    expect logged(scaler, "started, pid") == 1
  })
}

test "a pool whose program can't be started tries once for each poll, and isn't said to be working" {
  with_machine(() => {
    Exec.register("work-a", Script { steps: [:sleep(2s)] })
    scaler = start_scaler(50, [queue("a", `,"min":50`)])
    wait(1s)
    Exec.register("work-a", Script { runnable: false })
    wait(10s)
    expect logged(scaler, "ended unasked: its program can't be run") == 2
    expect scaler.stdout().ends_with("0 working + 0 departing = 0 of 50 | 50 yet to start\n")
  })
}

type Fate = works | crashes | cannot_start

test "however workers fare, the slots' line counts the processes that exist" (fates: [Fate; 4]) {
  with_machine(() => {
    set_counters("a", waiting: 100, running: 1)
    scaler = start_scaler(5, [queue("a", `,"min":2`)])
    wait(1s)
    for fate in fates {
      Exec.register("work-a", match fate {
        :works => Script { steps: [:sleep(7s)] }
        :crashes => Script { code: 1 }
        :cannot_start => Script { runnable: false }
      })

      wait(5s)
    }

    expect most_processes_at_once(scaler) <= 5
  })
}

test "whatever fails while slots change hands, the limit holds and the scaler recovers" {
  with_machine(() => {
    Exec.register("work-a", Script { steps: [:sleep(8s)], ignores_signals: true })
    set_counters("a", waiting: 100, running: 1)
    set_counters("b", waiting: 0)

    // One of the faults is a worker that hangs, which would be waited for if there were no limit.
    limit = `,"kill_after_seconds":10`
    scaler = start_scaler(3, [queue("a", `,"min":1` + limit), queue("b", limit)])
    wait(6s)

    set_counters("b", waiting: 100, running: 1)

    // This follows one run to its end. test/signals.sh covers a scaler that is killed.
    simulate(except: [:crash, :power_loss], () => wait(15s))
    Exec.register("work-a", busy_for_a_minute)
    wait(30s)
    expect most_processes_at_once(scaler) == 3
    slot_counts = printed_log(scaler).filter(entry => entry.subject is :slots)
    expect slot_counts[slot_counts.size - 1].line.ends_with(
      "slots: 0 starting + 3 working + 0 departing = 3 of 3"
    )

    scaler.signal(:term)
    expect scaler.wait_for_exit(11s) == 0
  })
}

// Two swamped queues share 8 slots. At the tenth poll a's workers begin to end, and so does each
// that replaces them.
data Deploy {
  a_settings: Text = "",
  b_settings: Text = "",
  lives: Duration = 0s,  // how long each new worker lasts
  code: Int = 1,
  spared: Int = 0,  // how many of the old workers carry on
  mended_at: Int? = none,
  missing_from: Int? = none,
}

// Each case gives the queue to watch, and how many workers it has after each of two polls.
table BadDeploy | deploy: Deploy                               | watch: Str        | first: (Int, Int) | last: (Int, Int) {
  all_crash     | Deploy {}                                    | "b"               | (9, 4)            | (22, 7)
  two_spared    | Deploy { spared: 2 }                         | "b"               | (9, 4)            | (22, 5)
  has_minimum   | Deploy { a_settings: `,"min":3` }            | "b"               | (9, 2)            | (22, 5)
  warming_up    | Deploy { a_settings: `,"warm_up_seconds":15`, lives: 12s } | "b" | (9, 4)            | (29, 7)
  mended        | Deploy { mended_at: 20 }                     | "b"               | (19, 7)           | (30, 4)
  no_rival      | Deploy { b_settings: `,"max":2`, lives: 7s } | "a"               | (9, 6)            | (26, 6)
  clean_exits   | Deploy { code: 0 }                           | "b"               | (9, 4)            | (22, 4)
  held          | Deploy { missing_from: 10 }                  | "b"               | (9, 4)            | (22, 4)
}

test "a queue whose new workers keep crashing leaves its slots to one that can use them" {
  case = each(BadDeploy.all)
  Deploy { a_settings, b_settings, lives, code, spared, mended_at, missing_from } = case.deploy
  with_machine(() => {
    for name in ["a", "b"] { set_counters(name, waiting: 500, running: 8) }
    Exec.register("work-a", Script { code, steps: [:sleep(47s)] })
    for _ in 0..spared { Exec.register_once("work-a", runs_until_asked) }
    scaler = start_scaler(8, [queue("a", a_settings), queue("b", b_settings)])
    for poll in 1..=case.last.0 {
      if poll == 10 {
        Exec.register("work-a", Script { code, steps: [:sleep(lives)] })
      }

      if mended_at == poll { Exec.register("work-a", runs_until_asked) }
      if missing_from == poll { break_probe("a") }

      wait(if poll == 1 { 1s } else { 5s })
      for (at, workers) in [case.first, case.last] {
        if at == poll { expect processes_of(scaler, case.watch) == workers }
      }
    }
  })
}

test "while departing workers fill some slots, a crashing queue leaves the rest to others" {
  with_machine(() => {
    Exec.register("work-a", Script { code: 1, steps: [:sleep(22s)] })
    Exec.register("work-c", runs_until_killed)
    for name in ["a", "c"] { set_counters(name, waiting: 500, running: 8) }
    set_counters("b", waiting: 0)
    scaler = start_scaler(8, [queue("a"), queue("b", `,"max":3`), queue("c", `,"max":4`)])
    wait(21s)
    Exec.register("work-a", Script { code: 1, steps: [:sleep(4s)] })
    set_counters("c", waiting: 0)
    wait(2m)
    expect processes_of(scaler, "a") == 4 and logged(scaler, "asked to leave") == 4

    set_counters("b", waiting: 500, running: 8)
    wait(10s)
    expect processes_of(scaler, "a") == 1 and processes_of(scaler, "b") == 3
  })
}

test "a queue that's short is told how many slots all the higher priorities have" {
  with_machine(() => {
    Exec.register("work-c", runs_until_asked)
    for name in ["a", "b", "c"] { set_counters(name, waiting: 500, running: 8) }
    scaler = start_scaler(12, [
      queue("a", `,"priority":-1,"weight":2`),
      queue("b"),
      queue("c", `,"priority":1,"min":1,"max":3`),
    ])

    wait(6s)
    expect logged(
      scaler,
      "a: 1 -> 1 workers | priority -1 | weight 2 | needs 51 | SHORT by 50: all 12 slots are assigned, 11 to higher priorities |",
    ) == 1
    expect logged(
      scaler,
      "b: 1 -> 8 workers | needs 51 | SHORT by 43: all 12 slots are assigned, 3 to higher priorities |",
    ) == 1
    expect logged(
      scaler,
      "c: 1 -> 3 workers | priority 1 | needs 102 | SHORT by 99: at its maximum |",
    ) == 1
  })
}

// A queue that's swamped, except from the first to the last poll that it's idle or missing for.
data Contender {
  name: Text,
  settings: Text = "",
  idle: (Int, Int) = (0, 0),
  missing: (Int, Int) = (0, 0),
  breaks_at: Int? = none,  // the poll by which its workers begin to crash
}

fn Contender.prepare_for(self, poll: Int) {
  is_idle = @idle.0 <= poll <= @idle.1
  set_counters(@name, waiting: if is_idle { 0 } else { 500 }, running: if is_idle { 0 } else { 8 })
  if @missing.0 <= poll <= @missing.1 { break_probe(@name) }

  lives = if @breaks_at is some(at) { max(5s * (at - poll) - 1s, 0s) } else { 24h }
  Exec.register("work-{@name}", Script { code: 1, steps: [:sleep(lives)] })
}

// Returns each queue's number of processes, after each of these polls.
fn contend(slots: Int, queues: [Contender], polls: [Int], window: Int = 3) -> List<List<Int>> {
  var sizes = List<List<Int>>()
  with_machine(() => {
    for each in queues { each.prepare_for(1) }
    scaler = start_scaler(
      slots,
      queues.map(each => queue(each.name, each.settings)),
      ",\"window_polls\":{window}",
    )
    wait(1s)
    for poll in 2..=polls[polls.size - 1] {
      for each in queues { each.prepare_for(poll) }
      wait(5s)
      if polls.has(poll) {
        sizes.push(queues.map(each => processes_of(scaler, each.name)))
      }
    }
  })

  sizes
}

const bulk = Contender { name: "bulk" }
const login = Contender { name: "login", settings: `,"priority":1` }

test "a higher priority takes all but a first worker from a queue that filled the slots" {
  expect contend(8, [bulk, Contender { ..login, idle: (1, 13) }], [12, 27]) == [[8, 0], [1, 7]]
}

test "weights share out the slots above the minimums" {
  queues = [
    Contender { name: "pdf", settings: `,"min":2` },
    Contender { name: "mail", settings: `,"weight":3` },
  ]

  expect contend(12, queues, [18]) == [[5, 7]]
}

test "what the highest priority can't have goes to the next, and no weight outranks a priority" {
  queues = [
    Contender { name: "bulk", settings: `,"priority":-1,"weight":100` },
    Contender { name: "pdf" },
    Contender { name: "mail", settings: `,"weight":2` },
    Contender { name: "login", settings: `,"priority":5,"max":3` },
  ]

  expect contend(10, queues, [18]) == [[1, 2, 4, 3]]
}

test "if there are too few slots for every first worker, the last queues get none" {
  queues = [
    Contender { name: "login", settings: `,"min":1,"priority":9` },
    Contender { name: "pdf" },
    Contender { name: "bulk", settings: `,"weight":50` },
    Contender { name: "mail", settings: `,"priority":1` },
  ]

  expect contend(3, queues, [18]) == [[1, 1, 0, 1]]
}

test "the lowest priority keeps its workers from the highest until its readings return" {
  queues = [
    Contender { name: "bulk", settings: `,"priority":-100`, missing: (11, 19) },
    Contender { name: "login", settings: `,"priority":100`, idle: (1, 12) },
  ]

  expect contend(8, queues, [18, 33]) == [[8, 0], [1, 7]]
}

test "a higher priority whose new workers keep crashing leaves its slots to a lower one" {
  queues = [
    Contender { name: "pdf", settings: `,"priority":1,"weight":9`, breaks_at: 15 },
    Contender { name: "mail" },
  ]

  expect contend(8, queues, [14, 28]) == [[7, 1], [0, 7]]
}

test "a higher priority's spare workers make way for a lower one's need" {
  expect contend(8, [Contender { ..login, idle: (15, 99) }, bulk], [14, 25], window: 50)
    == [[7, 1], [0, 8]]
}
