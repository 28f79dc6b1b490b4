// These tests run the real main with fake programs and simulated time. The scripts in test/ use
// real processes.
import exec { Script }
import server/scenarios { CommandResult, HostProcess, run_command, start_command, wait }
import ./scenes/log { logged, most_processes_at_once, printed_log, processes_of, story, task_times }
import ./scenes/machine {
  busy_for_a_minute, queue, runs_until_asked, runs_until_killed, set_counters, start_scaler, starts,
  with_machine, write_config,
}

with scenarios

test "the minimums start at once, and leave when the scaler is stopped" {
  with_machine(() => {
    scaler = start_scaler(5, [queue("a", `,"min":2`), queue("b", `,"min":1`)])
    wait(1s)
    expect starts("work-a") == 2 and starts("work-b") == 1

    scaler.signal(each(:term, :int, :hup))
    expect scaler.wait_for_exit(1s) == 0
    expect logged(scaler, "asked to leave") == 3 and logged(scaler, " left: ") == 3
  })
}

test "whenever a stop comes among the starts, none is logged as a failure, and all are asked to leave" {
  with_machine(() => {
    scaler = start_scaler(300, [queue("a", `,"min":300`)])
    wait(200ms + 500us * each(0..10))
    scaler.signal(each(:term, :int, :hup))
    expect scaler.wait_for_exit(5s) == 0
    expect logged(scaler, "unasked") == 0 and logged(scaler, "couldn't") == 0

    started = starts("work-a")
    expect 0 < started < 300 and logged(scaler, " started, ") == started
    expect logged(scaler, "asked to leave") == started and logged(scaler, " left: ") == started
  })
}

test "a worker gets to finish its task" {
  with_machine(() => {
    Exec.register("work-a", busy_for_a_minute)
    scaler = start_scaler(1, [queue("a", `,"min":1`)])
    wait(1s)
    scaler.signal(:term)
    expect scaler.wait_for_exit(58s) is none
    expect scaler.wait_for_exit(2s) == 0
    expect logged(scaler, "a: worker 1 left: exit code 0") == 1
  })
}

test "a worker is only killed if its queue sets a limit, which counts from when it's asked" {
  with_machine(() => {
    Exec.register("work-a", busy_for_a_minute)
    scaler = start_scaler(1, [queue("a", `,"min":1,"kill_after_seconds":10`)])
    wait(20s)
    scaler.signal(:term)
    expect scaler.wait_for_exit(9s) is none
    expect scaler.wait_for_exit(2s) == 0
    expect logged(scaler, "a: worker 1 left: killed for taking too long") == 1
  })
}

test "a bad config starts nothing" {
  with_machine(() => {
    expect run_command("config.json").exit_code == 2

    write_config(1, [queue("a", `,"min":1,"warmup":3`)])
    expect run_command("config.json").exit_code == 2

    write_config(8, [queue("a", `,"weight":0`)])
    expect run_command("config.json") == CommandResult {
      exit_code: 2,
      stderr: "scaler: \"config.json\":1: weight must be 1 to 100\n",
    }

    write_config(4, [queue("a", `,"max_age_seconds":0`)])
    refusal = run_command("config.json")
    expect refusal.exit_code == 2 and refusal.stderr.contains("max_age_seconds")

    write_config(1, [queue("a", `,"min":1`), queue("c")])
    expect run_command("config.json") == CommandResult {
      exit_code: 2,
      stderr: "scaler: queue c can't run count-c: no such file or folder\n",
    }

    expect Exec.calls.is_empty()
  })
}

test "a pool grows with its backlog, logs its shortfall, and shrinks once it's idle" {
  with_machine(() => {
    set_counters("a", waiting: 100, running: 1)
    scaler = start_scaler(4, [queue("a", `,"warm_up_seconds":10`)])
    wait(1s)
    expect logged(scaler, "a: 0 -> 1 workers | won't shrink: no earlier reading") == 1
    expect logged(scaler, "slots: 1 starting + 0 working + 0 departing = 1 of 4") == 1

    wait(5s)
    expect logged(scaler, "a: 1 -> 4 workers | needs 17 | SHORT by 13: all 4 slots are assigned")
      == 1
    expect logged(scaler, "= 101 tasks | 101 x 2.5s = 252.5s of work") == 1

    set_counters("a", waiting: 0)
    wait(55s)
    expect starts("work-a") == 4 and logged(scaler, "asked to leave") == 0
    wait(10s)
    expect logged(scaler, "a: 4 -> 0 workers") == 1 and logged(scaler, " left: ") == 4
  })
}

test "a task that's overdue is logged, and keeps the pool until it's taken" {
  with_machine(() => {
    set_counters("a", waiting: 100, running: 1)
    scaler = start_scaler(4, [queue("a")])
    wait(28s)
    expect logged(scaler, "overdue") == 0
    wait(10s)
    expect logged(scaler, "all 4 slots are assigned | 100 overdue |") > 0

    set_counters("a", waiting: 1)
    wait(3m)
    expect logged(scaler, "a: 4 -> 4 workers | needs 1 | 1 overdue |") == 36

    set_counters("a", waiting: 0)
    wait(1m)
    expect logged(scaler, " left: ") == 4
  })
}

test "a slot passes to another queue only when its departing worker has ended" {
  with_machine(() => {
    Exec.register("work-a", busy_for_a_minute)
    set_counters("a", waiting: 100, running: 1)
    set_counters("b", waiting: 0)
    scaler = start_scaler(2, [queue("a"), queue("b")])
    wait(12s)
    expect starts("work-a") == 2

    set_counters("b", waiting: 100)
    wait(45s)
    expect logged(scaler, "a: worker 2 asked to leave") == 1 and starts("work-b") == 0
    expect logged(scaler, "1 working + 1 departing = 2 of 2 | 1 yet to start") > 0
    expect logged(scaler, "b: 1 -> 1 workers | needs 1 | SHORT by 1: waiting for departing") == 8
    wait(9s)
    expect starts("work-b") == 1
  })
}

// Four workers have long tasks, and the newest `busy` of them never finish theirs.
fn start_long_tasks(slots: Int, busy: Int, window: Int) -> HostProcess {
  for _ in busy..4 { Exec.register_once("work-a", runs_until_asked) }

  Exec.register("work-a", runs_until_killed)
  set_counters("a", waiting: 0, running: 4)
  set_counters("b", waiting: 0)
  queues = [queue("a"), queue("b", `,"priority":100`)]
  scaler = start_scaler(slots, queues, ",\"window_polls\":{window}")
  wait(41s)
  expect processes_of(scaler, "a") == 4
  scaler
}

test "idle workers aren't kept from another queue for the tasks that departing ones are running" {
  with_machine(() => {
    scaler = start_long_tasks(slots: 4, busy: 2, window: 4)
    set_counters("a", waiting: 0, running: 2)
    wait(25s)
    expect story(scaler).ends_with("60s 3 asked, 60s 4 asked")
    sum = "0 waiting + 2 running - 2 with departing workers + 0 due in 30s = 0 tasks"
    expect logged(scaler, "| needs 0 | needed 2 within the window | in 0/s, out 0/s | {sum}\n") == 1

    wait(15s)
    set_counters("b", waiting: 10)
    wait(5s)
    expect story(scaler, "a").ends_with("60s 4 asked, 80s 1 asked, 80s 2 asked")
    expect story(scaler, "b") == "85s 5 started"
  })
}

test "each departing worker is taken to have one running task, but only if none is waiting" {
  (waiting, running, left) = each((0, 3, 2), (0, 1, 0), (0, 0, 0), (1, 2, 3))
  with_machine(() => {
    scaler = start_long_tasks(slots: 10, busy: 1, window: 2)
    set_counters("a", waiting: 0, running: 3)
    wait(10s)
    expect story(scaler).ends_with("50s 4 asked")

    set_counters("a", waiting: waiting, running: running)
    wait(1m)
    expect processes_of(scaler, "a") == left + 1
    expect (logged(scaler, "with departing workers") > 0) == (waiting == 0 and running > 0)
  })
}

table Breakage | probe: Script {
  exits        | Script { code: 1, steps: [:stdout(`{"waiting":0,"running":0,"arrived":1000,"completed":0}`)] }
  hangs        | runs_until_killed
  silent       | Script {}
  garbled      | Script { steps: [:stdout("0 0 0 0")] }
  partial      | Script { steps: [:stdout(`{"running":0,"arrived":1000,"completed":0}`)] }
  negative     | Script { steps: [:stdout(`{"waiting":-1,"running":0,"arrived":1000,"completed":0}`)] }
  removed      | Script { runnable: false }
}

test "a broken probe shrinks nothing, and the other queues carry on" {
  with_machine(() => {
    set_counters("a", waiting: 100, running: 1)
    set_counters("b", waiting: 0)
    scaler = start_scaler(5, [queue("a", `,"max":3`), queue("b")])
    wait(12s)

    Exec.register("count-a", each(Breakage.all).probe)
    set_counters("b", waiting: 100, running: 1)
    wait(3m)
    expect starts("work-a") == 3 and starts("work-b") == 2 and logged(scaler, "asked to leave") == 0
    expect logged(scaler, "a: the probe failed: ") >= 34
    expect logged(scaler, "a: 3 -> 3 workers | won't shrink: the reading is missing") >= 34

    scaler.signal(:term)
    expect scaler.wait_for_exit(1s) == 0
  })
}

test "a pause in the scaler isn't counted as task time" {
  with_machine(() => {
    set_counters("a", waiting: 0, arrived: 0)
    scaler = start_scaler(10, [queue("a", `,"min":1`)], `,"poll_seconds":0.5`)
    wait(250ms)
    for (running, completed) in [(1, 0), (0, 1), (1, 1)] {
      set_counters("a", waiting: 0, running, arrived: running + completed, completed)
      wait(500ms)
    }

    scaler.signal(:stop)
    set_counters("a", waiting: 0, arrived: 2, completed: 2)
    wait(30s)
    scaler.signal(:cont)
    wait(2s)
    set_counters("a", waiting: 50, arrived: 52, completed: 2)
    wait(500ms)
    expect logged(scaler, "| 50 waiting + ") == 1 and starts("work-a") == 1
    expect task_times(scaler).last() == 500ms
  })
}

type Tenths = Int where 1 <= it <= 40
type Millis = Int where 0 <= it <= 9
type Few = Int where 0 <= it <= 2

// It begins some whole polls after the last one ended, and a little more, so it may be mid-probe.
data Pause { polls_after: Few, and_millis: Millis, lasts: Tenths }

// One worker takes a task, rests, and takes the next, whatever the scaler is doing.
data Treadmill { task_time: Duration, rest: Duration, time: Duration = 0s }

fn Treadmill.run(edit self, tenths: Int) {
  for _ in 0..tenths {
    @time += 100ms
    completed = @time / (@rest + @task_time)
    is_busy = @time - (@rest + @task_time) * completed >= @rest
    running = if is_busy { 1 } else { 0 }
    set_counters("a", waiting: 0, running, arrived: running + completed, completed)
    wait(100ms)
  }
}

test "wherever the scaler is paused, steady tasks never seem more than two polls slower" (
  task_time: Tenths,
  rest: Tenths,
  pauses: [Pause; 4],
) {
  with_machine(() => {
    var queue_a = Treadmill { task_time: 100ms * task_time, rest: 100ms * rest }
    set_counters("a", waiting: 0, arrived: 0)
    scaler = start_scaler(1, [queue("a", `,"min":1`)], `,"poll_seconds":0.5`)
    for pause in pauses {
      queue_a.run(5 * pause.polls_after)
      wait(1ms * pause.and_millis)
      scaler.signal(:stop)
      queue_a.run(pause.lasts)
      scaler.signal(:cont)
    }

    queue_a.run(20)
    for time in task_times(scaler) { expect time <= queue_a.task_time + 2 * 500ms }
  })
}

test "counters that keep resetting shrink nothing" {
  with_machine(() => {
    set_counters("a", waiting: 100, running: 1)
    scaler = start_scaler(3, [queue("a")])
    wait(12s)
    for arrived in reverse 0..10 {
      set_counters("a", waiting: 0, arrived: arrived)
      wait(30s)
    }

    expect logged(scaler, "won't shrink: the counters have reset") == 10
    expect starts("work-a") == 3 and logged(scaler, "asked to leave") == 0
  })
}

test "a second scaler waits until the first one's workers have gone" {
  with_machine(() => {
    Exec.register("work-a", busy_for_a_minute)
    first = start_scaler(2, [queue("a", `,"min":2`)])
    wait(1s)
    second = start_command("config.json")
    wait(1s)
    first.signal(:term)
    wait(55s)
    expect starts("work-a") == 2 and logged(second, "waiting for another scaler") == 1

    wait(5s)
    expect first.exit_code() == 0 and starts("work-a") == 4
  })
}

test "scalers with different locks run side by side" {
  with_machine(() => {
    _ = start_scaler(1, [queue("a", `,"min":1`)])
    _ = start_command("config.json --lock other.lock")
    wait(1s)
    expect starts("work-a") == 2
  })
}

test "whatever fails while slots change hands, the limit holds and the scaler recovers" {
  with_machine(() => {
    Exec.register("work-a", Script { steps: [:sleep(8s)], ignores_signals: true })
    set_counters("a", waiting: 100, running: 1)
    set_counters("b", waiting: 0)

    // One of the faults is a worker that hangs, which would be waited for if there were no limit.
    limit = `,"kill_after_seconds":10`
    scaler = start_scaler(3, [queue("a", `,"min":1` + limit), queue("b", limit)])
    wait(6s)

    set_counters("b", waiting: 100, running: 1)

    // This follows one run to its end. test/signals.sh covers a scaler that is killed.
    simulate(except: [:crash, :power_loss], () => wait(15s))
    Exec.register("work-a", busy_for_a_minute)
    wait(30s)
    expect most_processes_at_once(scaler) == 3
    slot_counts = printed_log(scaler).filter(entry => entry.subject is :slots)
    expect slot_counts[slot_counts.size - 1].line.ends_with(
      "slots: 0 starting + 3 working + 0 departing = 3 of 3"
    )

    scaler.signal(:term)
    expect scaler.wait_for_exit(11s) == 0
  })
}
