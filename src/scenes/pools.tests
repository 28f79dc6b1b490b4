// Pools grow and shrink with their queues, and slots pass from one to another.
import exec { Script }
import server/scenarios { HostProcess, wait }
import ./log { logged, most_processes_at_once, printed_log, processes_of, story }
import ./machine {
  busy_for_a_minute, queue, runs_until_asked, runs_until_killed, set_counters, start_scaler, starts,
  with_machine,
}

with scenarios

test "a pool grows with its backlog, logs its shortfall, and shrinks once it's idle" {
  with_machine(() => {
    set_counters("a", waiting: 100, running: 1)
    scaler = start_scaler(4, [queue("a", `,"warm_up_seconds":10`)])
    wait(1s)
    expect logged(scaler, "a: 0 -> 1 workers | won't shrink: no earlier reading") == 1
    expect logged(scaler, "slots: 1 starting + 0 working + 0 departing = 1 of 4") == 1

    wait(5s)
    expect logged(scaler, "a: 1 -> 4 workers | needs 17 | SHORT by 13: all 4 slots are assigned")
      == 1
    expect logged(scaler, "= 101 tasks | 101 x 2.5s = 252.5s of work") == 1

    set_counters("a", waiting: 0)
    wait(55s)
    expect starts("work-a") == 4 and logged(scaler, "asked to leave") == 0
    wait(10s)
    expect logged(scaler, "a: 4 -> 0 workers") == 1 and logged(scaler, " left: ") == 4
  })
}

test "a spare worker is kept for a window, and then the newest leaves" {
  with_machine(() => {
    set_counters("a", waiting: 0, arrived: 0)
    scaler = start_scaler(10, [queue("a", `,"min":1,"max":2`)], `,"window_polls":10`)
    wait(11s)
    set_counters("a", waiting: 500, running: 1, arrived: 501)
    wait(20s)
    set_counters("a", waiting: 0, arrived: 501, completed: 501)
    wait(2m)
    expect story(scaler) == "0s 1 started, 15s 2 started, 80s 2 asked"
  })
}

test "a task that's overdue is logged, and keeps the pool until it's taken" {
  with_machine(() => {
    set_counters("a", waiting: 100, running: 1)
    scaler = start_scaler(4, [queue("a")])
    wait(28s)
    expect logged(scaler, "overdue") == 0
    wait(10s)
    expect logged(scaler, "all 4 slots are assigned | 100 overdue |") > 0

    set_counters("a", waiting: 1)
    wait(3m)
    expect logged(scaler, "a: 4 -> 4 workers | needs 1 | 1 overdue |") == 36

    set_counters("a", waiting: 0)
    wait(1m)
    expect logged(scaler, " left: ") == 4
  })
}

test "a slot passes to another queue only when its departing worker has ended" {
  with_machine(() => {
    Exec.register("work-a", busy_for_a_minute)
    set_counters("a", waiting: 100, running: 1)
    set_counters("b", waiting: 0)
    scaler = start_scaler(2, [queue("a"), queue("b")])
    wait(12s)
    expect starts("work-a") == 2

    set_counters("b", waiting: 100)
    wait(45s)
    expect logged(scaler, "a: worker 2 asked to leave") == 1 and starts("work-b") == 0
    expect logged(scaler, "1 working + 1 departing = 2 of 2 | 1 yet to start") > 0
    expect logged(scaler, "b: 1 -> 1 workers | needs 1 | SHORT by 1: waiting for departing") == 8
    wait(9s)
    expect starts("work-b") == 1
  })
}

// Four workers have long tasks, and the newest `busy` of them never finish theirs.
fn start_long_tasks(slots: Int, busy: Int, window: Int) -> HostProcess {
  for _ in busy..4 { Exec.register_once("work-a", runs_until_asked) }

  Exec.register("work-a", runs_until_killed)
  set_counters("a", waiting: 0, running: 4)
  set_counters("b", waiting: 0)
  queues = [queue("a"), queue("b", `,"priority":100`)]
  scaler = start_scaler(slots, queues, ",\"window_polls\":{window}")
  wait(41s)
  expect processes_of(scaler, "a") == 4
  scaler
}

test "idle workers aren't kept from another queue for the tasks that departing ones are running" {
  with_machine(() => {
    scaler = start_long_tasks(slots: 4, busy: 2, window: 4)
    set_counters("a", waiting: 0, running: 2)
    wait(25s)
    expect story(scaler).ends_with("60s 3 asked, 60s 4 asked")
    sum = "0 waiting + 2 running - 2 with departing workers + 0 due in 30s = 0 tasks"
    expect logged(scaler, "| needs 0 | needed 2 within the window | in 0/s, out 0/s | {sum}\n") == 1

    wait(15s)
    set_counters("b", waiting: 10)
    wait(5s)
    expect story(scaler, "a").ends_with("60s 4 asked, 80s 1 asked, 80s 2 asked")
    expect story(scaler, "b") == "85s 5 started"
  })
}

test "each departing worker is taken to have one running task, but only if none is waiting" {
  (waiting, running, left) = each((0, 3, 2), (0, 1, 0), (0, 0, 0), (1, 2, 3))
  with_machine(() => {
    scaler = start_long_tasks(slots: 10, busy: 1, window: 2)
    set_counters("a", waiting: 0, running: 3)
    wait(10s)
    expect story(scaler).ends_with("50s 4 asked")

    set_counters("a", waiting: waiting, running: running)
    wait(1m)
    expect processes_of(scaler, "a") == left + 1
    expect (logged(scaler, "with departing workers") > 0) == (waiting == 0 and running > 0)
  })
}

test "whatever fails while slots change hands, the limit holds and the scaler recovers" {
  with_machine(() => {
    Exec.register("work-a", Script { steps: [:sleep(8s)], ignores_signals: true })
    set_counters("a", waiting: 100, running: 1)
    set_counters("b", waiting: 0)

    // One of the faults is a worker that hangs, which would be waited for if there were no limit.
    limit = `,"kill_after_seconds":10`
    scaler = start_scaler(3, [queue("a", `,"min":1` + limit), queue("b", limit)])
    wait(6s)

    set_counters("b", waiting: 100, running: 1)

    // This follows one run to its end. test/signals.sh covers a scaler that is killed.
    simulate(except: [:crash, :power_loss], () => wait(15s))
    Exec.register("work-a", busy_for_a_minute)
    wait(30s)
    expect most_processes_at_once(scaler) == 3
    slot_counts = printed_log(scaler).filter(entry => entry.subject is :slots)
    expect slot_counts[slot_counts.size - 1].line.ends_with(
      "slots: 0 starting + 3 working + 0 departing = 3 of 3"
    )

    scaler.signal(:term)
    expect scaler.wait_for_exit(11s) == 0
  })
}
