// Workers are replaced for their age. rivals.tests checks the same rules against a model.
import exec { Script }
import server/scenarios { wait }
import ./log { logged, most_processes_at_once, processes_of, story, task_times, whole_log }
import ./machine {
  aging, busy_for_a_minute, queue, runs_until_asked, set_counters, start_scaler, with_machine,
}

with scenarios

test "an old worker is asked to leave once its successor is established, busy or idle" {
  with_machine(() => {
    set_counters("a", waiting: 0, running: each(0, 1))
    scaler = start_scaler(10, [queue("a", aging())])
    wait(31s)
    expect scaler.stdout().ends_with("slots: 1 starting + 1 working + 0 departing = 2 of 10\n")
    wait(50s)
    expect story(scaler) == "0s 1 started, 30s 2 for 1, 45s 1 asked, 60s 3 for 2, 75s 2 asked"
    expect logged(scaler, "a: 1 -> 1 workers") == 17
  })
}

test "each queue has its own maximum age, or none" {
  with_machine(() => {
    Exec.register("work-c", runs_until_asked)
    for name in ["a", "b", "c"] { set_counters(name, waiting: 0) }
    scaler = start_scaler(10, [
      queue("a", aging()),
      queue("b", `,"min":1`),
      queue("c", `,"min":1,"max_age_seconds":61`),
    ])
    wait(66s)
    expect story(scaler, "a") == "0s 1 started, 30s 4 for 1, 45s 1 asked, 60s 5 for 4"
    expect story(scaler, "b") == "0s 2 started"
    expect story(scaler, "c") == "0s 3 started, 65s 6 for 3"
  })
}

test "a pool replaces one worker at a time, oldest first, with a poll between them" {
  with_machine(() => {
    set_counters("a", waiting: 0)
    scaler = start_scaler(10, [queue("a", aging(minimum: 3))])
    wait(86s)
    expect story(scaler)
      == "0s 1 started, 0s 2 started, 0s 3 started, "
        + "30s 4 for 1, 45s 1 asked, 50s 5 for 2, 65s 2 asked, 70s 6 for 3, 85s 3 asked"
  })
}

test "a worker that's replaced finishes its task, within any limit from when it's asked" {
  (limit, lasts, ending) = each(
    ("", 60s, "exit code 0"),
    (`,"kill_after_seconds":16`, 60s, "exit code 0"),
    (`,"kill_after_seconds":3`, 48s, "killed for taking too long"),
  )

  with_machine(() => {
    Exec.register("work-a", busy_for_a_minute)
    scaler = start_scaler(10, [queue("a", aging() + limit)])
    wait(lasts - 1s)
    expect logged(scaler, "a: worker 1 asked") == 1 and logged(scaler, " left: ") == 0
    wait(2s)
    expect logged(scaler, "a: worker 1 left: {ending}") == 1
  })
}

test "no successor starts, or is said to wait for a slot, until the last old worker has ended" {
  (limit, next) = each(("", "82s 3 for 2"), (`,"kill_after_seconds":22`, "67s 3 for 2"))
  with_machine(() => {
    Exec.register_once("work-a", Script { steps: [:sleep(82s)], ignores_signals: true })
    scaler = start_scaler(each(2, 10), [queue("a", aging() + limit)])
    wait(83s)
    expect story(scaler).starts_with("0s 1 started, 30s 2 for 1, 45s 1 asked, {next}")
    expect logged(scaler, "waiting for a slot") == 0
  })
}

test "workers that are slow to leave for their age don't keep another queue from a slot" {
  with_machine(() => {
    Exec.register("work-a", Script { steps: [:sleep(10m)], ignores_signals: true })
    set_counters("a", waiting: 100, running: 1)
    set_counters("b", waiting: 0)
    scaler = start_scaler(6, [queue("a", aging() + `,"max":1`), queue("b", `,"priority":100`)])
    wait(201s)
    set_counters("b", waiting: 1)
    wait(5s)
    expect story(scaler, "a") == "0s 1 started, 30s 2 for 1, 45s 1 asked"
    expect story(scaler, "b") == "205s 3 started"
  })
}

test "the old worker stays while its successors fail, and those count as failed starts" {
  with_machine(() => {
    scaler = start_scaler(10, [queue("a", aging())])
    wait(1s)
    Exec.register("work-a", Script { code: 1, steps: [:sleep(1s)] })
    wait(41s)
    expect logged(scaler, "keep crashing") == 0

    Exec.register("work-a", runs_until_asked)
    wait(20s)
    expect story(scaler)
      == "0s 1 started, 30s 2 for 1, 31s 2 ended, 35s 3 for 1, 36s 3 ended, "
        + "40s 4 for 1, 41s 4 ended, 45s 5 for 1, 60s 1 asked"
    expect logged(scaler, "keep crashing") == 3
  })
}

test "a successor that can't be started is tried once for each poll" {
  with_machine(() => {
    scaler = start_scaler(10, [queue("a", aging())])
    wait(1s)
    Exec.register("work-a", Script { runnable: false })
    wait(45s)
    expect story(scaler) == "0s 1 started, 30s 2 ended, 35s 3 ended, 40s 4 ended, 45s 5 ended"
    expect logged(scaler, "keep crashing") == 1 and logged(scaler, "waiting for a slot") == 0
  })
}

test "if the old worker ends by itself, its successor just takes its place" {
  with_machine(() => {
    Exec.register_once("work-a", Script { code: each(0, 1), steps: [:sleep(32s)] })
    scaler = start_scaler(10, [queue("a", aging())])
    wait(76s)
    expect story(scaler) == "0s 1 started, 30s 2 for 1, 32s 1 ended, 60s 3 for 2, 75s 2 asked"
  })
}

test "if the target falls during a replacement, the newest other worker leaves, and it carries on" {
  (lasts, rest) = each((24h, "45s 1 asked"), (7s, "37s 3 ended, 40s 4 for 1, 55s 1 asked"))
  with_machine(() => {
    set_counters("a", waiting: 100, running: 1)
    scaler = start_scaler(10, [queue("a", aging() + `,"max":2`)], `,"window_polls":1`)
    wait(29s)
    Exec.register_once("work-a", Script { code: 1, steps: [:sleep(lasts)] })
    wait(2s)
    set_counters("a", waiting: 0)
    wait(25s)
    expect story(scaler) == "0s 1 started, 5s 2 started, 30s 3 for 1, 35s 2 asked, {rest}"
  })
}

test "if the target falls to 0 during a replacement, both workers leave at once" {
  with_machine(() => {
    set_counters("a", waiting: 0, running: 1)
    scaler = start_scaler(10, [queue("a", aging(minimum: 0))], `,"window_polls":1`)
    wait(31s)
    set_counters("a", waiting: 0)
    wait(25s)
    expect story(scaler) == "0s 1 started, 30s 2 for 1, 35s 1 asked, 35s 2 asked"
  })
}

test "a pool that's held, or at its maximum, still replaces its workers" {
  with_machine(() => {
    scaler = start_scaler(2, [queue("a", aging() + `,"max":1`)])
    wait(46s)
    expect logged(scaler, "a: 1 -> 1 workers | won't shrink: the reading is missing") == 10
    expect story(scaler) == "0s 1 started, 30s 2 for 1, 45s 1 asked"
  })
}

test "a successor that's warming up isn't taken to share the tasks that were fetched ahead" {
  with_machine(() => {
    // The one worker has four tasks in hand, and finishes one each second.
    set_counters("a", waiting: 0, running: 4, arrived: 4)
    scaler =
      start_scaler(2, [queue("a", `,"min":1,"max":1,"max_age_seconds":28,"warm_up_seconds":32`)])
    wait(1s)
    for poll in 1..=12 {
      set_counters("a", waiting: 0, running: 4, arrived: 4 + 5 * poll, completed: 5 * poll)
      wait(5s)
    }

    expect story(scaler) == "0s 1 started, 30s 2 for 1"
    times = task_times(scaler)
    expect times.size == 12 and times.all(time => (time - 1s).abs() < 10ms)
  })
}

test "stopping during a replacement asks both workers to leave" {
  with_machine(() => {
    scaler = start_scaler(2, [queue("a", aging())])
    wait(31s)
    scaler.signal(:term)
    expect scaler.wait_for_exit(1s) == 0
    expect story(scaler) == "0s 1 started, 30s 2 for 1, 31s 1 asked, 31s 2 asked"
  })
}

test "with no free slot, an old worker stays until there is one" {
  with_machine(() => {
    set_counters("b", waiting: 100, running: 1)
    scaler =
      start_scaler(3, [queue("a", aging() + `,"priority":1`), queue("b")], `,"window_polls":1`)
    wait(61s)
    expect story(scaler) == "0s 1 started" and processes_of(scaler, "b") == 2
    expect logged(scaler, " = 3 of 3 | 1 replacement waiting for a slot\n") == 7

    set_counters("b", waiting: 0)
    wait(20s)
    expect story(scaler) == "0s 1 started, 65s 4 for 1, 80s 1 asked"

    // At the eighth, the other queue's workers were departing.
    expect logged(scaler, "waiting for a slot") == 8
  })
}

test "if the minimums fill the slots, nobody is replaced" {
  with_machine(() => {
    set_counters("a", waiting: 0)
    scaler = start_scaler(1, [queue("a", aging(max_age: 10))], `,"window_polls":2`)
    wait(71s)
    expect story(scaler) == "0s 1 started"
  })
}

test "a successor that's far from warm gives its slot to another queue's first worker" {
  with_machine(() => {
    for name in ["a", "b"] { set_counters(name, waiting: 0) }
    slow_to_warm = queue("a", `,"min":1,"max_age_seconds":17.5,"warm_up_seconds":225`)
    scaler = start_scaler(2, [slow_to_warm, queue("b")], `,"window_polls":2`)
    wait(46s)
    set_counters("b", waiting: 1, arrived: 1001)
    wait(50s)
    expect story(scaler, "a") == "0s 1 started, 20s 2 for 1, 50s 2 asked"
    expect story(scaler, "b") == "50s 3 started"
  })
}

test "a replacement is called off when another queue needs its slot, and the old worker stays" {
  with_machine(() => {
    if each(true, false) { set_counters("a", waiting: 0) }
    set_counters("b", waiting: 0)
    scaler =
      start_scaler(2, [queue("a", aging() + `,"priority":1`), queue("b")], `,"window_polls":1`)
    wait(31s)
    set_counters("b", waiting: 1)
    wait(20s)
    expect story(scaler, "a") == "0s 1 started, 30s 2 for 1, 35s 2 asked"
    expect story(scaler, "b") == "35s 3 started"

    set_counters("b", waiting: 0)
    wait(20s)
    expect story(scaler, "a").ends_with("35s 2 asked, 55s 4 for 1, 70s 1 asked")
  })
}

test "only as many replacements are called off as there are slots missing, newest first" {
  with_machine(() => {
    Exec.register("work-c", runs_until_asked)
    set_counters("c", waiting: 0)
    queues = [queue("a", aging(max_age: 33)), queue("b", aging()), queue("c")]
    scaler = start_scaler(4, queues)
    wait(36s)
    set_counters("c", waiting: 1)
    wait(10s)
    expect story(scaler, "a") == "0s 1 started, 35s 4 for 1, 40s 4 asked, 45s 6 for 1"
    expect story(scaler, "b") == "0s 2 started, 30s 3 for 2, 45s 2 asked"
    expect story(scaler, "c") == "40s 5 started"
  })
}

test "pools that are always due take turns with the one free slot, oldest worker first" {
  with_machine(() => {
    Exec.register("work-c", runs_until_asked)
    set_counters("c", waiting: 0)
    scaler = start_scaler(4, ["a", "b", "c"].map(name => queue(name, aging(max_age: 3))))
    wait(66s)
    expect story(scaler, "a") == "0s 1 started, 5s 4 for 1, 20s 1 asked, 50s 7 for 4, 65s 4 asked"
    expect story(scaler, "b") == "0s 2 started, 20s 5 for 2, 35s 2 asked, 65s 8 for 5"
    expect story(scaler, "c") == "0s 3 started, 35s 6 for 3, 50s 3 asked"
  })
}

test "a pool whose successors keep crashing doesn't keep the one free slot from another" {
  with_machine(() => {
    scaler = start_scaler(3, [queue("a", aging() + `,"priority":1`), queue("b", aging())])
    wait(1s)
    Exec.register("work-a", Script { code: 1, steps: [:sleep(1s)] })
    wait(45s)
    expect story(scaler, "b") == "0s 2 started, 31s 4 for 2, 45s 2 asked"
  })
}

test "a pool that needs its own successor's slot keeps both workers" {
  with_machine(() => {
    set_counters("a", waiting: 0)
    scaler = start_scaler(2, [queue("a", aging())])
    wait(31s)
    set_counters("a", waiting: 100, running: 1)
    wait(1m)
    expect story(scaler) == "0s 1 started, 30s 2 for 1" and logged(scaler, "a: 1 -> 2 workers") == 1
  })
}

test "a crashing queue's last slots don't hold up a replacement" {
  with_machine(() => {
    // They last past a poll, or no task would be timed and the queue would need only one.
    Exec.register("work-b", Script { code: 1, steps: [:sleep(7s)] })
    set_counters("b", waiting: 100, running: 1)
    scaler = start_scaler(4, [queue("a", aging()), queue("b")])
    wait(46s)
    expect logged(scaler, "b: 3 -> 3 workers | its new workers keep crashing") == 6
    expect story(scaler) == "0s 1 started, 30s 11 for 1, 45s 1 asked"
  })
}

test "whatever fails during a replacement, the limit holds and the old worker is replaced" {
  with_machine(() => {
    set_counters("a", waiting: 0)
    scaler = start_scaler(2, [queue("a", aging() + `,"kill_after_seconds":10`)])
    wait(29s)
    simulate(except: [:crash, :power_loss], () => wait(20s))
    wait(40s)
    expect most_processes_at_once(scaler) == 2
    expect whole_log(scaler).any(entry => entry.subject is :worker("a", 1, :left))

    scaler.signal(:term)
    expect scaler.wait_for_exit(11s) == 0
  })
}
