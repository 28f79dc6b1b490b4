// Workers end unasked, or can't be started.
import exec { Script }
import server/scenarios { wait }
import ./log { logged, most_processes_at_once, processes_of }
import ./machine {
  break_probe, busy_for_a_minute, queue, runs_until_asked, runs_until_killed, set_counters,
  start_scaler, starts, with_machine,
}

with scenarios

test "a worker that keeps failing is started once for each poll" {
  with_machine(() => {
    set_counters("a", waiting: 0)
    scaler = start_scaler(3, [queue("a", `,"min":1`)])
    Exec.register(
      "work-a",
      each(Script { code: 3, steps: [:sleep(1s)] }, Script { code: 0, steps: [:sleep(100ms)] }),
    )
    wait(58s)
    expect starts("work-a") == 12 and logged(scaler, "ended unasked") == 12
  })
}

test "a worker that can't be started is tried again, and holds no slot meanwhile" {
  with_machine(() => {
    set_counters("a", waiting: 0)
    scaler = start_scaler(1, [queue("a")])
    wait(1s)
    Exec.register("work-a", Script { runnable: false })
    set_counters("a", waiting: 1)
    wait(10s)
    expect logged(scaler, "ended unasked: its program can't be run") == 2

    Exec.register("work-a", busy_for_a_minute)
    wait(5s)
    expect logged(scaler, "started, pid") == 1
  })
}

test "a pool whose program can't be started tries once for each poll, and isn't said to be working" {
  with_machine(() => {
    Exec.register("work-a", Script { steps: [:sleep(2s)] })
    scaler = start_scaler(50, [queue("a", `,"min":50`)])
    wait(1s)
    Exec.register("work-a", Script { runnable: false })
    wait(10s)
    expect logged(scaler, "ended unasked: its program can't be run") == 2
    expect scaler.stdout().ends_with("0 working + 0 departing = 0 of 50 | 50 yet to start\n")
  })
}

type Fate = works | crashes | cannot_start

test "however workers fare, the slots' line counts the processes that exist" (fates: [Fate; 4]) {
  with_machine(() => {
    set_counters("a", waiting: 100, running: 1)
    scaler = start_scaler(5, [queue("a", `,"min":2`)])
    wait(1s)
    for fate in fates {
      Exec.register("work-a", match fate {
        :works => Script { steps: [:sleep(7s)] }
        :crashes => Script { code: 1 }
        :cannot_start => Script { runnable: false }
      })

      wait(5s)
    }

    expect most_processes_at_once(scaler) <= 5
  })
}

// Two swamped queues share 8 slots. At the tenth poll a's workers begin to end, and so does each
// that replaces them.
data Deploy {
  a_settings: Text = "",
  b_settings: Text = "",
  lives: Duration = 0s,  // how long each new worker lasts
  code: Int = 1,
  spared: Int = 0,  // how many of the old workers carry on
  mended_at: Int? = none,
  missing_from: Int? = none,
}

// Each case gives the queue to watch, and how many workers it has after each of two polls.
table BadDeploy | deploy: Deploy                               | watch: Str        | first: (Int, Int) | last: (Int, Int) {
  all_crash     | Deploy {}                                    | "b"               | (9, 4)            | (22, 7)
  two_spared    | Deploy { spared: 2 }                         | "b"               | (9, 4)            | (22, 5)
  has_minimum   | Deploy { a_settings: `,"min":3` }            | "b"               | (9, 2)            | (22, 5)
  warming_up    | Deploy { a_settings: `,"warm_up_seconds":15`, lives: 12s } | "b" | (9, 4)            | (29, 7)
  mended        | Deploy { mended_at: 20 }                     | "b"               | (19, 7)           | (30, 4)
  no_rival      | Deploy { b_settings: `,"max":2`, lives: 7s } | "a"               | (9, 6)            | (26, 6)
  clean_exits   | Deploy { code: 0 }                           | "b"               | (9, 4)            | (22, 4)
  held          | Deploy { missing_from: 10 }                  | "b"               | (9, 4)            | (22, 4)
}

test "a queue whose new workers keep crashing leaves its slots to one that can use them" {
  case = each(BadDeploy.all)
  Deploy { a_settings, b_settings, lives, code, spared, mended_at, missing_from } = case.deploy
  with_machine(() => {
    for name in ["a", "b"] { set_counters(name, waiting: 500, running: 8) }
    Exec.register("work-a", Script { code, steps: [:sleep(47s)] })
    for _ in 0..spared { Exec.register_once("work-a", runs_until_asked) }
    scaler = start_scaler(8, [queue("a", a_settings), queue("b", b_settings)])
    for poll in 1..=case.last.0 {
      if poll == 10 {
        Exec.register("work-a", Script { code, steps: [:sleep(lives)] })
      }

      if mended_at == poll { Exec.register("work-a", runs_until_asked) }
      if missing_from == poll { break_probe("a") }

      wait(if poll == 1 { 1s } else { 5s })
      for (at, workers) in [case.first, case.last] {
        if at == poll { expect processes_of(scaler, case.watch) == workers }
      }
    }
  })
}

test "while departing workers fill some slots, a crashing queue leaves the rest to others" {
  with_machine(() => {
    Exec.register("work-a", Script { code: 1, steps: [:sleep(22s)] })
    Exec.register("work-c", runs_until_killed)
    for name in ["a", "c"] { set_counters(name, waiting: 500, running: 8) }
    set_counters("b", waiting: 0)
    scaler = start_scaler(8, [queue("a"), queue("b", `,"max":3`), queue("c", `,"max":4`)])
    wait(21s)
    Exec.register("work-a", Script { code: 1, steps: [:sleep(4s)] })
    set_counters("c", waiting: 0)
    wait(2m)
    expect processes_of(scaler, "a") == 4 and logged(scaler, "asked to leave") == 4

    set_counters("b", waiting: 500, running: 8)
    wait(10s)
    expect processes_of(scaler, "a") == 1 and processes_of(scaler, "b") == 3
  })
}
