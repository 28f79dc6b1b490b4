// Priorities and weights divide the slots when they run out.
import exec { Script }
import server/scenarios { wait }
import ./log { logged, processes_of }
import ./machine { break_probe, queue, runs_until_asked, set_counters, start_scaler, with_machine }

with scenarios

test "a queue that's short is told how many slots all the higher priorities have" {
  with_machine(() => {
    Exec.register("work-c", runs_until_asked)
    for name in ["a", "b", "c"] { set_counters(name, waiting: 500, running: 8) }
    scaler = start_scaler(12, [
      queue("a", `,"priority":-1,"weight":2`),
      queue("b"),
      queue("c", `,"priority":1,"min":1,"max":3`),
    ])

    wait(6s)
    expect logged(
      scaler,
      "a: 1 -> 1 workers | priority -1 | weight 2 | needs 51 | SHORT by 50: all 12 slots are assigned, 11 to higher priorities |",
    ) == 1
    expect logged(
      scaler,
      "b: 1 -> 8 workers | needs 51 | SHORT by 43: all 12 slots are assigned, 3 to higher priorities |",
    ) == 1
    expect logged(
      scaler,
      "c: 1 -> 3 workers | priority 1 | needs 102 | SHORT by 99: at its maximum |",
    ) == 1
  })
}

// A queue that's swamped, except from the first to the last poll that it's idle or missing for.
data Contender {
  name: Text,
  settings: Text = "",
  idle: (Int, Int) = (0, 0),
  missing: (Int, Int) = (0, 0),
  breaks_at: Int? = none,  // the poll by which its workers begin to crash
}

fn Contender.prepare_for(self, poll: Int) {
  is_idle = @idle.0 <= poll <= @idle.1
  set_counters(@name, waiting: if is_idle { 0 } else { 500 }, running: if is_idle { 0 } else { 8 })
  if @missing.0 <= poll <= @missing.1 { break_probe(@name) }

  lives = if @breaks_at is some(at) { max(5s * (at - poll) - 1s, 0s) } else { 24h }
  Exec.register("work-{@name}", Script { code: 1, steps: [:sleep(lives)] })
}

// Returns each queue's number of processes, after each of these polls.
fn contend(slots: Int, queues: [Contender], polls: [Int], window: Int = 3) -> List<List<Int>> {
  var sizes = List<List<Int>>()
  with_machine(() => {
    for each in queues { each.prepare_for(1) }
    scaler = start_scaler(
      slots,
      queues.map(each => queue(each.name, each.settings)),
      ",\"window_polls\":{window}",
    )
    wait(1s)
    for poll in 2..=polls[polls.size - 1] {
      for each in queues { each.prepare_for(poll) }
      wait(5s)
      if polls.has(poll) {
        sizes.push(queues.map(each => processes_of(scaler, each.name)))
      }
    }
  })

  sizes
}

const bulk = Contender { name: "bulk" }
const login = Contender { name: "login", settings: `,"priority":1` }

test "a higher priority takes all but a first worker from a queue that filled the slots" {
  expect contend(8, [bulk, Contender { ..login, idle: (1, 13) }], [12, 27]) == [[8, 0], [1, 7]]
}

test "weights share out the slots above the minimums" {
  queues = [
    Contender { name: "pdf", settings: `,"min":2` },
    Contender { name: "mail", settings: `,"weight":3` },
  ]

  expect contend(12, queues, [18]) == [[5, 7]]
}

test "what the highest priority can't have goes to the next, and no weight outranks a priority" {
  queues = [
    Contender { name: "bulk", settings: `,"priority":-1,"weight":100` },
    Contender { name: "pdf" },
    Contender { name: "mail", settings: `,"weight":2` },
    Contender { name: "login", settings: `,"priority":5,"max":3` },
  ]

  expect contend(10, queues, [18]) == [[1, 2, 4, 3]]
}

test "if there are too few slots for every first worker, the last queues get none" {
  queues = [
    Contender { name: "login", settings: `,"min":1,"priority":9` },
    Contender { name: "pdf" },
    Contender { name: "bulk", settings: `,"weight":50` },
    Contender { name: "mail", settings: `,"priority":1` },
  ]

  expect contend(3, queues, [18]) == [[1, 1, 0, 1]]
}

test "the lowest priority keeps its workers from the highest until its readings return" {
  queues = [
    Contender { name: "bulk", settings: `,"priority":-100`, missing: (11, 19) },
    Contender { name: "login", settings: `,"priority":100`, idle: (1, 12) },
  ]

  expect contend(8, queues, [18, 33]) == [[8, 0], [1, 7]]
}

test "a higher priority whose new workers keep crashing leaves its slots to a lower one" {
  queues = [
    Contender { name: "pdf", settings: `,"priority":1,"weight":9`, breaks_at: 15 },
    Contender { name: "mail" },
  ]

  expect contend(8, queues, [14, 28]) == [[7, 1], [0, 7]]
}

test "a higher priority's spare workers make way for a lower one's need" {
  expect contend(8, [Contender { ..login, idle: (15, 99) }, bulk], [14, 25], window: 50)
    == [[7, 1], [0, 8]]
}
