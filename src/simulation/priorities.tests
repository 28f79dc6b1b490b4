// Several queues share the slots, by their priorities and weights.
import /src/shares { Priority }
import ./lanes { Lane, Setup }
import ./runs { Run }
import ./spells { Few, Many, Minimum, Several, Spell, Turn, WarmUp }

type Level = Int where -1 <= it <= 1

// One of several queues that share the slots.
data Rival {
  minimum: Minimum,
  maximum: Several?,  // above its minimum
  priority: Level,
  weight: Few,
  target_wait: Many,
  warm_up: WarmUp,
  task_time: Several,
  day: [Spell; 3],
}

// The slots are the minimums, and `extra_slots` more.
fn run_rivals(rivals: [Rival], extra_slots: Int, poll: Int, window: Int) -> List<Lane> {
  slots = rivals.sum(rival => rival.minimum) + extra_slots
  var run = Run.of(List.filled_by(rivals.size, i => {
    Rival { minimum, maximum, priority, weight, target_wait, warm_up, task_time, .. } = rivals[i]
    Lane.new("q{i}", Setup {
      slots,
      minimum,
      maximum: maximum.map(extra => minimum + extra),
      priority,
      weight,
      poll,
      window,
      target_wait,
      warm_up,
      task_time,
    })
  }))

  run.play_together(rivals.map(rival => copy rival.day[..]))
  run.lanes
}

test "given room, queues are scaled as each would be alone, and are on time" (
  poll: Few,
  window: Few,
  rivals: [Rival; 3],
) {
  for i, lane in run_rivals(rivals, 100_000, poll, window) {
    alone = run_rivals([Rival { ..rivals[i], priority: 0, weight: 1 }], 100_000, poll, window)[0]
    expect lane.sizes.first_items(alone.sizes.size) == alone.sizes
    expect lane.unexplained == 0
    expect rivals[i].maximum is not none or lane.most_late <= lane.setup.leeway()
  }
}

test "when queues compete, a task is only late if its own queue's decisions gave a shortfall" (
  extra_slots: Several,
  poll: Few,
  window: Few,
  rivals: [Rival; 3],
) {
  for lane in run_rivals(rivals, extra_slots, poll, window) { expect lane.unexplained == 0 }
}

// Half-second tasks on 12 slots. A batch of 900 has filled them when 16 logins a second begin.
fn run_logins(priority: Priority) -> List<Lane> {
  setup = Setup { slots: 12, poll: 5, window: 12, warm_up: 0, task_time: 5 }
  var run = Run.of([
    Lane.new("bulk", setup),
    Lane.new("login", Setup { ..setup, target_wait: 20, priority }),
  ])

  run.take_turns([Turn { tasks: 900 }, Turn {}])
  for _ in 0..9 { run.take_turns([Turn {}, Turn {}]) }
  for _ in 0..80 { run.take_turns([Turn {}, Turn { tasks: 8 }]) }
  run.poll_until_all_are_taken()
  run.lanes
}

test "a priority keeps logins on time beside a large batch, which never loses its last worker" {
  expect run_logins(priority: 0)[1].longest_wait > 100

  lanes = run_logins(priority: 1)
  expect lanes[1].longest_wait <= lanes[1].setup.allowed_wait()
  expect lanes[0].sizes[9] == 12 and lanes[0].sizes.min() == 1
}

test "a queue that's given a slot waits for its departing worker, and is short until then" {
  setup = Setup { slots: 2, target_wait: 10, warm_up: 0 }
  var run = Run.of([Lane.new("slow", Setup { ..setup, task_time: 300 }), Lane.new("quick", setup)])
  run.take_turns([Turn { tasks: 2 }, Turn {}])
  for _ in 0..5 { run.take_turns([Turn {}, Turn {}]) }
  run.take_turns([Turn {}, Turn { tasks: 1 }])
  for _ in 0..9 { run.take_turns([Turn {}, Turn {}]) }

  expect run.lanes[1].log[15].starts_with(
    "quick: 1 -> 1 workers | needs 1 | SHORT by 1: waiting for departing workers' slots | 1 overdue |"
  )
  expect run.slot_use() == "slots: 0 starting + 1 working + 1 departing = 2 of 2 | 1 yet to start"
}

test "a queue that had no slot times its first task once it gets one" {
  setup = Setup { slots: 1, poll: 1, window: 1, target_wait: 1, warm_up: 0, task_time: 1 }
  var run = Run.of([Lane.new("first", setup), Lane.new("second", Setup { ..setup, warm_up: 11 })])
  for _ in 0..8 { run.take_turns([Turn { tasks: 1 }, Turn { tasks: 1 }]) }
  for _ in 0..5 { run.take_turns([Turn {}, Turn { tasks: 1 }]) }
  run.poll_until_all_are_taken()
  expect run.lanes[1].longest_wait > run.lanes[1].setup.longest_allowed()
  expect run.lanes[1].unexplained == 0
}
