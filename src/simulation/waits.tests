// How long tasks really wait, and what the log says of those that are late.
import ./lanes { Lane, Setup, patient }
import ./runs { Run }
import ./spells { Extra, Few, Many, Minimum, Reset, Several, Spell, Traffic, Turn, WarmUp }

test "a batch is taken within its target wait, without filling every slot" {
  var run = Run.new(Setup { window: each(4, 12) })
  for _ in 0..each(0, 1, 20) { run.poll() }
  run.first_lane().add(300)
  run.poll_until_all_are_taken()
  expect run.first_lane().longest_wait <= run.first_lane().setup.longest_allowed()
  expect run.first_lane().largest_pool() <= 16 and run.first_lane().most_at_once <= 16
}

test "a pool shrinks while tasks wait, if fewer workers would be on time" {
  // The first task is a slow one, so too many workers are started.
  var run = Run.new(Setup { task_time: 20 })
  run.first_lane().add(300)
  while run.first_lane().counters.running == 0 { run.poll() }
  run.first_lane().setup.task_time = 10
  run.poll_until_all_are_taken()
  expect run.first_lane().largest_pool() > 20
  expect run.first_lane().sizes.size >= 25 and run.first_lane().sizes[12..].all(size => size <= 11)
}

const quick = Setup { slots: 18, poll: 2, window: 2, target_wait: 30, warm_up: 0, task_time: 4 }

// About seven of its forty slots would do for each load that it gets.
const roomy = Setup { poll: 2, target_wait: 40, warm_up: 0, task_time: 6 }

type Room = too_little | enough | plenty

// Each batch is a poll's number and the tasks that it first shows. One poll's reading may be
// missing.
table Load    | room: Room  | setup: Setup                              | batches: List<(Int, Int)>           | missing: Int? {
  low_maximum | :too_little | Setup { ..quick, maximum: 4 }             | [(1, 80)]                           | none
  few_slots   | :too_little | Setup { ..quick, slots: 4 }               | [(1, 80)]                           | none
  cold        | :enough     | quick                                     | [(1, 80)]                           | none
  warming_up  | :enough     | Setup { ..quick, warm_up: 4, minimum: 1 } | [(5, 80)]                           | none
  two_batches | :enough     | quick                                     | [(1, 70), (9, 40)]                  | none
  gap         | :enough     | quick                                     | [(1, 80)]                           | 12
  first_poll  | :plenty     | roomy                                     | [(1, 42)]                           | none
  second_poll | :plenty     | roomy                                     | [(2, 42)]                           | none
  timed       | :plenty     | Setup { ..roomy, warm_up: 4, minimum: 1 } | [(1, 1), (9, 40)]                   | none
  early_gap   | :plenty     | roomy                                     | [(1, 42)]                           | 9
  two_small   | :plenty     | roomy                                     | [(3, 24), (9, 24)]                  | none
  stream      | :plenty     | roomy                                     | List.filled_by(18, i => (i + 1, 2)) | none
}

fn Load.play(self) -> Lane {
  var run = Run.new(@setup)
  for number in 1..=60 {
    for (at, tasks) in @batches {
      if at == number { run.first_lane().add(tasks) }
    }

    run.poll(is_missing: @missing == number)
  }

  expect run.first_lane().counters.waiting == 0
  run.first_lane()
}

test "tasks are on time unless the slots or the maximum run out, and then the log says so" {
  load = each(Load.all)
  has_room = load.room is not :too_little
  lane = load.play()
  expect (lane.longest_wait <= load.setup.longest_allowed()) == has_room
  expect has_room or not lane.short_at.is_empty()
  expect lane.unexplained == 0
}

test "tasks are on time with most of the slots left free" {
  load = each(Load.all.filter(one => one.room is :plenty))
  lane = load.play()
  expect lane.longest_wait <= load.setup.longest_allowed() and lane.most_at_once <= 16
}

test "given room, every task is taken in time, whatever the traffic" (
  minimum: Minimum,
  poll: Few,
  window: Few,
  target_wait: Many,
  warm_up: WarmUp,
  task_time: Several,
  day: [Spell; 5],
) {
  var run =
    Run.new(Setup { slots: 100_000, minimum, poll, window, target_wait, warm_up, task_time })
  run.play_all(day)
  expect run.first_lane().most_late <= run.first_lane().setup.leeway()
}

// `Run.expect_warm_workers_to_be_kept` checks this at each decision.
test "however often its workers are replaced, no decision leaves a pool short of warm ones" (
  minimum: Minimum,
  poll: Few,
  window: Few,
  time_to_spare: Several,
  warm_up: Many,
  max_age: Many,
  task_time: Few,
  day: [Spell; 5],
) {
  target_wait = warm_up + time_to_spare
  var run = Run.new(Setup {
    slots: 100_000,
    minimum,
    poll,
    window,
    target_wait,
    warm_up,
    max_age,
    task_time,
  })

  run.play_all(day)
}

// These days were generated. In the first two, a pool shrinks on a task time that's a little short,
// and its warm-up is too long to undo that. In the others, a successor joins in as tasks are being
// timed afresh, after a reset or a load that was cleared between polls.
test "a task time that's too short can leave tasks a little late, with no shortfall" {
  (setup, resets, traffic, ticks_too_late) = each<(Setup, List<Reset?>, List<Traffic>, Int)>(
    (
      Setup { poll: 3, window: 1, target_wait: 159, warm_up: 158, task_time: 4 },
      [none, none, none, none, some(Reset.completed_only)],
      [Traffic.batch(19, 16), :batch(1, 38), :stream(3, 36), :gap(6), :gap(3)],
      1,
    ),
    (
      Setup { poll: 5, window: 1, target_wait: 201, warm_up: 200, task_time: 6, max_age: 1 },
      [none, none, none, none, none],
      [Traffic.trickle(2, 20), :gap(2), :burst(2, 1, 24), :stream(8, 29), :gap(1)],
      1,
    ),
    (
      Setup { poll: 2, window: 3, target_wait: 22, warm_up: 11, task_time: 7, max_age: 7 },
      [none, some(Reset.recounted), some(Reset.passing_zeros(5)), none, none],
      [Traffic.batch(4, 7), :batch(5, 4), :trickle(1, 1), :batch(1, 1), :gap(1)],
      2,
    ),
    (
      Setup {
        minimum: 1,
        poll: 7,
        window: 1,
        target_wait: 7,
        warm_up: 0,
        task_time: 2,
        max_age: 22,
      },
      [none, none, none, none, none],
      [Traffic.burst(69, 1, 2), :stream(5, 1), :batch(117, 1), :trickle(1, 1), :stream(1, 1)],
      1,
    ),
  )

  var run = Run.new(Setup { ..setup, slots: 1000 })
  run.play_all(List.filled_by(5, i => Spell { reset: resets[i], traffic: traffic[i] }))
  expect run.first_lane().most_late == setup.leeway() + ticks_too_late
}

test "tasks are on time though the target falls while the only working worker is being replaced" {
  setup = Setup { slots: 200, minimum: 1, poll: 2, window: 12, warm_up: 200, task_time: 2 }
  var run = Run.new(Setup { ..setup, target_wait: 220, max_age: 300 })
  for (at, tasks) in [(211, 15), (261, 100), (271, 2)] {
    while run.first_lane().now < at { run.poll() }
    run.first_lane().add(tasks)
  }

  run.poll_until_all_are_taken()
  expect run.first_lane().longest_wait <= run.first_lane().setup.longest_allowed()
}

test "tasks of mixed lengths are on time, and seem no slower, as if all were like the slowest" (
  minimum: Minimum,
  poll: Few,
  window: Few,
  target_wait: Many,
  warm_up: WarmUp,
  task_time: Several,
  extra: [Extra; 5],
  day: [Spell; 4],
) {
  steady = Setup { slots: 100_000, minimum, poll, window, target_wait, warm_up, task_time }
  var run = Run.new(Setup { ..steady, extra_times: copy extra[..] })
  run.play_all(day)
  expect run.first_lane().most_late <= run.first_lane().setup.leeway()
  expect run.first_lane().longest_task_time() <= run.first_lane().setup.longest_task_time()
}

// These days were generated, and each makes its tasks look quicker than they are.
test "tasks are on time though they outlast the window, or ran unseen between polls" {
  (setup, day) = each(
    (
      Setup { slots: 1000, poll: 1, window: 1, target_wait: 1, warm_up: 25, task_time: 4 },
      [Traffic.batch(3, 2), :batch(3, 30), :batch(1, 1), :stream(2, 13), :batch(1, 1)],
    ),
    (
      Setup { slots: 1000, minimum: 2, window: 10, target_wait: 20, warm_up: 3, task_time: 3 },
      [Traffic.stream(8, 35), :batch(144, 31), :gap(4), :batch(150, 6), :batch(171, 10)],
    ),
    (
      Setup { slots: 1000, poll: 3, window: 1, target_wait: 76, warm_up: 30, task_time: 2 },
      [Traffic.gap(3), :batch(129, 4), :gap(10), :batch(178, 22), :gap(8)],
    ),
    (
      Setup { slots: 1000, poll: 8, window: 9, target_wait: 11, warm_up: 24, task_time: 7 },
      [Traffic.batch(62, 1), :batch(9, 1), :stream(8, 3), :gap(2), :batch(184, 3)],
    ),
    (
      Setup { minimum: 1, poll: 2, window: 2, target_wait: 63, warm_up: 28, task_time: 2 },
      [Traffic.batch(33, 16), :gap(8), :stream(1, 2), :gap(6), :stream(3, 3)],
    ),
    (
      Setup { minimum: 1, poll: 9, window: 3, target_wait: 8, warm_up: 23, task_time: 7 },
      [Traffic.batch(9, 9), :stream(6, 12), :gap(10), :gap(9), :gap(4)],
    ),
  )

  var run = Run.new(setup)
  for traffic in day { run.play(traffic) }
  run.poll_until_all_are_taken()
  expect run.first_lane().most_late <= setup.leeway()
}

test "short tasks are on time though their first worker began just after a poll" {
  var run = Run.new(Setup { poll: 14, target_wait: 97, warm_up: 98, task_time: 1 })
  run.play(:burst(169, 3, 38))
  expect run.first_lane().counters.waiting == 0
    and run.first_lane().most_late <= run.first_lane().setup.leeway()
}

test "a task is only late if the log gave a shortfall while it waited, and before it was late" (
  slots: Several,
  maximum: Several?,
  poll: Few,
  window: Few,
  target_wait: Many,
  warm_up: WarmUp,
  task_time: Several,
  day: [Spell; 3],
) {
  var run = Run.new(Setup { slots, maximum, poll, window, target_wait, warm_up, task_time })
  run.play_all(day)
  expect run.first_lane().unexplained == 0
}

test "tasks that wait through a reset are still on time, and it shrinks no pool" {
  var run = Run.new(Setup {})
  run.first_lane().add(300)
  for _ in 0..each(5, 15, 25) { run.poll() }
  run.first_lane().reset_totals()
  for _ in 0..run.first_lane().setup.window + 2 { run.poll() }
  expect run.first_lane().sizes.last_items(run.first_lane().setup.window + 3).is_sorted()

  run.poll_until_all_are_taken()
  expect run.first_lane().longest_wait <= run.first_lane().setup.longest_allowed()
}

test "a reset halfway through a long wait doesn't shrink the pool after it has settled" {
  var run = Run.new(patient)
  run.first_lane().add(6000)
  for _ in 0..60 { run.poll() }
  reset = each(Reset.recounted, :completed_only, :epoch_only, :passing_zeros(1), :passing_zeros(3))
  run.take_turns([Turn { reset }])
  for _ in 0..40 { run.poll() }
  expect run.first_lane().sizes[59..].all(size => size == 10)

  run.poll_until_all_are_taken()
  expect run.first_lane().longest_wait <= patient.target_wait
}

test "if a reset wipes out arrivals that no poll counted, new tasks may be overdue early" {
  // Twenty tasks are taken between two readings, and twenty arrive, so it seems that none moved.
  var run = Run.new(Setup { maximum: 1, poll: 100, target_wait: 250, warm_up: 0 })
  run.first_lane().add(40)
  run.poll()
  run.first_lane().add(20)
  run.poll(is_missing: true)
  run.first_lane().reset(:zeroed)
  run.poll()
  expect run.first_lane().shown.count(since => since == 0) == 10
  run.poll()
  expect run.first_lane().log[3].contains("| 30 overdue |")

  // Tasks that come after those are counted exactly again.
  run.first_lane().add(40)
  for _ in 0..4 { run.poll() }
  expect run.first_lane().mistakable == 0 and run.first_lane().log[7].contains("| 30 overdue |")
}

// `Lane.expect_overdue_tasks_to_count` and `Lane.expect_pool_to_be_kept` check this at each
// decision.
test "overdue tasks are counted and keep their pool, through any gaps and resets" (
  slots: Several,
  poll: Few,
  window: Few,
  target_wait: Many,
  warm_up: WarmUp,
  task_time: Few,
  day: [Spell; 5],
) {
  var run = Run.new(Setup { slots, poll, window, target_wait, warm_up, task_time })
  run.play_all(day)
}

const everyday = Setup { slots: 100, minimum: 1, poll: 50, window: 12, warm_up: 20 }

test "tasks don't wait behind one that hangs, however many quick ones came before it" {
  var run = Run.new(everyday)
  run.first_lane().add(6000)
  for _ in 0..60 { run.poll() }
  run.first_lane().setup.task_time = 36_000
  run.play(:batch(1, 1))
  run.first_lane().setup.task_time = 10
  run.play(:batch(2, 10))
  expect run.first_lane().counters.waiting == 0
}

test "a queue whose tasks can't be timed isn't left with one worker" {
  // Either every other reading is missing, or the probe never shows a task as running.
  is_flaky = each(true, false)
  var run = Run.new(Setup { ..everyday, fetched: if is_flaky { 1 } else { 0 } })
  for number in 0..120 {
    run.take_turns([Turn { tasks: 25, is_missing: is_flaky and number % 2 == 1 }])
  }

  // Five workers would keep up, and one would leave 2,400 tasks waiting by now.
  expect run.first_lane().counters.waiting <= 400
}
