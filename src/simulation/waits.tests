// How long tasks really wait, and what the log says of those that are late.
import /src/meter { Counters }
import /src/shares { Priority }
import ./lanes { Lane, Setup, tick, zeros }
import ./runs { Run }
import ./spells { Extra, Few, Many, Minimum, Reset, Several, Spell, Traffic, Turn, WarmUp }

test "a batch is taken within its target wait, without filling every slot" {
  var run = Run.new(Setup { window: each(4, 12) })
  for _ in 0..each(0, 1, 20) { run.poll() }
  run.video().add(300)
  run.poll_until_all_are_taken()
  expect run.video().longest_wait <= run.video().setup.longest_allowed()
  expect run.video().largest_pool() <= 16 and run.video().most_at_once <= 16
}

test "a pool shrinks while tasks wait, if fewer workers would be on time" {
  // The first task is a slow one, so too many workers are started.
  var run = Run.new(Setup { task_time: 20 })
  run.video().add(300)
  while run.video().counters.running == 0 { run.poll() }
  run.video().setup.task_time = 10
  run.poll_until_all_are_taken()
  expect run.video().largest_pool() > 20
  expect run.video().sizes.size >= 25 and run.video().sizes[12..].all(size => size <= 11)
}

type Past = new_scaler | idle | timed_a_task

// Eleven workers would take these hundred three-second tasks in time.
fn run_slow_batch(past: Past) -> Lane {
  var run = Run.new(Setup { slots: 100, minimum: 1, poll: 5, window: 12, task_time: 30 })
  if past is :timed_a_task { run.video().add(1) }
  if past is not :new_scaler {
    for _ in 0..40 { run.poll() }
  }

  run.video().add(100)
  run.poll_until_all_are_taken()
  run.video()
}

test "a batch's tasks don't seem slower as its pool grows" {
  expect 3s <= run_slow_batch(each(Past.all)).longest_task_time() <= 4s
}

test "a batch isn't expected to come again, and takes about the workers that it needs" {
  video = run_slow_batch(each(Past.all))
  expect video.largest_pool() <= 16 and video.most_at_once <= 16
  expect video.longest_wait <= video.setup.allowed_wait()
  for line in video.log {
    expect line.contains("+ 0 due in") or not line.contains("due in")
    expect not line.contains("SHORT")
  }
}

// A small, quick queue, where each batch is a poll's number and the tasks that it first shows.
table Case    | setup: Setup                              | batches: List<(Int, Int)> | missing: Int? | has_room: Bool {
  cold        | quick                                     | [(1, 80)]                 | none          | true
  warming_up  | Setup { ..quick, warm_up: 4, minimum: 1 } | [(5, 80)]                 | none          | true
  two_batches | quick                                     | [(1, 70), (9, 40)]        | none          | true
  gap         | quick                                     | [(1, 80)]                 | 12            | true
  low_maximum | Setup { ..quick, maximum: 4 }             | [(1, 80)]                 | none          | false
  few_slots   | Setup { ..quick, slots: 4 }               | [(1, 80)]                 | none          | false
}

const quick = Setup { slots: 18, poll: 2, window: 2, target_wait: 30, warm_up: 0, task_time: 4 }

fn run_batches(setup: Setup, batches: [(Int, Int)], missing: Int?) -> Lane {
  var run = Run.new(setup)
  for number in 1..=60 {
    for (at, tasks) in batches {
      if at == number { run.video().add(tasks) }
    }

    run.poll(is_missing: missing == number)
  }

  expect run.video().counters.waiting == 0
  run.video()
}

test "tasks are on time unless the slots or the maximum run out, and then the log says so" {
  case = each(Case.all)
  video = run_batches(case.setup, case.batches, case.missing)
  expect (video.longest_wait <= case.setup.longest_allowed()) == case.has_room
  expect case.has_room or not video.short_at.is_empty()
  expect video.unexplained == 0
}

// About seven workers would do for each of these.
table Load    | setup: Setup                              | batches: List<(Int, Int)>           | missing: Int? {
  first_poll  | roomy                                     | [(1, 42)]                           | none
  second_poll | roomy                                     | [(2, 42)]                           | none
  timed       | Setup { ..roomy, warm_up: 4, minimum: 1 } | [(1, 1), (9, 40)]                   | none
  gap         | roomy                                     | [(1, 42)]                           | 9
  two_batches | roomy                                     | [(3, 24), (9, 24)]                  | none
  stream      | roomy                                     | List.filled_by(18, i => (i + 1, 2)) | none
}

const roomy = Setup { poll: 2, target_wait: 40, warm_up: 0, task_time: 6 }

test "tasks are on time with most of the slots left free" {
  load = each(Load.all)
  video = run_batches(load.setup, load.batches, load.missing)
  expect video.longest_wait <= load.setup.longest_allowed() and video.most_at_once <= 16
}

test "given room, every task is taken in time, whatever the traffic" (
  minimum: Minimum,
  poll: Few,
  window: Few,
  target_wait: Many,
  warm_up: WarmUp,
  task_time: Several,
  day: [Spell; 5],
) {
  var run =
    Run.new(Setup { slots: 100_000, minimum, poll, window, target_wait, warm_up, task_time })
  run.play_all(day)
  expect run.video().most_late <= run.video().setup.leeway()
}

test "however often its workers are replaced, no decision leaves a pool short of warm ones" (
  minimum: Minimum,
  poll: Few,
  window: Few,
  time_to_spare: Several,
  warm_up: Many,
  max_age: Many,
  task_time: Few,
  day: [Spell; 5],
) {
  target_wait = warm_up + time_to_spare
  var run = Run.new(Setup {
    slots: 100_000,
    minimum,
    poll,
    window,
    target_wait,
    warm_up,
    max_age,
    task_time,
  })

  run.play_all(day)
}

// These days were generated. In the first two, a pool shrinks on a task time that's a little short,
// and its warm-up is too long to undo that. In the others, a successor joins in as tasks are being
// timed afresh, after a reset or a load that was cleared between polls.
test "a task time that's too short can leave tasks a little late, with no shortfall" {
  (setup, resets, traffic, ticks_too_late) = each<(Setup, List<Reset?>, List<Traffic>, Int)>(
    (
      Setup { poll: 3, window: 1, target_wait: 159, warm_up: 158, task_time: 4 },
      [none, none, none, none, some(Reset.completed_only)],
      [Traffic.batch(19, 16), :batch(1, 38), :stream(3, 36), :gap(6), :gap(3)],
      1,
    ),
    (
      Setup { poll: 5, window: 1, target_wait: 201, warm_up: 200, task_time: 6, max_age: 1 },
      [none, none, none, none, none],
      [Traffic.trickle(2, 20), :gap(2), :burst(2, 1, 24), :stream(8, 29), :gap(1)],
      1,
    ),
    (
      Setup { poll: 2, window: 3, target_wait: 22, warm_up: 11, task_time: 7, max_age: 7 },
      [none, some(Reset.recounted), some(Reset.passing_zeros(5)), none, none],
      [Traffic.batch(4, 7), :batch(5, 4), :trickle(1, 1), :batch(1, 1), :gap(1)],
      2,
    ),
    (
      Setup {
        minimum: 1,
        poll: 7,
        window: 1,
        target_wait: 7,
        warm_up: 0,
        task_time: 2,
        max_age: 22,
      },
      [none, none, none, none, none],
      [Traffic.burst(69, 1, 2), :stream(5, 1), :batch(117, 1), :trickle(1, 1), :stream(1, 1)],
      1,
    ),
  )

  var run = Run.new(Setup { ..setup, slots: 1000 })
  run.play_all(List.filled_by(5, i => Spell { reset: resets[i], traffic: traffic[i] }))
  expect run.video().most_late == setup.leeway() + ticks_too_late
}

test "tasks are on time though the target falls while the only working worker is being replaced" {
  setup = Setup { slots: 200, minimum: 1, poll: 2, window: 12, warm_up: 200, task_time: 2 }
  var run = Run.new(Setup { ..setup, target_wait: 220, max_age: 300 })
  for (at, tasks) in [(211, 15), (261, 100), (271, 2)] {
    while run.video().now < at { run.poll() }
    run.video().add(tasks)
  }

  run.poll_until_all_are_taken()
  expect run.video().longest_wait <= run.video().setup.longest_allowed()
}

test "tasks of mixed lengths are on time, and seem no slower, as if all were like the slowest" (
  minimum: Minimum,
  poll: Few,
  window: Few,
  target_wait: Many,
  warm_up: WarmUp,
  task_time: Several,
  extra: [Extra; 5],
  day: [Spell; 4],
) {
  steady = Setup { slots: 100_000, minimum, poll, window, target_wait, warm_up, task_time }
  var run = Run.new(Setup { ..steady, extra_times: copy extra[..] })
  run.play_all(day)
  expect run.video().most_late <= run.video().setup.leeway()
  expect run.video().longest_task_time() <= run.video().setup.longest_task_time()
}

// These days were generated, and each makes its tasks look quicker than they are.
test "tasks are on time though they outlast the window, or ran unseen between polls" {
  (setup, day) = each(
    (
      Setup { slots: 1000, poll: 1, window: 1, target_wait: 1, warm_up: 25, task_time: 4 },
      [Traffic.batch(3, 2), :batch(3, 30), :batch(1, 1), :stream(2, 13), :batch(1, 1)],
    ),
    (
      Setup { slots: 1000, minimum: 2, window: 10, target_wait: 20, warm_up: 3, task_time: 3 },
      [Traffic.stream(8, 35), :batch(144, 31), :gap(4), :batch(150, 6), :batch(171, 10)],
    ),
    (
      Setup { slots: 1000, poll: 3, window: 1, target_wait: 76, warm_up: 30, task_time: 2 },
      [Traffic.gap(3), :batch(129, 4), :gap(10), :batch(178, 22), :gap(8)],
    ),
    (
      Setup { slots: 1000, poll: 8, window: 9, target_wait: 11, warm_up: 24, task_time: 7 },
      [Traffic.batch(62, 1), :batch(9, 1), :stream(8, 3), :gap(2), :batch(184, 3)],
    ),
    (
      Setup { minimum: 1, poll: 2, window: 2, target_wait: 63, warm_up: 28, task_time: 2 },
      [Traffic.batch(33, 16), :gap(8), :stream(1, 2), :gap(6), :stream(3, 3)],
    ),
    (
      Setup { minimum: 1, poll: 9, window: 3, target_wait: 8, warm_up: 23, task_time: 7 },
      [Traffic.batch(9, 9), :stream(6, 12), :gap(10), :gap(9), :gap(4)],
    ),
  )

  var run = Run.new(setup)
  for traffic in day { run.play(traffic) }
  run.poll_until_all_are_taken()
  expect run.video().most_late <= setup.leeway()
}

test "short tasks are on time though their first worker began just after a poll" {
  var run = Run.new(Setup { poll: 14, target_wait: 97, warm_up: 98, task_time: 1 })
  run.play(:burst(169, 3, 38))
  expect run.video().counters.waiting == 0 and run.video().most_late <= run.video().setup.leeway()
}

test "a task is only late if the log gave a shortfall while it waited, and before it was late" (
  slots: Several,
  maximum: Several?,
  poll: Few,
  window: Few,
  target_wait: Many,
  warm_up: WarmUp,
  task_time: Several,
  day: [Spell; 3],
) {
  var run = Run.new(Setup { slots, maximum, poll, window, target_wait, warm_up, task_time })
  run.play_all(day)
  expect run.video().unexplained == 0
}

test "tasks that wait through a reset are still on time, and it shrinks no pool" {
  var run = Run.new(Setup {})
  run.video().add(300)
  for _ in 0..each(5, 15, 25) { run.poll() }
  run.video().reset_totals()
  for _ in 0..run.video().setup.window + 2 { run.poll() }
  expect run.video().sizes.last_items(run.video().setup.window + 3).is_sorted()

  run.poll_until_all_are_taken()
  expect run.video().longest_wait <= run.video().setup.longest_allowed()
}

// Polls are as by default, and a task may wait for ten minutes.
const patient = Setup { poll: 50, window: 12, target_wait: 6000 }

test "a reset halfway through a long wait doesn't shrink the pool after it has settled" {
  var run = Run.new(patient)
  run.video().add(6000)
  for _ in 0..60 { run.poll() }
  reset = each(Reset.recounted, :completed_only, :epoch_only, :passing_zeros(1), :passing_zeros(3))
  run.take_turns([Turn { reset }])
  for _ in 0..40 { run.poll() }
  expect run.video().sizes[59..].all(size => size == 10)

  run.poll_until_all_are_taken()
  expect run.video().longest_wait <= patient.target_wait
}

test "totals that come back after passing zeros don't make tasks seem quick, and shrink the pool" {
  var run = Run.new(Setup { ..patient, task_time: 3000 })
  run.video().counters = Counters { ..zeros, arrived: 100_000, completed: 100_000 }
  for _ in 0..20 { run.play(:batch(10, 30)) }
  run.video().sizes.clear()
  run.video().reset(:passing_zeros(each(1, 2, 10)))
  for _ in 0..4 { run.play(:batch(10, 30)) }
  expect run.video().sizes.all(size => size >= 19)
}

test "if a reset wipes out arrivals that no poll counted, new tasks may be overdue early" {
  // Twenty tasks are taken between two readings, and twenty arrive, so it seems that none moved.
  var run = Run.new(Setup { maximum: 1, poll: 100, target_wait: 250, warm_up: 0 })
  run.video().add(40)
  run.poll()
  run.video().add(20)
  run.poll(is_missing: true)
  run.video().reset(:zeroed)
  run.poll()
  expect run.video().shown.count(since => since == 0) == 10
  run.poll()
  expect run.video().log[3].contains("| 30 overdue |")

  // Tasks that come after those are counted exactly again.
  run.video().add(40)
  for _ in 0..4 { run.poll() }
  expect run.video().mistakable == 0 and run.video().log[7].contains("| 30 overdue |")
}

test "overdue tasks are counted and keep their pool, through any gaps and resets" (
  slots: Several,
  poll: Few,
  window: Few,
  target_wait: Many,
  warm_up: WarmUp,
  task_time: Few,
  day: [Spell; 5],
) {
  var run = Run.new(Setup { slots, poll, window, target_wait, warm_up, task_time })
  run.play_all(day)
}

test "steady tasks never seem more than two polls slower than they are, whatever happens" (
  minimum: Minimum,
  poll: Few,
  window: Few,
  target_wait: Many,
  warm_up: WarmUp,
  task_time: Several,
  day: [Spell; 5],
) {
  var run = Run.new(Setup { slots: 1000, minimum, poll, window, target_wait, warm_up, task_time })
  run.play_all(day)
  expect run.video().longest_task_time() <= run.video().setup.longest_task_time()
}

test "steady tasks never seem more than two polls slower, though the scaler pauses as pools grow" (
  poll: Few,
  window: Few,
  target_wait: Many,
  warm_up: WarmUp,
  task_time: Several,
  day: [(Traffic, Many); 5],
) {
  var run = Run.new(Setup { slots: 1000, poll, window, target_wait, warm_up, task_time })
  for (traffic, pause) in day {
    run.play(traffic)
    run.pause(pause)
  }

  run.poll_until_all_are_taken()
  expect run.video().longest_task_time() <= run.video().setup.longest_task_time()
}

test "tasks that were fetched ahead don't seem slower while new workers warm up" (
  fetched: Few,
  poll: Few,
  window: Few,
  warm_up: WarmUp,
  task_time: Several,
) {
  var run = Run.new(Setup { fetched, poll, window, target_wait: 50, warm_up, task_time })
  run.video().add(200)
  run.poll_until_all_are_taken()
  expect run.video().longest_task_time() <= run.video().setup.longest_task_time()
}

test "once timed, steady tasks never seem a whole poll quicker than they are" (
  poll: Few,
  window: Few,
  target_wait: Many,
  warm_up: WarmUp,
  task_time: Several,
  day: [Spell; 5],
) {
  var run = Run.new(Setup { slots: 1000, poll, window, target_wait, warm_up, task_time })
  run.video().add(1)
  while run.video().counters.completed == 0 { run.poll() }
  run.poll()
  run.video().task_times.clear()

  run.play_all(day)
  for time in run.video().task_times { expect time > tick * (task_time - poll) }
}

// Polls are five seconds apart, as by default, and a task takes from a fiftieth to a fifth of that.
fn short_tasks(task_time: Few, window: Few, warm_up: LongWarmUp) -> Setup {
  Setup { slots: 1000, minimum: 1, poll: 50, window, target_wait: 600, warm_up, task_time }
}

type LongWarmUp = Int where 0 <= it <= 120

test "a steady pool times a backlog of short tasks to within a tenth, after a window" (
  workers: Few,
  task_time: Few,
  window: Few,
  warm_up: LongWarmUp,
  day: [Spell; 2],
) {
  var run =
    Run.new(Setup { ..short_tasks(task_time, window, warm_up), minimum: workers, maximum: workers })
  run.play_all(day)

  // It may take three polls for the workers to warm up, and two for a reset to pass.
  run.video().add(workers * (window + 11) * run.video().setup.poll.ceil_div(task_time))
  for _ in 0..window + 5 { run.poll() }
  run.video().task_times.clear()
  for _ in 0..5 { run.poll() }
  actual = tick * task_time
  for time in run.video().task_times { expect (time - actual).abs() <= actual / 10 }
}

// A warm worker times a first batch. After a lull comes one with a minute's work for `workers`. The
// task times that are kept are the last from the lull, and those for which the second one waited.
fn run_short_batches(setup: Setup, first: Int, workers: Int) -> Lane {
  var run = Run.new(setup)
  for _ in 0..3 { run.poll() }
  run.video().add(first)
  for _ in 0..20 { run.poll() }
  run.video().task_times = copy run.video().task_times.last_items(1)
  run.video().add(workers * setup.target_wait / setup.task_time)
  run.poll_until_all_are_taken()
  run.video()
}

// The first batch's end may have left an error, as no poll can tell when its workers ran out of
// tasks.
test "as their pool grows, short tasks are timed to within a quarter, or no worse than before" (
  more_tasks: Many,
  workers: Several,
  task_time: Few,
  window: Few,
  warm_up: LongWarmUp,
) {
  setup = short_tasks(task_time, window, warm_up)
  video = run_short_batches(setup, first: 2 * setup.poll / task_time + more_tasks, workers)
  actual = tick * task_time
  before = video.task_times[0]
  expect before >= actual / 2
  for time in video.task_times {
    expect min(before, actual) * 3 / 4 <= time <= max(before, actual) * 5 / 4
  }

  expect video.longest_wait <= setup.longest_allowed()
}

test "short tasks don't seem slow because new workers begin just before a poll" {
  setup = short_tasks(task_time: 10, window: 10, warm_up: each(40, 49))
  video = run_short_batches(setup, first: 20, workers: 20)
  expect video.task_times[0] == 1_113_281us  // This is what the first batch left.
  expect video.longest_task_time() == video.task_times[0] and video.largest_pool() <= 25
}

test "tasks that really slow down, or hang, raise the task time and the pool" {
  var run = Run.new(Setup {})
  run.play(:stream(5, 40))
  expect run.video().task_times.last() == 1s and run.video().sizes.last() == 6

  run.video().setup.task_time = each(50, 1_000_000)
  for _ in 0..2 { run.play(:stream(5, 25)) }
  expect (run.video().task_times.last() else 0s) >= min(tick * run.video().setup.task_time, 20s)
  expect (run.video().sizes.last() else 0) >= 25
}

const everyday = Setup { slots: 100, minimum: 1, poll: 50, window: 12, warm_up: 20 }

test "tasks don't wait behind one that hangs, however many quick ones came before it" {
  var run = Run.new(everyday)
  run.video().add(6000)
  for _ in 0..60 { run.poll() }
  run.video().setup.task_time = 36_000
  run.play(:batch(1, 1))
  run.video().setup.task_time = 10
  run.play(:batch(2, 10))
  expect run.video().counters.waiting == 0
}

test "a queue whose tasks can't be timed isn't left with one worker" {
  // Either every other reading is missing, or the probe never shows a task as running.
  is_flaky = each(true, false)
  var run = Run.new(Setup { ..everyday, fetched: if is_flaky { 1 } else { 0 } })
  for number in 0..120 {
    run.take_turns([Turn { tasks: 25, is_missing: is_flaky and number % 2 == 1 }])
  }

  // Five workers would keep up, and one would leave 2,400 tasks waiting by now.
  expect run.video().counters.waiting <= 400
}

type Level = Int where -1 <= it <= 1

// One of several queues that share the slots.
data Rival {
  minimum: Minimum,
  maximum: Several?,  // above its minimum
  priority: Level,
  weight: Few,
  target_wait: Many,
  warm_up: WarmUp,
  task_time: Several,
  day: [Spell; 3],
}

// The slots are the minimums, and `extra_slots` more.
fn run_rivals(rivals: [Rival], extra_slots: Int, poll: Int, window: Int) -> List<Lane> {
  slots = rivals.sum(rival => rival.minimum) + extra_slots
  var run = Run.of(List.filled_by(rivals.size, i => {
    Rival { minimum, maximum, priority, weight, target_wait, warm_up, task_time, .. } = rivals[i]
    Lane.new("q{i}", Setup {
      slots,
      minimum,
      maximum: maximum.map(extra => minimum + extra),
      priority,
      weight,
      poll,
      window,
      target_wait,
      warm_up,
      task_time,
    })
  }))

  run.play_together(rivals.map(rival => copy rival.day[..]))
  run.lanes
}

test "given room, queues are scaled as each would be alone, and are on time" (
  poll: Few,
  window: Few,
  rivals: [Rival; 3],
) {
  for i, lane in run_rivals(rivals, 100_000, poll, window) {
    alone = run_rivals([Rival { ..rivals[i], priority: 0, weight: 1 }], 100_000, poll, window)[0]
    expect lane.sizes.first_items(alone.sizes.size) == alone.sizes
    expect lane.unexplained == 0
    expect rivals[i].maximum is not none or lane.most_late <= lane.setup.leeway()
  }
}

test "when queues compete, a task is only late if its own queue's decisions gave a shortfall" (
  extra_slots: Several,
  poll: Few,
  window: Few,
  rivals: [Rival; 3],
) {
  for lane in run_rivals(rivals, extra_slots, poll, window) { expect lane.unexplained == 0 }
}

// Half-second tasks on 12 slots. A batch of 900 has filled them when 16 logins a second begin.
fn run_logins(priority: Priority) -> List<Lane> {
  setup = Setup { slots: 12, poll: 5, window: 12, warm_up: 0, task_time: 5 }
  var run = Run.of([
    Lane.new("bulk", setup),
    Lane.new("login", Setup { ..setup, target_wait: 20, priority }),
  ])

  run.take_turns([Turn { tasks: 900 }, Turn {}])
  for _ in 0..9 { run.take_turns([Turn {}, Turn {}]) }
  for _ in 0..80 { run.take_turns([Turn {}, Turn { tasks: 8 }]) }
  run.poll_until_all_are_taken()
  run.lanes
}

test "a priority keeps logins on time beside a large batch, which never loses its last worker" {
  expect run_logins(priority: 0)[1].longest_wait > 100

  lanes = run_logins(priority: 1)
  expect lanes[1].longest_wait <= lanes[1].setup.allowed_wait()
  expect lanes[0].sizes[9] == 12 and lanes[0].sizes.min() == 1
}

test "a queue that's given a slot waits for its departing worker, and is short until then" {
  setup = Setup { slots: 2, target_wait: 10, warm_up: 0 }
  var run = Run.of([Lane.new("slow", Setup { ..setup, task_time: 300 }), Lane.new("quick", setup)])
  run.take_turns([Turn { tasks: 2 }, Turn {}])
  for _ in 0..5 { run.take_turns([Turn {}, Turn {}]) }
  run.take_turns([Turn {}, Turn { tasks: 1 }])
  for _ in 0..9 { run.take_turns([Turn {}, Turn {}]) }

  expect run.lanes[1].log[15].starts_with(
    "quick: 1 -> 1 workers | needs 1 | SHORT by 1: waiting for departing workers' slots | 1 overdue |"
  )
  expect run.slot_use() == "slots: 0 starting + 1 working + 1 departing = 2 of 2 | 1 yet to start"
}

test "a queue that had no slot times its first task once it gets one" {
  setup = Setup { slots: 1, poll: 1, window: 1, target_wait: 1, warm_up: 0, task_time: 1 }
  var run = Run.of([Lane.new("first", setup), Lane.new("second", Setup { ..setup, warm_up: 11 })])
  for _ in 0..8 { run.take_turns([Turn { tasks: 1 }, Turn { tasks: 1 }]) }
  for _ in 0..5 { run.take_turns([Turn {}, Turn { tasks: 1 }]) }
  run.poll_until_all_are_taken()
  expect run.lanes[1].longest_wait > run.lanes[1].setup.longest_allowed()
  expect run.lanes[1].unexplained == 0
}
