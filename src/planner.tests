// These tests close the loop: the pools work on simulated queues, a second at a time.

// A queue whose tasks each take a worker one second.
data Broker {
  arrivals: Int = 0,  // per second
  counters: Counters = Counters { waiting: 0, running: 0, arrived: 0, completed: 0 },
  is_reachable: Bool = true,
}

fn Broker.tick(edit self, ready_workers: Int) {
  @counters.completed += @counters.running
  @counters.arrived += @arrivals
  @counters.waiting += @arrivals
  @counters.running = min(ready_workers, @counters.waiting)
  @counters.waiting -= @counters.running
}

type World { brokers: List<Broker>, trackers: List<Tracker>, workers: Fleet, now: MonotonicTime }

const warm_up = 10s

fn World.new(slots: Slots, minimums: [Slots], maximum: Slots? = none) -> World {
  queues = List.filled_by(minimums.size, i => Queue {
    name: "q{i}",
    probe: ["count"],
    worker: ["work"],
    minimum: minimums[i],
    maximum,
    target_wait: 30s,
    warm_up,
  })

  World {
    brokers: List.filled(minimums.size, Broker {}),
    trackers: trackers_for(Config { slots, queues }),
    workers: Fleet.new(slots, minimums, queues.map(queue => queue.precedence())),
    now: Clock.monotonic(),
  }
}

fn World.run(edit self, time: Duration) {
  for _ in 0..time / 5s { _ = @poll() }
}

// Polls, and then lets five seconds pass, as the default config says.
fn World.poll(edit self) -> Plan {
  now = @now
  readings = @brokers.map(broker => {
    if broker.is_reachable { some(Reading { counters: broker.counters, at: now }) } else { none }
  })

  plan = decide(edit @trackers, edit @workers, readings, now)
  for id in plan.leaving { _ = @workers.release(id, :clean, now) }
  while @workers.admit(now) is not none {}
  for _ in 0..5 { @tick() }
  plan
}

fn World.tick(edit self) {
  now = @now
  for i, pool in @workers.pools {
    @brokers[i].tick(pool.active.count(worker => now - worker.started >= warm_up))
  }

  @now += 1s
}

fn World.sizes(self) -> List<Int> { @workers.pools.map(pool => pool.active.size) }

test "a pool follows the day: up at noon without a long wait, and down at night" {
  var world = World.new(100, [1])
  world.run(10m)
  expect world.sizes() == [1]

  world.brokers[0].arrivals = 20
  for _ in 0..120 {
    world.run(5s)
    expect world.brokers[0].counters.waiting <= 20 * 30 and world.sizes()[0] <= 40
  }

  // Twenty keep up, and one more is for the tasks in hand.
  expect world.sizes() == [21] and world.brokers[0].counters.waiting == 0

  world.brokers[0].arrivals = 0
  world.run(50s)
  expect world.sizes() == [21]
  world.run(80s)
  expect world.sizes() == [1]
}

test "a burst is cleared within the target wait, once tasks have been timed" {
  var world = World.new(100, [1])
  world.brokers[0].arrivals = 1
  world.run(2m)
  world.brokers[0].arrivals = 0
  world.run(5m)

  world.brokers[0].counters.waiting = 600
  world.run(30s)
  expect world.brokers[0].counters.waiting == 0 and world.sizes()[0] <= 32
}

test "a pool starts from nothing, and stops at its maximum" {
  var world = World.new(100, [0], maximum: 3)
  world.run(1m)
  expect world.sizes() == [0]

  world.brokers[0].arrivals = 20
  world.run(1m)
  expect world.sizes() == [3]
}

test "a queue that's swamped later takes its share from the first" {
  var world = World.new(11, [0, 2, 1])
  world.brokers[0].arrivals = 50
  world.run(1m)
  expect world.sizes() == [8, 2, 1]

  world.brokers[1].arrivals = 50
  world.run(1m)
  expect world.sizes() == [4, 6, 1]
}

test "a batch leaves a busy queue its workers, if there are enough for both" {
  var world = World.new(30, [0, 1])
  world.brokers[0].arrivals = 20
  world.brokers[1].arrivals = 1
  world.run(2m)
  world.brokers[1].arrivals = 0
  world.run(10m)

  world.brokers[1].counters.waiting += 140
  world.brokers[1].counters.arrived += 140
  for _ in 0..6 {
    world.run(5s)
    expect world.sizes()[0] == 21
  }

  expect world.brokers[1].counters.waiting == 0
}

test "spare workers make way at once for a queue that needs their slots" {
  var world = World.new(10, [0, 0])
  world.brokers[0].counters.waiting = 300
  world.run(1m)
  expect world.brokers[0].counters.waiting == 0 and world.sizes() == [10, 0]

  // One worker has to warm up and be timed before the queue's real need is known.
  world.brokers[1].arrivals = 50
  world.run(20s)
  expect world.sizes() == [9, 1]
  world.run(5s)
  expect world.sizes() == [0, 10]
}

test "a pool with overdue tasks gives up workers only as far as another queue has a right to them" {
  var world = World.new(10, [0, 0])
  world.brokers[0].counters.waiting = 900
  world.run(1m)
  expect world.sizes() == [10, 0]

  world.brokers[1].arrivals = 50
  world.run(25s)
  expect world.brokers[0].counters.waiting > 0
  while world.brokers[0].counters.waiting > 0 {
    world.run(5s)
    expect world.sizes() == [5, 5]
  }

  world.run(10s)
  expect world.sizes() == [0, 10]
}

test "a pool is kept through an outage, and isn't dropped when the readings return" {
  var world = World.new(10, [0, 0])
  world.brokers[0].arrivals = 7
  world.run(10m)
  expect world.sizes() == [8, 0]

  world.brokers[0].is_reachable = false
  world.brokers[1].arrivals = 50
  world.run(10m)
  expect world.sizes() == [8, 2]

  world.brokers[1] = Broker {}
  world.run(5m)
  world.brokers[0].is_reachable = true
  for _ in 0..30 {
    world.run(5s)
    expect world.sizes()[0] == 8
  }
}

type Fault = fine | missing | reset | wiped

fn Broker.suffer(edit self, fault: Fault, epoch: Str) {
  @is_reachable = fault is not :missing
  if fault is :wiped { @counters = Broker {}.counters }
  if fault is :reset | :wiped {
    @counters = Counters { ..@counters, arrived: 0, completed: 0, epoch }
  }
}

// Seven tasks arrive each second, which calls for eight workers.
fn expect_no_shrinking(faults: [Fault], has_epoch: Bool) {
  var world = World.new(20, [0])
  world.brokers[0].arrivals = 7
  world.run(5m)
  for i, fault in faults + List.filled(40, Fault.fine) {
    world.brokers[0].suffer(fault, epoch: if has_epoch { "{i}" } else { "" })
    world.run(5s)
    expect world.sizes()[0] >= 8
  }

  expect world.sizes() == [8]
}

test "under a steady load, no mix of gaps and resets shrinks the pool, then or later" (
  faults: List<Fault>,
) {
  expect_no_shrinking(faults, has_epoch: true)

  // With no epoch, resets that go on for longer than the window can look just like a stalled queue.
  expect_no_shrinking(faults.first_items(12), has_epoch: false)
}

test "a second reset that the counters outgrow doesn't shrink the pool" {
  expect_no_shrinking(List.filled(each(1..=12), Fault.reset), has_epoch: false)
}

test "workers that were needed just after a gap or a reset are kept for a window, like any others" {
  (fault, polls_before) = each((Fault.fine, 1), (:missing, 1), (:reset, 13))
  var world = World.new(100, [1])
  world.brokers[0].arrivals = 1
  world.run(2m)
  world.brokers[0].arrivals = 0
  world.run(5m)
  world.brokers[0].suffer(fault, epoch: "")
  world.run(5s * polls_before)
  world.brokers[0].is_reachable = true

  // A batch is there for one poll, and is then withdrawn.
  world.brokers[0].counters.waiting = 600
  world.run(5s)
  grown = world.sizes()[0]
  expect grown >= 30

  world.brokers[0].counters.waiting = 0
  world.run(55s)
  expect world.sizes() == [grown]
  world.run(5s)
  expect world.sizes() == [1]
}

test "given room, a pool never shrinks below a need of the last window, whatever was trusted" (
  polls: List<(Fault, u8)>,
) {
  var world = World.new(1000, [0]), needs = List<Int>()
  world.brokers[0].arrivals = 1
  world.run(2m)
  for i, (fault, waiting) in polls + List.filled(30, (Fault.fine, u8(0))) {
    world.brokers[0].counters.waiting = waiting
    world.brokers[0].suffer(fault, epoch: "{i}")
    plan = world.poll()
    needs.push(plan.assessments[0].demand?.sizing.need else 0)
    expect plan.targets[0] >= (needs.last_items(12).max() else 0)
  }
}
