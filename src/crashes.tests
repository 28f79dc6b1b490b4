import ./fleet { Fleet, Outcome, WorkerId }
import ./shares { Precedence }

// One pool, polled every five seconds. Its workers are established after twelve.
type Watch { crashes: Crashes, workers: Fleet, now: MonotonicTime }

fn Watch.new(minimum: u8 = 0) -> Watch {
  var workers = Fleet.new(300, [minimum], [Precedence {}])
  _ = workers.retarget([300], [none], [:stays])
  timing = Timing { target_wait: 30s, warm_up: 2s, poll_interval: 5s }
  Watch { crashes: Crashes.new(timing), workers, now: Clock.monotonic() }
}

fn Watch.start(edit self) -> WorkerId { @workers.admit(@now) else panic("there's room") }
fn Watch.end(edit self, id: WorkerId, outcome: Outcome) { _ = @workers.release(id, outcome, @now) }

fn Watch.dismiss_all(edit self) {
  for target in [0, 300] { _ = @workers.retarget([target], [none], [:stays]) }
}

// Returns the queue's ration.
fn Watch.poll(edit self, after: Duration = 5s) -> Count? {
  @now += after
  @crashes.observe(@workers.pools[0], @now)
  _ = @workers.retarget([300], [none], [:stays])
  @crashes.ration(@workers.pools[0], @now)
}

fn Watch.fail_at_polls(edit self, polls: Int) {
  for _ in 0..polls {
    @end(@start(), :crashed)
    _ = @poll(after: 1s)
  }
}

test "a queue is crashing from the third poll with a failure, however many or far apart they are" {
  var watch = Watch.new()
  for ration in [none, none, some(1), some(1)] {
    ids = List.filled_by(5, _ => watch.start())
    for id in ids { watch.end(id, :crashed) }
    expect watch.poll() == ration and watch.poll(after: 1h) == ration
  }
}

table Start     | outcome: Outcome | lives: Duration | is_asked: Bool | count_after_two: Int {
  crashes       | :crashed         | 12s - 1us       | false          | 3
  cannot_start  | :never_started   | 0s              | false          | 3
  slow_to_fail  | :never_started   | 1m              | false          | 3
  quits         | :clean           | 1s              | false          | 2
  is_dismissed  | :crashed         | 1s              | true           | 2
  crashes_later | :crashed         | 12s             | false          | 0
  quits_later   | :clean           | 12s             | false          | 0
  leaves_later  | :clean           | 12s             | true           | 0
}

test "a start fails or is established by how it ends, even if no poll sees it" {
  start = each(Start.all)
  var watch = Watch.new()
  watch.fail_at_polls(2)
  id = watch.start()
  if start.is_asked { watch.dismiss_all() }
  watch.now += start.lives
  watch.end(id, start.outcome)
  _ = watch.poll(after: 1m)
  expect watch.crashes.failed_polls == start.count_after_two
}

test "a queue stops crashing once a worker is established, even one that's departing" {
  var watch = Watch.new()
  watch.fail_at_polls(3)
  _ = watch.start()
  if each(true, false) { watch.dismiss_all() }
  expect watch.poll(after: 12s - 1us) == 1
  expect watch.poll(after: 1us) is none
}

test "a poll's failure counts, though another worker was established since the poll before" {
  var watch = Watch.new()
  watch.fail_at_polls(3)
  _ = watch.start()
  watch.end(watch.start(), :crashed)
  expect watch.poll(after: 12s) is none and watch.crashes.failed_polls == 1
}

test "old workers don't stop a queue from crashing, but add to its ration unless they're leaving" {
  (minimum, with_old, once_cut_back) = each((u8(0), 3, 1), (1, 3, 2), (5, 5, 5))
  var watch = Watch.new(minimum)
  for _ in 0..2 { _ = watch.start() }
  _ = watch.poll(after: 12s)
  watch.fail_at_polls(3)
  _ = watch.start()
  expect watch.poll() == with_old

  _ = watch.workers.retarget([minimum], [none], [:stays])
  expect watch.poll(after: 1s) == once_cut_back
}
