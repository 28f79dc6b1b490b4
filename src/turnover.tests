import ./fleet { Worker }
import ./shares { Precedence }
import ./sizing { Timing }

// The pool's target was 2. Its workers are due after a minute, and established after twelve
// seconds.
fn verdict_on(
  age: Duration?,
  successors_age: Duration?,
  target: Slots,
  max_age: Duration? = 1m,
) -> Verdict {
  now = Clock.monotonic() + 1h
  pool = Pool {
    minimum: 0,
    precedence: Precedence {},
    target: 2,
    active: if age is some(time) { [Worker { serial: 1, started: now - time }] } else { [] },
    is_due: successors_age is not none,
    successor: successors_age.map(time => Worker { serial: 2, started: now - time }),
  }

  crashes = Crashes.new(Timing { target_wait: 30s, warm_up: 2s, poll_interval: 5s })
  verdict(pool, target, max_age, crashes, now)
}

test "a worker is due from the moment that it reaches the maximum age" {
  expect verdict_on(1m - 1us, none, 2) == :stays
  expect verdict_on(1m, none, 2) == :due
  expect verdict_on(1h, none, 2, max_age: none) == :stays
  expect verdict_on(none, none, 2) == :stays
}

test "it leaves from the moment that its successor is established, or the target is 0" {
  target = each(1, 2, 3)
  expect verdict_on(2m, 12s - 1us, target) == :due
  expect verdict_on(2m, 12s, target) == :leaves
  expect verdict_on(2m, 0s, 0) == :leaves
}

test "a target that falls before there's a successor doesn't single out the oldest worker" {
  expect verdict_on(2m, none, 1) == :due
  expect verdict_on(2m, none, 0) == :stays
}
