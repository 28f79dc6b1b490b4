// Takes each reading's waiting tasks and arrivals, ten seconds apart, and returns the deadlines at
// the last one. Tasks may wait for 30 seconds.
fn deadlines_after(readings: [(Count, Count)]) -> List<(Int, Duration)> {
  var backlog = Backlog.new(30s), at = Clock.monotonic()
  for (waiting, arrivals) in readings {
    at += 10s
    backlog.observe(waiting, arrivals, at)
  }

  backlog.deadlines(at).map(deadline => (deadline.waiting, deadline.time_left))
}

test "a wait counts from the first poll that shows the task" {
  expect deadlines_after([(0, 0), (50, 50)]) == [(50, 30s)]
  expect deadlines_after([(50, 50), (40, 0), (30, 0)]) == [(30, 10s)]
  expect deadlines_after([(50, 50), (0, 0)]).is_empty()
}

test "later arrivals wait behind the others, and restart nothing" {
  expect deadlines_after([(50, 50), (50, 20)]) == [(30, 20s), (50, 30s)]
  expect deadlines_after([(50, 50), (50, 20), (15, 0)]) == [(15, 20s)]
  expect deadlines_after([(50, 50), (50, 80)]) == [(50, 30s)]
}

test "tasks that appear without having arrived, as retries do, count as new" {
  expect deadlines_after([(50, 50), (60, 0)]) == [(50, 20s), (60, 30s)]
}

test "a stalled queue keeps one deadline for all its overdue tasks" {
  expect deadlines_after(List.filled_by(1000, i => (i + 1, 1)))
    == [(996, -10s), (997, 0s), (998, 10s), (999, 20s), (1000, 30s)]
}

test "the deadlines match those of a queue that knows each task" (steps: List<(u8, u8)>) {
  var times_left = List<Duration>(), readings = List<(Count, Count)>()
  for (arrivals, taken) in steps {
    times_left = times_left.map(left => left - 10s) + List.filled(arrivals, 30s)
    times_left.remove_range(0, min(Int(taken), times_left.size))
    readings.push((times_left.size, arrivals))
  }

  deadlines = deadlines_after(readings)
  expect (deadlines.last()?.0 else 0) == times_left.size
  for position, left in times_left {
    (_, told) =
      deadlines.first_where(((waiting, _)) => position < waiting) else panic("it's listed")
    expect told == left or (told < 0s and left < 0s)
  }
}
