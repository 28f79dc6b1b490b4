// Polls a second after the last time, with tasks waiting throughout, and returns the task time.
fn Stopwatch.poll(edit self, completed: Count, busy: Count) -> Duration {
  @measure(1s, completed, busy, was_backed_up: true)
  @task_time
}

// One task has been timed at three seconds, and `busy` more have just begun.
fn timed(busy: Count) -> Stopwatch {
  var watch = Stopwatch.new(4)
  for _ in 0..3 { _ = watch.poll(0, 1) }
  expect watch.poll(1, busy) == 3s
  watch
}

test "until a task finishes, the oldest gives the task time, however many join it" {
  var watch = Stopwatch.new(4)
  expect [1, 10, 100].map(busy => watch.poll(0, busy)) == [500ms, 1.5s, 2.5s]
}

test "tasks in hand count only once they've taken longer than usual" {
  var watch = timed(busy: 9)
  expect List.filled_by(4, _ => watch.poll(0, 9)) == [3s, 3s, 3.45s, 4.35s]
}

test "quick tasks don't seem quicker when new workers join in just after a poll" {
  var watch = Stopwatch.new(1)
  for _ in 0..3 { _ = watch.poll(10, 1) }
  expect watch.task_time == 100ms
  expect watch.poll(200, 20) == 100ms
}

test "tasks that never finish don't make the others seem quicker or slower" {
  var watch = timed(busy: 50)
  expect [watch.poll(0, 1), watch.poll(0, 1), watch.poll(1, 0)] == [3s, 3s, 3s]
}

test "a task that's in hand all through a gap is still timed in full" {
  var watch = timed(busy: 1)
  watch.skip(4s, 0, 1)
  watch.pick_up_new_tasks(1)
  expect watch.task_time == 3s
  expect watch.poll(1, 0) == 4s
}

test "tasks whose start was missed don't seem quick" {
  var watch = timed(busy: 50)
  watch.lose_track()
  watch.skip(2s, 0, 50)
  watch.pick_up_new_tasks(50)
  expect watch.poll(50, 50) == 3s
}

test "the largest counts and times don't overflow" {
  var watch = Stopwatch.new(4)
  for _ in 0..9 {
    watch.measure(forever, Int.max_value(), 1 << 22, was_backed_up: true)
  }

  expect watch.task_time < 1s
}
