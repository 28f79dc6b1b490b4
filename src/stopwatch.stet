// Tells how long one queue's tasks take, by following each from poll to poll, so that none is
// charged for another's time. A probe only gives counts, so this assumes that tasks finish in the
// order that they began. If they don't, they swap some of their time, which leaves the average the
// same.
import ./counts { Count, Window }

type Elapsed = Duration where it >= 0s

// Tasks that have each kept a worker busy for `time`, or for longer if their start was missed.
data Group { tasks: Count, time: Elapsed, missed_start: Bool = false }

// The tasks that finished between two polls, and were timed from start to end.
data Batch {
  groups: List<Group>,
  in_hand: Count,       // how many others were running at its end
  was_backed_up: Bool,  // tasks waited throughout, so no worker sat idle unseen
  began_idle: Bool,     // no worker was busy at its start, so how long they worked is a guess
}

// Of tasks that began together, the first to finish were timed the shortest. So a batch is kept
// until there are this many later tasks for each that it left in hand.
const tasks_for_each_in_hand = 4.0

pub type Stopwatch {
  window: Window,
  in_hand: List<Group> = [],  // oldest first
  // A poll that finds nothing finished makes no batch. So the task time is still known after an
  // idle night, and is right for tasks that outlast the window.
  batches: List<Batch> = [],
  pub readonly task_time: Elapsed = 0s,  // 0s until a task has been seen running
}

pub fn Stopwatch.new(window: Window) -> Stopwatch { Stopwatch { window } }

// Takes in the time between two polls, in which `completed` tasks finished, and which left `busy`
// in hand.
pub fn Stopwatch.measure(
  edit self,
  elapsed: Elapsed,
  completed: Count,
  busy: Count,
  was_backed_up: Bool,
) {
  claim if completed == 0 { @task_time >= old @task_time }

  busy_before = @busy()
  var finished = @carry_on(elapsed, completed, busy)
  ended = busy_before - @busy()
  begun = busy - @busy()
  unseen = max(completed - busy_before, 0)
  usual = @task_time / 2
  part = part_of(elapsed, ended, begun, unseen, usual, was_backed_up)
  for edit group in finished {
    group.time += if group.missed_start { part * 2 } else { part }
  }

  if unseen > 0 { finished.push(Group { tasks: unseen, time: part * 2 }) }
  if begun > 0 { @in_hand.push(Group { tasks: begun, time: part }) }

  // If the pool changed size and the usual time was only assumed, there's nothing to learn here.
  if was_backed_up and begun != ended and part == usual { finished.clear() }

  timed = finished.filter(group => not group.missed_start)
  partly_timed = finished.filter(group => group.missed_start) + @in_hand
  if not timed.is_empty() {
    @add_batch(Batch { groups: timed, in_hand: busy, was_backed_up, began_idle: busy_before == 0 })
  }

  // Only a task that was timed from start to end can show that tasks are quicker than they seemed.
  time = average(@batches.flat_map(batch => batch.groups), partly_timed)
  @task_time = if timed.is_empty() { max(@task_time, time) } else { time }
}

// Takes in a time that had no polls. Tasks that began or ended in it can't be timed.
pub fn Stopwatch.skip(edit self, elapsed: Elapsed, completed: Count, busy: Count) {
  _ = @carry_on(elapsed, completed, busy)
}

// Follows, from now on, those of the `busy` tasks that began in a time that was skipped.
pub fn Stopwatch.pick_up_new_tasks(edit self, busy: Count) {
  begun = busy - @busy()
  if begun > 0 {
    @in_hand.push(Group { tasks: begun, time: 0s, missed_start: true })
  }
}

// After a reset, there's no telling which tasks have finished.
pub fn Stopwatch.lose_track(edit self) { @in_hand.clear() }

pub spec fn Stopwatch.has_same_timings(self, other: Stopwatch) -> Bool {
  @task_time == other.task_time and @batches == other.batches
}

fn Stopwatch.busy(self) -> Count { @in_hand.sum(group => group.tasks) }

// Adds the time to the tasks that were in hand for all of it, and returns those that finished. Any
// others that have gone failed, or lost their worker.
fn Stopwatch.carry_on(edit self, elapsed: Elapsed, completed: Count, busy: Count) -> List<Group> {
  finished = remove_oldest(edit @in_hand, completed)
  lost = max(@busy() - busy, 0)
  _ = remove_oldest(edit @in_hand, lost)
  for edit group in @in_hand { group.time += elapsed }
  finished
}

fn remove_oldest(edit groups: List<Group>, most: Count) -> List<Group> {
  claim if most == 0 { result.is_empty() }

  var removed = List<Group>(), left = most
  for edit group in groups {
    if left == 0 { break }

    tasks = min(group.tasks, left)
    removed.push(Group { ..group, tasks })
    group.tasks -= tasks
    left -= tasks
  }

  groups.retain(group => group.tasks > 0)
  removed
}

// Shares out the time of the workers that changed tasks between two polls. A task that `ended` or
// has `begun` gets one part, and one that did both `unseen` gets two.
fn part_of(
  elapsed: Elapsed,
  ended: Count,
  begun: Count,
  unseen: Count,
  usual: Elapsed,
  was_backed_up: Bool,
) -> Elapsed {
  claim result.micros() * 2 <= elapsed.micros()

  seen = i128(ended) + begun
  if seen == 0 { return 0s }

  // Workers that joined in may have only just begun, so their tasks take no time from the rest.
  parts = max(seen, i128(ended) + min(ended, begun) + i128(unseen) * 2)

  // A worker that's busy at only one of the polls counts for half of the time. But it may have
  // worked for all of it, so it's no reason to think that tasks are quicker than usual.
  half = i128(elapsed.micros() / 2)
  likely = half * seen / parts
  most = half * min(i128(max(ended, begun)) * 2, parts) / parts

  // In a backlog it joined or left the pool, and may have worked for next to none of the time. So
  // it's no reason to think that tasks are slower than usual either.
  least = if was_backed_up and usual > 0s { half * min(ended, begun) * 2 / parts } else { likely }
  usual.clamp(1us * Int(least), 1us * Int(most))
}

// A task time that's too short would let workers go that can't be replaced in time.
fn Stopwatch.add_batch(edit self, take batch: Batch) {
  is_backed_up = batch.was_backed_up
  @batches.push(batch)

  var kept = 0, completed = 0.0
  for each in reverse @batches {
    // Tasks that ran between polls seem to have taken no time, so a backlog is timed by itself.
    // The poll in which its workers began only stands in until there's a later one.
    if is_backed_up and (not each.was_backed_up or (each.began_idle and kept > 0)) { break }
    if kept >= @window and completed >= F64(each.in_hand) * tasks_for_each_in_hand { break }

    kept += 1
    completed += each.groups.sum(group => F64(group.tasks))
  }

  @batches.remove_range(0, @batches.size - kept)
}

// A task that's only partly timed may take any longer, so it counts only if it's already above the
// average. The longest of those come first.
fn average(timed: [Group], partly_timed: [Group]) -> Elapsed {
  // However many tasks there are, they never seem slower than the slowest one.
  claim every limit: Elapsed {
    if (timed + partly_timed).all(group => group.time <= limit) { result <= limit }
  }

  var micros: i128 = 0, tasks: i128 = 0
  spec var longest = 0
  for i, group in timed + partly_timed {
    invariant 0 <= tasks and 0 <= longest and 0 <= micros <= longest * tasks
    invariant longest == 0 or (timed + partly_timed).any(each => each.time.micros() == longest)

    spec longest = max(longest, group.time.micros())
    time = i128(group.time.micros())
    if i < timed.size or time * tasks >= micros {
      micros += time * group.tasks
      tasks += group.tasks
    }
  }

  if tasks == 0 { 0s } else { 1us * Int(micros / tasks) }
}
