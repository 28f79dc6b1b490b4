// Tells how long one queue's tasks have waited. A probe only gives counts, so this assumes that
// tasks are taken oldest first.
import ./counts { Count }

// A poll, and how many of the tasks that it showed are still waiting.
data Cohort { shown: MonotonicTime, waiting: Count }

// The oldest `waiting` tasks have to be taken within `time_left`, which is negative if they're
// overdue.
pub data Deadline { waiting: Count, time_left: Duration }

pub type Backlog {
  allowed_wait: Duration,
  cohorts: List<Cohort> = [],  // oldest first, so each includes those before it
}
  claim every i in 0..@cohorts.size {
    every earlier in 0..i { @cohorts[earlier].waiting < @cohorts[i].waiting }
  }

pub fn Backlog.new(allowed_wait: Duration) -> Backlog { Backlog { allowed_wait } }

pub fn Backlog.waiting(self) -> Count { @cohorts.last()?.waiting else 0 }

// Takes in a reading, given how many tasks have arrived since the last one, however long ago that
// was.
pub fn Backlog.observe(edit self, waiting: Count, arrivals: Count, at: MonotonicTime) {
  claim @waiting() == waiting

  taken = max(@waiting() - max(waiting - arrivals, 0), 0)
  @cohorts = @cohorts
    .filter(cohort => cohort.waiting > taken)
    .map(cohort => Cohort { shown: cohort.shown, waiting: cohort.waiting - taken })
  if waiting > @waiting() { @cohorts.push(Cohort { shown: at, waiting }) }

  // One cohort stands for all the overdue tasks, so that a stalled queue can't fill the memory.
  while @cohorts.size > 1 and @time_left(@cohorts[1], at) < 0s { _ = @cohorts.remove(0) }
}

// Returns the earliest first.
pub fn Backlog.deadlines(self, at: MonotonicTime) -> List<Deadline> {
  @cohorts.map(cohort => Deadline { waiting: cohort.waiting, time_left: @time_left(cohort, at) })
}

pub fn Backlog.overdue(self, at: MonotonicTime) -> Count {
  claim result == 0
    or any deadline in @deadlines(at) { deadline.waiting == result and deadline.time_left < 0s }

  @cohorts.last_where(cohort => @time_left(cohort, at) < 0s)?.waiting else 0
}

// Waits are counted in whole milliseconds, so that the log can show the exact time that was used.
fn Backlog.time_left(self, cohort: Cohort, at: MonotonicTime) -> Duration {
  @allowed_wait - (at - cohort.shown).round_down(1ms)
}
