// Estimates one queue's rates from readings of its counters.
import json { Json }

pub type Count = Int where it >= 0

// What a queue's probe prints.
pub data Counters is Json {
  waiting: Count,    // tasks that no worker has taken yet
  running: Count,    // tasks that workers have in hand
  arrived: Count,    // tasks that were ever added
  completed: Count,  // tasks that were ever finished
  epoch: Text = "",  // changes when the counters start again, to show a reset that they've outgrown
}

pub data Reading { counters: Counters, at: MonotonicTime }

// A reading is only trusted if it carries on from the one before. After a reset it's `settling` for
// a whole window, since small counters could reset again and outgrow their old values unseen.
pub type Trust = trusted | missing | reset | no_baseline | settling

// A number of polls.
pub type Window = Int where it >= 1

pub data Rates {
  arrivals: F64,        // per second
  completions: F64,     // per second
  task_time: Duration,  // how long a task keeps a worker busy, or 0s until that's been seen
}

// The time between two readings.
data Span { seconds: F64, arrived: Count, completed: Count }

// Some finished tasks, and the time that workers spent on them.
data Batch {
  busy_seconds: F64,
  completed: Count,
  in_hand: Count,       // tasks that had some of that time, but will be counted in a later batch
  was_backed_up: Bool,  // tasks waited throughout its last span, so no worker sat idle unseen
}

// Forgetting a batch loses part of the time of the tasks that it left in hand. With this many
// later tasks for each of those, that takes at most a quarter off a steady task time.
const tasks_for_each_in_hand = 4.0

// Only a measured span moves the windows on, so an outage never looks like a quiet spell.
pub type Meter {
  window: Window,
  pub readonly baseline: Reading? = none,
  busy_at_baseline: Count = 0,
  pub readonly last_seen: Counters? = none,  // unlike the baseline, this outlasts a gap
  pub readonly spans_to_settle: Count = 0,
  spans: List<Span> = [],
  // A span in which nothing finished makes no batch. So the task time is still known after an idle
  // night, and is right for tasks that outlast the window.
  batches: List<Batch> = [],
  unfinished_seconds: F64 = 0.0,
}
  claim if @baseline is some(reading) { @last_seen == reading.counters }

pub fn Meter.new(window: Window) -> Meter { Meter { window } }

// Takes in the result of one poll. `workers` is how many processes the queue has.
pub fn Meter.observe(edit self, reading: Reading?, workers: Count) -> Trust {
  claim if result is :trusted {
    carries_on(old @baseline, reading) and old @spans_to_settle == 0
  }

  claim @baseline is none or @baseline == reading
  claim @last_seen == (reading?.counters else old @last_seen)
  claim if old @last_seen is some(earlier) and reading is some(later) {
    (result is :reset) == not follows(earlier, later.counters)
  }

  // Nothing is measured across a gap or a reset.
  claim if not carries_on(old @baseline, reading) {
    identical(@spans, old @spans)
      and identical(@batches, old @batches)
      and identical(@unfinished_seconds, old @unfinished_seconds)
  }

  previous = @baseline.take()
  latest = reading else return :missing

  // A reset reading isn't a baseline either. It may be a probe's passing zeros, and the way back up
  // would then look like a flood of work.
  if replace(edit @last_seen, latest.counters) is some(seen) and has_reset(seen, latest.counters) {
    @spans_to_settle = @window
    return :reset
  }

  // A worker may have fetched several tasks ahead, but is only busy once.
  busy_before = replace(edit @busy_at_baseline, min(latest.counters.running, workers))
  @baseline = latest
  start = previous else return :no_baseline
  if latest.at <= start.at { return :no_baseline }

  span = Span {
    seconds: (latest.at - start.at).float_seconds(),
    arrived: latest.counters.arrived - start.counters.arrived,
    completed: latest.counters.completed - start.counters.completed,
  }

  busy_workers = (F64(busy_before) + F64(@busy_at_baseline)) / 2.0
  @add_span(span, busy_workers, latest.counters.waiting)
  if @spans_to_settle == 0 { return :trusted }

  @spans_to_settle -= 1
  :settling
}

// Whether both readings arrived, in order, with no sign of a reset between them.
pub spec fn carries_on(previous: Reading?, latest: Reading?) -> Bool {
  previous is some(a) and latest is some(b) and a.at < b.at and follows(a.counters, b.counters)
}

spec fn follows(a: Counters, b: Counters) -> Bool {
  a.arrived <= b.arrived and a.completed <= b.completed and a.epoch == b.epoch
}

fn has_reset(earlier: Counters, later: Counters) -> Bool {
  later.arrived < earlier.arrived
    or later.completed < earlier.completed
    or later.epoch != earlier.epoch
}

// How many tasks `latest` shows to have arrived since the last reading, even across a gap. After a
// reset, only those that came since then are known.
pub fn Meter.new_arrivals(self, latest: Counters) -> Count {
  if @last_seen is some(seen) and not has_reset(seen, latest) {
    return latest.arrived - seen.arrived
  }

  latest.arrived
}

fn Meter.add_span(edit self, span: Span, busy_workers: F64, waiting: Count) {
  push_recent(edit @spans, span, @window)
  @unfinished_seconds += busy_workers * span.seconds
  if span.completed > 0 {
    @add_batch(Batch {
      busy_seconds: replace(edit @unfinished_seconds, 0.0),
      completed: span.completed,
      in_hand: @busy_at_baseline,
      was_backed_up: waiting > span.arrived,
    })
  }
}

// A task time that's too short would let workers go that can't be replaced in time.
fn Meter.add_batch(edit self, batch: Batch) {
  @batches.push(batch)

  var kept = 0, completed = 0.0
  for each in reverse @batches {
    // Tasks that ran between polls seem to have taken no time, so a backlog is timed by itself.
    is_stale = kept >= @window or (batch.was_backed_up and not each.was_backed_up)
    if is_stale and completed >= F64(each.in_hand) * tasks_for_each_in_hand { break }

    kept += 1
    completed += F64(each.completed)
  }

  @batches.remove_range(0, @batches.size - kept)
}

// Adds an item, and forgets the oldest if there are then more than `window`.
pub fn push_recent<T>(edit items: List<T>, take item: T, window: Window) {
  items.push(item)
  if items.size > window { _ = items.remove(0) }
}

pub fn Meter.rates(self) -> Rates {
  if @spans.is_empty() {
    return Rates { arrivals: 0.0, completions: 0.0, task_time: 0s }
  }

  seconds = @spans.sum(span => span.seconds)
  Rates {
    arrivals: @spans.sum(span => F64(span.arrived)) / seconds,
    completions: @spans.sum(span => F64(span.completed)) / seconds,
    task_time: @task_time(),
  }
}

// This counts only the time that workers were busy. Dividing by the whole pool would make idle
// workers look slow, and so call for more of them.
fn Meter.task_time(self) -> Duration {
  busy_seconds = @batches.sum(batch => batch.busy_seconds) + @unfinished_seconds

  // Until the first task is done, all the work so far stands for one.
  completed = if @batches.is_empty() { 1.0 } else { @batches.sum(batch => F64(batch.completed)) }
  Duration.from_float_seconds(busy_seconds / completed) else forever
}
