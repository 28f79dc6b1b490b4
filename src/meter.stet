// Estimates one queue's rates from readings of its counters.
import json { Json }
import ./counts { Count, Window }
import ./pauses
import ./stopwatch { Stopwatch }

// What a queue's probe prints.
pub data Counters is Json {
  waiting: Count,    // tasks that no worker has taken yet
  running: Count,    // tasks that workers have in hand
  arrived: Count,    // tasks that were ever added
  completed: Count,  // tasks that were ever finished
  epoch: Text = "",  // changes when the counters start again, to show a reset that they've outgrown
}

fn Counters.are_zeros(self) -> Bool {
  @waiting == 0 and @running == 0 and @arrived == 0 and @completed == 0
}

pub data Reading {
  counters: Counters,
  at: MonotonicTime,              // when its probe was started
  is_time_unknown: Bool = false,  // the scaler was paused, so the probe may have run much later
}

// A reading is only trusted if it carries on from the one before. After a reset it's `settling` for
// a whole window, since small counters could reset again and outgrow their old values unseen.
pub type Trust = trusted | missing | reset | no_baseline | settling

pub data Rates {
  arrivals: F64,        // per second
  forecast: F64,        // the arrivals to expect from now on, per second
  completions: F64,     // per second
  task_time: Duration,  // how long a task keeps a worker busy, or 0s until that's been seen
}

// The time between two readings.
data Span { elapsed: Duration, arrived: Count, completed: Count }

// How many tasks would arrive in `time`, at this span's rate.
fn Span.arrivals_in(self, time: Duration) -> F64 {
  F64(@arrived) * F64(time.micros()) / F64(@elapsed.micros())
}

// How many tasks one worker has in hand.
type Fetched = Int where it >= 1

// Only a measured span moves the windows on, so an outage never looks like a quiet spell.
pub type Meter {
  pub readonly window: Window,
  poll_interval: Duration,
  pub readonly polls: ProofOnly<List<Reading?>> = proof_only([]),  // all that it has observed
  pub readonly baseline: Reading? = none,
  pub readonly last_seen: Counters? = none,  // unlike the baseline, this outlasts a gap
  last_seen_at: MonotonicTime? = none,
  pub readonly spans_to_settle: Count = 0,
  before_reset: Counters? = none,  // until the totals are back at these
  spans: List<Span> = [],
  most_fetched: Fetched = 1,
  stopwatch: Stopwatch,
}
  claim if @baseline is some(reading) {
    @last_seen == reading.counters and @last_seen_at == reading.at
  }
  claim @last_seen == latest_counters(@polls)
  claim if @polls.size == 0 or @polls[@polls.size - 1] is none { @baseline is none }

  // After a reset, it takes one poll to get a baseline, and then a window of spans to settle.
  claim every at in 0..@polls.size {
    polls_since = @polls.size - 1 - at
    polls_to_go = @spans_to_settle + if @baseline is none { 1 } else { 0 }
    if shows_reset(@polls, at) { polls_since + polls_to_go >= 1 + @window }
  }

pub fn Meter.new(window: Window, poll_interval: Duration) -> Meter {
  Meter { window, poll_interval, stopwatch: Stopwatch.new(window) }
}

// Takes in the result of one poll. `workers` is how many processes the queue has, of which
// `starting` are within their warm-up.
pub fn Meter.observe(edit self, reading: Reading?, workers: Count, starting: Count = 0) -> Trust {
  claim @window == old @window and @polls == old @polls + [reading]
  claim if is_in_doubt(@polls, @window) { result is not :trusted }

  // Trust returns after exactly a window of spans, however many gaps are among them.
  claim (result is :trusted) == (carries_on(old @baseline, reading) and old @spans_to_settle == 0)
  claim @spans_to_settle == match result {
    :reset => @window
    :settling => old @spans_to_settle - 1
    :trusted | :missing | :no_baseline => old @spans_to_settle
  }

  claim (result is :trusted | :settling) == carries_on(old @baseline, reading)
  claim @baseline == if result is :reset { none } else { reading }
  claim @last_seen == (reading?.counters else old @last_seen)
  claim (result is :reset) == shows_reset(@polls, @polls.size - 1)

  // No rate is measured across a gap or a reset, and the task time stays as it was.
  claim if not carries_on(old @baseline, reading) {
    identical(@spans, old @spans) and @stopwatch.has_same_timings(old @stopwatch)
  }

  trust = @trust_in(reading)
  if reading is some(latest) {
    if trust is :reset {
      @before_reset = @last_seen
      @stopwatch.lose_track()
    } else {
      busy = @count_busy(latest.counters.running, workers, starting)
      @measure(latest, busy, has_baseline: trust is not :no_baseline)
    }
  }

  // This comes last, since the steps above compare the reading with the one before.
  @remember(reading, trust)
  trust
}

fn Meter.trust_in(self, reading: Reading?) -> Trust {
  latest = reading else return :missing
  if @last_seen is some(seen) and has_reset(seen, latest.counters) { return :reset }

  previous = @baseline else return :no_baseline
  if latest.at <= previous.at { return :no_baseline }
  if @spans_to_settle > 0 { :settling } else { :trusted }
}

// A worker may have fetched several tasks ahead, but is only busy once. A starting one may be ready
// early, but only counts if the others couldn't have all the tasks.
fn Meter.count_busy(edit self, running: Count, workers: Count, starting: Count) -> Count {
  if workers > 0 {
    @most_fetched = max(@most_fetched, running.ceil_div(workers))
  }

  ready = max(workers - starting, running.ceil_div(@most_fetched))
  min(min(running, workers), ready)
}

// Adds the time since the last reading to the rates and the task time, as far as it can be relied
// on. There has been no reset in that time.
fn Meter.measure(edit self, latest: Reading, busy: Count, has_baseline: Bool) {
  claim if not has_baseline {
    identical(@spans, old @spans) and @stopwatch.has_same_timings(old @stopwatch)
  }

  span = @span_to(latest)
  is_back = @is_back(latest.counters)
  if is_back { @before_reset = none }

  gives_rates = has_baseline and not is_back
  if gives_rates { counts.push_recent(edit @spans, span, @window) }

  if gives_rates and not @was_paused(span, latest) {
    was_backed_up = latest.counters.waiting > span.arrived
    @stopwatch.measure(span.elapsed, span.completed, busy, was_backed_up)
  } else {
    @stopwatch.skip(span.elapsed, span.completed, busy)
    if not latest.is_time_unknown { @stopwatch.pick_up_new_tasks(busy) }
  }
}

// From the last reading that arrived, even across a gap. The first reading's is empty.
fn Meter.span_to(self, latest: Reading) -> Span {
  seen = @last_seen else latest.counters
  Span {
    elapsed: max(latest.at - (@last_seen_at else latest.at), 0s),
    arrived: latest.counters.arrived - seen.arrived,
    completed: latest.counters.completed - seen.completed,
  }
}

// Whether the scaler was paused between the baseline and `latest`, or while it took either.
fn Meter.was_paused(self, span: Span, latest: Reading) -> Bool {
  pauses.missed_a_poll(span.elapsed, @poll_interval)
    or (@baseline?.is_time_unknown else false)
    or latest.is_time_unknown
}

fn Meter.remember(edit self, reading: Reading?, trust: Trust) {
  proved require trust == @trust_in(reading)

  @polls = proof_only(@polls + [reading])
  if reading is some(latest) {
    @last_seen = latest.counters
    @last_seen_at = latest.at
  }

  // A reset reading isn't a baseline, since it may be a probe's passing zeros.
  @baseline = if trust is :reset { none } else { reading }
  if trust is :reset { @spans_to_settle = @window }
  if trust is :settling { @spans_to_settle -= 1 }
}

// Whether both readings arrived, in order, with no sign of a reset between them.
pub spec fn carries_on(previous: Reading?, latest: Reading?) -> Bool {
  previous is some(a) and latest is some(b) and a.at < b.at and follows(a.counters, b.counters)
}

// Whether the last of `polls` is too close to a gap or a reset for its pool to shrink. That's so of
// a missing reading and the next, and of a reset, the next reading and a whole window after that.
pub spec fn is_in_doubt(polls: [Reading?], window: Int) -> Bool {
  any at in 0..polls.size {
    (polls[at] is none and polls.size <= at + 2)
      or (shows_reset(polls, at) and polls.size <= at + window + 2)
  }
}

spec fn shows_reset(polls: [Reading?], at: Int) -> Bool {
  0 <= at < polls.size
    and polls[at] is some(later)
    and latest_counters(polls[..at]) is some(earlier)
    and not follows(earlier, later.counters)
}

spec fn latest_counters(polls: [Reading?]) -> Counters? {
  if polls.size == 0 { return none }
  if polls[polls.size - 1] is some(reading) { return reading.counters }
  latest_counters(polls[..polls.size - 1])
}

spec fn follows(a: Counters, b: Counters) -> Bool {
  a.arrived <= b.arrived and a.completed <= b.completed and a.epoch == b.epoch
}

fn has_reset(earlier: Counters, later: Counters) -> Bool {
  later.arrived < earlier.arrived
    or later.completed < earlier.completed
    or later.epoch != earlier.epoch
}

// Whether `latest` is the first reading to have the totals from before a reset again. They may have
// only been hidden, and the way back up would then look like a flood of work.
fn Meter.is_back(self, latest: Counters) -> Bool {
  @before_reset is some(before) and not has_reset(before, latest)
}

// Whether `latest` may be a probe's passing zeros, and not an empty queue.
pub fn Meter.doubts_zeros(self, latest: Counters) -> Bool {
  latest.are_zeros()
    and (@spans_to_settle > 0 or (@last_seen is some(seen) and has_reset(seen, latest)))
}

// How many tasks `latest` shows to have arrived since the last reading, even across a gap or
// passing zeros. A total that has started again may count older tasks too, so it shows none.
pub fn Meter.new_arrivals(self, latest: Counters) -> Count {
  seen = @last_seen else return 0
  if has_reset(seen, latest) { return 0 }
  if @before_reset is some(before) and @is_back(latest) {
    return latest.arrived - max(before.arrived, seen.arrived)
  }

  if seen.are_zeros() { 0 } else { latest.arrived - seen.arrived }
}

pub fn Meter.rates(self) -> Rates {
  if @spans.is_empty() {
    return Rates { arrivals: 0.0, forecast: 0.0, completions: 0.0, task_time: 0s }
  }

  seconds = @spans.sum(span => span.elapsed.float_seconds())
  Rates {
    arrivals: @spans.sum(span => F64(span.arrived)) / seconds,
    forecast: @repeatable_arrivals() / seconds,
    completions: @spans.sum(span => F64(span.completed)) / seconds,
    task_time: @stopwatch.task_time,
  }
}

// The window's arrivals, with its busiest span counted at the rate of the next busiest, since that
// one may have been a batch that won't come again.
fn Meter.repeatable_arrivals(self) -> F64 {
  if @window == 1 { return @spans.sum(span => F64(span.arrived)) }

  var others = @spans.sorted_by(span => span.arrivals_in(1s))
  busiest = others.pop() else return 0.0
  next = others.last() else return 0.0
  others.sum(span => F64(span.arrived)) + next.arrivals_in(busiest.elapsed)
}
