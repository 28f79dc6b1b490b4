// Tells when one queue's new workers keep crashing, so that it doesn't sit on slots that it can't
// use.
import ./counts { Count }
import ./fleet { FormerWorker, Pool }
import ./sizing { Timing }

const failed_polls_when_crashing = 3

pub type Crashes {
  pub readonly time_to_establish: Duration,  // how long a worker has to live to be established
  last_poll: MonotonicTime? = none,
  // The polls at which a start had failed, since a worker last became established.
  pub readonly failed_polls: Count = 0,
}

pub fn Crashes.new(timing: Timing) -> Crashes {
  Crashes { time_to_establish: timing.warm_up + timing.poll_interval * 2 }
}

// Takes in what has become of the pool's workers since the last poll.
pub fn Crashes.observe(edit self, pool: Pool, now: MonotonicTime) {
  if pool.lineup().any(worker => @is_newly_established(worker.started, now))
      or pool.departing.any(worker => @is_newly_established(worker.started, now))
      or pool.ended.any(each => @is_newly_established(each.started, each.last_alive())) {
    @failed_polls = 0
  }

  if pool.ended.any(each => @is_failed_start(each)) { @failed_polls += 1 }
  @last_poll = now
}

// How many workers the queue may compete for as others do, or none if it isn't crashing.
pub fn Crashes.ration(self, pool: Pool, now: MonotonicTime) -> Count? {
  if @failed_polls < failed_polls_when_crashing { return none }

  established = pool.active.count(worker => @is_established(worker.started, now))
  max(established + 1, pool.minimum)
}

pub fn Crashes.is_established(self, started: MonotonicTime, at: MonotonicTime) -> Bool {
  at - started >= @time_to_establish
}

fn Crashes.is_newly_established(self, started: MonotonicTime, at: MonotonicTime) -> Bool {
  @is_established(started, at) and not @is_established(started, @last_poll else started)
}

fn Crashes.is_failed_start(self, worker: FormerWorker) -> Bool {
  worker.cause is :unasked
    and worker.outcome is not :clean
    and not @is_established(worker.started, worker.last_alive())
}
