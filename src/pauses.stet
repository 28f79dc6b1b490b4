// Tells when the scaler has been paused, so that the pause isn't counted as task time. A task can
// seem longer by the whole time between two polls and by a probe's, so both limits here are well
// short of two intervals.

// A poll counts as missed once it's over half an interval late.
pub fn missed_a_poll(since_last_reading: Duration, poll_interval: Duration) -> Bool {
  allowed_lateness = poll_interval / 2
  since_last_reading > poll_interval + allowed_lateness
}

// Only a pause keeps a reading well beyond its probe's time limit, and the probe may then have run
// before or after that pause.
pub fn delayed_a_reading(time_taken: Duration, time_limit: Duration) -> Bool {
  allowed_overrun = time_limit / 10
  time_taken > time_limit + allowed_overrun
}
