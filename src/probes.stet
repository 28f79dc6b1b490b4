// Reads the queues' counters, by running each queue's probe.
import exec
import json
import tasks
import ./config { Config, Queue }
import ./meter { Counters, Reading }
import ./processes
import ./report { log }

// A reading is one short line, so a probe that prints this much has gone wrong.
const max_output_bytes = 1 << 20

// Each queue's reading, or none where it's missing.
pub type Poll = List<Reading?>

// Runs all the probes together, once in each interval, until `deliver` returns false or the task is
// canceled.
pub fn poll_regularly(settings: Config, deliver: fn(take Poll) -> Bool) {
  loop {
    at = Clock.monotonic()
    poll = tasks.map(settings.queues, queue => read(queue, time_limit: settings.poll_interval))
    if tasks.is_canceled() or not deliver(poll) { return }

    time_left = at + settings.poll_interval - Clock.monotonic()
    if tasks.sleep(max(time_left, 0s)) is not :woke { return }
  }
}

fn read(queue: Queue, time_limit: Duration) -> Reading? {
  at = Clock.monotonic()
  counters = run_probe(queue, time_limit) catch e {
    if not tasks.is_canceled() { log("{queue.name}: the probe failed: {e}") }
    return none
  }

  // Only a pause keeps a probe much beyond its time limit, and it may have run before or after
  // that.
  Reading { counters, at, is_late: Clock.monotonic() - at > time_limit + time_limit / 10 }
}

fn run_probe(queue: Queue, time_limit: Duration) -> Counters {
  output = exec.output(
    processes.command(queue.probe),
    exec.Start { error: :inherit, group: :tree(0s) },
    timeout: time_limit,
    max_output_bytes: max_output_bytes,
    stop: exec.StopOptions { grace: 0s },  // The other queues' decisions are waiting.
  )

  json.decode<Counters>(output)
}
