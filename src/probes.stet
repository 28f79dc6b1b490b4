// Reads the queues' counters, by running each queue's probe.
import exec
import json
import tasks
import ./config { Config, Queue }
import ./meter { Counters, Reading }
import ./pauses
import ./processes
import ./report { log }

// A reading is one short line, so a probe that prints this much has gone wrong.
const max_output_bytes = 1 << 20

// A probe's output may still be passing through a helper, such as `tee`, when it exits. But every
// decision waits for one that lingers.
const longest_wait_for_helpers = 1s

// Each queue's reading, or none where it's missing.
pub type Poll = List<Reading?>

// Runs all the probes together, once in each interval, until `deliver` returns false or the task is
// canceled.
pub fn poll_regularly(settings: Config, deliver: fn(take Poll) -> Bool) {
  loop {
    at = Clock.monotonic()
    poll = tasks.map(settings.queues, queue => read(queue, time_limit: settings.poll_interval))
    if tasks.is_canceled() or not deliver(poll) { return }

    time_left = at + settings.poll_interval - Clock.monotonic()
    if tasks.sleep(max(time_left, 0s)) is not :woke { return }
  }
}

fn read(queue: Queue, time_limit: Duration) -> Reading? {
  at = Clock.monotonic()
  counters = run_probe(queue, time_limit) catch e {
    if not tasks.is_canceled() { log("{queue.name}: the probe failed: {e}") }
    return none
  }

  Reading {
    counters,
    at,
    is_time_unknown: pauses.delayed_a_reading(Clock.monotonic() - at, time_limit),
  }
}

fn run_probe(queue: Queue, time_limit: Duration) -> Counters {
  time_for_helpers = min(time_limit / 2, longest_wait_for_helpers)
  run = exec.run(
    processes.command(queue.probe),
    exec.Start { error: :inherit, group: :tree(time_for_helpers) },
    timeout: time_limit,
    max_output_bytes: max_output_bytes,
    stop: exec.StopOptions { grace: 0s },  // The other queues' decisions are waiting.
  ) catch e {
    if not only_helpers_were_cut_off(e) { fail e }

    // If that cut the counters off too, they won't decode.
    return json.decode<Counters>(e.result.unchecked_output)
  }

  reason: exec.FailureCause = match run.status {
    :exited(0) => return json.decode<Counters>(run.unchecked_output)
    :exited(code) => :exited(code)
    :killed(signal) => :killed(signal)
    else => panic("any other ending fails the run")
  }

  fail exec.RunError { path: queue.probe[0], reason, result: run }
}

// Whether the probe itself had exited with 0, when its helpers' time or the poll ran out.
fn only_helpers_were_cut_off(failure: exec.RunError) -> Bool {
  match failure.reason {
    :output_incomplete => failure.result.status is :exited(0)
    :timed_out => failure.result.stop_result is some(:exited(0))
    else => false
  }
}
