import exec { FakeExec, FakeStreams, Script, Scripts }

with Exec, Scripts = FakeExec.new(), Net = FakeStreams.new()

const mail = Queue { name: "mail", probe: ["/count"], worker: ["/work"], target_wait: 30s }

test "a reading that takes a tenth longer than a probe may is marked, and keeps its start time" {
  (pause, is_marked) = each((0s, false), (5.4s, false), (5.6s, true), (1h, true))
  counters = Counters { waiting: 5, running: 0, arrived: 5, completed: 0 }
  Exec.register("/count", Script { steps: [:stdout(json.encode(counters))] })

  // The scaler is paused between noting the time and starting the probe.
  at = Clock.monotonic()
  _ = tasks.sleep(pause)
  Clock.monotonic.answer_next(at)
  expect read(mail, time_limit: 5s) == Reading { counters, at, is_time_unknown: is_marked }
}
