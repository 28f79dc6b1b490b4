// The scaler starts, stops, checks its config and takes its lock. scenes/ has the other tests that
// run main, in a file for each subject.
import server/scenarios { CommandResult, run_command, start_command, wait }
import ./scenes/log { logged }
import ./scenes/machine {
  busy_for_a_minute, queue, start_scaler, starts, with_machine, write_config,
}

with scenarios

test "the minimums start at once, and leave when the scaler is stopped" {
  with_machine(() => {
    scaler = start_scaler(5, [queue("a", `,"min":2`), queue("b", `,"min":1`)])
    wait(1s)
    expect starts("work-a") == 2 and starts("work-b") == 1

    scaler.signal(each(:term, :int, :hup))
    expect scaler.wait_for_exit(1s) == 0
    expect logged(scaler, "asked to leave") == 3 and logged(scaler, " left: ") == 3
  })
}

test "whenever a stop comes among the starts, none is logged as a failure, and all are asked to leave" {
  with_machine(() => {
    scaler = start_scaler(300, [queue("a", `,"min":300`)])
    wait(200ms + 500us * each(0..10))
    scaler.signal(each(:term, :int, :hup))
    expect scaler.wait_for_exit(5s) == 0
    expect logged(scaler, "unasked") == 0 and logged(scaler, "couldn't") == 0

    started = starts("work-a")
    expect 0 < started < 300 and logged(scaler, " started, ") == started
    expect logged(scaler, "asked to leave") == started and logged(scaler, " left: ") == started
  })
}

test "a worker gets to finish its task" {
  with_machine(() => {
    Exec.register("work-a", busy_for_a_minute)
    scaler = start_scaler(1, [queue("a", `,"min":1`)])
    wait(1s)
    scaler.signal(:term)
    expect scaler.wait_for_exit(58s) is none
    expect scaler.wait_for_exit(2s) == 0
    expect logged(scaler, "a: worker 1 left: exit code 0") == 1
  })
}

test "a worker is only killed if its queue sets a limit, which counts from when it's asked" {
  with_machine(() => {
    Exec.register("work-a", busy_for_a_minute)
    scaler = start_scaler(1, [queue("a", `,"min":1,"kill_after_seconds":10`)])
    wait(20s)
    scaler.signal(:term)
    expect scaler.wait_for_exit(9s) is none
    expect scaler.wait_for_exit(2s) == 0
    expect logged(scaler, "a: worker 1 left: killed for taking too long") == 1
  })
}

test "a bad config starts nothing" {
  with_machine(() => {
    expect run_command("config.json").exit_code == 2

    write_config(1, [queue("a", `,"min":1,"warmup":3`)])
    expect run_command("config.json").exit_code == 2

    write_config(8, [queue("a", `,"weight":0`)])
    expect run_command("config.json") == CommandResult {
      exit_code: 2,
      stderr: "scaler: \"config.json\":1: weight must be 1 to 100\n",
    }

    write_config(4, [queue("a", `,"max_age_seconds":0`)])
    refusal = run_command("config.json")
    expect refusal.exit_code == 2 and refusal.stderr.contains("max_age_seconds")

    write_config(1, [queue("a", `,"min":1`), queue("c")])
    expect run_command("config.json") == CommandResult {
      exit_code: 2,
      stderr: "scaler: queue c can't run count-c: no such file or folder\n",
    }

    expect Exec.calls.is_empty()
  })
}

test "a config is refused with its mistake" {
  run_as_written()  // The test above already damages configs.
  (queues, mistake) = each<(List<Text>, Str)>(
    ([queue("a", `,"min":2`), queue("b", `,"min":2`)], "minimums"),
    ([queue("a").replace("work-a", "./no-such-worker")], "no-such-worker"),
    ([queue("a", `,"warmup":3`)], "allowed"),
  )

  with_machine(() => {
    write_config(3, queues)
    refusal = run_command("config.json")
    expect refusal.exit_code == 2 and refusal.stdout == "" and refusal.stderr.contains(mistake)
  })
}

test "a second scaler waits until the first one's workers have gone" {
  with_machine(() => {
    Exec.register("work-a", busy_for_a_minute)
    first = start_scaler(2, [queue("a", `,"min":2`)])
    wait(1s)
    second = start_command("config.json")
    wait(1s)
    first.signal(:term)
    wait(55s)
    expect starts("work-a") == 2 and logged(second, "waiting for another scaler") == 1

    wait(5s)
    expect first.exit_code() == 0 and starts("work-a") == 4
  })
}

test "scalers with different locks run side by side" {
  with_machine(() => {
    _ = start_scaler(1, [queue("a", `,"min":1`)])
    _ = start_command("config.json --lock other.lock")
    wait(1s)
    expect starts("work-a") == 2
  })
}
