// These tests run the real main with fake programs and simulated time. The scripts in test/ use
// real processes.
import exec { Script }
import server/scenarios { CommandResult, HostProcess, run_command, start_command, wait, write_file }

with scenarios

// The queue's programs are count-NAME and work-NAME.
fn queue(name: Str, more: Str = "") -> Text {
  `{"name":"?","probe":["count-?"],"worker":["work-?"],"target_wait_seconds":30`.replace("?", name)
    + more
    + "}"
}

fn write_config(slots: Int, queues: [Text]) {
  write_file("config.json", "\{\"slots\":{slots},\"queues\":[{queues.join(",")}]}")
}

fn with_machine(scene: fn()) {
  scenarios.run(main, autostart: false, () => {
    Exec.only_scripts = true
    for name in ["a", "b"] {
      Exec.register("work-{name}", Script { steps: [:sleep(24h)] })
      Exec.register("count-{name}", Script { code: 1 })
    }

    scene()
  })
}

fn start_scaler(slots: Int, queues: [Text]) -> HostProcess {
  write_config(slots, queues)
  start_command("config.json")
}

fn starts(program: Str) -> Int { Exec.calls.count(call => call[0] == program) }
fn logged(scaler: HostProcess, text: Str) -> Int { scaler.stdout().count(text) }

// This worker's task takes a minute from its start, whatever it's asked.
const busy_for_a_minute = Script { steps: [:sleep(1m)], ignores_signals: true }

test "the minimums start at once, and leave when the scaler is stopped" {
  with_machine(() => {
    scaler = start_scaler(5, [queue("a", `,"min":2`), queue("b", `,"min":1`)])
    wait(1s)
    expect starts("work-a") == 2 and starts("work-b") == 1

    scaler.signal(each(:term, :int, :hup))
    expect scaler.wait_for_exit(1s) == 0
    expect logged(scaler, "asked to leave") == 3 and logged(scaler, " left: ") == 3
  })
}

test "a worker gets to finish its task" {
  with_machine(() => {
    Exec.register("work-a", busy_for_a_minute)
    scaler = start_scaler(1, [queue("a", `,"min":1`)])
    wait(1s)
    scaler.signal(:term)
    expect scaler.wait_for_exit(58s) is none
    expect scaler.wait_for_exit(2s) == 0
    expect logged(scaler, "a: worker 1 left: exit code 0") == 1
  })
}

test "a worker is only killed if its queue sets a limit, which counts from when it's asked" {
  with_machine(() => {
    Exec.register("work-a", busy_for_a_minute)
    scaler = start_scaler(1, [queue("a", `,"min":1,"kill_after_seconds":10`)])
    wait(20s)
    scaler.signal(:term)
    expect scaler.wait_for_exit(9s) is none
    expect scaler.wait_for_exit(2s) == 0
    expect logged(scaler, "a: worker 1 left: killed for taking too long") == 1
  })
}

test "a bad config starts nothing" {
  with_machine(() => {
    expect run_command("config.json").exit_code == 2

    write_config(1, [queue("a", `,"min":1,"warmup":3`)])
    expect run_command("config.json").exit_code == 2

    write_config(1, [queue("a", `,"min":1`), queue("c")])
    expect run_command("config.json") == CommandResult {
      exit_code: 2,
      stderr: "scaler: queue c can't run count-c: no such file or folder\n",
    }

    expect Exec.calls.is_empty()
  })
}
