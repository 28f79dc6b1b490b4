// The simulated machine on which the scenes run the real main, with fake programs and simulated
// time. The scripts in test/ use real processes.
import exec { Script }
import json
import server/scenarios { HostProcess, start_command, write_file }
import /src/main
import /src/meter { Counters }

with scenarios

pub const runs_until_asked = Script { steps: [:sleep(24h)] }
pub const runs_until_killed = Script { ..runs_until_asked, ignores_signals: true }

// This worker's task takes a minute from its start, whatever it's asked.
pub const busy_for_a_minute = Script { steps: [:sleep(1m)], ignores_signals: true }

// Queues a and b begin with healthy workers and broken probes.
pub fn with_machine(scene: fn()) {
  scenarios.run(main.main, autostart: false, () => {
    Exec.only_scripts = true
    for name in ["a", "b"] {
      Exec.register("work-{name}", runs_until_asked)
      break_probe(name)
    }

    scene()
  })
}

// The queue's programs are count-NAME and work-NAME.
pub fn queue(name: Str, more: Str = "") -> Text {
  `{"name":"?","probe":["count-?"],"worker":["work-?"],"target_wait_seconds":30`.replace("?", name)
    + more
    + "}"
}

// Settings for a queue whose workers are replaced. By default, one that starts at a poll is found
// to be established 15s later, and due 30s later. Neither happens just at a poll, where the time
// that the fakes take would decide it.
pub fn aging(max_age: Int = 28, minimum: Int = 1) -> Text {
  ",\"min\":{minimum},\"max_age_seconds\":{max_age},\"warm_up_seconds\":2"
}

pub fn write_config(slots: Int, queues: [Text], more: Str = "") {
  write_file("config.json", "\{\"slots\":{slots}{more},\"queues\":[{queues.join(",")}]}")
}

pub fn start_scaler(slots: Int, queues: [Text], more: Str = "") -> HostProcess {
  write_config(slots, queues, more)
  start_command("config.json")
}

pub fn starts(program: Str) -> Int { Exec.calls.count(call => call[0] == program) }

// By default nothing ever finishes, so with a task running, the backlog soon calls for every slot.
pub fn set_counters(
  name: Str,
  waiting: Int,
  running: Int = 0,
  arrived: Int = 1000,
  completed: Int = 0,
  epoch: Str = "",
) {
  output = json.encode(Counters { waiting, running, arrived, completed, epoch })
  Exec.register("count-{name}", Script { steps: [:stdout(output)] })
}

pub fn break_probe(name: Str) { Exec.register("count-{name}", Script { code: 1 }) }
