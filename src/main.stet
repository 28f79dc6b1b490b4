import cli
import error
import exec
import io
import settings
import sockets
import ./config { Config }
import ./processes
import ./supervisor

// Grows and shrinks pools of worker processes to suit their queues' backlogs.
data Options {
  config: cli.File,  // a JSON file that gives the slots and the queues
}

Options is cli.Cli { config as "CONFIG" }

// A misspelled program is better reported now than at noon, when it's first needed.
fn check_programs(setup: Config) {
  for queue in setup.queues {
    for words in [queue.probe, queue.worker] {
      exec.check_exists(processes.command(words)) catch e {
        fail error.other("queue {queue.name} can't run {words[0]}: {e}")
      }
    }
  }
}

fn main() -> u8 {
  options = cli.read<Options>("scaler") catch e { return cli.report(e) }
  setup = settings.json_file<Config>(options.config.path()) catch e {
    return io.report(2, "scaler: {e}")
  }

  check_programs(setup) catch e { return io.report(2, "scaler: {e}") }

  _ = sockets.until_signal([:term, :int, :hup], forever, () => supervisor.run(setup))
  0
}
