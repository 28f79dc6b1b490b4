import cli
import error
import exec
import io
import settings
import sockets
import ./config { Config }
import ./processes
import ./report { log }
import ./supervisor

// Grows and shrinks pools of worker processes to suit their queues' backlogs.
data Options {
  config: cli.File,  // a JSON file that gives the slots and the queues
  lock: cli.File?,   // the file that stands for these slots (default: scaler.lock)
}

Options is cli.Cli { config as "CONFIG", lock as "--lock FILE" }

// A misspelled program is better reported now than at noon, when it's first needed.
fn check_programs(setup: Config) {
  for queue in setup.queues {
    for words in [queue.probe, queue.worker] {
      exec.check_exists(processes.command(words)) catch e {
        fail error.other("queue {queue.name} can't run {words[0]}: {e}")
      }
    }
  }
}

// Waits for any other scaler of these slots, and for any workers that a killed one left behind.
fn take_lock(path: Path) -> io.File {
  file = io.open_to_write(path)
  file.lock(wait: 0s) catch io.Error { reason: :busy, .. } {
    log("waiting for another scaler, or its workers, to let go of {path.display()}")
    file.lock()
  }

  file
}

fn main() -> u8 {
  options = cli.read<Options>("scaler") catch e { return cli.report(e) }
  setup = settings.json_file<Config>(options.config.path()) catch e {
    return io.report(2, "scaler: {e}")
  }

  check_programs(setup) catch e { return io.report(2, "scaler: {e}") }

  lock_path: Path = options.lock?.path() else "scaler.lock"
  lock = take_lock(lock_path) catch e { return io.report(1, "scaler: {e}") }
  lock_for_workers = match Exec.from_file(lock.handle, 0) {
    :ok(conn) => conn
    :failed(reason) => return io.report(1, "scaler: can't share the lock with workers: {reason}")
  }

  (_, received) = sockets.until_signal([:term, :int, :hup], forever, () => {
    supervisor.run(setup, lock_for_workers.id())
  })

  // Nobody asked for this stop, so it mustn't look like a success.
  if received is some(:pipe) { Signals.exit_with_signal(:pipe) }
  0
}
