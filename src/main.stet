import cli
import error
import exec
import io
import settings
import sockets
import unix
import ./config { Config }
import ./processes
import ./report { log }
import ./supervisor

// Grows and shrinks pools of worker processes to suit their queues' backlogs.
data Options {
  config: cli.File,  // a JSON file that gives the slots and the queues
  lock: cli.File?,   // the file that stands for these slots (default: scaler.lock)
}

Options is cli.Cli { config as "CONFIG", lock as "--lock FILE" }

// A misspelled program is better reported now than at noon, when it's first needed.
fn check_programs(setup: Config) {
  for queue in setup.queues {
    for words in [queue.probe, queue.worker] {
      exec.check_exists(processes.command(words)) catch e {
        fail error.other("queue {queue.name} can't run {words[0]}: {e}")
      }
    }
  }
}

// The files that the runtime opens, with some to spare for itself and for starting a probe.
const own_files = 64
const files_for_each_probe = 8
const files_for_each_worker = 3

// If workers took all the files that the scaler may open, no probe could run. Every pool would then
// be held, and so would never give a file back.
fn fit_to_open_files(setup: Config) -> Config {
  :ok(limit, _) = Process.resource_limit(:files) else return setup
  room =
    (limit - own_files - files_for_each_probe * setup.queues.size).floor_div(files_for_each_worker)
  if room >= setup.slots { return setup }
  if room < max(setup.queues.sum(queue => queue.minimum), 1) {
    fail error.other("the limit of {limit} open files is too low for these queues")
  }

  log("using {room} of the {setup.slots} slots, since the limit on open files is {limit}")
  Config { ..setup, slots: room }
}

// Waits for any other scaler of these slots, and for any workers that a killed one left behind.
fn take_lock(path: Path) -> io.File {
  file = io.open_to_write(path)
  file.lock(wait: 0s) catch io.Error { reason: :busy, .. } {
    log("waiting for another scaler, or its workers, to let go of {path.display()}")
    file.lock()
  }

  file
}

fn main() -> u8 {
  options = cli.read<Options>("scaler") catch e { return cli.report(e) }
  wanted = settings.json_file<Config>(options.config.path()) catch e {
    return io.report(2, "scaler: {e}")
  }

  check_programs(wanted) catch e { return io.report(2, "scaler: {e}") }
  setup = fit_to_open_files(wanted) catch e { return io.report(2, "scaler: {e}") }

  lock_path: Path = options.lock?.path() else "scaler.lock"
  lock = take_lock(lock_path) catch e { return io.report(1, "scaler: {e}") }
  lock_for_workers = match Exec.from_file(lock.handle, 0) {
    :ok(conn) => conn
    :failed(reason) => return io.report(1, "scaler: can't share the lock with workers: {reason}")
  }

  (_, received) = sockets.until_signal([:term, :int, :hup], forever, () => {
    supervisor.run(setup, lock_for_workers.id())
  })

  // Nobody asked for this stop, so it mustn't look like a success.
  if received is some(:pipe) { Signals.exit_with_signal(:pipe) }
  0
}
