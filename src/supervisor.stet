// The event loop, which owns all the state.
import tasks
import ./config { Config }
import ./fleet { Fleet }
import ./processes { Processes }
import ./report { log }

// Runs the pools until the task is canceled, and then waits for every worker to leave.
pub fn run(settings: Config) {
  var workers = Fleet.new(settings.slots, settings.queues.map(queue => queue.minimum))
  var running = Processes.new(settings.queues)
  while not tasks.is_canceled() {
    running.start_admitted(edit workers)
    running.wait()
    running.reap(edit workers)
  }

  tasks.uncanceled(forever, () => drain(edit running, edit workers))
}

fn drain(edit running: Processes, edit workers: Fleet) {
  log("stopping: every worker may finish its current task")
  running.dismiss(workers.disband())
  while not running.is_empty() {
    running.wait()
    running.reap(edit workers)
  }

  log("stopped")
}
