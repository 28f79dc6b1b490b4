// The real worker processes. Each one is in the fleet's ledger from before it starts until it, and
// all that it started, have ended.
import children { Children }
import exec
import net
import tasks
import ./config { CommandLine, Queue }
import ./fleet { Fleet, Outcome, WorkerId }
import ./report { log }

// A process that has ended, but whose slot has yet to be freed.
data Unreaped { id: WorkerId, status: exec.ExitStatus, at: MonotonicTime }

pub type Processes {
  queues: List<Queue>,
  poll_interval: Duration,
  lock: net.ConnId,
  output: exec.Stdio,
  running: Children<WorkerId>,
  unreaped: List<Unreaped> = [],
}

pub fn Processes.new(queues: [Queue], poll_interval: Duration, lock: net.ConnId) -> Processes {
  // What the workers print goes to standard error if it can, to keep it out of the log.
  output: exec.Stdio = if Exec.standard_stream(:error) is :ok(conn) {
    :conn(conn)
  } else {
    :inherit
  }

  Processes {
    queues,
    poll_interval,
    lock,
    output,
    running: Children<WorkerId>.new(max_queued_bytes: 0),
  }
}

pub fn command(words: CommandLine) -> Command { exec.any_program(words[0], words[1..]) }

// Starts every worker that the fleet has room for.
pub fn Processes.start_admitted(edit self, edit workers: Fleet) {
  claim workers.has_settings_and_decisions_of(old workers)

  // No worker is started without a slot.
  claim before Processes.start(_, _, id) { last Fleet.admit returned admitted and admitted == id }

  var last_look = Clock.monotonic()
  while not tasks.is_canceled() and workers.admit(Clock.monotonic()) is some(id) {
    @start(edit workers, id)

    // A large pool can take longer to start than a worker does to be established, so ends are
    // timed meanwhile, though not after each start, which would slow them all. Reaping one now
    // would pause its pool before the rest had started.
    if Clock.monotonic() - last_look >= @poll_interval / 4 {
      _ = tasks.within(0s, () => @running.wait())
      @note_exits()
      last_look = Clock.monotonic()
    }
  }
}

fn Processes.start(edit self, edit workers: Fleet, id: WorkerId) {
  queue = @queues[id.pool]
  options = exec.Start {
    output: @output,
    error: :inherit,
    // In a tree, a worker doesn't get the terminal's Ctrl-C, and hasn't ended until its own
    // children have. If a wrapper script exits first, or the scaler is killed, the rest are asked
    // to leave.
    group: :tree(0s),
    ends_group: :after(queue.kill_after else forever),
    parent_death_signal: :term,
    // This keeps the next scaler out for as long as the worker fills a slot.
    extra_fds: [@lock],
  }

  // A start that was canceled would kill a worker that may already have a task.
  started = tasks.uncanceled(forever, () => exec.start(command(queue.worker), options))
  match started {
    :started(child) => {
      purpose = workers.predecessor_of(id).map(serial => ", to replace worker {serial}") else ""
      log("{@name(id)} started, pid {Exec.pid(child)}{purpose}")
    }
    :not_runnable => return @release(edit workers, ended_now(id, :not_runnable))
    :failed(reason) => return @release(edit workers, ended_now(id, :failed(reason)))
  }

  // The kill is for `kill_after`.
  if not @running.add(id, started, stop: exec.StopOptions { signal: :kill }) {
    panic("the fleet never repeats an id")
  }
}

// Asks each worker to finish its current task and leave.
pub fn Processes.dismiss(edit self, ids: [WorkerId]) {
  claim before Exec.signal(_, signal, group) { signal is :term and not group }
  claim before Children<WorkerId>.set_time_limit(_, id, limit) {
    ids.has(id) and (old @queues)[id.pool].kill_after == limit
  }

  for id in ids {
    child = @running.child(id) else continue  // It has ended, and will be reaped next.

    // The signal isn't for its whole group, where it could end a program that's doing the task.
    match Exec.signal(child, :term, group: false) {
      :done => log("{@name(id)} asked to leave")
      :failed(reason) => log("{@name(id)} couldn't be asked to leave: {reason}")
    }

    if @queues[id.pool].kill_after is some(limit) { @running.set_time_limit(id, limit) }
  }
}

// Waits until a worker has ended, or the task is canceled.
pub fn Processes.wait(edit self) {
  if @unreaped.is_empty() { @running.wait() }
}

pub fn Processes.is_empty(self) -> Bool { @running.is_empty() and @unreaped.is_empty() }

// Frees the slots of the workers that have been found to have ended.
pub fn Processes.reap(edit self, edit workers: Fleet) {
  claim workers.has_settings_and_decisions_of(old workers)

  @note_exits()
  for process in replace(edit @unreaped, []) { @release(edit workers, process) }
}

fn Processes.note_exits(edit self) {
  while @running.next() is some(event) {
    :exited(id, result) = event else panic("workers have no pipes")
    @unreaped.push(ended_now(id, result.status))
  }
}

fn ended_now(id: WorkerId, status: exec.ExitStatus) -> Unreaped {
  Unreaped { id, status, at: Clock.monotonic() }
}

fn Processes.release(self, edit workers: Fleet, process: Unreaped) {
  Unreaped { id, status, at } = process
  match workers.release(id, outcome_of(status), at) {
    :asked => log("{@name(id)} left: {describe(status)}")
    :unasked => log("{@name(id)} ended unasked: {describe(status)}")
  }
}

fn Processes.name(self, id: WorkerId) -> Text { "{@queues[id.pool].name}: worker {id.serial}" }

table outcome_of(status: exec.ExitStatus) -> Outcome {
  :exited(0)                  => :clean
  :not_runnable or :failed(_) => :never_started
  else                        => :crashed
}

fn describe(status: exec.ExitStatus) -> Text {
  match status {
    :exited(code) => "exit code {code}"
    :killed(signal) => "killed by signal {signal}"
    :timed_out => "killed for taking too long"
    :not_runnable => "its program can't be run"
    :failed(reason) => "couldn't start: {reason}"
    :needs_terminal => "it needed the terminal"
    :too_large | :canceled => "stopped"
  }
}
