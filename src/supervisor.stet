// The event loop, which owns all the state. The probes run in a task beside it, so that a slow one
// never keeps a slot from being reused.
import net
import queue
import tasks
import ./config { Config }
import ./fleet { Fleet }
import ./planner { Tracker }
import ./probes { Poll }
import ./processes { Processes }
import ./report { log }

type Supervisor { settings: Config, trackers: List<Tracker>, workers: Fleet, running: Processes }
  // Each pool goes with its own queue in the config, and never has a target above that one's `max`.
  claim @trackers.size == @settings.queues.size and @workers.pools.size == @settings.queues.size
  claim @workers.slots == @settings.slots
  claim every i, each in @settings.queues {
    @trackers[i].is_for(each, @settings) and each.allows(@workers.pools[i].target)
  }

// Scales the pools until the task is canceled, and then waits for every worker to leave.
pub fn run(settings: Config, lock: net.ConnId) {
  var supervisor = Supervisor {
    settings,
    trackers: planner.trackers_for(settings),
    workers: Fleet.new(
      settings.slots,
      settings.queues.map(each => each.minimum),
      settings.queues.map(each => each.precedence()),
    ),
    running: Processes.new(settings.queues, settings.poll_interval, lock),
  }

  queue.Queue<Poll>.new(1).with_handle(
    polls => tasks.all(
      () => supervisor.scale(() => queue.pop(polls)),
      () => probes.poll_regularly(settings, poll => queue.put(polls, poll)),
    )
  )

  tasks.uncanceled(forever, () => supervisor.drain())
}

// Until the scaler stops, the minimums and precedences that the ledger keeps to are the config's.
spec fn Supervisor.follows_config(self) -> Bool {
  every i, each in @settings.queues {
    @workers.pools[i].minimum == each.minimum and each.has_precedence(@workers.pools[i].precedence)
  }
}

fn Supervisor.scale(edit self, next_poll: concurrent fn() -> tasks.Next<Poll>) {
  proved require @follows_config()

  @running.start_admitted(edit @workers)
  loop {
    (_, next) = tasks.race(() => @running.wait(), next_poll)
    @running.reap(edit @workers)
    if tasks.is_canceled() { return }

    if next is :ok(poll) { @decide(poll) }
    @running.start_admitted(edit @workers)
    if next is :ok(_) {
      log(report.slot_use(@workers, @settings.queues, Clock.monotonic()))
    }
  }
}

fn Supervisor.decide(edit self, poll: Poll) {
  proved require @follows_config()
  claim @follows_config()

  // The workers that the ledger marks as departing are the ones that are dismissed.
  claim after planner.decide returned plan { Processes.dismiss(ids: plan.leaving) called }
  claim before Processes.dismiss(_, ids) {
    last planner.decide returned plan and plan.leaving == ids
  }

  plan = planner.decide(edit @trackers, edit @workers, poll, Clock.monotonic())
  for i, each in @settings.queues {
    log(
      report.decision(
        each,
        plan.assessments[i],
        plan.targets[i],
        plan.seated[i],
        @settings.slots,
        plan.assigned_above(each.priority),
      )
    )
  }

  @running.dismiss(plan.leaving)
}

fn Supervisor.drain(edit self) {
  claim Fleet.disband called
  claim after Fleet.disband returned ids { Processes.dismiss(ids: ids) called }
  claim before Processes.dismiss(_, ids) {
    last Fleet.disband returned everyone and everyone == ids
  }

  log("stopping: every worker may finish its current task")
  @running.dismiss(@workers.disband())
  while not @running.is_empty() {
    @running.wait()
    @running.reap(edit @workers)
  }

  log("stopped")
}
