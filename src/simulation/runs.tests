// Runs the real planner and ledger against simulated queues, for the tests in this folder.
import /src/config { Config }
import /src/fleet { Fleet }
import /src/meter { Reading }
import /src/planner { Plan, Tracker }
import /src/report
import ./lanes { Lane, Process, Setup, tick }
import ./spells { Spell, Traffic, Turn }

pub type Run {
  pub lanes: List<Lane>,
  trackers: List<Tracker>,
  workers: Fleet,
  start: MonotonicTime,
}

pub fn Run.new(setup: Setup) -> Run { Run.of([Lane.new("only", setup)]) }

// The first queue's setup gives the slots, the poll and the window.
pub fn Run.of(lanes: [Lane]) -> Run {
  Setup { slots, poll, window, .. } = lanes[0].setup
  queues = lanes.map(lane => lane.queue)
  Run {
    lanes,
    trackers: planner.trackers_for(Config { slots, poll_interval: tick * poll, window, queues }),
    workers: Fleet.new(
      slots,
      queues.map(queue => queue.minimum),
      queues.map(queue => queue.precedence()),
    ),
    start: Clock.monotonic(),
  }
}

// Most tests have no other.
pub fn Run.first_lane(self) -> edit Lane { @lanes[0] }

fn Run.time(self) -> MonotonicTime { @start + tick * @first_lane().now }
pub fn Run.poll(edit self, is_missing: Bool = false) { @take_turns([Turn { is_missing }]) }

// Polls, and then lets the workers work until the next poll is due. Every test's decisions are
// checked on the way, by the `expect_` methods that this and `Lane.follow` call.
pub fn Run.take_turns(edit self, turns: [Turn]) {
  var readings = List<Reading?>()
  for i, turn in turns {
    at = @time()
    readings.push(@lanes[i].read(turn).map(counters => Reading { counters, at }))
  }

  were_working = @working()
  plan = planner.decide(edit @trackers, edit @workers, readings, @time())
  for i, edit lane in @lanes { lane.follow(plan, i) }
  @expect_warm_workers_to_be_kept(were_working, plan)

  for ticks in 0..@first_lane().setup.poll {
    now = @time()
    while @workers.admit(now) is some(id) { @lanes[id.pool].start(id) }
    if ticks == 0 { @expect_shortfalls_to_add_up(plan) }
    for i, edit lane in @lanes {
      lane.add(turns[i].later.get(ticks) else 0)
      lane.work(edit @workers, now)
    }
  }
}

// The workers carry on, but nothing is polled or started.
pub fn Run.pause(edit self, ticks: Int) {
  for _ in 0..ticks {
    now = @time()
    for edit lane in @lanes { lane.work(edit @workers, now) }
  }
}

fn Run.counts_toward_target(self, process: Process) -> Bool {
  not process.is_leaving and @workers.predecessor_of(process.id) is none
}

// How many of each target's workers have warmed up.
fn Run.working(self) -> List<Int> {
  @lanes.map(lane => lane.processes.count(process => {
    @counts_toward_target(process) and (process.is_busy or process.free_at <= lane.now)
  }))
}

// No decision swaps a worker that has warmed up for one that hasn't.
fn Run.expect_warm_workers_to_be_kept(self, were_working: [Int], plan: Plan) {
  for i, working in @working() { expect working >= min(were_working[i], plan.targets[i]) }
}

pub fn Run.slot_use(self) -> Text {
  report.slot_use(@workers, @lanes.map(lane => lane.queue), @time())
}

// Once all that can start have, a decision's shortfalls add up to the workers that its queue lacks.
fn Run.expect_shortfalls_to_add_up(self, plan: Plan) {
  expect @lanes.sum(lane => lane.processes.size) <= @workers.slots
  slots_line = @slot_use()
  for i, lane in @lanes {
    has = lane.processes.count(process => @counts_toward_target(process))
    need = plan.assessments[i].demand?.sizing.need else 0
    expect shortfall(lane.log[lane.log.size - 1]) == max(need - has, 0)
    if has < plan.targets[i] {
      expect slots_line.ends_with(" yet to start") and not slots_line.contains("+ 0 departing")
    }
  }
}

fn shortfall(line: Str) -> Int {
  line.split_text(" | ")
    .filter_map(part => part.strip_prefix("SHORT by ")?.cut(':').0.to_int())
    .sum()
}

pub fn Run.poll_until_all_are_taken(edit self) {
  while @lanes.any(lane => lane.counters.waiting > 0) { @take_turns(@lanes.map(_ => Turn {})) }
}

pub fn Run.play(edit self, traffic: Traffic) {
  for turn in traffic.turns(@first_lane().setup.poll) { @take_turns([turn]) }
}

pub fn Run.play_all(edit self, day: [Spell]) { @play_together([copy day]) }

// Takes a day for each queue.
pub fn Run.play_together(edit self, days: [List<Spell>]) {
  turns = days.map(day => day.flat_map(spell => spell.turns(@first_lane().setup.poll)))
  for number in 0..(turns.map(each => each.size).max() else 0) {
    @take_turns(turns.map(each => each.get(number) else Turn {}))
  }

  @poll_until_all_are_taken()
}
