// Three queues compete through generated loads and builds, and plain models follow the log.
import exec { Script }
import server/scenarios { HostProcess, wait }
import ./log { Event, most_processes_at_once, number_after, process_counts, whole_log }
import ./machine { break_probe, queue, set_counters, start_scaler, with_machine }

with scenarios

// What the log says of one worker.
data Life { serial: Int, started: Moment, is_asked: Bool = false, ended: Moment? = none }

// What the log says of one queue so far.
data History {
  minimum: Int,
  priority: Int,
  time_to_establish: Duration,
  lives: List<Life> = [],
  has_failed: Bool = false,         // since the last poll
  failed_polls: List<Moment> = [],  // those at which a start had failed since the poll before
  decision: Text = "",              // the last one
  ration: Int? = none,              // all that it could compete for then, if it was crashing
}

fn History.target(self) -> Int { number_after(" -> ", @decision) }
fn History.need(self) -> Int { number_after(" | needs ", @decision) }

fn History.read_event(edit self, at: Moment, serial: Int, event: Event) {
  if event is :started(_) { @lives.push(Life { serial, started: at }) }
  edit life = @lives.first_where(each => each.serial == serial) else {
    @has_failed = true  // It couldn't be started.
    return
  }

  if event is :asked { life.is_asked = true }
  if event is :left | :ended(_) { life.ended = at }
  if event is :ended(is_clean) and not is_clean and at - life.started < @time_to_establish {
    @has_failed = true
  }
}

// Works out from the whole history whether the queue is crashing, in the README's words.
fn History.read_decision(edit self, at: Moment, decision: Str) {
  if replace(edit @has_failed, false) { @failed_polls.push(at) }
  established = @lives.filter(life => life.started + @time_to_establish <= (life.ended else at))
  count = @failed_polls.count(poll => {
    established.all(life => life.started + @time_to_establish <= poll)
  })

  staying = established.count(life => life.ended is none and not life.is_asked)
  @ration = if count >= 3 { max(staying + 1, @minimum) } else { none }
  @decision = decision
  expect decision.contains("| its new workers keep crashing") == (@ration is not none)
}

fn expect_no_slot_to_be_wasted(queues: [History], slots: Int) {
  if queues.any(each => each.decision.contains("won't shrink")) { return }

  if queues.any(each => each.need() > each.target()) {
    expect queues.sum(each => each.target()) == slots
  }

  if queues.any(each => min(each.need(), each.ration else slots) > each.target()) {
    for each in queues { expect each.target() <= (each.ration else slots) }
  }
}

fn expect_nobody_to_be_passed_over(queues: [History]) {
  if queues.any(each => each.decision.contains("won't shrink")) { return }

  for given in queues.filter(each => each.target() > max(each.minimum, 1)) {
    for short in queues.filter(each => each.need() > each.target()) {
      expect short.target() > 0
      expect short.priority <= given.priority or short.ration is not none
    }
  }
}

fn expect_higher_priorities_to_add_up(queues: [History]) {
  for short in queues.filter(each => each.decision.contains(" slots are assigned")) {
    above = queues.filter(each => each.priority > short.priority).sum(each => each.target())
    expect short.decision.contains(
      if above == 0 { "assigned |" } else { "assigned, {above} to higher priorities |" }
    )
  }
}

type Seconds = Int where 0 <= it <= 20
type Few = Int where 0 <= it <= 2
type Build = healthy | unrunnable | crashes(Seconds) | quits(Seconds)
type Load = swamped | idle | unreadable

// Departing workers take their time, so slots don't only change hands at polls.
fn Build.script(self) -> Script {
  match self {
    :healthy => Script { steps: [:sleep(30s)], ignores_signals: true }
    :unrunnable => Script { runnable: false }
    :crashes(after) => Script { code: 1, steps: [:sleep(1s * after)], ignores_signals: true }
    :quits(after) => Script { steps: [:sleep(1s * after)] }
  }
}

// Each stage lasts for four polls.
data Rival {
  minimum: Few,
  warm_up: Few,
  priority: Few,
  extra_weight: Few,
  stages: [(Build, Load); 4],
}

const rival_names = ["a", "b", "c"]

fn rival_at(name: Str) -> Int {
  rival_names.find(name) else panic("no rival is called {name}")
}

fn Rival.history(self) -> History {
  History {
    minimum: @minimum,
    priority: @priority,
    time_to_establish: 1s * @warm_up + 500ms + 2 * 5s,
  }
}

// `settings` is added to each queue's config, and `more` to the scaler's.
fn play_rivals(rivals: [Rival], slots: Int, settings: Str = "", more: Str = "") -> HostProcess {
  for name in rival_names {
    Exec.register("work-{name}", Build.healthy.script())
    set_counters(name, waiting: 500, running: 8)
  }

  // The half second keeps a worker from being established just as it ends, or just at a poll.
  scaler = start_scaler(
    slots,
    List.filled_by(rivals.size, i => {
      Rival { minimum, warm_up, priority, extra_weight, .. } = rivals[i]
      precedence = ",\"priority\":{priority},\"weight\":{1 + extra_weight}"
      queue(
        rival_names[i],
        ",\"min\":{minimum},\"warm_up_seconds\":{warm_up}.5{precedence}{settings}",
      )
    }),
    more,
  )

  wait(1s)
  for stage in 0..4 {
    for i, name in rival_names {
      (build, load) = rivals[i].stages[stage]
      Exec.register("work-{name}", build.script())
      match load {
        :swamped => set_counters(name, waiting: 500, running: 8)
        :idle => set_counters(name, waiting: 0)
        :unreadable => break_probe(name)
      }
    }

    wait(20s)
  }

  scaler
}

test "whatever becomes of their workers, no queue takes a slot from one with a better right" (
  rivals: [Rival; 3],
) {
  with_machine(() => {
    slots = 7
    scaler = play_rivals(rivals, slots)
    var queues = rivals.map(rival => rival.history())
    for entry in whole_log(scaler) {
      match entry.subject {
        :decision(name) => queues[rival_at(name)].read_decision(entry.at, entry.line)
        :worker(name, serial, event) => queues[rival_at(name)].read_event(entry.at, serial, event)
        :slots => {
          expect_no_slot_to_be_wasted(queues, slots)
          expect_nobody_to_be_passed_over(queues)
          expect_higher_priorities_to_add_up(queues)
        }
        :other => {}
      }
    }

    expect most_processes_at_once(scaler) <= slots
  })
}

// A plain model of one queue's replacements, which follows the log. Workers go by their serials.
data Relay {
  history: History,
  due: Int? = none,  // the worker that was due at the last poll
  successor: Int? = none,
  replaced: Int? = none,   // the last one that was, until it has ended
  to_ask: List<Int> = [],  // those that the last poll has yet to ask to leave
  is_paused: Bool = false,
}

// Oldest first.
fn Relay.staying(self) -> List<Life> {
  @history.lives.filter(
    life => life.ended is none and not life.is_asked and not @to_ask.has(life.serial)
  )
}

fn Relay.counted(self) -> List<Life> { @staying().filter(life => @successor != life.serial) }

// Its processes, and those that it lacks within any ration.
fn Relay.slots_wanted(self) -> Int {
  target = @history.target()
  lacks = max(min(target, @history.ration else target) - @counted().size, 0)
  @history.lives.count(life => life.ended is none) + lacks
}

fn Relay.needs_only_a_slot(self) -> Bool {
  @due is not none and @successor is none and @replaced is none and not @is_paused
}

fn Relay.end_replacement(edit self) {
  @due = none
  @successor = none
}

fn Relay.read_decision(edit self, at: Moment, decision: Str, max_age: Duration) {
  @history.read_decision(at, decision)
  @is_paused = false
  target = @history.target()
  oldest = @staying().first_where(life => at - life.started >= max_age)
  @due = if target > 0 { oldest?.serial } else { none }

  successor = @staying().first_where(life => @successor == life.serial) else return
  if at - successor.started >= @history.time_to_establish or target == 0 {
    @to_ask.push(oldest?.serial else panic("nobody is old enough to have a successor"))
    @replaced = oldest?.serial
    @end_replacement()
  }
}

fn Relay.read_event(edit self, at: Moment, serial: Int, event: Event) {
  if event is :started(some(replaced)) {
    expect @due == replaced and @needs_only_a_slot()
    @successor = serial
  }

  if event is :asked {
    expect @to_ask.first() == serial
    _ = @to_ask.remove(0)
  }

  if event is :left and @replaced == serial { @replaced = none }
  if event is :ended(_) {
    @is_paused = true
    if @due == serial or @successor == serial { @end_replacement() }
  }

  @history.read_event(at, serial, event)
}

// Once every queue has its target, successors make way, and then each pool's newest leave.
fn finish_poll(edit queues: List<Relay>, slots: Int) {
  missing = max(queues.sum(each => each.slots_wanted()) - slots, 0)
  successors = queues.filter_map(each => each.successor).sorted()
  for edit each in queues {
    if each.successor is some(serial) and successors.last_items(missing).has(serial) {
      each.end_replacement()
    }

    for i, life in each.counted() {
      if i >= each.history.target() { each.to_ask.push(life.serial) }
    }
  }
}

fn expect_nobody_to_be_forgotten(queues: [Relay], slots: Int, line: Str) {
  expect queues.all(each => each.to_ask.is_empty())

  waiting = queues.count(each => each.needs_only_a_slot())
  expect line.contains(" replacement") == (waiting > 0)
  if waiting > 0 {
    expect line.contains("| {waiting} replacement")
      and queues.sum(each => each.slots_wanted()) >= slots
  }
}

test "whatever the load, the slots and their fates, workers are replaced as the model says" (
  rivals: [Rival; 3],
  age: Seconds,
  extra_slots: [Few; 2],
  extra_polls: Few,
) {
  with_machine(() => {
    // Each pool may have three workers, so there may be too few slots, just enough or some to
    // spare.
    slots = 7 + extra_slots.sum()
    settings = ",\"max\":3,\"max_age_seconds\":{age}.5"
    scaler = play_rivals(rivals, slots, settings, ",\"window_polls\":{1 + extra_polls}")
    var queues = rivals.map(rival => Relay { history: rival.history() })
    for entry in whole_log(scaler) {
      match entry.subject {
        :decision(name) => {
          queues[rival_at(name)].read_decision(entry.at, entry.line, 1s * age + 500ms)
          if rival_names.last() == name { finish_poll(edit queues, slots) }
        }
        :worker(name, serial, event) => queues[rival_at(name)].read_event(entry.at, serial, event)
        :slots => expect_nobody_to_be_forgotten(queues, slots, entry.line)
        :other => {}
      }
    }

    expect most_processes_at_once(scaler) <= slots
  })
}

// Its target never changes and there's room, so no worker leaves but for its age.
test "however long its workers take to leave, replacing them gives a pool one extra process at most" (
  rivals: [Rival; 3],
  age: Seconds,
) {
  with_machine(() => {
    fixed = rivals.map(rival => Rival { ..rival, minimum: 2 })
    scaler = play_rivals(fixed, slots: 100, settings: ",\"max\":2,\"max_age_seconds\":{age}.5")
    entries = whole_log(scaler)
    for name in rival_names {
      expect process_counts(entries, name).all(count => count <= 3)
    }
  })
}
