// Reads the scaler's log back.
import time
import server/scenarios { HostProcess }

with scenarios

pub type Event =
  | started(replaces: Int?)
  | asked
  | not_asked  // the signal couldn't be sent
  | left
  | ended(is_clean: Bool)  // unasked, or it couldn't be started

pub type Subject =
  | worker(queue: Text, serial: Int, event: Event)
  | decision(queue: Text)
  | slots
  | other

pub data Entry { at: Moment, subject: Subject, line: Text }

fn read_entry(line: Str) -> Entry {
  words = line.words().list()
  at = time.parse(words[0]) else panic("no time in {line}")
  subject: Subject = match words {
    [_, "slots:", ..] => :slots
    [_, name, "worker", _, verb, ..] =>
      :worker(name.trim_suffix(":"), number_after(": worker ", line), read_event(verb, line))
    [_, name, _, "->", ..] => :decision(name.trim_suffix(":"))
    else => :other
  }

  Entry { at, subject, line }
}

fn read_event(verb: Str, line: Str) -> Event {
  match verb {
    "started," => :started(line.cut_text(", to replace worker ").1?.to_int())
    "asked" => :asked
    "couldn't" => :not_asked
    "left:" => :left
    "ended" => :ended(line.ends_with("exit code 0"))
    else => panic("no event in {line}")
  }
}

pub fn number_after(mark: Str, line: Str) -> Int {
  line.cut_text(mark).1?.cut(' ').0.to_int() else panic("no number after {mark} in {line}")
}

// What has reached standard output.
pub fn printed_log(scaler: HostProcess) -> List<Entry> {
  scaler.stdout().lines().map(line => read_entry(line))
}

// All that the scaler tried to log. If an injected fault keeps a line out, it's only lost if
// another keeps it from standard error too.
pub fn whole_log(scaler: HostProcess) -> List<Entry> {
  ended = Stdout.write_unbuffered.calls.filter(call => call.result is not none)
  lines = ended.map(call => "{call.args.data.utf8_lossy().trim_end()}")
  printed = scaler.stdout() + scaler.stderr()
  expect lines.count(line => not printed.contains(line))
    <= Stderr.write.calls.count(call => call.result is :failed(_))
  lines.map(line => read_entry(line))
}

pub fn logged(scaler: HostProcess, text: Str) -> Int { scaler.stdout().count(text) }

// How many processes the named queue has after each entry, even if they're departing. With no name,
// it counts every queue's.
pub fn process_counts(log: [Entry], name: Str? = none) -> List<Int> {
  var alive = Set<Int>(), counts = List<Int>()
  for entry in log {
    if entry.subject is :worker(queue, serial, event) and queue == (name else queue) {
      if event is :started(_) { alive.add(serial) }
      if event is :left | :ended(_) { alive.swap_remove(serial) }
    }

    counts.push(alive.size)
  }

  counts
}

pub fn processes_of(scaler: HostProcess, name: Str) -> Int {
  process_counts(printed_log(scaler), name).last() else 0
}

// Also expects each count of the slots to be of just the processes that existed then.
pub fn most_processes_at_once(scaler: HostProcess) -> Int {
  log = whole_log(scaler)
  counts = process_counts(log)
  for i, entry in log {
    if entry.subject is :slots { expect entry.line.contains(" = {counts[i]} of ") }
  }

  counts.max() else 0
}

// What the queue's workers did, each with the seconds since the log's first line. "30s 2 for 1"
// means that worker 2 started, to replace worker 1.
pub fn story(scaler: HostProcess, name: Str = "a") -> Text {
  log = printed_log(scaler)
  var events = List<Text>()
  for entry in log {
    :worker(queue, serial, event) = entry.subject else continue
    if queue != name { continue }

    what = match event {
      :started(some(replaced)) => "for {replaced}"
      :started(none) => "started"
      :asked => "asked"
      :not_asked => "not asked"
      :ended(_) => "ended"
      :left => continue
    }

    events.push("{(entry.at - log[0].at + 500ms).seconds()}s {serial} {what}")
  }

  events.join(", ")
}

// What the log gives in each "50 x 500ms = 25s of work".
pub fn task_times(scaler: HostProcess) -> List<Duration> {
  scaler.stdout().split_text(" | ").filter(part => part.ends_with(" of work")).map(part => {
    word = part.words().get(2) else panic("no task time in {part}")
    amount = word.trim_suffix("s").trim_suffix("m").to_float() else panic("not a time: {word}")
    1us * (amount * if word.ends_with("ms") { 1e3 } else { 1e6 }).round().to_int_clamped(low: 0)
  })
}
