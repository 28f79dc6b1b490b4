// The operator's config file. Its rules are all tested as it's read.
import json { Json }
import time
import ./counts { Window }
import ./shares { Precedence, Priority, Slots, Weight }
import ./sizing { Timing }

pub data Config {
  slots: Slots,
  poll_interval: Period = 5s,
  window: Window = 12,
  queues: List<Queue>,
}
  where not queues.is_empty(), "there has to be a queue",
    Set.of(queues.map(queue => queue.name)).size == queues.size, "two queues have the same name",
    queues.sum(queue => queue.minimum) <= slots, "the minimums add up to more than the slots"

pub Config is Json {
  poll_interval as "poll_seconds"
  window as "window_polls"
}

pub data Queue {
  name: Name,
  probe: CommandLine,
  worker: CommandLine,
  minimum: Slots = 0,
  maximum: Slots? = none,
  priority: Priority = 0,
  weight: Weight = 1,
  target_wait: Period,
  warm_up: Delay = 0s,
  kill_after: Period? = none,  // how long a worker may take to leave
  max_age: Period? = none,     // how long a worker may live before it's due to be replaced
} where minimum <= (maximum else minimum), "min is above max"

pub Queue is Json {
  minimum as "min"
  maximum as "max"
  target_wait as "target_wait_seconds"
  warm_up as "warm_up_seconds"
  kill_after as "kill_after_seconds"
  max_age as "max_age_seconds"
}

pub fn Queue.timing(self, poll_interval: Period) -> Timing {
  Timing { target_wait: @target_wait, warm_up: @warm_up, poll_interval }
}

pub fn Queue.precedence(self) -> Precedence { Precedence { priority: @priority, weight: @weight } }

pub spec fn Queue.has_precedence(self, precedence: Precedence) -> Bool {
  precedence.priority == @priority and precedence.weight == @weight
}

pub spec fn Queue.allows(self, workers: Int) -> Bool {
  if @maximum is some(most) { workers <= most } else { true }
}

pub type Name = Text
  where not it.is_blank() and it.chars.all(c => not c.is_unsafe_to_print()),
    "must be one line of printable text"

// A program and its arguments.
pub type CommandLine = List<Text> where not it.is_empty(), "must name a program"

pub type Period = time.Seconds where 0s < it <= forever, "must be above 0, and at most 1000000000"
pub type Delay = time.Seconds where 0s <= it <= forever, "must be from 0 to 1000000000"
