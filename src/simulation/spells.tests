// The traffic that a simulated queue gets, and the ranges that tests draw their settings from.

pub type Few = Int where 1 <= it <= 10
pub type Several = Int where 1 <= it <= 40
pub type Many = Int where 1 <= it <= 200
pub type WarmUp = Int where 0 <= it <= 30
pub type Extra = Int where 0 <= it <= 40
pub type Minimum = Int where 0 <= it <= 2

// What a reset does to the counters. The tasks themselves stay as they are.
pub type Reset =
  | zeroed
  | recounted  // `arrived` starts again from the tasks that the queue has
  | completed_only
  | epoch_only
  | passing_zeros(polls: Few)  // the probe prints nothing but zeros, and then carries on as before

// What happens to a queue from just before one poll until the next.
pub data Turn {
  reset: Reset? = none,
  tasks: Int = 0,
  is_missing: Bool = false,
  later: List<Int> = [],  // the tasks that arrive at each tick after the poll
}

// A batch is followed by some quiet polls, and a stream has tasks arrive before each of its polls.
// A burst is a batch that comes between two polls, and a trickle brings a task every few ticks.
pub type Traffic =
  | batch(tasks: Many, polls: Several)
  | stream(tasks: Few, polls: Several)
  | gap(tasks: Few)
  | burst(tasks: Many, ticks_after_a_poll: Few, polls: Several)
  | trickle(ticks_apart: Few, polls: Several)

pub fn Traffic.turns(self, poll: Int) -> List<Turn> {
  match self {
    :batch(tasks, polls) => [Turn { tasks }] + List.filled(polls - 1, Turn {})
    :stream(tasks, polls) => List.filled(polls, Turn { tasks })
    :gap(tasks) => [Turn { tasks, is_missing: true }]
    :burst(tasks, ticks, polls) =>
      [Turn { later: List.filled(ticks % poll, 0) + [tasks] }] + List.filled(polls - 1, Turn {})
    :trickle(ticks_apart, polls) => List.filled_by(polls, number => Turn {
      later: List.filled_by(poll, ticks => if (number * poll + ticks) % ticks_apart == 0 {
        1
      } else {
        0
      }),
    })
  }
}

// Some traffic, which may follow a reset.
pub data Spell { reset: Reset?, traffic: Traffic }

pub fn Spell.turns(self, poll: Int) -> List<Turn> {
  var turns = @traffic.turns(poll)
  turns[0].reset = @reset
  turns
}
