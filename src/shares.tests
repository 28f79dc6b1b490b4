fn bid(minimum: Slots, wanted: Slots) -> Bid { Bid { minimum, current: minimum, wanted } }

test "each queue gets what it wants when there's room" {
  expect divide([bid(1, 3), bid(0, 0), bid(2, 4)], 10) == [3, 0, 4]
  expect divide([], 10).is_empty()
}

test "minimums come before any extra" {
  expect divide([bid(0, 100), bid(3, 3), bid(2, 2)], 6) == [1, 3, 2]
  expect divide([bid(0, 100), bid(3, 9)], 3) == [0, 3]
}

test "the extra slots are shared evenly, and a small request is met in full" {
  expect divide([bid(4, 100), bid(0, 100), bid(0, 1)], 11) == [7, 3, 1]
}

test "an odd slot goes to the earlier queue" { expect divide([bid(0, 9), bid(0, 9)], 5) == [3, 2] }

test "a queue's first worker comes before any other's extra, while the slots last" {
  expect divide([bid(1, 9), bid(0, 9)], 2) == [1, 1]
  expect divide([bid(1, 9), bid(0, 0), bid(0, 9), bid(0, 9)], 2) == [1, 0, 1, 0]
}

test "a queue that needs no worker has no right to a first one" {
  expect divide([Bid { minimum: 0, current: 1, wanted: 1, spare: 1 }, bid(1, 9)], 2) == [0, 2]
}

fn running(current: Slots, wanted: Slots) -> Bid { Bid { minimum: 0, current, wanted } }
fn held(current: Slots, wanted: Slots) -> Bid { Bid { minimum: 0, current, wanted, is_held: true } }

test "a held queue keeps its slots, however much another wants them" {
  expect divide([running(1, 100), held(7, 0)], 8) == [1, 7]
}

test "a held queue grows into free slots, but takes none from another" {
  expect divide([held(1, 100), running(5, 5)], 8) == [3, 5]
}

test "a queue doesn't pay for slots that a held queue might have given up" {
  expect divide([running(2, 4), running(4, 4), held(4, 4)], 10) == [2, 4, 4]
}

test "the other queues still share while one is held" {
  expect divide([running(0, 100), running(8, 100), held(2, 2)], 10) == [3, 5, 2]
}

test "spare workers are kept only in slots that nobody needs" {
  idle = Bid { minimum: 1, current: 5, wanted: 5, spare: 4 }
  expect divide([idle, running(1, 1)], 6) == [5, 1]
  expect divide([idle, running(1, 4)], 6) == [2, 4]
  expect divide([idle, running(1, 100)], 6) == [1, 5]
}

fn crashing(ration: Slots, wanted: Slots) -> Bid { Bid { minimum: 0, current: 0, wanted, ration } }

test "a crashing queue competes for its ration, and no more" {
  expect divide([crashing(1, 100), bid(0, 100)], 12) == [1, 11]
  expect divide([crashing(5, 100), bid(0, 100)], 6) == [3, 3]
  expect divide([bid(1, 100), crashing(1, 100)], 2) == [1, 1]
  expect divide([Bid { ..crashing(3, 2), spare: 2 }, bid(0, 100)], 6) == [0, 6]
}

test "beyond its ration, a crashing queue gets only the slots that nobody else wants" {
  idle = Bid { minimum: 0, current: 5, wanted: 5, spare: 5 }
  expect divide([crashing(1, 100), idle], 6) == [1, 5]
  expect divide([crashing(1, 100), idle], 8) == [3, 5]
  expect divide([crashing(1, 100), Bid { ..idle, ration: 5 }], 6) == [1, 5]
}

test "crashing queues share the last slots evenly, needed or not" {
  expect divide([crashing(1, 100), crashing(1, 100), bid(0, 2)], 9) == [4, 3, 2]
  expect divide([crashing(3, 100), crashing(1, 100)], 8) == [4, 4]
  expect divide([crashing(1, 100), Bid { ..crashing(1, 4), spare: 4 }], 6) == [3, 3]
}

test "a crashing queue that's held keeps its slots, and gives up none for another that's held" {
  expect divide([Bid { ..held(4, 100), ration: 1 }, running(4, 100)], 8) == [4, 4]
  expect divide([Bid { ..running(4, 100), ration: 1 }, held(4, 100)], 8) == [4, 4]
  expect divide([Bid { ..running(4, 100), ration: 1 }, running(2, 100), held(2, 2)], 8) == [1, 5, 2]
}

fn Bid.with_priority(self, priority: Priority) -> Bid {
  Bid { ..self, precedence: Precedence { ..@precedence, priority } }
}

fn Bid.with_weight(self, weight: Weight) -> Bid {
  Bid { ..self, precedence: Precedence { ..@precedence, weight } }
}

const swamped = bid(0, 1000)

test "a higher priority gets all that it needs, but for the minimums and first workers" {
  expect divide([swamped.with_weight(100), swamped.with_priority(1)], 8) == [1, 7]
  expect divide([bid(3, 100).with_priority(-1), swamped], 8) == [3, 5]
  expect divide([swamped, bid(0, 2).with_priority(1)], 8) == [6, 2]
}

test "first workers go by priority and then by listing, whatever the weights" {
  expect divide([swamped, swamped.with_weight(50), swamped.with_priority(1)], 2) == [1, 0, 1]
}

test "a high priority's spare workers come after a low one's needed, and before its spare" {
  idle = Bid { minimum: 0, current: 0, wanted: 5, spare: 5 }
  expect divide([idle.with_priority(1), bid(0, 4)], 6) == [2, 4]
  expect divide([idle, idle.with_priority(1)], 6) == [1, 5]
}

test "equal priorities share the slots above their minimums by weight, exactly" {
  expect divide([swamped.with_weight(3), swamped], 8) == [6, 2]
  expect divide([swamped, swamped.with_weight(3)], 8) == [2, 6]
  expect divide([bid(2, 100), swamped.with_weight(3)], 12) == [5, 7]
  expect divide([swamped.with_weight(99), swamped.with_weight(100)], 3) == [1, 2]
  expect divide([swamped.with_weight(99), swamped.with_weight(100)], 199) == [99, 100]
  expect divide([swamped.with_weight(99), swamped.with_weight(100)], 200) == [100, 100]
}

test "beyond its ration, a crashing queue's precedence only counts against other crashing queues" {
  expect divide([crashing(1, 100).with_priority(100), swamped], 8) == [1, 7]
  expect divide([crashing(1, 100), crashing(1, 100).with_priority(1)], 8) == [1, 7]
  expect divide([crashing(1, 100), crashing(1, 100).with_weight(3)], 8) == [2, 6]
}

test "no priority takes slots from a held queue, or for one" {
  expect divide([held(8, 0).with_priority(-100), swamped.with_priority(100)], 8) == [8, 0]
  expect divide([running(8, 100), held(0, 100).with_priority(100)], 8) == [8, 0]
  expect divide([running(4, 100), held(4, 0), bid(0, 4).with_priority(1)], 8) == [4, 4, 0]
}

test "a higher priority still takes slots from a lower one while a third queue is held" {
  expect divide([running(6, 100), held(2, 0), swamped.with_priority(1)], 8) == [1, 2, 5]
}

type Few = Int where 0 <= it <= 3
type Several = Int where 0 <= it <= 20

// Each number is on top of those that it has to include. There are few priorities, so that they
// tie.
data Request {
  minimum: Few,
  needed: Several,
  spare: Few,
  ration: Few?,
  priority: Few,
  weight: Weight,
}

fn Request.bid(self) -> Bid {
  Bid {
    minimum: @minimum,
    current: @minimum,
    wanted: @minimum + @needed + @spare,
    spare: @spare,
    ration: @ration.map(extra => max(@minimum, 1) + extra),
    precedence: Precedence { priority: @priority - 1, weight: @weight },
  }
}

// Plays the README's rounds one after another. Fractions this small are told apart by floats.
fn play_rounds(bids: [Bid], slots: Int) -> List<Int> {
  var given: List<Int> = bids.map(bid => Int(bid.minimum))
  for round in 2..=5 {
    limits = bids.map(bid => {
      rationed = min(bid.wanted, bid.ration else bid.wanted)
      needed = min(bid.wanted - bid.spare, rationed)
      [min(needed, 1), needed, rationed, bid.wanted][round - 2]
    })

    while given.sum() < slots {
      next = List.filled_by(bids.size, i => i).filter(i => given[i] < limits[i]).min_by(i => {
        Precedence { priority, weight } = bids[i].precedence
        (-priority, F64(given[i] - bids[i].minimum) / F64(weight), i)
      }) else break

      given[next] += 1
    }
  }

  given
}

test "the slots go out as if the rounds were played one after another" (
  requests: [Request; 4],
  extra_slots: (Several, Several),
) {
  bids = requests.map(request => request.bid())
  slots = bids.sum(bid => bid.minimum) + extra_slots.0 + extra_slots.1
  expect divide(bids, slots).map(share => Int(share)) == play_rounds(bids, slots)
}
