// Divides the slots among the queues that compete for them.

// Linux can't run more processes than this.
pub const max_slots = 1 << 22

pub type Slots = Int where 0 <= it <= max_slots
pub type Priority = Int where -100 <= it <= 100
pub type Weight = Int where 1 <= it <= 100

// How much a queue matters when the slots run out.
pub data Precedence { priority: Priority = 0, weight: Weight = 1 }

// One queue's place in the line for the next slot.
pub data Rank {
  tier: Int,  // the lowest goes first, whatever its precedence
  precedence: Precedence,
  extra: Int,  // the workers that it has above its minimum
}

pub fn Rank.is_ahead_of(self, other: Rank) -> Bool {
  if @tier != other.tier { return @tier < other.tier }
  if @precedence.priority != other.precedence.priority {
    return @precedence.priority > other.precedence.priority
  }

  // This compares each one's extra workers divided by its weight, with no rounding.
  @extra * other.precedence.weight < other.extra * @precedence.weight
}

// What one queue asks for.
pub data Bid {
  minimum: Slots,
  current: Slots,  // what the last division gave it
  wanted: Slots,
  spare: Slots = 0,       // how many of those it doesn't need, and only keeps in case work returns
  is_held: Bool = false,  // its readings can't be trusted, so it may really want any number
  ration: Int? = none,    // if its new workers keep crashing, any beyond this many come last of all
  precedence: Precedence = Precedence {},
}
  where minimum <= current and minimum + spare <= wanted,
    minimum <= (ration else minimum),
    ration != 0

spec fn Bid.is_within_ration(self, workers: Int) -> Bool { workers <= (@ration else workers) }

// Returns each bid's number of slots.
pub fn divide(bids: [Bid], slots: Slots) -> List<Slots> {
  proved require bids.sum(bid => bid.current) <= slots
  claim result.size == bids.size and result.sum() <= slots
  claim every i in 0..bids.size {
    bids[i].minimum
      <= result[i]
      <= max(bids[i].wanted, if bids[i].is_held { bids[i].current } else { 0 })
  }

  claim result.sum() == slots or every i in 0..bids.size { result[i] >= bids[i].wanted }
  claim if bids.all(bid => not bid.is_held) { is_fair(bids, slots, result) }

  // No queue keeps a spare worker while another lacks one that it needs, within any ration.
  claim if bids.all(bid => not bid.is_held) {
    (every i in 0..bids.size {
      result[i] >= bids[i].wanted - bids[i].spare or not bids[i].is_within_ration(result[i] + 1)
    }) or (every i in 0..bids.size { result[i] <= bids[i].wanted - bids[i].spare })
  }

  // No queue has more than both its minimum and one worker while another that needs one has none.
  claim if bids.all(bid => not bid.is_held) {
    (every i in 0..bids.size { result[i] > 0 or bids[i].wanted == bids[i].spare })
      or (every i in 0..bids.size { result[i] <= max(bids[i].minimum, 1) })
  }

  // Nor while a higher priority that isn't crashing lacks a worker that it needs.
  claim if bids.all(bid => not bid.is_held) {
    every low in 0..bids.size {
      every high in 0..bids.size {
        if bids[high].precedence.priority > bids[low].precedence.priority
            and bids[high].ration is none
            and result[high] < bids[high].wanted - bids[high].spare {
          result[low] <= max(bids[low].minimum, 1)
        }
      }
    }
  }

  // No queue goes beyond its ration while another lacks any slot that it wants within its own.
  claim if bids.all(bid => not bid.is_held) {
    (every i in 0..bids.size {
      result[i] >= bids[i].wanted or not bids[i].is_within_ration(result[i] + 1)
    }) or (every i in 0..bids.size { bids[i].is_within_ration(result[i]) })
  }

  // A held queue loses nothing.
  claim every i in 0..bids.size {
    if bids[i].is_held { result[i] >= bids[i].current }
  }

  // Nor does another lose a slot that it would have kept, whatever the held queues really want.
  claim every truth: List<Bid> {
    every ideal: List<Slots> {
      if could_be(bids, truth) and is_fair(truth, slots, ideal) {
        every i in 0..bids.size { result[i] >= min(bids[i].current, ideal[i]) }
      }
    }
  }

  if bids.all(bid => not bid.is_held) { return divide_fairly(bids, slots) }

  // The others do best if every held queue turns out to be idle. They only give up the slots that
  // they'd lose even then.
  hopeful =
    bids.map(bid => if bid.is_held { Bid { ..bid, wanted: bid.minimum, spare: 0 } } else { bid })
  best_case = divide_fairly(hopeful, slots)

  // A queue never gets less because others go idle.
  prove every truth: List<Bid> {
    every ideal: List<Slots> {
      every i in 0..bids.size {
        if could_be(bids, truth) and is_fair(truth, slots, ideal) and not bids[i].is_held {
          best_case[i] >= ideal[i]
        }
      }
    }
  }

  floors: List<Slots> = List.filled_by(bids.size, i => {
    if bids[i].is_held { bids[i].current } else { min(bids[i].current, best_case[i]) }
  })

  top_up(floors, bids, slots)
}

fn divide_fairly(bids: [Bid], slots: Slots) -> List<Slots> {
  proved require bids.sum(bid => bid.minimum) <= slots
  claim is_fair(bids, slots, result)

  top_up(bids.map(bid => bid.minimum), bids, slots)
}

// Whether `truth` is what the bids might have been if every reading had arrived.
pub spec fn could_be(bids: [Bid], truth: [Bid]) -> Bool {
  truth.size == bids.size and every i in 0..bids.size {
    truth[i].minimum == bids[i].minimum
      and truth[i].precedence == bids[i].precedence
      and (bids[i].is_held or asks_the_same(truth[i], bids[i]))
  }
}

spec fn asks_the_same(a: Bid, b: Bid) -> Bool {
  a.wanted == b.wanted and a.spare == b.spare and a.ration == b.ration
}

// Whether `shares` is the right division of the slots.
pub spec fn is_fair(bids: [Bid], slots: Int, shares: [Slots]) -> Bool {
  shares.size == bids.size
    and shares.sum() <= slots
    and (every i in 0..bids.size { bids[i].minimum <= shares[i] <= bids[i].wanted })
    // No slot is left over while a queue goes short.
    and (shares.sum() == slots or every i in 0..bids.size { shares[i] == bids[i].wanted })
    // A queue that goes short has no better right to any extra slot than the queue that got it.
    and (every short in 0..bids.size {
      every other in 0..bids.size {
        if shares[short] < bids[short].wanted and shares[other] > bids[other].minimum {
          goes_first(bids, other, shares[other] - 1, short, shares[short])
        }
      }
    })
}

// A slot goes to the earlier round, then by precedence, and then to the earlier queue.
spec fn goes_first(bids: [Bid], a: Int, a_has: Int, b: Int, b_has: Int) -> Bool {
  require 0 <= a < bids.size and 0 <= b < bids.size

  a_round = bids[a].round_of(a_has + 1)
  b_round = bids[b].round_of(b_has + 1)
  if a_round != b_round { return a_round < b_round }

  a_extra = a_has - bids[a].minimum
  b_extra = b_has - bids[b].minimum
  precedes(bids[a].precedence, a_extra, bids[b].precedence, b_extra, wins_ties: a <= b)
}

// The higher priority goes first, and then the fewer workers above the minimum for each unit of
// weight.
pub spec fn precedes(
  a: Precedence,
  a_extra: Int,
  b: Precedence,
  b_extra: Int,
  wins_ties: Bool,
) -> Bool {
  if a.priority != b.priority { return a.priority > b.priority }
  if a_extra * b.weight == b_extra * a.weight { return wins_ties }
  a_extra * b.weight < b_extra * a.weight
}

// The round in which the queue's nth worker gets its slot, as the README numbers them. The first is
// for the minimums.
spec fn Bid.round_of(self, nth: Int) -> Int {
  if not @is_within_ration(nth) { return 5 }
  if nth > @wanted - @spare { return 4 }
  if nth > 1 { 3 } else { 2 }
}

// Hands out the slots that `floors` leaves over, one at a time.
fn top_up(floors: [Slots], bids: [Bid], slots: Slots) -> List<Slots> {
  proved require floors.size == bids.size and floors.sum() <= slots
  claim result.size == bids.size and result.sum() <= slots
  claim every i in 0..bids.size { floors[i] <= result[i] <= max(floors[i], bids[i].wanted) }
  claim result.sum() == slots or every i in 0..bids.size { result[i] >= bids[i].wanted }
  claim is_in_turn(floors, bids, result)

  var shares = copy floors, free = slots - floors.sum()
  while free > 0 {
    invariant shares.size == bids.size and free >= 0 and shares.sum() + free == slots

    next = next_in_turn(bids, shares) else break
    shares[next] += 1
    free -= 1
  }

  shares
}

spec fn is_in_turn(floors: [Slots], bids: [Bid], shares: [Slots]) -> Bool {
  floors.size == bids.size and shares.size == bids.size and every short in 0..bids.size {
    every other in 0..bids.size {
      if shares[short] < bids[short].wanted and shares[other] > floors[other] {
        goes_first(bids, other, shares[other] - 1, short, shares[short])
      }
    }
  }
}

// Returns the position of the bid that gets the next slot, or none if nobody wants one.
fn next_in_turn(bids: [Bid], shares: [Slots]) -> Size? {
  require shares.size == bids.size
  claim match result {
    none => every i in 0..bids.size { shares[i] >= bids[i].wanted }
    some(next) => next < bids.size
      and shares[next] < bids[next].wanted
      and every i in 0..bids.size {
        if shares[i] < bids[i].wanted { goes_first(bids, next, shares[next], i, shares[i]) }
      }
  }

  var best: Size? = none
  for at, bid in bids {
    if shares[at] >= bid.wanted { continue }
    if best is some(rival)
        and not bid.rank(shares[at]).is_ahead_of(bids[rival].rank(shares[rival])) {
      continue
    }

    best = at
  }

  best
}

fn Bid.rank(self, share: Slots) -> Rank {
  Rank { tier: Int(@tier(share)), precedence: @precedence, extra: share - @minimum }
}

type Tier = first_worker | needed | spare | beyond_ration

// What the bid's next slot would be to it.
fn Bid.tier(self, share: Slots) -> Tier {
  if @ration is some(most) and share >= most { return :beyond_ration }
  if share >= @wanted - @spare { return :spare }
  if share == 0 { :first_worker } else { :needed }
}
