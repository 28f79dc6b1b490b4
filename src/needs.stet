// Remembers how many workers one queue has needed lately, so that its pool isn't shrunk at a lull.
import ./counts { Count, Window }

pub data Need { workers: Count, is_trusted: Bool }

pub type RecentNeeds {
  pub readonly window: Window,
  pub readonly all: ProofOnly<List<Need>> = proof_only([]),  // one for each poll so far
  greatest: List<Count> = [0],  // from each trusted poll until the next
}
  claim 0 < @greatest.size <= @window
  claim every at in 0..@all.size {
    age = trusted_polls_after(@all, at)
    if age < @window {
      age < @greatest.size and @greatest[@greatest.size - 1 - age] >= @all[at].workers
    }
  }

pub fn RecentNeeds.new(window: Window) -> RecentNeeds { RecentNeeds { window } }

// Only a trusted poll moves the window on, but any poll's need is kept.
pub fn RecentNeeds.add(edit self, need: Need) {
  claim @all == old @all + [need] and @window == old @window

  @all = proof_only(@all + [need])
  if need.is_trusted { counts.push_recent(edit @greatest, 0, @window) }
  edit latest = @greatest[@greatest.size - 1]
  latest = max(latest, need.workers)
}

pub fn RecentNeeds.peak(self) -> Count {
  claim @are_within(result)

  @greatest.max() else 0
}

// Whether this many workers meet each need that's had less than a window of trusted polls after it.
pub spec fn RecentNeeds.are_within(self, workers: Int) -> Bool {
  every at in 0..@all.size {
    if trusted_polls_after(@all, at) < @window { @all[at].workers <= workers }
  }
}

spec fn trusted_polls_after(needs: [Need], at: Int) -> Int {
  require 0 <= at < needs.size

  needs[at + 1..].count(need => need.is_trusted)
}
