import ./shares { Bid }

fn Fleet.of_equals(slots: Slots, minimums: [Slots]) -> Fleet {
  Fleet.new(slots, minimums, minimums.map(_ => Precedence {}))
}

// Admits every worker that may start.
fn Fleet.fill(edit self) -> List<WorkerId> {
  var admitted = List<WorkerId>()
  while @admit(Clock.monotonic()) is some(id) { admitted.push(id) }
  admitted
}

fn Fleet.resize(edit self, targets: [Slots]) -> List<WorkerId> {
  @judge(targets, targets.map(_ => Verdict.stays))
}

fn Fleet.judge(edit self, targets: [Slots], verdicts: [Verdict]) -> List<WorkerId> {
  @retarget(targets, List<Int?>.filled(targets.size, none), verdicts)
}

fn Fleet.end(edit self, id: WorkerId) -> Cause { @release(id, :clean, Clock.monotonic()) }

fn pools_of(ids: [WorkerId]) -> List<Size> { ids.map(id => id.pool) }

test "every minimum starts before any extra, and the extras take turns" {
  var fleet = Fleet.of_equals(7, [0, 2, 1])
  _ = fleet.resize([2, 4, 1])
  expect pools_of(fleet.fill()) == [1, 1, 2, 0, 1, 0, 1]
}

test "the newest workers leave, and keep their slots until they've ended" {
  var fleet = Fleet.of_equals(3, [0, 0])
  _ = fleet.resize([3, 0])
  first = fleet.fill()
  expect fleet.resize([1, 2]) == first[1..]
  expect fleet.fill().is_empty()

  expect fleet.end(first[2]) == :asked
  expect pools_of(fleet.fill()) == [1]
}

test "a crashed worker's slot is kept for its minimum, and filled at the next decision" {
  var fleet = Fleet.of_equals(3, [1, 0, 0])
  _ = fleet.resize([1, 2, 0])
  first = fleet.fill()
  _ = fleet.resize([1, 0, 2])
  expect fleet.end(first[0]) == :unasked
  expect fleet.fill().is_empty()

  _ = fleet.resize([1, 0, 2])
  expect pools_of(fleet.fill()) == [0]
}

test "a pool starts workers beyond its ration only in slots that no other is waiting for" {
  var fleet = Fleet.of_equals(6, [0, 0, 0])
  _ = fleet.resize([0, 0, 2])
  departing = fleet.fill()
  _ = fleet.retarget([3, 3, 0], [1, none, none], [:stays, :stays, :stays])
  started = fleet.fill()
  expect pools_of(started) == [0, 1, 1, 1]

  // This slot is kept for the worker's replacement.
  _ = fleet.end(started[1])
  expect fleet.fill().is_empty()

  for id in departing { _ = fleet.end(id) }
  expect pools_of(fleet.fill()) == [0, 0]
}

// Another pool fills every slot above the minimums. It then loses them all to these pools' targets,
// and its workers end one at a time. Returns the pool that got each of those slots.
fn order_of_starts(minimums: [Slots], precedences: [Precedence], targets: [Slots]) -> List<Size> {
  var fleet = Fleet.new(targets.sum(), minimums + [0], precedences + [Precedence {}])
  _ = fleet.resize(minimums + [targets.sum() - minimums.sum()])
  _ = fleet.fill()

  var order = List<Size>()
  for id in fleet.resize(targets + [0]) {
    _ = fleet.end(id)
    order.append(pools_of(fleet.fill()))
  }

  order
}

test "freed slots go to the pools that have no worker, and then to the rest, each by priority" {
  precedences = [-1, 0, 9, 0].map(priority => Precedence { priority })
  expect order_of_starts([0, 0, 1, 0], precedences, [2, 2, 3, 2]) == [1, 3, 0, 2, 2, 1, 3, 0]
}

test "among equal priorities, freed slots go by weight above the minimum, and then by listing" {
  precedences = [Precedence {}, Precedence { weight: 3 }]
  expect order_of_starts([0, 0], precedences, [2, 6]) == [0, 1, 1, 1, 0, 1, 1, 1]
  expect order_of_starts([2, 0], precedences, [5, 7]) == [1, 0, 1, 1, 0, 1, 1, 1, 0, 1]
}

test "a pool whose workers are all departing has no worker, when a slot is freed" {
  var fleet = Fleet.new(3, [0, 0], [Precedence { priority: 1 }, Precedence {}])
  _ = fleet.resize([1, 2])
  _ = fleet.fill()
  departing = fleet.resize([3, 0])
  _ = fleet.resize([2, 1])
  _ = fleet.end(departing[0])
  expect pools_of(fleet.fill()) == [1]
}

test "no priority gets a freed slot while its pool is paused, or for a start beyond its ration" {
  var fleet = Fleet.new(4, [0, 0, 0], [9, 0, 0].map(priority => Precedence { priority }))
  _ = fleet.resize([0, 0, 4])
  departing = fleet.fill()
  is_paused = each(true, false)
  _ = fleet.retarget(
    [2, 2, 0],
    [if is_paused { none } else { 1 }, none, none],
    [:stays, :stays, :stays],
  )
  _ = fleet.end(departing[0])
  first = fleet.fill()
  expect pools_of(first) == [0]

  _ = fleet.end(departing[1])
  _ = fleet.end(if is_paused { first[0] } else { departing[2] })
  expect pools_of(fleet.fill()) == [1, 1]
}

test "disbanding asks each worker once, and nobody starts afterward" {
  var fleet = Fleet.of_equals(3, [1])
  _ = fleet.resize([3])
  first = fleet.fill()
  _ = fleet.resize([2])
  expect fleet.disband() == first[..2]
  for id in first { expect fleet.end(id) == :asked }
  expect fleet.fill().is_empty()
}

fn serials(ids: [WorkerId]) -> List<Int> { ids.map(id => id.serial) }
fn Fleet.active_serials(self) -> List<Int> { @pools[0].active.map(worker => worker.serial) }
fn Fleet.end_serial(edit self, serial: Int) -> Cause { @end(WorkerId { pool: 0, serial }) }

// One pool has workers 1 and 2, and worker 3 has started to replace the first.
fn Fleet.replacing() -> Fleet {
  var fleet = Fleet.of_equals(9, [0])
  _ = fleet.resize([2])
  _ = fleet.fill()
  expect fleet.judge([2], [:due]).is_empty()
  expect fleet.fill().map(id => fleet.predecessor_of(id)) == [some(1)]
  fleet
}

test "a successor takes the oldest worker's place, ahead of any that started after it" {
  var fleet = Fleet.replacing()
  _ = fleet.judge([3], [:due])
  expect fleet.fill().map(id => fleet.predecessor_of(id)) == [none]
  expect serials(fleet.judge([3], [:leaves])) == [1]
  expect fleet.active_serials() == [2, 3, 4] and fleet.fill().is_empty()
}

test "when a pool shrinks, the worker that's replaced leaves first, and then the newest" {
  var fleet = Fleet.replacing()
  (target, leaving) = each((1, "[1, 3]"), (0, "[1, 2, 3]"))
  expect "{serials(fleet.judge([target], [:leaves]))}" == leaving
}

test "when a pool shrinks before its successor is ready, the newest of its other workers leaves" {
  var fleet = Fleet.replacing()
  expect serials(fleet.judge([1], [:due])) == [2]
  expect serials(fleet.judge([1], [:leaves])) == [1] and fleet.active_serials() == [3]
}

test "if either worker ends, the other carries on, and nobody starts until the next decision" {
  var fleet = Fleet.replacing()
  (ends, left) = each((1, "[2, 3]"), (3, "[1, 2]"))
  expect fleet.end_serial(ends) == :unasked
  expect "{fleet.active_serials()}" == left and fleet.fill().is_empty()
  expect fleet.pools[0].processes() == 2
}

test "a replacement carries on if another worker ends" {
  var fleet = Fleet.replacing()
  _ = fleet.end_serial(2)
  _ = fleet.judge([2], [:due])
  expect serials(fleet.fill()) == [4]
  expect serials(fleet.judge([2], [:leaves])) == [1]
}

test "if the old worker stays, its successor leaves, unless the pool has grown" {
  var fleet = Fleet.replacing()
  (target, leaving) = each((2, "[3]"), (3, "[]"))
  expect "{serials(fleet.resize([target]))}" == leaving and fleet.fill().is_empty()
}

test "the next successor waits for the worker that was replaced, and for no other that's departing" {
  var fleet = Fleet.replacing()
  target = each(0, 1)
  _ = fleet.judge([target], [:leaves])
  _ = fleet.resize([1])
  _ = fleet.fill()
  _ = fleet.judge([1], [:due])
  expect fleet.fill().is_empty()

  _ = fleet.end_serial(1)
  expect fleet.fill().size == 1 and fleet.pools[0].successor is not none
}

test "disbanding asks a successor too" {
  var fleet = Fleet.replacing()
  expect serials(fleet.disband()) == [1, 2, 3]
}

test "a successor only gets a slot that no pool awaits, even one that's paused" {
  var fleet = Fleet.of_equals(3, [1, 0])
  _ = fleet.fill()
  _ = fleet.judge([1, 2], [:due, :stays])
  others = fleet.fill()
  expect pools_of(others) == [1, 1]

  _ = fleet.end(others[0])
  expect fleet.fill().is_empty()

  _ = fleet.judge([1, 1], [:due, :stays])
  expect pools_of(fleet.fill()) == [0]
}

test "successors go by priority, and ahead of workers that are beyond a ration" {
  var fleet = Fleet.new(4, [1, 1, 0], [0, 1, 9].map(priority => Precedence { priority }))
  _ = fleet.fill()
  _ = fleet.retarget([1, 1, 2], [none, none, 1], [:due, :due, :stays])
  expect pools_of(fleet.fill()) == [2, 1]
}

type Few = Int where 0 <= it <= 6
type Step = want(Few, Few, Few) | start_one | end_one(u8)

test "the ledger agrees with a plain list of processes" (steps: List<Step>) {
  var fleet = Fleet.of_equals(5, [1, 0, 2]), alive = List<WorkerId>(), asked = List<WorkerId>()
  for step in steps {
    match step {
      :want(a, b, c) => {
        bids = List.filled_by(3, i => {
          pool = fleet.pools[i]
          Bid { minimum: pool.minimum, current: pool.target, wanted: pool.minimum + [a, b, c][i] }
        })

        for id in fleet.resize(shares.divide(bids, 5)) {
          expect alive.has(id) and not asked.has(id)
          asked.push(id)
        }
      }
      :start_one => if fleet.admit(Clock.monotonic()) is some(id) {
        expect not alive.has(id)
        alive.push(id)
      }
      :end_one(choice) => if not alive.is_empty() {
        id = alive.remove(Int(choice) % alive.size)
        expect (fleet.end(id) == :asked) == asked.has(id)
      }
    }

    expect alive.size <= 5
    for i, pool in fleet.pools {
      expect pool.active.size == alive.count(id => id.pool == i and not asked.has(id))
      expect pool.departing.size == alive.count(id => id.pool == i and asked.has(id))
    }
  }
}
