fn bid(minimum: Slots, wanted: Slots) -> Bid { Bid { minimum, current: minimum, wanted } }

test "each queue gets what it wants when there's room" {
  expect divide([bid(1, 3), bid(0, 0), bid(2, 4)], 10) == [3, 0, 4]
  expect divide([], 10).is_empty()
}

test "minimums come before any extra" {
  expect divide([bid(0, 100), bid(3, 3), bid(2, 2)], 6) == [1, 3, 2]
  expect divide([bid(0, 100), bid(3, 9)], 3) == [0, 3]
}

test "the extra slots are shared evenly, and a small request is met in full" {
  expect divide([bid(4, 100), bid(0, 100), bid(0, 1)], 11) == [7, 3, 1]
}

test "an odd slot goes to the earlier queue" { expect divide([bid(0, 9), bid(0, 9)], 5) == [3, 2] }

test "a queue's first worker comes before any other's extra, while the slots last" {
  expect divide([bid(1, 9), bid(0, 9)], 2) == [1, 1]
  expect divide([bid(1, 9), bid(0, 0), bid(0, 9), bid(0, 9)], 2) == [1, 0, 1, 0]
}

test "a queue that needs no worker has no right to a first one" {
  expect divide([Bid { minimum: 0, current: 1, wanted: 1, spare: 1 }, bid(1, 9)], 2) == [0, 2]
}

fn running(current: Slots, wanted: Slots) -> Bid { Bid { minimum: 0, current, wanted } }
fn held(current: Slots, wanted: Slots) -> Bid { Bid { minimum: 0, current, wanted, is_held: true } }

test "a held queue keeps its slots, however much another wants them" {
  expect divide([running(1, 100), held(7, 0)], 8) == [1, 7]
}

test "a held queue grows into free slots, but takes none from another" {
  expect divide([held(1, 100), running(5, 5)], 8) == [3, 5]
}

test "a queue doesn't pay for slots that a held queue might have given up" {
  expect divide([running(2, 4), running(4, 4), held(4, 4)], 10) == [2, 4, 4]
}

test "the other queues still share while one is held" {
  expect divide([running(0, 100), running(8, 100), held(2, 2)], 10) == [3, 5, 2]
}

test "spare workers are kept only in slots that nobody needs" {
  idle = Bid { minimum: 1, current: 5, wanted: 5, spare: 4 }
  expect divide([idle, running(1, 1)], 6) == [5, 1]
  expect divide([idle, running(1, 4)], 6) == [2, 4]
  expect divide([idle, running(1, 100)], 6) == [1, 5]
}

fn crashing(ration: Slots, wanted: Slots) -> Bid { Bid { minimum: 0, current: 0, wanted, ration } }

test "a crashing queue competes for its ration, and no more" {
  expect divide([crashing(1, 100), bid(0, 100)], 12) == [1, 11]
  expect divide([crashing(5, 100), bid(0, 100)], 6) == [3, 3]
  expect divide([bid(1, 100), crashing(1, 100)], 2) == [1, 1]
  expect divide([Bid { ..crashing(3, 2), spare: 2 }, bid(0, 100)], 6) == [0, 6]
}

test "beyond its ration, a crashing queue gets only the slots that nobody else wants" {
  idle = Bid { minimum: 0, current: 5, wanted: 5, spare: 5 }
  expect divide([crashing(1, 100), idle], 6) == [1, 5]
  expect divide([crashing(1, 100), idle], 8) == [3, 5]
  expect divide([crashing(1, 100), Bid { ..idle, ration: 5 }], 6) == [1, 5]
}

test "crashing queues share the last slots evenly, needed or not" {
  expect divide([crashing(1, 100), crashing(1, 100), bid(0, 2)], 9) == [4, 3, 2]
  expect divide([crashing(3, 100), crashing(1, 100)], 8) == [4, 4]
  expect divide([crashing(1, 100), Bid { ..crashing(1, 4), spare: 4 }], 6) == [3, 3]
}

test "a crashing queue that's held keeps its slots, and gives up none for another that's held" {
  expect divide([Bid { ..held(4, 100), ration: 1 }, running(4, 100)], 8) == [4, 4]
  expect divide([Bid { ..running(4, 100), ration: 1 }, held(4, 100)], 8) == [4, 4]
  expect divide([Bid { ..running(4, 100), ration: 1 }, running(2, 100), held(2, 2)], 8) == [1, 5, 2]
}
