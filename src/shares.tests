fn bid(minimum: Slots, wanted: Slots) -> Bid { Bid { minimum, current: minimum, wanted } }

test "each queue gets what it wants when there's room" {
  expect divide([bid(1, 3), bid(0, 0), bid(2, 4)], 10) == [3, 0, 4]
  expect divide([], 10).is_empty()
}

test "minimums come before any extra" {
  expect divide([bid(0, 100), bid(3, 3), bid(2, 2)], 6) == [1, 3, 2]
  expect divide([bid(0, 100), bid(3, 9)], 3) == [0, 3]
}

test "the extra slots are shared evenly, and a small request is met in full" {
  expect divide([bid(4, 100), bid(0, 100), bid(0, 1)], 11) == [7, 3, 1]
}

test "an odd slot goes to the earlier queue" { expect divide([bid(0, 9), bid(0, 9)], 5) == [3, 2] }
