fn range(first: Int, last: Int) -> Range { Range { first, last } }

test "a range is split in the middle" {
  expect range(1, 10).halves() == (range(1, 5), range(6, 10))
  expect range(-3, -1).halves() == (range(-3, -2), range(-1, -1))
  expect range(7, 8).halves() == (range(7, 7), range(8, 8))
  expect range(7, 7).halves() is none
}

test "the widest range splits without overflow" {
  lowest = Int.min_value()
  highest = Int.max_value()
  expect range(lowest, highest).halves() == (range(lowest, -1), range(0, highest))
}

test "a cut at the last key leaves no rest" {
  expect range(1, 10).cut_after(4) == (range(1, 4), range(5, 10))
  expect range(1, Int.max_value()).cut_after(Int.max_value()) == (range(1, Int.max_value()), none)
}

test "taking keys out leaves what's on either side" {
  expect range(1, 10).without(range(4, 6)) == [range(1, 3), range(7, 10)]
  expect range(1, 10).without(range(20, 30)) == [range(1, 10)]
  expect range(1, 10).without(range(1, 10)).is_empty()
}

expect "{range(1, 10)} and {range(3, 3)}" == "keys 1 to 10 and key 3"
