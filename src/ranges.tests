pub fn range(first: Int, last: Int) -> Range { Range { first, last } }

fn middle(rows_below: Size, key: Int, rows_above: Size) -> Middle {
  Middle { key, rows_below, rows_above }
}

test "a range is split at its middle row" {
  expect range(1, 10).halves(middle(4, 5, 5)) == (range(1, 5), range(6, 10))
  expect range(-3, -1).halves(middle(1, -2, 1)) == (range(-3, -2), range(-1, -1))
  expect range(7, 8).halves(middle(0, 7, 1)) == (range(7, 7), range(8, 8))
  expect range(1, 1000).halves(middle(1, 2, 2)) == (range(1, 2), range(3, 1000))
}

test "rows that share the middle key join the smaller side, unless they're all that there is" {
  expect range(1, 99).halves(middle(0, 50, 1)) == (range(1, 50), range(51, 99))
  expect range(1, 99).halves(middle(1, 50, 0)) == (range(1, 49), range(50, 99))
  expect range(1, 99).halves(middle(0, 50, 0)) is none
  expect range(7, 7).halves(middle(0, 7, 0)) is none
}

test "the widest range splits without overflow" {
  lowest = Int.min_value()
  highest = Int.max_value()
  widest = range(lowest, highest)
  expect widest.halves(middle(0, -1, 1)) == (range(lowest, -1), range(0, highest))
  expect widest.halves(middle(0, lowest, 1)) == (range(lowest, lowest), range(lowest + 1, highest))
  expect widest.halves(middle(1, highest, 0))
    == (range(lowest, highest - 1), range(highest, highest))
  expect widest.halves(middle(1, lowest, 0)) is none
  expect widest.halves(middle(0, highest, 1)) is none
}

test "a cut at the last key leaves no rest" {
  expect range(1, 10).cut_after(4) == (range(1, 4), range(5, 10))
  expect range(1, Int.max_value()).cut_after(Int.max_value()) == (range(1, Int.max_value()), none)
}

test "taking keys out leaves what's on either side" {
  expect range(1, 10).without(range(4, 6)) == [range(1, 3), range(7, 10)]
  expect range(1, 10).without(range(20, 30)) == [range(1, 10)]
  expect range(1, 10).without(range(1, 10)).is_empty()
}

expect "{range(1, 10)} and {range(3, 3)}" == "keys 1 to 10 and key 3"
