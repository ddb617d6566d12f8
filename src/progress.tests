import ./ranges { range }

test "the checkpoint waits for the earliest range, and then jumps over the later ones" {
  var progress = Progress.new(range(1, 40), Map())
  progress.finish(range(11, 20))
  progress.finish(range(21, 30))
  expect progress.place().checkpoint() == :resume_at(1)

  progress.finish(range(1, 10))
  expect progress.place().checkpoint() == :resume_at(31)

  progress.finish(range(31, 40))
  expect progress.place().checkpoint() == :complete
}

test "work beyond a stuck key takes no more memory" {
  var progress = Progress.new(range(0, 10_000), Map())
  for key in 1..10_000 { progress.finish(range(key, key)) }
  expect progress.pending == [range(0, 0), range(10_000, 10_000)]
}

test "a restart begins at the very key that was reached" {
  expect Reached.key(5).keys_left(range(1, 9)) == range(5, 9)
  expect Reached.key(9).keys_left(range(1, 9)) == range(9, 9)
  expect Reached.key(-5).keys_left(range(1, 9)) == range(1, 9)
  expect Reached.key(10).keys_left(range(1, 9)) is none
  expect Reached.end.keys_left(range(1, 9)) is none
}

type SmallKey = Int where 0 <= it < 8

test "the checkpoint is the first key that isn't ticked off" (
  finished: List<(SmallKey, SmallKey)>,
) {
  var progress = Progress.new(range(0, 7), Map()), is_done = [false; 8]
  for (a, b) in finished {
    progress.finish(range(min(a, b), max(a, b)))
    for key in min(a, b)..=max(a, b) { is_done[key] = true }
    expected: Checkpoint = if is_done.find(false) is some(key) {
      :resume_at(key)
    } else {
      :complete
    }

    expect progress.place().checkpoint() == expected
  }
}

test "the checkpoint is the lowest of the listed keys and the key reached" {
  set_aside = Map<Int, Text>.of_pairs([(9, "no"), (5, "no")])
  expect Place { reached: :end, set_aside }.checkpoint() == :resume_at(5)
  expect Place { reached: :key(7), set_aside }.checkpoint() == :resume_at(5)
  expect Place { reached: :key(3), set_aside }.checkpoint() == :resume_at(3)
}

test "the key reached skips the listed keys, which stay listed until they're finished" {
  var progress = Progress.new(range(10, 20), Map.of_pairs([(3, "a"), (12, "b")]))
  progress.finish(range(10, 10))
  progress.put_on_list(11, "c")
  progress.put_on_list(3, "d")
  expect progress.place()
    == Place { reached: :key(13), set_aside: Map.of_pairs([(3, "d"), (11, "c"), (12, "b")]) }

  progress.finish(range(12, 20))
  progress.finish(range(3, 3))
  expect progress.place() == Place { reached: :end, set_aside: Map.of_pairs([(11, "c")]) }
}

test "a job can be moved back to any key, and keeps its list" {
  set_aside = each(Map<Int, Text>(), Map<Int, Text>.of_pairs([(9, "a"), (3, "b")]))
  place = Place { reached: each(Reached.end, :key(7), :key(Int.max_value())), set_aside }
  start = each(Int.min_value(), 3, 5, 7)
  expect place.resumed_at(start) == Place { reached: :key(start), set_aside }
}

test "every key is back from the end" {
  expect Place { reached: :end }.resumed_at(Int.max_value()).checkpoint()
    == :resume_at(Int.max_value())
}

test "a job can't be moved past a key that it hasn't done" {
  reached = each(Int.min_value(), 7)
  expect Place { reached: :key(reached) }.resumed_at(each(8, Int.max_value())) fails WouldSkip {
    key: reached,
  }
}

test "it can be moved past listed keys, which a restart tries anyway" {
  place = Place { reached: :key(7), set_aside: Map.of_pairs([(8, "a"), (7, "b"), (10, "c")]) }
  expect place.resumed_at(9) == Place { ..place, reached: :key(9) }
  expect place.resumed_at(each(10, 11)) fails WouldSkip { key: 9 }
}
