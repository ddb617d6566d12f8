fn update(first: Int, last: Int) -> Attempt {
  Attempt { action: :update, keys: Range { first, last } }
}

fn measure(first: Int, last: Int) -> Attempt {
  Attempt { action: :measure, keys: Range { first, last } }
}

test "measuring gives a batch to update, and the rest to measure" {
  now = Clock.monotonic()
  expect measure(1, 99).follow_ups(:measured(10), now) == [update(1, 10), measure(11, 99)]
  expect measure(1, 99).follow_ups(:measured(99), now) == [update(1, 99)]
}

// What follows a timeout, once the range's middle row has been looked for.
fn Attempt.after_timeout(self, middle: Middle?, now: MonotonicTime) -> List<Attempt> {
  next = @follow_ups(:failed(:timed_out), now)
  expect next == [Attempt { ..self, action: :split }]
  next[0].follow_ups(:found_middle(middle), now)
}

test "the halves of a range that timed out are due at once, with no failures against them" {
  retried = Attempt { ..update(1, 10), failures: 3, only_key: 9 }
  expect retried.after_timeout(Middle { key: 5, rows_below: 4, rows_above: 5 }, Clock.monotonic())
    == [update(1, 5), update(6, 10)]
}

test "a range with rows of one key, or with none, keeps its keys and waits as a single key does" {
  now = Clock.monotonic()
  middle = each<Middle?>(none, Middle { key: 7, rows_below: 0, rows_above: 0 })
  expect Attempt { ..update(1, 10), failures: 2, only_key: 9 }.after_timeout(middle, now)
    == [Attempt { ..update(1, 10), failures: 3, only_key: middle?.key, not_before: now + 4s }]
}

test "a split that fails is retried, and doesn't use up the update's attempts" {
  now = Clock.monotonic()
  split = Attempt { ..update(1, 10), action: :split, failures: 2 }
  next = split.follow_ups(:failed(each(Problem.timed_out, :unavailable("down"))), now)
  expect next == [Attempt { ..split, split_failures: 1, not_before: now + 1s }]
  expect next[0].follow_ups(:found_middle(none), now)
    == [Attempt { ..update(1, 10), failures: 3, not_before: now + 4s }]
}

test "an outage doesn't split a range, and nor does a measurement that timed out" {
  now = Clock.monotonic()
  expect update(1, 10).follow_ups(:failed(:unavailable("down")), now)
    == [Attempt { ..update(1, 10), failures: 1, not_before: now + 1s }]
  expect measure(1, 10).follow_ups(:failed(:timed_out), now)
    == [Attempt { ..measure(1, 10), failures: 1, not_before: now + 1s }]
}

test "a single key waits twice as long after each timeout, up to a minute" {
  now = Clock.monotonic()
  var attempt = update(7, 7)
  for at, delay in [1s, 2s, 4s, 8s, 16s, 32s, 60s, 60s] {
    next = attempt.follow_ups(:failed(:timed_out), now)
    expect next == [Attempt { ..update(7, 7), failures: at + 1, not_before: now + delay }]
    attempt = next[0]
  }
}
