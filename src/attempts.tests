fn update(first: Int, last: Int) -> Attempt {
  Attempt { action: :update, keys: Range { first, last } }
}

fn measure(first: Int, last: Int) -> Attempt {
  Attempt { action: :measure, keys: Range { first, last } }
}

test "measuring gives a batch to update, and the rest to measure" {
  now = Clock.monotonic()
  expect measure(1, 99).follow_ups(:measured(10), now) == [update(1, 10), measure(11, 99)]
  expect measure(1, 99).follow_ups(:measured(99), now) == [update(1, 99)]
}

test "the halves of a range that timed out are due at once, with no failures against them" {
  retried = Attempt { ..update(1, 10), failures: 3 }
  expect retried.follow_ups(:failed(:timed_out), Clock.monotonic()) == [update(1, 5), update(6, 10)]
}

test "an outage doesn't split a range, and nor does a measurement that timed out" {
  now = Clock.monotonic()
  expect update(1, 10).follow_ups(:failed(:unavailable("down")), now)
    == [Attempt { ..update(1, 10), failures: 1, not_before: now + 1s }]
  expect measure(1, 10).follow_ups(:failed(:timed_out), now)
    == [Attempt { ..measure(1, 10), failures: 1, not_before: now + 1s }]
}

test "a single key waits twice as long after each timeout, up to a minute" {
  now = Clock.monotonic()
  var attempt = update(7, 7)
  for at, delay in [1s, 2s, 4s, 8s, 16s, 32s, 60s, 60s] {
    next = attempt.follow_ups(:failed(:timed_out), now)
    expect next == [Attempt { ..update(7, 7), failures: at + 1, not_before: now + delay }]
    attempt = next[0]
  }
}
