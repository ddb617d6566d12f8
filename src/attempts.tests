fn update(first: Int, last: Int) -> Attempt {
  Attempt { action: :update, keys: Range { first, last } }
}

fn measure(first: Int, last: Int) -> Attempt {
  Attempt { action: :measure, keys: Range { first, last } }
}

const strict = Policy { max_attempts: 10, sets_aside: false }
const lenient = Policy { ..strict, sets_aside: true }

// What takes an attempt's place, in a run that sets nothing aside.
fn Attempt.follow_ups(self, outcome: Outcome, now: MonotonicTime) -> List<Attempt> {
  :go_on(next) = @verdict(outcome, strict, now) else panic("the run should go on")
  next
}

// What follows a timeout, once the range's middle row has been looked for.
fn Attempt.after_timeout(self, middle: Middle?, now: MonotonicTime) -> List<Attempt> {
  next = @follow_ups(:failed(:timed_out), now)
  expect next == [Attempt { ..self, action: :split(:timed_out) }]
  next[0].follow_ups(:found_middle(middle), now)
}

test "measuring gives a batch to update, and the rest to measure" {
  now = Clock.monotonic()
  expect measure(1, 99).follow_ups(:measured(10), now) == [update(1, 10), measure(11, 99)]
  expect measure(1, 99).follow_ups(:measured(99), now) == [update(1, 99)]
}

test "the halves of a range that timed out are due at once, with no failures against them" {
  retried = Attempt { ..update(1, 10), failures: 3, only_key: 9 }
  expect retried.after_timeout(Middle { key: 5, rows_below: 4, rows_above: 5 }, Clock.monotonic())
    == [update(1, 5), update(6, 10)]
}

test "a range with rows of one key, or with none, keeps its keys and waits as a single key does" {
  now = Clock.monotonic()
  middle = each<Middle?>(none, Middle { key: 7, rows_below: 0, rows_above: 0 })
  expect Attempt { ..update(1, 10), failures: 2, only_key: 9 }.after_timeout(middle, now)
    == [Attempt { ..update(1, 10), failures: 3, only_key: middle?.key, not_before: now + 4s }]
}

test "a split that fails is retried, and doesn't use up the update's attempts" {
  now = Clock.monotonic()
  split = Attempt { ..update(1, 10), action: :split(:timed_out), failures: 2 }
  next = split.follow_ups(:failed(each(Problem.timed_out, :unavailable("down"))), now)
  expect next == [Attempt { ..split, split_failures: 1, not_before: now + 1s }]
  expect next[0].follow_ups(:found_middle(none), now)
    == [Attempt { ..update(1, 10), failures: 3, not_before: now + 4s }]
}

test "an outage doesn't split a range, and nor does a measurement that timed out" {
  now = Clock.monotonic()
  expect update(1, 10).follow_ups(:failed(:unavailable("down")), now)
    == [Attempt { ..update(1, 10), failures: 1, not_before: now + 1s }]
  expect measure(1, 10).follow_ups(:failed(:timed_out), now)
    == [Attempt { ..measure(1, 10), failures: 1, not_before: now + 1s }]
}

test "a single key waits twice as long after each timeout, up to a minute" {
  now = Clock.monotonic()
  var attempt = update(7, 7)
  for at, delay in [1s, 2s, 4s, 8s, 16s, 32s, 60s, 60s] {
    next = attempt.follow_ups(:failed(:timed_out), now)
    expect next == [Attempt { ..update(7, 7), failures: at + 1, not_before: now + delay }]
    attempt = next[0]
  }
}

test "an update that's refused for its data is listed, split or given up" {
  now = Clock.monotonic()
  bad = Problem.bad_data("no")
  listed = Attempt { ..update(7, 7), is_listed: true }
  expect listed.verdict(:failed(bad), each(strict, lenient), now) == :set_aside(bad)

  attempt = each(update(7, 7), update(1, 10))
  expect attempt.verdict(:failed(bad), lenient, now)
    == :go_on([Attempt { ..attempt, action: :split(bad) }])
  expect attempt.verdict(:failed(bad), strict, now) == :give_up(attempt.keys, bad)
}

test "a single key's last timeout lists it if it has a row, and otherwise gives it up" {
  now = Clock.monotonic()
  last_try = Attempt { ..update(7, 7), failures: 9 }
  split = Attempt { ..last_try, action: :split(:timed_out) }
  row = Middle { key: 7, rows_below: 0, rows_above: 0 }
  expect last_try.verdict(:failed(:timed_out), strict, now) == :give_up(last_try.keys, :timed_out)
  expect last_try.verdict(:failed(:timed_out), lenient, now) == :go_on([split])
  expect split.verdict(:found_middle(row), lenient, now) == :set_aside(:timed_out)
  expect split.verdict(:found_middle(none), lenient, now) == :give_up(split.keys, :timed_out)
}
