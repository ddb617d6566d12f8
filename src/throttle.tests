fn two_replicas() -> Throttle { Throttle.new(2, max_lag: 5s, report_lifetime: 3s) }

test "work waits until every replica has answered" {
  now = Clock.monotonic()
  var throttle = two_replicas()
  expect not throttle.allows_work(now)

  throttle.record(0, 0s, now)
  expect not throttle.allows_work(now)

  throttle.record(1, 0s, now)
  expect throttle.allows_work(now)
}

test "a replica may be exactly at the limit, but not over it or silent" {
  now = Clock.monotonic()
  replica = each(0, 1)
  var throttle = two_replicas()
  throttle.record(0, 5s, now)
  throttle.record(1, 5s, now)
  expect throttle.allows_work(now)

  throttle.record(replica, 5s + 1us, now)
  expect not throttle.allows_work(now)

  throttle.record(replica, 1s, now)
  expect throttle.allows_work(now)

  throttle.record(replica, none, now)
  expect not throttle.allows_work(now)
}

test "a good report runs out if no other follows it" {
  now = Clock.monotonic()
  var throttle = two_replicas()
  throttle.record(0, 0s, now)
  throttle.record(1, 0s, now + 2s)
  expect throttle.allows_work(now + 3s)
  expect not throttle.allows_work(now + 3s + 1us)
}

test "with no replicas there's nothing to wait for" {
  expect Throttle.new(0, 5s, 3s).allows_work(Clock.monotonic())
}
