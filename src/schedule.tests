import ./attempts { Action }
import ./fakes { at_key, complete }
import ./ranges { Middle, range }

fn new_schedule(workers: Count, replica_count: Size = 0) -> Schedule {
  Schedule.new(
    range(1, 100),
    Map(),
    workers,
    max_attempts: 3,
    max_set_aside: 0,
    Throttle.new(replica_count, 5s, 3s),
  )
}

// Takes the next step, which has to be this one.
fn Schedule.start(edit self, action: Action, expected: Range, now: MonotonicTime) -> Attempt {
  :start(attempt) = @next_step(now) else panic("nothing was started")
  expect attempt.action == action and attempt.keys == expected
  attempt
}

// Measures a batch, and starts its update.
fn Schedule.start_batch(edit self, batch: Range, now: MonotonicTime) -> Attempt {
  _ = @record_outcome(@start(:measure, range(batch.first, 100), now), :measured(batch.last), now)
  @start(:update, batch, now)
}

// Starts the split of keys 1 to 10, and finds a row for each.
fn Schedule.split_first_batch(edit self, now: MonotonicTime) {
  middle = Middle { key: 5, rows_below: 4, rows_above: 5 }
  _ = @record_outcome(@start(:split(:timed_out), range(1, 10), now), :found_middle(middle), now)
}

test "ranges may end in any order, and workers leave when all have" {
  now = Clock.monotonic()
  var schedule = new_schedule(workers: 3)
  early = schedule.start_batch(range(1, 50), now)
  late = schedule.start_batch(range(51, 100), now)
  _ = schedule.record_outcome(late, :updated(50), now)
  expect schedule.status().place == at_key(1)
  expect schedule.next_step(now) == :wait(forever)

  _ = schedule.record_outcome(early, :updated(50), now)
  expect schedule.status() == Status { place: complete, rows_updated: 100, stop: none }
  expect schedule.next_step(now) == :exit
}

test "the halves of a split come before new ranges, lowest first" {
  now = Clock.monotonic()
  var schedule = new_schedule(workers: 4)
  _ = schedule.record_outcome(schedule.start_batch(range(1, 10), now), :failed(:timed_out), now)
  schedule.split_first_batch(now)
  _ = schedule.start(:update, range(1, 5), now)
  _ = schedule.start(:update, range(6, 10), now)
  _ = schedule.start(:measure, range(11, 100), now)
}

test "even a split and its halves wait for a lagging replica" {
  now = Clock.monotonic()
  var schedule = new_schedule(workers: 2, replica_count: 1)
  expect not schedule.record_lag(0, 1s, now)
  attempt = schedule.start_batch(range(1, 10), now)
  expect schedule.record_lag(0, 6s, now)
  _ = schedule.record_outcome(attempt, :failed(:timed_out), now)
  expect schedule.next_step(now) == :wait(forever)

  expect not schedule.record_lag(0, 1s, now)
  schedule.split_first_batch(now)
  expect schedule.record_lag(0, 6s, now)
  expect schedule.next_step(now) == :wait(forever)

  expect not schedule.record_lag(0, 1s, now)
  _ = schedule.start(:update, range(1, 5), now)
}

test "no more of the table is divided up while every worker's range is waiting for a retry" {
  now = Clock.monotonic()
  var schedule = new_schedule(workers: 2)
  for batch in [range(1, 10), range(11, 20)] {
    _ = schedule.record_outcome(
      schedule.start_batch(batch, now),
      :failed(:unavailable("down")),
      now,
    )
  }

  expect schedule.next_step(now + 400ms) == :wait(600ms)
  _ = schedule.start(:update, range(1, 10), now + 1s)
}

test "a key that uses up its attempts ends the run, with the checkpoint on it" {
  var now = Clock.monotonic(), schedule = new_schedule(workers: 1)
  _ = schedule.record_outcome(schedule.start_batch(range(1, 1), now), :failed(:timed_out), now)
  for _ in 0..2 {
    now += 1m
    _ = schedule.record_outcome(schedule.start(:update, range(1, 1), now), :failed(:timed_out), now)
  }

  expect schedule.next_step(now + 1m) == :exit
  expect schedule.status()
    == Status { place: at_key(1), rows_updated: 0, stop: :gave_up(range(1, 1), :timed_out) }
}

test "a refusal ends the run at once, but what's running still counts" {
  now = Clock.monotonic()
  var schedule = new_schedule(workers: 3)
  early = schedule.start_batch(range(1, 10), now)
  late = schedule.start_batch(range(11, 20), now)
  _ = schedule.record_outcome(late, :failed(:rejected("no")), now)
  expect schedule.next_step(now) == :exit

  schedule.wind_down(:asked)
  _ = schedule.record_outcome(early, :updated(10), now)
  expect schedule.status().place == at_key(11)
  expect schedule.status().stop == :gave_up(range(11, 20), :rejected("no"))
}

test "listed keys go first, and the stretches between them are measured one at a time" {
  now = Clock.monotonic()
  listed = Map<Int, Text>.of_pairs([(50, "no"), (3, "no")])
  var schedule = Schedule.new(
    range(10, 100),
    listed,
    workers: 9,
    max_attempts: 3,
    max_set_aside: 0,
    Throttle.new(0, 5s, 3s),
  )
  _ = schedule.start(:update, range(3, 3), now)
  _ = schedule.start(:update, range(50, 50), now)
  low = schedule.start(:measure, range(10, 49), now)
  expect schedule.next_step(now) == :wait(forever)

  _ = schedule.record_outcome(low, :measured(49), now)
  _ = schedule.start(:update, range(10, 49), now)
  _ = schedule.start(:measure, range(51, 100), now)
}
