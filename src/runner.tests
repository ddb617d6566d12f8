import sim
import ./progress { Reached }
import ./ranges { Middle }
import ./fakes {
  FakeCheckpoints, FakeReplicas, FakeTable, Health, ReplicaHealth, ReplicaStates, Rows, TableState,
  at_key, complete,
}

const usual = Settings {
  workers: 3,
  batch_rows: 10,
  timeout: 1s,
  max_attempts: 4,
  max_set_aside: 0,
  replicas: ["a", "b"],
  max_lag: 5s,
  lag_interval: 1s,
  lag_timeout: 2s,
}

const lenient = Settings { ..usual, max_set_aside: 2 }

const all_keys = Range { first: 1, last: 100 }

const refusal = "a constraint is violated"

type Few = Int where 1 <= it <= 5
type Tenths = Int where 0 <= it <= 30
type Millis = Int where 0 <= it <= 3000

with Rows = TableState { keys: List.filled_by(100, i => i + 1) }, Table = FakeTable {}
with Checkpoints = FakeCheckpoints {}

with ReplicaHealth = ReplicaStates { states: [:behind(0s), :behind(5s)] },
  Replicas = FakeReplicas {}

// Runs over these keys, with none listed.
fn run_afresh(keys: Range, settings: Settings) -> Status { run(keys, Map(), settings) }

// Runs from the saved checkpoint, and tells the run to stop after this long.
fn run_for(time: Duration, settings: Settings) {
  status = tasks.cancel_when(
    () => backfill(Checkpoints.saved, settings),
    () => sim.sleep(time),
  ) catch _ {
    return
  }

  if status.place == complete { expect Rows.lowest_unfilled() is none }
}

fn listing(reached: Reached, keys: [Int], reason: Str = refusal) -> Place {
  Place { reached, set_aside: Map.of(keys, key => (key, "{reason}")) }
}

// Leaves the table and the saved place as an earlier run would have.
fn left_off_at(reached: Reached, listed: [Int]) -> Place {
  place = listing(reached, listed, "an old reason")
  done = Rows.keys.filter(
    key => not listed.has(key) and (reached is :end or (reached is :key(start) and key < start))
  )
  Rows.filled.extend(done)
  Checkpoints.saved = place
  place
}

fn updates_tried() -> List<(Int, Int)> {
  Rows.updates.map(update => (update.keys.first, update.keys.last))
}

fn tries_of(key: Int) -> Int { updates_tried().count(keys => keys == (key, key)) }

test "every row is updated once, by as many workers as were asked for" {
  expect run_afresh(all_keys, usual) == Status { place: complete, rows_updated: 100, stop: none }
  expect Rows.filled.size == 100
  expect Rows.updates.size == 10
  expect Rows.most_running == 3
}

test "keys that are far apart still make full batches" {
  Rows.keys = [Int.min_value(), -5, 1 << 40, Int.max_value()]
  widest = Range { first: Int.min_value(), last: Int.max_value() }
  expect run_afresh(widest, Settings { ..usual, batch_rows: 2 }).place == complete
  expect Rows.filled.size == 4 and Rows.updates.size == 2
}

test "ranges that are too slow are split until they fit" {
  Rows.time_per_row = 300ms
  expect run_afresh(all_keys, usual).place == complete
  expect Rows.filled.size == 100
}

test "twenty slow rows cost three timeouts, even if the last key is far from the others" {
  Rows.keys = Rows.keys[..19] + [each(20, 9_000_000_000_000_000_000)]
  Rows.time_per_row = 150ms
  expect backfill(none, Settings { ..usual, batch_rows: 20 }).place == complete
  expect Table.update.calls.count(call => call.result is not some(:updated(_))) == 3
}

test "an update with no answer is split if it was late, and repeated if the answer was garbled" {
  (answer, next_last) = each<(Table.update, Int)>((:timed_out, 5), (:canceled, 5), (:malformed, 10))
  Table.update.answer_next(answer)
  expect run_afresh(all_keys, Settings { ..usual, workers: 1 })
    == Status { place: complete, rows_updated: 100, stop: none }
  expect Rows.updates[0].keys == Range { first: 1, last: next_last }
}

test "a key that keeps timing out is the only one left, and the checkpoint stays on it" {
  Rows.locked.add(37)
  stuck = Range { first: 37, last: 37 }
  expect run_afresh(all_keys, usual)
    == Status { place: at_key(37), rows_updated: 99, stop: :gave_up(stuck, :timed_out) }
  expect Rows.updates.count(update => update.keys == stuck) == 4
}

test "a range whose rows have one key gets that key's attempts, and the run names the key" {
  Rows.keys = [10, 10, 500, 500]
  Rows.locked.add(500)
  stuck = Range { first: 500, last: 500 }
  expect backfill(none, usual)
    == Status { place: at_key(11), rows_updated: 2, stop: :gave_up(stuck, :timed_out) }
  expect Rows.updates.count(update => update.keys == Range { first: 11, last: 500 }) == 4
}

test "a range with no rows isn't split, and isn't skipped" {
  Rows.keys = []
  for _ in 0..4 { Table.update.answer_next(:timed_out) }
  expect run_afresh(all_keys, usual)
    == Status { place: at_key(1), rows_updated: 0, stop: :gave_up(all_keys, :timed_out) }
  expect Table.update.calls.map(call => call.args.keys) == List.filled(4, all_keys)
}

test "a range that couldn't be split is split after all, once it has rows of other keys" {
  Rows.keys = [50]
  Rows.locked.add(50)
  (status, _) = tasks.all(
    () => run_afresh(all_keys, usual),
    () => {
      sim.sleep(1.5s)
      Rows.keys = [20, 50, 80]
    },
  )

  expect status.place == at_key(21) and Rows.filled == Set.of([20, 80])
}

test "a split that fails in any way is tried as often as --attempts allows" {
  no_sense = Problem.unavailable("its answer made no sense")
  (answer, problem) = each<(Table.middle_row, Problem)>(
    (:timed_out, :timed_out),
    (:failed(:unavailable("down")), :unavailable("down")),
    (:failed(:rejected("no")), :rejected("no")),
    (:malformed, no_sense),
    (:found(Middle { key: 11, rows_below: 1, rows_above: 1 }), no_sense),
  )
  failures = each(3, 4)
  Table.update.answer_next(:timed_out)
  for _ in 0..failures { Table.middle_row.answer_next(answer) }

  status = run_afresh(all_keys, Settings { ..usual, workers: 1 })
  expect Table.middle_row.calls.size == 4
  expect status
    == if failures < 4 {
      Status { place: complete, rows_updated: 100, stop: none }
    } else {
      Status {
        place: at_key(1),
        rows_updated: 0,
        stop: :gave_up(Range { first: 1, last: 10 }, problem),
      }
    }
}

test "the log says what each call that failed was for" with Log = system.FakeLog {} {
  Table.batch_end.answer_next(:failed(:unavailable("down")))
  Table.update.answer_next(:timed_out)
  Table.middle_row.answer_next(:failed(:rejected("no")))
  expect run_afresh(all_keys, Settings { ..usual, workers: 1 }).place == complete
  expect Log.lines == [
    "couldn't measure keys 1 to 100: the database is unavailable: down",
    "couldn't update keys 1 to 10: timed out",
    "couldn't split keys 1 to 10: no",
  ]
}

test "a run outlasts a short outage" {
  Rows.is_down = true
  (status, _) = tasks.all(
    () => run_afresh(all_keys, usual),
    () => {
      sim.sleep(5s)
      Rows.is_down = false
    },
  )

  expect status.place == complete and Rows.filled.size == 100
}

test "a refused update isn't tried again" {
  Rows.refused.add(15)
  status = run_afresh(all_keys, usual)
  batch = Range { first: 11, last: 20 }
  expect status.place == at_key(11)
  expect status.stop == :gave_up(batch, :bad_data("a constraint is violated"))
  expect Rows.updates.count(update => update.keys == batch) == 1
}

test "a run needs no replicas" {
  expect run_afresh(all_keys, Settings { ..usual, replicas: [] }).place == complete
}

test "nothing starts until every replica reports a small lag" {
  replica = each(0, 1)
  ReplicaHealth.states[replica] = each(
    Health.behind(6s),
    :unchecked(:behind(6s)),
    :unchecked(:unknown),
    :unchecked(:ahead),
    :ahead,
    :unknown,
    :stranger,
    :refuses,
    :hangs,
  )
  (status, _) = tasks.all(
    () => run_afresh(all_keys, usual),
    () => {
      sim.sleep(10m)
      expect Table.batch_end never called
      expect Rows.updates.is_empty()
      ReplicaHealth.states[replica] = :behind(1s)
    },
  )

  expect status.place == complete and Rows.filled.size == 100
}

// Trouble is seen at the next question, or for a replica that hangs, when that times out.
table Trouble | health: Health | seen_within: Duration {
  lags        | :behind(1h)    | 1s
  moves       | :stranger      | 1s
  refuses     | :refuses       | 1s
  hangs       | :hangs         | 3s
}

test "a run pauses when a replica gets into trouble, and lets its running updates end" {
  sim.set_max_delay(0ms)
  trouble = each(Trouble.all)
  Rows.time_per_row = 70ms
  (status, _) = tasks.all(
    () => run_afresh(all_keys, Settings { ..usual, workers: 1 }),
    () => {
      sim.sleep(1.5s)
      ReplicaHealth.states[1] = trouble.health
      seen_by = Clock.monotonic() + trouble.seen_within
      sim.sleep(1m)
      expect Rows.updates.all(update => update.started_at <= seen_by)
      expect Rows.filled.size == Rows.updates.size * 10 and Rows.filled.size < 100
      ReplicaHealth.states[1] = :behind(0s)
    },
  )

  expect status == Status { place: complete, rows_updated: 100, stop: none }
}

test "one bad answer stops work at once, and not only when the last good one runs out" {
  sim.set_max_delay(0ms)
  replica = each(0, 1)
  Rows.time_per_row = 70ms
  _ = tasks.cancel_when(
    () => run_afresh(all_keys, Settings { ..usual, workers: 1, lag_timeout: 1h }),
    () => {
      sim.sleep(500ms)
      ReplicaHealth.states[replica] = each(Health.behind(5s + 1us), :stranger, :refuses)
      sim.sleep(1m)
    },
  )

  expect Rows.updates.size == 2  // They began at 0s and 0.7s, and the next question was at 1s.
}

test "replicas are asked as often, and waited for as long, as the operator says" {
  sim.set_max_delay(0ms)
  ReplicaHealth.states[1] = :hangs
  settings = Settings { ..usual, lag_interval: 7s, lag_timeout: 3s }
  _ = tasks.cancel_when(() => run_afresh(all_keys, settings), () => sim.sleep(69s))
  expect Replicas.lag.calls.count(call => call.args.replica == 0) == 10  // every 7s
  expect Replicas.lag.calls.count(call => call.args.replica == 1) == 7   // every 10s
}

test "each replica that can't be checked gets one warning, however its answers change"
    with Log = system.FakeLog {} {
  ReplicaHealth.states = [:behind(1h), :behind(0s)]
  _ = tasks.cancel_when(
    () => run_afresh(all_keys, usual),
    () => for health in [
      Health.unchecked(:behind(1h)),
      :refuses,
      :stranger,
      :behind(1h),
      :unchecked(:unknown),
    ] {
      ReplicaHealth.states = [health, health]
      sim.sleep(3s)
    },
  )

  for name in usual.replicas {
    expect Log.lines.count(line => line.starts_with("warning: replica {name} ")) == 1
    expect Log.lines.count(line => line == "pausing: replica {name} belongs to another cluster")
      == 1
  }
}

test "the log says when a pause begins, ends or has a new cause, and doesn't repeat itself"
    with Log = system.FakeLog {} {
  healths: List<Health> = [
    :behind(0s),
    :behind(6s),
    :behind(7s),
    :refuses,
    :ahead,
    :ahead,
    :stranger,
    :refuses,
    :behind(6s),
    :behind(5s),
    :unchecked(:behind(1s)),
    :unchecked(:unknown),
    :unchecked(:behind(0s)),
    :unchecked(:behind(1m)),
  ]
  Rows.locked.add(1)  // This keeps the run going.
  _ = tasks.cancel_when(
    () => run_afresh(all_keys, Settings { ..usual, replicas: ["a"], timeout: 1m }),
    () => for health in healths {
      ReplicaHealth.states[0] = health
      sim.sleep(3s)
    },
  )

  expect Log.lines.filter(line => line.contains("replica")) == [
    "pausing: replica a is 6s behind",
    "pausing: replica a is ahead of the primary",
    "pausing: replica a belongs to another cluster",
    "pausing: the lag of replica a is unknown",
    "replica a has caught up",
    "warning: replica a couldn't be checked, as this user may not read its cluster id or the primary's",
    "pausing: the lag of replica a is unknown",
    "replica a has caught up",
    "pausing: replica a is 60s behind",
  ]
}

test "a pause of hours uses up no attempts, and the run goes on afterward" {
  ReplicaHealth.states[0] = :behind(1h)
  (status, _) = tasks.all(
    () => run_afresh(all_keys, Settings { ..usual, max_attempts: 1, lag_interval: 1m }),
    () => {
      sim.sleep(3h)
      ReplicaHealth.states[0] = :behind(0s)
    },
  )

  expect status == Status { place: complete, rows_updated: 100, stop: none }
}

// Its answers get past the caller's deadline, as one does that arrives while the program is
// suspended.
data LateReplicas { delay: Duration }

LateReplicas is Replicas {
  fn lag(self, _replica: Size) -> Replicas.lag {
    tasks.uncanceled(forever, () => sim.sleep(@delay))
    :checked(:behind(0s))
  }
}

test "a good answer counts only if it's read in time" {
  sim.set_max_delay(0ms)
  (delay, rows_updated) = each((2s, 100), (2.01s, 0))
  status = with Replicas = LateReplicas { delay } {
    tasks.cancel_when(() => run_afresh(all_keys, usual), () => sim.sleep(1m))
  }

  expect status.rows_updated == rows_updated
}

test "the checkpoint is saved while the run goes on, but not past a slow range" {
  Rows.locked.add(37)
  _ = tasks.all(
    () => run_afresh(all_keys, Settings { ..usual, timeout: 1m }),
    () => {
      sim.sleep(30s)
      expect Rows.filled.size == 90
      expect Checkpoints.saved == at_key(31)
      Rows.locked.clear()
    },
  )

  expect Checkpoints.saved == complete
}

test "when told to stop, it starts nothing, lets its updates end and saves its place" {
  Rows.time_per_row = 80ms
  status = tasks.cancel_when(() => run_afresh(all_keys, usual), () => sim.sleep(1.2s))
  expect status == Status { place: at_key(61), rows_updated: 60, stop: :asked }
  expect Rows.updates.size == 6
  expect Checkpoints.saved == at_key(61)
}

test "whenever it's told to stop, no update starts later and none is cut short" (
  workers: Few,
  stop_after: Millis,
) {
  sim.set_max_delay(0ms)
  Rows.time_per_row = 7ms
  stop_at = Clock.monotonic() + 1ms * stop_after
  status = tasks.cancel_when(
    () => run_afresh(all_keys, Settings { ..usual, workers, batch_rows: 2 }),
    () => sim.sleep(1ms * stop_after),
  )

  expect Rows.updates.all(update => update.started_at <= stop_at)
  expect Rows.filled.size == Rows.updates.size * 2
  expect status.place == if Rows.lowest_unfilled() is some(key) { at_key(key) } else { complete }
  expect Checkpoints.saved == status.place
}

test "a stop that comes before the first range starts nothing" {
  settings = Settings { ..usual, replicas: each<List<Text>>([], ["a"]) }
  status = tasks.cancel_when(
    () => {
      _ = tasks.sleep(forever)
      run_afresh(all_keys, settings)
    },
    () => sim.sleep(1s),
  )

  expect status == Status { place: at_key(1), rows_updated: 0, stop: :asked }
  expect Table.batch_end never called
}

test "a stop doesn't wait for a replica or for a retry" {
  if each(true, false) { ReplicaHealth.states[0] = :hangs } else { Rows.is_down = true }
  began = Clock.monotonic()
  status = tasks.cancel_when(() => run_afresh(all_keys, usual), () => sim.sleep(4s))
  expect status == Status { place: at_key(1), rows_updated: 0, stop: :asked }
  expect Clock.monotonic() - began < 4.1s
}

test "an update that times out during a stop is left for the restart" {
  Rows.locked.add(15)
  status = tasks.cancel_when(() => run_afresh(all_keys, usual), () => sim.sleep(900ms))
  expect status == Status { place: at_key(11), rows_updated: 90, stop: :asked }
  expect Table.middle_row never called
}

test "a run that can't save its place ends, and says so" {
  Checkpoints.is_full = true
  expect run_afresh(all_keys, usual) fails CantSave { reason: "the disk is full" }
  expect Rows.filled.size < 100
}

test "one failed save ends the run, which then saves its place" {
  Checkpoints.save.answer_next(:failed("the disk is full"))
  status = run_afresh(all_keys, usual)
  expect status.stop == :cant_save("the disk is full")
  expect Checkpoints.saved == status.place
}

test "a restart begins at the checkpoint" {
  Rows.filled.extend(Rows.keys[..40])
  expect backfill(at_key(41), usual) == Status { place: complete, rows_updated: 60, stop: none }
  expect Rows.updates[0].keys == Range { first: 41, last: 50 }
}

test "a restart covers the last key, and a checkpoint whose own row has been deleted" {
  (start, first_left) = each((100, 100), (41, 45), (Int.min_value(), 1))
  Rows.keys.retain(key => key < start or key >= first_left)
  Rows.filled.extend(Rows.keys.filter(key => key < start))
  expect backfill(at_key(start), usual)
    == Status { place: complete, rows_updated: 101 - first_left, stop: none }
}

test "a job with nothing left isn't reported as complete unless that's saved" {
  Rows.keys = []
  Checkpoints.is_full = true
  expect backfill(none, usual) fails CantSave { reason: "the disk is full" }
}

test "an empty table, or one with nothing past the checkpoint, is complete at once" {
  saved = each<Place?>(none, at_key(101), complete)
  if saved is none { Rows.keys = [] } else { Rows.filled.extend(Rows.keys) }
  expect backfill(saved, usual).place == complete
  expect Rows.updates.is_empty() and Checkpoints.saved == complete
}

test "a table that can't be read isn't taken for an empty one" {
  Table.key_bounds.answer_next(
    each(
      :timed_out,
      :malformed,
      :failed(:timed_out),
      :failed(:unavailable("down")),
      :failed(:rejected("no")),
    )
  )
  expect backfill(none, usual) fails _
  expect Checkpoints.saved is none
}

test "a measurement that times out is tried again, and one that's refused ends the run" {
  Table.batch_end.answer_next(:failed(:rejected("no")))
  expect backfill(none, usual).stop == :gave_up(all_keys, :rejected("no"))

  Table.batch_end.answer_next(:failed(:timed_out))
  expect backfill(none, usual).place == complete
}

test "whatever fails and whenever it's stopped, a restart fills in the rest" {
  Rows.keys = [1, 2, 3, 5, 8, 13, 21, 34]
  Rows.time_per_row = 400ms  // A full batch times out.
  settings = Settings { ..usual, batch_rows: 3, replicas: ["a"] }
  stop_after = each(500ms, 1.5s, 1h)
  simulate(() => sim.with_crashes(() => run_for(stop_after, settings)))

  expect backfill(Checkpoints.saved, settings).place == complete
  expect Rows.lowest_unfilled() is none
}

test "any table is filled in, through stops, locks and lag" (
  keys: Set<Int>,
  workers: Few,
  batch_rows: Few,
  runs: List<(Tenths, u8, Bool)>,
) {
  Rows.keys = keys.keys().sorted()
  Rows.time_per_row = 300ms
  settings = Settings { ..usual, workers, batch_rows }
  for (tenths, locked_at, is_lagging) in runs {
    if Rows.keys.get(locked_at % 8) is some(key) { Rows.locked.add(key) }
    ReplicaHealth.states[0] = :behind(if is_lagging { 1h } else { 0s })
    updates_before = Rows.updates.size
    run_for(100ms * tenths, settings)
    if is_lagging { expect Rows.updates.size == updates_before }
  }

  Rows.locked.clear()
  ReplicaHealth.states[0] = :behind(0s)
  expect backfill(Checkpoints.saved, settings).place == complete
  expect Rows.lowest_unfilled() is none
  expect Rows.most_running <= workers
}

// The rows that have one key, and how far that is from the key before it.
data Group { gap: Gap, rows: GroupSize, is_locked: Bool }
type Gap = Int where 1 <= it <= 1 << 58
type GroupSize = Int where 1 <= it <= 3
type Groups = List<Group> where 1 <= it.size <= 16

fn fill_table(groups: [Group]) {
  Rows.keys = []
  Rows.locked.clear()
  Rows.filled.clear()
  Rows.updates.clear()
  var key = -(1 << 60)
  for group in groups {
    key += group.gap
    Rows.keys.grow_by(group.rows, key)
    if group.is_locked { Rows.locked.add(key) }
  }
}

fn rows_up_to(last: Int) -> Int { Rows.keys.count(key => key <= last) }

// Runs a backfill, and returns the rows of each update that it tried, by their places in the table.
fn rows_tried(groups: [Group], settings: Settings) -> List<(Int, Int)> {
  fill_table(groups)
  _ = backfill(none, settings)
  Rows.updates.map(update => (rows_up_to(update.keys.first - 1), rows_up_to(update.keys.last)))
}

test "the same updates are tried however far apart the keys are" (
  groups: Groups,
  batch_rows: Few,
  max_attempts: Few,
) {
  sim.set_max_delay(0ms)
  Rows.time_per_row = 300ms
  settings = Settings { ..usual, workers: 1, batch_rows: batch_rows * 4, max_attempts }
  side_by_side = groups.map(group => Group { ..group, gap: 1 })
  expect rows_tried(groups, settings) == rows_tried(side_by_side, settings)
}

test "a slow range is split as evenly as its rows allow" (groups: Groups, workers: Few) {
  sim.set_max_delay(0ms)
  Rows.time_per_row = 300ms  // Three rows fit in the timeout, and four don't.
  fill_table(groups.map(group => Group { ..group, is_locked: false }))
  expect backfill(none, Settings { ..usual, workers, batch_rows: 100 }).place == complete

  tried = Rows.updates.map(update => update.keys)
  for at, slow in tried {
    rows = Rows.keys_in(slow)
    if rows.size <= 3 { continue }

    low = tried[at + 1..].first_where(keys => keys.first == slow.first) else panic("it's split")
    expect tried[at + 1..].has(Range { first: low.last + 1, last: slow.last })
    expect unevenness(rows, low.last) == rows.map(end => unevenness(rows, end)).min()
  }
}

// How many more of these rows one side of a cut after `end` has than the other.
fn unevenness(rows: [Int], end: Int) -> Int {
  (rows.count(key => key <= end) - rows.count(key => key > end)).abs()
}

test "a restart tries the listed keys first, and then only the others from the key reached" {
  saved = left_off_at(:key(81), [85, 7, 100])
  expect backfill(saved, Settings { ..usual, workers: 1 })
    == Status { place: complete, rows_updated: 21, stop: none }
  expect updates_tried() == [(7, 7), (85, 85), (100, 100), (81, 84), (86, 95), (96, 99)]
}

test "a job that had reached the end only tries its listed keys, even if the table has grown" {
  saved = left_off_at(:end, [7])
  Rows.keys.push(101)
  Rows.filled.add(101)  // It's the application's to fill in.
  expect backfill(saved, usual) == Status { place: complete, rows_updated: 1, stop: none }
  expect updates_tried() == [(7, 7)]
}

test "a listed key that has lost its row leaves the list, even if the table is now empty" {
  saved = left_off_at(each(Reached.end, :key(100)), [1, 50])
  Rows.keys = each<List<Int>>([], [20])
  expect backfill(saved, usual) == Status { place: complete, rows_updated: 0, stop: none }
}

test "a listed key that fails again stays with its latest reason, and the run goes on"
    with Log = system.FakeLog {} {
  saved = left_off_at(:key(51), [7, 20, 60, 70])
  Rows.refused.extend([7, 60])
  Rows.locked.add(70)
  set_aside = Map<Int, Text>.of_pairs([(7, refusal), (60, refusal), (70, "timed out")])
  expect backfill(saved, Settings { ..usual, workers: each(1, 3), max_set_aside: each(0, 1, 9) })
    == Status { place: Place { reached: :end, set_aside }, rows_updated: 49, stop: none }
  expect [7, 60, 70].map(key => updates_tried().count(keys => keys == (key, key))) == [1, 1, 4]
  expect Log.lines.has("set aside key 60: {refusal}")
    and Log.lines.has("set aside key 70: timed out")
}

test "any other failure of a listed key ends the run, and leaves it listed as it was" {
  saved = left_off_at(:end, [7])
  (problem, tries) = each((Problem.rejected("no"), 1), (Problem.unavailable("down"), 4))
  for _ in 0..tries { Table.update.answer_next(:failed(problem)) }
  expect backfill(saved, usual)
    == Status { place: saved, rows_updated: 0, stop: :gave_up(Range.of_key(7), problem) }
}

test "listed keys wait for lag, and aren't tried after a stop" with Log = system.FakeLog {} {
  (reached, news) = each(
    (Reached.end, "checkpoint at key 7, reached the end"),
    (Reached.key(51), "checkpoint at key 7 of 100, reached key 51"),
  )
  saved = left_off_at(reached, [7, 9])
  ReplicaHealth.states[0] = :behind(1h)
  expect tasks.cancel_when(() => backfill(saved, usual), () => sim.sleep(15s))
    == Status { place: saved, rows_updated: 0, stop: :asked }
  expect Rows.updates.is_empty() and Checkpoints.saved == saved
  expect Log.lines.has("0 rows updated, {news}, 2 set aside")
}

test "a stop during the last listed key's last try has cut nothing short" {
  saved = left_off_at(:end, [7])
  Rows.locked.add(7)
  expect tasks.cancel_when(
    () => backfill(saved, Settings { ..usual, max_attempts: 1 }),
    () => sim.sleep(500ms),
  ) == Status { place: listing(:end, [7], "timed out"), rows_updated: 0, stop: none }
}

test "a refused key is found by splitting, and set aside without a retry"
    with Log = system.FakeLog {} {
  Rows.refused.extend([15, 100])
  expect backfill(none, lenient)
    == Status { place: listing(:end, [15, 100]), rows_updated: 98, stop: none }
  expect tries_of(15) == 1 and tries_of(100) == 1
  expect Log.lines.count(line => line == "set aside key 15: {refusal}") == 1
  expect Checkpoints.saved == listing(:end, [15, 100])
}

test "a key that keeps timing out is set aside once it has used up its attempts" {
  Rows.locked.add(37)
  expect backfill(none, lenient)
    == Status { place: listing(:end, [37], "timed out"), rows_updated: 99, stop: none }
  expect tries_of(37) == 4
}

test "a range whose rows have one key is cut around it, and the key is tried alone at least once" {
  Rows.keys = [10, 10, 500, 500]
  Rows.locked.add(500)
  (max_attempts, tries_alone) = each((1, 1), (2, 1), (4, 3))
  expect backfill(none, Settings { ..lenient, max_attempts })
    == Status { place: listing(:end, [500], "timed out"), rows_updated: 2, stop: none }
  expect updates_tried()
    == [(10, 500), (10, 10), (11, 500), (11, 499)] + List.filled(tries_alone, (500, 500))
}

test "a good key isn't blamed for a bad row that was deleted before the split" {
  Rows.keys = [50]
  Table.update.answer_next(:failed(each(Problem.bad_data(refusal), :timed_out)))
  expect run_afresh(all_keys, Settings { ..lenient, max_attempts: 1 })
    == Status { place: complete, rows_updated: 1, stop: none }
}

test "a range with no rows fails as it does without --set-aside, even if it's a single key" {
  Rows.keys = []
  keys = each(all_keys, Range.of_key(1))
  (problem, tries) = each((Problem.bad_data(refusal), 1), (Problem.timed_out, 4))
  for _ in 0..tries { Table.update.answer_next(:failed(problem)) }
  expect run_afresh(keys, lenient)
    == Status { place: at_key(1), rows_updated: 0, stop: :gave_up(keys, problem) }
  expect Table.update.calls.size == tries
}

test "any other failure splits nothing and lists nothing" {
  keys = each(Range { first: 1, last: 10 }, Range.of_key(1))
  (problem, tries) = each((Problem.rejected("no"), 1), (Problem.unavailable("down"), 4))
  for _ in 0..tries { Table.update.answer_next(:failed(problem)) }
  expect run_afresh(keys, lenient)
    == Status { place: at_key(1), rows_updated: 0, stop: :gave_up(keys, problem) }
  expect Table.middle_row never called
}

test "a key isn't set aside because it couldn't be measured or looked up" {
  key = Range.of_key(1)
  problem = each(Problem.timed_out, :bad_data("no"))
  Rows.refused.add(1)
  is_measure = each(true, false)
  for _ in 0..(if is_measure and problem is :bad_data(_) { 1 } else { 4 }) {
    if is_measure {
      Table.batch_end.answer_next(:failed(problem))
    } else {
      Table.middle_row.answer_next(:failed(problem))
    }
  }

  expect run_afresh(key, lenient).stop == :gave_up(key, problem)
  expect Checkpoints.saved == at_key(1)
}

test "a new key ends the run if the list is full, or was already longer than this run allows" {
  saved = left_off_at(:key(21), [7, 9])
  Rows.refused.extend([7, 9])
  problem = each(Problem.bad_data(refusal), :timed_out)
  if problem is :bad_data(_) { Rows.refused.add(25) } else { Rows.locked.add(25) }
  status = backfill(saved, Settings { ..usual, max_set_aside: each(1, 2) })
  expect status.stop == :list_full(Range.of_key(25), problem)
  expect status.place == listing(:key(25), [7, 9])
}

test "without --set-aside, a key that isn't listed fails with its whole batch" {
  saved = left_off_at(:key(21), [7])
  Rows.refused.extend([7, 25])
  status = backfill(saved, usual)
  expect status.stop == :gave_up(Range { first: 21, last: 30 }, :bad_data(refusal))
  expect status.place == listing(:key(21), [7])
}

test "workers that find bad keys at the same time don't overfill the list" {
  Rows.refused.extend(Rows.keys)
  status = backfill(none, Settings { ..lenient, workers: 20, batch_rows: 1 })
  expect status.stop is some(:list_full(_, _)) and status.place.set_aside.size == 2
}

test "whatever fails and whenever it's stopped, only bad keys are left, and they're listed" {
  Rows.keys = [1, 2, 5, 13, 21]
  Rows.refused.extend([2, 13])
  settings = Settings { ..lenient, batch_rows: 3, replicas: [], max_set_aside: 5 }
  saved = each<Place?>(none, listing(:key(1), [5, 13]))
  Checkpoints.saved = saved
  simulate(() => sim.with_crashes(() => run_for(each(15ms, 1h), settings)))

  expect backfill(Checkpoints.saved, settings).place == listing(:end, [2, 13])
  expect Rows.unfilled() == [2, 13]
}

type Condition = good | refused | locked
data Round { conditions: [Condition; 8], max_set_aside: ListSize, stop_after: Tenths? }
type ListSize = Int where 0 <= it <= 8

test "through any rounds of running and mending, only keys that failed alone are listed, up to the limit" (
  gaps: [Few; 8],
  workers: Few,
  batch_rows: Few,
  rounds: List<Round>,
) {
  sim.set_max_delay(0ms)
  Rows.keys = List.filled_by(8, at => gaps[..at + 1].sum())
  settings = Settings { ..usual, workers, batch_rows, max_attempts: 2, replicas: [] }
  for round in rounds {
    Rows.refused.clear()
    Rows.locked.clear()
    Rows.updates.clear()
    for at, condition in round.conditions {
      if condition is :refused { Rows.refused.add(Rows.keys[at]) }
      if condition is :locked { Rows.locked.add(Rows.keys[at]) }
    }

    before = Checkpoints.saved else at_key(0)
    status = tasks.cancel_when(
      () => backfill(before, Settings { ..settings, max_set_aside: round.max_set_aside }),
      () => sim.sleep(if round.stop_after is some(tenths) { 100ms * tenths } else { 1h }),
    )

    listed = status.place.set_aside
    is_bad = Rows.refused.union(Rows.locked)
    for key, _ in listed {
      if before.set_aside.has(key) { continue }
      expect is_bad.has(key)
        and tries_of(key) >= 1
        and listed.size <= max(round.max_set_aside, before.set_aside.size)
    }

    // Nothing is repeated that an earlier run had gone past.
    for update in Rows.updates {
      expect before.set_aside.has(update.keys.first)
        or (before.reached is :key(start) and start <= update.keys.first)
    }

    if round.stop_after is none and round.max_set_aside == 8 { expect status.stop is none }
    if status.stop is none {
      expect status.place.reached is :end and listed.all((key, _) => is_bad.has(key))
    }
  }

  Rows.refused.clear()
  Rows.locked.clear()
  expect backfill(Checkpoints.saved, settings).place == complete and Rows.unfilled().is_empty()
}

type NearKey = Int where 0 <= it <= 41  // The rows' keys are from 1 to 40.

// The fake checks at each save that no row has been skipped.
test "wherever a stopped job is told to carry on, no row is skipped and no lost one is left" (
  gaps: [Few; 8],
  is_bad: [Bool; 8],
  stop_after: Tenths,
  first_lost: NearKey,
) {
  Rows.keys = List.filled_by(8, at => gaps[..at + 1].sum())
  Rows.time_per_row = 200ms
  for at, key in Rows.keys {
    if is_bad[at] { Rows.refused.add(key) }
  }

  settings = Settings { ..usual, batch_rows: 2, replicas: [], max_set_aside: 8 }
  stopped = tasks.cancel_when(
    () => backfill(none, settings),
    () => sim.sleep(100ms * stop_after),
  ) catch Problem(_) {
    // It was stopped before any work began, so there's no place to move.
    expect stop_after == 0 and Checkpoints.saved is none
    return
  }

  Rows.filled.retain(key => key < first_lost)
  place = stopped.place.resumed_at(first_lost) catch _ { stopped.place }
  Rows.refused.clear()
  expect backfill(place, settings).place == complete and Rows.unfilled().is_empty()
}
