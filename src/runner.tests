import sim
import ./fakes { FakeTable, Rows, TableState }

const usual = Settings { workers: 3, batch_rows: 10, timeout: 1s, max_attempts: 4 }
const all_keys = Range { first: 1, last: 100 }

with Rows = TableState { keys: List.filled_by(100, i => i + 1) }, Table = FakeTable {}

test "every row is updated once, by as many workers as were asked for" {
  expect run(all_keys, usual) == Status { checkpoint: :complete, rows_updated: 100, stop: none }
  expect Rows.filled.size == 100
  expect Rows.updates.size == 10
  expect Rows.most_running == 3
}

test "keys that are far apart still make full batches" {
  Rows.keys = [Int.min_value(), -5, 1 << 40, Int.max_value()]
  widest = Range { first: Int.min_value(), last: Int.max_value() }
  expect run(widest, Settings { ..usual, batch_rows: 2 }).checkpoint == :complete
  expect Rows.filled.size == 4 and Rows.updates.size == 2
}

test "ranges that are too slow are split until they fit" {
  Rows.time_per_row = 300ms
  expect run(all_keys, usual).checkpoint == :complete
  expect Rows.filled.size == 100
}

test "a key that keeps timing out is the only one left, and the checkpoint stays on it" {
  Rows.locked.add(37)
  stuck = Range { first: 37, last: 37 }
  expect run(all_keys, usual)
    == Status { checkpoint: :resume_at(37), rows_updated: 99, stop: :gave_up(stuck, :timed_out) }
  expect Rows.updates.count(update => update.keys == stuck) == 4
}

test "a run outlasts a short outage" {
  Rows.is_down = true
  (status, _) = tasks.all(
    () => run(all_keys, usual),
    () => {
      sim.sleep(5s)
      Rows.is_down = false
    },
  )

  expect status.checkpoint == :complete and Rows.filled.size == 100
}

test "a refused update isn't tried again" {
  Rows.refused.add(15)
  status = run(all_keys, usual)
  batch = Range { first: 11, last: 20 }
  expect status.checkpoint == :resume_at(11)
  expect status.stop == :gave_up(batch, :rejected("a constraint is violated"))
  expect Rows.updates.count(update => update.keys == batch) == 1
}
