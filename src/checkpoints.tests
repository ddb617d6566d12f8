import system { FakeDisk }
import ./fakes { at_key, complete }
import ./progress { WouldSkip }

with Fs, Disk, FileInfo, FileControl = FakeDisk.new()

const orders = Job {
  database: "db:5432/shop",
  table: "orders",
  key: "id",
  assignments: "cents = price * 100",
  condition: none,
}

const orders_id = TableId { database: "shop", oid: 16402 }

fn save_for(job: Job, place: Place) {
  with Checkpoints = StateFolder.open("state", job, orders_id) {
    expect Checkpoints.save(place) == :saved
  }
}

fn load_for(job: Job) -> Place? { StateFolder.open("state", job, orders_id).load() }

test "a job that has never run has no checkpoint" { expect load_for(orders) is none }

test "the latest checkpoint is the one that's loaded" (earlier: Place, later: Place) {
  save_for(orders, earlier)
  save_for(orders, later)
  expect load_for(orders) == later
}

test "another job's checkpoint is refused, since it would skip rows" {
  save_for(orders, at_key(500))
  other = each(
    Job { ..orders, database: "staging:5432/shop" },
    Job { ..orders, table: "refunds" },
    Job { ..orders, key: "number" },
    Job { ..orders, assignments: "tax = 0" },
    Job { ..orders, condition: "cents is null" },
  )
  expect load_for(other) fails Unusable.other_job(_)
}

test "so is a checkpoint for another table of the same name" {
  save_for(orders, at_key(500))
  other = each(TableId { ..orders_id, database: "staging" }, TableId { ..orders_id, oid: 16403 })
  expect StateFolder.open("state", orders, other).load() fails Unusable.other_table
}

test "a checkpoint file is read with or without its table's id" {
  job = `"job":{"database":"db:5432/shop","table":"orders","key":"id","assignments":"cents = price * 100"}`
  table_id = each("", `,"table_id":{"database":"shop","oid":16402}`)
  io.make_folders("state")
  io.save("state/checkpoint.json", "\{" + job + `,"checkpoint":{"resume_at":500}` + table_id + "}")
  expect load_for(orders) == at_key(500)
}

test "a damaged checkpoint is refused" {
  save_for(orders, at_key(500))
  whole = io.read("state/checkpoint.json")
  io.save("state/checkpoint.json", whole[..each(0, whole.size / 2, whole.size - 3)])
  expect load_for(orders) fails Unusable.damaged(_)
}

test "so is one that has passed a listed key" {
  save_for(orders, Place { reached: :end, set_aside: Map.of_pairs([(500, "timed out")]) })
  whole = io.read_text("state/checkpoint.json")
  passed = each(`{"resume_at":501}`, `"complete"`)
  io.save("state/checkpoint.json", whole.replace(`{"resume_at":500}`, passed))
  expect load_for(orders) fails Unusable.damaged(_)
}

test "a job with no keys set aside is saved as it always was" {
  save_for(orders, at_key(500))
  expect io.read_text("state/checkpoint.json")
    .ends_with(`"},"checkpoint":{"resume_at":500},"table_id":{"database":"shop","oid":16402}}`)
}

test "a checkpoint that can't be read isn't taken for a job that has never run" {
  save_for(orders, at_key(500))
  Fs.read.answer_next(:failed(:denied))
  expect load_for(orders) fails io.Error { reason: :denied, .. }
}

test "a folder is used by one run at a time" {
  first = StateFolder.open("state", orders, orders_id)
  expect load_for(orders) fails Unusable.in_use
  _ = take first
  expect load_for(orders) is none
}

test "a save that fails says why" {
  with Checkpoints = StateFolder.open("state", orders, orders_id) {
    Disk.write_at.answer_next(:failed(:full))
    expect Checkpoints.save(complete) is :failed(_)
  }

  expect load_for(orders) is none
}

test "a job that's told where to carry on is saved there, or else left as it was" (
  place: Place,
  key: Int,
) {
  save_for(orders, place)
  resumed = Place { ..place, reached: :key(key) }
  printed = resume_at("state", key) catch WouldSkip(_) {
    expect place.reached is :key(reached) and reached < key
    expect load_for(orders) == place
    return
  }

  Disk.restart(each(0..3))  // The power fails.
  expect printed == (orders, resumed) and load_for(orders) == resumed
}

test "it's still the same job on the same table" {
  job = Job { ..orders, key: "number", condition: "cents is null" }
  save_for(job, complete)
  _ = resume_at("state", 5)
  expect load_for(job) == at_key(5)
  expect load_for(orders) fails Unusable.other_job(_)
  expect StateFolder.open("state", job, TableId { ..orders_id, oid: 16403 })
    .load() fails Unusable.other_table
}

test "a file with no table id isn't given one" {
  io.make_folders("state")
  io.save("state/checkpoint.json", json.encode(Saved { job: orders, checkpoint: :complete }))
  _ = resume_at("state", 5)
  expect read_saved("state/checkpoint.json") == Saved { job: orders, checkpoint: :resume_at(5) }
}

test "a job that has never run can't be told where to carry on, and nothing is created" {
  has_folder = each(true, false)
  if has_folder { io.make_folders("state") }
  expect resume_at("state", 5) is none
  expect Fs.files.is_empty() and io.exists("state") == has_folder
}

test "nor can one that's running" {
  save_for(orders, at_key(500))
  running = StateFolder.open("state", orders, orders_id)
  expect resume_at("state", 5) fails Unusable.in_use
  expect running.load() == at_key(500)
}

test "a new place that can't be saved is told apart from an old one that can't be read" {
  save_for(orders, at_key(500))
  Fs.read.answer_next(:failed(:denied))
  expect resume_at("state", 5) fails io.Error { reason: :denied, .. }
  Fs.free_bytes = 0
  expect resume_at("state", 5) fails CantSave { .. }
  expect load_for(orders) == at_key(500)
}
