// The helpers for tests that run the real main on a simulated machine, beside a real Postgres, and
// the plainest of those tests. The rest are in end_to_end/, by subject.
import sql
import server/scenarios { CommandResult, main_host, run_command, write_file }
import server/test_db
import ./fakes { standby }

const schema: Sql = """
  create table orders (id int primary key, price int not null, cents int);
  insert into orders (id, price) select n * 10, n from generate_series(1, 6) n
  """

pub const command = "orders --set cents=price*100 --state state --batch 2 --workers 2"

// This still has ranges to start by the time that a test sees its first update.
pub const row_by_row = "orders --set cents=price*100 --state state --batch 1 --workers 2"

pub const standby_url = "{test_db.replica_url}%20-c%20search_path%3Dstandby,pg_catalog,public"

pub fn without_database(scene: fn()) { scenarios.run(main, autostart: false, scene) }

// The database has `orders`, and whatever `more` adds.
pub fn with_database(more: [Sql] = [], settings: [Str] = [], scene: fn()) {
  existing: List<Sql> = [schema] + more
  test_db.run(main, [], autostart: false, settings: settings, existing: existing, scene)
}

pub fn with_standby(settings: [Str] = [], scene: fn()) {
  // The scene only serves its replica if some setting is exactly that address.
  served: [Str] = ["SCENE_REPLICA={test_db.replica_url}"]
  with_database([sql.any_sql(standby)], served + settings, scene)
}

pub fn with_replica(scene: fn()) { with_standby(["REPLICAS_URL={standby_url}"], scene) }

pub fn execute(statement: Sql) {
  with db.Pool = db.new_pool(), db.Db = test_db.of_scene() {
    _ = db.execute(db.unchecked(statement))
  }
}

// No statement can have a semicolon inside it.
pub fn execute_all(statements: Str) {
  for statement in statements.split(';') { execute(sql.any_sql(statement)) }
}

pub fn set_standby(function: Str) {
  execute(sql.any_sql("create or replace function standby.{function}"))
}

pub fn rows_left() -> Int {
  test_db.rows("select id from orders where cents is distinct from price * 100").size
}

// Saves a job on this table. `rest` is the file's other fields.
pub fn write_state(table: Str, rest: Str) -> Text {
  job = `{"database":"primary:5432/shop","table":"`
    + table
    + `","key":"id","assignments":"cents = price * 100"}`
  contents = `{"job":` + job + "," + rest + "}"
  write_file("job/checkpoint.json", contents)
  contents
}

pub const with_id = `,"table_id":{"database":"shop","oid":16448}`

pub const at_19001 = `"checkpoint":{"resume_at":19001}` + with_id

// Returns the complaint of a command that has to end with 2, and leave every file as it was.
pub fn refusal_of(arguments: Str) -> Text {
  before = main_host().edit_disk(disk => (disk.files, disk.folders))
  result = run_command(arguments)
  expect result.exit_code == 2 and result.stdout == ""
  expect main_host().edit_disk(disk => (disk.files, disk.folders)) == before
  result.stderr
}

test "a backfill fills in every row, and running it again changes nothing" with scenarios {
  with_database(() => {
    expect run_command("{command} --no-replicas")
      == CommandResult { stdout: "complete: 6 rows updated\n", stderr: "updating keys 10 to 60\n" }
    expect rows_left() == 0
    expect run_command("{command} --no-replicas")
      == CommandResult { stdout: "complete: 0 rows updated\n" }
  })
}

test "a refused row ends the run with 1, and says where a restart begins" with scenarios {
  with_database(() => {
    result = run_command("orders --set cents=1/(price-4) --state state --batch 2 --no-replicas")
    expect result.exit_code == 1 and result.stdout == ""
    expect result.stderr.lines().last()
      == "backfill: gave up on keys 21 to 40: division by zero (SQLSTATE 22012). Run the same command to resume at key 21."
  })
}
