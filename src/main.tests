// These tests run the real main on a simulated machine, beside a real Postgres.
import settings
import sql
import unix
import server/scenarios {
  CommandResult, check_all_or_nothing, check_concurrent, main_host, read_file, run_command,
  set_peer, start_command, wait, wait_for, write_file,
}
import server/test_db
import ./fakes { standby }
import ./postgres/connections { open_database }

const schema: Sql = """
  create table orders (id int primary key, price int not null, cents int);
  insert into orders (id, price) select n * 10, n from generate_series(1, 6) n
  """

const command = "orders --set cents=price*100 --state state --batch 2 --workers 2"

// This still has ranges to start by the time that a test sees its first update.
const row_by_row = "orders --set cents=price*100 --state state --batch 1 --workers 2"

const standby_url = "{test_db.replica_url}%20-c%20search_path%3Dstandby,pg_catalog,public"
const both_servers = "postgres://app@127.0.0.1:5432,127.0.0.1:5433/app?sslmode=disable"

fn without_database(scene: fn()) { scenarios.run(main, autostart: false, scene) }

// The database has `orders`, and whatever `more` adds.
fn with_database(more: [Sql] = [], settings: [Str] = [], scene: fn()) {
  existing: List<Sql> = [schema] + more
  test_db.run(main, [], autostart: false, settings: settings, existing: existing, scene)
}

fn with_standby(settings: [Str] = [], scene: fn()) {
  // The scene only serves its replica if some setting is exactly that address.
  served: [Str] = ["SCENE_REPLICA={test_db.replica_url}"]
  with_database([sql.any_sql(standby)], served + settings, scene)
}

fn with_replica(scene: fn()) { with_standby(["REPLICAS_URL={standby_url}"], scene) }

fn execute(statement: Sql) {
  with db.Pool = db.new_pool(), db.Db = test_db.of_scene() {
    _ = db.execute(db.unchecked(statement))
  }
}

// No statement can have a semicolon inside it.
fn execute_all(statements: Str) {
  for statement in statements.split(';') { execute(sql.any_sql(statement)) }
}

fn set_standby(function: Str) {
  execute(sql.any_sql("create or replace function standby.{function}"))
}

fn rows_left() -> Int {
  test_db.rows("select id from orders where cents is distinct from price * 100").size
}

// Saves a job on this table. `rest` is the file's other fields.
fn write_state(table: Str, rest: Str) -> Text {
  job = `{"database":"primary:5432/shop","table":"`
    + table
    + `","key":"id","assignments":"cents = price * 100"}`
  contents = `{"job":` + job + "," + rest + "}"
  write_file("job/checkpoint.json", contents)
  contents
}

const with_id = `,"table_id":{"database":"shop","oid":16448}`

const at_19001 = `"checkpoint":{"resume_at":19001}` + with_id

// Returns the complaint of a command that has to end with 2, and leave every file as it was.
fn refusal_of(arguments: Str) -> Text {
  before = main_host().edit_disk(disk => (disk.files, disk.folders))
  result = run_command(arguments)
  expect result.exit_code == 2 and result.stdout == ""
  expect main_host().edit_disk(disk => (disk.files, disk.folders)) == before
  result.stderr
}

test "a backfill fills in every row, and running it again changes nothing" with scenarios {
  with_database(() => {
    expect run_command("{command} --no-replicas")
      == CommandResult { stdout: "complete: 6 rows updated\n", stderr: "updating keys 10 to 60\n" }
    expect rows_left() == 0
    expect run_command("{command} --no-replicas")
      == CommandResult { stdout: "complete: 0 rows updated\n" }
  })
}

test "a refused row ends the run with 1, and says where a restart begins" with scenarios {
  with_database(() => {
    result = run_command("orders --set cents=1/(price-4) --state state --batch 2 --no-replicas")
    expect result.exit_code == 1 and result.stdout == ""
    expect result.stderr.lines().last()
      == "backfill: gave up on keys 21 to 40: division by zero (SQLSTATE 22012). Run the same command to resume at key 21."
  })
}

test "mistakes in the setup end the run with 2, before it changes anything" with scenarios {
  with_database(() => {
    expect run_command(command) == CommandResult {
      exit_code: 2,
      stderr: "backfill: REPLICAS_URL: is required, unless you pass --no-replicas\n",
    }

    for option in ["--workers 0", "--batch 0", "--attempts 0", "--timeout 0s", "--max-lag -1s"] {
      expect run_command("orders --set cents=1 --state state --no-replicas {option}").exit_code == 2
    }

    write_file("state/checkpoint.json", "\{")
    damaged = run_command("{command} --no-replicas")
    expect damaged.exit_code == 2 and damaged.stderr.contains("its checkpoint is damaged")
    expect rows_left() == 6
  })
}

test "--workers is checked against its own limits before any database is needed" with scenarios {
  without_database(() => {
    (workers, complaint) = each(
      ("1001", "--workers"),
      ("0", "--workers"),
      ("1000", "DATABASE_URL"),
      ("2 --workers 80", "twice"),
    )
    result = run_command(
      `orders --set "cents = price * 100" --state job --no-replicas --workers ` + workers
    )
    expect result.exit_code == 2 and result.stdout == "" and result.stderr.contains(complaint)
  })
}

test "an option that's given twice is refused, so that neither is quietly dropped" with scenarios {
  with_database(() => {
    (option, extra) = each(("--where", "--where id<30 --where price>1"), ("--set", "--set price=0"))
    expect run_command("{command} --no-replicas {extra}")
      == CommandResult { exit_code: 2, stderr: "backfill: {option} was given twice (see --help)\n" }
    expect test_db.rows("select id from orders where (cents is not null or price = 0)").is_empty()
  })
}

test "a state folder isn't reused for another job" with scenarios {
  with_database(() => {
    expect run_command("{command} --no-replicas --where price<3").stdout
      == "complete: 2 rows updated\n"
    other = run_command("{command} --no-replicas")
    expect other.exit_code == 2 and other.stderr.contains("its checkpoint is for another job")
  })
}

test "a state folder isn't reused for the same table in another database" with scenarios {
  with_database(() => {
    expect run_command("{command} --no-replicas").exit_code == 0
    server = each("127.0.0.1:5432/staging", "127.0.0.1:5434/app", "127.0.0.2:5432/app")
    saved = read_file("state/checkpoint.json") else panic("a finished job is saved")
    write_file("state/checkpoint.json", saved.replace("127.0.0.1:5432/app", server))
    other = run_command("{command} --no-replicas")
    expect other.exit_code == 2 and other.stderr.contains("its checkpoint is for another job")
  })
}

const tenant: Sql = "create schema tenant; create table tenant.orders as table orders"

test "one tenant's finished job isn't taken for another's, in a schema of its own" with scenarios {
  with_database([tenant], () => {
    expect run_command("{command} --no-replicas").exit_code == 0
    other = run_command("DATABASE_URL={test_db.url}&schema=tenant {command} --no-replicas")
    expect other.exit_code == 2 and other.stderr.contains("its checkpoint is for another job")
  })
}

// What may happen between two runs of the very same command.
table Change   | is_same_table: Bool | statements: Str {
  search_path  | false               | "alter role current_user set search_path = tenant"
  users_schema | false               | "create schema authorization current_user; create table orders as table tenant.orders"
  made_again   | false               | "drop table orders; create table orders as table tenant.orders"
  swapped      | false               | "alter table orders rename to old; alter table tenant.orders set schema public"
  longer_path  | true                | "alter role current_user set search_path = public, tenant"
  rewritten    | true                | "alter table orders alter id type bigint"
}

test "a checkpoint is used for the table that it was saved for, and for no other" with scenarios {
  with_database([tenant], () => {
    is_finished = each(true, false)

    // This price overflows, which ends the first run.
    if not is_finished {
      execute("update orders set price = 2000000000 where id = 50")
    }

    expect run_command("{command} --no-replicas").exit_code == if is_finished { 0 } else { 1 }
    execute("update orders set price = 5 where id = 50")

    change = each(Change.all)
    execute_all(change.statements)
    again = run_command("{command} --no-replicas")
    if change.is_same_table {
      expect again.stdout == "complete: {if is_finished { 0 } else { 2 }} rows updated\n"
      expect rows_left() == 0
    } else {
      expect again.exit_code == 2 and again.stderr.contains("its checkpoint is for another job")
    }
  })
}

// A sequence counts the calls, since a rollback doesn't undo that.
const deadlock: Sql = """
  create sequence tries;
  create function deadlock() returns int language plpgsql
    as 'begin perform nextval(''tries''); raise deadlock_detected; end'
  """

test "a deadlock is only retried by the schedule, which knows about lag" with scenarios {
  with_database([deadlock], () => {
    result = run_command("orders --set cents=deadlock() --state state --attempts 2 --no-replicas")
    expect result.exit_code == 1 and result.stderr.contains("gave up on keys 10 to 60")
    expect test_db.rows("select last_value from tries where last_value = 2").size == 1
  })
}

// A deferred trigger runs as its transaction commits, so it sees what that commit will wait for.
const commit_log: Sql = """
  create table commits (waits_for text);
  create function note_commit() returns trigger language plpgsql
    as 'begin insert into commits values (current_setting(''synchronous_commit'')); return null; end';
  create constraint trigger note_commit after update on orders initially deferred
    for each row execute function note_commit()
  """

test "every commit waits for the disk, and for any standbys that the database waits for"
    with scenarios {
  with_database([commit_log], () => {
    usual = each("off", "local", "remote_write", "on", "remote_apply")
    url = "{test_db.url}&options=-c%20synchronous_commit%3D{usual}"
    expect run_command("DATABASE_URL={url} {command} --no-replicas").exit_code == 0
    expect test_db.rows("select distinct waits_for from commits")
      == [[if usual == "off" { "local" } else { usual }]]
  })
}

const visits: Sql = """
  create table visits (id int primary key, at timestamptz, day date, due timestamptz, stamp timestamp);
  insert into visits (id, at)
    select n, timestamptz '2027-01-01 00:30Z' + n * interval '15 days 7 hours' from generate_series(0, 23) n;
  create function stamp() returns trigger language plpgsql as 'begin new.stamp = new.at; return new; end';
  create trigger stamp before update on visits for each row execute function stamp()
  """

test "--set, --where and the table's triggers all work in the database's own time zone"
    with scenarios {
  zone = each("UTC", "America/New_York", "Asia/Kathmandu", "Pacific/Kiritimati")
  in_zone = sql.any_sql("alter role current_user set timezone = '{zone}'")
  with_database([visits, in_zone], () => {
    job = `visits --set "day = at, due = '2027-07-01 09:00'" --where "at::time < '12:00'" --batch 5`
    result = run_command("{job} --state state --no-replicas")
    expect test_db.rows("select id, day, due, stamp from visits where day is not null order by id")
      == test_db.rows("""
        select id, here::date, timestamp '2027-07-01 09:00' at time zone {zone}, here
        from visits, lateral (select at at time zone {zone} as here) local
        where here::time < '12:00' order by id
        """)

    // Nor is the operator told that it's otherwise.
    expect result.exit_code == 0 and result.stderr == "updating keys 0 to 23\n"
  })
}

test "a database that's down at the start ends the run with 1" with scenarios {
  with_database(() => {
    set_peer("sql", :down)
    result = run_command("{command} --no-replicas")
    expect result.exit_code == 1 and result.stderr.contains("can't begin on orders")
    expect read_file("state/checkpoint.json") is none
  })
}

test "--no-replicas can't be used to ignore replicas that are listed" with scenarios {
  with_replica(() => {
    expect run_command("{command} --no-replicas") == CommandResult {
      exit_code: 2,
      stderr: "backfill: REPLICAS_URL: can't be set with --no-replicas\n",
    }

    expect rows_left() == 6
  })
}

test "a run on a standby is refused, however little of the table that has replayed" with scenarios {
  with_standby(() => {
    execute(
      each<Sql>("delete from orders", "delete from orders where id > 30", "drop table orders")
    )
    expect refusal_of("DATABASE_URL={standby_url} {command} --no-replicas").contains("standby")
  })
}

// Of the sessions that are open, the first to ask is on the primary, and the rest are on a standby.
const one_primary_session = "pg_is_in_recovery() returns bool return not pg_try_advisory_lock(1)"

test "a run is refused if DATABASE_URL lists a standby beside the primary" with scenarios {
  with_standby(() => {
    set_standby(one_primary_session)
    url = "{both_servers}&options=-c%20search_path%3Dstandby,pg_catalog,public"
    choice = each("&load_balance_hosts=random", "", "&target_session_attrs=any")
    expect refusal_of("DATABASE_URL={url}{choice} {command} --no-replicas").contains("standby")
    expect rows_left() == 6
  })
}

test "DATABASE_URL may list a server that's down, or ask for whichever can write" with scenarios {
  with_standby(() => {
    choice = each("", "&load_balance_hosts=random&target_session_attrs=read-write")
    if choice.is_empty() { set_peer("replica", each(:down, :stall)) }
    expect run_command("DATABASE_URL={both_servers}{choice} {command} --no-replicas").stdout
      == "complete: 6 rows updated\n"
  })
}

test "a DATABASE_URL that asks for a server that can write, and has only a standby, is down"
    with scenarios {
  with_standby(() => {
    url = "{standby_url}&target_session_attrs=read-write"
    result = run_command("DATABASE_URL={url} {command} --no-replicas")
    expect result.exit_code == 1 and result.stderr.contains("can't begin on orders")
    expect read_file("state/checkpoint.json") is none
  })
}

// With these functions, a session that's read-only is on a standby.
const either_server = """
  create function pg_is_in_recovery() returns bool
    return current_setting('default_transaction_read_only')::bool;
  create function pg_current_xact_id() returns xid8 return standby.pg_current_xact_id();
  create function pg_current_wal_flush_lsn() returns pg_lsn
    return case when public.pg_is_in_recovery() then standby.pg_current_wal_flush_lsn()
      else pg_catalog.pg_current_wal_flush_lsn() end
  """

fn send_new_sessions(to_standby: Bool) {
  url = settings.parse_postgres(
    "postgres://app@127.0.0.1:5432/app?sslmode=disable&options=-c%20default_transaction_read_only%3Doff"
  ) else panic("it's an address")
  statement =
    sql.any_sql("alter role current_user set default_transaction_read_only = {to_standby}")
  with db.Pool = db.new_pool(), db.Db = open_database(url, 1) {
    _ = db.execute(db.unchecked(statement))
  }
}

test "a run whose connections come to lead to a standby leaves them, and finishes on the primary"
    with scenarios {
  with_replica(() => {
    execute_all(either_server)
    url = "{test_db.url}&options=-c%20search_path%3Dpublic,pg_catalog"
    set_peer("sql", :slow(200ms))
    process = start_command("DATABASE_URL={url} {row_by_row}")
    wait_for(1m, () => rows_left() < 6)

    // During a pause, only the questions about lag meet the standby.
    if each(true, false) {
      set_peer("replica", :down)
      wait(10s)
    }

    set_peer("sql", :ok)
    send_new_sessions(to_standby: true)
    set_peer("sql", :down)
    wait(1ms)
    set_peer("sql", :ok)
    wait_for(1m, () => process.stderr().contains("standby"))

    send_new_sessions(to_standby: false)
    set_peer("replica", :ok)
    expect process.wait_for_exit(1m) == 0 and rows_left() == 0
  })
}

test "a run waits for a replica that's down or silent" with scenarios {
  with_replica(() => {
    set_peer("replica", each(:down, :stall))
    process = start_command(command)
    wait(1m)
    expect rows_left() == 6
    expect process.stderr().contains("pausing: the lag of replica 127.0.0.1:5433 is unknown\n")

    set_peer("replica", :ok)
    expect process.wait_for_exit(1m) == 0
    expect process.stderr().contains("replica 127.0.0.1:5433 has caught up\n")
    expect rows_left() == 0
  })
}

// What a server does when it's asked for its cluster's id, in PL/pgSQL.
table Id  | body: Str {
  own     | "system_identifier = (pg_catalog.pg_control_system()).system_identifier"
  other   | "system_identifier = 7"
  denied  | "raise insufficient_privilege"
  broken  | "raise undefined_function"
  missing | "system_identifier = null"
}

fn set_id(schema_name: Str, id: Id) {
  execute(sql.any_sql("""
    create or replace function {schema_name}.pg_control_system(out system_identifier bigint)
    language plpgsql as 'begin {id.body}; end'
    """))
}

fn set_replica_id(id: Id) { set_id("standby", id) }

const unchecked_warning = "warning: replica 127.0.0.1:5433 couldn't be checked"
const stranger_notice = "pausing: replica 127.0.0.1:5433 belongs to another cluster\n"

test "a run waits while a replica with no lag belongs to another cluster" with scenarios {
  with_replica(() => {
    set_replica_id(:other)
    process = start_command(command)
    wait(1m)
    expect rows_left() == 6
    expect process.stderr().replace("0 rows updated, checkpoint at key 10 of 60\n", "")
      == "updating keys 10 to 60\n{stranger_notice}"

    set_replica_id(:own)
    expect process.wait_for_exit(1m) == 0
    expect rows_left() == 0
  })
}

test "a replica that denies its cluster id gets one warning, and the run completes" with scenarios {
  with_replica(() => {
    if each(true, false) {
      set_replica_id(:denied)
    } else {
      set_replica_id(:other)
      execute("revoke execute on function standby.pg_control_system from public, current_user")
    }

    set_peer("sql", :slow(200ms))  // The run lasts for several questions.
    result = run_command(command)
    expect result.exit_code == 0 and rows_left() == 0
    expect result.stderr
      == "updating keys 10 to 60\n{unchecked_warning}, as this user may not read its cluster id or the primary's\n"
  })
}

type Verdict = ours | stranger | unchecked | unknown

table verdict_on(primary: Id, replica: Id) -> Verdict {
  :own    | :own    => :ours
  :own    | :other  => :stranger
  :own    | :denied => :unchecked
  :denied | _       => :unchecked
  _       | _       => :unknown
}

table Lag    | function: Str {
  caught_up  | "pg_last_wal_replay_lsn() returns pg_lsn return pg_catalog.pg_current_wal_flush_lsn()"
  an_hour    | "pg_last_xact_replay_timestamp() returns timestamptz return now() - interval '1h'"
  unreported | "pg_last_xact_replay_timestamp() returns timestamptz return null::timestamptz"
}

test "a run waits while a replica is ahead of the primary, until it has been rebuilt"
    with scenarios {
  with_replica(() => {
    id = each(Id.own, :denied)
    set_replica_id(id)
    set_standby("pg_last_wal_replay_lsn() returns pg_lsn return 'FFFF/0'::pg_lsn")
    process = start_command(command)
    wait(10s)
    expect rows_left() == 6
    expect process.stderr().count("pausing: replica 127.0.0.1:5433 is ahead of the primary\n") == 1
    expect process.stderr().count(unchecked_warning) == if id is :denied { 1 } else { 0 }

    set_standby(Lag.caught_up.function)
    expect process.wait_for_exit(1m) == 0 and rows_left() == 0
  })
}

test "whatever the servers come to say of their clusters, only a replica that may be ours lets work start"
    with scenarios {
  with_replica(() => {
    execute("alter role current_user set search_path = public, pg_catalog")
    set_id("public", :own)
    set_replica_id(:own)
    set_standby("pg_last_wal_replay_lsn() returns pg_lsn return '0/0'::pg_lsn")
    process = start_command(command)
    wait_for(1m, () => process.stderr().contains("pausing"))

    (primary, replica) = (each(Id.own, :denied, :broken, :missing), each(Id.all))
    lag = each(Lag.all)
    set_id("public", primary)
    set_replica_id(replica)
    set_standby(lag.function)
    wait(4s)

    verdict = verdict_on(primary, replica)
    expect rows_left() == if verdict is :ours | :unchecked and lag is :caught_up { 0 } else { 6 }
    expect process.stderr().count(stranger_notice) == if verdict is :stranger { 1 } else { 0 }
    expect process.stderr().count(unchecked_warning) == if verdict is :unchecked { 1 } else { 0 }
  })
}

test "a run that's under way pauses when a replica's address comes to lead to another cluster"
    with scenarios {
  with_replica(() => {
    set_replica_id(each(Id.own, :denied))
    set_peer("sql", :slow(200ms))
    process = start_command("orders --set cents=price*100 --state state --batch 1 --workers 1")
    wait_for(1m, () => rows_left() < 6)
    set_replica_id(:other)
    wait_for(3s, () => process.stderr().contains(stranger_notice))
    wait(2s)  // An update that has begun is left to end.
    left = rows_left()
    wait(20s)
    expect left > 0 and rows_left() == left
  })
}

test "a signal saves the place and ends the run, and the same command finishes the job"
    with scenarios {
  with_database(() => {
    (signal, exit_code) =
      each((unix.SignalKind.int, 130), (unix.SignalKind.term, 143), (unix.SignalKind.hup, 129))
    set_peer("sql", :slow(200ms))
    process = start_command("{row_by_row} --no-replicas")
    wait_for(1m, () => rows_left() < 6)
    process.signal(signal)
    expect process.wait_for_exit(1m) == exit_code
    left = rows_left()
    expect left > 0
    expect process.stderr().ends_with(
      "backfill: stopped. Run the same command to resume at key {(6 - left) * 10 + 1}.\n"
    )

    expect run_command("{row_by_row} --no-replicas").stdout == "complete: {left} rows updated\n"
    expect rows_left() == 0
  })
}

test "a stop waits for as long as --timeout lets a statement take" with scenarios {
  with_database(() => {
    set_peer("sql", :slow(200ms))
    process = start_command("{row_by_row} --no-replicas --timeout 1h")
    wait_for(1m, () => rows_left() < 6)
    set_peer("sql", :slow(90s))
    wait(1s)
    process.signal(:term)
    expect process.wait_for_exit(1h) == 143

    set_peer("sql", :ok)  // The test's own queries go the same way.

    // The database library logs a line of its own for each minute that a statement takes.
    expect process.stderr().lines().filter(line => not line.starts_with("A statement has been"))
      == [
        "updating keys 10 to 60",
        "backfill: stopped. Run the same command to resume at key {(6 - rows_left()) * 10 + 1}.",
      ]
  })
}

test "a second run of the same job is turned away" with scenarios {
  with_database(() => {
    set_peer("sql", :slow(200ms))
    first = start_command("{command} --no-replicas")
    wait(100ms)
    expect run_command("{command} --no-replicas") == CommandResult {
      exit_code: 2,
      stderr: "backfill: can't use the state in state: another run is using it\n",
    }

    expect first.wait_for_exit(1m) == 0 and rows_left() == 0
  })
}

test "after any crash, power cut or lost call, a restart skips no row" with scenarios {
  with_database(() => {
    first = simulate(() => run_command("{command} --no-replicas"))
    if first.exit_code == 0 { expect rows_left() == 0 }

    expect run_command("{command} --no-replicas").exit_code == 0
    expect rows_left() == 0
  })
}

test "--status says how far a job has got, and lists its keys from the lowest" with scenarios {
  without_database(() => {
    (table, rest, stdout) = each<(Text, Text, Text)>(
      ("orders", `"checkpoint":{"resume_at":19001}` + with_id, "orders: reached key 19001\n"),
      ("billing.orders", `"checkpoint":"complete"`, "billing.orders: complete\n"),
      (
        "orders",
        `"checkpoint":{"resume_at":-9223372036854775808}` + with_id,
        "orders: reached key -9223372036854775808\n",
      ),
      (
        "t",
        `"checkpoint":{"resume_at":-7},"listed":{"reached":"end","set_aside":[[10000,"a"],[-7,"b"],[900,"c"]]}`,
        "t: reached the end\nkey -7: b\nkey 900: c\nkey 10000: a\n",
      ),
      (
        "t",
        `"checkpoint":{"resume_at":5000},"listed":{"reached":{"key":5000},"set_aside":[[6000,"a\nb"]]}`,
        "t: reached key 5000\nkey 6000: a\u{fffd}b\n",
      ),
    )
    contents = write_state(table, rest)
    expect run_command(each("--status job", "--status=job")) == CommandResult { stdout }
    expect read_file("job/checkpoint.json") == contents
  })
}

test "--status ends with 2 if there's no checkpoint, or a damaged one" with scenarios {
  without_database(() => {
    expect run_command("--status job")
      == CommandResult { exit_code: 2, stderr: "backfill: there's no checkpoint in job\n" }

    write_file("job/checkpoint.json", "\{")
    damaged = run_command("--status job")
    expect damaged.exit_code == 2 and damaged.stdout == "" and damaged.stderr.contains("damaged")
    expect read_file("job/checkpoint.json") == "\{"
  })
}

test "--status is refused beside a table or a run's option, even at its default" with scenarios {
  without_database(() => {
    _ = write_state("orders", `"checkpoint":{"resume_at":19001}` + with_id)
    extra = each("--workers 2", "--workers 4", "orders", "--no-replicas", "--state job", command)
    expect run_command(each("--status job {extra}", "--status=job {extra}", "{extra} --status job"))
      == CommandResult {
        exit_code: 2,
        stderr: "backfill: --status takes no table and no other option (see --help)\n",
      }
  })
}

test "a run needs a table, --set and --state" with scenarios {
  without_database(() => {
    (arguments, complaint) = each(
      ("orders --state job", "--set is needed"),
      ("orders --state job --no-replicas", "--set is needed"),
      ("orders --set cents=1", "--state is needed"),
      ("--set cents=1 --state job", "too few arguments for TABLE: expected 1"),
    )
    expect run_command(arguments)
      == CommandResult { exit_code: 2, stderr: "backfill: {complaint} (see --help)\n" }
  })
}

test "--status works while a run is using the folder" with scenarios {
  with_replica(() => {
    set_peer("replica", :down)
    process = start_command(command)
    wait(5s)
    expect run_command("--status state") == CommandResult { stdout: "orders: reached key 10\n" }

    set_peer("replica", :ok)
    expect process.wait_for_exit(1m) == 0
    expect run_command("--status state") == CommandResult { stdout: "orders: complete\n" }
  })
}

test "--set-aside is checked against its own limits before any database is needed" with scenarios {
  without_database(() => {
    (limit, complaint) = each(
      ("10001", "--set-aside"),
      ("-1", "--set-aside"),
      ("10000", "DATABASE_URL"),
      ("0", "DATABASE_URL"),
    )
    result = run_command(
      `orders --set "cents = price * 100" --state job --no-replicas --set-aside ` + limit
    )
    expect result.exit_code == 2 and result.stdout == "" and result.stderr.contains(complaint)
  })
}

const lenient =
  "orders --set cents=100/(price-4) --state state --batch 3 --set-aside 1 --no-replicas"

test "after any crash, power cut or lost call, a bad row is still listed and no other is skipped"
    with scenarios {
  with_database(() => {
    execute("delete from orders where id not in (40, 50)")
    _ = simulate(() => run_command(lenient))

    expect run_command(lenient).exit_code == 3
    expect run_command("--status state").stdout
      == "orders: reached the end\nkey 40: division by zero (SQLSTATE 22012)\n"
    expect test_db.rows("select id from orders where cents is null") == [["40"]]
  })
}

test "a signal that comes before the listed keys are tried is a stop, and not the end"
    with scenarios {
  with_replica(() => {
    job = lenient.replace(" --no-replicas", "")
    expect run_command(job).stdout == "incomplete: 5 rows updated, 1 key set aside\n"

    set_peer("replica", :down)
    process = start_command(job)
    wait(5s)
    process.signal(:term)
    expect process.wait_for_exit(1m) == 143 and process.stdout() == ""
    expect process.stderr()
      .ends_with("backfill: stopped. Run the same command to try the keys that are set aside.\n")
  })
}

test "a listed key leaves the list once its row no longer matches --where" with scenarios {
  with_database(() => {
    job = lenient + ` --where "cents is null"`
    expect run_command(job).exit_code == 3
    execute("update orders set cents = 0 where id = 40")
    expect run_command(job).stdout == "complete: 0 rows updated\n"
  })
}

test "a --set that names no column splits nothing and lists nothing" with scenarios {
  with_database(() => {
    result = run_command("orders --set nothing=1 --state state --set-aside 100 --no-replicas")
    expect result.exit_code == 1 and result.stdout == ""
    expect result.stderr.count("couldn't update") == 1
    expect result.stderr.lines().last()
      == "backfill: gave up on keys 10 to 60: no such column (SQLSTATE 42703). Run the same command to resume at key 10."
    expect run_command("--status state").stdout == "orders: reached key 10\n"
  })
}

test "a --where that would escape its range is a syntax error" with scenarios {
  with_database(() => {
    condition = each("false) or (true", "cents is null) or (price = '1'")
    result = run_command(
      `orders --set cents=price*100 --state state --no-replicas --where "` + condition + `"`
    )
    expect result.exit_code == 1 and rows_left() == 6
    expect result.stderr.lines().last()
      == "backfill: gave up on keys 10 to 60: syntax error (SQLSTATE 42601). Run the same command to resume at key 10."
  })
}

const with_parentheses: List<Text> = [
  `"(cents is null) or (price::text = ')')"`,
  `"cents is null -- )"`,
  `"cents is null /* ) */"`,
  `'"odd)name" <> $$)$$ /* ) */ -- ('`,
]

test "a --where may have parentheses in its strings, names and comments" with scenarios {
  with_database(() => {
    execute("alter table orders add \"odd)name\" text default ''")
    expect run_command("{command} --no-replicas --where {each(with_parentheses)}").stdout
      == "complete: 6 rows updated\n"
    expect rows_left() == 0
  })
}

test "a --where isn't judged without a database" with scenarios {
  without_database(() => {
    expect refusal_of("{command} --no-replicas --where {each(with_parentheses)}")
      .contains("DATABASE_URL")
  })
}

const index_warning =
  "warning: the key id has no suitable index, so this may be slow. It needs a plain B-tree\n"

// These begin with a table that has no index, and `parts`, which has one partition and no rows.
table Layout      | warns: Bool | statements: Str {
  no_index        | true        | "select"
  brin            | true        | "create index on orders using brin (id)"
  hash            | true        | "create index on orders using hash (id)"
  desc_nulls_last | true        | "create index on orders (id desc nulls last)"
  nulls_first     | true        | "create index on orders (id nulls first)"
  other_order     | true        | "create index on orders (id oid_ops)"
  second_column   | true        | "create index on orders (price, id)"
  included        | true        | "create index on orders (price) include (id)"
  expression      | true        | "create index on orders ((id + 0))"
  partial         | true        | "create index on orders (id) where cents is null"
  other_table     | true        | "create schema other; create table other.orders (id int primary key)"
  invalid         | true        | "create index on only parts (id); insert into parts table orders; drop table orders; alter table parts rename to orders"
  partitioned     | false       | "create index on parts (id); insert into parts table orders; drop table orders; alter table parts rename to orders"
  plain           | false       | "create index on orders (id)"
  reversed        | false       | "create index on orders (id desc)"
  first_column    | false       | "create index on orders (id, price desc nulls last)"
  one_of_two      | false       | "create index on orders using brin (id); create unique index on orders (id)"
  view            | false       | "alter table orders rename to base; create view orders as table base"
}

test "a run warns once just if its table has no index that suits the key" with scenarios {
  with_database(() => {
    execute("alter table orders drop constraint orders_pkey")
    execute("create table parts (like orders) partition by range (id)")
    execute("create table part partition of parts default")
    layout = each(Layout.all)
    execute_all(layout.statements)
    expect run_command("{command} --no-replicas") == CommandResult {
      stdout: "complete: 6 rows updated\n",
      stderr: "{if layout.warns { index_warning } else { "" }}updating keys 10 to 60\n",
    }
  })
}

const two_listed = `"checkpoint":{"resume_at":19997}`
  + with_id
  + `,"listed":{"reached":"end","set_aside":[[19997,"a value is invalid (SQLSTATE 22P02)"],[39994,"timed out"]]}`

const two_lines = "key 19997: a value is invalid (SQLSTATE 22P02)\nkey 39994: timed out\n"

test "--resume-at makes its key the one reached, and prints what --status then does"
    with scenarios {
  without_database(() => {
    (table, rest, key, list) = each<(Text, Text, Int, Text)>(
      ("orders", at_19001, 12000, ""),
      ("orders", at_19001, 19001, ""),
      ("billing.orders", `"checkpoint":"complete"` + with_id, Int.min_value(), ""),
      ("orders", `"checkpoint":"complete"`, Int.max_value(), ""),
      ("orders", two_listed, 30000, two_lines),
      ("orders", two_listed, 19997, two_lines),
      ("orders", two_listed, -1, two_lines),
    )
    _ = write_state(table, rest)
    printed = CommandResult { stdout: "{table}: reached key {key}\n{list}" }
    expect run_command(
      each(
        "--state job --resume-at {key}",
        "--resume-at={key} --state job",
        "--state=job --resume-at={key}",
      )
    ) == printed
    expect run_command("--status job") == printed
  })
}

test "--resume-at won't skip keys that the job hasn't done" with scenarios {
  without_database(() => {
    _ = write_state("orders", at_19001)
    key = each(19002, Int.max_value())
    expect refusal_of("--state job --resume-at {key}")
      == "backfill: --resume-at can't move the job past key 19001, which it hasn't finished. As it is, the next run covers key {key} too.\n"
  })
}

test "--resume-at can pass a key that's listed, but not the one after it" with scenarios {
  without_database(() => {
    list = `,"listed":{"reached":"end","set_aside":[[5,"timed out"]]}`
    _ = write_state("orders", `"checkpoint":{"resume_at":5}` + with_id + list)
    expect run_command("--state job --resume-at 5")
      == CommandResult { stdout: "orders: reached key 5\nkey 5: timed out\n" }
    expect refusal_of("--state job --resume-at 7").contains("--resume-at")
    expect run_command("--state job --resume-at 6")
      == CommandResult { stdout: "orders: reached key 6\nkey 5: timed out\n" }
  })
}

test "--resume-at needs a whole number that fits a bigint" with scenarios {
  without_database(() => {
    _ = write_state("orders", `"checkpoint":"complete"`)
    key = each(
      "5,000",
      "5_000",
      "5.0",
      "5e3",
      "0x10",
      "end",
      `""`,
      "",
      "9223372036854775808",
      "-9223372036854775809",
      "5 --resume-at 6",
    )
    expect refusal_of("--state job --resume-at {key}").contains("--resume-at")
  })
}

test "--resume-at needs --state, and is refused beside anything else, even a default"
    with scenarios {
  without_database(() => {
    _ = write_state("orders", at_19001)
    expect refusal_of("--resume-at 5000") == "backfill: --resume-at needs --state (see --help)\n"
    expect refusal_of(each("--status job --resume-at 5000", "--status=job --resume-at=5000"))
      == "backfill: --status takes no table and no other option (see --help)\n"

    own = each("--state job --resume-at 5000", "--state=job --resume-at=5000")
    extra = each("--workers 2", "--workers=4", "orders", "--no-replicas", "orders --set cents=1")
    expect refusal_of(each("{own} {extra}", "{extra} {own}"))
      == "backfill: --resume-at takes no table and no option but --state (see --help)\n"
  })
}

test "--resume-at ends with 2 if there's no checkpoint, or a damaged one" with scenarios {
  without_database(() => {
    resume = "--state job --resume-at 12000"
    expect refusal_of(resume) == "backfill: there's no checkpoint in job\n"

    write_file("job/notes", "")
    expect refusal_of(resume) == "backfill: there's no checkpoint in job\n"
    expect refusal_of("--state job/notes --resume-at 12000").contains("checkpoint")

    write_file("job/checkpoint.json", "\{")
    expect refusal_of(resume).contains("its checkpoint is damaged")
  })
}

test "--resume-at ends with 1 if it can't save, and prints no place" with scenarios {
  without_database(() => {
    contents = write_state("orders", at_19001)
    main_host().edit_disk(disk => { disk.free_bytes = 0 })
    result = run_command("--state job --resume-at 12000")
    expect result.exit_code == 1 and result.stdout == ""
    expect result.stderr.starts_with("backfill: can't save the checkpoint")
    expect read_file("job/checkpoint.json") == contents
  })
}

test "--resume-at saves all of the new place or none, through a kill, a power cut or a bad disk"
    with scenarios {
  without_database(() => {
    _ = write_state("orders", two_listed)
    check_all_or_nothing("--state job --resume-at 12000", reads: ["--status job"])
  })
}

// Otherwise the higher key could be saved over the lower, after both had been accepted.
test "two uses of --resume-at at the same time take turns" with scenarios {
  without_database(() => {
    _ = write_state("orders", at_19001)
    check_concurrent(
      "--state job --resume-at 12000",
      "--state job --resume-at 5000",
      reads: ["--status job"],
      busy: ["another run is using it"],
    )
  })
}

test "--resume-at is turned away while a run is using the folder" with scenarios {
  with_replica(() => {
    set_peer("replica", :down)
    process = start_command(command)
    wait(5s)
    expect refusal_of("--state state --resume-at 5")
      == "backfill: can't use the state in state: another run is using it\n"

    set_peer("replica", :ok)
    expect process.wait_for_exit(1m) == 0
  })
}

test "the next run carries on from any key, even one with no row or too large for the column"
    with scenarios {
  with_database(() => {
    expect run_command("{command} --no-replicas").exit_code == 0
    (key, rows) = each((40, 3), (41, 2), (Int.min_value(), 6), (Int.max_value(), 0))
    execute("update orders set cents = null where id >= {key}::bigint")
    expect run_command("--state state --resume-at {key}").stdout == "orders: reached key {key}\n"
    expect run_command("{command} --no-replicas").stdout == "complete: {rows} rows updated\n"
    expect rows_left() == 0
  })
}

test "a job with keys listed on both sides of the key reached is shown, and only moved as asked"
    with scenarios {
  without_database(() => {
    list = `[[10000,"timed out"],[-7,"timed out"],[900,"division by zero (SQLSTATE 22012)"]]`
    listed = `,"listed":{"reached":{"key":5000},"set_aside":` + list + "}"
    _ = write_state("orders", `"checkpoint":{"resume_at":-7}` + with_id + listed)
    printed = CommandResult {
      stdout: "orders: reached key 5000\nkey -7: timed out\nkey 900: division by zero (SQLSTATE 22012)\nkey 10000: timed out\n",
    }

    expect run_command("--status=job") == printed
    expect refusal_of("--state=job --resume-at=1 --workers=4").contains("--resume-at")
    expect refusal_of("--status job --resume-at 1").contains("--status")
    expect refusal_of("--resume-at 1").contains("--state")
    expect run_command("--resume-at=5000 --state=job") == printed
  })
}

test "--status and --resume-at both refuse a complete job that has a listed key" with scenarios {
  without_database(() => {
    listed = `,"listed":{"reached":"end","set_aside":[[5,"timed out"]]}`
    _ = write_state("orders", `"checkpoint":"complete"` + with_id + listed)
    expect refusal_of(each("--state job --resume-at 1", "--status job"))
      == "backfill: can't use the state in job: its checkpoint is damaged: it disagrees with the keys that are set aside\n"
  })
}
