// The table and its replicas, on PostgreSQL.
import error
import sql
import system
import tasks
import server/db
import ./attempts { Problem }
import ./database { Lag, Replicas, Table }
import ./job { Job, TableId }
import ./ranges { Middle, Range }

const permission_denied = "42501"
const recovery_in_progress = "55000"

// The database library doesn't pass on the server's own words, which may hold a row's data.
table meaning_of(sqlstate: Str) -> Str? {
  "22012" => "division by zero"
  "25006" => "the database is read-only"
  "42501" => "permission denied"
  "42601" => "syntax error"
  "42703" => "no such column"
  "42804" => "a value has the wrong type"
  "42883" => "no such function or operator"
  "42P01" => "no such table"
  else    => none
}

// The classes are cardinality violations, data exceptions, broken constraints, program limits and
// PL/pgSQL's errors.
fn is_about_data(sqlstate: Str) -> Bool {
  sqlstate.first_bytes(2) is "21" | "22" | "23" | "54" | "P0"
}

fn problem_of(e: error.Error) -> Problem {
  // The caller's own deadline is reported like an outage. The server's time limits are `:slow`.
  if tasks.is_canceled() or e.cause is :slow { return :timed_out }

  words = meaning_of(e.code) else e.operator_message()
  reason: Text = if e.code.is_empty() { words } else { "{words} (SQLSTATE {e.code})" }
  if e.retry_advice() is not :permanent { return :unavailable(reason) }
  if is_about_data(e.code) { :bad_data(reason) } else { :rejected(reason) }
}

// A column's name, or a table's, which may have its schema's before it.
type Name { parts: List<Text> }

// For a query, which is put together from names and values.
fn Name.as_sql(self) -> Sql { Sql.join(@parts.map(part => sql.any_name(part)), ".") }

// For a function that looks a name up, and for the update. That has to be all text, because beside
// a value or a name the library refuses some valid strings in the operator's SQL, such as E'\n'.
fn Name.as_text(self) -> Text {
  @parts.map(part => `"` + part.replace(`"`, `""`) + `"`).join(".")
}

pub type PostgresTable {
  database: read db.Database,
  table: Name,
  key: Name,
  assignments: Text,
  condition: Text?,
}

pub fn PostgresTable.new(database: db.Database, job: Job) -> PostgresTable {
  // A line break ends any comment in the operator's SQL, which would otherwise hide what follows.
  PostgresTable {
    database,
    table: Name { parts: job.table.split('.').map(part => "{part}") },
    key: Name { parts: [job.key] },
    assignments: "{job.assignments}\n",
    condition: job.condition.map(text => "{text}\n"),
  }
}

data Survey is sql.Row { key_type: Text, has_null_key: Bool, hides_rows: Bool }
data Bounds is sql.Row { first: Int?, last: Int? }
data MiddleRow is sql.Row { key: Int, rows_below: Size, rows_above: Size }

// Returns why ranges of whole numbers would miss some of the table's rows, if they would.
fn Survey.objection(self) -> Text? {
  if @key_type is not "smallint" | "integer" | "bigint" {
    "the key has to be a smallint, an integer or a bigint, but it's {@key_type}"
  } else if @has_null_key {
    "some rows have a null key"
  } else if @hides_rows {
    "row-level security may hide some rows from this user"
  } else {
    none
  }
}

// The answer may be a standby's, whichever server the address was meant for.
fn read_on_any_server<R: sql.Row + Owned>(server: db.Database, query: Sql) -> R? {
  with db.Db = server { db.one<R>(db.unchecked(query)) }
}

// Asks a question that has to be answered before a run can begin. Its query always has a row.
fn ask<R: Owned>(timeout: Duration, read_row: fn() -> R? fails error.Error) -> R {
  row = tasks.limit_waits(timeout, () => read_row() catch e { fail problem_of(e) })
  row else panic("a select with no from, or a count, has a row")
}

pub fn is_standby(server: db.Database, timeout: Duration) -> Bool {
  ask(timeout, () => read_on_any_server<Bool>(server, "select pg_is_in_recovery()"))
}

// Any new connection may lead to a standby, which refuses this as it would a write. The library
// takes that for an outage, and closes the connection, so that a retry can reach the primary.
fn require_primary(edit tx: db.Tx) {
  tx.execute(db.unchecked("select pg_current_xact_id() where pg_is_in_recovery()"))
}

// A row from the primary takes one round trip. No row, or a refusal, may have come from a standby,
// so the question is then asked again in a transaction.
fn read_on_primary<R: sql.Row + Owned>(server: db.Database, query: Sql) -> R? {
  row = read_on_any_server<R>(
    server,
    "select * from ({query}) answer where (select not pg_is_in_recovery())",
  ) catch e {
    if problem_of(e) is :timed_out | :unavailable(_) { fail e }
    none
  }

  if row is not none { return row }
  with db.Db = server {
    db.transaction(tx => {
      require_primary(edit tx)
      tx.one<R>(db.unchecked(query))
    })
  }
}

pub fn PostgresTable.identify(self, timeout: Duration) -> TableId {
  ask(
    timeout,
    () => read_on_primary<TableId>(
      @database,
      "select current_database() as database, {@table.as_text()}::text::regclass::oid::bigint as oid",
    ),
  )
}

// Whether the table has no index that can list its keys in order, as finding a batch's end needs.
// It's false of a view, and of a key that's missing or isn't an integer, which will be refused.
pub fn PostgresTable.lacks_suitable_index(self, timeout: Duration) -> Bool {
  // An indoption of 0 is `asc nulls last`, and 3 is `desc nulls first`.
  ask(timeout, () => read_on_primary<Bool>(@database, """
    select exists (
      select from pg_attribute join pg_class named on named.oid = attrelid
      where attrelid = {@table.as_text()}::text::regclass and relkind <> 'v'
        and attname = (parse_ident({@key.as_text()}))[1]::name
        and atttypid::regtype::text in ('smallint', 'integer', 'bigint')
        and not exists (
          select from pg_index
            join pg_opclass on pg_opclass.oid = indclass[0]
            join pg_opfamily on pg_opfamily.oid = opcfamily
            join pg_am on pg_am.oid = opfmethod
          where indrelid = attrelid and indkey[0] = attnum and indisvalid and indpred is null
            and amname = 'btree' and opfname = 'integer_ops' and indoption[0] in (0, 3)
        )
    )
    """))
}

// The server's limit, less the connections that are reserved and those that others are using. It's
// below zero if some of the reserved ones are in use.
pub fn free_connections(server: db.Database, timeout: Duration) -> Int {
  // An ordinary user isn't told what type another user's session is. But each client has a database
  // and a user, and few of the server's own processes have both. `reserved_connections` is new in
  // Postgres 16.
  ask(timeout, () => read_on_primary<Int>(server, """
    select current_setting('max_connections')::int
      - current_setting('superuser_reserved_connections')::int
      - coalesce(current_setting('reserved_connections', true)::int, 0)
      - count(*)
    from pg_stat_activity
    where pid <> pg_backend_pid()
      and coalesce(backend_type = 'client backend', datid is not null and usesysid is not null)
    """))
}

// With this setting off, a crash of the server could lose an update that the checkpoint has passed.
// Each of its other values already waits for the disk, and some for a standby too.
const commit_to_disk: Sql = """
  select set_config('synchronous_commit', 'local', true)
  where current_setting('synchronous_commit') = 'off'
  """

// The library's sessions are in UTC, but the operator's SQL and the table's triggers have to give
// what they would in any other session.
const use_database_time_zone: Sql = "set local time zone default"

// The library takes a failed commit for a lost one, unless it's of class 23 or P0. So the deferred
// checks are made just before it. Those two classes are still left for the commit to judge, since a
// deferred trigger's own statements may only pass their checks once it has made them all.
fn make_deferred_checks(edit tx: db.Tx) {
  _ = tx.savepoint(
    early => early.execute_and_count(db.unchecked("set constraints all immediate"))
  ) catch e {
    if e.code.first_bytes(2) is not "23" | "P0" { fail e }
  }
}

// A log without the library's notice that statements run in UTC, which isn't true of the updates.
pub data WithoutUtcNotice {}

pub WithoutUtcNotice is Log {
  forward line, is_enabled
  fn record(self, record: system.LogRecord) {
    if not record.message.starts_with("the database's time zone isn't UTC") { Log.record(record) }
  }
}

// The server only accepts a single statement, whatever the operator's SQL holds.
fn PostgresTable.update_where(self, filter: Str) -> Text {
  "update {@table.as_text()} set {@assignments} where {filter}"
}

// A condition could close the parentheses that an update puts around it. So the server first parses
// it inside a `case`, without running it. Only one that's whole is valid in both places.
fn PostgresTable.require_whole_condition(self, edit tx: db.Tx) {
  condition = @condition else return
  trial = @update_where("false and case when {condition} then true end")
  tx.execute(db.unchecked(sql.any_sql("explain {trial}")))
}

pub PostgresTable is Table {
  fn key_bounds(self) -> Table.key_bounds {
    (table, key) = (@table.as_sql(), @key.as_sql())
    survey = read_on_primary<Survey>(@database, """
      select pg_typeof((select {key} from {table} limit 0))::text as key_type,
        exists (select from {table} where {key} is null) as has_null_key,
        row_security_active({@table.as_text()}::text) as hides_rows
      """) catch e {
      return :failed(problem_of(e))
    }

    if (survey else panic("a select with no from has a row")).objection() is some(reason) {
      return :failed(:rejected(reason))
    }

    bounds = read_on_primary<Bounds>(
      @database,
      "select min({key}) as first, max({key}) as last from {table}",
    ) catch e {
      return :failed(problem_of(e))
    }

    some(Bounds { first: some(first), last: some(last) }) = bounds else return :found(none)
    :found(Range { first, last })
  }

  // This leaves out the job's condition, so that it reads only the index, and only one batch of it.
  fn batch_end(self, keys: Range, rows: Int) -> Table.batch_end {
    (table, key) = (@table.as_sql(), @key.as_sql())
    end = read_on_primary<Int>(@database, """
      select {key} from {table} where {key} between {keys.first} and {keys.last}
      order by 1 offset {rows - 1} limit 1
      """) catch e {
      return :failed(problem_of(e))
    }

    :found(end else keys.last)
  }

  // This leaves out the condition too. It's one statement, so that its counts agree with each
  // other.
  fn middle_row(self, keys: Range) -> Table.middle_row {
    (table, key) = (@table.as_sql(), @key.as_sql())
    in_range: Sql = """
      select {key} as key from {table} where {key} between {keys.first} and {keys.last}
      """
    row = read_on_primary<MiddleRow>(@database, """
      select middle.key,
        (select count(*) from ({in_range}) other where other.key < middle.key) as rows_below,
        (select count(*) from ({in_range}) other where other.key > middle.key) as rows_above
      from (
        {in_range} order by 1 offset (select (count(*) - 1) / 2 from ({in_range}) counted) limit 1
      ) middle
      """) catch e {
      return :failed(problem_of(e))
    }

    found = row else return :found(none)
    :found(Middle { key: found.key, rows_below: found.rows_below, rows_above: found.rows_above })
  }

  fn update(self, keys: Range) -> Table.update {
    // An update is only confirmed once its transaction has committed.
    claim if result is :updated(_) { db.transaction returned _ }

    statement = @update_where(
      "{@key.as_text()} between {keys.first} and {keys.last} and ({@condition else "true"})"
    )

    // The library cancels a late statement at the server only if it's in a transaction.
    rows = with db.Db = @database {
      db.transaction(tx => {
        require_primary(edit tx)
        tx.execute(db.unchecked(commit_to_disk))
        tx.execute(db.unchecked(use_database_time_zone))
        @require_whole_condition(edit tx)
        count = tx.execute_and_count(db.unchecked(sql.any_sql(statement)))
        make_deferred_checks(edit tx)
        count
      }) catch e {
        return :failed(problem_of(e))
      }
    }

    :updated(rows)
  }
}

pub type PostgresReplicas { pub primary: read db.Database, pub replicas: [db.Database] }

data Position is sql.Row { written: Int, at: Moment, cluster_id: Int? }
data Standing is sql.Row { replayed: Int?, lag: Duration?, cluster_id: Int? }

// Positions in the log are counted from its middle, so that all of them fit a bigint.
const wal_written: Sql = "(pg_current_wal_flush_lsn() - pg_lsn '80000000/0')::bigint"
const wal_replayed: Sql = "(pg_last_wal_replay_lsn() - pg_lsn '80000000/0')::bigint"

// A log without the library's reports of a denial, which would come again with every question.
data WithoutDenials {}

WithoutDenials is Log {
  forward line, is_enabled
  fn record(self, record: system.LogRecord) {
    if not "{record}".contains(permission_denied) { Log.record(record) }
  }
}

// Reads these columns and a null `cluster_id`.
fn read_without_id<R: sql.Row + Owned>(server: db.Database, columns: Sql) -> R? {
  read_on_any_server<R>(server, "select {columns}, null::bigint as cluster_id")
}

// Reads these columns and the server's `cluster_id`, which is null only if this user may not read
// it. They're in one statement, since the next one may reach another server.
fn read_with_id<R: sql.Row + Owned>(server: db.Database, columns: Sql) -> R? {
  // Asking first keeps an error for every question out of the server's own log.
  if read_on_any_server<Bool>(
    server,
    "select has_function_privilege('pg_control_system()', 'execute')",
  ) == false {
    return read_without_id<R>(server, columns)
  }

  with Log = WithoutDenials {} {
    read_on_any_server<R>(server, """
      select {columns}, system_identifier as cluster_id
      from pg_control_system() where system_identifier is not null
      """)
  } catch e {
    if e.code != permission_denied { fail e }
    read_without_id<R>(server, columns)
  }
}

fn read_position(primary: db.Database) -> Position? {
  read_with_id<Position>(primary, "{wal_written} as written, clock_timestamp() as at") catch e {
    // A standby has no position. This closes its connection, or the pause would go on.
    if e.code == recovery_in_progress { _ = read_on_primary<Int>(primary, "select 1") }
    fail e
  }
}

fn read_written(primary: db.Database) -> Int {
  read_on_primary<Int>(primary, "select {wal_written}")
    else panic("a select with no from has a row")
}

fn Standing.is_beyond(self, written: Int) -> Bool {
  @replayed is some(position) and position > written
}

fn Standing.answer(self, primary_id: Int?, written: Int) -> Replicas.lag {
  // A replica is a stranger exactly when the ids differ, and it's only trusted if they're the same.
  claim (result is :other_cluster)
    == (primary_id is some(ours) and @cluster_id is some(theirs) and ours != theirs)
  claim if result is :checked(_) { primary_id is not none and @cluster_id == primary_id }
  claim if result is :unchecked(_) { primary_id is none or @cluster_id is none }
  claim result is :checked(_) | :unchecked(_) | :other_cluster

  // One that has replayed more than was written is given no lag, and no other is said to be ahead.
  claim if result is :checked(lag) | :unchecked(lag) {
    if @replayed is some(position) and position > written {
      lag is :ahead
    } else if @lag is some(time) {
      lag == :behind(time)
    } else {
      lag is :unknown
    }
  }

  lag: Lag = match @lag {
    _ if @is_beyond(written) => :ahead
    some(time) => :behind(time)
    none => :unknown
  }

  if primary_id is none or @cluster_id is none { return :unchecked(lag) }
  if @cluster_id == primary_id { :checked(lag) } else { :other_cluster }
}

// A replica can't tell by itself whether it's up to date or cut off, so it's compared with the
// primary. If it has replayed all that the primary had written, it has no lag. Otherwise its lag is
// the age of the last commit that it replayed. Both of those times are from the primary's clock.
fn read_standing(replica: db.Database, position: Position) -> Standing? {
  // These are null if the server isn't a standby, as after a promotion. So is an age that it can't
  // give.
  columns: Sql = """
    case when pg_is_in_recovery() then {wal_replayed} end as replayed,
    (select lag from (
      select case when {wal_replayed} >= {position.written} then interval '0'
        else {position.at} - pg_last_xact_replay_timestamp() end as lag
    ) standby
    where pg_is_in_recovery() and lag >= interval '0') as lag
    """
  if position.cluster_id is none {
    read_without_id<Standing>(replica, columns)
  } else {
    read_with_id<Standing>(replica, columns)
  }
}

fn measure_lag(primary: db.Database, replica: db.Database) -> Replicas.lag {
  // No lag is reported without comparing the ids and the positions that the servers gave.
  claim if succeeds and result is not :no_answer { Standing.answer returned result }
  claim before Standing.answer(standing, primary_id, written) {
    last read_standing returned some(given)
      and given == standing
      and last read_position returned some(position)
      and primary_id == position.cluster_id
      and (written == position.written or read_written returned written)
  }

  // A busy primary moves on while its replica is asked, so only a later reading can show that the
  // replica is ahead.
  claim if succeeds and result is :checked(:ahead) | :unchecked(:ahead) {
    last read_written returned written and Standing.answer(_, _, written) returned result
  }

  claim before read_written(_) { read_standing returned _ }

  position = read_position(primary) else return :no_answer
  standing = read_standing(replica, position) else return :no_answer
  written = if standing.is_beyond(position.written) {
    read_written(primary)
  } else {
    position.written
  }

  standing.answer(position.cluster_id, written)
}

pub PostgresReplicas is Replicas {
  fn lag(self, replica: Size) -> Replicas.lag {
    // It measures the replica that it was asked about, and makes nothing up if that fails.
    claim before measure_lag(primary, asked) {
      identical(primary, @primary) and identical(asked, @replicas[replica])
    }

    claim if result is not :no_answer { measure_lag returned result }

    measure_lag(@primary, @replicas[replica]) catch _ { :no_answer }
  }
}
