// The table that's being filled in. This is the only module that puts the operator's own SQL into a
// statement.
import sql
import server/db
import ../database { Table }
import ../job { Job }
import ../ranges { Middle, Range }
import ./problems { problem_of }
import ./reads { read_on_primary, require_primary }

// A column's name, or a table's, which may have its schema's before it.
internal type Name { parts: List<Text> }

// For a query, which is put together from names and values.
fn Name.as_sql(self) -> Sql { Sql.join(@parts.map(part => sql.any_name(part)), ".") }

// For a function that looks a name up, and for the update. That has to be all text, because beside
// a value or a name the library refuses some valid strings in the operator's SQL, such as E'\n'.
internal fn Name.as_text(self) -> Text {
  @parts.map(part => `"` + part.replace(`"`, `""`) + `"`).join(".")
}

pub type PostgresTable {
  internal readonly database: read db.Database,
  internal readonly name: Name,
  internal readonly key: Name,
  assignments: Text,
  condition: Text?,
}

pub fn PostgresTable.new(database: db.Database, job: Job) -> PostgresTable {
  // A line break ends any comment in the operator's SQL, which would otherwise hide what follows.
  PostgresTable {
    database,
    name: Name { parts: job.table.split('.').map(part => "{part}") },
    key: Name { parts: [job.key] },
    assignments: "{job.assignments}\n",
    condition: job.condition.map(text => "{text}\n"),
  }
}

data Survey is sql.Row { key_type: Text, has_null_key: Bool, hides_rows: Bool }
data Bounds is sql.Row { first: Int?, last: Int? }
data MiddleRow is sql.Row { key: Int, rows_below: Size, rows_above: Size }

// Returns why ranges of whole numbers would miss some of the table's rows, if they would.
fn Survey.objection(self) -> Text? {
  if @key_type is not "smallint" | "integer" | "bigint" {
    "the key has to be a smallint, an integer or a bigint, but it's {@key_type}"
  } else if @has_null_key {
    "some rows have a null key"
  } else if @hides_rows {
    "row-level security may hide some rows from this user"
  } else {
    none
  }
}

// With this setting off, a crash of the server could lose an update that the checkpoint has passed.
// Each of its other values already waits for the disk, and some for a standby too.
const commit_to_disk: Sql = """
  select set_config('synchronous_commit', 'local', true)
  where current_setting('synchronous_commit') = 'off'
  """

// The library's sessions are in UTC, but the operator's SQL and the table's triggers have to give
// what they would in any other session.
const use_database_time_zone: Sql = "set local time zone default"

// The library takes a failed commit for a lost one, unless it's of class 23 or P0. So the deferred
// checks are made just before it. Those two classes are still left for the commit to judge, since a
// deferred trigger's own statements may only pass their checks once it has made them all.
fn make_deferred_checks(edit tx: db.Tx) {
  _ = tx.savepoint(
    early => early.execute_and_count(db.unchecked("set constraints all immediate"))
  ) catch e {
    if e.code.first_bytes(2) is not "23" | "P0" { fail e }
  }
}

// The server only accepts a single statement, whatever the operator's SQL holds.
fn PostgresTable.update_where(self, filter: Str) -> Text {
  "update {@name.as_text()} set {@assignments} where {filter}"
}

// A condition could close the parentheses that an update puts around it. So the server first parses
// it inside a `case`, without running it. Only one that's whole is valid in both places.
fn PostgresTable.require_whole_condition(self, edit tx: db.Tx) {
  condition = @condition else return
  trial = @update_where("false and case when {condition} then true end")
  tx.execute(db.unchecked(sql.any_sql("explain {trial}")))
}

pub PostgresTable is Table {
  fn key_bounds(self) -> Table.key_bounds {
    (table, key) = (@name.as_sql(), @key.as_sql())
    survey = read_on_primary<Survey>(@database, """
      select pg_typeof((select {key} from {table} limit 0))::text as key_type,
        exists (select from {table} where {key} is null) as has_null_key,
        row_security_active({@name.as_text()}::text) as hides_rows
      """) catch e {
      return :failed(problem_of(e))
    }

    if (survey else panic("a select with no from has a row")).objection() is some(reason) {
      return :failed(:rejected(reason))
    }

    bounds = read_on_primary<Bounds>(
      @database,
      "select min({key}) as first, max({key}) as last from {table}",
    ) catch e {
      return :failed(problem_of(e))
    }

    some(Bounds { first: some(first), last: some(last) }) = bounds else return :found(none)
    :found(Range { first, last })
  }

  // This leaves out the job's condition, so that it reads only the index, and only one batch of it.
  fn batch_end(self, keys: Range, rows: Int) -> Table.batch_end {
    (table, key) = (@name.as_sql(), @key.as_sql())
    end = read_on_primary<Int>(@database, """
      select {key} from {table} where {key} between {keys.first} and {keys.last}
      order by 1 offset {rows - 1} limit 1
      """) catch e {
      return :failed(problem_of(e))
    }

    :found(end else keys.last)
  }

  // This leaves out the condition too. It's one statement, so that its counts agree with each
  // other.
  fn middle_row(self, keys: Range) -> Table.middle_row {
    (table, key) = (@name.as_sql(), @key.as_sql())
    in_range: Sql = """
      select {key} as key from {table} where {key} between {keys.first} and {keys.last}
      """
    row = read_on_primary<MiddleRow>(@database, """
      select middle.key,
        (select count(*) from ({in_range}) other where other.key < middle.key) as rows_below,
        (select count(*) from ({in_range}) other where other.key > middle.key) as rows_above
      from (
        {in_range} order by 1 offset (select (count(*) - 1) / 2 from ({in_range}) counted) limit 1
      ) middle
      """) catch e {
      return :failed(problem_of(e))
    }

    found = row else return :found(none)
    :found(Middle { key: found.key, rows_below: found.rows_below, rows_above: found.rows_above })
  }

  fn update(self, keys: Range) -> Table.update {
    // An update is only confirmed once its transaction has committed.
    claim if result is :updated(_) { db.transaction returned _ }

    statement = @update_where(
      "{@key.as_text()} between {keys.first} and {keys.last} and ({@condition else "true"})"
    )

    // The library cancels a late statement at the server only if it's in a transaction.
    rows = with db.Db = @database {
      db.transaction(tx => {
        require_primary(edit tx)
        tx.execute(db.unchecked(commit_to_disk))
        tx.execute(db.unchecked(use_database_time_zone))
        @require_whole_condition(edit tx)
        count = tx.execute_and_count(db.unchecked(sql.any_sql(statement)))
        make_deferred_checks(edit tx)
        count
      }) catch e {
        return :failed(problem_of(e))
      }
    }

    :updated(rows)
  }
}
