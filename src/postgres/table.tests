import fake_net
import server/test_db
import ../attempts { Problem }
import ../ranges { range }
import ./checks { free_connections, identify }
import ./helpers { cents, execute, new_database, on_table, orders }

with fake_net.Network = test_db.network(),
  Net = fake_net.FakeNet {},
  test_db.TestDb = new_database()

test "the bounds are the lowest and the highest key" {
  expect on_table(orders, table => table.key_bounds())
    == :found(range(Int.min_value(), Int.max_value()))
  execute("delete from shop.\"Orders\"")
  expect on_table(orders, table => table.key_bounds()) == :found(none)
}

test "a table whose rows could be missed is refused" {
  expect on_table(Job { ..orders, key: "weight" }, table => table.key_bounds())
    == :failed(:rejected("the key has to be a smallint, an integer or a bigint, but it's numeric"))
  expect on_table(Job { ..orders, key: "cents" }, table => table.key_bounds())
    == :failed(:rejected("some rows have a null key"))

  execute("alter table shop.\"Orders\" enable row level security, force row level security")
  expect on_table(orders, table => table.key_bounds())
    == :failed(:rejected("row-level security may hide some rows from this user"))
}

test "a batch ends at its last row, or at the end of the keys" {
  expect on_table(orders, table => table.batch_end(range(2, 99), 1)) == :found(2)
  expect on_table(orders, table => table.batch_end(range(2, 99), 3)) == :found(50)
  expect on_table(orders, table => table.batch_end(range(2, 99), 4)) == :found(99)
}

test "the middle row is found among the range's own rows, whether or not they match the condition" {
  on_table(Job { ..orders, condition: "price = 2" }, table => {
    expect table.middle_row(range(Int.min_value(), Int.max_value()))
      == :found(Middle { key: 3, rows_below: 2, rows_above: 2 })
    expect table.middle_row(range(2, Int.max_value()))
      == :found(Middle { key: 3, rows_below: 1, rows_above: 2 })
    expect table.middle_row(range(4, 99))
      == :found(Middle { key: 50, rows_below: 0, rows_above: 0 })
    expect table.middle_row(range(4, 49)) == :found(none)
  })
}

test "rows that share the middle key are on neither side of it, whatever the table's names are" {
  execute("create table middle (other smallint, key int default 0)")
  execute("insert into middle (other) values (9), (5), (1), (5), (5), (9), (5)")
  expect on_table(
    Job { ..orders, table: "middle", key: "other" },
    table => table.middle_row(range(0, 1 << 40)),
  ) == :found(Middle { key: 5, rows_below: 1, rows_above: 2 })
}

test "an update includes both ends of its range, and nothing else" {
  expect on_table(orders, table => table.update(range(2, 50))) == :updated(3)
  expect cents() == [none, 200, 300, 400, none]
}

// A crash loses whatever the server's log holds beyond the position that it has flushed.
test "an update is only confirmed once it would survive a crash of the database" {
  execute("alter table shop.\"Orders\" add written_at pg_lsn")
  execute("alter role current_user set synchronous_commit = off")
  job = Job { ..orders, assignments: "written_at = pg_current_wal_insert_lsn()" }
  on_table(
    job,
    table => for key in [2, 3, 50] {
      expect table.update(range(key, key)) == :updated(1)
      expect read_on_primary<Int>(
        table.database,
        "select count(*) from shop.\"Orders\" where written_at >= pg_current_wal_flush_lsn()",
      ) == 0
    },
  )
}

test "every partition's rows are found and updated" {
  execute("""
    create table shop.parts (id smallint, price int default 1, cents int) partition by range (id)
    """)
  execute("create table shop.low partition of shop.parts for values from (minvalue) to (0)")
  execute("create table shop.high partition of shop.parts default")
  execute("insert into shop.parts (id) values (-32768), (1), (32767)")

  job = Job {
    ..orders,
    table: "shop.parts",
    condition: each<Text?>(none, "shop.parts.cents is null"),
  }

  all_keys = range(-32768, 32767)
  expect on_table(job, table => table.key_bounds()) == :found(all_keys)
  expect on_table(job, table => table.batch_end(all_keys, 2)) == :found(1)
  expect on_table(job, table => table.update(all_keys)) == :updated(3)
}

test "the bounds include rows that don't match the condition yet" {
  expect on_table(Job { ..orders, condition: "price = 2" }, table => table.key_bounds())
    == :found(range(Int.min_value(), Int.max_value()))
}

test "a comment or an `or` in the operator's SQL doesn't widen an update" {
  job = Job {
    ..orders,
    assignments: "cents = 7 -- why",
    condition: "price = 2 or price > 3 -- why",
  }

  expect on_table(job, table => table.update(range(2, 50))) == :updated(2)
  expect cents() == [none, 7, none, 7, none]
}

// Each of these may close what a statement has put around the condition, or open it again, or hide
// something that would.
const brackets: List<Text> = [
  "", "(", ")", "then true end", "case when", "/* (", ") */", "-- )\n", "and ')' <> '", "' and",
]

test "a condition updates just the rows of the range that it selects by itself, or none if it can't" {
  left = each(brackets)
  test_db.connect(db.all_read_committed(), database => with db.Db = database {
    for mark, right in brackets {
      condition = "price = 2 {left} or {right} price > 3"
      job = Job { ..orders, assignments: "cents = {mark}", condition }
      outcome = PostgresTable.new(database, job).update(range(2, 50))
      updated =
        db.all<Int>(db.unchecked("select id from shop.\"Orders\" where cents = {mark} order by id"))
      selected = db.all<Int>(
        db.unchecked(sql.any_sql("select id from shop.\"Orders\" where {condition} order by id"))
      ) catch e {
        expect (condition, outcome, updated.size) == (condition, :failed(problem_of(e)), 0)
        continue
      }

      expect (condition, updated) == (condition, selected.filter(key => 2 <= key <= 50))
      expect outcome == :updated(updated.size)
    }
  })
}

test "a condition can't escape its range by closing what --set has left open" {
  (assignments, condition) = each(
    ("cents = 1 /*", "true -- */ where (true"),
    ("cents = length($$", "true -- $$) where (true"),
    ("cents = 1 /*", "true -- */ where case when true"),
  )
  expect on_table(Job { ..orders, assignments, condition }, table => table.update(range(2, 3)))
    == :failed(:rejected("syntax error (SQLSTATE 42601)"))
  expect cents() == [none, none, none, none, none]
}

test "--set may have an escape in a string" {
  job = Job { ..orders, assignments: `cents = ascii(E'\n')` }
  expect on_table(job, table => table.update(range(2, 2))) == :updated(1)
  expect cents() == [none, 10, none, none, none]
}

// Each is one of Postgres's ways to write a string, beside the text that it stands for.
const strings: List<(Text, Text)> = [
  (`'it''s; -- $1 {é}'`, `it's; -- $1 {é}`),
  (`'C:\'`, `C:\`),
  (`E'it\'s\t\\'`, "it's\t\\"),
  (`U&'\00e9'`, "é"),
  (`$$it's; -- \$$`, `it's; -- \`),
  (`$tag$a $$ b$tag$`, "a $$ b"),
  (`/* it's /* nested */ */ 'a'`, "a"),
]

test "--set and --where reach the server as they were written" {
  (literal, text) = each(strings)
  execute("alter table shop.\"Orders\" add wanted text, add written text")
  execute("update shop.\"Orders\" set wanted = {text} where id in (3, 50)")
  job = Job { ..orders, assignments: "written = {literal}", condition: "wanted = {literal}" }
  on_table(job, table => {
    expect table.update(range(2, 3)) == :updated(1)
    expect read_on_primary<Int>(
      table.database,
      "select id from shop.\"Orders\" where written = {text}",
    ) == 3
  })
}

test "a second statement in the operator's SQL is refused, and changes nothing" {
  job = each(
    Job { ..orders, assignments: "cents = 1; update shop.\"Orders\" set cents = 2" },
    Job { ..orders, condition: "true); update shop.\"Orders\" set cents = (2" },
  )
  expect on_table(job, table => table.update(range(2, 3)))
    == :failed(:rejected("syntax error (SQLSTATE 42601)"))
  expect cents() == [none, none, none, none, none]
}

test "an update reaches the lowest and the highest key that a table can have" {
  for key in [Int.min_value(), Int.max_value()] {
    expect on_table(orders, table => table.update(range(key, key))) == :updated(1)
  }

  expect cents() == [100, none, none, none, 500]
}

test "an evening in New York is dated that day, in a database that keeps New York's time" {
  execute("alter role current_user set timezone = 'America/New_York'")
  job = Job { ..orders, assignments: "cents = extract(day from timestamptz '2027-01-01 22:00-05')" }
  expect on_table(job, table => table.update(range(2, 2))) == :updated(1)
  expect cents() == [none, 1, none, none, none]
}

test "a bad row is a refusal, and leaves its whole range as it was" {
  expect on_table(
    Job { ..orders, assignments: "cents = 100 / (4 - price)" },
    table => table.update(range(2, 50)),
  ) == :failed(:bad_data("division by zero (SQLSTATE 22012)"))
  expect cents() == [none, none, none, none, none]
}

table Raised        | sqlstate: Str | is_timeout: Bool {
  statement_timeout | "57014"       | true
  lock_timeout      | "55P03"       | true
  disk_full         | "53100"       | false
}

fn problem_after_raising(sqlstate: Str) -> Problem {
  execute(
    "create or replace function fail_with(code text) returns int language plpgsql as 'begin raise using errcode = code; end'"
  )
  job = Job { ..orders, assignments: "cents = fail_with('{sqlstate}')" }
  :failed(problem) = on_table(job, table => table.update(range(2, 2))) else panic("it should fail")
  problem
}

test "the server's own time limits are timeouts, and its passing troubles are outages" {
  raised = each(Raised.all)
  problem = problem_after_raising(raised.sqlstate)
  expect if raised.is_timeout { problem is :timed_out } else { problem is :unavailable(_) }
}

test "five classes of refusal are for the rows' data, and the others aren't" {
  for sqlstate in "21000 22003 22P02 23502 23503 23505 23514 54000 54001 P0001 P0004".words() {
    expect problem_after_raising(sqlstate) is :bad_data(_)
  }

  for sqlstate in "0A000 20000 27000 2F005 42703 42P01 44000 55000 XX000".words() {
    expect problem_after_raising(sqlstate) is :rejected(_)
  }
}

test "a constraint that's only checked at the commit is a refusal for the data too" {
  execute("alter table shop.\"Orders\" add constraint once unique (cents) initially deferred")
  expect on_table(Job { ..orders, assignments: "cents = 1" }, table => table.update(range(2, 3)))
    == :failed(:bad_data("it already exists (violates once) (SQLSTATE 23505)"))
}

// Gives the table this trigger, whose body is in PL/pgSQL.
fn set_trigger(name: Str, table: Str, timing: Str, body: Str) {
  for statement in [
    "drop function if exists {name} cascade",
    "create function {name}() returns trigger language plpgsql as $$ begin {body}; return null; end $$",
    "create constraint trigger {name} after insert or update on {table} initially {timing} for each row execute function {name}()",
  ] {
    execute(sql.any_sql(statement))
  }
}

fn update_with_trigger(timing: Str, body: Str) -> Table.update {
  set_trigger("on_order", `shop."Orders"`, timing, body)
  on_table(orders, table => table.update(range(2, 3)))
}

const sqlstates = """
  0A000 21000 22003 22012 22P02 23000 23502 23503 23505 23514 23P01 27000 2F005 38000 40001 40P01
  42501 42P01 44000 53100 54000 55000 55P03 57014 P0001 P0002 P0004 U1234 XX000
  """

test "however a check fails, it's the same failure whether or not the check is deferred" {
  body = "raise sqlstate '{each(sqlstates.words().list())}'"
  at_once = update_with_trigger("immediate", body)
  expect at_once is :failed(_) and update_with_trigger("deferred", body) == at_once
  expect cents() == [none, none, none, none, none]
}

test "an update succeeds if its deferred checks hold in the end, whatever they'd say on the way" {
  execute("create table prices (cents int primary key)")
  execute("create table entries (cents int references prices initially deferred, change int)")
  set_trigger(
    "is_balanced",
    "entries",
    "deferred",
    "if sum(change) <> 0 from entries then raise 'unbalanced'; end if",
  )

  (price, debit, credit) = (
    "insert into prices values (new.cents)",
    "insert into entries values (new.cents, -1)",
    "insert into entries values (new.cents, 1)",
  )
  body = each("{price}; {debit}; {credit}", "{debit}; {credit}; {price}")
  expect update_with_trigger(each("immediate", "deferred"), body) == :updated(2)
  expect on_table(
    orders,
    table => read_on_primary<Int>(table.database, "select count(*) from entries"),
  ) == 4
}

test "a deferred trigger's work is kept, and is done once" {
  execute("create table audit (id bigint)")
  expect update_with_trigger("deferred", "insert into audit values (new.id)") == :updated(2)
  expect on_table(
    orders,
    table => read_on_primary<Int>(table.database, "select count(*) from audit"),
  ) == 2
}

test "a commit whose answer is lost is an outage, even after a check has been refused" {
  expect update_with_trigger(
    "deferred",
    "assert current_query() = 'commit'; perform pg_terminate_backend(pg_backend_pid()), pg_sleep(9)",
  ) == :failed(:unavailable("it may or may not have been done"))
}

// How a standby's copy of the table may differ from the primary's.
table Difference | statement: Str {
  nothing        | "select"
  fewer_rows     | `delete from shop."Orders" where id > 2`
  no_rows        | `delete from shop."Orders"`
  no_column      | `alter table shop."Orders" drop cents`
  other_key      | `alter table shop."Orders" alter id type numeric`
  other_check    | `alter table shop."Orders" add check (cents < 0)`
  no_grant       | `revoke all on shop."Orders" from current_user`
  no_table       | `drop table shop."Orders"`
}

test "whatever a standby has to say of the table, each call that reaches it is an outage" {
  execute(sql.any_sql(each(Difference.all).statement))
  execute("alter role current_user set search_path = standby, pg_catalog")
  execute("alter role current_user set default_transaction_read_only = on")
  on_table(orders, table => {
    expect free_connections(table.database, 10s) fails Problem.unavailable(_)
    expect identify(table, 10s) fails Problem.unavailable(_)
    expect table.key_bounds() is :failed(:unavailable(_))
    expect table.batch_end(range(2, 99), 2) is :failed(:unavailable(_))
    expect table.middle_row(range(2, 99)) is :failed(:unavailable(_))
    expect table.update(range(2, 99)) is :failed(:unavailable(_))
  })
}
