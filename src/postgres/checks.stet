// What's asked of the database once, before a run begins.
import error
import tasks
import server/db
import ../job { TableId }
import ./problems { problem_of }
import ./reads { read_on_any_server, read_on_primary }
import ./table { PostgresTable }

// Fails with a Problem. The query has to be one that always has a row.
fn ask<R: Owned>(timeout: Duration, read_row: fn() -> R? fails error.Error) -> R {
  row = tasks.limit_waits(timeout, () => read_row() catch e { fail problem_of(e) })
  row else panic("a select with no from, or a count, has a row")
}

pub fn is_standby(server: db.Database, timeout: Duration) -> Bool {
  ask(timeout, () => read_on_any_server<Bool>(server, "select pg_is_in_recovery()"))
}

// The server's limit, less the connections that are reserved and those that others are using. It's
// below zero if some of the reserved ones are in use.
pub fn free_connections(server: db.Database, timeout: Duration) -> Int {
  // An ordinary user isn't told what type another user's session is. But each client has a database
  // and a user, and few of the server's own processes have both. `reserved_connections` is new in
  // Postgres 16.
  ask(timeout, () => read_on_primary<Int>(server, """
    select current_setting('max_connections')::int
      - current_setting('superuser_reserved_connections')::int
      - coalesce(current_setting('reserved_connections', true)::int, 0)
      - count(*)
    from pg_stat_activity
    where pid <> pg_backend_pid()
      and coalesce(backend_type = 'client backend', datid is not null and usesysid is not null)
    """))
}

pub fn identify(table: PostgresTable, timeout: Duration) -> TableId {
  ask(
    timeout,
    () => read_on_primary<TableId>(
      table.database,
      "select current_database() as database, {table.name.as_text()}::text::regclass::oid::bigint as oid",
    ),
  )
}

// Whether the table has no index that can list its keys in order, as finding a batch's end needs.
// It's false of a view, and of a key that's missing or isn't an integer, which will be refused.
pub fn lacks_suitable_index(table: PostgresTable, timeout: Duration) -> Bool {
  // An indoption of 0 is `asc nulls last`, and 3 is `desc nulls first`.
  ask(timeout, () => read_on_primary<Bool>(table.database, """
    select exists (
      select from pg_attribute join pg_class named on named.oid = attrelid
      where attrelid = {table.name.as_text()}::text::regclass and relkind <> 'v'
        and attname = (parse_ident({table.key.as_text()}))[1]::name
        and atttypid::regtype::text in ('smallint', 'integer', 'bigint')
        and not exists (
          select from pg_index
            join pg_opclass on pg_opclass.oid = indclass[0]
            join pg_opfamily on pg_opfamily.oid = opcfamily
            join pg_am on pg_am.oid = opfmethod
          where indrelid = attrelid and indkey[0] = attnum and indisvalid and indpred is null
            and amname = 'btree' and opfname = 'integer_ops' and indoption[0] in (0, 3)
        )
    )
    """))
}
