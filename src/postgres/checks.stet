// What's asked of the database once, before a run begins.
import error
import settings
import tasks
import server/db
import ../job { TableId }
import ./connections { Workers, open_database }
import ./problems { problem_of }
import ./reads { read_on_any_server, read_on_primary }
import ./table { PostgresTable }

// Fails with a Problem. The query has to be one that always has a row.
fn ask<R: Owned>(timeout: Duration, read_row: fn() -> R? fails error.Error) -> R {
  row = tasks.limit_waits(timeout, () => read_row() catch e { fail problem_of(e) })
  row else panic("a select with no from, or a count, has a row")
}

pub data Standby {}
pub data TooManyWorkers { most: Int }

// Refuses a run if `url`, which `server` was opened by, may lead to a standby, or if the server has
// no room for its workers.
pub fn check_primary(
  url: settings.Postgres,
  server: db.Database,
  workers: Workers,
  timeout: Duration,
) {
  if lists_standby(url, timeout) or is_standby(server, timeout) { fail Standby {} }
  check_workers(workers, free_connections(server, timeout))
}

pub fn is_standby(server: db.Database, timeout: Duration) -> Bool {
  ask(timeout, () => read_on_any_server<Bool>(server, "select pg_is_in_recovery()"))
}

// Whether any of several servers in the address is a standby that the library would connect to.
fn lists_standby(url: settings.Postgres, timeout: Duration) -> Bool {
  avoids_standbys = url.options.any(
    ((name, value)) => name == "target_session_attrs" and value is "read-write" | "primary"
  )
  if avoids_standbys or url.servers().size == 1 { return false }

  // These connections close with their pool. A server that's down is no reason to refuse the run.
  servers = url.servers().map(server => open_database(server, 1))
  with db.Pool = db.new_pool() {
    tasks.map(servers, server => is_standby(server, timeout) catch _ { false }).has(true)
  }
}

// The other half of the free connections is left for the application.
fn check_workers(workers: Workers, free_connections: Int) {
  claim succeeds == (2 * workers <= free_connections)

  most = max(free_connections, 0) / 2
  if workers > most { fail TooManyWorkers { most } }
}

// The server's limit, less the connections that are reserved and those that others are using. It's
// below zero if some of the reserved ones are in use.
pub fn free_connections(server: db.Database, timeout: Duration) -> Int {
  // An ordinary user isn't told what type another user's session is. But each client has a database
  // and a user, and few of the server's own processes have both. `reserved_connections` is new in
  // Postgres 16.
  ask(timeout, () => read_on_primary<Int>(server, """
    select current_setting('max_connections')::int
      - current_setting('superuser_reserved_connections')::int
      - coalesce(current_setting('reserved_connections', true)::int, 0)
      - count(*)
    from pg_stat_activity
    where pid <> pg_backend_pid()
      and coalesce(backend_type = 'client backend', datid is not null and usesysid is not null)
    """))
}

pub fn identify(table: PostgresTable, timeout: Duration) -> TableId {
  ask(
    timeout,
    () => read_on_primary<TableId>(
      table.database,
      "select current_database() as database, {table.name.as_text()}::text::regclass::oid::bigint as oid",
    ),
  )
}

pub fn warn_if_unindexed(table: PostgresTable, key: Str, timeout: Duration) {
  if lacks_suitable_index(table, timeout) {
    Log.line(
      "warning: the key {key} has no suitable index, so this may be slow. It needs a plain B-tree"
    )
  }
}

// Whether the table has no index that can list its keys in order, as finding a batch's end needs.
// It's false of a view, and of a key that's missing or isn't an integer, which will be refused.
fn lacks_suitable_index(table: PostgresTable, timeout: Duration) -> Bool {
  // An indoption of 0 is `asc nulls last`, and 3 is `desc nulls first`.
  ask(timeout, () => read_on_primary<Bool>(table.database, """
    select exists (
      select from pg_attribute join pg_class named on named.oid = attrelid
      where attrelid = {table.name.as_text()}::text::regclass and relkind <> 'v'
        and attname = (parse_ident({table.key.as_text()}))[1]::name
        and atttypid::regtype::text in ('smallint', 'integer', 'bigint')
        and not exists (
          select from pg_index
            join pg_opclass on pg_opclass.oid = indclass[0]
            join pg_opfamily on pg_opfamily.oid = opcfamily
            join pg_am on pg_am.oid = opfmethod
          where indrelid = attrelid and indkey[0] = attnum and indisvalid and indpred is null
            and amname = 'btree' and opfname = 'integer_ops' and indoption[0] in (0, 3)
        )
    )
    """))
}
