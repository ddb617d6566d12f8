// A DATABASE_URL that's down, or that leads to a standby.
import settings
import sql
import server/db
import server/scenarios { read_file, run_command, set_peer, start_command, wait, wait_for }
import server/test_db
import ../main {
  command, execute, execute_all, refusal_of, row_by_row, rows_left, set_standby, standby_url,
  with_database, with_replica, with_standby,
}
import ../postgres/connections { open_database }

const both_servers = "postgres://app@127.0.0.1:5432,127.0.0.1:5433/app?sslmode=disable"

// Of the sessions that are open, the first to ask is on the primary, and the rest are on a standby.
const one_primary_session = "pg_is_in_recovery() returns bool return not pg_try_advisory_lock(1)"

// With these functions, a session that's read-only is on a standby.
const either_server = """
  create function pg_is_in_recovery() returns bool
    return current_setting('default_transaction_read_only')::bool;
  create function pg_current_xact_id() returns xid8 return standby.pg_current_xact_id();
  create function pg_current_wal_flush_lsn() returns pg_lsn
    return case when public.pg_is_in_recovery() then standby.pg_current_wal_flush_lsn()
      else pg_catalog.pg_current_wal_flush_lsn() end
  """

fn send_new_sessions(to_standby: Bool) {
  url = settings.parse_postgres(
    "postgres://app@127.0.0.1:5432/app?sslmode=disable&options=-c%20default_transaction_read_only%3Doff"
  ) else panic("it's an address")
  statement =
    sql.any_sql("alter role current_user set default_transaction_read_only = {to_standby}")
  with db.Pool = db.new_pool(), db.Db = open_database(url, 1) {
    _ = db.execute(db.unchecked(statement))
  }
}

test "a database that's down at the start ends the run with 1" with scenarios {
  with_database(() => {
    set_peer("sql", :down)
    result = run_command("{command} --no-replicas")
    expect result.exit_code == 1 and result.stderr.contains("can't begin on orders")
    expect read_file("state/checkpoint.json") is none
  })
}

test "a run on a standby is refused, however little of the table that has replayed" with scenarios {
  with_standby(() => {
    execute(
      each<Sql>("delete from orders", "delete from orders where id > 30", "drop table orders")
    )
    expect refusal_of("DATABASE_URL={standby_url} {command} --no-replicas").contains("standby")
  })
}

test "a run is refused if DATABASE_URL lists a standby beside the primary" with scenarios {
  with_standby(() => {
    set_standby(one_primary_session)
    url = "{both_servers}&options=-c%20search_path%3Dstandby,pg_catalog,public"
    choice = each("&load_balance_hosts=random", "", "&target_session_attrs=any")
    expect refusal_of("DATABASE_URL={url}{choice} {command} --no-replicas").contains("standby")
    expect rows_left() == 6
  })
}

test "DATABASE_URL may list a server that's down, or ask for whichever can write" with scenarios {
  with_standby(() => {
    choice = each("", "&load_balance_hosts=random&target_session_attrs=read-write")
    if choice.is_empty() { set_peer("replica", each(:down, :stall)) }
    expect run_command("DATABASE_URL={both_servers}{choice} {command} --no-replicas").stdout
      == "complete: 6 rows updated\n"
  })
}

test "a DATABASE_URL that asks for a server that can write, and has only a standby, is down"
    with scenarios {
  with_standby(() => {
    url = "{standby_url}&target_session_attrs=read-write"
    result = run_command("DATABASE_URL={url} {command} --no-replicas")
    expect result.exit_code == 1 and result.stderr.contains("can't begin on orders")
    expect read_file("state/checkpoint.json") is none
  })
}

test "a run whose connections come to lead to a standby leaves them, and finishes on the primary"
    with scenarios {
  with_replica(() => {
    execute_all(either_server)
    url = "{test_db.url}&options=-c%20search_path%3Dpublic,pg_catalog"
    set_peer("sql", :slow(200ms))
    process = start_command("DATABASE_URL={url} {row_by_row}")
    wait_for(1m, () => rows_left() < 6)

    // During a pause, only the questions about lag meet the standby.
    if each(true, false) {
      set_peer("replica", :down)
      wait(10s)
    }

    set_peer("sql", :ok)
    send_new_sessions(to_standby: true)
    set_peer("sql", :down)
    wait(1ms)
    set_peer("sql", :ok)
    wait_for(1m, () => process.stderr().contains("standby"))

    send_new_sessions(to_standby: false)
    set_peer("replica", :ok)
    expect process.wait_for_exit(1m) == 0 and rows_left() == 0
  })
}
