// Pausing for replicas.
import sql
import server/scenarios { run_command, set_peer, start_command, wait, wait_for }
import ../main { command, execute, rows_left, set_standby, with_replica }

// What a server does when it's asked for its cluster's id, in PL/pgSQL.
table Id  | body: Str {
  own     | "system_identifier = (pg_catalog.pg_control_system()).system_identifier"
  other   | "system_identifier = 7"
  denied  | "raise insufficient_privilege"
  broken  | "raise undefined_function"
  missing | "system_identifier = null"
}

fn set_id(schema_name: Str, id: Id) {
  execute(sql.any_sql("""
    create or replace function {schema_name}.pg_control_system(out system_identifier bigint)
    language plpgsql as 'begin {id.body}; end'
    """))
}

fn set_replica_id(id: Id) { set_id("standby", id) }

const unchecked_warning = "warning: replica 127.0.0.1:5433 couldn't be checked"
const stranger_notice = "pausing: replica 127.0.0.1:5433 belongs to another cluster\n"

type Verdict = ours | stranger | unchecked | unknown

table verdict_on(primary: Id, replica: Id) -> Verdict {
  :own    | :own    => :ours
  :own    | :other  => :stranger
  :own    | :denied => :unchecked
  :denied | _       => :unchecked
  _       | _       => :unknown
}

table Lag    | function: Str {
  caught_up  | "pg_last_wal_replay_lsn() returns pg_lsn return pg_catalog.pg_current_wal_flush_lsn()"
  an_hour    | "pg_last_xact_replay_timestamp() returns timestamptz return now() - interval '1h'"
  unreported | "pg_last_xact_replay_timestamp() returns timestamptz return null::timestamptz"
}

test "a run waits for a replica that's down or silent" with scenarios {
  with_replica(() => {
    set_peer("replica", each(:down, :stall))
    process = start_command(command)
    wait(1m)
    expect rows_left() == 6
    expect process.stderr().contains("pausing: the lag of replica 127.0.0.1:5433 is unknown\n")

    set_peer("replica", :ok)
    expect process.wait_for_exit(1m) == 0
    expect process.stderr().contains("replica 127.0.0.1:5433 has caught up\n")
    expect rows_left() == 0
  })
}

test "a run waits while a replica with no lag belongs to another cluster" with scenarios {
  with_replica(() => {
    set_replica_id(:other)
    process = start_command(command)
    wait(1m)
    expect rows_left() == 6
    expect process.stderr().replace("0 rows updated, checkpoint at key 10 of 60\n", "")
      == "updating keys 10 to 60\n{stranger_notice}"

    set_replica_id(:own)
    expect process.wait_for_exit(1m) == 0
    expect rows_left() == 0
  })
}

test "a replica that denies its cluster id gets one warning, and the run completes" with scenarios {
  with_replica(() => {
    if each(true, false) {
      set_replica_id(:denied)
    } else {
      set_replica_id(:other)
      execute("revoke execute on function standby.pg_control_system from public, current_user")
    }

    set_peer("sql", :slow(200ms))  // The run lasts for several questions.
    result = run_command(command)
    expect result.exit_code == 0 and rows_left() == 0
    expect result.stderr
      == "updating keys 10 to 60\n{unchecked_warning}, as this user may not read its cluster id or the primary's\n"
  })
}

test "a run waits while a replica is ahead of the primary, until it has been rebuilt"
    with scenarios {
  with_replica(() => {
    id = each(Id.own, :denied)
    set_replica_id(id)
    set_standby("pg_last_wal_replay_lsn() returns pg_lsn return 'FFFF/0'::pg_lsn")
    process = start_command(command)
    wait(10s)
    expect rows_left() == 6
    expect process.stderr().count("pausing: replica 127.0.0.1:5433 is ahead of the primary\n") == 1
    expect process.stderr().count(unchecked_warning) == if id is :denied { 1 } else { 0 }

    set_standby(Lag.caught_up.function)
    expect process.wait_for_exit(1m) == 0 and rows_left() == 0
  })
}

test "whatever the servers come to say of their clusters, only a replica that may be ours lets work start"
    with scenarios {
  with_replica(() => {
    execute("alter role current_user set search_path = public, pg_catalog")
    set_id("public", :own)
    set_replica_id(:own)
    set_standby("pg_last_wal_replay_lsn() returns pg_lsn return '0/0'::pg_lsn")
    process = start_command(command)
    wait_for(1m, () => process.stderr().contains("pausing"))

    (primary, replica) = (each(Id.own, :denied, :broken, :missing), each(Id.all))
    lag = each(Lag.all)
    set_id("public", primary)
    set_replica_id(replica)
    set_standby(lag.function)
    wait(4s)

    verdict = verdict_on(primary, replica)
    expect rows_left() == if verdict is :ours | :unchecked and lag is :caught_up { 0 } else { 6 }
    expect process.stderr().count(stranger_notice) == if verdict is :stranger { 1 } else { 0 }
    expect process.stderr().count(unchecked_warning) == if verdict is :unchecked { 1 } else { 0 }
  })
}

test "a run that's under way pauses when a replica's address comes to lead to another cluster"
    with scenarios {
  with_replica(() => {
    set_replica_id(each(Id.own, :denied))
    set_peer("sql", :slow(200ms))
    process = start_command("orders --set cents=price*100 --state state --batch 1 --workers 1")
    wait_for(1m, () => rows_left() < 6)
    set_replica_id(:other)
    wait_for(3s, () => process.stderr().contains(stranger_notice))
    wait(2s)  // An update that has begun is left to end.
    left = rows_left()
    wait(20s)
    expect left > 0 and rows_left() == left
  })
}
