// Which job and table a state folder belongs to, and who may use it.
import sql
import server/scenarios {
  CommandResult, read_file, run_command, set_peer, start_command, wait, write_file,
}
import server/test_db
import ../main { command, execute, execute_all, rows_left, with_database }

const tenant: Sql = "create schema tenant; create table tenant.orders as table orders"

// What may happen between two runs of the very same command.
table Change   | is_same_table: Bool | statements: Str {
  search_path  | false               | "alter role current_user set search_path = tenant"
  users_schema | false               | "create schema authorization current_user; create table orders as table tenant.orders"
  made_again   | false               | "drop table orders; create table orders as table tenant.orders"
  swapped      | false               | "alter table orders rename to old; alter table tenant.orders set schema public"
  longer_path  | true                | "alter role current_user set search_path = public, tenant"
  rewritten    | true                | "alter table orders alter id type bigint"
}

test "a state folder isn't reused for another job" with scenarios {
  with_database(() => {
    expect run_command("{command} --no-replicas --where price<3").stdout
      == "complete: 2 rows updated\n"
    other = run_command("{command} --no-replicas")
    expect other.exit_code == 2 and other.stderr.contains("its checkpoint is for another job")
  })
}

test "a state folder isn't reused for the same table in another database" with scenarios {
  with_database(() => {
    expect run_command("{command} --no-replicas").exit_code == 0
    server = each("127.0.0.1:5432/staging", "127.0.0.1:5434/app", "127.0.0.2:5432/app")
    saved = read_file("state/checkpoint.json") else panic("a finished job is saved")
    write_file("state/checkpoint.json", saved.replace("127.0.0.1:5432/app", server))
    other = run_command("{command} --no-replicas")
    expect other.exit_code == 2 and other.stderr.contains("its checkpoint is for another job")
  })
}

test "one tenant's finished job isn't taken for another's, in a schema of its own" with scenarios {
  with_database([tenant], () => {
    expect run_command("{command} --no-replicas").exit_code == 0
    other = run_command("DATABASE_URL={test_db.url}&schema=tenant {command} --no-replicas")
    expect other.exit_code == 2 and other.stderr.contains("its checkpoint is for another job")
  })
}

test "a checkpoint is used for the table that it was saved for, and for no other" with scenarios {
  with_database([tenant], () => {
    is_finished = each(true, false)

    // This price overflows, which ends the first run.
    if not is_finished {
      execute("update orders set price = 2000000000 where id = 50")
    }

    expect run_command("{command} --no-replicas").exit_code == if is_finished { 0 } else { 1 }
    execute("update orders set price = 5 where id = 50")

    change = each(Change.all)
    execute_all(change.statements)
    again = run_command("{command} --no-replicas")
    if change.is_same_table {
      expect again.stdout == "complete: {if is_finished { 0 } else { 2 }} rows updated\n"
      expect rows_left() == 0
    } else {
      expect again.exit_code == 2 and again.stderr.contains("its checkpoint is for another job")
    }
  })
}

test "a second run of the same job is turned away" with scenarios {
  with_database(() => {
    set_peer("sql", :slow(200ms))
    first = start_command("{command} --no-replicas")
    wait(100ms)
    expect run_command("{command} --no-replicas") == CommandResult {
      exit_code: 2,
      stderr: "backfill: can't use the state in state: another run is using it\n",
    }

    expect first.wait_for_exit(1m) == 0 and rows_left() == 0
  })
}
