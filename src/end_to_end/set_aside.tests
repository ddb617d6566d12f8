// Carrying on past bad rows.
import server/scenarios { run_command, set_peer, start_command, wait }
import server/test_db
import ../main { execute, with_database, with_replica }

const lenient =
  "orders --set cents=100/(price-4) --state state --batch 3 --set-aside 1 --no-replicas"

test "after any crash, power cut or lost call, a bad row is still listed and no other is skipped"
    with scenarios {
  with_database(() => {
    execute("delete from orders where id not in (40, 50)")
    _ = simulate(() => run_command(lenient))

    expect run_command(lenient).exit_code == 3
    expect run_command("--status state").stdout
      == "orders: reached the end\nkey 40: division by zero (SQLSTATE 22012)\n"
    expect test_db.rows("select id from orders where cents is null") == [["40"]]
  })
}

test "a signal that comes before the listed keys are tried is a stop, and not the end"
    with scenarios {
  with_replica(() => {
    job = lenient.replace(" --no-replicas", "")
    expect run_command(job).stdout == "incomplete: 5 rows updated, 1 key set aside\n"

    set_peer("replica", :down)
    process = start_command(job)
    wait(5s)
    process.signal(:term)
    expect process.wait_for_exit(1m) == 143 and process.stdout() == ""
    expect process.stderr()
      .ends_with("backfill: stopped. Run the same command to try the keys that are set aside.\n")
  })
}

test "a listed key leaves the list once its row no longer matches --where" with scenarios {
  with_database(() => {
    job = lenient + ` --where "cents is null"`
    expect run_command(job).exit_code == 3
    execute("update orders set cents = 0 where id = 40")
    expect run_command(job).stdout == "complete: 0 rows updated\n"
  })
}

test "a --set that names no column splits nothing and lists nothing" with scenarios {
  with_database(() => {
    result = run_command("orders --set nothing=1 --state state --set-aside 100 --no-replicas")
    expect result.exit_code == 1 and result.stdout == ""
    expect result.stderr.count("couldn't update") == 1
    expect result.stderr.lines().last()
      == "backfill: gave up on keys 10 to 60: no such column (SQLSTATE 42703). Run the same command to resume at key 10."
    expect run_command("--status state").stdout == "orders: reached key 10\n"
  })
}
