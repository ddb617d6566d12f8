// A run's options and settings.
import server/scenarios { CommandResult, run_command, write_file }
import server/test_db
import ../main { command, rows_left, with_database, with_replica, without_database }

test "a run needs a table, --set and --state" with scenarios {
  without_database(() => {
    (arguments, complaint) = each(
      ("orders --state job", "--set is needed"),
      ("orders --state job --no-replicas", "--set is needed"),
      ("orders --set cents=1", "--state is needed"),
      ("--set cents=1 --state job", "too few arguments for TABLE: expected 1"),
    )
    expect run_command(arguments)
      == CommandResult { exit_code: 2, stderr: "backfill: {complaint} (see --help)\n" }
  })
}

test "an option that's given twice is refused, so that neither is quietly dropped" with scenarios {
  with_database(() => {
    (option, extra) = each(("--where", "--where id<30 --where price>1"), ("--set", "--set price=0"))
    expect run_command("{command} --no-replicas {extra}")
      == CommandResult { exit_code: 2, stderr: "backfill: {option} was given twice (see --help)\n" }
    expect test_db.rows("select id from orders where (cents is not null or price = 0)").is_empty()
  })
}

test "--workers is checked against its own limits before any database is needed" with scenarios {
  without_database(() => {
    (workers, complaint) = each(
      ("1001", "--workers"),
      ("0", "--workers"),
      ("1000", "DATABASE_URL"),
      ("2 --workers 80", "twice"),
    )
    result = run_command(
      `orders --set "cents = price * 100" --state job --no-replicas --workers ` + workers
    )
    expect result.exit_code == 2 and result.stdout == "" and result.stderr.contains(complaint)
  })
}

test "--set-aside is checked against its own limits before any database is needed" with scenarios {
  without_database(() => {
    (limit, complaint) = each(
      ("10001", "--set-aside"),
      ("-1", "--set-aside"),
      ("10000", "DATABASE_URL"),
      ("0", "DATABASE_URL"),
    )
    result = run_command(
      `orders --set "cents = price * 100" --state job --no-replicas --set-aside ` + limit
    )
    expect result.exit_code == 2 and result.stdout == "" and result.stderr.contains(complaint)
  })
}

test "mistakes in the setup end the run with 2, before it changes anything" with scenarios {
  with_database(() => {
    expect run_command(command) == CommandResult {
      exit_code: 2,
      stderr: "backfill: REPLICAS_URL: is required, unless you pass --no-replicas\n",
    }

    for option in ["--workers 0", "--batch 0", "--attempts 0", "--timeout 0s", "--max-lag -1s"] {
      expect run_command("orders --set cents=1 --state state --no-replicas {option}").exit_code == 2
    }

    write_file("state/checkpoint.json", "\{")
    damaged = run_command("{command} --no-replicas")
    expect damaged.exit_code == 2 and damaged.stderr.contains("its checkpoint is damaged")
    expect rows_left() == 6
  })
}

test "--no-replicas can't be used to ignore replicas that are listed" with scenarios {
  with_replica(() => {
    expect run_command("{command} --no-replicas") == CommandResult {
      exit_code: 2,
      stderr: "backfill: REPLICAS_URL: can't be set with --no-replicas\n",
    }

    expect rows_left() == 6
  })
}
