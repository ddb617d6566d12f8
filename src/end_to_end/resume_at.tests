// Moving a job back.
import server/scenarios {
  CommandResult, check_all_or_nothing, check_concurrent, main_host, read_file, run_command,
  set_peer, start_command, wait, write_file,
}
import ../main {
  at_19001, command, execute, refusal_of, rows_left, with_database, with_id, with_replica,
  without_database, write_state,
}

const two_listed = `"checkpoint":{"resume_at":19997}`
  + with_id
  + `,"listed":{"reached":"end","set_aside":[[19997,"a value is invalid (SQLSTATE 22P02)"],[39994,"timed out"]]}`

const two_lines = "key 19997: a value is invalid (SQLSTATE 22P02)\nkey 39994: timed out\n"

test "--resume-at makes its key the one reached, and prints what --status then does"
    with scenarios {
  without_database(() => {
    (table, rest, key, list) = each<(Text, Text, Int, Text)>(
      ("orders", at_19001, 12000, ""),
      ("orders", at_19001, 19001, ""),
      ("billing.orders", `"checkpoint":"complete"` + with_id, Int.min_value(), ""),
      ("orders", `"checkpoint":"complete"`, Int.max_value(), ""),
      ("orders", two_listed, 30000, two_lines),
      ("orders", two_listed, 19997, two_lines),
      ("orders", two_listed, -1, two_lines),
    )
    _ = write_state(table, rest)
    printed = CommandResult { stdout: "{table}: reached key {key}\n{list}" }
    expect run_command(
      each(
        "--state job --resume-at {key}",
        "--resume-at={key} --state job",
        "--state=job --resume-at={key}",
      )
    ) == printed
    expect run_command("--status job") == printed
  })
}

test "--resume-at won't skip keys that the job hasn't done" with scenarios {
  without_database(() => {
    _ = write_state("orders", at_19001)
    key = each(19002, Int.max_value())
    expect refusal_of("--state job --resume-at {key}")
      == "backfill: --resume-at can't move the job past key 19001, which it hasn't finished. As it is, the next run covers key {key} too.\n"
  })
}

test "--resume-at can pass a key that's listed, but not the one after it" with scenarios {
  without_database(() => {
    list = `,"listed":{"reached":"end","set_aside":[[5,"timed out"]]}`
    _ = write_state("orders", `"checkpoint":{"resume_at":5}` + with_id + list)
    expect run_command("--state job --resume-at 5")
      == CommandResult { stdout: "orders: reached key 5\nkey 5: timed out\n" }
    expect refusal_of("--state job --resume-at 7").contains("--resume-at")
    expect run_command("--state job --resume-at 6")
      == CommandResult { stdout: "orders: reached key 6\nkey 5: timed out\n" }
  })
}

test "--resume-at needs a whole number that fits a bigint" with scenarios {
  without_database(() => {
    _ = write_state("orders", `"checkpoint":"complete"`)
    key = each(
      "5,000",
      "5_000",
      "5.0",
      "5e3",
      "0x10",
      "end",
      `""`,
      "",
      "9223372036854775808",
      "-9223372036854775809",
      "5 --resume-at 6",
    )
    expect refusal_of("--state job --resume-at {key}").contains("--resume-at")
  })
}

test "--resume-at needs --state, and is refused beside anything else, even a default"
    with scenarios {
  without_database(() => {
    _ = write_state("orders", at_19001)
    expect refusal_of("--resume-at 5000") == "backfill: --resume-at needs --state (see --help)\n"
    expect refusal_of(each("--status job --resume-at 5000", "--status=job --resume-at=5000"))
      == "backfill: --status takes no table and no other option (see --help)\n"

    own = each("--state job --resume-at 5000", "--state=job --resume-at=5000")
    extra = each("--workers 2", "--workers=4", "orders", "--no-replicas", "orders --set cents=1")
    expect refusal_of(each("{own} {extra}", "{extra} {own}"))
      == "backfill: --resume-at takes no table and no option but --state (see --help)\n"
  })
}

test "--resume-at ends with 2 if there's no checkpoint, or a damaged one" with scenarios {
  without_database(() => {
    resume = "--state job --resume-at 12000"
    expect refusal_of(resume) == "backfill: there's no checkpoint in job\n"

    write_file("job/notes", "")
    expect refusal_of(resume) == "backfill: there's no checkpoint in job\n"
    expect refusal_of("--state job/notes --resume-at 12000").contains("checkpoint")

    write_file("job/checkpoint.json", "\{")
    expect refusal_of(resume).contains("its checkpoint is damaged")
  })
}

test "--resume-at ends with 1 if it can't save, and prints no place" with scenarios {
  without_database(() => {
    contents = write_state("orders", at_19001)
    main_host().edit_disk(disk => { disk.free_bytes = 0 })
    result = run_command("--state job --resume-at 12000")
    expect result.exit_code == 1 and result.stdout == ""
    expect result.stderr.starts_with("backfill: can't save the checkpoint")
    expect read_file("job/checkpoint.json") == contents
  })
}

test "--resume-at saves all of the new place or none, through a kill, a power cut or a bad disk"
    with scenarios {
  without_database(() => {
    _ = write_state("orders", two_listed)
    check_all_or_nothing("--state job --resume-at 12000", reads: ["--status job"])
  })
}

// Otherwise the higher key could be saved over the lower, after both had been accepted.
test "two uses of --resume-at at the same time take turns" with scenarios {
  without_database(() => {
    _ = write_state("orders", at_19001)
    check_concurrent(
      "--state job --resume-at 12000",
      "--state job --resume-at 5000",
      reads: ["--status job"],
      busy: ["another run is using it"],
    )
  })
}

test "--resume-at is turned away while a run is using the folder" with scenarios {
  with_replica(() => {
    set_peer("replica", :down)
    process = start_command(command)
    wait(5s)
    expect refusal_of("--state state --resume-at 5")
      == "backfill: can't use the state in state: another run is using it\n"

    set_peer("replica", :ok)
    expect process.wait_for_exit(1m) == 0
  })
}

test "the next run carries on from any key, even one with no row or too large for the column"
    with scenarios {
  with_database(() => {
    expect run_command("{command} --no-replicas").exit_code == 0
    (key, rows) = each((40, 3), (41, 2), (Int.min_value(), 6), (Int.max_value(), 0))
    execute("update orders set cents = null where id >= {key}::bigint")
    expect run_command("--state state --resume-at {key}").stdout == "orders: reached key {key}\n"
    expect run_command("{command} --no-replicas").stdout == "complete: {rows} rows updated\n"
    expect rows_left() == 0
  })
}

test "a job with keys listed on both sides of the key reached is shown, and only moved as asked"
    with scenarios {
  without_database(() => {
    list = `[[10000,"timed out"],[-7,"timed out"],[900,"division by zero (SQLSTATE 22012)"]]`
    listed = `,"listed":{"reached":{"key":5000},"set_aside":` + list + "}"
    _ = write_state("orders", `"checkpoint":{"resume_at":-7}` + with_id + listed)
    printed = CommandResult {
      stdout: "orders: reached key 5000\nkey -7: timed out\nkey 900: division by zero (SQLSTATE 22012)\nkey 10000: timed out\n",
    }

    expect run_command("--status=job") == printed
    expect refusal_of("--state=job --resume-at=1 --workers=4").contains("--resume-at")
    expect refusal_of("--status job --resume-at 1").contains("--status")
    expect refusal_of("--resume-at 1").contains("--state")
    expect run_command("--resume-at=5000 --state=job") == printed
  })
}

test "--status and --resume-at both refuse a complete job that has a listed key" with scenarios {
  without_database(() => {
    listed = `,"listed":{"reached":"end","set_aside":[[5,"timed out"]]}`
    _ = write_state("orders", `"checkpoint":"complete"` + with_id + listed)
    expect refusal_of(each("--state job --resume-at 1", "--status job"))
      == "backfill: can't use the state in job: its checkpoint is damaged: it disagrees with the keys that are set aside\n"
  })
}
