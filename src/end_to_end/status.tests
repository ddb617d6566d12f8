// Showing what a job last saved.
import server/scenarios {
  CommandResult, read_file, run_command, set_peer, start_command, wait, write_file,
}
import ../main { command, with_id, with_replica, without_database, write_state }

test "--status says how far a job has got, and lists its keys from the lowest" with scenarios {
  without_database(() => {
    (table, rest, stdout) = each<(Text, Text, Text)>(
      ("orders", `"checkpoint":{"resume_at":19001}` + with_id, "orders: reached key 19001\n"),
      ("billing.orders", `"checkpoint":"complete"`, "billing.orders: complete\n"),
      (
        "orders",
        `"checkpoint":{"resume_at":-9223372036854775808}` + with_id,
        "orders: reached key -9223372036854775808\n",
      ),
      (
        "t",
        `"checkpoint":{"resume_at":-7},"listed":{"reached":"end","set_aside":[[10000,"a"],[-7,"b"],[900,"c"]]}`,
        "t: reached the end\nkey -7: b\nkey 900: c\nkey 10000: a\n",
      ),
      (
        "t",
        `"checkpoint":{"resume_at":5000},"listed":{"reached":{"key":5000},"set_aside":[[6000,"a\nb"]]}`,
        "t: reached key 5000\nkey 6000: a\u{fffd}b\n",
      ),
    )
    contents = write_state(table, rest)
    expect run_command(each("--status job", "--status=job")) == CommandResult { stdout }
    expect read_file("job/checkpoint.json") == contents
  })
}

test "--status ends with 2 if there's no checkpoint, or a damaged one" with scenarios {
  without_database(() => {
    expect run_command("--status job")
      == CommandResult { exit_code: 2, stderr: "backfill: there's no checkpoint in job\n" }

    write_file("job/checkpoint.json", "\{")
    damaged = run_command("--status job")
    expect damaged.exit_code == 2 and damaged.stdout == "" and damaged.stderr.contains("damaged")
    expect read_file("job/checkpoint.json") == "\{"
  })
}

test "--status is refused beside a table or a run's option, even at its default" with scenarios {
  without_database(() => {
    _ = write_state("orders", `"checkpoint":{"resume_at":19001}` + with_id)
    extra = each("--workers 2", "--workers 4", "orders", "--no-replicas", "--state job", command)
    expect run_command(each("--status job {extra}", "--status=job {extra}", "{extra} --status job"))
      == CommandResult {
        exit_code: 2,
        stderr: "backfill: --status takes no table and no other option (see --help)\n",
      }
  })
}

test "--status works while a run is using the folder" with scenarios {
  with_replica(() => {
    set_peer("replica", :down)
    process = start_command(command)
    wait(5s)
    expect run_command("--status state") == CommandResult { stdout: "orders: reached key 10\n" }

    set_peer("replica", :ok)
    expect process.wait_for_exit(1m) == 0
    expect run_command("--status state") == CommandResult { stdout: "orders: complete\n" }
  })
}
