// Signals and crashes.
import unix
import server/scenarios { run_command, set_peer, start_command, wait, wait_for }
import ../main { command, row_by_row, rows_left, with_database }

test "a signal saves the place and ends the run, and the same command finishes the job"
    with scenarios {
  with_database(() => {
    (signal, exit_code) =
      each((unix.SignalKind.int, 130), (unix.SignalKind.term, 143), (unix.SignalKind.hup, 129))
    set_peer("sql", :slow(200ms))
    process = start_command("{row_by_row} --no-replicas")
    wait_for(1m, () => rows_left() < 6)
    process.signal(signal)
    expect process.wait_for_exit(1m) == exit_code
    left = rows_left()
    expect left > 0
    expect process.stderr().ends_with(
      "backfill: stopped. Run the same command to resume at key {(6 - left) * 10 + 1}.\n"
    )

    expect run_command("{row_by_row} --no-replicas").stdout == "complete: {left} rows updated\n"
    expect rows_left() == 0
  })
}

test "a stop waits for as long as --timeout lets a statement take" with scenarios {
  with_database(() => {
    set_peer("sql", :slow(200ms))
    process = start_command("{row_by_row} --no-replicas --timeout 1h")
    wait_for(1m, () => rows_left() < 6)
    set_peer("sql", :slow(90s))
    wait(1s)
    process.signal(:term)
    expect process.wait_for_exit(1h) == 143

    set_peer("sql", :ok)  // The test's own queries go the same way.

    // The database library logs a line of its own for each minute that a statement takes.
    expect process.stderr().lines().filter(line => not line.starts_with("A statement has been"))
      == [
        "updating keys 10 to 60",
        "backfill: stopped. Run the same command to resume at key {(6 - rows_left()) * 10 + 1}.",
      ]
  })
}

test "after any crash, power cut or lost call, a restart skips no row" with scenarios {
  with_database(() => {
    first = simulate(() => run_command("{command} --no-replicas"))
    if first.exit_code == 0 { expect rows_left() == 0 }

    expect run_command("{command} --no-replicas").exit_code == 0
    expect rows_left() == 0
  })
}
