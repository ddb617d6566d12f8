// Chooses among the three commands, and has the claims that are about the whole program.
import cli
import server/db
import ./checkpoints { StateFolder }
import ./commands/options { Options }
import ./commands/run { run_job }
import ./commands/saved_place { move_job_back, show_status }
import ./postgres/checks
import ./postgres/reads
import ./postgres/replicas { PostgresReplicas }
import ./postgres/table { PostgresTable }
import ./runner

// Only the runner's guarded paths reach the table or the checkpoint, apart from --resume-at.
claim never uses PostgresTable.update except [runner.backfill]
claim never uses StateFolder.save except [runner.backfill]

// Nothing else asks a server, so a new statement can't forget that it may reach a standby.
claim never uses db.Db except [
  reads.read_on_primary,
  checks.is_standby,
  PostgresTable.update,
  PostgresReplicas.lag,
]

claim never uses files except [
  files.read,
  StateFolder.open,
  StateFolder.save,
  checkpoints.resume_at,
]

claim never uses checkpoints.resume_at except [move_job_back]

fn main() -> u8 {
  // The run gets the options that were typed, and succeeds only if the backfill is complete.
  claim before run.set_up_and_run(options, _, _, _) { cli.read<Options> returned options }
  claim if result == 0 and not show_status called and not move_job_back called {
    any run.set_up_and_run(_, _, _, _) returned status { status.place.checkpoint() is :complete }
  }

  // --status is all that's done if it's given, and it's never done otherwise.
  claim every cli.read<Options> returned options {
    if options.status is none { show_status never called } else { run.set_up_and_run never called }
  }

  // So it is with --resume-at, unless it's refused. It gets the key that was typed.
  claim every cli.read<Options> returned options {
    if options.resume_at is none {
      move_job_back never called
    } else {
      run.set_up_and_run never called
    }
  }

  claim before move_job_back(_, key) {
    last cli.read<Options> returned options and options.resume_at == key and options.status is none
  }

  options = cli.read<Options>("backfill", reject_repeats: true) catch e { return cli.report(e) }
  if options.status is some(folder) { return show_status(folder) }
  if options.resume_at is some(key) { return move_job_back(options, key) }
  run_job(options)
}
