// The main command: it opens the database and the state folder, runs the backfill until it ends or
// a signal arrives, and says how it ended.
import error
import io
import settings
import sockets
import tasks
import ../attempts { Problem }
import ../checkpoints { CantSave, Checkpoints, StateFolder, Unusable }
import ../database { Replicas, Table }
import ../job { Job }
import ../postgres/checks { Standby, TooManyWorkers }
import ../postgres/connections { Addresses, open_database, read_addresses, server_name }
import ../postgres/logs { WithoutUtcNotice }
import ../postgres/replicas { PostgresReplicas }
import ../postgres/table { PostgresTable }
import ../runner
import ../schedule { Status }
import ./options { Options }
import ./reports { report, report_misuse, report_unusable }

pub fn run_job(options: Options) -> u8 {
  // This is long enough for the running statements to end or be canceled, and for the last save.
  grace = options.timeout + 10s + runner.save_timeout
  (exit_code, received) = with Log = WithoutUtcNotice {} {
    sockets.until_signal([:int, :term, :hup], grace, () => run_and_report(options))
  }

  // A run that has tried everything wasn't cut short by the signal.
  if exit_code is not 0 | 3 and received is some(signal) { Signals.exit_with_signal(signal) }
  exit_code
}

fn run_and_report(options: Options) -> u8 {
  assignments = options.assignments else return report_misuse("--set is needed")
  state = options.state else return report_misuse("--state is needed")
  table = options.table else return report_misuse("too few arguments for TABLE: expected 1")
  status = set_up_and_run(options, table, assignments, state.path()) catch failure {
    return match failure {
      settings.Invalid(e) => report(2, "{e}")
      error.Error(e) => report(2, e.operator_message())
      io.Error(e) => report(2, "{e}")
      Unusable(why) => report_unusable(state, why)
      Standby(_) => report(
        2,
        "DATABASE_URL leads to a standby. Name just the primary, or add target_session_attrs=read-write",
      )
      TooManyWorkers(e) => report(
        2,
        "--workers can be at most {e.most} now, which is half of the primary's free connections",
      )
      Problem(_) if tasks.is_canceled() => report(1, "stopped before any work began")
      Problem(problem) => report(1, "can't begin on {table}: {problem}")
      CantSave(e) =>
        report(1, "can't save the checkpoint, so a restart may repeat some work: {e.reason}")
    }
  }

  report_ending(status)
}

spec fn has_room_for(workers: Int) -> Bool {
  last checks.free_connections returned free and 2 * workers <= free
}

spec fn has_limits_of(given: runner.Settings, options: Options) -> Bool {
  given.workers == options.workers
    and given.batch_rows == options.batch
    and given.timeout == options.timeout
    and given.max_attempts == options.attempts
    and given.max_set_aside == options.set_aside
    and given.max_lag == options.max_lag
    and given.lag_interval == options.lag_interval
    and given.lag_timeout == options.lag_timeout
}

spec fn is_job_of(job: Job, options: Options) -> Bool {
  job.table == options.table
    and job.key == options.key
    and job.assignments == options.assignments
    and job.condition == options.condition
}

fn set_up_and_run(options: Options, table_name: Str, assignments: Str, state: Path) -> Status {
  proved require options.table == table_name and options.assignments == assignments

  // The run has the operator's limits and every replica, and begins at the saved checkpoint.
  claim before runner.backfill(saved, given) {
    has_limits_of(given, options)
      and last StateFolder.load returned loaded
      and loaded == saved
      and last read_addresses(options.no_replicas) returned addresses
      and given.replicas.size == addresses.replicas.size
  }

  // The checkpoint belongs to the very job that's run on the table.
  claim before StateFolder.open(_, job, table_id) {
    is_job_of(job, options) and checks.identify returned table_id
  }

  claim before PostgresTable.new(_, job) { is_job_of(job, options) }

  // A run that meets a standby at the start reaches neither the table nor the state folder.
  claim before PostgresTable.new(server, _) {
    checks.lists_standby returned false and checks.is_standby(server, _) returned false
  }

  // A run with too many workers reaches neither the state folder nor the table's rows.
  claim before StateFolder.open(_, _, _) { has_room_for(options.workers) }
  claim before runner.backfill(_, given) { has_room_for(given.workers) }

  claim if succeeds { runner.backfill returned result }

  addresses = read_addresses(options.no_replicas)
  primary = open_database(addresses.primary, options.workers)
  replicas = addresses.replicas.map(url => open_database(url, options.workers))
  job = job_for(options, table_name, assignments, addresses.primary)

  checks.check_primary(addresses.primary, primary, options.workers, options.timeout)
  table = PostgresTable.new(primary, job)
  folder = StateFolder.open(state, job, checks.identify(table, options.timeout))
  saved = folder.load()
  checks.warn_if_unindexed(table, job.key, options.timeout)

  with Checkpoints = folder, Table = table, Replicas = PostgresReplicas { primary, replicas } {
    runner.backfill(saved, settings_for(options, addresses))
  }
}

fn job_for(options: Options, table: Str, assignments: Str, primary: settings.Postgres) -> Job {
  Job {
    database: "{server_name(primary)}/{primary.database}",
    table,
    key: options.key,
    assignments,
    condition: options.condition,
  }
}

fn settings_for(options: Options, addresses: Addresses) -> runner.Settings {
  runner.Settings {
    workers: options.workers,
    batch_rows: options.batch,
    timeout: options.timeout,
    max_attempts: options.attempts,
    max_set_aside: options.set_aside,
    replicas: addresses.replicas.map(server_name),
    max_lag: options.max_lag,
    lag_interval: options.lag_interval,
    lag_timeout: options.lag_timeout,
  }
}

fn report_ending(status: Status) -> u8 {
  claim (result == 0) == (status.place.checkpoint() is :complete)
  claim (result == 0) == (status.place.reached is :end and status.place.set_aside.is_empty())
  claim (result == 3)
    == (status.place.reached is :end
      and not status.place.set_aside.is_empty()
      and status.stop is none)

  rows = status.rows_updated.with_noun("row", "rows")
  if status.place.checkpoint() is :complete {
    Console.print("complete: {rows} updated")
    return 0
  }

  stop = status.stop else {
    if status.place.reached is not :end { panic("an unfinished run has a reason to stop") }
    keys = status.place.set_aside.size.with_noun("key", "keys")
    Console.print("incomplete: {rows} updated, {keys} set aside")
    return 3
  }

  why: Text = match stop {
    :asked => "stopped"
    :gave_up(keys, problem) => "gave up on {keys}: {problem}"
    :list_full(key, problem) =>
      "gave up on {key}: {problem}. The list has no room for it without a higher --set-aside"
    :cant_save(reason) => "stopped after a failed save: {reason}"
  }

  report(1, match status.place.reached {
    :key(key) => "{why}. Run the same command to resume at key {key}."
    :end => "{why}. Run the same command to try the keys that are set aside."
  })
}
