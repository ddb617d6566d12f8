// The command line: it opens the database and the state folder, runs the backfill until it ends or
// a signal arrives, and says how it ended.
import cli
import error
import io
import printf
import settings
import sockets
import system
import tasks
import server/db
import ./attempts { Problem }
import ./checkpoints { CantSave, Checkpoints, StateFolder, Unusable }
import ./database { Replicas, Table }
import ./job { Job }
import ./postgres/checks { Standby, TooManyWorkers }
import ./postgres/connections { Addresses, Workers, open_database, read_addresses, server_name }
import ./postgres/logs { WithoutUtcNotice }
import ./postgres/reads
import ./postgres/replicas { PostgresReplicas }
import ./postgres/table { PostgresTable }
import ./progress { Place, WouldSkip }
import ./runner
import ./schedule { Count, Status }

// Only the runner's guarded paths reach the table or the checkpoint, apart from --resume-at.
claim never uses PostgresTable.update except [runner.backfill]
claim never uses StateFolder.save except [runner.backfill]

// Nothing else asks a server, so a new statement can't forget that it may reach a standby.
claim never uses db.Db except [
  reads.read_on_primary,
  checks.is_standby,
  PostgresTable.update,
  PostgresReplicas.lag,
]

claim never uses files except [
  files.read,
  StateFolder.open,
  StateFolder.save,
  checkpoints.resume_at,
]

claim never uses checkpoints.resume_at except [move_job_back]

type ListSize = Int where 0 <= it <= 10_000
type Time = Duration where it > 0s, "has to be more than 0s"

// Fills in a column of a large, live Postgres table, a few ranges of keys at a time.
// DATABASE_URL names the database, and REPLICAS_URL lists its replicas.
// A run needs TABLE, --set and --state. To see what's left of a job, give --status alone.
// To move a job back, as after a failover, give just --state and --resume-at.
data Options {
  table: Text?,
  assignments: Text?,       // what to set, as in "cents = price * 100"
  state: cli.File?,         // the folder that keeps this job's checkpoint
  condition: Text?,         // update only the rows that match
  key: Text = "id",         // an indexed column of integers
  workers: Workers = 4,     // how many ranges to update at once
  batch: Count = 1000,      // how many rows to put in a range
  timeout: Time = 10s,      // split a range that takes longer
  attempts: Count = 10,     // give up on a key or range that fails this often
  set_aside: ListSize = 0,  // carry on past this many keys that can't be updated
  max_lag: Time = 5s,       // pause while a replica is further behind
  lag_interval: Time = 1s,  // how often to ask each replica
  lag_timeout: Time = 2s,   // a replica that takes longer to answer is lagging
  no_replicas: Bool,        // the database has no replicas to watch
  status: cli.File?,        // print what was last saved in this state folder, and run nothing
  resume_at: Int?,          // have the next run carry on from this key, and run nothing
}

Options is cli.Cli {
  table as "TABLE",
  assignments as "--set SQL",
  state as "--state FOLDER",
  condition as "--where SQL",
  key as "--key COLUMN",
  status as "--status FOLDER",
  resume_at as "--resume-at KEY"
}

spec fn has_room_for(workers: Int) -> Bool {
  last checks.free_connections returned free and 2 * workers <= free
}

spec fn has_limits_of(given: runner.Settings, options: Options) -> Bool {
  given.workers == options.workers
    and given.batch_rows == options.batch
    and given.timeout == options.timeout
    and given.max_attempts == options.attempts
    and given.max_set_aside == options.set_aside
    and given.max_lag == options.max_lag
    and given.lag_interval == options.lag_interval
    and given.lag_timeout == options.lag_timeout
}

spec fn is_job_of(job: Job, options: Options) -> Bool {
  job.table == options.table
    and job.key == options.key
    and job.assignments == options.assignments
    and job.condition == options.condition
}

fn set_up_and_run(options: Options, table_name: Str, assignments: Str, state: Path) -> Status {
  proved require options.table == table_name and options.assignments == assignments

  // The run has the operator's limits and every replica, and begins at the saved checkpoint.
  claim before runner.backfill(saved, given) {
    has_limits_of(given, options)
      and last StateFolder.load returned loaded
      and loaded == saved
      and last read_addresses(options.no_replicas) returned addresses
      and given.replicas.size == addresses.replicas.size
  }

  // The checkpoint belongs to the very job that's run on the table.
  claim before StateFolder.open(_, job, table_id) {
    is_job_of(job, options) and checks.identify returned table_id
  }

  claim before PostgresTable.new(_, job) { is_job_of(job, options) }

  // A run that meets a standby at the start reaches neither the table nor the state folder.
  claim before PostgresTable.new(server, _) {
    checks.lists_standby returned false and checks.is_standby(server, _) returned false
  }

  // A run with too many workers reaches neither the state folder nor the table's rows.
  claim before StateFolder.open(_, _, _) { has_room_for(options.workers) }
  claim before runner.backfill(_, given) { has_room_for(given.workers) }

  claim if succeeds { runner.backfill returned result }

  addresses = read_addresses(options.no_replicas)
  primary = open_database(addresses.primary, options.workers)
  replicas = addresses.replicas.map(url => open_database(url, options.workers))
  job = job_for(options, table_name, assignments, addresses.primary)

  checks.check_primary(addresses.primary, primary, options.workers, options.timeout)
  table = PostgresTable.new(primary, job)
  folder = StateFolder.open(state, job, checks.identify(table, options.timeout))
  saved = folder.load()
  checks.warn_if_unindexed(table, job.key, options.timeout)

  with Checkpoints = folder, Table = table, Replicas = PostgresReplicas { primary, replicas } {
    runner.backfill(saved, settings_for(options, addresses))
  }
}

fn job_for(options: Options, table: Str, assignments: Str, primary: settings.Postgres) -> Job {
  Job {
    database: "{server_name(primary)}/{primary.database}",
    table,
    key: options.key,
    assignments,
    condition: options.condition,
  }
}

fn settings_for(options: Options, addresses: Addresses) -> runner.Settings {
  runner.Settings {
    workers: options.workers,
    batch_rows: options.batch,
    timeout: options.timeout,
    max_attempts: options.attempts,
    max_set_aside: options.set_aside,
    replicas: addresses.replicas.map(server_name),
    max_lag: options.max_lag,
    lag_interval: options.lag_interval,
    lag_timeout: options.lag_timeout,
  }
}

fn report(exit_code: u8, message: Str) -> u8 {
  io.report(exit_code, "backfill: {system.unquoted_line(message)}")
}

fn report_ending(status: Status) -> u8 {
  claim (result == 0) == (status.place.checkpoint() is :complete)
  claim (result == 0) == (status.place.reached is :end and status.place.set_aside.is_empty())
  claim (result == 3)
    == (status.place.reached is :end
      and not status.place.set_aside.is_empty()
      and status.stop is none)

  rows = status.rows_updated.with_noun("row", "rows")
  if status.place.checkpoint() is :complete {
    Console.print("complete: {rows} updated")
    return 0
  }

  stop = status.stop else {
    if status.place.reached is not :end { panic("an unfinished run has a reason to stop") }
    keys = status.place.set_aside.size.with_noun("key", "keys")
    Console.print("incomplete: {rows} updated, {keys} set aside")
    return 3
  }

  why: Text = match stop {
    :asked => "stopped"
    :gave_up(keys, problem) => "gave up on {keys}: {problem}"
    :list_full(key, problem) =>
      "gave up on {key}: {problem}. The list has no room for it without a higher --set-aside"
    :cant_save(reason) => "stopped after a failed save: {reason}"
  }

  report(1, match status.place.reached {
    :key(key) => "{why}. Run the same command to resume at key {key}."
    :end => "{why}. Run the same command to try the keys that are set aside."
  })
}

fn report_misuse(message: LogLine) -> u8 { cli.report(cli.invalid("backfill", message)) }

fn report_unusable(folder: cli.File, why: Unusable) -> u8 {
  report(2, "can't use the state in {folder.text()}: {why}")
}

fn run_job(options: Options) -> u8 {
  assignments = options.assignments else return report_misuse("--set is needed")
  state = options.state else return report_misuse("--state is needed")
  table = options.table else return report_misuse("too few arguments for TABLE: expected 1")
  status = set_up_and_run(options, table, assignments, state.path()) catch failure {
    return match failure {
      settings.Invalid(e) => report(2, "{e}")
      error.Error(e) => report(2, e.operator_message())
      io.Error(e) => report(2, "{e}")
      Unusable(why) => report_unusable(state, why)
      Standby(_) => report(
        2,
        "DATABASE_URL leads to a standby. Name just the primary, or add target_session_attrs=read-write",
      )
      TooManyWorkers(e) => report(
        2,
        "--workers can be at most {e.most} now, which is half of the primary's free connections",
      )
      Problem(_) if tasks.is_canceled() => report(1, "stopped before any work began")
      Problem(problem) => report(1, "can't begin on {table}: {problem}")
      CantSave(e) =>
        report(1, "can't save the checkpoint, so a restart may repeat some work: {e.reason}")
    }
  }

  report_ending(status)
}

fn print_place(table: Str, place: Place) {
  how_far = if place.checkpoint() is :complete { "complete" } else { place.reached.describe() }
  Console.print(printf.replace_control_chars("{table}: {how_far}"))
  for key in place.set_aside.keys().sorted() {
    Console.print(printf.replace_control_chars("key {key}: {place.set_aside[key]}"))
  }
}

// Prints the place that `get_place` finds in the folder, or says why there's none.
fn print_or_report<E>(
  folder: cli.File,
  get_place: fn(Path) -> (Job, Place)? fails io.Error | Unusable | E,
) -> u8 {
  saved = get_place(folder.path()) catch failure {
    return match failure {
      io.Error(e) => report(2, "can't read the checkpoint: {e}")
      Unusable(why) => report_unusable(folder, why)
      else => fail failure
    }
  }

  (job, place) = saved else return report(2, "there's no checkpoint in {folder.text()}")
  print_place(job.table, place)
  0
}

fn show_status(folder: cli.File) -> u8 {
  claim never uses network
  claim never uses files except [files.read]

  if not has_only(["--status"]) {
    return report_misuse("--status takes no table and no other option")
  }

  print_or_report(folder, path => checkpoints.look_in(path))
}

fn move_job_back(options: Options, key: Int) -> u8 {
  claim never uses network
  claim never uses files except [checkpoints.resume_at]
  claim before checkpoints.resume_at(_, given) { given == key }

  // It succeeds just when it prints a place, and only prints one that has been saved.
  claim (result == 0) == (print_place called)
  claim before print_place(table, place) {
    last checkpoints.resume_at returned some((job, saved))
      and table == job.table
      and identical(place, saved)
  }

  claim if result == 2 { io.save never called }

  folder = options.state else return report_misuse("--resume-at needs --state")
  if not has_only(["--state", "--resume-at"]) {
    return report_misuse("--resume-at takes no table and no option but --state")
  }

  print_or_report(folder, path => checkpoints.resume_at(path, key)) catch failure {
    match failure {
      WouldSkip(e) => report(
        2,
        "--resume-at can't move the job past key {e.key}, which it hasn't finished. As it is, the next run covers key {key} too.",
      )
      CantSave(e) => report(1, "can't save the checkpoint: {e.reason}")
    }
  }
}

// Whether the command line has nothing but these options, which it's known to have. The arguments
// are counted, since Options can't tell a default from the same value typed out. Each option is two
// arguments, or one if it's written as --name=value.
fn has_only(names: [Str]) -> Bool {
  arguments = Env.args()
  arguments.size == names.size + names.count(name => arguments.any(argument => argument == name))
}

fn main() -> u8 {
  // The run gets the options that were typed, and succeeds only if the backfill is complete.
  claim before set_up_and_run(options, _, _, _) { cli.read<Options> returned options }
  claim if result == 0 and not show_status called and not move_job_back called {
    any set_up_and_run(_, _, _, _) returned status { status.place.checkpoint() is :complete }
  }

  // --status is all that's done if it's given, and it's never done otherwise.
  claim every cli.read<Options> returned options {
    if options.status is none { show_status never called } else { set_up_and_run never called }
  }

  // So it is with --resume-at, unless it's refused. It gets the key that was typed.
  claim every cli.read<Options> returned options {
    if options.resume_at is none { move_job_back never called } else { set_up_and_run never called }
  }

  claim before move_job_back(_, key) {
    last cli.read<Options> returned options and options.resume_at == key and options.status is none
  }

  options = cli.read<Options>("backfill", reject_repeats: true) catch e { return cli.report(e) }
  if options.status is some(folder) { return show_status(folder) }
  if options.resume_at is some(key) { return move_job_back(options, key) }

  // This is long enough for the running statements to end or be canceled, and for the last save.
  grace = options.timeout + 10s + runner.save_timeout
  (exit_code, received) = with Log = WithoutUtcNotice {} {
    sockets.until_signal([:int, :term, :hup], grace, () => run_job(options))
  }

  // A run that has tried everything wasn't cut short by the signal.
  if exit_code is not 0 | 3 and received is some(signal) { Signals.exit_with_signal(signal) }
  exit_code
}
