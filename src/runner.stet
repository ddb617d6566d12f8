// Runs a backfill: a task for each worker, a task for each replica, and one that saves the
// checkpoint. They share one Schedule, which makes all the decisions.
import system
import tasks
import ./attempts { Attempt, Outcome, Problem }
import ./checkpoints { CantSave, Checkpoints }
import ./database { Replicas, Table }
import ./progress { Place, Progress }
import ./ranges { Range }
import ./replica_log { ReplicaLog }
import ./schedule { Count, Schedule, Status, Step }
import ./throttle { Throttle }

const save_interval = 1s
const progress_interval = 10s
pub const save_timeout = 30s

pub data Settings {
  workers: Count,
  batch_rows: Count,
  timeout: Duration,  // for each call on the table, however many statements that sends
  max_attempts: Count,
  max_set_aside: Size,
  replicas: List<Text>,  // their names, in the order that Replicas numbers them
  max_lag: Duration,
  lag_interval: Duration,  // between a replica's answer and the next question
  lag_timeout: Duration,
}

shared port Board = Schedule { next_step, record_outcome, record_lag, wind_down, status }

// Wakes the free workers. It has to follow each change that could give one something to do.
const board_changed = tasks.Notify.new()

fn wait_for_change(limit: Duration) { _ = board_changed.wait(limit) }

// These three give the schedule the present time. Their `uses` lists leave them no way to wait, so
// the clock's reading can't grow old before the schedule has it.
fn next_step() -> Step uses Clock, Board {
  claim before Board.next_step(now) { last Clock.monotonic returned now }
  claim Board.next_step.calls.size == 1 and Board.next_step returned result

  Board.next_step(Clock.monotonic())
}

fn record_outcome(attempt: Attempt, outcome: Outcome) -> Problem? uses Clock, Board {
  claim before Board.record_outcome(_, _, now) { last Clock.monotonic returned now }
  claim Board.record_outcome.calls.size == 1 and Board.record_outcome(attempt, outcome) called

  Board.record_outcome(attempt, outcome, Clock.monotonic())
}

fn record_lag(replica: Size, lag: Duration?) -> Bool uses Clock, Board {
  claim before Board.record_lag(_, _, now) { last Clock.monotonic returned now }
  claim Board.record_lag.calls.size == 1 and Board.record_lag(replica, lag) called

  Board.record_lag(replica, lag, Clock.monotonic())
}

fn perform(attempt: Attempt, settings: Settings) -> Outcome {
  // Only the database's own confirmation, for exactly these keys, counts as an update.
  claim if result is :updated(_) { Table.update(attempt.keys) returned :updated(_) }

  // A split goes by what the database found among these keys.
  claim if result is :found_middle(middle) {
    last Table.middle_row(attempt.keys) returned :found(found) and found == middle
  }

  // It makes one call on the table, at once. A retry or a delay here wouldn't know about lag or a
  // stop.
  claim Table.update.calls.size + Table.batch_end.calls.size + Table.middle_row.calls.size <= 1
  claim before Table.update(keys) { keys == attempt.keys }
  claim never uses tasks except [tasks.limit_waits, Table]

  tasks.limit_waits(settings.timeout, () => match attempt.action {
    :measure => match Table.batch_end(attempt.keys, settings.batch_rows) {
      :found(end) => :measured(end)
      :failed(problem) => :failed(problem)
      :timed_out | :canceled => :failed(:timed_out)
      :malformed => :failed(:unavailable("its answer made no sense"))
    }
    :split(_) => match Table.middle_row(attempt.keys) {
      :found(none) => :found_middle(none)
      :found(some(middle)) if attempt.keys.has(middle.key) => :found_middle(middle)
      :failed(problem) => :failed(problem)
      :timed_out | :canceled => :failed(:timed_out)
      :found(_) | :malformed => :failed(:unavailable("its answer made no sense"))
    }
    :update => match Table.update(attempt.keys) {
      :updated(rows) => :updated(rows)
      :failed(problem) => :failed(problem)
      :timed_out | :canceled => :failed(:timed_out)
      :malformed => :failed(:unavailable("its answer made no sense"))
    }
  })
}

fn work(settings: Settings) {
  // A worker does only what the schedule has just allowed, and reports just what came of it.
  claim before perform(attempt, _) {
    last Board.next_step returned :start(allowed) and allowed == attempt
  }

  claim never uses Table except [perform]

  // Permission doesn't keep: it asks again after each call and each wait.
  claim before perform(_, _) {
    after perform(_, _) returned _ { next_step called }
  }

  claim before perform(_, _) {
    after wait_for_change(_) returned _ { next_step called }
  }

  claim never uses tasks except [perform, wait_for_change, tasks.Notify.wake_all]

  claim before Board.record_outcome(attempt, outcome, _) {
    last perform(attempt, _) returned got and got == outcome
  }

  // It leaves only when it's sent away, and with every outcome reported.
  claim last next_step returned :exit
  claim after perform(attempt, _) returned outcome { record_outcome(attempt, outcome) called }

  loop {
    match next_step() {
      :exit => return
      :wait(time) => wait_for_change(time)
      :start(attempt) => {
        outcome = perform(attempt, settings)
        set_aside_for = record_outcome(attempt, outcome)
        board_changed.wake_all()
        if outcome is :failed(problem) {
          Log.line(
            "couldn't {attempt.action.verb()} {attempt.keys}: {system.unquoted_line(problem.text())}"
          )
        }

        if set_aside_for is some(problem) {
          Log.line("set aside {attempt.keys}: {system.unquoted_line(problem.text())}")
        }
      }
    }
  }
}

// Claims count these calls and not the port's, since the database library reads the clock too.
fn read_clock() -> MonotonicTime uses Clock {
  claim last Clock.monotonic returned result

  Clock.monotonic()
}

fn ask_lag(replica: Size, timeout: Duration) -> Replicas.lag {
  // Whatever goes wrong, no answer is made up for a replica that didn't give one.
  claim if result is not :no_answer {
    last Replicas.lag(replica) returned answer and answer == result
  }

  // It asks this replica once.
  claim Replicas.lag.calls.size == 1
  claim before Replicas.lag(asked) { asked == replica }
  claim never uses tasks except [tasks.limit_waits, Replicas]

  // An answer is passed on exactly when it's read in time.
  claim before Replicas.lag(_) { read_clock.calls.size == 1 }
  claim before read_clock() { not read_clock called or Replicas.lag returned _ }
  claim every Replicas.lag(_) returned answer {
    if answer is not :no_answer {
      read_clock.calls.size == 2
        and read_clock.calls[0].result is some(asked_at)
        and read_clock.calls[1].result is some(read_at)
        and (result == answer) == (read_at - asked_at <= timeout)
    }
  }

  asked_at = read_clock()
  answer = tasks.limit_waits(timeout, () => Replicas.lag(replica))

  // The deadline alone isn't enough. If the program was suspended while the answer was on its way,
  // the answer is waiting to be read, however old it has become.
  if read_clock() - asked_at > timeout { return :no_answer }
  answer
}

// Returns none if the replica has to count as lagging, whatever the limit is.
fn lag_in(answer: Replicas.lag) -> Duration? {
  claim if answer is :checked(:behind(lag)) | :unchecked(:behind(lag)) {
    result == lag
  } else {
    result is none
  }

  match answer {
    :checked(:behind(lag)) | :unchecked(:behind(lag)) => lag
    :checked(:ahead | :unknown) | :unchecked(:ahead | :unknown) | :other_cluster => none
    :no_answer | :timed_out | :canceled | :malformed => none
  }
}

// Returns false if the task has been canceled.
fn rest(time: Duration) -> Bool { tasks.sleep(time) is :woke }

spec fn has_recorded_each_answer() -> Bool {
  after ask_lag(replica, _) returned answer { record_lag(replica, lag_in(answer)) called }
}

fn watch_replica(replica: Size, settings: Settings) {
  claim before Board.record_lag(about, lag, _) {
    last ask_lag(about, _) returned answer and lag_in(answer) == lag
  }

  // A replica that's ahead, or of another cluster, is recorded as silent, which stops all new work.
  claim before Board.record_lag(_, lag, _) {
    if last Replicas.lag returned answer
        and answer is :checked(:ahead) | :unchecked(:ahead) | :other_cluster {
      lag is none
    }
  }

  // It asks its own replica, and speaks for no other.
  claim before Replicas.lag(asked) { asked == replica }
  claim before Board.record_lag(about, _, _) { about == replica }
  claim before ask_lag(_, timeout) { timeout == settings.lag_timeout }

  // Each answer and each silence is recorded before it waits, asks again or ends.
  claim has_recorded_each_answer()
  claim never uses Replicas except [ask_lag]
  claim before rest(_) { has_recorded_each_answer() }
  claim before ask_lag(_, _) { has_recorded_each_answer() }
  claim never uses tasks except [ask_lag, rest, tasks.is_canceled, tasks.Notify.wake_all]

  // An old answer is never passed off as a new one.
  claim before record_lag(_, _) {
    after record_lag(_, _) returned _ { ask_lag called }
  }

  var log = ReplicaLog.new(settings.replicas[replica])
  loop {
    answer = ask_lag(replica, settings.lag_timeout)
    is_lagging = record_lag(replica, lag_in(answer))
    board_changed.wake_all()
    if tasks.is_canceled() { return }  // A question that the run's end cut short isn't news.
    log.note(answer, is_lagging)
    if not rest(settings.lag_interval) { return }
  }
}

fn save(place: Place) {
  claim before Checkpoints.save(written) { written == place }
  claim if succeeds { Checkpoints.save(place) returned :saved }

  match tasks.limit_waits(save_timeout, () => Checkpoints.save(place)) {
    :saved => {}
    :failed(reason) => fail CantSave { reason }
    :timed_out | :canceled | :malformed => fail CantSave { reason: "the save didn't finish" }
  }
}

// Saving as the run goes limits what a crash can cost. Work that can't be recorded would only have
// to be repeated, so a failed save ends the run.
fn keep_saving() {
  claim before save(place) { last Board.status returned status and status.place == place }

  var last_saved: Place? = none
  loop {
    place = Board.status().place
    if place != last_saved {
      save(place) catch e {
        if tasks.is_canceled() { return }
        Board.wind_down(:cant_save(e.reason))
        board_changed.wake_all()
        return
      }

      last_saved = place
    }

    if not rest(save_interval) { return }
  }
}

fn log_progress(keys: Range?) {
  while rest(progress_interval) {
    status = Board.status()
    place = status.place
    :resume_at(key) = place.checkpoint() else continue
    of_last: LogLine = if keys is some(range) { " of {range.last}" } else { "" }
    line: LogLine = "{status.rows_updated} rows updated, checkpoint at key {key}{of_last}"
    if place.set_aside.is_empty() {
      Log.line(line)
    } else {
      Log.line("{line}, {place.reached.describe()}, {place.set_aside.size} set aside")
    }
  }
}

fn wind_down_when_canceled() {
  _ = tasks.sleep(forever)
  Board.wind_down(:asked)
  board_changed.wake_all()
}

fn run_tasks(keys: Range?, settings: Settings) -> Status {
  // What's saved always comes from the schedule, and a result is never ahead of what's saved.
  claim before save(place) {
    any Board.status returned status { status.place == place }
  }

  claim if succeeds {
    save(result.place) returned _ and Board.status returned result
  }

  // Every replica is watched, and every task has the caller's settings.
  claim if succeeds {
    every replica in 0..settings.replicas.size { watch_replica(replica) called }
  }

  claim before watch_replica(_, given) { given == settings }
  claim before work(given) { given == settings }

  // No task gets around the functions whose claims guard these calls.
  claim never uses Checkpoints except [save]
  claim never uses Table except [work]
  claim never uses Board.record_outcome except [work]
  claim never uses Board.record_lag except [watch_replica]
  claim never uses Board.next_step except [next_step]
  claim never uses Board.record_outcome except [record_outcome]
  claim never uses Board.record_lag except [record_lag]

  // A cancel doesn't reach the workers, so that their calls can finish. It only ends the tasks
  // beside them, which also end when the workers do.
  status = tasks.cancel_when(
    () => {
      tasks.uncanceled(forever, () => tasks.each_index(settings.workers, _ => work(settings)))
      Board.status()
    },
    () => _ = tasks.all(
      wind_down_when_canceled,
      () => tasks.each_index(settings.replicas.size, replica => watch_replica(replica, settings)),
      keep_saving,
      () => log_progress(keys),
    ),
  )

  tasks.uncanceled(save_timeout, () => save(status.place))
  status
}

spec fn is_new_schedule(schedule: Schedule, progress: Progress, settings: Settings) -> Bool {
  identical(schedule.progress, progress)
    and schedule.workers == settings.workers
    and schedule.max_attempts == settings.max_attempts
    and schedule.max_set_aside == settings.max_set_aside
    and schedule.throttle.max_lag == settings.max_lag
    and schedule.throttle.report_lifetime == settings.lag_interval + settings.lag_timeout
    and schedule.throttle.reports.size == settings.replicas.size
    and schedule.throttle.reports.all(report => report is none)
}

fn run(keys: Range?, listed: Map<Int, Text>, settings: Settings) -> Status {
  // There's one schedule. It has all these keys, the operator's limits, and a place for each
  // replica that's still waiting for its first answer.
  claim Schedule.new.calls.size <= 1
  claim before run_tasks(_, _) {
    last Schedule.new returned schedule
      and is_new_schedule(schedule, Progress.new(keys, listed), settings)
  }

  // Only the tasks change it, and the result is theirs.
  claim never uses Schedule.record_outcome except [run_tasks]
  claim never uses Schedule.record_lag except [run_tasks]
  claim before run_tasks(_, given) { given == settings }
  claim if succeeds { run_tasks returned result }
  claim never uses Checkpoints except [run_tasks]
  claim never uses Table except [run_tasks]

  // A report lasts until the next one is overdue.
  report_lifetime = settings.lag_interval + settings.lag_timeout
  throttle = Throttle.new(settings.replicas.size, settings.max_lag, report_lifetime)
  with Board = Schedule.new(
    keys, listed, settings.workers, settings.max_attempts, settings.max_set_aside, throttle,
  ) {
    run_tasks(keys, settings)
  }
}

fn key_bounds(timeout: Duration) -> Range? {
  claim if succeeds {
    last Table.key_bounds returned :found(bounds) and bounds == result
  }

  match tasks.limit_waits(timeout, () => Table.key_bounds()) {
    :found(bounds) => bounds
    :failed(problem) => fail problem
    :timed_out | :canceled => fail Problem.timed_out
    :malformed => fail Problem.unavailable("its answer made no sense")
  }
}

// Whether the key lies within the table's bounds, and an earlier run hasn't got past it.
spec fn is_left(key: Int, bounds: Range?, saved: Place?) -> Bool {
  is_passed = saved is some(place) and place.reached.is_beyond(key)
  bounds is some(table_keys) and table_keys.first <= key <= table_keys.last and not is_passed
}

spec fn is_listed(key: Int, saved: Place?) -> Bool {
  saved is some(place) and place.set_aside.has(key)
}

fn complete_without_work() -> Status {
  claim if succeeds {
    result.place.checkpoint() is :complete and save(result.place) returned _
  }

  place = Place { reached: :end }
  tasks.uncanceled(save_timeout, () => save(place))
  Status { place, rows_updated: 0, stop: none }
}

// Updates the rows that the saved place has listed or hasn't reached, or all of them if there's
// none, and saves how far it got. Canceling the calling task tells it to stop.
pub fn backfill(saved: Place?, settings: Settings) -> Status {
  // A run is given all the keys that are left and no others, and the caller's own settings.
  claim before run(keys, listed, given) {
    given == settings and last key_bounds returned bounds and every key: Int {
      (keys is some(range) and range.has(key)) == is_left(key, bounds, saved)
        and listed.has(key) == is_listed(key, saved)
    }
  }

  // Only a run saves a checkpoint or gives a result, unless there's nothing left for one to do.
  claim before complete_without_work() {
    last key_bounds returned bounds and every key: Int {
      not is_left(key, bounds, saved) and not is_listed(key, saved)
    }
  }

  claim never uses Checkpoints except [run, complete_without_work]
  claim if succeeds { run returned result or complete_without_work returned result }

  // Nothing is updated outside that one run.
  claim run.calls.size <= 1
  claim never uses Table except [Table.key_bounds, run]

  start = saved else Place { reached: :key(Int.min_value()) }
  keys = if key_bounds(settings.timeout) is some(bounds) {
    start.reached.keys_left(bounds)
  } else {
    none
  }

  if keys is none and start.set_aside.is_empty() { return complete_without_work() }

  if not start.set_aside.is_empty() {
    Log.line("trying the keys that were set aside, {start.set_aside.size} in all")
  }

  if keys is some(range) { Log.line("updating {range}") }
  run(keys, start.set_aside, settings)
}
