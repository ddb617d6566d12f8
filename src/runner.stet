// Runs a backfill: a task for each worker, a task for each replica, and one that saves the
// checkpoint. They share one Schedule, which makes all the decisions.
import tasks
import ./attempts { Attempt, Outcome }
import ./database { Replicas, Table }
import ./ranges { Range }
import ./schedule { Count, Schedule, Status }
import ./throttle { Throttle }

pub data Settings {
  workers: Count,
  batch_rows: Count,
  timeout: Duration,  // for each statement on the table
  max_attempts: Count,
  replicas: List<Text>,  // their names, in the order that Replicas numbers them
  max_lag: Duration,
  lag_interval: Duration,  // between a replica's answer and the next question
  lag_timeout: Duration,
}

shared port Board = Schedule { next_step, record_outcome, record_lag, status }

// Wakes the free workers. It has to follow each change that could give one something to do.
const board_changed = tasks.Notify.new()

fn perform(attempt: Attempt, settings: Settings) -> Outcome {
  // Only the database's own confirmation, for exactly these keys, counts as an update.
  claim if result is :updated(_) { Table.update(attempt.keys) returned :updated(_) }

  tasks.limit_waits(settings.timeout, () => match attempt.action {
    :measure => match Table.batch_end(attempt.keys, settings.batch_rows) {
      :found(end) => :measured(end)
      :failed(problem) => :failed(problem)
      :timed_out | :canceled => :failed(:timed_out)
      :malformed => :failed(:unavailable("its answer made no sense"))
    }
    :update => match Table.update(attempt.keys) {
      :updated(rows) => :updated(rows)
      :failed(problem) => :failed(problem)
      :timed_out | :canceled => :failed(:timed_out)
      :malformed => :failed(:unavailable("its answer made no sense"))
    }
  })
}

fn work(settings: Settings) {
  // A worker does only what the schedule has just allowed, and reports just what came of it.
  claim before perform(attempt, _) {
    last Board.next_step returned :start(allowed) and allowed == attempt
  }

  claim before Board.record_outcome(attempt, outcome, _) {
    last perform(attempt, _) returned got and got == outcome
  }

  loop {
    match Board.next_step(Clock.monotonic()) {
      :exit => return
      :wait(time) => _ = board_changed.wait(time)
      :start(attempt) => {
        outcome = perform(attempt, settings)
        Board.record_outcome(attempt, outcome, Clock.monotonic())
        board_changed.wake_all()
        if outcome is :failed(problem) {
          Log.line("couldn't {attempt.action} {attempt.keys}: {problem}")
        }
      }
    }
  }
}

fn ask_lag(replica: Size, timeout: Duration) -> Duration? {
  // Whatever goes wrong, no lag is made up for a replica that didn't report one.
  claim if result is some(lag) {
    last Replicas.lag(replica) returned :behind(reported) and reported == lag
  }

  :behind(lag) = tasks.limit_waits(timeout, () => Replicas.lag(replica)) else return none
  lag
}

fn watch_replica(replica: Size, settings: Settings) {
  claim before Board.record_lag(about, lag, _) {
    last ask_lag(about, _) returned answer and answer == lag
  }

  name = settings.replicas[replica]
  var was_lagging = false
  loop {
    lag = ask_lag(replica, settings.lag_timeout)
    if tasks.is_canceled() { return }
    is_lagging = Board.record_lag(replica, lag, Clock.monotonic())
    board_changed.wake_all()

    if is_lagging != was_lagging {
      Log.line(match lag {
        none => "pausing: replica {name} won't report its lag"
        some(behind) if is_lagging => "pausing: replica {name} is {behind} behind"
        some(_) => "replica {name} has caught up"
      })
    }

    was_lagging = is_lagging
    if tasks.sleep(settings.lag_interval) is not :woke { return }
  }
}

pub fn run(keys: Range, settings: Settings) -> Status {
  // A report lasts until the next one is overdue.
  report_lifetime = settings.lag_interval + settings.lag_timeout
  throttle = Throttle.new(settings.replicas.size, settings.max_lag, report_lifetime)
  with Board = Schedule.new(keys, settings.workers, settings.max_attempts, throttle) {
    tasks.cancel_when(
      () => tasks.each_index(settings.workers, _ => work(settings)),
      () => {
        tasks.each_index(settings.replicas.size, replica => watch_replica(replica, settings))
        _ = tasks.sleep(forever)  // With no replicas, ending here would cancel the workers.
      },
    )

    Board.status()
  }
}
