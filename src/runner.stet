// Runs a backfill: a task for each worker, a task for each replica, and one that saves the
// checkpoint. They share one Schedule, which makes all the decisions.
import tasks
import ./attempts { Attempt, Outcome }
import ./database { Table }
import ./ranges { Range }
import ./schedule { Count, Schedule, Status }
import ./throttle { Throttle }

pub data Settings {
  workers: Count,
  batch_rows: Count,
  timeout: Duration,  // for each statement on the table
  max_attempts: Count,
}

shared port Board = Schedule { next_step, record_outcome, status }

// Wakes the free workers. It has to follow each change that could give one something to do.
const board_changed = tasks.Notify.new()

fn perform(attempt: Attempt, settings: Settings) -> Outcome {
  // Only the database's own confirmation, for exactly these keys, counts as an update.
  claim if result is :updated(_) { Table.update(attempt.keys) returned :updated(_) }

  tasks.limit_waits(settings.timeout, () => match attempt.action {
    :measure => match Table.batch_end(attempt.keys, settings.batch_rows) {
      :found(end) => :measured(end)
      :failed(problem) => :failed(problem)
      :timed_out | :canceled => :failed(:timed_out)
      :malformed => :failed(:unavailable("its answer made no sense"))
    }
    :update => match Table.update(attempt.keys) {
      :updated(rows) => :updated(rows)
      :failed(problem) => :failed(problem)
      :timed_out | :canceled => :failed(:timed_out)
      :malformed => :failed(:unavailable("its answer made no sense"))
    }
  })
}

fn work(settings: Settings) {
  // A worker does only what the schedule has just allowed, and reports just what came of it.
  claim before perform(attempt, _) {
    last Board.next_step returned :start(allowed) and allowed == attempt
  }

  claim before Board.record_outcome(attempt, outcome, _) {
    last perform(attempt, _) returned got and got == outcome
  }

  loop {
    match Board.next_step(Clock.monotonic()) {
      :exit => return
      :wait(time) => _ = board_changed.wait(time)
      :start(attempt) => {
        outcome = perform(attempt, settings)
        Board.record_outcome(attempt, outcome, Clock.monotonic())
        board_changed.wake_all()
        if outcome is :failed(problem) {
          Log.line("couldn't {attempt.action} {attempt.keys}: {problem}")
        }
      }
    }
  }
}

pub fn run(keys: Range, settings: Settings) -> Status {
  throttle = Throttle.new(0, 0s, 0s)
  with Board = Schedule.new(keys, settings.workers, settings.max_attempts, throttle) {
    tasks.each_index(settings.workers, _ => work(settings))
    Board.status()
  }
}
