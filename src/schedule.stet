// All the state of a run, and the decisions about what to do next. It does no input or output.
import ./attempts { Attempt, Outcome, Policy, Problem, covers }
import ./progress { Place, Progress }
import ./ranges { Range }
import ./throttle { Report, Throttle }

pub type Count = Int where it >= 1, "has to be at least 1"

// Why a run ends before it has tried everything.
pub type Stop = asked | gave_up(Range, Problem) | list_full(Range, Problem) | cant_save(Text)

// What a free worker should do. It may be woken early from a wait, and then it asks again.
pub type Step = start(Attempt) | wait(Duration) | exit

pub type Schedule {
  pub readonly workers: Count,
  pub readonly max_attempts: Count,
  pub readonly max_set_aside: Size,
  pub readonly progress: Progress,
  pub readonly throttle: Throttle,
  pub readonly waiting: List<Attempt>,
  pub readonly running: List<Attempt> = [],
  pub readonly stop: Stop? = none,
  pub readonly rows_updated: Int = 0,
  failed_updates: ProofOnly<List<Range>> = proof_only([]),
}
  // No key is forgotten: until it's finished or set aside, it's being worked on or waiting for a
  // worker.
  claim every key: Int {
    if @progress.is_pending(key) { covers(@waiting, key) or covers(@running, key) }
  }

  // A key that this run has listed has failed in an update of that key alone.
  claim every key: Int {
    if @progress.set_aside.has(key) and not @progress.listed_before.has(key) {
      @failed_updates.has(Range.of_key(key))
    }
  }

  claim @has_failed_before_splits(@waiting) and @has_failed_before_splits(@running)

  // A run keeps the keys, the replicas and the limits that it began with.
  claim every method {
    @progress.keys == old @progress.keys
      and @progress.listed_before == old @progress.listed_before
      and @workers == old @workers
      and @max_attempts == old @max_attempts
      and @max_set_aside == old @max_set_aside
      and @throttle.max_lag == old @throttle.max_lag
      and @throttle.report_lifetime == old @throttle.report_lifetime
      and @throttle.reports.size == old @throttle.reports.size
  }

  // Each of these has one way to change, and a stop is never taken back.
  claim every method except [record_outcome] { identical(@progress, old @progress) }
  claim every method except [record_lag] { identical(@throttle, old @throttle) }
  claim every method {
    if old @stop is not none { @stop == old @stop }
  }

spec fn Schedule.has_failed_before_splits(self, attempts: [Attempt]) -> Bool {
  every attempt in attempts {
    if attempt.action is :split(_) { @failed_updates.has(attempt.keys) }
  }
}

pub fn Schedule.new(
  keys: Range?,
  listed: Map<Int, Text>,
  workers: Count,
  max_attempts: Count,
  max_set_aside: Size,
  take throttle: Throttle,
) -> Schedule {
  claim identical(result.progress, Progress.new(keys, listed))
    and identical(result.throttle, old throttle)
  claim result.workers == workers and result.max_attempts == max_attempts and result.stop is none
  claim result.max_set_aside == max_set_aside

  // Each listed key is to be tried by itself, with all of its attempts.
  claim every key, _ in result.progress.set_aside {
    result.waiting.has(Attempt { action: :update, keys: Range.of_key(key), is_listed: true })
  }

  progress = Progress.new(keys, listed)
  retries = listed.keys()
    .sorted()
    .map(key => Attempt { action: :update, keys: Range.of_key(key), is_listed: true })
  measures = progress.pending.map(stretch => Attempt { action: :measure, keys: stretch })
  Schedule { workers, max_attempts, max_set_aside, progress, throttle, waiting: retries + measures }
}

fn Schedule.has_tried_everything(self) -> Bool { @waiting.is_empty() and @running.is_empty() }

// A range that's waiting for a retry keeps its place among the workers. Otherwise, while updates
// fail quickly, the whole table would be divided up and held in memory. Listed keys can leave
// several stretches to measure, which take turns so that the lowest goes first.
fn Schedule.can_measure(self) -> Bool {
  @running.size + @waiting.count(attempt => attempt.action is not :measure) < @workers
    and @running.all(attempt => attempt.action is not :measure)
}

fn Schedule.time_to_next_retry(self, now: MonotonicTime) -> Duration {
  delays = @waiting.map(attempt => attempt.not_before - now).filter(delay => delay > 0s)
  delays.min() else forever
}

pub fn Schedule.next_step(edit self, now: MonotonicTime) -> Step {
  // Nothing starts while a replica lags, or once the run has been told to stop.
  claim if result is :start(_) { @throttle.allows_work(now) and @stop is none }
  claim identical(self, Schedule { ..old self, waiting: @waiting, running: @running })

  // Otherwise an update or a split that's due isn't kept waiting.
  claim if @throttle.allows_work(now) and @stop is none {
    every attempt in old @waiting {
      if attempt.action is not :measure and attempt.not_before <= now { result is :start(_) }
    }
  }

  // A worker is only sent away if the run is stopping or every key is finished or listed.
  claim if result is :exit and @stop is none {
    @waiting.is_empty() and @running.is_empty() and every key: Int {
      if @progress.is_in_run(key) { @progress.was_finished(key) or @progress.set_aside.has(key) }
    }
  }

  if @stop is not none or @has_tried_everything() { return :exit }
  if not @throttle.allows_work(now) { return :wait(forever) }
  can_measure = @can_measure()
  at = @waiting.find_where(
    next => next.not_before <= now and (can_measure or next.action is not :measure)
  ) else return :wait(@time_to_next_retry(now))
  attempt = @waiting.remove(at)
  @running.push(attempt)
  :start(attempt)
}

fn Schedule.has_room_for(self, key: Int) -> Bool {
  @progress.set_aside.has(key) or @progress.set_aside.size < @max_set_aside
}

fn Schedule.policy(self) -> Policy {
  Policy { max_attempts: @max_attempts, sets_aside: @max_set_aside > 0 }
}

// Returns the reason, if this sets the attempt's key aside.
pub fn Schedule.record_outcome(
  edit self,
  attempt: Attempt,
  outcome: Outcome,
  now: MonotonicTime,
) -> Problem? {
  require attempt.can_end_in(outcome)

  // Only a confirmed update finishes a key.
  claim every key: Int {
    @progress.was_finished(key)
      == ((old @progress).was_finished(key) or (outcome is :updated(_) and attempt.keys.has(key)))
  }

  // A key only leaves the list that way, and only joins it if that leaves it within the limit.
  claim every key: Int {
    if @progress.set_aside.has(key) != (old @progress).set_aside.has(key) {
      attempt.keys.has(key)
        and if @progress.set_aside.has(key) {
          result is not none and @progress.set_aside.size <= @max_set_aside
        } else {
          outcome is :updated(_)
        }
    }
  }

  // The verdict is carried out. A key that has come to it is listed with its reason, and the run
  // goes on, unless it's new and the list is full.
  claim match attempt.verdict(outcome, @policy(), now) {
    :go_on(next) => result is none and @stop == old @stop and next.all(one => @waiting.has(one))
    :set_aside(problem) => if (old @progress).set_aside.has(attempt.keys.first)
        or (old @progress).set_aside.size < @max_set_aside {
      result == problem and @progress.set_aside.has(attempt.keys.first) and @stop == old @stop
    } else {
      result is none
        and @waiting.has(attempt)
        and @stop == (old @stop else :list_full(attempt.keys, problem))
    }
    :give_up(keys, problem) =>
      result is none and @waiting.has(attempt) and @stop == (old @stop else :gave_up(keys, problem))
  }

  claim @failed_updates
    == if attempt.action is :update and outcome is :failed(_) {
      old @failed_updates + [attempt.keys]
    } else {
      old @failed_updates
    }

  at = @running.find(attempt) else panic("only an attempt that was started can end")
  if attempt.action is :update and outcome is :failed(_) {
    @failed_updates = proof_only(@failed_updates + [attempt.keys])
  }

  // Keys that end the run go back in the queue, since they aren't finished.
  follow_ups: List<Attempt> = match attempt.verdict(outcome, @policy(), now) {
    :go_on(next) => next
    :set_aside(problem) if @has_room_for(attempt.keys.first) => {
      @progress.put_on_list(attempt.keys.first, problem.text())
      _ = @running.remove(at)
      return problem
    }
    :set_aside(problem) => {
      @wind_down(:list_full(attempt.keys, problem))
      [attempt]
    }
    :give_up(keys, problem) => {
      @wind_down(:gave_up(keys, problem))
      [attempt]
    }
  }

  _ = @running.remove(at)
  @waiting.extend(follow_ups)

  // Until a split has been tried, it isn't known whether a timeout has used up a range's attempts.
  // Of the rest, listed keys go first, and then the lowest, which hold the checkpoint back the
  // most.
  @waiting.sort_by(next => (next.action is not :split(_), not next.is_listed, next.keys.first))

  if outcome is :updated(rows) {
    @progress.finish(attempt.keys)
    @rows_updated += rows
  }

  none
}

// Returns whether the replica now counts as lagging.
pub fn Schedule.record_lag(edit self, replica: Size, lag: Duration?, now: MonotonicTime) -> Bool {
  require replica < @throttle.reports.size
  claim identical(self, Schedule { ..old self, throttle: @throttle })

  claim every at, report in @throttle.reports {
    if at == replica {
      report == lag.map(behind => Report { lag: behind, received_at: now })
    } else {
      report == (old @throttle).reports[at]
    }
  }

  // A replica that's silent or too far behind stops new work at once.
  claim if lag is none or (lag is some(behind) and behind > @throttle.max_lag) {
    every later: MonotonicTime { not @throttle.allows_work(later) }
  }

  @throttle.record(replica, lag, now)
  @throttle.is_lagging(replica, now)
}

// The first reason is the one that's kept.
pub fn Schedule.wind_down(edit self, take reason: Stop) {
  claim @stop is not none
  claim identical(self, Schedule { ..old self, stop: @stop })

  if @stop is none { @stop = reason }
}

// `stop` is none once everything has been tried, since a stop has then cut nothing short.
pub data Status { place: Place, rows_updated: Int, stop: Stop? }

pub fn Schedule.status(self) -> Status {
  claim result.place == @progress.place()
  claim every key: Int {
    if @progress.is_in_run(key) and result.place.checkpoint().has_passed(key) {
      @progress.was_finished(key)
    }
  }

  // A stop is only left out if no key, listed or not, is still to be tried.
  claim if result.stop != @stop {
    @waiting.is_empty() and @running.is_empty() and result.place.reached is :end
  }

  stop = if @has_tried_everything() { none } else { @stop }
  Status { place: @progress.place(), rows_updated: @rows_updated, stop }
}
