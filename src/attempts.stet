// One try at a range of keys, and what has to be tried next when it has ended.
import backoff
import ./ranges { Middle, Range }

const first_retry_delay = 1s
const longest_retry_delay = 60s

// Keys may be far apart, so ranges aren't of a fixed width. To measure is to ask the database where
// the next batch of rows ends, within the keys that haven't been divided up yet.
// To split is to ask it for the middle row of a range whose update failed, with this problem.
pub type Action = measure | update | split(Problem)

pub fn Action.verb(self) -> LogLine {
  match self {
    :measure => "measure"
    :update => "update"
    :split(_) => "split"
  }
}

pub data Attempt {
  action: Action,
  keys: Range,
  failures: Size = 0,        // of the earlier attempts to measure or update these keys
  split_failures: Size = 0,  // since their update last failed
  only_key: Int? = none,     // the key that all of their rows had, at the last split
  is_listed: Bool = false,   // whether it's one key, which an earlier run set aside
  not_before: MonotonicTime = MonotonicTime.distant_past(),
}

// After `timed_out` or `unavailable`, an update may or may not have been made. `rejected` means
// that the database would refuse the same statement again. So does `bad_data`, but there it may be
// because of just one row.
pub type Problem = timed_out | unavailable(Text) | rejected(Text) | bad_data(Text)

pub Problem is Shown {
  fn text(self) -> Text {
    match self {
      :timed_out => "timed out"
      :unavailable(reason) => "the database is unavailable: {reason}"
      :rejected(reason) | :bad_data(reason) => reason
    }
  }
}

pub type Outcome =
  | measured(batch_end: Int)
  | updated(rows: Size)
  | found_middle(Middle?)  // none if the range has no rows
  | failed(Problem)

// A batch ends within the keys that were measured, and only a split looks for the middle row.
pub fn Attempt.can_end_in(self, outcome: Outcome) -> Bool {
  match outcome {
    :measured(batch_end) => @keys.has(batch_end)
    :found_middle(_) => @action is :split(_)
    :updated(_) | :failed(_) => true
  }
}

pub spec fn covers(attempts: [Attempt], key: Int) -> Bool {
  attempts.any(attempt => attempt.keys.has(key))
}

// `sets_aside` is whether the run may list new keys.
pub data Policy { max_attempts: Int, sets_aside: Bool }

// What becomes of an attempt's keys.
pub type Verdict =
  | go_on(List<Attempt>)  // These take the attempt's place.
  | set_aside(Problem)    // Its one key is listed, or ends the run if the list has no room.
  | give_up(to_blame: Range, problem: Problem)

// Decides whether the keys are finished, split, retried, listed or given up.
pub fn Attempt.verdict(self, outcome: Outcome, policy: Policy, now: MonotonicTime) -> Verdict {
  require @can_end_in(outcome)

  // Until its keys are updated, none is dropped and none is added.
  claim if result is :go_on(next) {
    every key: Int {
      covers(next, key) == (@keys.has(key) and outcome is not :updated(_))
    }
  } else {
    outcome is :failed(_) | :found_middle(_)
  }

  // An update of several keys that timed out is always followed by a look at its rows, and then by
  // an update of each half, if they can be split. So is one that's refused for its data, if keys
  // may be set aside.
  claim if @action is :update
      and @keys.first < @keys.last
      and (outcome is :failed(:timed_out)
        or (outcome is :failed(:bad_data(_)) and policy.sets_aside and not @is_listed)) {
    result is :go_on(next)
      and next.size == 1
      and next[0].action is :split(_)
      and next[0].keys == @keys
  }

  claim if outcome is :found_middle(some(middle)) and @keys.halves(middle) is some((low, high)) {
    result
      == :go_on([Attempt { action: :update, keys: low }, Attempt { action: :update, keys: high }])
  }

  // Only a failed update leads to a split, and that's of the same keys.
  claim if result is :go_on(attempts) {
    every next in attempts {
      if next.action is :split(problem) {
        next.keys == @keys
          and (next.action == @action or (@action is :update and outcome == :failed(problem)))
      }
    }
  }

  // What's set aside is one key, whose update was refused for its data or timed out with no
  // attempts left.
  claim if result is :set_aside(problem) {
    @keys.first == @keys.last
      and (problem is :bad_data(_)
        or (problem is :timed_out and @failures + 1 >= policy.max_attempts))
      and if @action is :split(cause) {
        problem == cause and outcome is :found_middle(some(_))
      } else {
        @action is :update and @is_listed and outcome == :failed(problem)
      }
  }

  is_one_key = @keys.first == @keys.last
  is_last_try = @failures + 1 >= policy.max_attempts
  match (@action, outcome) {
    (_, :updated(_)) => :go_on([])
    (_, :measured(batch_end)) => :go_on(@batch_and_rest(batch_end))

    (:measure, :failed(problem)) => match problem {
      :timed_out | :unavailable(_) => @retry_or_give_up(problem, policy, now)
      :rejected(_) | :bad_data(_) => @give_up(problem)
    }

    // Even a single key is split before it's first listed, since only one that has a row can be.
    (:update, :failed(problem)) => match problem {
      :timed_out => if @is_listed and is_one_key {
        if is_last_try { :set_aside(problem) } else { @retry_or_give_up(problem, policy, now) }
      } else if policy.sets_aside or not is_one_key {
        @split(problem)
      } else {
        @retry_or_give_up(problem, policy, now)
      }
      :bad_data(_) => if @is_listed and is_one_key {
        :set_aside(problem)
      } else if policy.sets_aside {
        @split(problem)
      } else {
        @give_up(problem)
      }
      :unavailable(_) => @retry_or_give_up(problem, policy, now)
      :rejected(_) => @give_up(problem)
    }

    (:split(_), :failed(problem)) => @retry_or_give_up(problem, policy, now)

    (:split(problem), :found_middle(middle)) => if middle is some(row)
        and @keys.halves(row) is some((low, high)) {
      :go_on([Attempt { action: :update, keys: low }, Attempt { action: :update, keys: high }])
    } else if middle is some(row) and @keys.has(row.key) and policy.sets_aside {
      is_hopeless = problem is :bad_data(_) or (problem is :timed_out and is_last_try)
      if is_one_key and is_hopeless {
        :set_aside(problem)
      } else {
        :go_on(@single_out(row.key, problem, now))
      }
    } else if problem is :bad_data(_) {
      :give_up(@keys, problem)
    } else {
      // It can't be split, so the timeout that led here counts against it, as a single key's does.
      whole = Attempt { action: :update, keys: @keys, failures: @failures, only_key: middle?.key }
      whole.retry_or_give_up(problem, policy, now)
    }

    (:measure | :update, :found_middle(_)) => panic("only a split looks for the middle row")
  }
}

fn Attempt.batch_and_rest(self, batch_end: Int) -> List<Attempt> {
  require @keys.has(batch_end)

  (batch, rest) = @keys.cut_after(batch_end)
  update = Attempt { action: :update, keys: batch }
  if rest is some(keys) { [update, Attempt { action: :measure, keys }] } else { [update] }
}

fn Attempt.split(self, problem: Problem) -> Verdict {
  :go_on([Attempt { ..self, action: :split(problem) }])
}

// The rows were looked at after the update failed, so the one at fault may have gone since. The key
// that's left has to fail by itself before it's blamed, so it gets that try even if it has no
// attempts left.
fn Attempt.single_out(self, key: Int, problem: Problem, now: MonotonicTime) -> List<Attempt> {
  require @keys.has(key)

  alone = Attempt { action: :update, keys: Range.of_key(key), failures: @failures }
  sides = @keys.without(alone.keys).map(keys => Attempt { action: :update, keys })
  sides + [if problem is :timed_out { alone.retry(now) } else { alone }]
}

fn retry_time(failures: Size, now: MonotonicTime) -> MonotonicTime {
  now + backoff.delay_after(failures, first_retry_delay, longest_retry_delay)
}

fn Attempt.retry(self, now: MonotonicTime) -> Attempt {
  if @action is :split(_) {
    split_failures = @split_failures + 1
    Attempt { ..self, split_failures, not_before: retry_time(split_failures, now) }
  } else {
    failures = @failures + 1
    Attempt { ..self, failures, not_before: retry_time(failures, now) }
  }
}

fn Attempt.retry_or_give_up(self, problem: Problem, policy: Policy, now: MonotonicTime) -> Verdict {
  next = @retry(now)
  is_used_up = next.failures >= policy.max_attempts or next.split_failures >= policy.max_attempts
  if is_used_up { @give_up(problem) } else { :go_on([next]) }
}

// If the range's rows have one key, that's where the operator should look.
fn Attempt.give_up(self, problem: Problem) -> Verdict {
  :give_up(if @only_key is some(key) { Range.of_key(key) } else { @keys }, problem)
}
