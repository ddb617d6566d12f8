// One try at a range of keys, and what has to be tried next when it has ended.
import backoff
import ./ranges { Middle, Range }

const first_retry_delay = 1s
const longest_retry_delay = 60s

// Keys may be far apart, so ranges aren't of a fixed width. To measure is to ask the database where
// the next batch of rows ends, within the keys that haven't been divided up yet.
// To split is to ask it for the middle row of a range whose update timed out.
pub type Action = measure | update | split

pub data Attempt {
  action: Action,
  keys: Range,
  failures: Size = 0,        // of the earlier attempts to measure or update these same keys
  split_failures: Size = 0,  // since their update last timed out
  only_key: Int? = none,     // the key that all of their rows had, when a split was last tried
  is_listed: Bool = false,   // whether it's one key, which an earlier run set aside
  not_before: MonotonicTime = MonotonicTime.distant_past(),
}

pub fn Attempt.is_used_up(self, max_attempts: Int) -> Bool {
  @failures >= max_attempts or @split_failures >= max_attempts
}

// Where the operator should look, if the run gives up on this.
pub fn Attempt.keys_to_blame(self) -> Range {
  if @only_key is some(key) { Range.of_key(key) } else { @keys }
}

// After `timed_out` or `unavailable`, an update may or may not have been made. `rejected` means
// that the database would refuse the same statement again. So does `bad_data`, but there it may be
// because of just one row.
pub type Problem = timed_out | unavailable(Text) | rejected(Text) | bad_data(Text)

pub Problem is Shown {
  fn text(self) -> Text {
    match self {
      :timed_out => "timed out"
      :unavailable(reason) => "the database is unavailable: {reason}"
      :rejected(reason) | :bad_data(reason) => reason
    }
  }
}

pub type Outcome =
  | measured(batch_end: Int)
  | updated(rows: Size)
  | found_middle(Middle?)  // none if the range has no rows
  | failed(Problem)

pub spec fn covers(attempts: [Attempt], key: Int) -> Bool {
  attempts.any(attempt => attempt.keys.has(key))
}

// Returns the problem that this attempt's one key can be set aside for, if it has come to that.
pub fn Attempt.reason_to_set_aside(self, outcome: Outcome, max_attempts: Int) -> Problem? {
  problem = match outcome {
    :failed(problem) if @is_listed => problem
    else => return none
  }

  match problem {
    :bad_data(_) => problem
    :timed_out if @failures + 1 >= max_attempts => problem
    :timed_out | :unavailable(_) | :rejected(_) => none
  }
}

fn retry_time(failures: Size, now: MonotonicTime) -> MonotonicTime {
  now + backoff.delay_after(failures, first_retry_delay, longest_retry_delay)
}

fn Attempt.retry(self, now: MonotonicTime) -> Attempt {
  if @action is :split {
    split_failures = @split_failures + 1
    Attempt { ..self, split_failures, not_before: retry_time(split_failures, now) }
  } else {
    failures = @failures + 1
    Attempt { ..self, failures, not_before: retry_time(failures, now) }
  }
}

// Returns the attempts that take this one's place.
pub fn Attempt.follow_ups(self, outcome: Outcome, now: MonotonicTime) -> List<Attempt> {
  require if outcome is :measured(batch_end) { @keys.has(batch_end) }

  // Until its keys are updated, none is dropped and none is added.
  claim every key: Int {
    covers(result, key) == (@keys.has(key) and outcome is not :updated(_))
  }

  // An update of several keys that timed out is always followed by a look at its rows, and then by
  // an update of each half, if they can be split.
  claim if @action is :update and outcome is :failed(:timed_out) and @keys.first < @keys.last {
    result.size == 1 and result[0].action is :split and result[0].keys == @keys
  }

  claim if outcome is :found_middle(some(middle)) and @keys.halves(middle) is some((low, high)) {
    result == [Attempt { action: :update, keys: low }, Attempt { action: :update, keys: high }]
  }

  match outcome {
    :updated(_) => []
    :measured(batch_end) => {
      (batch, rest) = @keys.cut_after(batch_end)
      update = Attempt { action: :update, keys: batch }
      if rest is some(keys) { [update, Attempt { action: :measure, keys }] } else { [update] }
    }
    :failed(:timed_out) if @action is :update and @keys.first < @keys.last => [
      Attempt { ..self, action: :split },
    ]
    :found_middle(some(middle)) if @keys.halves(middle) is some((low, high)) => [
      Attempt { action: :update, keys: low },
      Attempt { action: :update, keys: high },
    ]

    // It can't be split, so the timeout that led here counts against it, as a single key's does.
    :found_middle(middle) => {
      whole = Attempt { action: :update, keys: @keys, failures: @failures, only_key: middle?.key }
      [whole.retry(now)]
    }
    :failed(_) => [@retry(now)]
  }
}
