// One try at a range of keys, and what has to be tried next when it has ended.
import backoff
import ./ranges { Middle, Range }

const first_retry_delay = 1s
const longest_retry_delay = 60s

// Keys may be far apart, so ranges aren't of a fixed width. To measure is to ask the database where
// the next batch of rows ends, within the keys that haven't been divided up yet.
// To split is to ask it for the middle row of a range whose update failed.
pub type Action = measure | update | split

pub data Attempt {
  action: Action,
  keys: Range,
  failures: Size = 0,               // of the earlier attempts to measure or update these keys
  split_failures: Size = 0,         // since their update last failed
  split_for: Problem = :timed_out,  // how that update failed, if this is a split
  only_key: Int? = none,            // the key that all of their rows had, at the last split
  is_listed: Bool = false,          // whether it's one key, which an earlier run set aside
  not_before: MonotonicTime = MonotonicTime.distant_past(),
}

pub fn Attempt.is_used_up(self, max_attempts: Int) -> Bool {
  @failures >= max_attempts or @split_failures >= max_attempts
}

// Where the operator should look, if the run gives up on this.
pub fn Attempt.keys_to_blame(self) -> Range {
  if @only_key is some(key) { Range.of_key(key) } else { @keys }
}

// After `timed_out` or `unavailable`, an update may or may not have been made. `rejected` means
// that the database would refuse the same statement again. So does `bad_data`, but there it may be
// because of just one row.
pub type Problem = timed_out | unavailable(Text) | rejected(Text) | bad_data(Text)

pub Problem is Shown {
  fn text(self) -> Text {
    match self {
      :timed_out => "timed out"
      :unavailable(reason) => "the database is unavailable: {reason}"
      :rejected(reason) | :bad_data(reason) => reason
    }
  }
}

pub type Outcome =
  | measured(batch_end: Int)
  | updated(rows: Size)
  | found_middle(Middle?)  // none if the range has no rows
  | failed(Problem)

pub spec fn covers(attempts: [Attempt], key: Int) -> Bool {
  attempts.any(attempt => attempt.keys.has(key))
}

// Returns the problem that this attempt's one key can be set aside for, if it has come to that.
pub fn Attempt.reason_to_set_aside(self, outcome: Outcome, max_attempts: Int) -> Problem? {
  // It's one key, and its update was refused for its data or timed out with no attempts left.
  claim if result is some(problem) {
    @keys.first == @keys.last
      and (problem is :bad_data(_) or (problem is :timed_out and @failures + 1 >= max_attempts))
      and if @action is :split {
        problem == @split_for and outcome is :found_middle(some(_))
      } else {
        @action is :update and @is_listed and outcome == :failed(problem)
      }
  }

  if @keys.first < @keys.last { return none }
  problem = match outcome {
    :failed(problem) if @action is :update and @is_listed => problem
    :found_middle(some(_)) if @action is :split => @split_for
    else => return none
  }

  match problem {
    :bad_data(_) => problem
    :timed_out if @failures + 1 >= max_attempts => problem
    :timed_out | :unavailable(_) | :rejected(_) => none
  }
}

fn retry_time(failures: Size, now: MonotonicTime) -> MonotonicTime {
  now + backoff.delay_after(failures, first_retry_delay, longest_retry_delay)
}

fn Attempt.retry(self, now: MonotonicTime) -> Attempt {
  if @action is :split {
    split_failures = @split_failures + 1
    Attempt { ..self, split_failures, not_before: retry_time(split_failures, now) }
  } else {
    failures = @failures + 1
    Attempt { ..self, failures, not_before: retry_time(failures, now) }
  }
}

// Whether this failure calls for a look at the range's rows. Even a single key gets one if it may
// be set aside, since only a key that has a row can be.
pub fn Attempt.needs_split(self, problem: Problem, sets_aside: Bool) -> Bool {
  if @action is not :update { return false }
  may_be_listed = sets_aside and not @is_listed
  match problem {
    :timed_out => may_be_listed or @keys.first < @keys.last
    :bad_data(_) => may_be_listed
    :unavailable(_) | :rejected(_) => false
  }
}

// The rows were looked at after the update failed, so the one at fault may have gone since. The key
// that's left has to fail by itself before it's blamed.
fn Attempt.single_out(self, key: Int, now: MonotonicTime) -> List<Attempt> {
  require @keys.has(key)

  alone = Attempt { action: :update, keys: Range.of_key(key), failures: @failures }
  sides = @keys.without(alone.keys).map(keys => Attempt { action: :update, keys })
  sides + [if @split_for is :timed_out { alone.retry(now) } else { alone }]
}

// Returns the attempts that take this one's place. `sets_aside` is whether the run may list new
// keys.
pub fn Attempt.follow_ups(
  self,
  outcome: Outcome,
  now: MonotonicTime,
  sets_aside: Bool = false,
) -> List<Attempt> {
  require if outcome is :measured(batch_end) { @keys.has(batch_end) }

  // Until its keys are updated, none is dropped and none is added.
  claim every key: Int {
    covers(result, key) == (@keys.has(key) and outcome is not :updated(_))
  }

  // An update of several keys that timed out is always followed by a look at its rows, and then by
  // an update of each half, if they can be split. So is one that's refused for its data, if keys
  // may be set aside.
  claim if @action is :update
      and @keys.first < @keys.last
      and (outcome is :failed(:timed_out)
        or (outcome is :failed(:bad_data(_)) and sets_aside and not @is_listed)) {
    result.size == 1 and result[0].action is :split and result[0].keys == @keys
  }

  claim if outcome is :found_middle(some(middle)) and @keys.halves(middle) is some((low, high)) {
    result == [Attempt { action: :update, keys: low }, Attempt { action: :update, keys: high }]
  }

  // Only a failed update leads to a split, and that's of the same keys.
  claim every next in result {
    if next.action is :split {
      next.keys == @keys
        and if @action is :split {
          next.split_for == @split_for
        } else {
          @action is :update and outcome == :failed(next.split_for)
        }
    }
  }

  match outcome {
    :updated(_) => []
    :measured(batch_end) => {
      (batch, rest) = @keys.cut_after(batch_end)
      update = Attempt { action: :update, keys: batch }
      if rest is some(keys) { [update, Attempt { action: :measure, keys }] } else { [update] }
    }
    :failed(problem) if @needs_split(problem, sets_aside) => [
      Attempt { ..self, action: :split, split_for: problem },
    ]
    :found_middle(some(middle)) if @keys.halves(middle) is some((low, high)) => [
      Attempt { action: :update, keys: low },
      Attempt { action: :update, keys: high },
    ]
    :found_middle(some(middle)) if sets_aside and @keys.has(middle.key) =>
      @single_out(middle.key, now)

    // It can't be split, so the failure that led here counts against it, as a single key's does.
    :found_middle(middle) => {
      whole = Attempt { action: :update, keys: @keys, failures: @failures, only_key: middle?.key }
      [whole.retry(now)]
    }
    :failed(_) => [@retry(now)]
  }
}
