// One try at a range of keys, and what has to be tried next when it has ended.
import backoff
import ./ranges { Range }

const first_retry_delay = 1s
const longest_retry_delay = 60s

// Keys may be far apart, so ranges aren't of a fixed width. To measure is to ask the database where
// the next batch of rows ends, within the keys that haven't been divided up yet.
pub type Action = measure | update

pub data Attempt {
  action: Action,
  keys: Range,
  failures: Size = 0,  // of the earlier attempts at these same keys
  not_before: MonotonicTime = MonotonicTime.distant_past(),
}

// After `timed_out` or `unavailable`, an update may or may not have been made. `rejected` means
// that the database would refuse the same statement again.
pub type Problem = timed_out | unavailable(Text) | rejected(Text)

pub Problem is Shown {
  fn text(self) -> Text {
    match self {
      :timed_out => "timed out"
      :unavailable(reason) => "the database is unavailable: {reason}"
      :rejected(reason) => reason
    }
  }
}

pub type Outcome = measured(batch_end: Int) | updated(rows: Size) | failed(Problem)

pub spec fn covers(attempts: [Attempt], key: Int) -> Bool {
  attempts.any(attempt => attempt.keys.has(key))
}

// Returns the attempts that take this one's place.
pub fn Attempt.follow_ups(self, outcome: Outcome, now: MonotonicTime) -> List<Attempt> {
  require if outcome is :measured(batch_end) { @keys.has(batch_end) }

  // Until its keys are updated, none is dropped and none is added.
  claim every key: Int {
    covers(result, key) == (@keys.has(key) and outcome is not :updated(_))
  }

  // An update that timed out is always split, unless it's down to one key.
  claim if @action is :update and outcome is :failed(:timed_out) and @keys.first < @keys.last {
    result.size == 2 and @keys.halves() == (result[0].keys, result[1].keys)
  }

  match outcome {
    :updated(_) => []
    :measured(batch_end) => {
      (batch, rest) = @keys.cut_after(batch_end)
      update = Attempt { action: :update, keys: batch }
      if rest is some(keys) { [update, Attempt { action: :measure, keys }] } else { [update] }
    }
    :failed(:timed_out) if @action is :update and @keys.halves() is some((low, high)) => [
      Attempt { action: :update, keys: low },
      Attempt { action: :update, keys: high },
    ]
    :failed(_) => {
      failures = @failures + 1
      delay = backoff.delay_after(failures, first_retry_delay, longest_retry_delay)
      [Attempt { ..self, failures, not_before: now + delay }]
    }
  }
}
