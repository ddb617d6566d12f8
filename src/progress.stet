// Which keys are finished, and so where a restart has to begin. This knows nothing of workers or
// retries, so a mistake in scheduling can hold the checkpoint back but can't move it forward.
import ./ranges { Range }

pub type Checkpoint = resume_at(Int) | complete

// Whether a restart from this checkpoint would leave the key alone.
pub fn Checkpoint.has_passed(self, key: Int) -> Bool {
  claim result == (self is :complete or (self is :resume_at(first) and key < first))

  match self {
    :resume_at(start) => key < start
    :complete => true
  }
}

// Returns the part of a table's keys that a restart has to cover, or none if there's nothing to do.
pub fn Checkpoint.keys_left(self, table_keys: Range) -> Range? {
  claim every key: Int {
    (result is some(left) and left.has(key)) == (table_keys.has(key) and not @has_passed(key))
  }

  :resume_at(start) = self else return none
  if start > table_keys.last { return none }
  Range { first: max(start, table_keys.first), last: table_keys.last }
}

// Only the gaps are kept, so this stays small however far the work gets ahead of a stuck range.
pub type Progress {
  pub readonly keys: Range,  // all that this run set out to do
  unfinished: List<Range>,
  finished: ProofOnly<List<Range>> = proof_only([]),
}
  claim every key: Int {
    @is_unfinished(key) == (@keys.has(key) and not @was_finished(key))
  }

pub spec fn Progress.is_unfinished(self, key: Int) -> Bool {
  @unfinished.any(range => range.has(key))
}

// Whether the key was in a range that has been passed to `finish`.
pub spec fn Progress.was_finished(self, key: Int) -> Bool { @finished.any(range => range.has(key)) }

pub fn Progress.new(keys: Range) -> Progress {
  claim result.keys == keys
  claim every key: Int { not result.was_finished(key) }

  Progress { keys, unfinished: [keys] }
}

pub fn Progress.finish(edit self, done: Range) {
  claim @keys == old @keys
  claim every key: Int {
    @was_finished(key) == ((old self).was_finished(key) or done.has(key))
  }

  @unfinished = @unfinished.flat_map(range => range.without(done))
  @finished = proof_only(@finished + [done])
}

pub fn Progress.checkpoint(self) -> Checkpoint {
  // A restart skips no key that's still to be done.
  claim every key: Int {
    if @keys.has(key) and result.has_passed(key) { @was_finished(key) }
  }

  // It's also as far along as it can be.
  claim if result is :resume_at(key) { @keys.has(key) and not @was_finished(key) }

  lowest = @unfinished.min_by(range => range.first) else return :complete
  :resume_at(lowest.first)
}
