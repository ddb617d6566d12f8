// Which keys are finished, and so where a restart has to begin. This knows nothing of workers or
// retries, so a mistake in scheduling can hold the checkpoint back but can't move it forward.
import ./ranges { Range }

pub type Checkpoint = resume_at(Int) | complete

// Whether a restart from this checkpoint would leave the key alone.
pub fn Checkpoint.has_passed(self, key: Int) -> Bool {
  claim result == (self is :complete or (self is :resume_at(first) and key < first))

  match self {
    :resume_at(start) => key < start
    :complete => true
  }
}

// Returns the part of a table's keys that a restart has to cover, or none if there's nothing to do.
pub fn Checkpoint.keys_left(self, table_keys: Range) -> Range? {
  claim every key: Int {
    (result is some(left) and left.has(key)) == (table_keys.has(key) and not @has_passed(key))
  }

  :resume_at(start) = self else return none
  if start > table_keys.last { return none }
  Range { first: max(start, table_keys.first), last: table_keys.last }
}

// The lowest key that's neither finished nor set aside.
pub type Reached = key(Int) | end

pub spec fn Reached.is_beyond(self, key: Int) -> Bool {
  self is :end or (self is :key(first) and key < first)
}

pub fn Reached.describe(self) -> LogLine {
  if self is :key(key) { "reached key {key}" } else { "reached the end" }
}

// How far a job has got, and the keys that it has to come back for, each with its reason.
pub data Place { reached: Reached, set_aside: Map<Int, Text> = Map() }

pub fn Place.checkpoint(self) -> Checkpoint {
  // It never passes a listed key, or the key reached. So a job that has either isn't complete.
  claim every key: Int {
    if result.has_passed(key) { @reached.is_beyond(key) and not @set_aside.has(key) }
  }

  // It's also as far along as it can be.
  claim if result is :resume_at(key) { @reached == :key(key) or @set_aside.has(key) }

  var keys_left = @set_aside.keys()
  if @reached is :key(key) { keys_left.push(key) }
  :resume_at(keys_left.min() else return :complete)
}

// Only the gaps are kept, so this stays small however far the work gets ahead of a stuck range.
pub type Progress {
  pub readonly keys: Range,  // all that this run set out to do
  unfinished: List<Range>,
  finished: ProofOnly<List<Range>> = proof_only([]),
}
  claim every key: Int {
    @is_unfinished(key) == (@keys.has(key) and not @was_finished(key))
  }

pub spec fn Progress.is_unfinished(self, key: Int) -> Bool {
  @unfinished.any(range => range.has(key))
}

// Whether the key was in a range that has been passed to `finish`.
pub spec fn Progress.was_finished(self, key: Int) -> Bool { @finished.any(range => range.has(key)) }

pub fn Progress.new(keys: Range) -> Progress {
  claim result.keys == keys
  claim every key: Int { not result.was_finished(key) }

  Progress { keys, unfinished: [keys] }
}

pub fn Progress.finish(edit self, done: Range) {
  claim @keys == old @keys
  claim every key: Int {
    @was_finished(key) == ((old self).was_finished(key) or done.has(key))
  }

  @unfinished = @unfinished.flat_map(range => range.without(done))
  @finished = proof_only(@finished + [done])
}

pub fn Progress.place(self) -> Place {
  // A restart skips no key that's still to be done.
  claim every key: Int {
    if @keys.has(key) and result.reached.is_beyond(key) { @was_finished(key) }
  }

  // It's also as far along as it can be.
  claim if result.reached is :key(key) { @keys.has(key) and not @was_finished(key) }

  lowest = @unfinished.min_by(range => range.first)
  Place { reached: if lowest is some(range) { :key(range.first) } else { :end } }
}
