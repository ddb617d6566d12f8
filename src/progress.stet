// Which keys are finished or set aside, and so what a restart has to do. This knows nothing of
// workers or retries, so a mistake in scheduling can hold the checkpoint back but can't move it
// forward.
import ./ranges { Range }

pub type Checkpoint = resume_at(Int) | complete

// Whether the checkpoint says that this key is done with.
pub fn Checkpoint.has_passed(self, key: Int) -> Bool {
  claim result == (self is :complete or (self is :resume_at(first) and key < first))

  match self {
    :resume_at(start) => key < start
    :complete => true
  }
}

// Where a job carries on. Every key below it is finished or set aside.
pub type Reached = key(Int) | end

pub spec fn Reached.is_beyond(self, key: Int) -> Bool {
  self is :end or (self is :key(first) and key < first)
}

// Returns the part of a table's keys that a restart has to go through, or none if there's none.
pub fn Reached.keys_left(self, table_keys: Range) -> Range? {
  claim every key: Int {
    (result is some(left) and left.has(key)) == (table_keys.has(key) and not @is_beyond(key))
  }

  :key(start) = self else return none
  if start > table_keys.last { return none }
  Range { first: max(start, table_keys.first), last: table_keys.last }
}

pub fn Reached.describe(self) -> LogLine {
  if self is :key(key) { "reached key {key}" } else { "reached the end" }
}

// How far a job has got, and the keys that it has to come back for, each with its reason.
pub data Place { reached: Reached, set_aside: Map<Int, Text> = Map() }

pub fn Place.checkpoint(self) -> Checkpoint {
  // It never passes a listed key, or the key reached. So a job that has either isn't complete.
  claim every key: Int {
    if result.has_passed(key) { @reached.is_beyond(key) and not @set_aside.has(key) }
  }

  // It's also as far along as it can be.
  claim if result is :resume_at(key) { @reached == :key(key) or @set_aside.has(key) }

  var keys_left = @set_aside.keys()
  if @reached is :key(key) { keys_left.push(key) }
  :resume_at(keys_left.min() else return :complete)
}

// Whether a restart from here would leave this key alone.
pub spec fn Place.is_done_with(self, key: Int) -> Bool {
  @reached.is_beyond(key) and not @set_aside.has(key)
}

pub data WouldSkip { key: Int }

// Returns this place with `start` as the key reached. Fails if that would skip a key.
pub fn Place.resumed_at(self, start: Int) -> Place {
  claim if succeeds {
    result.reached == :key(start) and identical(result.set_aside, @set_aside)
  }

  // Whatever the operator asks for, a key that was still to be done is still to be done.
  claim if succeeds {
    every key: Int {
      if result.checkpoint().has_passed(key) or result.is_done_with(key) { @is_done_with(key) }
    }
  }

  // It's refused for no other reason.
  claim if fails {
    any key: Int {
      key < start and not @reached.is_beyond(key) and not @set_aside.has(key)
    }
  }

  if @reached is :key(reached) {
    for key in reached..start {
      if not @set_aside.has(key) { fail WouldSkip { key } }
    }
  }

  Place { reached: :key(start), set_aside: @set_aside }
}

// Only the gaps are kept, so this stays small however far the work gets ahead of a stuck range.
pub type Progress {
  pub readonly keys: Range?,               // those that this run set out to go through
  pub readonly listed_before: List<Int>,   // those that it set out to try again
  pub readonly set_aside: Map<Int, Text>,  // the list as it is now
  pub readonly pending: List<Range>,       // neither finished nor set aside
  finished: ProofOnly<List<Range>> = proof_only([]),
}
  // Until a key is finished, it's either pending or listed, and never both.
  claim every key: Int {
    (@is_pending(key) or @set_aside.has(key)) == (@is_in_run(key) and not @was_finished(key))
      and not (@is_pending(key) and @set_aside.has(key))
  }

pub spec fn Progress.is_in_run(self, key: Int) -> Bool {
  (@keys is some(keys) and keys.has(key)) or @listed_before.has(key)
}

pub spec fn Progress.is_pending(self, key: Int) -> Bool { @pending.any(range => range.has(key)) }

// Whether the key was in a range that has been passed to `finish`.
pub spec fn Progress.was_finished(self, key: Int) -> Bool { @finished.any(range => range.has(key)) }

fn without(ranges: [Range], removed: Range) -> List<Range> {
  claim every key: Int {
    result.any(range => range.has(key))
      == (ranges.any(range => range.has(key)) and not removed.has(key))
  }

  ranges.flat_map(range => range.without(removed))
}

// A listed key may lie among `keys`, if it was set aside while a lower range was still open.
pub fn Progress.new(keys: Range?, set_aside: Map<Int, Text>) -> Progress {
  claim result.keys == keys and identical(result.set_aside, set_aside)
  claim every key: Int {
    result.listed_before.has(key) == set_aside.has(key) and not result.was_finished(key)
  }

  listed_before = set_aside.keys()
  var pending: List<Range> = if keys is some(range) { [range] } else { [] }
  for key in listed_before { pending = without(pending, Range.of_key(key)) }
  Progress { keys, listed_before, set_aside, pending }
}

pub fn Progress.finish(edit self, done: Range) {
  claim @keys == old @keys and @listed_before == old @listed_before
  claim every key: Int {
    @was_finished(key) == ((old self).was_finished(key) or done.has(key))
      and @set_aside.has(key) == ((old @set_aside).has(key) and not done.has(key))
  }

  @pending = without(@pending, done)
  @set_aside.retain((key, _) => not done.has(key))
  @finished = proof_only(@finished + [done])
}

// Puts a key on the list, or gives one that's there its latest reason.
pub fn Progress.put_on_list(edit self, key: Int, reason: Str) {
  require @set_aside.has(key) or @pending.any(range => range.has(key))
  claim identical(self, Progress { ..old self, set_aside: @set_aside, pending: @pending })
  claim every other: Int {
    @set_aside.has(other) == ((old @set_aside).has(other) or other == key)
  }

  claim @set_aside.size == old @set_aside.size + if (old @set_aside).has(key) { 0 } else { 1 }

  @pending = without(@pending, Range.of_key(key))
  @set_aside[key] = reason
}

pub fn Progress.place(self) -> Place {
  // Each key that the job has gone past is either finished or listed.
  claim identical(result.set_aside, @set_aside)
  claim every key: Int {
    if @is_in_run(key) and result.reached.is_beyond(key) {
      @was_finished(key) or result.set_aside.has(key)
    }
  }

  // It's also as far along as it can be.
  claim if result.reached is :key(key) {
    @is_in_run(key) and not @was_finished(key) and not @set_aside.has(key)
  }

  lowest = @pending.min_by(range => range.first)
  reached: Reached = if lowest is some(range) { :key(range.first) } else { :end }
  Place { reached, set_aside: @set_aside }
}
