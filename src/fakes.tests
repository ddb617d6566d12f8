// A table, its replicas and a place for checkpoints, for tests to run a backfill on.
import sim
import tasks
import ./checkpoints { Checkpoints }
import ./database { Lag, Replicas, Table }
import ./progress { Place }
import ./ranges { Middle, Range }

pub data Update { keys: Range, started_at: MonotonicTime }

// What the fake table keeps. It's apart from FakeTable since a shared type's methods can't wait.
pub shared type TableState {
  pub keys: List<Int>,  // sorted
  pub filled: Set<Int> = Set(),
  pub updates: List<Update> = [],
  pub running: Int = 0,
  pub most_running: Int = 0,
  pub time_per_row: Duration = 10ms,
  pub locked: Set<Int> = Set(),  // An update that includes one of these keys hangs.
  pub refused: Set<Int> = Set(),
  pub is_down: Bool = false,
}

pub port Rows {
  keys_in(keys: Range) -> List<Int>
  begin_update(keys: Range, now: MonotonicTime) -> takes(Duration) | refused | down
  end_update(keys: Range, is_committed: Bool)
  lowest_unfilled() -> Int?
  unfilled() -> List<Int>
}

pub TableState is Rows {
  fn keys_in(self, keys: Range) -> List<Int> { @keys.filter(key => keys.first <= key <= keys.last) }

  fn begin_update(edit self, keys: Range, now: MonotonicTime) -> Rows.begin_update {
    @updates.push(Update { keys, started_at: now })
    rows = @keys_in(keys)
    if @is_down { return :down }
    if rows.any(key => @refused.has(key)) { return :refused }

    @running += 1
    @most_running = max(@most_running, @running)
    :takes(if rows.any(key => @locked.has(key)) { forever } else { @time_per_row * rows.size })
  }

  fn end_update(edit self, keys: Range, is_committed: Bool) {
    @running -= 1
    if is_committed { @filled.extend(@keys_in(keys)) }
  }

  fn lowest_unfilled(self) -> Int? { @keys.first_where(key => not @filled.has(key)) }

  fn unfilled(self) -> List<Int> { @keys.filter(key => not @filled.has(key)) }
}

pub data FakeTable {}

pub FakeTable is Table {
  fn key_bounds(self) -> Table.key_bounds {
    rows = Rows.keys_in(Range { first: Int.min_value(), last: Int.max_value() })
    first = rows.first() else return :found(none)
    :found(Range { first, last: rows[rows.size - 1] })
  }

  fn batch_end(self, keys: Range, rows: Int) -> Table.batch_end {
    if sim.should_fail("measure") { return :failed(:unavailable("down")) }
    :found(Rows.keys_in(keys).get(rows - 1) else keys.last)
  }

  fn middle_row(self, keys: Range) -> Table.middle_row {
    if sim.should_fail("split") { return :failed(:unavailable("down")) }
    rows = Rows.keys_in(keys)
    key = rows.get((rows.size - 1) / 2) else return :found(none)
    :found(Middle {
      key,
      rows_below: rows.count(row => row < key),
      rows_above: rows.count(row => row > key),
    })
  }

  fn update(self, keys: Range) -> Table.update {
    if sim.should_fail("update") { return :failed(:unavailable("down")) }
    match Rows.begin_update(keys, Clock.monotonic()) {
      :down => :failed(:unavailable("down"))
      :refused => :failed(:bad_data("a constraint is violated"))
      :takes(time) => {
        is_committed = tasks.sleep(time) is :woke
        Rows.end_update(keys, is_committed)
        if is_committed { :updated(Rows.keys_in(keys).size) } else { :failed(:timed_out) }
      }
    }
  }
}

pub type Health = behind(Duration) | ahead | unknown | unchecked(Lag) | stranger | refuses | hangs

pub port ReplicaHealth {
  of(replica: Size) -> Health
}

pub shared type ReplicaStates { pub states: List<Health> }

pub ReplicaStates is ReplicaHealth {
  fn of(self, replica: Size) -> Health { @states[replica] }
}

pub data FakeReplicas {}

pub FakeReplicas is Replicas {
  fn lag(self, replica: Size) -> Replicas.lag {
    if sim.should_fail("lag") { return :no_answer }
    match ReplicaHealth.of(replica) {
      :behind(lag) => :checked(:behind(lag))
      :ahead => :checked(:ahead)
      :unknown => :checked(:unknown)
      :unchecked(lag) => :unchecked(lag)
      :stranger => :other_cluster
      :refuses => :no_answer
      :hangs => {
        _ = tasks.sleep(forever)
        :no_answer
      }
    }
  }
}

// The SQL that lets a real Postgres play a standby.
pub const standby: Str = embed "../test/standby.sql"

// Places that have no keys set aside.
pub fn at_key(key: Int) -> Place { Place { reached: :key(key) } }
pub const complete = Place { reached: :end }

pub shared type FakeCheckpoints { pub saved: Place? = none, pub is_full: Bool = false }

pub FakeCheckpoints is Checkpoints {
  fn save(edit self, place: Place) -> Checkpoints.save {
    // In every test, no checkpoint may pass a row that the table hasn't filled in.
    if Rows.lowest_unfilled() is some(key) {
      expect place.checkpoint() is :resume_at(start) and start <= key
    }

    // Nor may the job go past one without listing it.
    for key in Rows.unfilled() {
      expect place.set_aside.has(key) or (place.reached is :key(start) and start <= key)
    }

    if @is_full or sim.should_fail("save") { return :failed("the disk is full") }
    @saved = place
    :saved
  }
}
