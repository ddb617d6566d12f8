// What a backfill needs from the database and its replicas. Each caller sets its own time limit.
import ./attempts { Problem }
import ./ranges { Middle, Range }

pub port Table {
  // The lowest and the highest key, or none if the table is empty.
  key_bounds() within forever -> found(Range?) | failed(Problem)

  // The key at which a batch of this many rows ends, or the last of `keys` if they have fewer.
  batch_end(keys: Range, rows: Int) within forever -> found(Int) | failed(Problem)
    guarded claim if result is :found(end) { keys.has(end) }

  // The middle one of the rows that have these keys, or the lower of two. It's none if there are
  // none.
  middle_row(keys: Range) within forever -> found(Middle?) | failed(Problem)

  // `updated` means that the change has been committed for all of these keys, and is on disk.
  update(keys: Range) within forever -> updated(rows: Size) | failed(Problem)
}

// A replica that's `ahead` has replayed more than the primary has written, so it can't be following
// it.
pub type Lag = behind(Duration) | ahead | unknown

pub port Replicas {
  // A replica that's `checked` is of the primary's cluster. It's `unchecked` if this user may not
  // find out.
  lag(replica: Size) within forever -> checked(Lag) | unchecked(Lag) | other_cluster | no_answer
}
