// Measures how far each replica is behind the primary.
import sql
import server/db
import ../database { Lag, Replicas }
import ./logs { WithoutDenials }
import ./problems { permission_denied, recovery_in_progress }
import ./reads { read_on_any_server, read_on_primary }

pub type PostgresReplicas { pub primary: read db.Database, pub replicas: [db.Database] }

data Position is sql.Row { written: Int, at: Moment, cluster_id: Int? }
data Standing is sql.Row { replayed: Int?, lag: Duration?, cluster_id: Int? }

// Positions in the log are counted from its middle, so that all of them fit a bigint.
const wal_written: Sql = "(pg_current_wal_flush_lsn() - pg_lsn '80000000/0')::bigint"
const wal_replayed: Sql = "(pg_last_wal_replay_lsn() - pg_lsn '80000000/0')::bigint"

// Reads these columns and a null `cluster_id`.
fn read_without_id<R: sql.Row + Owned>(server: db.Database, columns: Sql) -> R? {
  read_on_any_server<R>(server, "select {columns}, null::bigint as cluster_id")
}

// Reads these columns and the server's `cluster_id`, which is null only if this user may not read
// it. They're in one statement, since the next one may reach another server.
fn read_with_id<R: sql.Row + Owned>(server: db.Database, columns: Sql) -> R? {
  // Asking first keeps an error for every question out of the server's own log.
  if read_on_any_server<Bool>(
    server,
    "select has_function_privilege('pg_control_system()', 'execute')",
  ) == false {
    return read_without_id<R>(server, columns)
  }

  with Log = WithoutDenials {} {
    read_on_any_server<R>(server, """
      select {columns}, system_identifier as cluster_id
      from pg_control_system() where system_identifier is not null
      """)
  } catch e {
    if e.code != permission_denied { fail e }
    read_without_id<R>(server, columns)
  }
}

fn read_position(primary: db.Database) -> Position? {
  read_with_id<Position>(primary, "{wal_written} as written, clock_timestamp() as at") catch e {
    // A standby has no position. This closes its connection, or the pause would go on.
    if e.code == recovery_in_progress { _ = read_on_primary<Int>(primary, "select 1") }
    fail e
  }
}

fn read_written(primary: db.Database) -> Int {
  read_on_primary<Int>(primary, "select {wal_written}")
    else panic("a select with no from has a row")
}

fn Standing.is_beyond(self, written: Int) -> Bool {
  @replayed is some(position) and position > written
}

fn Standing.answer(self, primary_id: Int?, written: Int) -> Replicas.lag {
  // A replica is a stranger exactly when the ids differ, and it's only trusted if they're the same.
  claim (result is :other_cluster)
    == (primary_id is some(ours) and @cluster_id is some(theirs) and ours != theirs)
  claim if result is :checked(_) { primary_id is not none and @cluster_id == primary_id }
  claim if result is :unchecked(_) { primary_id is none or @cluster_id is none }
  claim result is :checked(_) | :unchecked(_) | :other_cluster

  // One that has replayed more than was written is given no lag, and no other is said to be ahead.
  claim if result is :checked(lag) | :unchecked(lag) {
    if @replayed is some(position) and position > written {
      lag is :ahead
    } else if @lag is some(time) {
      lag == :behind(time)
    } else {
      lag is :unknown
    }
  }

  lag: Lag = match @lag {
    _ if @is_beyond(written) => :ahead
    some(time) => :behind(time)
    none => :unknown
  }

  if primary_id is none or @cluster_id is none { return :unchecked(lag) }
  if @cluster_id == primary_id { :checked(lag) } else { :other_cluster }
}

// A replica can't tell by itself whether it's up to date or cut off, so it's compared with the
// primary. If it has replayed all that the primary had written, it has no lag. Otherwise its lag is
// the age of the last commit that it replayed. Both of those times are from the primary's clock.
fn read_standing(replica: db.Database, position: Position) -> Standing? {
  // These are null if the server isn't a standby, as after a promotion. So is an age that it can't
  // give.
  columns: Sql = """
    case when pg_is_in_recovery() then {wal_replayed} end as replayed,
    (select lag from (
      select case when {wal_replayed} >= {position.written} then interval '0'
        else {position.at} - pg_last_xact_replay_timestamp() end as lag
    ) standby
    where pg_is_in_recovery() and lag >= interval '0') as lag
    """
  if position.cluster_id is none {
    read_without_id<Standing>(replica, columns)
  } else {
    read_with_id<Standing>(replica, columns)
  }
}

fn measure_lag(primary: db.Database, replica: db.Database) -> Replicas.lag {
  // No lag is reported without comparing the ids and the positions that the servers gave.
  claim if succeeds and result is not :no_answer { Standing.answer returned result }
  claim before Standing.answer(standing, primary_id, written) {
    last read_standing returned some(given)
      and given == standing
      and last read_position returned some(position)
      and primary_id == position.cluster_id
      and (written == position.written or read_written returned written)
  }

  // A busy primary moves on while its replica is asked, so only a later reading can show that the
  // replica is ahead.
  claim if succeeds and result is :checked(:ahead) | :unchecked(:ahead) {
    last read_written returned written and Standing.answer(_, _, written) returned result
  }

  claim before read_written(_) { read_standing returned _ }

  position = read_position(primary) else return :no_answer
  standing = read_standing(replica, position) else return :no_answer
  written = if standing.is_beyond(position.written) {
    read_written(primary)
  } else {
    position.written
  }

  standing.answer(position.cluster_id, written)
}

pub PostgresReplicas is Replicas {
  fn lag(self, replica: Size) -> Replicas.lag {
    // It measures the replica that it was asked about, and makes nothing up if that fails.
    claim before measure_lag(primary, asked) {
      identical(primary, @primary) and identical(asked, @replicas[replica])
    }

    claim if result is not :no_answer { measure_lag returned result }

    measure_lag(@primary, @replicas[replica]) catch _ { :no_answer }
  }
}
