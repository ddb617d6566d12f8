import fake_net
import server/test_db
import ./helpers { execute, new_database }

with fake_net.Network = test_db.network(),
  Net = fake_net.FakeNet {},
  test_db.TestDb = new_database()

// Plays both servers, with functions that hide Postgres's own. It's noon on the primary.
fn lag_of(
  is_standby: Str,
  position: Str,
  last_commit: Str,
  primary_position: Str = "'0/200'",
) -> Replicas.lag {
  for (name, result, value) in [
    ("clock_timestamp", "timestamptz", "'2027-01-01 12:00Z'"),
    ("pg_current_wal_flush_lsn", "pg_lsn", primary_position),
    ("pg_is_in_recovery", "bool", is_standby),
    ("pg_last_wal_replay_lsn", "pg_lsn", position),
    ("pg_last_xact_replay_timestamp", "timestamptz", last_commit),
  ] {
    execute(
      sql.any_sql(
        "create or replace function shop.{name}() returns {result} return {value}::{result}"
      )
    )
  }

  execute("alter role current_user set search_path = shop, pg_catalog")
  test_db.connect(database => {
    servers: List<db.Database> = [database]
    PostgresReplicas { primary: servers[0], replicas: servers }.lag(0)
  })
}

test "a replica that's behind lags by the age of its last commit" {
  expect lag_of("true", "'0/1FF'", "'2027-01-01 11:59:53Z'") == :checked(:behind(7s))
  expect lag_of("true", "'0/1FF'", "'2026-12-30 12:00Z'") == :checked(:behind(48h))
}

test "a replica of an idle primary has no lag, however old its last commit is" {
  expect lag_of("true", "'0/200'", "'2026-01-01 12:00Z'") == :checked(:behind(0s))
  expect lag_of("true", "'0/200'", "null") == :checked(:behind(0s))
}

test "a server that isn't a standby, or has no believable age to give, has no known lag" {
  expect lag_of("false", "'0/200'", "'2027-01-01 12:00Z'") == :checked(:unknown)
  expect lag_of("true", "'0/1FF'", "null") == :checked(:unknown)
  expect lag_of("true", "'0/1FF'", "'2027-01-01 12:05Z'") == :checked(:unknown)
}

// Positions in the log, in order. As text or as signed numbers, they'd be in another.
const positions: List<Text> = ["0/9", "0/10", "0/11", "1/0", "FFFFFFFF/FFFFFFFF"]

test "a replica has no lag just if it's at a position that the primary passed as it was asked" {
  first = each(0..positions.size)
  last = each(first..positions.size)
  replayed = each(0..positions.size)

  // One session plays both, so the primary can tell that the replica has been asked, and move on.
  has_answered = "exists (select from pg_prepared_statements where statement like '%replay_lsn%')"
  answer = lag_of(
    "true",
    "(select '{positions[replayed]}' from pg_advisory_lock_shared(1))",
    "'2027-01-01 11:00Z'",
    primary_position: "(case when {has_answered} then '{positions[last]}' else '{positions[first]}' end)",
  )
  if replayed > last {
    expect answer == :checked(:ahead)
  } else {
    expect answer == :checked(:behind(if replayed < first { 1h } else { 0s }))
  }
}
