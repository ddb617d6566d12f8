-- A stand-in for a standby, for the tests in src/ and the scripts here. In a session that has this
-- schema before pg_catalog on its search path, these functions hide Postgres's own. It's up to date,
-- and like a real standby it has no transaction ids, and no say in how far the primary has got.
create schema standby;
create function standby.pg_is_in_recovery() returns bool return true;
create function standby.pg_current_wal_flush_lsn() returns pg_lsn language plpgsql
  as 'begin raise object_not_in_prerequisite_state; end';
create function standby.pg_current_xact_id() returns xid8 language plpgsql
  as 'begin raise read_only_sql_transaction; end';
create function standby.pg_last_wal_replay_lsn() returns pg_lsn
  return pg_catalog.pg_current_wal_flush_lsn()
