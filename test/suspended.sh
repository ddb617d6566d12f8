#!/bin/sh
# Suspends the built program, as Ctrl-Z does, while a replica's good answer is on its way. By the
# time that it's resumed the answer is old, and the replica lags. DATABASE_URL names an empty
# database.
set -eu
. "$(dirname "$0")/helpers.sh"

new_orders 100

# The replica is up to date, but can't answer while lock 1 is held.
new_standby
set_standby "pg_last_wal_replay_lsn() returns pg_lsn
  return (select pg_catalog.pg_current_wal_flush_lsn() from pg_advisory_xact_lock_shared(1))"
export REPLICAS_URL="$standby_url"

hold_lock "select pg_advisory_xact_lock(1)"
start --lag-timeout 5s
await has_waiting_statements 1
kill -STOP "$pid"
release_lock
await has_waiting_statements 0

set_standby "pg_last_wal_replay_lsn() returns pg_lsn return '0/0'::pg_lsn"
sleep 6
kill -CONT "$pid"
await grep -qs -e pausing -e complete err out
expect "rows left" "$(rows_left)" 100
kill -TERM "$pid"
finish 143
