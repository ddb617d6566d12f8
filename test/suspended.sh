#!/bin/sh
# Suspends the built program, as Ctrl-Z does, while a replica's good answer is on its way. By the
# time that it's resumed the answer is old, and the replica lags. DATABASE_URL names an empty
# database.
set -eu

sql() { psql -XqAt -v ON_ERROR_STOP=1 "$DATABASE_URL" -c "$1"; }
fail() { echo "$1"; cat err; exit 1; }
is_true() { [ "$(sql "select $1")" = t ]; }

# Waits up to a minute for a command to succeed.
await() {
  for _ in $(seq 600); do
    if "$@"; then return; fi
    sleep 0.1
  done
  fail "gave up waiting for: $*"
}
has_waiting_questions() {
  is_true "count(*) = $1 from pg_stat_activity
    where datname = current_database() and wait_event = 'advisory'"
}

pid=
trap '[ -z "$pid" ] || kill -9 "$pid" 2> /dev/null' EXIT
touch err

# The same server plays the replica, which is up to date but can't answer while lock 1 is held.
sql "
  create table orders (id bigint primary key, cents int);
  insert into orders (id) select generate_series(1, 100);
  create schema standby;
  create function standby.pg_is_in_recovery() returns bool return true;
  create function standby.pg_last_wal_replay_lsn() returns pg_lsn
    return (select 'FFFF/0'::pg_lsn from pg_advisory_xact_lock_shared(1))"
export REPLICAS_URL="$DATABASE_URL&options=-c%20search_path%3Dstandby,pg_catalog"

mkfifo session
psql -XqAt "$DATABASE_URL" < session > locked &
locker=$!
exec 3> session
echo "select 'held' from pg_advisory_lock(1);" >&3
await grep -qs held locked

"$PROGRAM" orders --set 'cents = 1' --state state --lag-timeout 5s > out 2> err 3>&- &
pid=$!
await has_waiting_questions 1
kill -STOP "$pid"
exec 3>&-
wait "$locker"
await has_waiting_questions 0

sql "create or replace function standby.pg_last_wal_replay_lsn() returns pg_lsn return '0/0'::pg_lsn"
sleep 6
kill -CONT "$pid"
await grep -qs -e pausing -e complete err out
is_true "count(cents) = 0 from orders" || fail "it updated rows on the strength of an old answer"
