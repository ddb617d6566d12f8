#!/bin/sh
# Runs the built program on a real Postgres, in real time, through a lagging replica, a locked row,
# SIGTERM and SIGKILL. DATABASE_URL names an empty database.
set -eu
. "$(dirname "$0")/helpers.sh"

new_orders 5000

# The replica has replayed nothing, and its last commit is as old as this table says.
new_standby
sql "create table standby.delay as select interval '1 minute' as lag"
set_standby "pg_last_wal_replay_lsn() returns pg_lsn return '0/0'::pg_lsn"
set_standby "pg_last_xact_replay_timestamp() returns timestamptz
  return (select now() - lag from standby.delay)"
and_a_dead_one=$(echo "$standby_url" | sed "s|@\([^/]*\)|@\1,127.0.0.1:$PORT|")

hold_lock "select id from orders where id = 1000 for update"

echo "nothing is updated while the second of two replicas is unreachable"
export REPLICAS_URL="$and_a_dead_one"
start --max-lag 1h --lag-timeout 30s
await grep -q "pausing: the lag of replica 127.0.0.1:$PORT is unknown" err
sleep 1
kill -TERM "$pid"
finish 143
expect "replicas that paused it" "$(grep -c pausing err)" 1
expect "rows left" "$(rows_left)" 5000

echo "nothing is updated while the replica lags"
export REPLICAS_URL="$standby_url"
start --timeout 500ms --attempts 100 --max-lag 30s
await grep -q "pausing: replica .* behind" err
sleep 1
expect "rows left" "$(rows_left)" 5000

echo "the locked row's range is split, and the checkpoint stays on that row"
sql "update standby.delay set lag = '10 seconds'"
await is_true "count(*) = 1 from orders where cents is null"
await has_saved 1000
await grep -q "couldn't update key 1000: timed out" err

echo "SIGTERM ends the run, and leaves no statement waiting on the server"
kill -TERM "$pid"
finish 143
grep -q "resume at key 1000" err || fail "it didn't say where a restart begins"
expect "waiting statements" "$(waiting_statements)" 0

echo "SIGKILL loses no place, and frees the state folder"
start --timeout 1m --max-lag 30s
await grep -q "updating keys 1000 to 5000" err
kill -KILL "$pid"
finish 137
has_saved 1000 || fail "the checkpoint moved"

echo "once the row is free, a restart finishes the job"
release_lock
start --max-lag 30s
finish 0
expect "output" "$(cat out)" "complete: 4,001 rows updated"
expect "wrong rows" "$(sql "select count(*) from orders where cents is distinct from price * 100")" 0
