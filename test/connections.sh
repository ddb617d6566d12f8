#!/bin/sh
# Runs the built program with as many workers as the server has room for, and with one more.
# DATABASE_URL names an empty database, on a server that nobody else is using.
set -eu
. "$(dirname "$0")/helpers.sh"

is_true "current_setting('max_connections') = '60' and not rolsuper
  and current_setting('superuser_reserved_connections') = '3' from pg_roles where rolname = user" || {
  echo "it needs an ordinary user, and 60 connections of which 3 are reserved" > "$SKIP_FILE"
  exit 0
}

others=
trap 'kill -9 $pid $others 2> /dev/null || true' EXIT
has_others() { [ "$(wc -l < connected)" -eq "$1" ]; }

# Opens idle sessions until there are this many.
connect_others() {
  while [ "$(echo $others | wc -w)" -lt "$1" ]; do
    psql -XqAt "$DATABASE_URL" -c "select 1" -f - <&4 >> connected &
    others="$others $!"
  done
  await has_others "$1"
}

# The server takes a moment to notice that a session has ended.
settle() { sleep 0.5; }

start_with() {
  settle
  start --no-replicas --timeout 2m --workers "$1"
}

new_orders 5000

echo "29 workers are more than half of 57 free connections"
start_with 29
finish 2
grep -q -e "--workers .* 28 " err || fail "it didn't name the most that's allowed"
expect "rows left" "$(rows_left)" 5000
[ ! -e state ] || fail "it made the state folder"

echo "28 aren't"
start_with 28
finish 0
expect "rows left" "$(rows_left)" 0

echo "with every worker busy, the application can still connect"
rm -r state
hold_lock "lock table orders in share mode"
start_with 28
await has_waiting_statements 28
is_true "count(*) <= 28 + 2 + 2 from pg_stat_activity where datid is not null" ||
  fail "it took more than two connections beyond its workers'"
release_lock
finish 0

sed 's/"complete"/{"resume_at":1}/' state/checkpoint.json > unfinished
mkfifo silence
touch connected
exec 4<> silence
for count in 1 2 3 30 55 56; do
  most=$(((57 - count) / 2))
  echo "beside $count other sessions, $most workers are allowed and no more"
  connect_others "$count"
  sql "update orders set cents = null"
  cp unfinished state/checkpoint.json
  start_with $((most + 1))
  finish 2
  grep -q -e "--workers .* $most " err || fail "it didn't name the most that's allowed"
  settle
  expect "rows left" "$(rows_left)" 5000
  cmp -s unfinished state/checkpoint.json || fail "it changed the checkpoint"

  [ "$most" -gt 0 ] || continue
  start_with "$most"
  finish 0
  settle
  expect "rows left" "$(rows_left)" 0
done
