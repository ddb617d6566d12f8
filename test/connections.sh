#!/bin/sh
# Runs the built program with as many workers as the server has room for, and with one more.
# DATABASE_URL names an empty database, on a server that nobody else is using.
set -eu
. "$(dirname "$0")/helpers.sh"

is_true "current_setting('max_connections') = '60' and not rolsuper
  and current_setting('superuser_reserved_connections') = '3' from pg_roles where rolname = user" || {
  echo "it needs an ordinary user, and 60 connections of which 3 are reserved" > "$SKIP_FILE"
  exit 0
}

sql "
  create table orders (id bigint primary key, price int not null, cents int);
  insert into orders (id, price) select n, n from generate_series(1, 5000) n"

echo "29 workers are more than half of 57 free connections"
start --no-replicas --workers 29
finish 2
grep -q -e "--workers .* 28 " err || fail "it didn't name the most that's allowed"
expect "rows left" "$(rows_left)" 5000
[ ! -e state ] || fail "it made the state folder"

echo "28 aren't"
start --no-replicas --workers 28
finish 0
expect "rows left" "$(rows_left)" 0
