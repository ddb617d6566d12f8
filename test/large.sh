#!/bin/sh
# Backfills a large table whose keys are spread over nearly all of a bigint's range. DATABASE_URL
# names an empty database.
set -eu

rows=${ROWS:-500000}
sql() { psql -XqAt -v ON_ERROR_STOP=1 "$DATABASE_URL" -c "$1"; }

sql "
  create table events (id bigint primary key, visits int not null default 0);
  insert into events (id)
    select (2 * n - $rows) * (9223372036854775807 / $rows) from generate_series(1, $rows) n;
  analyze events"

# Counting shows that in a run with no trouble, no row is missed and none is updated twice.
output=$("$PROGRAM" events --set 'visits = visits + 1' --state state --workers 8 --timeout 1m --no-replicas)
[ "$(echo "$output" | tr -d ,)" = "complete: $rows rows updated" ] || { echo "it printed: $output"; exit 1; }
[ "$(sql "select count(*) from events where visits <> 1")" = 0 ] || { echo "wrong rows"; exit 1; }
