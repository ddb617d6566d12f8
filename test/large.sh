#!/bin/sh
# Backfills a large table whose keys are spread over nearly all of a bigint's range. DATABASE_URL
# names an empty database.
set -eu
. "$(dirname "$0")/helpers.sh"

rows=${ROWS:-500000}
table=events
assignments='visits = visits + 1'
batch=

sql "
  create table events (id bigint primary key, visits int not null default 0);
  insert into events (id)
    select (2 * n - $rows) * (9223372036854775807 / $rows) from generate_series(1, $rows) n;
  analyze events"

# Counting shows that in a run with no trouble, no row is missed and none is updated twice.
start --no-replicas --workers 8 --timeout 1m
finish 0
expect "output" "$(tr -d , < out)" "complete: $rows rows updated"
expect "wrong rows" "$(sql "select count(*) from events where visits <> 1")" 0
