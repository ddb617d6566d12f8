#!/bin/sh
# Fills the longest list that's allowed, and comes back for it. DATABASE_URL names an empty database.
set -eu
. "$(dirname "$0")/helpers.sh"

batch=1000
run() { start --no-replicas --set-aside 10000; finish "$1"; expect "output" "$(cat out)" "$2"; }

# Every other price overflows when it's turned into cents.
sql "
  create table orders (id bigint primary key, price int not null, cents int);
  insert into orders (id, price) select n, n % 2 * 2000000000 from generate_series(1, 20000) n"

echo "10,000 keys are set aside, and --status lists them in order"
run 3 "incomplete: 10,000 rows updated, 10,000 keys set aside"
"$PROGRAM" --status state | sed -n 's/^key \([0-9]*\): .*/\1/p' > listed
seq 1 2 20000 | cmp -s - listed || fail "it listed other keys"

echo "--resume-at keeps all of them"
"$PROGRAM" --state state --resume-at 20001 | sed -n 's/^key \([0-9]*\): .*/\1/p' > listed
seq 1 2 20000 | cmp -s - listed || fail "it changed the list"

echo "a restart goes through all of them, and completes the job once they're mended"
sql "update orders set price = 1 where cents is null"
run 0 "complete: 10,000 rows updated"
expect "rows left" "$(rows_left)" 0
