#!/bin/sh
# Runs the built program into a locked row, in tables whose keys are far apart. DATABASE_URL names an
# empty database.
set -eu
. "$(dirname "$0")/helpers.sh"

timeouts() { grep -c "couldn't update .*: timed out" err; }
saved_key() { sed 's/.*"resume_at":\([0-9]*\).*/\1/' state/checkpoint.json; }
batch=1000
impatient="--workers 1 --attempts 1 --timeout 500ms"

echo "one locked row among 1,000 costs a timeout for each halving, and one of its own"
new_orders 1000 'n * 4194304000'
hold_lock "select id from orders where price = 900 for update"
run 1 "" $impatient
[ "$(timeouts)" -le 11 ] || fail "$(timeouts) updates timed out"
grep -q "gave up on key 3774873600000: timed out" err || fail "it didn't name the locked key"
expect "earlier rows updated" "$(sql "select count(cents) from orders where price < 900")" 899
[ "$(saved_key)" -le 3774873600000 ] || fail "the checkpoint has passed the locked key"

echo "once the row is free, the same command finishes the job"
release_lock
run 0 "complete: 101 rows updated" $impatient
expect "rows left" "$(rows_left)" 0

echo "rows that share a key stay together, and the other half still gets a row"
rm -r state
sql "
  drop table orders;
  create table orders (id bigint not null, price int not null, cents int);
  create index on orders (id);
  insert into orders (id, price) select 5, n from generate_series(1, 10) n union all select 1000000, 11"
hold_lock "select id from orders where id = 1000000 for update"
run 1 "" $impatient
expect "timeouts" "$(timeouts)" 2
grep -q "gave up on key 1000000: timed out" err || fail "it didn't name the locked key"
expect "keys left" "$(sql "select id from orders where cents is null")" 1000000
release_lock
