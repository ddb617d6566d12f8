#!/bin/sh
# Runs the built program past rows that only fail a deferred check. DATABASE_URL names an empty
# database.
set -eu
. "$(dirname "$0")/cast_helpers.sh"

one_set_aside="incomplete: 9,999 rows updated, 1 key set aside"
expect_end() { tail -n 1 err | grep -qF "$1" || fail "it didn't end with: $1"; }
with_foreign_key() {
  new_table 10000 1
  sql "alter table t add foreign key (c) references p deferrable initially deferred"
  hold_lock "select from p where id = 5 for update"
}
sql "create table p (id int primary key); insert into p select generate_series(1, 10000)"

echo "a deferred trigger's refusal ends the run, with no retry"
new_table 10000 1
sql "
  update t set s = 'n/a' where id = 5;
  create function f() returns trigger language plpgsql as 'begin perform new.s::int; return new; end';
  create constraint trigger x after update on t initially deferred for each row execute function f()"
casts=$assignments assignments='c = 1'
run 1 "" --attempts 3
expect_end "gave up on keys 1 to 1000: $invalid"
expect "failed updates" "$(grep -c "couldn't update" err)" 1

echo "or has its key set aside"
rm -r state
run 3 "$one_set_aside" --attempts 3 --set-aside 10
expect_status "t: reached the end" "key 5: $invalid"

echo "a deferred check that outlasts --timeout is stopped, and its range is split"
assignments=$casts
with_foreign_key
run 3 "$one_set_aside" --attempts 1 --set-aside 10 --timeout 1s --batch 16
expect_status "t: reached the end" "key 5: timed out"
expect "waiting statements" "$(waiting_statements)" 0
release_lock

echo "a deferred foreign key's lock timeout is split down to its key"
with_foreign_key
export DATABASE_URL="$DATABASE_URL&options=-c%20lock_timeout%3D200ms"
run 1 "" --attempts 3
expect_end "gave up on key 5: timed out"
expect "rows updated" "$(sql "select count(c) from t")" 9999
has_saved 5 || fail "the checkpoint isn't on the locked key"

echo "which can be set aside"
rm -r state
run 3 "$one_set_aside" --attempts 3 --set-aside 10
has_saved 5 || fail "the checkpoint isn't on the locked key"
release_lock
