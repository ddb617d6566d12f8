#!/bin/sh
# Runs the built program past bad rows and a locked one, and comes back for them. DATABASE_URL names
# an empty database.
set -eu
. "$(dirname "$0")/cast_helpers.sh"

with_five_bad_rows() {
  new_table 100000 1
  sql "update t set s = 'n/a' where id % 19997 = 0"
}

echo "--status makes no folder"
status 2> err && fail "it found a checkpoint"
[ ! -e state ] || fail "it made the state folder"

echo "one run does all that it can, and lists what's left"
with_five_bad_rows
run 3 "incomplete: 99,995 rows updated, 5 keys set aside" --set-aside 5
has_saved 19997 || fail "the checkpoint isn't on the lowest listed key"
expect "keys logged" "$(grep -c "^set aside key [0-9]*: $invalid$" err)" 5
expect_status "t: reached the end" "key 19997: $invalid" "key 39994: $invalid" \
  "key 59991: $invalid" "key 79988: $invalid" "key 99985: $invalid"

echo "later runs update the rows that were mended, and repeat none"
sql "update t set s = '0' where id in (19997, 39994, 79988); delete from t where id = 99985"
run 3 "incomplete: 3 rows updated, 1 key set aside"
expect_status "t: reached the end" "key 59991: $invalid"
sql "update t set s = '0' where id = 59991"
run 0 "complete: 1 row updated"
expect_status "t: complete"
expect "rows not updated once" "$(sql "select count(*) from t where n <> 1")" 0

echo "a full list ends the run, and a longer one lets it carry on"
with_five_bad_rows
run 1 "" --set-aside 2 --workers 1
tail -n 1 err | grep -q "gave up on key 59991: .*--set-aside" || fail "it didn't say why it stopped"
expect_status "t: reached key 59991" "key 19997: $invalid" "key 39994: $invalid"
run 3 "incomplete: 40,007 rows updated, 5 keys set aside" --set-aside 5

echo "a locked row is set aside, however far apart the keys are"
new_table 1000 4194304000
hold_lock "select id from t where id = 3774873600000 for update"
impatient="--set-aside 1 --workers 1 --attempts 1 --timeout 500ms"
run 3 "incomplete: 999 rows updated, 1 key set aside" $impatient
expect_status "t: reached the end" "key 3774873600000: timed out"
release_lock
run 0 "complete: 1 row updated" $impatient
