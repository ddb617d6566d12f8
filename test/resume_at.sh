#!/bin/sh
# Moves the built program's job back, as after a failover that lost its last commits. DATABASE_URL
# names an empty database.
set -eu
. "$(dirname "$0")/cast_helpers.sh"

# Takes the key, and then the exit code and the lines that are expected.
resume_at() {
  env -u DATABASE_URL "$PROGRAM" --state state --resume-at "$1" > out 2> err &
  pid=$!
  finish "$2"
  shift 2
  expect "output" "$(cat out)" "$(printf '%s\n' "$@")"
}

echo "--resume-at makes no folder"
resume_at 97001 2
[ ! -e state ] || fail "it made the state folder"

echo "a complete job repeats only the rows from the key on"
new_table 100000 1
run 0 "complete: 100,000 rows updated"
sql "update t set c = null where id >= 97001"
resume_at 97001 0 "t: reached key 97001"

echo "it can't then be moved past them"
resume_at 97002 2
run 0 "complete: 3,000 rows updated"
expect "rows left" "$(sql "select count(*) from t where c is null")" 0
expect "earlier rows repeated" "$(sql "select count(*) from t where id < 97001 and n <> 1")" 0

echo "listed keys on either side of the key stay listed, and are each updated once"
new_table 100000 1
sql "update t set s = 'n/a' where id in (19997, 99985)"
run 3 "incomplete: 99,998 rows updated, 2 keys set aside" --set-aside 2
resume_at 97001 0 "t: reached key 97001" "key 19997: $invalid" "key 99985: $invalid"
has_saved 19997 || fail "the checkpoint isn't on the lowest listed key"
sql "update t set s = '0' where id in (19997, 99985)"
run 0 "complete: 3,001 rows updated" --set-aside 2
expect "rows left" "$(sql "select count(*) from t where c is null")" 0
