#!/bin/sh
# Fills the longest list that's allowed, and comes back for it. DATABASE_URL names an empty database.
set -eu
. "$(dirname "$0")/helpers.sh"

batch=1000

# Every other price overflows when it's turned into cents.
new_orders 20000 n 'n % 2 * 2000000000'

echo "10,000 keys are set aside, and --status lists them in order"
run 3 "incomplete: 10,000 rows updated, 10,000 keys set aside" --set-aside 10000
"$PROGRAM" --status state | sed -n 's/^key \([0-9]*\): .*/\1/p' > listed
seq 1 2 20000 | cmp -s - listed || fail "it listed other keys"

echo "--resume-at keeps all of them"
"$PROGRAM" --state state --resume-at 20001 | sed -n 's/^key \([0-9]*\): .*/\1/p' > listed
seq 1 2 20000 | cmp -s - listed || fail "it changed the list"

echo "a restart goes through all of them, and completes the job once they're mended"
sql "update orders set price = 1 where cents is null"
run 0 "complete: 10,000 rows updated" --set-aside 10000
expect "rows left" "$(rows_left)" 0
