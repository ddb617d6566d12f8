# A job that casts text to integers, for the scripts that list keys or move a job back.
. "$(dirname "$0")/helpers.sh"

assignments='c = s::int, n = n + 1'
invalid='a value is invalid (SQLSTATE 22P02)'

# Takes the exit code and the output that are expected, and then the options.
run() {
  wanted_code=$1 wanted_output=$2
  shift 2
  "$PROGRAM" t --set "$assignments" --state state --no-replicas "$@" > out 2> err 3>&- &
  pid=$!
  finish "$wanted_code"
  expect "output" "$(cat out)" "$wanted_output"
}
status() { env -u DATABASE_URL "$PROGRAM" --status state; }
expect_status() { expect "status" "$(status)" "$(printf '%s\n' "$@")"; }

# Takes the number of rows, and the distance between their keys.
new_table() {
  rm -rf state
  sql "
    set client_min_messages = warning;
    drop table if exists t;
    create table t (id bigint primary key, s text, c int, n int not null default 0);
    insert into t (id, s) select k * $2::bigint, k from generate_series(1, $1) k"
}
