# Helpers for the scripts that list keys or move a job back. Their job casts text to integers.
. "$(dirname "$0")/helpers.sh"

table=t
assignments='c = s::int, n = n + 1'
batch=
invalid='a value is invalid (SQLSTATE 22P02)'

status() { env -u DATABASE_URL "$PROGRAM" --status state; }
expect_status() { expect "status" "$(status)" "$(printf '%s\n' "$@")"; }

# Takes the number of rows, and the distance between their keys.
new_table() {
  rm -rf state
  sql "
    set client_min_messages = warning;
    drop table if exists t;
    create table t (id bigint primary key, s text, c int, n int not null default 0);
    insert into t (id, s) select k * $2::bigint, k from generate_series(1, $1) k"
}
