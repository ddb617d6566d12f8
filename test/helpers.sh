# What the scripts share. They keep the program's standard output in `out` and its messages in `err`.

sql() { psql -XqAt -v ON_ERROR_STOP=1 "$DATABASE_URL" -c "$1"; }
fail() { echo "$1"; cat err; exit 1; }
expect() { [ "$2" = "$3" ] || fail "$1: expected $3, but got $2"; }
is_true() { [ "$(sql "select $1")" = t ]; }
has_saved() { grep -qs "\"resume_at\":$1}" state/checkpoint.json; }
rows_left() { sql "select count(*) from orders where cents is null"; }
waiting_statements() {
  sql "select count(*) from pg_stat_activity
    where datname = current_database() and wait_event_type = 'Lock'"
}
has_waiting_statements() { [ "$(waiting_statements)" = "$1" ]; }

# Takes the number of rows, and then any SQL for the nth row's key and price, which are otherwise n.
new_orders() {
  sql "
    create table orders (id bigint primary key, price int not null, cents int);
    insert into orders (id, price) select ${2:-n}, ${3:-n} from generate_series(1, $1) n"
}

# Waits up to a minute for a command to succeed.
await() {
  for _ in $(seq 600); do
    if "$@"; then return; fi
    sleep 0.1
  done
  fail "gave up waiting for: $*"
}

# Another session takes a lock with this statement, and keeps it until `release_lock`.
hold_lock() {
  mkfifo session
  psql -XqAt -v ON_ERROR_STOP=1 "$DATABASE_URL" < session > locked &
  locker=$!
  exec 3> session
  echo "begin; $1; select 'held';" >&3
  await grep -qs held locked
}
release_lock() {
  exec 3>&-
  wait "$locker"
  rm session locked
}

# Has the same server play a replica, in the sessions that connect by $standby_url.
new_standby() {
  sql "$(cat "$(dirname "$0")/standby.sql")"
  standby_url="$DATABASE_URL&options=-c%20search_path%3Dstandby,pg_catalog"
}
set_standby() { sql "create or replace function standby.$1"; }

start() {
  : > err  # Otherwise the last run's messages could be taken for this one's.
  "$PROGRAM" "$table" --set "$assignments" --state state ${batch:+--batch "$batch"} "$@" \
    > out 2> err 3>&- &
  pid=$!
}
finish() {
  code=0
  wait "$pid" || code=$?
  pid=
  expect "exit code" "$code" "$1"
}

# Runs the job with no replicas. Takes the exit code and the output that are expected, and then the
# options.
run() {
  wanted_code=$1 wanted_output=$2
  shift 2
  start --no-replicas "$@"
  finish "$wanted_code"
  expect "output" "$(cat out)" "$wanted_output"
}

# The job that `start` and `run` work on, unless a script changes it. With no batch, the program's
# default is used.
table=orders
assignments='cents = price * 100'
batch=64

pid=
trap '[ -z "$pid" ] || kill -9 "$pid"' EXIT
touch err
