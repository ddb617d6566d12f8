#!/bin/sh
# Runs the built program with more workers than the database library's pool has by default, and stops
# it while all of them are busy. DATABASE_URL names an empty database.
set -eu
. "$(dirname "$0")/helpers.sh"

new_orders 5000
hold_lock "lock table orders in share mode"  # Reads go on, but updates wait.

# An update that had to queue for a connection could begin during a later pause or stop.
echo "every update that the schedule allows reaches the server"
start --no-replicas --workers 20 --timeout 2m
await has_waiting_statements 20

echo "a stop lets those updates end, starts no others, and saves its place after them"
kill -TERM "$pid"
sleep 1
expect "waiting statements" "$(waiting_statements)" 20
release_lock
finish 143
expect "rows left" "$(rows_left)" $((5000 - 20 * 64))
has_saved $((20 * 64 + 1)) || fail "the checkpoint isn't just past the updated rows"
