#!/bin/sh
# Runs the commands that README.md shows after a $, in order, and compares what they print with what
# it shows. DATABASE_URL names an empty database.
set -eu

mkdir out
printf '#!/bin/sh\nexec "$PROGRAM" "$@"\n' > out/backfill
chmod +x out/backfill

sed -n '/^    \$ /,/^$/s/^    //p' "$(dirname "$0")/../README.md" > shown
grep -q '^complete: ' shown

sed -n 's/^\$ //p' shown | while read -r command; do
  printf '$ %s\n' "$command"
  sh -c "$command" < /dev/null 2>&1 || true  # One of them exits with 3.
done > printed

diff shown printed
