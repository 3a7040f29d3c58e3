#!/bin/sh
# Runs README.md's example on the built server, and expects the replies that it shows.
set -eu

# The commands and replies of that section, but for the build, which has been done.
sed -n '/^## From citation to certificate/,/^## /s/^    //p' "$(dirname "$0")/../README.md" |
  grep -vx 'stet build' >example
mkdir tmp
ln -s "$PROGRAM" tmp/main

service=
trap '[ -z "$service" ] || kill "$service"' EXIT
eval "$(sed '/^service=/q' example)"
curl -fs -m 30 -o /dev/null --retry 20 --retry-delay 1 --retry-connrefused "$URL/healthz"
eval "$(sed '1,/^service=/d' example)" >replies

without_ids_and_dates() { sed -E 's/[0-9a-f]{32}/ID/g; s/[0-9]{4}-[0-9]{2}-[0-9]{2}/DATE/g'; }

sed -n 's/^# //p' example | without_ids_and_dates >expected
grep -q issued_on expected
without_ids_and_dates <replies | diff expected -
