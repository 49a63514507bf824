#!/bin/sh
# Runs test/missed_pickups.py on a new database, and waits for the job to plan the other books.
# That begins at the next quarter of an hour. Run `stet build` first.
set -eu
top=$(cd "$(dirname "$0")/.." && pwd)
folder=$(mktemp -d)
trap 'rm -rf "$folder"' EXIT
cd "$folder"
unset DATABASE_URL
PROGRAM=$top/tmp/main PORT=${PORT:-8080} DATA=$folder/data \
  "$top/kit/bin/with-database" "$top/test/missed_pickups.py" --wait
