#!/bin/sh
# The largest farm, with nine readings kept from every probe. That's 144,000 requests by night, and
# as many by day, which is too slow for the gate. Run it after `stet build`.
set -e
project=$(cd "$(dirname "$0")/.." && pwd)
folder=$(mktemp -d)
trap 'rm -rf "$folder"' EXIT
for time in night day; do
  mkdir "$folder/$time"
  cd "$folder/$time"
  MEASURED=$time PROGRAM="$project/tmp/main" PORT="${PORT:-18431}" python3 "$project/test/largest_farm.py"
done
