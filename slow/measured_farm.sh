#!/bin/sh
# The largest farm, with nine readings kept from every probe. That's 144,000 requests, which is too
# slow for the gate. Run it after `stet build`.
set -e
project=$(cd "$(dirname "$0")/.." && pwd)
folder=$(mktemp -d)
trap 'rm -rf "$folder"' EXIT
cd "$folder"
MEASURED=1 PROGRAM="$project/tmp/main" PORT="${PORT:-18431}" python3 "$project/test/largest_farm.py"
