#!/bin/sh
# Runs board_script.mjs. If Node.js 22 or later isn't called nodejs here, set NODEJS to its name.
nodejs=${NODEJS:-nodejs}
if ! command -v "$nodejs" >/dev/null; then
  echo "there's no $nodejs to run the board's script" >"$SKIP_FILE"
  exit 0
fi
exec "$nodejs" "$(dirname "$0")/board_script.mjs"
