#!/bin/sh
# Without a required setting, the built program says which, exits with 2, and makes no data folder.
export LATITUDE=60.4 LONGITUDE=5.3 SMTP=log MAIL_FROM=oxygen@farm.example
export NIGHT_CREW=ann@farm.example DATA=data
for name in LATITUDE NIGHT_CREW; do
  said=$(unset "$name"; "$PROGRAM" 2>&1)
  code=$?
  first=$(echo "$said" | head -n 1)  # a build for tests goes on to say where the error came from
  if [ "$code" != 2 ] || [ "$first" != "error: $name: it isn't set" ] || [ -e data ]; then
    echo "without $name, it exited with $code, left [$(ls)] and said: $said"
    exit 1
  fi
done
