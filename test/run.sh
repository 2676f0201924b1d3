#!/bin/sh
# Tests how the built program, $PROGRAM, starts up. It runs in an empty folder.
set -eu

# Runs a command, and checks its exit code and that it printed some text.
expect() {
  expected_code=$1
  text=$2
  shift 2
  code=0
  "$@" > out 2>&1 || code=$?
  if [ "$code" != "$expected_code" ] || ! grep -qF -- "$text" out; then
    echo "$*: expected exit code $expected_code and '$text', but got $code: $(cat out)"
    exit 1
  fi
}

echo '{"repairs": [{"name": "r", "chassis": "J-1", "parts": [{"part": "A", "quantity": 1}]}]}' > job
unset CATALOG_URL DISTRIBUTOR_URL

expect 0 usage "$PROGRAM" --help
expect 2 'no such file or folder' "$PROGRAM" missing
expect 2 "CATALOG_URL isn't set" "$PROGRAM" job

# Nothing is listening there.
expect 3 "can't get the catalog's assemblies" env CATALOG_URL="$URL" DISTRIBUTOR_URL="$URL" "$PROGRAM" job
