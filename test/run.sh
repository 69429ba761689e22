#!/bin/sh
# Checks that the built program, $PROGRAM, says why it can't start.
set -eu

expect_refusal() {
  message=$1
  shift
  code=0
  "$@" > out 2> err || code=$?
  if [ "$code" != 2 ] || ! grep -qF -- "$message" err; then
    echo "$*: expected exit code 2 and '$message', but got $code: $(cat err)"
    exit 1
  fi
}

echo '{"rooms": [{"name": "paper", "low": 45, "high": 55, "call": ["ann"]}]}' > rooms.json
expect_refusal 'no such file or folder' "$PROGRAM" missing.json
expect_refusal "SENSOR_URL isn't set" env -u SENSOR_URL "$PROGRAM" rooms.json
"$PROGRAM" --help | grep -q usage
