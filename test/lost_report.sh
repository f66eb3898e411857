#!/bin/sh
# A report that can't be written has its own exit code, so it never passes for one that was read.
# No request is allowed, so nothing has to listen at the registers' addresses.
export NATIONAL_REGISTER_URL="http://127.0.0.1:$PORT/national"
export INTERNATIONAL_REGISTER_URL="http://127.0.0.1:$PORT/international"

message=$("$PROGRAM" --rules "$(dirname "$0")/../demo/rules.json" --class 11 \
  --national-requests 0 --international-requests 0 Kwiklite 2>&1 >/dev/full)
code=$?

case "$code $message" in
  "3 tooclose: the report was lost: "*) ;;
  *) echo "it exited with $code: $message"; exit 1 ;;
esac
