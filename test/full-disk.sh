#!/bin/sh
# Output that can't be written mustn't look like a success.
set -eu

if [ ! -c /dev/full ]; then
  echo "this system has no /dev/full" > "$SKIP_FILE"
  exit 0
fi

status=0
"$PROGRAM" - > /dev/full 2> errors <<'JSON' || status=$?
{
  "contract": {
    "price": 500000,
    "holdback": 50000,
    "pricing": { "per_point": 1000 },
    "products": { "door": { "quantity": 1, "guaranteed": { "weld": 60 } } }
  }
}
JSON

test "$status" -eq 3
grep -q '^settle: the output is incomplete' errors

status=0
"$PROGRAM" --help > /dev/full 2> errors || status=$?
test "$status" -eq 3
grep -q '^settle: the output is incomplete' errors
