#!/bin/sh
# Drops all that it can of a log far longer than a real one with the built program, $PROGRAM: two
# million and one cycles at one station, which a second test carries.
set -eu

python3 - > project.json <<'PYTHON'
import json

# The jams go first, and then the first 500,000 cycles of 61 s, which are those that have a stop.
log = [{"seconds": 361, "customer_stop": 300}, 59, 180] * 500000
log += [61] * 499999 + [{"seconds": 68, "customer_stop": 7}, 60]
print(json.dumps({
    "contract": {
        "price": 500000,
        "holdback": 50000,
        "pricing": {"per_point": 1000},
        "min_cycles": 1000000,
        "drop_longest": 1000000,
        "products": {"door": {"quantity": 1, "guaranteed": {"weld": 60}}},
    },
    "tests": [
        {"date": "2027-03-01", "measured": {"door": {"weld": log}}},
        {"date": "2027-03-02", "partial": True, "measured": {}},
    ],
}))
PYTHON

"$PROGRAM" project.json > statement
grep -A 1 'Dropped' statement | grep '^door' | tr -s ' ' > rows
diff - rows <<'EXPECTED'
door weld 60 s 1000001 1000000 7 s 1
door weld 60 s 1000001 1000000 7 s 1
EXPECTED
