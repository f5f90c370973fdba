#!/bin/sh
# Settles a project far larger than a real one with the built program, $PROGRAM: 100 products at
# 50 stations, 200 changes and 20 tests.
set -eu

python3 - > project.json <<'PYTHON'
import json

products = [f"product {n}" for n in range(100)]

def times(first_station):
    return {f"station {n}": first_station if n == 0 else 40 for n in range(50)}

def test(day, first_station):
    return {"date": f"2027-03-{day:02}", "measured": {p: times(first_station) for p in products}}

# Together the changes take the first station from 60 s to 72 s.
change = {
    "status": "approved",
    "effective": "2027-01-01",
    "added": {p: {"station 0": 0.06} for p in products},
}
print(json.dumps({
    "contract": {
        "price": 500000,
        "holdback": 50000,
        "pricing": {"per_point": 1000},
        "products": {p: {"quantity": 1000000, "guaranteed": times(60)} for p in products},
    },
    "changes": {f"CO-{n}": change for n in range(200)},
    "tests": [test(day, 80) for day in range(1, 20)] + [test(20, 72)],
}))
PYTHON

"$PROGRAM" project.json > statement
grep '^Money' statement | uniq > movements
diff - movements <<'EXPECTED'
Money: deduct 10,000.00
Money: nothing moves
Money: give back 10,000.00 to the holdback, then release 50,000.00 to the maker
EXPECTED

# Every test lists every change.
test "$(grep -c '^CO-[0-9]*  *yes$' statement)" -eq 4000
