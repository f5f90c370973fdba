#!/bin/sh
# Settles a log far longer than a real one with the built program, $PROGRAM: 100 products at 50
# stations, with 300 cycles at each, and then 99 partial retests.
set -eu

python3 - > project.json <<'PYTHON'
import json

products = [f"product {n}" for n in range(100)]

def log(mean):
    return [mean - 1, mean + 1, {"seconds": mean + 300, "customer_stop": 300}] * 100

def stations(first, others):
    return {f"station {n}": first if n == 0 else others for n in range(50)}

def retest(measured):
    return {"date": "2027-03-02", "partial": True, "measured": measured}

first = {"date": "2027-03-01", "measured": {p: stations(log(75), log(40)) for p in products}}
print(json.dumps({
    "contract": {
        "price": 500000,
        "holdback": 50000,
        "pricing": {"per_point": 1000},
        "min_cycles": 300,
        "products": {p: {"quantity": 1000000, "guaranteed": stations(60, 40)} for p in products},
    },
    "tests": [first] + [retest({})] * 98 + [retest({p: {"station 0": log(60)} for p in products})],
}))
PYTHON

"$PROGRAM" project.json > statement
grep '^Money' statement | uniq > movements
diff - movements <<'EXPECTED'
Money: deduct 20,000.00
Money: nothing moves
Money: give back 20,000.00 to the holdback, then release 50,000.00 to the maker
EXPECTED

# Every station has a row in every test, and only the last test's repairs aren't from the first.
test "$(grep -c ' 300  *30000 s  *1$' statement)" -eq 499900
test "$(grep -c ' 300  *30000 s  *100$' statement)" -eq 100
