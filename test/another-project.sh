#!/bin/sh
# Adds the library to a new project, as its users do, and runs README.md's program there.
set -eu

library=$(cd "$(dirname "$0")/.." && pwd)

stet new caller tool empty > /dev/null
cd caller
stet add "$library" owner/robot_line
sed -n '/^```stet$/,/^```$/p' "$library/README.md" | grep -v '^```' > src/main.stet
stet run src/main.stet < "$library/examples/body-shop.json" > printed

diff - printed <<'EXPECTED'
2027-03-01: 10.0000% short, deduct 90000.00
2027-04-12: 0.0000% short, deduct 0.00
The price is now 2000000.00
EXPECTED
