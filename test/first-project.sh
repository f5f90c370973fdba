#!/bin/sh
# Runs README.md's first project with the built program, $PROGRAM, and expects the statement that
# README.md shows.
set -eu

library=$(cd "$(dirname "$0")/.." && pwd)

# Prints README.md's block of that language.
block() {
  sed -n "/^\`\`\`$1\$/,/^\`\`\`\$/p" "$library/README.md" | grep -v '^```'
}

block json | diff - "$library/examples/one-door.json"
"$PROGRAM" "$library/examples/one-door.json" > printed
block text | diff - printed
