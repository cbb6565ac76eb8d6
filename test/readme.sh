#!/bin/sh
# Runs the commands that README.md shows, and compares what they print with its blocks of text.
set -eu

project=$(cd "$(dirname "$0")/.." && pwd)

# Runs README.md's nth call of the command, from the project's folder.
run_example() {
  arguments=$(sed -n 's|^    tmp/main ||p' "$project/README.md" | sed -n "$1p")
  (cd "$project" && "$PROGRAM" $arguments)
}

# Prints README.md's nth block of text.
block() {
  awk -v wanted="$1" '/^```/ { fences++; next } fences == 2 * wanted - 1' "$project/README.md"
}

run_example 1 > out
block 1 | diff - out

run_example 2 > out
{ block 1; echo; block 2; } | diff - out
