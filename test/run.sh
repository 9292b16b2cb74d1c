#!/bin/sh
# Tests the output and exit codes of the built program, $PROGRAM. It runs in an empty folder.
set -eu
. "$(dirname "$0")/helpers.sh"

expect_text() {
  grep -qF -- "$2" "$1" || { echo "expected '$2' in $1, but got: $(cat "$1")"; exit 1; }
}

# README.md has to show all of this file, indented as a block.
expect_in_readme() {
  case $(cat "$example/../README.md") in
    *"$(sed 's/^./    &/' "$1")"*) ;;
    *) echo "README.md doesn't show $1 as it is: $(cat "$1")"; exit 1 ;;
  esac
}

example=$(dirname "$0")/../example
for file in "$example"/*.csv; do expect_in_readme "$file"; done

expect_exit 1 "$PROGRAM" "$example/reels.csv" "$example/orders.csv" --machines 2
expect_text out 'Cut 5 of 7 wires in 4 batches, in 0:09:04.850.'
expect_in_readme out

expect_exit 1 "$PROGRAM" "$example/reels.csv" "$example/orders.csv" --machines 2 \
  --crib "$example/crib.csv"
expect_text out '0:04:45.875  return right applicator spade'
expect_text out 'Cut 5 of 7 wires in 4 batches, in 0:09:05.150.'

expect_exit 1 "$PROGRAM" "$example/reels.csv" "$example/orders.csv" --machines 2 \
  --crib "$example/crib.csv" --fitted "$example/fitted.csv"
expect_text out '0:00:00.000  return right applicator pin'
expect_text out 'Cut 5 of 7 wires in 4 batches, in 0:09:05.075.'

expect_exit 2 "$PROGRAM" missing "$example/orders.csv"
expect_text err 'no such file or folder'

expect_exit 0 "$PROGRAM" --help
expect_text out usage

if [ -w /dev/full ]; then
  expect_exit 3 sh -c '"$@" > /dev/full' sh "$PROGRAM" "$example/reels.csv" "$example/orders.csv"
  expect_text err 'the report is incomplete'
fi
