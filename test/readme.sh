#!/bin/sh
# Runs README.md's example with the built program, $PROGRAM, and compares what it shows.
set -eu

project=$(cd "$(dirname "$0")/.." && pwd)
cp -r "$project/example" .
mkdir tmp
ln -s "$PROGRAM" tmp/reconcile

sed -n '/^```console$/,/^```$/p' "$project/README.md" | grep -v '^```' > session
sed -n 's/^\$ //p' session > commands
test -s commands
sh -e commands > printed

# The README lines up its columns with spaces.
grep -v '^\$ ' session | tr -s ' ' > expected
tr '\t' ' ' < printed | tr -s ' ' | diff expected -
