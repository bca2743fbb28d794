#!/bin/sh
# Runs README.md's example with the built program, $PROGRAM, and checks that it prints what's shown.
# It runs in an empty folder.
set -eu

passages() { "$PROGRAM" "$@"; }

sed -n '/^```console$/,/^```$/p' "$(dirname "$0")/../README.md" | sed '1d; $d' > shown
grep -q '^\$ passages sync$' shown || { echo "the example wasn't found"; exit 1; }

mkdir empty
sed -n 's/^\$ //p' shown | while IFS= read -r command; do
  printf '$ %s\n' "$command"
  (cd empty && eval "$command")
done > printed 2>&1

diff shown printed
