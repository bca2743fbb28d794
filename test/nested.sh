#!/bin/sh
# Runs the built program, $PROGRAM, on a folder and on one inside it at once. It runs in an empty
# folder.
set -eu

fail() { echo "$*"; exit 1; }

# guide NAME WORDING
guide() { printf 'All about %s\npassage:begin setup\n%s\npassage:end setup\n' "$@"; }

# race NAME...: edits the first of these guides again and again.
race() {
  rm -rf docs .passages
  mkdir -p docs/guides
  for name; do guide "$name" 'node 0' > "$name"; done
  "$PROGRAM" sync
  "$PROGRAM" -C docs sync

  for version in $(seq 20); do
    guide "$1" "node $version" > "$1"

    # Each may list a file that the other has just updated, until it runs again.
    { "$PROGRAM" -C docs sync > /dev/null || test $? = 1; } &
    "$PROGRAM" sync > /dev/null || test $? = 1
    wait $!
    "$PROGRAM" sync > out || fail "$(cat out)"
    "$PROGRAM" -C docs sync > out || fail "$(cat out)"

    for name; do
      guide "$name" "node $version" | cmp -s - "$name" || fail "$name now says: $(cat "$name")"
    done
  done
}

race $(seq -f docs/%g 15) $(seq -f docs/guides/%g 15)

# Here neither run holds the guides' folder as its own top one.
race $(seq -f docs/guides/%g 30)
