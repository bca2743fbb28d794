#!/bin/sh
# Tests the built program, $PROGRAM, on real files. It runs in an empty folder.
set -eu

fail() { echo "$*"; exit 1; }

# guide WORDING
guide() { printf 'Intro\n<!-- passage:begin setup -->\n%s\n<!-- passage:end setup -->\n' "$1"; }

mkdir docs elsewhere
guide one > docs/a.md
guide one > docs/b.md

# Links and named pipes are passed over.
guide other > elsewhere/c.md
ln -s ../elsewhere/c.md docs/link.md
ln -s ../elsewhere docs/linked
ln -s ../elsewhere/c.md docs/.gitignore
mkfifo docs/pipe
"$PROGRAM" -C docs status > out
grep -q '2 copies, in step' out || fail "expected two copies: $(cat out)"

# So is a file that's still being written.
exec 3>> docs/b.md
if "$PROGRAM" -C docs status > out; then fail "a file that's open wasn't listed"; fi
grep -q 'b.md: left alone: another program is still writing it' out || fail "$(cat out)"
exec 3>&-

# A decision waits for a save in place, however much of the file it has written so far.
mkdir saving
for name in a b c; do guide one > saving/$name; done
"$PROGRAM" -C saving sync
guide two > saving/a
guide three > saving/b
if "$PROGRAM" -C saving sync > out; then fail "there was no conflict"; fi
for size in $(seq 0 "$(guide three | wc -c)"); do
  exec 3> saving/b
  guide three | head -c "$size" >&3
  if "$PROGRAM" -C saving keep setup > out 2>&1; then fail "keep was accepted after $size bytes"; fi
  grep -q 'b: left alone: another program is still writing it' out || fail "$(cat out)"
  exec 3>&-
done

"$PROGRAM" -C saving sync > out || test $? = 1
guide one | cmp -s - saving/c || fail "the wording that wasn't chosen spread: $(cat out)"
