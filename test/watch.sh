#!/bin/sh
# Tests the built program, $PROGRAM, as a watcher of real files. It runs in an empty folder.
set -eu

fail() { echo "$*"; cat log; exit 1; }

# wait_for TEST...: waits up to thirty seconds for the test to pass.
wait_for() {
  for _ in $(seq 300); do
    if "$@"; then return; fi
    sleep 0.1
  done
  fail "still not true: $*"
}

# guide LINE LINE, and script LINE LINE
guide() { printf 'Intro\n<!-- passage:begin setup -->\n%s\n%s\n<!-- passage:end setup -->\n' "$@"; }
script() { printf '#!/bin/sh\n  # passage:begin setup\n  # %s\n  # %s\n  # passage:end setup\nls' "$@"; }

# has FILE KIND LINE LINE
has() { file=$1; shift; "$@" | cmp -s - "$file"; }

mkdir -p docs/guides
guide 'Get node 18.' 'Run it.' > docs/a.md
guide 'Get node 18.' 'Run it.' > docs/guides/b.md
script 'Get node 18.' 'Run it.' > docs/c.sh
chmod 750 docs/c.sh

"$PROGRAM" -C docs watch > log 2>&1 &
watcher=$!
trap 'kill $watcher 2> /dev/null || true' EXIT
wait_for test -e docs/.passages/memory

# A save by renaming a new file, as most editors do.
sed -i 's/18/20/' docs/a.md
wait_for has docs/c.sh script 'Get node 20.' 'Run it.'
wait_for has docs/guides/b.md guide 'Get node 20.' 'Run it.'
test "$(stat -c %a docs/c.sh)" = 750 || fail "the script lost its mode"

# A slow save in place, from an old buffer.
{ guide 'Get node 18.' 'Run it twice.' | head -n 3; sleep 0.5; guide '' 'Run it twice.' | tail -n 2; } \
  > docs/guides/b.md
wait_for has docs/a.md guide 'Get node 20.' 'Run it twice.'
wait_for has docs/c.sh script 'Get node 20.' 'Run it twice.'
wait_for has docs/guides/b.md guide 'Get node 20.' 'Run it twice.'

# A folder is renamed, and a file in it goes back to the first wording.
mv docs/guides docs/manuals
guide 'Get node 18.' 'Run it.' > docs/manuals/b.md
wait_for grep -q 'manuals/b.md:2  went back to an earlier wording' log
has docs/a.md guide 'Get node 20.' 'Run it twice.' || fail "an old wording spread"
"$PROGRAM" -C docs confirm setup > /dev/null
has docs/c.sh script 'Get node 18.' 'Run it.' || fail "the confirmed wording didn't spread"

# Lines are added to one file as fast as they can be, while edits spread into it.
for count in $(seq 400); do echo "line $count" >> docs/manuals/b.md; sleep 0.005; done &
appender=$!
for version in 31 32 33 34 35 36; do
  sed -i "s/node [0-9]*/node $version/" docs/a.md
  "$PROGRAM" -C docs sync > /dev/null || test $? = 1
  sleep 0.2
done
wait $appender
wait_for grep -q 'node 36' docs/manuals/b.md
cat docs/manuals/b.md docs/manuals/.passages-draft-* 2> /dev/null | grep '^line' | sort -u > kept
test "$(wc -l < kept)" = 400 || fail "only $(wc -l < kept) of 400 lines were kept"

kill -TERM $watcher
status=0
wait $watcher || status=$?
test $status = 143 || fail "SIGTERM ended it with $status"

# The watcher stops if its folder goes away.
"$PROGRAM" -C docs watch > log 2>&1 &
watcher=$!
wait_for grep -q Watching log
mv docs moved
wait_for grep -q 'the folder was moved or removed' log
