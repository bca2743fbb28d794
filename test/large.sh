#!/bin/sh
# Runs the built program, $PROGRAM, on a large tree and a long passage. It runs in an empty folder.
set -eu

fail() { echo "$*"; exit 1; }

# passage LINES
passage() { echo '# passage:begin steps'; seq -f '# step %g of many' "$1"; echo '# passage:end steps'; }

# There are 200 copies among 10,000 other files, and one is at the end of 40 MB of other text.
for folder in $(seq 200); do
  mkdir -p tree/$folder
  (cd tree/$folder && seq 50 | xargs touch)
  passage 30 > tree/$folder/guide
done
{ seq 5000000; passage 30; } > tree/1/guide
"$PROGRAM" -C tree sync
sed -i 's/step 3 of/step three of/' tree/7/guide
"$PROGRAM" -C tree sync > out
test "$(grep -l 'step three' tree/*/guide | wc -l)" = 200 || fail "the edit didn't reach every copy"
test "$(head -n 5000000 tree/1/guide | cksum)" = "$(seq 5000000 | cksum)" || fail "other text changed"

# Two edits of 25,000 lines each meet in the middle of one passage.
mkdir long
for name in a b c; do passage 50000 > long/$name; done
"$PROGRAM" -C long sync
sed -i '2,25001s/many/some/' long/a
sed -i '25002,50001s/many/some/' long/b
"$PROGRAM" -C long sync > out
for name in a b c; do
  passage 50000 | sed 's/many/some/' | cmp - long/$name
done

# The first half is edited again, and an old buffer then adds a step after each line of the second.
sed -i '2,25001s/some/few/' long/a
"$PROGRAM" -C long sync > out
add_steps() { sed '25002,50001{p;s/of some/again/}'; }
passage 50000 | sed 's/many/some/' | add_steps > long/b
"$PROGRAM" -C long sync > out
grep -q 'b was edited in an old buffer' out || fail "the old buffer wasn't recognized: $(cat out)"
for name in a b c; do
  passage 50000 | sed 's/many/some/; 2,25001s/some/few/' | add_steps | cmp - long/$name
done

# Two copies clash at 25,000 lines, while the third deletes a line and rewords the rest.
mkdir clashing
for name in a b c; do passage 50000 > clashing/$name; done
"$PROGRAM" -C clashing sync
sed -i '2,25001s/many/some/' clashing/a
sed -i '2,25001s/many/few/' clashing/b
sed -i '25002,50000s/many/all/; 50001d' clashing/c
"$PROGRAM" -C clashing clashes steps > out || test $? = 1
test "$(grep -c '^Clash' out)" = 25000 || fail "expected 25,000 clashes: $(head out)"
"$PROGRAM" -C clashing resolve steps $(yes 'a b' | head -n 12500) > out
for name in a b c; do
  passage 49999 | sed '25002,$s/many/all/; 2~2s/many/some/; s/many/few/' | cmp - clashing/$name
done

# Two copies move 20,000 identical lines to the end, and one adds a line after them.
mkdir repeated
same() { yes '# the same' | head -n 20000; }
moved() { passage 21000 | sed '$d'; same; echo "$1" | sed '/^$/d'; echo '# passage:end steps'; }
for name in a b; do { echo '# passage:begin steps'; same; passage 21000 | sed 1d; } > repeated/$name; done
"$PROGRAM" -C repeated sync
moved '' > repeated/a
moved '# one more' > repeated/b
"$PROGRAM" -C repeated resolve steps b > out
moved '# one more' | cmp - repeated/a

# One copy deletes the first of 50,000 lines, rewords the rest in two ways and adds one. Nearly any
# line could be a rewording of any other. Another copy adds a line in the middle.
mkdir shifted
for name in a b; do passage 50000 > shifted/$name; done
"$PROGRAM" -C shifted sync
shift_steps() { sed '2d; /^# step/{1~2s/many/some/; s/many/many more/}; $i# the end'; }
passage 50000 | shift_steps > shifted/a
sed -i '/step 25000 of/i# back up' shifted/b
"$PROGRAM" -C shifted sync > out
passage 50000 | shift_steps | sed '/step 25000 of/i# back up' | cmp - shifted/a

# A wording of 50,000 lines is forgotten, and is then recognized in an old buffer.
mkdir forgetting
for name in a b c; do passage 50000 > forgetting/$name; done
"$PROGRAM" -C forgetting sync
sed -i '2,50000s/many/some/' forgetting/a
"$PROGRAM" -C forgetting sync > out
"$PROGRAM" -C forgetting forget steps 1 > out
if grep -rq 'step 49999 of many' forgetting/.passages; then fail "a forgotten line was kept"; fi
passage 50000 | sed '50001s/many/all/' > forgetting/b
"$PROGRAM" -C forgetting sync > out
for name in a b c; do
  passage 50000 | sed '50001s/many/all/; s/many/some/' | cmp - forgetting/$name
done

# A fresh edit is measured against all of those masks, and spreads.
sed -i '2s/some/few/' forgetting/c
"$PROGRAM" -C forgetting sync > out
cmp forgetting/a forgetting/c

# That file's old buffer is older than its own edit, and so isn't recognized. It waits.
passage 50000 | sed '50001s/many/most/' > forgetting/c
if "$PROGRAM" -C forgetting sync > out; then fail "forgotten lines spread"; fi
grep -q 'c:1  went back' out || fail "the save didn't wait: $(cat out)"
cmp forgetting/a forgetting/b

# One copy reverses 50,000 lines, and another adds one among them.
mkdir reversed
for name in a b; do passage 50000 > reversed/$name; done
"$PROGRAM" -C reversed sync
{ passage 1 | sed 1q; passage 50000 | sed '1d; $d' | tac; passage 1 | sed '$!d'; } > reversed/a
sed -i '/step 25000 of/i# back up' reversed/b
"$PROGRAM" -C reversed clashes steps > out || test $? = 1
test "$(grep -c '^Clash' out)" = 1 || fail "expected one clash: $(head out)"

# One copy deletes 40,000 lines, and another adds one among them.
mkdir stranded
for name in a b; do passage 50000 > stranded/$name; done
"$PROGRAM" -C stranded sync
sed -i '5001,45000d' stranded/a
sed -i '/step 25000 of/i# back up' stranded/b
"$PROGRAM" -C stranded clashes steps > out || test $? = 1
test "$(grep -c '^Clash' out)" = 1 || fail "expected one clash: $(head out)"

# A copy that began empty keeps a fifth of 50,000 lines. It then moves 5,000 new ones to the top.
mkdir fresh
passage 50000 > fresh/a
passage 0 > fresh/b
"$PROGRAM" -C fresh sync > out
passage 10000 > fresh/b
"$PROGRAM" -C fresh sync > out
passage 10000 | cmp - fresh/a
passage 15000 > fresh/a
"$PROGRAM" -C fresh sync > out
rotated() { passage 15000 | sed '2,10001d; $d'; passage 10000 | sed 1d; }
rotated > fresh/b
"$PROGRAM" -C fresh sync > out
rotated | cmp - fresh/a
