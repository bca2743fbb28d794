#!/bin/sh
# Times the built program, $PROGRAM, on a passage with a long history, in several scripts. It runs in
# an empty folder.
set -eu

fail() { echo "$*"; exit 1; }

# guide LETTERS SAVES LINES has 40 lines of 12 words. SAVES words have been changed, one at a time,
# and then LINES lines have been rewritten.
guide() {
  awk -v letters="$1" -v saves="$2" -v lines="$3" '
    function below(n) { seed = seed * 16807 % 2147483647; return seed % n }
    function word(  text, left) {
      for (left = 4 + below(6); left > 0; left--) text = text letter[1 + below(count)]
      return text
    }
    BEGIN {
      seed = 1; count = split(letters, letter, " ")
      for (at = 0; at < 480; at++) words[at] = word()
      while (saves-- > 0) { at = below(480); words[at] = word() }
      for (at = 0; at < 12 * lines; at++) words[(int(at / 12) * 7 + 3) % 40 * 12 + at % 12] = word()
      print "<!-- passage:begin s -->"
      for (at = 0; at < 480; at++) printf "%s%s", words[at], (at % 12 == 11 ? "\n" : " ")
      print "<!-- passage:end s -->"
    }'
}

guides=$(seq 12)

# make_history FOLDER LETTERS
make_history() {
  mkdir "$1"
  for name in $guides; do guide "$2" 0 0 > "$1/$name"; done
  for saves in $(seq 0 300); do
    guide "$2" "$saves" 0 > "$1/1"
    "$PROGRAM" -C "$1" sync > /dev/null
  done
  guide "$2" 300 1 > "$1/2"
  "$PROGRAM" -C "$1" sync > /dev/null
}

# time_sync FOLDER LETTERS LINES NAMES rewrites lines in those guides, in a copy of the folder. It
# prints the milliseconds of processor time, which other work on the machine doesn't add to.
time_sync() {
  rm -rf trial
  cp -a "$1" trial
  guide "$2" 300 $((1 + $3)) > saved
  for name in $4; do cp saved "trial/$name"; done
  ("$PROGRAM" -C trial sync > out; times > spent)
  for name in $guides; do cmp saved "trial/$name" >&2; done
  awk -F '[ms ]' 'NR == 2 { print int(($1 * 60 + $2) * 1000) }' spent
}

latin='a b c d e f g h i k l m n o p r s t u v'
russian='а б в г д е ж з и к л м н о п р с т у ф'
make_history latin "$latin" &
make_history russian "$russian" &
wait

usual=$(time_sync latin "$latin" 1 "$guides")
took=$(time_sync russian "$russian" 1 "$guides")
test "$took" -le $((3 * usual + 500)) || fail "a pull took $took ms in Russian, and $usual in Latin"
