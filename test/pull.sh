#!/bin/sh
# Times the built program, $PROGRAM, on a passage with a long history, in several scripts. It runs in
# an empty folder.
set -eu

fail() { echo "$*"; exit 1; }

# In UTF-8 these have one, two, three and three bytes.
letters_of() {
  case $1 in
    Latin) echo a b c d e f g h i k l m n o p r s t u v ;;
    Russian) echo а б в г д е ж з и к л м н о п р с т у ф ;;
    Hindi) echo क ख ग घ च छ ज झ ट ठ ड ढ त थ द ध न प ब म ;;
    Chinese) echo 安 装 节 点 运 行 测 试 登 录 部 署 服 务 器 清 除 缓 存 库 ;;
  esac
}

# guide SCRIPT SAVES LINES has 40 lines of 12 words. SAVES words have been changed, one at a time,
# and then LINES lines have been rewritten.
guide() {
  awk -v letters="$(letters_of "$1")" -v saves="$2" -v lines="$3" '
    function below(n) { seed = seed * 16807 % 2147483647; return seed % n }
    function word(  text, left) {
      for (left = 4 + below(6); left > 0; left--) text = text letter[1 + below(count)]
      return text
    }
    BEGIN {
      seed = 1; count = split(letters, letter, " ")
      for (at = 0; at < 480; at++) words[at] = word()
      while (saves-- > 0) { at = below(480); words[at] = word() }
      for (at = 0; at < 12 * lines; at++) words[(int(at / 12) * 7 + 3) % 40 * 12 + at % 12] = word()
      print "<!-- passage:begin s -->"
      for (at = 0; at < 480; at++) printf "%s%s", words[at], (at % 12 == 11 ? "\n" : " ")
      print "<!-- passage:end s -->"
    }'
}

guides=$(seq 12)

# make_history SCRIPT
make_history() {
  mkdir "$1"
  for name in $guides; do guide "$1" 0 0 > "$1/$name"; done
  for saves in $(seq 0 300); do
    guide "$1" "$saves" 0 > "$1/1"
    "$PROGRAM" -C "$1" sync > /dev/null
  done
  guide "$1" 300 1 > "$1/2"
  "$PROGRAM" -C "$1" sync > /dev/null
}

# time_sync SCRIPT LINES NAMES rewrites lines in those guides, in a copy of that history. It
# prints the milliseconds of processor time, which other work on the machine doesn't add to.
time_sync() {
  rm -rf trial
  cp -a "$1" trial
  guide "$1" 300 $((1 + $2)) > saved
  for name in $3; do cp saved "trial/$name"; done
  ("$PROGRAM" -C trial sync > out; times > spent)
  for name in $guides; do cmp saved "trial/$name" >&2; done
  awk -F '[ms ]' 'NR == 2 { print int(($1 * 60 + $2) * 1000) }' spent
}

others='Russian Hindi Chinese'
for script in Latin $others; do make_history $script & done
wait
for script in Latin $others; do
  "$PROGRAM" -C $script history s | grep -q '^Wording 302,' || fail "the history in $script is short"
done

# compare WHAT LINES NAMES
compare() {
  usual=$(time_sync Latin "$2" "$3")
  for script in $others; do
    took=$(time_sync $script "$2" "$3")
    test "$took" -le $((3 * usual + 500)) || fail "$1 took $took ms in $script, and $usual in Latin"
  done
}

compare "a pull of one line" 1 "$guides"
compare "a pull of three lines" 3 "$guides"
compare "one guide's edit" 1 12
