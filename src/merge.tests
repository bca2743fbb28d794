// In these tests, a slash ends each line.
import ./tests/helpers/wordings { Letter, arrangements, as_text, as_wording, wording_of }

fn combined(base: Str, ours: Str, theirs: Str) -> Text? {
  (b, o, t) = (as_wording(base), as_wording(ours), as_wording(theirs))
  merged = combine(b, o, t)
  expect combine(b, t, o) == merged
  merged.map(wording => as_text(wording))
}

test "edits to different lines combine, even neighboring ones" {
  expect combined("a/b/c/", "A/b/c/", "a/b/C/") == "A/b/C/"
  expect combined("a/b/c/", "A/b/c/", "a/B/c/") == "A/B/c/"
  expect combined("a/b/c/", "a/c/", "a/b/C/") == "a/C/"
  expect combined("a/b/", "a/new/b/", "A/B/") == "A/new/B/"
}

test "an edit that both made is made once" {
  expect combined("a/b/c/", "A/B/c/", "a/B/C/") == "A/B/C/"
  expect combined("get node/b/", "get node 20/new/b/", "get node/new/b/") == "get node 20/new/b/"
}

test "different edits to one line conflict" {
  expect combined("a/b/", "a/B/", "a/X/") is none
  expect combined("a/b/", "a/", "a/X/") is none
  expect combined("a/b/", "a/b/c/", "a/b/d/") is none
  expect combined("", "a/", "b/") is none
}

test "an edit to a line that the other side moved conflicts" {
  expect combined("a/b/c/d/", "b/c/d/a/", "A/b/c/d/") is none
}

test "a line that one side moved, and the other deleted or moved elsewhere, conflicts" {
  expect combined("a/b/c/d/", "b/c/d/a/", "b/c/a/d/") is none
  expect combined("a/b/c/d/", "b/c/d/a/", "b/c/d/") is none
}

test "a line may be moved by one side or alike by both, and be added by each" {
  expect combined("a/b/c/d/", "b/c/d/a/", "a/b/C/d/") == "b/C/d/a/"
  expect combined("a/b/c/d/", "b/c/d/a/", "b/C/d/a/") == "b/C/d/a/"
  expect combined("a/b/c/", "a/make/b/c/", "a/b/c/make/") == "a/make/b/c/make/"
  expect combined("a//b/c/d/", "a/b/c//d/", "a/b/c/d//") == "a/b/c//d//"
}

test "the blank lines and fences of a guide don't confuse it" {
  expect combined(
    "Get://```/fetch/```//Run://```/go/```/",
    "Get://```/fetch/```//Build://```/make/```//Run://```/go/```/",
    "Get://```/fetch -a/```//Run://```/go -v/```/",
  ) == "Get://```/fetch -a/```//Build://```/make/```//Run://```/go -v/```/"
}

type Edit = keep | reword | delete | add_before

fn edited_line(at: Int, change: Edit) -> Text {
  line = "step {at} of{at} many{at}"
  match change {
    :keep => "{line}/"
    :reword => "{line} now/"
    :delete => ""
    :add_before => "new{at}/{line}/"
  }
}

test "edits that are shared out between two sides all come back" (edits: List<(Edit, Bool)>) {
  var base = "", ours = "", theirs = "", both = ""
  for at, (change, is_ours) in edits {
    // A deletion and an addition with nothing between them would be a rewording.
    gap = if change is :delete { "gap {at}/" } else { "" }
    base += edited_line(at, :keep) + gap
    ours += edited_line(at, if is_ours { change } else { :keep }) + gap
    theirs += edited_line(at, if is_ours { :keep } else { change }) + gap
    both += edited_line(at, change) + gap
  }

  expect combined(base, ours, theirs) == both
}

test "no new line is dropped and none is invented, even among repeated lines" (
  base: List<Letter>,
  ours: List<Letter>,
  theirs: List<Letter>,
) {
  (before, after) = (wording_of(base), wording_of(ours))
  expect slots(lines_of(before), lines_of(after)).flat_map(slot => slot.join("")) == after

  merged = combine(wording_of(base), wording_of(ours), wording_of(theirs)) else return
  expect (ours + theirs).all(letter => base.has(letter) or merged.has(letter))
  expect merged.all(byte => byte == '\n' or (ours + theirs).any(letter => letter == byte))
}

test "however two sides move and delete lines, what's combined has those that both kept, once" {
  sides = arrangements("abcd").map(letters => as_text(wording_of(letters)))
  ours = each(sides)
  for theirs in sides {
    merged = combined("a/b/c/d/", ours, theirs) else continue
    for line in ["a/", "b/", "c/", "d/"] {
      expect merged.count(line) == min(ours.count(line), theirs.count(line))
    }
  }
}

type Fate = kept | reworded | deleted

// What became of a line, and whether one was added above it.
data Row { fate: Fate, has_new_line: Bool }
type Rows = List<Row> where it.size <= 8

// The lines have some words in common, but each is closest to its own rewording.
test "a reworded line is lined up with what it was, whatever is deleted or added around it" (
  rows: Rows,
) {
  (common, own) = each(("", "step"), ("run the big old ", "step"), ("запустите ", "шаг"))
  var base = List<Text>(), edited = List<Text>(), expected = List<(Int, Text)>()
  for at, row in rows {
    line: Text = "{common}{own}{at} {at}{own} {at}\n"
    base.push(line)
    if row.has_new_line { edited.push("{common}new{at}\n") }
    if row.fate is :deleted { continue }

    now = if row.fate is :kept { line } else { line.replace(" {at}\n", ", and so on.\n") }
    edited.push(now)
    expected.push((at, now))
  }

  found = slots(base.map(line => line.bytes), edited.map(line => line.bytes))
  for (at, now) in expected { expect found[2 * at + 1] == [now.bytes] }
}
