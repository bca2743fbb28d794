// In these tests, a slash ends each line, and the copies are named 0, 1 and so on.
import ./tests/helpers/wordings { Letter, Touch, as_text, as_wording, touched_line, wording_of }

fn places_of(agreed: Wording, edits: [Edit]) -> List<Place> {
  editors = List.filled_by(edits.size, at => {
    Sighting { path: "{at}", line_number: 1, wording: edits[at].wording }
  })

  places(agreed, edits, editors)
}

// The passage with its edits made, and each clash as `[agreed 0:version 1:version]`. Each of
// `edits` is a base, and what was made of it.
fn outline_from(agreed: Str, edits: [(Str, Str)]) -> Text {
  made = edits.map(((base, saved)) => Edit { base: as_wording(base), wording: as_wording(saved) })
  var text = ""
  for place in places_of(as_wording(agreed), made) {
    if place.is_clash() {
      versions = place.versions.map(version => " {version.path}:{as_text(version.wording)}")
      text += "[{as_text(place.agreed)}{versions.join("")}]"
    } else {
      text += as_text(place.versions.first()?.wording else place.agreed)
    }
  }

  text
}

fn outline(agreed: Str, edits: [Str]) -> Text {
  outline_from(agreed, edits.map(text => (agreed, text)))
}

test "a clash is a line that's changed or deleted differently, or a gap that's filled differently" {
  expect outline("a/b/c/", ["A/b/c/", "X/b/C/", "A/B/c/"]) == "[a/ 0:A/ 1:X/ 2:A/]B/C/"
  expect outline("a/b/c/", ["a/c/", "a/B/c/"]) == "a/[b/ 0: 1:B/]c/"
  expect outline("a/", ["n/a/x/", "m/a/x/y/"]) == "[ 0:n/ 1:m/]a/[ 0:x/ 1:x/y/]"
}

test "neighboring lines and gaps are separate clashes" {
  expect outline("a 0/b 0/", ["a 1/x/b 1/", "a 2/y/b 2/"])
    == "[a 0/ 0:a 1/ 1:a 2/][ 0:x/ 1:y/][b 0/ 0:b 1/ 1:b 2/]"
}

test "edits that are alike, or are at different places, don't clash" {
  expect outline("a/b/c/", ["A/c/n/", "A/b/c/n/"]) == "A/c/n/"
  expect outline("a/b/c/", ["a/c/", "a/n/b/c/", "a/c/"]) == "a/n/c/"
  expect outline("a/b/", []) == "a/b/"
}

test "an old buffer counts only for what it edited" {
  (before, agreed) = ("a/b/c/d/", "new/a/B/d/")
  expect outline_from(agreed, [(before, "a/b/c/D/"), (agreed, "new/a/X/d/")]) == "new/a/X/D/"
  expect outline_from(agreed, [(before, "a/b/c/D/"), (agreed, "new/a/B/X/")])
    == "new/a/B/[d/ 0:D/ 1:X/]"

  // It made the same change as the one that spread.
  expect outline_from(agreed, [(before, "A/B/d/"), (agreed, "new/a/X/d/")]) == "new/A/X/d/"
}

test "an old buffer clashes with a change that has spread" {
  expect outline_from("A/b/", [("a/b/", "X/B/")]) == "[A/ 0:X/]B/"
  expect outline_from("A/b/", [("a/b/", "b/")]) == "[A/ 0:]b/"
  expect outline_from("a/x/y/", [("a/", "a/n/")]) == "a/[x/y/ 0:n/]"
  expect outline_from("A/b/", [("a/b/", "X/b/"), ("A/b/", "X/b/")]) == "[A/ 0:X/ 1:X/]b/"
}

test "an edit among the lines that an old buffer clashes with is in that clash" {
  agreed = "a/x/y/z/"
  old_buffer = ("a/z/", "a/n/z/")
  expect outline_from(agreed, [(agreed, "a/x/Y/z/"), old_buffer, (agreed, "a/x/m/y/z/")])
    == "a/[x/y/ 0:x/Y/ 1:n/ 2:x/m/y/]z/"
  expect outline_from(agreed, [old_buffer, ("a/x/z/", "a/x/m/z/")]) == "a/[x/y/ 0:n/ 1:x/m/]z/"
  expect outline_from(agreed, [old_buffer, (agreed, "a/m/x/y/o/z/")]) == "a/m/[x/y/ 0:n/]o/z/"
}

test "each deleted line that an old buffer rewords is a clash" {
  before = "a/b 0/c 0/z/"
  expect outline_from("a/z/", [(before, "a/b 1/c 1/new/z/"), (before, "a/b 0/c 2/z/")])
    == "a/[ 0:b 1/][ 0:c 1/ 1:c 2/]new/z/"

  // A line that's added between the two would be left behind.
  expect is_one_clash("a/z/", [(before, "a/b 1/new/c 1/z/"), (before, "a/b 0/c 2/z/")])

  // Nothing says where among them the fresh edit's line goes.
  expect outline_from("a/z/", [(before, "a/b 1/c 1/z/"), ("a/z/", "a/new/z/")])
    == "a/[ 0:b 1/c 1/ 1:new/]z/"
}

fn is_one_clash(agreed: Str, edits: [(Str, Str)]) -> Bool {
  versions = List.filled_by(edits.size, at => " {at}:{edits[at].1}")
  outline_from(agreed, edits) == "[{agreed}{versions.join("")}]"
}

test "the whole passage is one clash if a moved line is also deleted, reworded or moved elsewhere" {
  (before, moved) = ("a/b/c/d/z/", "b/c/d/a/z 1/")
  other = each("b/c/d/", "b/c/a/d/", "A/b/c/d/", "b/c/d/new/") + each("z/", "z 2/")
  expect is_one_clash(before, [(before, moved), (before, "a/B/c/d/z/"), (before, other)])

  // Either of the two may have spread already.
  expect is_one_clash(moved, [(before, other)]) and is_one_clash(other, [(before, moved)])
}

test "the whole passage is one clash if a line is added in a stretch that's reordered" {
  (before, moved) = ("a/b/c/d/", "b/c/d/a/")
  added = each("n/a/b/c/d/", "a/b/n/c/d/", "a/b/c/d/n/")
  expect is_one_clash(before, [(before, moved), (before, added)])
  expect is_one_clash(moved, [(before, added)]) and is_one_clash(added, [(before, moved)])

  // An old buffer's other clash doesn't hide it.
  expect is_one_clash("{before}z/y 1/", [
    ("{before}z/y 0/", "{added}z/y 2/"),
    ("{before}z/y 1/", "{moved}z/y 1/"),
  ])
}

test "a move that nobody contests is kept" {
  expect outline("a/b/c/d/", ["b/c/d/a/", "b/C/d/a/", "a/b/X/d/"]) == "b/[c/ 1:C/ 2:X/]d/a/"
  expect outline("a/b/c/d/z/", ["b/c/d/a/z/", "a/b/c/d/z/n/"]) == "b/c/d/a/z/n/"
  expect outline("a//b/c/d/", ["a/b/c//d/", "a/b/c/d//"]) == "a/b/c//d//"
  expect outline_from("b/c/d/a/", [("a/b/c/d/", "a/B/c/d/"), ("b/c/d/a/", "b/c/d/A/")])
    == "B/c/d/A/"
}

test "the whole passage is one clash if the edits together delete every line" {
  expect outline("a/b/", ["a/", "b/"]) == "[a/b/ 0:a/ 1:b/]"
  expect outline("a//b/", ["a//", "/b/"]) == "[a//b/ 0:a// 1:/b/]"
  expect outline_from("a/", [("a/b/", "b/")]) == "[a/ 0:b/]"

  // Here an answer can leave a line.
  expect outline("a 0/b 0/", ["a 1/", "b 0/"]) == "[a 0/ 0:a 1/ 1:]"
}

test "the places make up the agreed wording and each edit of it, even among repeated lines" (
  agreed: List<Letter>,
  edits: List<(List<Letter>?, List<Letter>)>,
) {
  made = edits.map(((base, saved)) => {
    Edit { base: wording_of(base else agreed), wording: wording_of(saved) }
  })

  found = places_of(wording_of(agreed), made)
  expect found.flat_map(place => place.agreed) == wording_of(agreed)
  for at, change in made {
    own = found.flat_map(place => {
      place.versions.first_where(version => version.path == "{at}")?.wording else place.agreed
    })

    if change.base == wording_of(agreed) { expect own == change.wording }
    expect change.wording.all(byte => change.base.has(byte) or own.has(byte))
  }
}

test "two edits have a clash if they conflict, and otherwise give what a sync would" (
  base: List<Letter>,
  ours: List<Letter>,
  theirs: List<Letter>,
) {
  // Each letter is there once at most, so that there's no doubt about which line has moved.
  [b, o, t] = [base, ours, theirs].map(letters => wording_of(Set.of(letters).keys())) else return
  if is_blank(b) or is_blank(o) or is_blank(t) { return }

  (before, first, second) = (as_text(b), as_text(o), as_text(t))
  (text, synced) = if each(true, false) {
    made = [o, t].map(wording => Edit { base: b, wording })
    (outline(before, [first, second]), edits.combine_edits(b, made))
  } else {
    (
      outline_from(first, [(before, second)]),
      edits.combine_edits(o, [Edit { base: b, wording: t }]),
    )
  }

  if synced is some(merged) { expect text == as_text(merged) } else { expect text.has('[') }
}

test "a stretch reaches to the end if the line below it is deleted by the edit that reorders" {
  expect is_one_clash("d/a/b/", [("d/a/b/", "a/d/"), ("d/a/b/", "d/b/c/")])
}

// What a change that has spread, and then three copies, did to one line or one gap.
data Spot { is_gap: Bool, spread: Touch, touches: [Touch; 3] }
type Spots = List<Spot> where it.size <= 6

fn Spot.text(self, at: Int, touch: Touch) -> Text {
  if @is_gap and touch is :keep { "" } else { touched_line(at, touch) }
}

// A deletion and an addition with nothing between them would be a rewording.
fn Spot.framed(self, at: Int, text: Str) -> Text {
  if @is_gap { "above{at}/{text}below{at}/" } else { "{text}" }
}

fn written(spots: [Spot], touch_of: fn(Spot) -> Touch) -> Text {
  var text = ""
  for at, spot in spots { text += spot.framed(at, spot.text(at, touch_of(spot))) }
  text + "done/"
}

// A fresh edit starts from what has spread, in which a deleted line isn't there to be edited.
fn Spot.saved_by(self, who: Int, is_old_buffer: Bool) -> Touch {
  is_untouched = @touches[who] is :keep or (@spread is :delete and not @is_gap)
  if is_untouched and not is_old_buffer { @spread } else { @touches[who] }
}

// This knows which lines were really edited, and by whom.
test "the clashes are the spots that were edited differently, and every other edit is kept" (
  spots: Spots,
  is_old_buffer: [Bool; 3],
) {
  var expected = ""
  for at, spot in spots {
    (was, now) = (spot.text(at, :keep), spot.text(at, spot.spread))
    var versions = List<Text>(), listed = "", is_overtaken = false
    for who in 0..3 {
      text = spot.text(at, spot.saved_by(who, is_old_buffer[who]))
      if text == now or (is_old_buffer[who] and text == was) { continue }
      versions.push_unique(text)
      listed += " {who}:{text}"
      if is_old_buffer[who] and now != was { is_overtaken = true }
    }

    is_clash = is_overtaken or versions.size > 1
    expected += spot.framed(
      at,
      if is_clash { "[{now}{listed}]" } else { versions.first() else now },
    )
  }

  (first, agreed) = (written(spots, _ => Touch.keep), written(spots, spot => spot.spread))
  saved = [0, 1, 2].map(who => written(spots, spot => spot.saved_by(who, is_old_buffer[who])))
  edits =
    [0, 1, 2].map(who => (if is_old_buffer[who] { first[..] } else { agreed[..] }, saved[who][..]))
  expect outline_from(agreed, edits) == "{expected}done/"
}
