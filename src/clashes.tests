// In these tests, a slash ends each line, and the copies are named 0, 1 and so on.
fn as_wording(text: Str) -> Wording { text.replace("/", "\n").into_bytes() }
fn as_text(wording: Wording) -> Text { wording.utf8_lossy().replace("\n", "/") }

// Each of `edits` is a base, and what was made of it.
fn edited_copies(edits: [(Str, Str)]) -> List<EditedCopy> {
  List.filled_by(edits.size, at => EditedCopy {
    seen: Sighting { path: "{at}", line_number: 1, wording: as_wording(edits[at].1) },
    base: as_wording(edits[at].0),
  })
}

// The passage with its edits made, and each clash as `[agreed 0:version 1:version]`.
fn outline_from(agreed: Str, edits: [(Str, Str)]) -> Text {
  var text = ""
  for place in places(as_wording(agreed), edited_copies(edits)) {
    if place.is_clash() {
      versions = place.versions.map(version => " {version.path}:{as_text(version.wording)}")
      text += "[{as_text(place.agreed)}{versions.join("")}]"
    } else {
      text += as_text(place.versions.first()?.wording else place.agreed)
    }
  }

  text
}

fn outline(agreed: Str, edits: [Str]) -> Text {
  outline_from(agreed, edits.map(text => (agreed, text)))
}

test "a clash is a line that's changed or deleted differently, or a gap that's filled differently" {
  expect outline("a/b/c/", ["A/b/c/", "X/b/C/", "A/B/c/"]) == "[a/ 0:A/ 1:X/ 2:A/]B/C/"
  expect outline("a/b/c/", ["a/c/", "a/B/c/"]) == "a/[b/ 0: 1:B/]c/"
  expect outline("a/", ["n/a/x/", "m/a/x/y/"]) == "[ 0:n/ 1:m/]a/[ 0:x/ 1:x/y/]"
}

test "neighboring lines and gaps are separate clashes" {
  expect outline("a 0/b 0/", ["a 1/x/b 1/", "a 2/y/b 2/"])
    == "[a 0/ 0:a 1/ 1:a 2/][ 0:x/ 1:y/][b 0/ 0:b 1/ 1:b 2/]"
}

test "edits that are alike, or are at different places, don't clash" {
  expect outline("a/b/c/", ["A/c/n/", "A/b/c/n/"]) == "A/c/n/"
  expect outline("a/b/c/", ["a/c/", "a/n/b/c/", "a/c/"]) == "a/n/c/"
  expect outline("a/b/", []) == "a/b/"
}

test "an old buffer counts only for what it edited" {
  (before, agreed) = ("a/b/c/d/", "new/a/B/d/")
  expect outline_from(agreed, [(before, "a/b/c/D/"), (agreed, "new/a/X/d/")]) == "new/a/X/D/"
  expect outline_from(agreed, [(before, "a/b/c/D/"), (agreed, "new/a/B/X/")])
    == "new/a/B/[d/ 0:D/ 1:X/]"

  // It made the same change as the one that spread.
  expect outline_from(agreed, [(before, "A/B/d/"), (agreed, "new/a/X/d/")]) == "new/A/X/d/"
}

test "an old buffer clashes with a change that has spread" {
  expect outline_from("A/b/", [("a/b/", "X/B/")]) == "[A/ 0:X/]B/"
  expect outline_from("A/b/", [("a/b/", "b/")]) == "[A/ 0:]b/"
  expect outline_from("a/x/y/", [("a/", "a/n/")]) == "a/[x/y/ 0:n/]"
  expect outline_from("A/b/", [("a/b/", "X/b/"), ("A/b/", "X/b/")]) == "[A/ 0:X/ 1:X/]b/"
}

test "an edit among the lines that an old buffer clashes with is in that clash" {
  agreed = "a/x/y/z/"
  old_buffer = ("a/z/", "a/n/z/")
  expect outline_from(agreed, [(agreed, "a/x/Y/z/"), old_buffer, (agreed, "a/x/m/y/z/")])
    == "a/[x/y/ 0:x/Y/ 1:n/ 2:x/m/y/]z/"
  expect outline_from(agreed, [old_buffer, ("a/x/z/", "a/x/m/z/")]) == "a/[x/y/ 0:n/ 1:x/m/]z/"
  expect outline_from(agreed, [old_buffer, (agreed, "a/m/x/y/o/z/")]) == "a/m/[x/y/ 0:n/]o/z/"
}

test "each deleted line that an old buffer rewords is a clash" {
  before = "a/b 0/c 0/z/"
  expect outline_from("a/z/", [(before, "a/b 1/new/c 1/z/"), (before, "a/b 0/c 2/z/")])
    == "a/[ 0:b 1/]new/[ 0:c 1/ 1:c 2/]z/"

  // Nothing says where among them the fresh edit's line goes.
  expect outline_from("a/z/", [(before, "a/b 1/c 1/z/"), ("a/z/", "a/new/z/")])
    == "a/[ 0:b 1/c 1/ 1:new/]z/"
}
