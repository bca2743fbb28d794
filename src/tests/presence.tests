// Copies that are new, emptied, deleted, left alone or moved within their file.
import server/scenarios {
  CommandResult, main_host, read_file, remove_file, run_command, write_file,
}
import ../passage { Standing }
import ../trail { Sighting }
import ./helpers/desk { Desk, desk_in_conflict, desk_with_old_buffer }
import ./helpers/machine { all_say, first, save, says, with_agreed_documents }
import ./helpers/wordings { as_wording }

test "deleting a file, or a copy in one, leaves the others" with scenarios {
  with_agreed_documents(() => {
    remove_file("a.md")
    write_file("src/c.c", "int x;\n")
    expect run_command("sync") == CommandResult {}
    expect says("docs/b.md", first)
    expect read_file("a.md") is none and read_file("src/c.c") == "int x;\n"
  })
}

test "a new wording waits in a copy that was found gone, and empty markers are filled in"
    with scenarios {
  with_agreed_documents(() => {
    if each(true, false) { remove_file("a.md") } else { write_file("a.md", "# Guide\n") }
    expect run_command(each("sync", "keep setup")) == CommandResult {}

    if each(true, false) {
      save("a.md", "")
      expect run_command("sync").exit_code == 0 and all_say(first)
      return
    }

    save("a.md", "TODO/")
    result = run_command("sync")
    expect result.exit_code == 1 and result.stdout.contains("a.md:2  is new, and differs")
    expect says("docs/b.md", first) and says("src/c.c", first)

    (command, chosen) = each(("choose setup a.md", "TODO/"), ("keep setup", first))
    expect run_command(command).exit_code == 0 and all_say(chosen)
  })
}

test "a copy isn't gone while it can't be read, or if only status has missed it" with scenarios {
  with_agreed_documents(() => {
    if each(true, false) {
      main_host().edit_disk(disk => disk.denied.push(each("docs", "docs/b.md")))
      expect run_command("sync").exit_code == 1
      main_host().edit_disk(disk => disk.denied.clear())
    } else {
      remove_file("docs/b.md")
      expect run_command("status").exit_code == 0
    }

    save("docs/b.md", "get node 20/run it/")
    expect run_command("sync").exit_code == 0 and all_say("get node 20/run it/")
  })
}

const emptied_listing = """
  setup: a.md was edited
  setup: updated src/c.c
  setup: 3 copies, not in step
    a.md:2
    docs/b.md:2  was emptied
    src/c.c:2
    To put the agreed wording back everywhere: passages keep setup

  """

test "an emptied copy is listed and left alone, until the agreed wording is kept" with scenarios {
  with_agreed_documents(() => {
    save("docs/b.md", "")
    save("a.md", "get node 20/run it/")
    expect run_command("sync") == CommandResult { exit_code: 1, stdout: emptied_listing }
    expect says("docs/b.md", "")
    expect says("src/c.c", "get node 20/run it/")
    expect run_command("keep setup").exit_code == 0 and all_say("get node 20/run it/")
  })
}

test "a new empty copy is filled in" {
  var desk = Desk(["", "a/"])
  desk.add(each("", " /"))
  desk.sync()
  expect desk.all_say("a/")
}

test "a new copy that differs neither spreads, nor is replaced, nor holds up the others" {
  var desk = Desk(["a/", "a/"])
  desk.add("mine/")
  desk.save(0, "A/")
  expect desk.texts() == ["A/", "A/", "mine/"] and desk.standings()[2] is :unmatched
}

test "emptying or deleting a copy leaves the others" {
  var desk = Desk(["a/", "a/", "a/"])
  desk.save(0, "/")
  _ = desk.copies.pop()
  desk.sync()
  expect desk.texts() == ["/", "a/"] and desk.standings()[0] is :emptied
}

test "a returned or emptied copy stays out of other edits, and is left alone, round after round" {
  var desk = Desk(List.filled(3, "a/b/"))
  desk.save(0, "a/b/short/a much longer line/")
  (waiting, standing) =
    each(("a/b/", Standing.returned), ("a/b/short/", Standing.returned), ("", Standing.emptied))
  desk.write(1, waiting)
  for (at, start) in [(0, "A/b/"), (2, "A/B/"), (0, "B/")] {
    text = "{start}short/a much longer line/"
    desk.save(at, text)
    expect desk.texts() == [text, waiting, text] and desk.standings()[1] == standing
  }
}

test "an emptied copy goes on waiting when its file gains or loses another copy" {
  var desk = Desk(["a/", "a/"])
  desk.save(1, "")
  desk.copies.insert(each(1, 2), Sighting { ..desk.copies[1], wording: as_wording("a/") })
  before = desk.texts()
  desk.sync()
  expect desk.texts() == before

  desk.copies.retain(seen => seen.path == "file0" or seen.wording.is_empty())
  desk.sync()
  expect desk.texts() == ["a/", ""] and desk.standings()[1] is :emptied

  // Only the markers that are new are filled in.
  desk.copies.push(desk.copies[1])
  desk.sync()
  expect desk.texts() == ["a/", "", "a/"]
}

test "a copy that was emptied and written again is followed by its wording" {
  var desk = Desk(["a/", "a/"])
  desk.save(1, "")
  text = each("a/", "a/b/")
  desk.save(1, text)
  desk.copies.insert(1, Sighting { ..desk.copies[1], wording: [] })
  desk.save(0, "{text}z/")
  expect desk.all_say("{text}z/")
}

test "a copy that was left alone catches up, and brings its own edit" {
  var desk = Desk(["a/b/", "a/b/"])
  desk.leave_last_alone()
  desk.save(0, "A/b/")
  (back, expected) = each(("a/b/", "A/b/"), ("a/B/", "A/B/"))
  desk.add(back)
  desk.sync()
  expect desk.all_say(expected)
}

test "a copy that was gone catches up only if it's empty, or has the last wording it had in step" {
  var desk = Desk(["a/z/", "a/z/"])
  desk.save(0, "a/b/")
  if each(true, false) { desk.save(1, each("", "a/z/")) }
  _ = desk.copies.pop()
  desk.save(0, "A/b/")
  (back, expected) = each(("a/b/", "A/b/"), ("", "A/b/"), ("a/B/", "a/B/"), ("a/z/", "a/z/"))
  desk.add(back)
  desk.sync()
  expect desk.texts() == ["A/b/", expected]
}

test "a copy that's cut and pasted is the same copy, whose old buffers are recognized" {
  var desk = desk_with_old_buffer()
  cut = desk.copies.remove(1)
  desk.sync()
  desk.copies.insert(1, cut)
  desk.sync()
  desk.save(1, "get node 18/run it twice/done/")
  expect desk.all_say("get node 20/run it twice/done/")
}

test "two copies can be cut from one file, and pasted back one at a time" {
  var desk = Desk(["a/", "a/"])
  desk.copies.push(desk.copies[1])
  desk.sync()
  var clipboard = List<Sighting>()
  for text in ["b/", "c/"] {
    clipboard.push(desk.copies.remove(1))
    desk.save(0, text)
  }

  if each(true, false) { clipboard.reverse() }
  for cut in clipboard {
    desk.copies.push(cut)
    desk.sync()
    expect desk.all_say("c/")
  }
}

test "a waiting copy isn't taken for one that was cut from its file with that wording" {
  var desk = Desk(["a/", "a/"])
  desk.copies.push(desk.copies[1])
  desk.sync()
  _ = desk.copies.pop()
  desk.save(0, "b/")
  desk.save(1, "a/")
  desk.copies.push(Sighting { ..desk.copies[1], wording: [] })
  desk.sync()
  expect desk.texts() == ["b/", "a/", "b/"]
}

test "a copy that has been replaced by a new one can't come back" {
  var desk = Desk(["a/", "a/"])
  _ = desk.copies.pop()
  desk.save(0, "b/")
  desk.add("")
  desk.sync()
  _ = desk.copies.pop()
  desk.sync()
  desk.add("a/")
  desk.sync()
  expect desk.texts() == ["b/", "a/"] and desk.standings()[1] is :returned
}

test "a copy is found gone even while its passage is stopped" {
  var desk = desk_in_conflict()
  _ = desk.copies.pop()
  desk.sync()
  desk.add("TODO/")
  desk.sync()
  expect desk.standings()[2] is :unmatched
}

test "a copy that's pasted above another in the same file isn't taken for an edit of it" {
  var desk = Desk(["a/", "a/"])
  desk.copies.insert(0, Sighting { ..desk.copies[0], wording: as_wording("mine/") })
  desk.sync()
  expect desk.texts() == ["mine/", "a/", "a/"]
  desk.save(1, "A/")
  expect desk.texts() == ["mine/", "A/", "A/"]
}

test "a waiting copy doesn't spread when it trades places with another in its file" {
  var desk = Desk(["a/", "a/"])
  desk.copies.push(desk.copies[1])
  desk.save(2, "mine/")
  desk.copies.swap(1, 2)
  for _ in 0..2 {
    desk.sync()
    expect desk.texts() == ["a/", "mine/", "a/"] and desk.standings()[1] is :unmatched
  }
}

test "undoing most of a change isn't confirmed by moving that copy within its file" {
  var desk = Desk(["a/", "a/"])
  agreed = "a/short/a much longer line/"
  desk.save(0, agreed)
  desk.copies.push(desk.copies[1])
  desk.sync()
  desk.save(1, "a/short/")
  expect desk.standings()[1] is :returned

  desk.copies.swap(1, 2)
  desk.sync()
  expect desk.texts() == [agreed, agreed, "a/short/"]
}

test "a copy that begins to wait while its passage is stopped is followed within its file" {
  var desk = desk_in_conflict()
  desk.copies.insert(1, Sighting { ..desk.copies[0], wording: as_wording("mine/") })
  desk.sync()
  desk.copies.swap(0, 1)
  desk.sync()
  expect desk.standings()[0] is :unmatched

  desk = desk_in_conflict()
  desk.save(0, "")
  desk.copies.insert(0, Sighting { ..desk.copies[0], wording: as_wording("a/") })
  desk.sync()
  expect desk.standings()[1] is :emptied
}
