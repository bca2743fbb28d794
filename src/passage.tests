// In a wording, a slash ends each line.
import ./tests/helpers/desk { Desk, desk_after, desk_in_conflict, desk_with_old_buffer }
import ./tests/helpers/generated { StepEdit, StepId, Touches, code_steps }
import ./tests/helpers/wordings { Touch, as_wording, lines_apart, touched, touched_line }

test "an edit spreads from any copy" {
  var desk = Desk(["a/b/", "a/b/", "a/b/"])
  desk.save(each(0..3), "a/B/")
  expect desk.all_say("a/B/")
  desk.save(each(0..3), "a/B/c/")
  expect desk.all_say("a/B/c/")
}

test "edits to different lines are combined" {
  var desk = Desk(["a/b/c/", "a/b/c/", "a/b/c/"])
  desk.write(0, "A/b/c/")
  desk.write(1, "a/B/c/")
  desk.save(2, "a/b/C/")
  expect desk.all_say("A/B/C/")
}

test "a conflict stops the passage, even if one side goes away" {
  var desk = Desk(["a/b/", "a/b/", "a/b/"])
  desk.write(1, "X/b/")
  desk.save(2, "Y/b/")
  expect desk.passage.is_stopped and desk.texts() == ["a/b/", "X/b/", "Y/b/"]

  _ = desk.copies.pop()
  desk.add("")
  desk.copies[2].path = "another"
  desk.sync()
  expect desk.passage.is_stopped and desk.texts() == ["a/b/", "X/b/", ""]
}

test "edits that delete every line between them conflict" {
  var desk = Desk(["a/b/", "a/b/"])
  desk.write(0, "a/")
  desk.save(1, "b/")
  expect desk.passage.is_stopped and desk.texts() == ["a/", "b/"]
}

test "a new empty copy is filled in" {
  var desk = Desk(["", "a/"])
  desk.add(each("", " /"))
  desk.sync()
  expect desk.all_say("a/")
}

test "copies that differ from the start are left alone" {
  desk = Desk(["a/", "b/", ""])
  expect desk.texts() == ["a/", "b/", ""] and desk.passage.agreed is none
}

test "a new copy that differs neither spreads, nor is replaced, nor holds up the others" {
  var desk = Desk(["a/", "a/"])
  desk.add("mine/")
  desk.save(0, "A/")
  expect desk.texts() == ["A/", "A/", "mine/"] and desk.standings()[2] is :unmatched
}

test "emptying or deleting a copy leaves the others" {
  var desk = Desk(["a/", "a/", "a/"])
  desk.save(0, "/")
  _ = desk.copies.pop()
  desk.sync()
  expect desk.texts() == ["/", "a/"] and desk.standings()[0] is :emptied
}

test "a returned or emptied copy stays out of other edits, and is left alone, round after round" {
  var desk = Desk(List.filled(3, "a/b/"))
  desk.save(0, "a/b/short/a much longer line/")
  (waiting, standing) =
    each(("a/b/", Standing.returned), ("a/b/short/", Standing.returned), ("", Standing.emptied))
  desk.write(1, waiting)
  for (at, start) in [(0, "A/b/"), (2, "A/B/"), (0, "B/")] {
    text = "{start}short/a much longer line/"
    desk.save(at, text)
    expect desk.texts() == [text, waiting, text] and desk.standings()[1] == standing
  }
}

test "an emptied copy goes on waiting when its file gains or loses another copy" {
  var desk = Desk(["a/", "a/"])
  desk.save(1, "")
  desk.copies.insert(each(1, 2), Sighting { ..desk.copies[1], wording: as_wording("a/") })
  before = desk.texts()
  desk.sync()
  expect desk.texts() == before

  desk.copies.retain(seen => seen.path == "file0" or seen.wording.is_empty())
  desk.sync()
  expect desk.texts() == ["a/", ""] and desk.standings()[1] is :emptied

  // Only the markers that are new are filled in.
  desk.copies.push(desk.copies[1])
  desk.sync()
  expect desk.texts() == ["a/", "", "a/"]
}

test "a copy that was emptied and written again is followed by its wording" {
  var desk = Desk(["a/", "a/"])
  desk.save(1, "")
  text = each("a/", "a/b/")
  desk.save(1, text)
  desk.copies.insert(1, Sighting { ..desk.copies[1], wording: [] })
  desk.save(0, "{text}z/")
  expect desk.all_say("{text}z/")
}

test "nothing is agreed while every copy is empty" {
  var desk = Desk(["", " /"])
  expect desk.passage.agreed is none
  desk.save(1, "a/")
  expect desk.all_say("a/")
}

test "a copy that was left alone catches up, and brings its own edit" {
  var desk = Desk(["a/b/", "a/b/"])
  desk.leave_last_alone()
  desk.save(0, "A/b/")
  (back, expected) = each(("a/b/", "A/b/"), ("a/B/", "A/B/"))
  desk.add(back)
  desk.sync()
  expect desk.all_say(expected)
}

test "a copy that was gone catches up only if it's empty, or has the last wording it had in step" {
  var desk = Desk(["a/z/", "a/z/"])
  desk.save(0, "a/b/")
  if each(true, false) { desk.save(1, each("", "a/z/")) }
  _ = desk.copies.pop()
  desk.save(0, "A/b/")
  (back, expected) = each(("a/b/", "A/b/"), ("", "A/b/"), ("a/B/", "a/B/"), ("a/z/", "a/z/"))
  desk.add(back)
  desk.sync()
  expect desk.texts() == ["A/b/", expected]
}

test "a copy that's cut and pasted is the same copy, whose old buffers are recognized" {
  var desk = desk_with_old_buffer()
  cut = desk.copies.remove(1)
  desk.sync()
  desk.copies.insert(1, cut)
  desk.sync()
  desk.save(1, "get node 18/run it twice/done/")
  expect desk.all_say("get node 20/run it twice/done/")
}

test "two copies can be cut from one file, and pasted back one at a time" {
  var desk = Desk(["a/", "a/"])
  desk.copies.push(desk.copies[1])
  desk.sync()
  var clipboard = List<Sighting>()
  for text in ["b/", "c/"] {
    clipboard.push(desk.copies.remove(1))
    desk.save(0, text)
  }

  if each(true, false) { clipboard.reverse() }
  for cut in clipboard {
    desk.copies.push(cut)
    desk.sync()
    expect desk.all_say("c/")
  }
}

test "a waiting copy isn't taken for one that was cut from its file with that wording" {
  var desk = Desk(["a/", "a/"])
  desk.copies.push(desk.copies[1])
  desk.sync()
  _ = desk.copies.pop()
  desk.save(0, "b/")
  desk.save(1, "a/")
  desk.copies.push(Sighting { ..desk.copies[1], wording: [] })
  desk.sync()
  expect desk.texts() == ["b/", "a/", "b/"]
}

test "a copy that has been replaced by a new one can't come back" {
  var desk = Desk(["a/", "a/"])
  _ = desk.copies.pop()
  desk.save(0, "b/")
  desk.add("")
  desk.sync()
  _ = desk.copies.pop()
  desk.sync()
  desk.add("a/")
  desk.sync()
  expect desk.texts() == ["b/", "a/"] and desk.standings()[1] is :returned
}

test "a copy is found gone even while its passage is stopped" {
  var desk = desk_in_conflict()
  _ = desk.copies.pop()
  desk.sync()
  desk.add("TODO/")
  desk.sync()
  expect desk.standings()[2] is :unmatched
}

test "a copy that's pasted above another in the same file isn't taken for an edit of it" {
  var desk = Desk(["a/", "a/"])
  desk.copies.insert(0, Sighting { ..desk.copies[0], wording: as_wording("mine/") })
  desk.sync()
  expect desk.texts() == ["mine/", "a/", "a/"]
  desk.save(1, "A/")
  expect desk.texts() == ["mine/", "A/", "A/"]
}

test "a waiting copy doesn't spread when it trades places with another in its file" {
  var desk = Desk(["a/", "a/"])
  desk.copies.push(desk.copies[1])
  desk.save(2, "mine/")
  desk.copies.swap(1, 2)
  for _ in 0..2 {
    desk.sync()
    expect desk.texts() == ["a/", "mine/", "a/"] and desk.standings()[1] is :unmatched
  }
}

test "undoing most of a change isn't confirmed by moving that copy within its file" {
  var desk = Desk(["a/", "a/"])
  agreed = "a/short/a much longer line/"
  desk.save(0, agreed)
  desk.copies.push(desk.copies[1])
  desk.sync()
  desk.save(1, "a/short/")
  expect desk.standings()[1] is :returned

  desk.copies.swap(1, 2)
  desk.sync()
  expect desk.texts() == [agreed, agreed, "a/short/"]
}

test "going back to an earlier wording doesn't spread, and doesn't hold up the others" {
  var desk = desk_with_old_buffer()
  at = each(0, 1)
  desk.save(at, "get node 18/run it/done/")
  expect desk.standings()[at] is :returned and desk.texts()[2] == "get node 20/run it/done/"

  desk.save(2, "get node 20/run it/enjoy/")
  expect desk.texts()[at] == "get node 18/run it/done/"
  expect desk.texts()[1 - at] == "get node 20/run it/enjoy/"
}

test "editing a wording that's waiting to be confirmed doesn't confirm it" {
  var desk = desk_with_old_buffer()
  desk.save(0, "get node 18/run it/done/")
  desk.save(0, "get node 18/run it twice/done/")
  expect desk.standings()[0] is :returned and desk.texts()[1] == "get node 20/run it/done/"
}

test "a copy goes on waiting, even if a change to another line makes it look like an old buffer" {
  var desk = desk_after("a/z/", ["a/short/a much longer line/z/"], "a/short/z/")
  desk.save(0, "a/short/a much longer line/Z/")
  expect desk.standings()[1] is :returned and desk.texts()[0] == "a/short/a much longer line/Z/"

  desk = desk_with_old_buffer()
  desk.save(1, "get node 20/run it/enjoy/")
  desk.save(0, "get node 18/run it/done/")
  desk.save(0, "get node 18/run it twice/done/")
  expect desk.standings()[0] is :returned and desk.texts()[2] == "get node 20/run it/enjoy/"
}

test "undoing most of someone's change asks for confirmation, and isn't quietly redone" {
  (before, after, undone) = each(
    ("a/", "a/short/a much longer line/", "a/short/"),
    ("a/short/z/a much longer line/", "a/z/", "a/z/a much longer line/"),
  )
  var desk = Desk([before, before])
  desk.save(0, after)
  desk.save(1, undone)
  expect desk.texts() == [after, undone] and desk.standings()[1] is :returned
}

test "a copy that goes back while its passage is stopped goes on waiting if it's edited further" {
  var desk = desk_with_old_buffer()
  desk.write(1, "get node 20/run it/enjoy/")
  desk.write(2, "get node 20/run it/relax/")
  if each(true, false) { desk.sync() }
  desk.save(0, "get node 18/run it/done/")
  desk.save(0, "get node 18/run it twice/done/")
  expect desk.passage.is_stopped and desk.standings()[0] is :returned

  desk.save(0, "get node 20/run it twice/done/")
  expect desk.standings()[0] is :edited(_)
}

test "a copy that begins to wait while its passage is stopped is followed within its file" {
  var desk = desk_in_conflict()
  desk.copies.insert(1, Sighting { ..desk.copies[0], wording: as_wording("mine/") })
  desk.sync()
  desk.copies.swap(0, 1)
  desk.sync()
  expect desk.standings()[0] is :unmatched

  desk = desk_in_conflict()
  desk.save(0, "")
  desk.copies.insert(0, Sighting { ..desk.copies[0], wording: as_wording("a/") })
  desk.sync()
  expect desk.standings()[1] is :emptied
}

test "choosing ends a conflict, and the wordings that lost stay in the history" {
  var desk = desk_in_conflict()
  chosen = each("a/", "X/", "Y/")
  desk.passage.choose(desk.copies, as_wording(chosen))
  desk.sync()
  expect desk.all_say(chosen)
  expect desk.passage.history == ["a/", "X/", "Y/"].map(text => as_wording(text))
}

test "saving the wording that lost once more doesn't overturn the choice" {
  var desk = desk_in_conflict()
  desk.passage.choose(desk.copies, as_wording("X/"))
  desk.sync()
  desk.save(2, "Y/")
  expect desk.texts() == ["X/", "X/", "Y/"] and desk.standings()[2] is :returned
}

test "a confirmed wording spreads, but not over a new copy that differs" {
  var desk = Desk(["a/", "a/"])
  desk.add("mine/")
  desk.save(0, "b/")
  desk.save(1, "a/")
  desk.passage.confirm(desk.copies)
  desk.sync()
  expect desk.texts() == ["a/", "a/", "mine/"]
}

// The first copy went back to an earlier last line, and the middle one has been edited since.
fn desk_with_return() -> Desk {
  var desk = desk_with_old_buffer()
  desk.save(1, "get node 20/run it/done now/")
  desk.save(0, "get node 20/run it/done/")
  desk.save(2, "get node 20/run it twice/done now/")
  desk
}

test "a waiting copy counts from its first return, even if it's changed again" {
  var desk = desk_with_return()
  if each(true, false) { desk.save(0, "") }
  text = each("get node 18/run it/done/", "get node 20/run it/done/")
  desk.save(0, text)
  desk.confirm()
  expect desk.all_say(text.replace("run it", "run it twice"))
}

test "a return is remembered while its file is left alone, but not once its copy is gone" {
  var desk = desk_with_return()
  waiting = desk.copies.remove(0)
  is_left_alone = each(true, false)
  if is_left_alone { desk.left_alone.add(waiting.path) }
  desk.sync()
  desk.copies.push(waiting)
  desk.sync()
  desk.confirm()
  expect desk.all_say(
    if is_left_alone { "get node 20/run it twice/done/" } else { "get node 20/run it/done/" }
  )
}

test "a copy that goes back as another is restored or deleted counts from its own return" {
  var desk = desk_with_return()
  desk.write(1, "get node 20/run it/done/")
  if each(true, false) { desk.write(0, desk.texts()[2]) } else { _ = desk.copies.remove(0) }
  desk.sync()
  desk.confirm()
  expect desk.all_say("get node 20/run it/done/")
}

test "a new copy that has the wording of one of a round's edits doesn't undo the others" {
  var desk = Desk(["a/b/", "a/b/"])
  desk.add("A/b/")
  desk.write(0, "A/b/")
  desk.save(1, "a/B/")
  desk.confirm()
  expect desk.all_say("A/B/")
}

test "a return isn't confirmed if it and the edits since would delete every line" {
  var desk = Desk(["a/", "a/"])
  desk.save(0, "a/b/")
  desk.write(0, "a/")
  desk.save(1, "b/")
  expect desk.passage.confirm(desk.copies) fails :overtaken
}

test "a choice or a confirmation has to make sense" {
  var stopped = desk_in_conflict()
  expect stopped.passage.choose(stopped.copies, as_wording(" /")) fails :blank
  expect stopped.passage.confirm(stopped.copies) fails :in_conflict

  var desk = Desk(["a/", "a/"])
  expect desk.passage.confirm(desk.copies) fails :nothing_to_confirm
  for text in ["b/", "c/", "b/"] { desk.save(0, text) }
  desk.save(1, "a/")
  expect desk.passage.confirm(desk.copies) fails :several_to_confirm
}

test "making every copy the same by hand settles anything" {
  var desk = desk_in_conflict()
  text = each("a/", "X/", "Z/")
  for at in 0..3 { desk.save(at, text) }
  expect not desk.passage.is_stopped and desk.passage.agreed == as_wording(text)
}

test "that doesn't spread to a copy that was away" {
  var desk = Desk(["a/", "a/", "a/"])
  desk.save(0, "b/")
  _ = desk.copies.pop()
  for at in 0..2 { desk.save(at, "a/") }
  desk.add("b/")
  desk.sync()
  expect desk.passage.agreed == as_wording("a/") and desk.texts() == ["a/", "a/", "b/"]
}

test "a copy that has only fallen behind doesn't confirm another's return to its wording" {
  var desk = Desk(["a/", "a/"])
  _ = desk.copies.pop()
  desk.save(0, "b/")
  desk.add("a/")
  desk.save(0, "a/")
  expect desk.passage.agreed == as_wording("b/") and desk.texts() == ["a/", "b/"]
}

// The proofs start from how the diff lines edits up. This knows which lines were really edited.
test "three edits at once stop the passage exactly when two touch one line differently" (
  lines: Touches,
) {
  var desk = Desk(List.filled(4, touched(lines.map(_ => Touch.keep))))
  desk.write(0, touched(lines.map(line => line.0)))
  desk.write(1, touched(lines.map(line => line.1)))
  desk.write(2, touched(lines.map(line => line.2)))
  saved = desk.texts()
  desk.sync()

  changes = lines.map(((a, b, c)) => [a, b, c].filter(touch => touch is not :keep))
  if changes.any(made => made.any(touch => touch != made[0])) {
    expect desk.passage.is_stopped and desk.texts() == saved
  } else {
    expect desk.all_say(touched(changes.map(made => made.first() else Touch.keep)))
  }
}

test "resolving leaves out a waiting copy, whenever it began to wait, and leaves it waiting" {
  var desk = Desk(List.filled(3, "a/b/c/"))
  desk.save(0, "a/b/C/")
  (at, waiting, standing) = each(
    (2, "a/b/c/", Standing.returned),
    (2, "", Standing.emptied),
    (3, "a/mine/C/", Standing.unmatched),
  )
  is_before_the_stop = each(true, false)
  for is_waiting_turn in [is_before_the_stop, not is_before_the_stop] {
    if is_waiting_turn {
      if at == 3 { desk.add(waiting) } else { desk.write(at, waiting) }
    } else {
      desk.write(0, "X/b/C/")
      desk.write(1, "Y/B/C/")
    }

    desk.sync()
  }

  expect desk.passage.clashes(desk.copies).map(clash => clash.versions.size) == [2]
  desk.resolve(["X/"])
  for other, text in desk.texts() {
    expect text == if other == at { waiting } else { "X/B/C/" }
  }

  expect desk.standings()[at] == standing
}

test "confirm counts what was resolved as an edit made since the return" {
  var desk = desk_with_old_buffer()
  desk.add("")
  desk.sync()
  went_back = "get node 18/run it/done/"
  if each(true, false) { desk.save(3, went_back) }
  desk.write(0, "get node 20/run it twice/enjoy/")
  desk.save(1, "get node 20/run it/relax/")
  desk.save(3, went_back)
  desk.resolve(["relax/"])
  expect desk.texts()[3] == went_back

  desk.confirm()
  expect desk.all_say("get node 18/run it twice/relax/")
}

test "the history has what resolving replaced, and saving that again doesn't overturn it" {
  var desk = desk_in_conflict()
  desk.resolve(["X/Y/"])
  expect desk.passage.history == ["a/", "X/", "Y/", "X/Y/"].map(text => as_wording(text))
  desk.save(0, "X/")
  expect desk.texts() == ["X/", "X/Y/", "X/Y/"] and desk.standings()[0] is :returned
}

test "resolving puts the answer at each line that was touched differently, and keeps the rest" (
  lines: Touches,
) {
  var desk = Desk(List.filled(4, touched(lines.map(_ => Touch.keep))))
  desk.write(0, touched(lines.map(line => line.0)))
  desk.save(1, touched(lines.map(line => line.1)))
  if not desk.passage.is_stopped { return }

  // This edit is saved after the passage has stopped.
  desk.save(2, touched(lines.map(line => line.2)))
  var answers = List<Text>(), expected = ""
  for at, (a, b, c) in lines {
    made = [a, b, c].filter(touch => touch is not :keep)
    if made.any(touch => touch != made[0]) {
      answers.push("answer {at}/")
      expected += "answer {at}/"
    } else {
      expected += touched_line(at, made.first() else Touch.keep)
    }
  }

  desk.resolve(answers.map(answer => answer[..]))
  expect desk.all_say("{expected}done/")
}

type Timing = together | ours_first | theirs_first

// Two copies of `before` are edited. Unless they're saved together, the second is an old buffer.
fn desk_after_both(before: Str, ours: Str, theirs: Str, timing: Timing) -> Desk {
  var desk = Desk([before, before])
  if timing is :theirs_first { desk.save(1, theirs) }
  desk.write(0, ours)
  if timing is :ours_first { desk.sync() }
  if timing is not :theirs_first { desk.write(1, theirs) }
  desk.sync()
  desk
}

test "an edit stays in its step however the steps are rearranged, or conflicts if they're reordered" (
  drawn: List<StepId>,
  change: StepEdit,
  timing: Timing,
) {
  (before, after) = (List.filled_by(4, id => StepId(id)), Set.of(drawn).keys())
  kept = before.filter(id => after.has(id))
  if kept.is_empty() or after == before { return }

  at = each(0..kept.size)
  (base, ours) = (code_steps(before, 0, none), code_steps(after, 0, none))
  theirs = code_steps(before, kept[at], change)
  desk = desk_after_both(base, ours, theirs, timing)

  // A buffer that's as near to the latest wording as to its own may be taken for a fresh edit.
  if timing is :theirs_first and lines_apart(theirs, ours) <= lines_apart(base, ours) {
    if desk.all_say(ours) { return }
  }

  // What follows a step's last line of its own is in a stretch with the next step.
  near = if change is :delete_cd { kept[at..at + 1] } else { kept[at..].first_items(2) }
  is_reordered = near.any(id => {
    kept.any(other => (id < other) != ((after.find(id) else 0) < (after.find(other) else 0)))
  })

  if is_reordered {
    expect desk.passage.is_stopped and desk.texts() == [ours, theirs]
    expect desk.passage.clashes(desk.copies).size == 1
  } else {
    expect desk.all_say(code_steps(after, kept[at], change))
  }
}

// This knows which lines were really deleted, and where the new one went.
test "an added line stops the passage exactly when another edit deletes both of its neighbors" (
  touches: List<Touch>,
  timing: Timing,
) {
  lines = touches.first_items(5)
  if lines.all(touch => touch is :delete) or lines.all(touch => touch is :keep) { return }

  gap = each(0..=lines.size)
  var base = "", ours = "", theirs = "", both = ""
  for at in 0..=lines.size {
    added = if at == gap { "new/" } else { "" }
    (was, now) = if at < lines.size {
      (touched_line(at, :keep), touched_line(at, lines[at]))
    } else {
      ("", "")
    }

    (base, ours, theirs, both) = (base + was, ours + now, theirs + added + was, both + added + now)
  }

  desk = desk_after_both(base, ours, theirs, timing)
  if lines.get(gap - 1) is some(:delete) and lines.get(gap) is some(:delete) {
    expect desk.passage.is_stopped and desk.texts() == [ours, theirs]
    expect desk.passage.clashes(desk.copies).map(clash => copy clash.agreed)
      == [try desk.passage.agreed]
  } else {
    expect desk.all_say(both)
  }
}

test "a line that's added anywhere in a step conflicts with deleting it, though steps share lines" (
  is_deleted: [Bool; 4],
  timing: Timing,
) {
  before = List.filled_by(4, id => StepId(id))
  kept = before.filter(id => not is_deleted[id])
  if kept.is_empty() { return }

  (base, ours) = (code_steps(before, 0, none), code_steps(kept, 0, none))
  for id in before.filter(id => is_deleted[id]) {
    step = code_steps([id], 0, none)
    for at in 1..step.size {
      if step[at - 1] != '/' { continue }

      theirs = base.replace(step, "{step[..at]}clean/{step[at..]}")
      desk = desk_after_both(base, ours, theirs, timing)
      expect desk.passage.is_stopped and desk.texts() == [ours, theirs]
    }
  }
}
