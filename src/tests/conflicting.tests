// Which edits stop a passage, and which are combined.
import server/scenarios { CommandResult, read_file, run_command, write_file }
import ./helpers/desk { Desk }
import ./helpers/generated { StepEdit, StepId, Touches, code_steps }
import ./helpers/listings { conflict_listing, old_buffer_listing, refusal, stopped_listing }
import ./helpers/machine {
  first, guides_say, marked, save, says, with_agreed_documents, with_broken_marker, with_conflict,
  with_two_guides,
}
import ./helpers/wordings {
  Touch, code_step, lines_apart, lint_and_test, lint_step, migration, migration_as_admin, test_step,
  touched, touched_line,
}

test "a conflict doesn't stop another passage in the same files" with scenarios {
  with_conflict(() => {
    other = "\npassage:begin other\nhello\npassage:end other\n"
    write_file("docs/b.md", marked("docs/b.md", first) + other)
    write_file("a.md", marked("a.md", "get node 20/run it/") + other.replace("hello\n", ""))
    expect run_command("sync").stdout == "other: updated a.md\n{conflict_listing}"
    expect read_file("a.md") == marked("a.md", "get node 20/run it/") + other
  })
}

test "a conflict stays while the copy that caused it can't be read" with scenarios {
  with_agreed_documents(() => {
    save("a.md", "get node 20/run it/")
    expect run_command("sync").exit_code == 0
    conflicting = marked("docs/b.md", "install node 18/run it/")
    for contents in [conflicting, with_broken_marker(conflicting), conflicting] {
      write_file("docs/b.md", contents)
      expect run_command("sync").stdout.starts_with("setup: stopped by conflicting edits")
    }

    save("a.md", "get node 20/run it twice/")
    expect run_command("sync").exit_code == 1
    expect says("src/c.c", "get node 20/run it/")
  })
}

const both_edited_listing = stopped_listing(["a.md:2  was edited", "b.md:2  was edited"])

test "swapping two steps conflicts with a flag for the command that they share" with scenarios {
  staging = code_step("Staging", "ssh staging/make deploy")
  production = code_step("Production", "ssh prod/make deploy")
  with_two_guides("{staging}/{production}", () => {
    swapped = "{production}/{staging}"
    flagged = "{staging.replace("deploy", "deploy RESET_DB=1")}/{production}"
    save("a.md", swapped)
    save("b.md", flagged)
    expect run_command("sync") == CommandResult { exit_code: 1, stdout: both_edited_listing }
    expect run_command("resolve setup")
      == refusal("there are too few answers, since it has 1 clash")
    expect guides_say(swapped, flagged)
    expect run_command("resolve setup b.md").exit_code == 0 and guides_say(flagged, flagged)
  })
}

test "a command stays in its step when the one above is deleted and one is added below"
    with scenarios {
  (lint, deploy) = (code_step("Lint", "make lint"), code_step("Deploy", "make deploy"))
  (tests, cleaned) = (code_step("Test", "make test"), code_step("Test", "make test/make clean"))
  with_two_guides("{lint}/{tests}", () => {
    save("a.md", "{tests}/{deploy}")
    if each(true, false) { expect run_command("sync").exit_code == 0 }
    save("b.md", "{lint}/{cleaned}")
    expect run_command("sync").exit_code == 0
    expect guides_say("{cleaned}/{deploy}", "{cleaned}/{deploy}")
  })
}

test "a step that's added above a reworded one stays above it" with scenarios {
  with_two_guides(migration, () => {
    save("a.md", migration_as_admin)
    save("b.md", migration.replace("Run", "Back up the database./Run"))
    expect run_command("sync") == CommandResult {
      stdout: "setup: a.md was edited\nsetup: b.md was edited\nsetup: updated a.md\nsetup: updated b.md\n",
    }

    expect run_command("show setup").stdout == """
      The agreed wording:
        Stop the server.
        Back up the database.
        Run the migration as admin.
        Start the server.

      """
  })
}

fn indented(wording: Str) -> Text {
  wording.replace("/", "\n").lines().map(line => "  {line}\n").join("")
}

test "deleting a step conflicts with a command that's added to it" with scenarios {
  (command, shortened) = each(("make lint", test_step), ("make test", lint_step))
  cleaned = lint_and_test.replace(command, "{command}/make clean")
  (in_a, in_b) = each((cleaned[..], shortened[..]), (shortened[..], cleaned[..]))
  with_two_guides(lint_and_test, () => {
    save("a.md", in_a)
    is_old_buffer = each(true, false)
    if is_old_buffer { expect run_command("sync").exit_code == 0 }
    save("b.md", in_b)
    listing = if is_old_buffer { old_buffer_listing } else { both_edited_listing }
    expect run_command("sync") == CommandResult { exit_code: 1, stdout: listing }
    expect guides_say(in_a, in_b)

    versions = if is_old_buffer {
      "agreed:\n{indented(in_a)}"
    } else {
      "agreed:\n{indented(lint_and_test)}a.md:2:\n{indented(in_a)}"
    }

    expect run_command("clashes setup")
      == CommandResult { exit_code: 1, stdout: "Clash 1\n{versions}b.md:2:\n{indented(in_b)}" }
    expect run_command("resolve setup b.md") == CommandResult { stdout: "setup: updated a.md\n" }
    expect guides_say(in_b, in_b)
  })
}

test "a line that's added beside a kept one stays, though the two above it are deleted"
    with scenarios {
  with_two_guides("Install Node./Clone the repo./Run make./Sign in./", () => {
    save("a.md", "Install Node./Sign in./")
    save("b.md", "Install Node./Clone the repo./Run make./Tell the team./Sign in./")
    both = "Install Node./Tell the team./Sign in./"
    expect run_command("sync").exit_code == 0 and guides_say(both, both)
  })
}

test "a conflict stops the passage, even if one side goes away" {
  var desk = Desk(["a/b/", "a/b/", "a/b/"])
  desk.write(1, "X/b/")
  desk.save(2, "Y/b/")
  expect desk.passage.is_stopped and desk.texts() == ["a/b/", "X/b/", "Y/b/"]

  _ = desk.copies.pop()
  desk.add("")
  desk.copies[2].path = "another"
  desk.sync()
  expect desk.passage.is_stopped and desk.texts() == ["a/b/", "X/b/", ""]
}

test "edits that delete every line between them conflict" {
  var desk = Desk(["a/b/", "a/b/"])
  desk.write(0, "a/")
  desk.save(1, "b/")
  expect desk.passage.is_stopped and desk.texts() == ["a/", "b/"]
}

// The proofs start from how the diff lines edits up. This knows which lines were really edited.
test "three edits at once stop the passage exactly when two touch one line differently" (
  lines: Touches,
) {
  var desk = Desk(List.filled(4, touched(lines.map(_ => Touch.keep))))
  desk.write(0, touched(lines.map(line => line.0)))
  desk.write(1, touched(lines.map(line => line.1)))
  desk.write(2, touched(lines.map(line => line.2)))
  saved = desk.texts()
  desk.sync()

  changes = lines.map(((a, b, c)) => [a, b, c].filter(touch => touch is not :keep))
  if changes.any(made => made.any(touch => touch != made[0])) {
    expect desk.passage.is_stopped and desk.texts() == saved
  } else {
    expect desk.all_say(touched(changes.map(made => made.first() else Touch.keep)))
  }
}

type Timing = together | ours_first | theirs_first

// Two copies of `before` are edited. Unless they're saved together, the second is an old buffer.
fn desk_after_both(before: Str, ours: Str, theirs: Str, timing: Timing) -> Desk {
  var desk = Desk([before, before])
  if timing is :theirs_first { desk.save(1, theirs) }
  desk.write(0, ours)
  if timing is :ours_first { desk.sync() }
  if timing is not :theirs_first { desk.write(1, theirs) }
  desk.sync()
  desk
}

test "an edit stays in its step however the steps are rearranged, or conflicts if they're reordered" (
  drawn: List<StepId>,
  change: StepEdit,
  timing: Timing,
) {
  (before, after) = (List.filled_by(4, id => StepId(id)), Set.of(drawn).keys())
  kept = before.filter(id => after.has(id))
  if kept.is_empty() or after == before { return }

  at = each(0..kept.size)
  (base, ours) = (code_steps(before, 0, none), code_steps(after, 0, none))
  theirs = code_steps(before, kept[at], change)
  desk = desk_after_both(base, ours, theirs, timing)

  // A buffer that's as near to the latest wording as to its own may be taken for a fresh edit.
  if timing is :theirs_first and lines_apart(theirs, ours) <= lines_apart(base, ours) {
    if desk.all_say(ours) { return }
  }

  // What follows a step's last line of its own is in a stretch with the next step.
  near = if change is :delete_cd { kept[at..at + 1] } else { kept[at..].first_items(2) }
  is_reordered = near.any(id => {
    kept.any(other => (id < other) != ((after.find(id) else 0) < (after.find(other) else 0)))
  })

  if is_reordered {
    expect desk.passage.is_stopped and desk.texts() == [ours, theirs]
    expect desk.passage.clashes(desk.copies).size == 1
  } else {
    expect desk.all_say(code_steps(after, kept[at], change))
  }
}

// This knows which lines were really deleted, and where the new one went.
test "an added line stops the passage exactly when another edit deletes both of its neighbors" (
  touches: List<Touch>,
  timing: Timing,
) {
  lines = touches.first_items(5)
  if lines.all(touch => touch is :delete) or lines.all(touch => touch is :keep) { return }

  gap = each(0..=lines.size)
  var base = "", ours = "", theirs = "", both = ""
  for at in 0..=lines.size {
    added = if at == gap { "new/" } else { "" }
    (was, now) = if at < lines.size {
      (touched_line(at, :keep), touched_line(at, lines[at]))
    } else {
      ("", "")
    }

    (base, ours, theirs, both) = (base + was, ours + now, theirs + added + was, both + added + now)
  }

  desk = desk_after_both(base, ours, theirs, timing)
  if lines.get(gap - 1) is some(:delete) and lines.get(gap) is some(:delete) {
    expect desk.passage.is_stopped and desk.texts() == [ours, theirs]
    expect desk.passage.clashes(desk.copies).map(clash => copy clash.agreed)
      == [try desk.passage.agreed]
  } else {
    expect desk.all_say(both)
  }
}

test "a line that's added anywhere in a step conflicts with deleting it, though steps share lines" (
  is_deleted: [Bool; 4],
  timing: Timing,
) {
  before = List.filled_by(4, id => StepId(id))
  kept = before.filter(id => not is_deleted[id])
  if kept.is_empty() { return }

  (base, ours) = (code_steps(before, 0, none), code_steps(kept, 0, none))
  for id in before.filter(id => is_deleted[id]) {
    step = code_steps([id], 0, none)
    for at in 1..step.size {
      if step[at - 1] != '/' { continue }

      theirs = base.replace(step, "{step[..at]}clean/{step[at..]}")
      desk = desk_after_both(base, ours, theirs, timing)
      expect desk.passage.is_stopped and desk.texts() == [ours, theirs]
    }
  }
}
