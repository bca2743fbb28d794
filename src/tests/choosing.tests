// `choose` and `keep`, and making every copy the same by hand.
import server/scenarios { CommandResult, power_loss, remove_file, run_command, write_file }
import ./helpers/desk { Desk, desk_in_conflict }
import ./helpers/listings { all_were_edited, conflict_listing, refusal }
import ./helpers/machine {
  all_say, check_out, first, marked, save, says, with_agreed_documents, with_broken_marker,
  with_conflict,
}
import ./helpers/wordings { as_wording }

test "a conflict changes no file until someone chooses" with scenarios {
  with_conflict(() => {
    expect run_command("status") == CommandResult { exit_code: 1, stdout: conflict_listing }
    expect says("docs/b.md", first)

    (command, chosen) = each(
      ("choose setup ./a.md", "get node 20/run it/"),
      ("choose setup src/c.c:2", "get node 22/run it/"),
      ("keep setup", first),
    )
    expect run_command(command).exit_code == 0 and all_say(chosen)
  })
}

test "a decision that makes no sense is refused, and changes nothing" with scenarios {
  with_conflict(() => {
    save("empty.md", "")
    write_file("two.md", marked("two.md", "one/") + "\n" + marked("two.md", "two/"))
    before = run_command("status")
    (command, message) = each(
      ("keep other", "no readable copy has that label"),
      ("choose setup z.md", "there's no readable copy of it at z.md"),
      ("choose setup empty.md", "that copy is empty, and choosing it would empty the others"),
      ("choose setup two.md", "the copies in two.md differ, so name one, as in two.md:2"),
      ("confirm setup", "it has conflicting edits, so one copy has to be chosen"),
    )
    expect run_command(command) == refusal(message)
    expect run_command("status") == before
  })
}

test "a decision waits for a copy that can't be read" with scenarios {
  with_conflict(() => {
    write_file("a.md", with_broken_marker(marked("a.md", "get node 20/run it/")))
    result = run_command("keep setup")
    expect result.exit_code == 2 and result.stderr.contains("put right first. a.md:5")
    expect says("src/c.c", "get node 22/run it/")
  })
}

test "whatever fails during a choice, it's made everywhere or nowhere" with scenarios {
  with_conflict(() => {
    _ = simulate(() => run_command("choose setup a.md"))
    result = run_command("sync")
    expect result.stdout == conflict_listing or all_say("get node 20/run it/")
  })
}

test "whatever fails during a choice, a wording that's written over is in the history"
    with scenarios {
  with_conflict(() => {
    _ = simulate(() => run_command("choose setup a.md"))
    power_loss()
    expect says("src/c.c", "get node 22/run it/")
      or run_command("history setup").stdout.contains("get node 22")
  })
}

test "a checkout isn't mixed with the edits of the branch before" with scenarios {
  with_agreed_documents(() => {
    // This branch has a guide of its own, and the last edit was made there.
    save("d.md", first)
    expect run_command("sync").exit_code == 0
    save("d.md", "get node 20/run it/")
    expect run_command("sync").exit_code == 0

    other = "get node 18/run it twice/"
    remove_file("d.md")
    check_out(other)
    expect run_command("sync") == CommandResult { stdout: all_were_edited }
    expect all_say(other)
  })
}

test "a file that a checkout brings back doesn't get the other branch's wording" with scenarios {
  with_agreed_documents(() => {
    remove_file("docs/b.md")
    save("a.md", "get node 20/run it/")
    expect run_command("sync").exit_code == 0
    check_out(first)
    expect run_command("sync") == CommandResult {} and all_say(first)
  })
}

test "choosing ends a conflict, and the wordings that lost stay in the history" {
  var desk = desk_in_conflict()
  chosen = each("a/", "X/", "Y/")
  desk.passage.choose(desk.copies, as_wording(chosen))
  desk.sync()
  expect desk.all_say(chosen)
  expect desk.passage.history == ["a/", "X/", "Y/"].map(text => as_wording(text))
}

test "saving the wording that lost once more doesn't overturn the choice" {
  var desk = desk_in_conflict()
  desk.passage.choose(desk.copies, as_wording("X/"))
  desk.sync()
  desk.save(2, "Y/")
  expect desk.texts() == ["X/", "X/", "Y/"] and desk.standings()[2] is :returned
}

test "a choice or a confirmation has to make sense" {
  var stopped = desk_in_conflict()
  expect stopped.passage.choose(stopped.copies, as_wording(" /")) fails :blank
  expect stopped.passage.confirm(stopped.copies) fails :in_conflict

  var desk = Desk(["a/", "a/"])
  expect desk.passage.confirm(desk.copies) fails :nothing_to_confirm
  for text in ["b/", "c/", "b/"] { desk.save(0, text) }
  desk.save(1, "a/")
  expect desk.passage.confirm(desk.copies) fails :several_to_confirm
}

test "making every copy the same by hand settles anything" {
  var desk = desk_in_conflict()
  text = each("a/", "X/", "Z/")
  for at in 0..3 { desk.save(at, text) }
  expect not desk.passage.is_stopped and desk.passage.agreed == as_wording(text)
}

test "that doesn't spread to a copy that was away" {
  var desk = Desk(["a/", "a/", "a/"])
  desk.save(0, "b/")
  _ = desk.copies.pop()
  for at in 0..2 { desk.save(at, "a/") }
  desk.add("b/")
  desk.sync()
  expect desk.passage.agreed == as_wording("a/") and desk.texts() == ["a/", "a/", "b/"]
}

test "a copy that has only fallen behind doesn't confirm another's return to its wording" {
  var desk = Desk(["a/", "a/"])
  _ = desk.copies.pop()
  desk.save(0, "b/")
  desk.add("a/")
  desk.save(0, "a/")
  expect desk.passage.agreed == as_wording("b/") and desk.texts() == ["a/", "b/"]
}
