// An edit reaches every copy, in each file's own style.
import server/scenarios { CommandResult, read_file, run_command, write_file }
import ./helpers/desk { Desk }
import ./helpers/listings { all_in_step }
import ./helpers/machine {
  all_say, first, marked, save, says, with_agreed_documents, with_documents,
}

test "sync spreads an edit, and status doesn't" with scenarios {
  with_agreed_documents(() => {
    save("src/c.c", "get node 20/run it/")
    expect run_command("status").exit_code == 1 and says("a.md", first)
    expect run_command("sync") == CommandResult {
      stdout: "setup: src/c.c was edited\nsetup: updated a.md\nsetup: updated docs/b.md\n",
    }

    expect all_say("get node 20/run it/")
    expect run_command("status") == CommandResult { stdout: all_in_step }
  })
}

test "copies that differ from the start are listed, and one has to be chosen" with scenarios {
  with_documents(() => {
    save("a.md", "mine/")
    result = run_command("sync")
    expect result.exit_code == 1 and result.stdout.starts_with("setup: no wording has been agreed")
    expect run_command("keep setup") == CommandResult {
      exit_code: 2,
      stderr: "passages: no wording has been agreed yet, so one has to be chosen\n",
    }

    expect says("a.md", "mine/") and says("docs/b.md", first)
    expect run_command("choose setup a.md").exit_code == 0 and all_say("mine/")
  })
}

// The middle one is in another style, and has `other` above it.
fn three_copies(outer: Str, other: Str, middle: Str) -> Text {
  "{marked("a.md", outer)}\n{other}{marked("src/c.c", middle)}{marked("a.md", outer)}"
}

test "of several copies in one file, only those that are behind are written" with scenarios {
  with_agreed_documents(() => {
    // A rewritten copy would lose the trailing space on its blank line.
    other = "# passage:begin other\n# a\n# \n# passage:end other\n"
    write_file("a.md", three_copies(first, other, first))
    expect run_command("sync").exit_code == 0

    write_file("a.md", three_copies(first, other, ""))
    longer = "get node 18/run it/enjoy/"
    save("docs/b.md", longer)
    expect run_command("sync").exit_code == 1
    expect read_file("a.md") == three_copies(longer, other, "")
  })
}

test "a copy that can't hold the wording is listed, and the others in its file are updated"
    with scenarios {
  with_agreed_documents(() => {
    block = "/*\n * passage:begin setup\n * passage:end setup\n */\n"
    write_file("src/c.c", marked("src/c.c", first) + block)
    write_file("a.md", marked("a.md", first).replace("run it", "rm a/*/b"))
    result = run_command("sync")
    expect result.exit_code == 1
      and result.stdout.contains("src/c.c:8: left alone: the wording has */")
    expect read_file("src/c.c") == marked("src/c.c", first).replace("run it", "rm a/*/b") + block
  })
}

test "an edit spreads from any copy" {
  var desk = Desk(["a/b/", "a/b/", "a/b/"])
  desk.save(each(0..3), "a/B/")
  expect desk.all_say("a/B/")
  desk.save(each(0..3), "a/B/c/")
  expect desk.all_say("a/B/c/")
}

test "edits to different lines are combined" {
  var desk = Desk(["a/b/c/", "a/b/c/", "a/b/c/"])
  desk.write(0, "A/b/c/")
  desk.write(1, "a/B/c/")
  desk.save(2, "a/b/C/")
  expect desk.all_say("A/B/C/")
}

test "copies that differ from the start are left alone" {
  desk = Desk(["a/", "b/", ""])
  expect desk.texts() == ["a/", "b/", ""] and desk.passage.agreed is none
}

test "nothing is agreed while every copy is empty" {
  var desk = Desk(["", " /"])
  expect desk.passage.agreed is none
  desk.save(1, "a/")
  expect desk.all_say("a/")
}
