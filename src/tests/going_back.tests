// A return to an earlier wording waits, and `confirm` lets it spread.
import server/scenarios { CommandResult, read_file, read_file_bytes, run_command, write_file }
import ../main { with_empty_folder }
import ./helpers/desk { Desk, desk_after, desk_with_old_buffer }
import ./helpers/listings { listed_as_going_back, refusal }
import ./helpers/machine {
  all_say, first, guides_say, marked, save, says, with_agreed_documents, with_broken_marker,
  with_two_guides,
}
import ./helpers/wordings { build_steps, lint_and_test, test_step }

test "an earlier wording spreads only once it's confirmed" with scenarios {
  with_agreed_documents(() => {
    save("a.md", "get node 20/run it/")
    expect run_command("sync").exit_code == 0
    save("docs/b.md", first)
    result = run_command("sync")
    expect result.exit_code == 1 and result.stdout.contains("docs/b.md:2  went back to an earlier")
    expect says("a.md", "get node 20/run it/")

    (command, chosen) = each(("confirm setup", first), ("keep setup", "get node 20/run it/"))
    expect run_command(command).exit_code == 0 and all_say(chosen)
  })
}

fn listed_with_new_copy(remark: Str) -> Text {
  """
    setup: 3 copies, not in step
      a.md:2{remark}
      b.md:2
      c.md:2  is new, and differs from the agreed wording
      To compare them: passages show setup
      To use one copy's wording everywhere: passages choose setup FILE
      To put the agreed wording back everywhere: passages keep setup

    """
}

const compared_with_new_copy = """
  The agreed wording:
    Install Node 18.
    Clone the repo.
    Run make test.

  c.md:2:
  - Install Node 18.
  - Clone the repo.
  - Run make test.
  + TODO

  """

fn documents() -> List<Text?> { ["a.md", "b.md", "c.md"].map(path => read_file(path)) }

test "confirm keeps an edit that came with the return, and is refused if they conflict"
    with scenarios {
  with_empty_folder(() => {
    for path in ["a.md", "b.md", "c.md"] { save(path, build_steps(18, "make")) }

    expect run_command("sync") == CommandResult {}
    save("a.md", build_steps(20, "make"))
    write_file("c.md", "# C\n")
    expect run_command("sync")
      == CommandResult { stdout: "setup: a.md was edited\nsetup: updated b.md\n" }

    save("a.md", build_steps(18, "make"))
    save("b.md", build_steps(20, "make test"))
    gone_back = listed_as_going_back("a.md").stdout
    expect run_command("sync")
      == CommandResult { exit_code: 1, stdout: "setup: b.md was edited\n{gone_back}" }
    expect run_command("confirm setup")
      == CommandResult { stdout: "setup: updated a.md\nsetup: updated b.md\n" }
    expect says("a.md", build_steps(18, "make test"))
    expect says("b.md", build_steps(18, "make test"))

    save("c.md", "TODO/")
    marked_again = documents()
    expect run_command("sync") == CommandResult { exit_code: 1, stdout: listed_with_new_copy("") }
    expect run_command("show setup") == CommandResult { stdout: compared_with_new_copy }
    expect documents() == marked_again

    save("a.md", build_steps(20, "make test"))
    save("b.md", build_steps(22, "make test"))
    saved = documents()
    listing =
      listed_with_new_copy("  went back to an earlier wording, perhaps from an old editor buffer")
    expect run_command("sync")
      == CommandResult { exit_code: 1, stdout: "setup: b.md was edited\n{listing}" }

    remembered = read_file_bytes(".passages/memory")
    refused = run_command("confirm setup")
    expect refused.exit_code == 2 and refused.stdout == ""
    expect refused.stderr.contains("choose") and refused.stderr.contains("keep")
    expect documents() == saved and read_file_bytes(".passages/memory") == remembered
    expect run_command("sync") == CommandResult { exit_code: 1, stdout: listing }

    expect run_command("choose setup a.md").exit_code == 0
    expect says("b.md", build_steps(20, "make test"))
  })
}

test "an earlier wording isn't confirmed by the newer one's being unreadable" with scenarios {
  with_agreed_documents(() => {
    newer = "get node 20/run it/"
    save("a.md", newer)
    expect run_command("sync").exit_code == 0
    save("docs/b.md", first)
    save("src/c.c", first)
    write_file("a.md", with_broken_marker(marked("a.md", newer)))
    expect run_command("sync").exit_code == 1
    save("a.md", newer)
    expect run_command("keep setup").exit_code == 0 and all_say(newer)
  })
}

test "a return isn't confirmed if it and an edit since would leave a command behind"
    with scenarios {
  cleaned = lint_and_test.replace("make lint", "make lint/make clean")
  (earlier, since) = each((test_step[..], cleaned[..]), (cleaned[..], test_step[..]))
  with_two_guides(earlier, () => {
    save("a.md", lint_and_test)
    expect run_command("sync").exit_code == 0
    save("b.md", earlier)
    save("a.md", since)
    expect run_command("sync").stdout.ends_with(listed_as_going_back("b.md").stdout)
    expect run_command("confirm setup")
      == refusal("the earlier wording conflicts with an edit made since, so use choose or keep")
    expect guides_say(since, earlier)
  })
}

test "going back to an earlier wording doesn't spread, and doesn't hold up the others" {
  var desk = desk_with_old_buffer()
  at = each(0, 1)
  desk.save(at, "get node 18/run it/done/")
  expect desk.standings()[at] is :returned and desk.texts()[2] == "get node 20/run it/done/"

  desk.save(2, "get node 20/run it/enjoy/")
  expect desk.texts()[at] == "get node 18/run it/done/"
  expect desk.texts()[1 - at] == "get node 20/run it/enjoy/"
}

test "editing a wording that's waiting to be confirmed doesn't confirm it" {
  var desk = desk_with_old_buffer()
  desk.save(0, "get node 18/run it/done/")
  desk.save(0, "get node 18/run it twice/done/")
  expect desk.standings()[0] is :returned and desk.texts()[1] == "get node 20/run it/done/"
}

test "a copy goes on waiting, even if a change to another line makes it look like an old buffer" {
  var desk = desk_after("a/z/", ["a/short/a much longer line/z/"], "a/short/z/")
  desk.save(0, "a/short/a much longer line/Z/")
  expect desk.standings()[1] is :returned and desk.texts()[0] == "a/short/a much longer line/Z/"

  desk = desk_with_old_buffer()
  desk.save(1, "get node 20/run it/enjoy/")
  desk.save(0, "get node 18/run it/done/")
  desk.save(0, "get node 18/run it twice/done/")
  expect desk.standings()[0] is :returned and desk.texts()[2] == "get node 20/run it/enjoy/"
}

test "undoing most of someone's change asks for confirmation, and isn't quietly redone" {
  (before, after, undone) = each(
    ("a/", "a/short/a much longer line/", "a/short/"),
    ("a/short/z/a much longer line/", "a/z/", "a/z/a much longer line/"),
  )
  var desk = Desk([before, before])
  desk.save(0, after)
  desk.save(1, undone)
  expect desk.texts() == [after, undone] and desk.standings()[1] is :returned
}

test "a copy that goes back while its passage is stopped goes on waiting if it's edited further" {
  var desk = desk_with_old_buffer()
  desk.write(1, "get node 20/run it/enjoy/")
  desk.write(2, "get node 20/run it/relax/")
  if each(true, false) { desk.sync() }
  desk.save(0, "get node 18/run it/done/")
  desk.save(0, "get node 18/run it twice/done/")
  expect desk.passage.is_stopped and desk.standings()[0] is :returned

  desk.save(0, "get node 20/run it twice/done/")
  expect desk.standings()[0] is :edited(_)
}

test "a confirmed wording spreads, but not over a new copy that differs" {
  var desk = Desk(["a/", "a/"])
  desk.add("mine/")
  desk.save(0, "b/")
  desk.save(1, "a/")
  desk.passage.confirm(desk.copies)
  desk.sync()
  expect desk.texts() == ["a/", "a/", "mine/"]
}

// The first copy went back to an earlier last line, and the middle one has been edited since.
fn desk_with_return() -> Desk {
  var desk = desk_with_old_buffer()
  desk.save(1, "get node 20/run it/done now/")
  desk.save(0, "get node 20/run it/done/")
  desk.save(2, "get node 20/run it twice/done now/")
  desk
}

test "a waiting copy counts from its first return, even if it's changed again" {
  var desk = desk_with_return()
  if each(true, false) { desk.save(0, "") }
  text = each("get node 18/run it/done/", "get node 20/run it/done/")
  desk.save(0, text)
  desk.confirm()
  expect desk.all_say(text.replace("run it", "run it twice"))
}

test "a return is remembered while its file is left alone, but not once its copy is gone" {
  var desk = desk_with_return()
  waiting = desk.copies.remove(0)
  is_left_alone = each(true, false)
  if is_left_alone { desk.left_alone.add(waiting.path) }
  desk.sync()
  desk.copies.push(waiting)
  desk.sync()
  desk.confirm()
  expect desk.all_say(
    if is_left_alone { "get node 20/run it twice/done/" } else { "get node 20/run it/done/" }
  )
}

test "a copy that goes back as another is restored or deleted counts from its own return" {
  var desk = desk_with_return()
  desk.write(1, "get node 20/run it/done/")
  if each(true, false) { desk.write(0, desk.texts()[2]) } else { _ = desk.copies.remove(0) }
  desk.sync()
  desk.confirm()
  expect desk.all_say("get node 20/run it/done/")
}

test "a new copy that has the wording of one of a round's edits doesn't undo the others" {
  var desk = Desk(["a/b/", "a/b/"])
  desk.add("A/b/")
  desk.write(0, "A/b/")
  desk.save(1, "a/B/")
  desk.confirm()
  expect desk.all_say("A/B/")
}

test "a return isn't confirmed if it and the edits since would delete every line" {
  var desk = Desk(["a/", "a/"])
  desk.save(0, "a/b/")
  desk.write(0, "a/")
  desk.save(1, "b/")
  expect desk.passage.confirm(desk.copies) fails :overtaken
}
