// `clashes` and `resolve`.
import server/scenarios {
  CommandResult, check_concurrent, power_loss, read_file, run_command, write_file,
}
import ../main { with_empty_folder }
import ../passage { Standing }
import ./helpers/desk { Desk, desk_in_conflict, desk_with_old_buffer }
import ./helpers/generated { Touches }
import ./helpers/listings { conflict_listing, refusal, stopped_listing }
import ./helpers/machine {
  all_say, disk_contents, document_contents, first, guides_say, marked, save, says,
  with_agreed_documents, with_broken_marker, with_conflict, with_documents, with_two_guides,
}
import ./helpers/wordings {
  Touch, as_wording, build_steps, migration, migration_as_admin, touched, touched_line,
}

const no_clashes = CommandResult { stdout: "No clashes.\n" }

const two_clashes = """
  Clash 1
  agreed:
    get node 18
  a.md:2: nothing
  docs/b.md:2, src/c.c:2:
    get node 22

  Clash 2
  agreed: nothing
  a.md:2:
    \tred\u{fffd}[31m
  \u{20}\u{20}
  src/c.c:2:
    enjoy

  """

test "clashes lists the files as they are now, and changes nothing" with scenarios {
  with_agreed_documents(() => {
    save("a.md", "run it/\tred\u{1b}[31m//")
    save("docs/b.md", "get node 22/run it/")
    save("src/c.c", "get node 22/run it/enjoy/")
    save("new.md", "get node 24/run it/")
    if each(true, false) { expect run_command("sync").exit_code == 1 }

    before = disk_contents()
    expect run_command("clashes setup") == CommandResult { exit_code: 1, stdout: two_clashes }
    expect disk_contents() == before

    save("a.md", first)
    expect run_command("clashes setup") == no_clashes
  })
}

test "a passage that isn't stopped has no clashes, and an unknown one is refused" with scenarios {
  with_documents(() => {
    if each(true, false) { expect run_command("sync").exit_code == 0 }
    save("a.md", "mine/")
    expect run_command("clashes setup") == no_clashes
    expect run_command("clashes other") == refusal("no readable copy has that label")
  })
}

const two_edits_listing = stopped_listing([
  "a.md:2  was edited",
  "b.md:2  was edited",
  "c.py:2  was edited",
  "d.md:2",
  "e.md:2  was emptied",
])

const version_and_last_step = """
  Clash 1
  agreed:
    Install Node 18.
  a.md:2, c.py:2:
    Install Node 20.
  b.md:2:
    Install Node 22.

  Clash 2
  agreed: nothing
  a.md:2:
    Sign in.
  b.md:2:
    Run the smoke tests.

  """

const resolved_listing = """
  setup: updated a.md
  setup: updated b.md
  setup: updated c.py
  setup: updated d.md
  setup: 5 copies, not in step
    a.md:2
    b.md:2
    c.py:2
    d.md:2
    e.md:2  was emptied
    To put the agreed wording back everywhere: passages keep setup

  """

const compared_with_emptied_copy = """
  The agreed wording:
    Install Node 22.
    Clone the repo with git.
    Run make test.
    Open the app.
    Sign in.
    Run the smoke tests.

  e.md:2:
  - Install Node 22.
  - Clone the repo with git.
  - Run make test.
  - Open the app.
  - Sign in.
  - Run the smoke tests.

  """

const old_buffer_clash = """
  Clash 1
  agreed:
    Sign in.
    Run the smoke tests.
  d.md:2:
    Start the server.

  """

fn all_but_the_emptied_say(wording: Str) -> Bool {
  ["a.md", "b.md", "c.py", "d.md"].all(path => says(path, wording)) and says("e.md", "")
}

test "resolve settles each clash and keeps the other edits, and then an old buffer's"
    with scenarios {
  with_empty_folder(() => {
    before = "{build_steps(18, "make")}Open the app./"
    for path in ["a.md", "b.md", "c.py", "d.md", "e.md"] { save(path, before) }
    expect run_command("sync") == CommandResult {}

    save("a.md", "{build_steps(20, "make")}Open the app./Sign in./")
    save("b.md", "{build_steps(22, "make test")}Open the app./Run the smoke tests./")
    save("c.py", before.replace("18", "20").replace("repo", "repo with git"))
    save("e.md", "")
    saved = document_contents()
    expect run_command("sync") == CommandResult { exit_code: 1, stdout: two_edits_listing }
    expect run_command("clashes setup")
      == CommandResult { exit_code: 1, stdout: version_and_last_step }
    expect run_command("resolve setup b.md c.py") == refusal("c.py isn't listed in clash 2")
    expect document_contents() == saved

    resolved = CommandResult { exit_code: 1, stdout: resolved_listing }
    settled = "Install Node 22./Clone the repo with git./Run make test./Open the app./"
    last_steps = "Sign in./Run the smoke tests./"
    expect run_command("resolve setup b.md a.md,b.md:2") == resolved
    expect run_command("show setup") == CommandResult { stdout: compared_with_emptied_copy }
    expect all_but_the_emptied_say("{settled}{last_steps}")

    save("d.md", "{before}Start the server./")
    with_old_buffer = disk_contents()
    expect run_command("clashes setup") == CommandResult { exit_code: 1, stdout: old_buffer_clash }
    expect disk_contents() == with_old_buffer
    expect run_command("resolve setup d.md,agreed") == resolved
    expect all_but_the_emptied_say("{settled}Start the server./{last_steps}")
  })
}

// The one line has been reworded by a file that's named `agreed`, one with a comma in its name, and
// two of the three copies in another.
fn with_awkward_names(scene: fn()) {
  with_empty_folder(() => {
    for (path, lines) in [("agreed", 1), ("a", 1), ("b", 1), ("a,b", 1), ("b,a", 1), ("two", 2)] {
      write_file(path, "{marked(path, "v 0/")}\n".repeat(lines))
    }

    write_file("three", "{marked("three", "v 0/")}\n".repeat(3))
    expect run_command("sync") == CommandResult {}
    for (path, text) in [("agreed", "v 1/"), ("a", "v 2/"), ("b", "v 3/"), ("a,b", "v 4/")] {
      save(path, text)
    }

    write_file("two", "{marked("two", "v 5/")}\n{marked("two", "v 6/")}")
    write_file(
      "three",
      "{marked("three", "v 0/")}\n{marked("three", "v 2/")}\n{marked("three", "v 2/")}",
    )
    scene()
  })
}

test "an answer names versions in order, each once, and a copy's whole name isn't split"
    with scenarios {
  with_awkward_names(() => {
    (answer, settled) = each(
      ("agreed", "v 0/"),
      ("./agreed", "v 1/"),
      ("agreed:2,agreed", "v 1/v 0/"),
      ("a,b", "v 4/"),
      ("./a,b:2", "v 4/"),
      ("a,./b", "v 2/v 3/"),
      ("b,three,agreed,a,b", "v 3/v 2/v 0/"),
      ("two:7,two:2", "v 6/v 5/"),
    )
    expect run_command("resolve setup {answer}").exit_code == 0
    expect read_file("b,a") == "{marked("b,a", settled)}\n"
  })
}

test "answers that don't fit the clashes are refused, and change nothing" with scenarios {
  with_awkward_names(() => {
    save("new", "v 7/")
    before = disk_contents()
    (answers, message) = each(
      ("", "there are too few answers, since it has 1 clash"),
      ("a b", "there are too many answers, since it has 1 clash"),
      ("a,nowhere", "nowhere isn't listed in clash 1"),
      ("a,", "a name is missing from the answer to clash 1"),
      ("b,a", "b,a isn't listed in clash 1"),
      ("three:2", "three:2 isn't listed in clash 1"),
      ("new", "new isn't listed in clash 1"),
      ("a,two", "two has several versions in clash 1, so name one, as in two:2"),
    )
    expect run_command("resolve setup {answers}".trim()) == refusal(message)
    expect disk_contents() == before
  })
}

test "resolve is refused if nothing is stopped, nothing would be left, or a file is left alone"
    with scenarios {
  with_agreed_documents(() => {
    (in_a, in_b, message) = each(
      (marked("a.md", "get node 20/run it/"), first, "it isn't stopped by conflicting edits"),
      (marked("a.md", "get node 18/"), "run it twice/", "those answers would leave it blank"),
      (with_broken_marker(marked("a.md", first)), first, "a copy has to be put right first. a.md"),
    )
    write_file("a.md", in_a)
    save("docs/b.md", in_b)
    before = disk_contents()
    refused = run_command("resolve setup a.md")
    expect refused.exit_code == 2 and refused.stderr.starts_with("passages: {message}")
    expect refused.stdout == "" and disk_contents() == before
  })
}

test "once the clashes have been removed by hand, resolve takes in the other edits" with scenarios {
  with_conflict(() => {
    save("src/c.c", each("get node 18/run it twice/", "get node 20/run it twice/"))
    expect run_command("sync").stdout == conflict_listing
    expect run_command("clashes setup") == no_clashes
    expect run_command("resolve setup").exit_code == 0 and all_say("get node 20/run it twice/")
  })
}

test "a conflict that can't be pinned is listed and resolved as whole wordings" with scenarios {
  with_agreed_documents(() => {
    save("a.md", "get node 18/")
    save("src/c.c", "run it/")
    expect run_command("clashes setup").stdout
      == "Clash 1\nagreed:\n  get node 18\n  run it\na.md:2:\n  get node 18\nsrc/c.c:2:\n  run it\n"
    expect run_command("resolve setup src/c.c,a.md").exit_code == 0
    expect all_say("run it/get node 18/")
  })
}

test "two rewordings of a step clash, and resolve keeps the step that was added below it"
    with scenarios {
  with_two_guides(migration, () => {
    save("a.md", migration_as_admin)
    save("b.md", migration.replace("migration", "migration twice"))
    expect run_command("clashes setup").stdout == """
      Clash 1
      agreed:
        Run the migration.
      a.md:2:
        Run the migration as admin.
      b.md:2:
        Run the migration twice.

      """

    settled = "Stop the server./Run the migration twice./Start the server./"
    expect run_command("resolve setup b.md").exit_code == 0 and guides_say(settled, settled)
  })
}

test "whatever fails during resolve, it's made everywhere or nowhere, and no wording is lost"
    with scenarios {
  with_conflict(() => {
    save("docs/b.md", "get node 18/run it twice/")
    _ = simulate(() => run_command("resolve setup a.md"))
    power_loss()
    expect says("src/c.c", "get node 22/run it/")
      or run_command("history setup").stdout.contains("get node 22")

    if run_command("sync").exit_code == 1 {
      expect run_command("resolve setup a.md").exit_code == 0
    }

    expect all_say("get node 20/run it twice/")
  })
}

test "resolve and another command at once act as if one ran after the other" with scenarios {
  with_conflict(() => {
    check_concurrent("resolve setup a.md", each("sync", "clashes setup", "resolve setup src/c.c"))
  })
}

test "resolving leaves out a waiting copy, whenever it began to wait, and leaves it waiting" {
  var desk = Desk(List.filled(3, "a/b/c/"))
  desk.save(0, "a/b/C/")
  (at, waiting, standing) = each(
    (2, "a/b/c/", Standing.returned),
    (2, "", Standing.emptied),
    (3, "a/mine/C/", Standing.unmatched),
  )
  is_before_the_stop = each(true, false)
  for is_waiting_turn in [is_before_the_stop, not is_before_the_stop] {
    if is_waiting_turn {
      if at == 3 { desk.add(waiting) } else { desk.write(at, waiting) }
    } else {
      desk.write(0, "X/b/C/")
      desk.write(1, "Y/B/C/")
    }

    desk.sync()
  }

  expect desk.passage.clashes(desk.copies).map(clash => clash.versions.size) == [2]
  desk.resolve(["X/"])
  for other, text in desk.texts() {
    expect text == if other == at { waiting } else { "X/B/C/" }
  }

  expect desk.standings()[at] == standing
}

test "confirm counts what was resolved as an edit made since the return" {
  var desk = desk_with_old_buffer()
  desk.add("")
  desk.sync()
  went_back = "get node 18/run it/done/"
  if each(true, false) { desk.save(3, went_back) }
  desk.write(0, "get node 20/run it twice/enjoy/")
  desk.save(1, "get node 20/run it/relax/")
  desk.save(3, went_back)
  desk.resolve(["relax/"])
  expect desk.texts()[3] == went_back

  desk.confirm()
  expect desk.all_say("get node 18/run it twice/relax/")
}

test "the history has what resolving replaced, and saving that again doesn't overturn it" {
  var desk = desk_in_conflict()
  desk.resolve(["X/Y/"])
  expect desk.passage.history == ["a/", "X/", "Y/", "X/Y/"].map(text => as_wording(text))
  desk.save(0, "X/")
  expect desk.texts() == ["X/", "X/Y/", "X/Y/"] and desk.standings()[0] is :returned
}

test "resolving puts the answer at each line that was touched differently, and keeps the rest" (
  lines: Touches,
) {
  var desk = Desk(List.filled(4, touched(lines.map(_ => Touch.keep))))
  desk.write(0, touched(lines.map(line => line.0)))
  desk.save(1, touched(lines.map(line => line.1)))
  if not desk.passage.is_stopped { return }

  // This edit is saved after the passage has stopped.
  desk.save(2, touched(lines.map(line => line.2)))
  var answers = List<Text>(), expected = ""
  for at, (a, b, c) in lines {
    made = [a, b, c].filter(touch => touch is not :keep)
    if made.any(touch => touch != made[0]) {
      answers.push("answer {at}/")
      expected += "answer {at}/"
    } else {
      expected += touched_line(at, made.first() else Touch.keep)
    }
  }

  desk.resolve(answers.map(answer => answer[..]))
  expect desk.all_say("{expected}done/")
}
