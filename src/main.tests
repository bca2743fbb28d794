// These tests run the real main on a simulated machine. In a wording, a slash ends each line.
import sim
import server/scenarios {
  CommandResult, HostProcess, check_concurrent, main_host, power_loss, read_file, read_file_bytes,
  remove_file, run_command, start_command, wait, write_file,
}
import ./tests/helpers/listings {
  all_in_step, all_were_edited, conflict_listing, forgot_the_leak, listed_as_going_back,
  old_buffer_listing, refusal, stopped_listing,
}
import ./tests/helpers/machine {
  all_say, check_out, disk_contents, document_contents, first, guides_say, marked, memory_has, save,
  says, with_agreed_documents, with_broken_marker, with_conflict, with_documents, with_two_guides,
}
import ./tests/helpers/wordings {
  build_steps, code_step, leaked, lint_and_test, lint_step, mended, migration, migration_as_admin,
  secret, test_step,
}

pub fn with_empty_folder(scene: fn()) { scenarios.run(main, autostart: false, () => scene()) }

test "status lists each passage's copies" with scenarios {
  with_documents(() => {
    expect run_command("status") == CommandResult { stdout: all_in_step }
    expect run_command("-C docs status").stdout == "setup: 1 copy, in step\n  b.md:2\n"
  })
}

test "status lists the files that can't be understood or read" with scenarios {
  with_documents(() => {
    write_file("half\u{1b}.md", "\n<!-- passage:begin setup -->\n")
    write_file("secret.md", "")
    main_host().edit_disk(disk => disk.denied.push("secret.md"))
    result = run_command("status")
    expect result.exit_code == 1
    expect result.stdout.contains("half\u{fffd}.md:2: left alone: this copy has no end marker\n")
    expect result.stdout.contains("secret.md: left alone: can't be read")
  })
}

test "a file that isn't text is passed over" with scenarios {
  with_documents(() => {
    write_file("archive.tar", concat([[0], marked("a.md", "other/")]))
    expect run_command("status") == CommandResult { stdout: all_in_step }
  })
}

test "a wrong folder or command exits with 2" with scenarios {
  with_documents(() => {
    expect run_command("-C nowhere status")
      == CommandResult { exit_code: 2, stderr: "passages: \"nowhere\": no such file or folder\n" }
    expect run_command("spread").exit_code == 2
  })
}

test "sync spreads an edit, and status doesn't" with scenarios {
  with_agreed_documents(() => {
    save("src/c.c", "get node 20/run it/")
    expect run_command("status").exit_code == 1 and says("a.md", first)
    expect run_command("sync") == CommandResult {
      stdout: "setup: src/c.c was edited\nsetup: updated a.md\nsetup: updated docs/b.md\n",
    }

    expect all_say("get node 20/run it/")
    expect run_command("status") == CommandResult { stdout: all_in_step }
  })
}

test "deleting a file, or a copy in one, leaves the others" with scenarios {
  with_agreed_documents(() => {
    remove_file("a.md")
    write_file("src/c.c", "int x;\n")
    expect run_command("sync") == CommandResult {}
    expect says("docs/b.md", first)
    expect read_file("a.md") is none and read_file("src/c.c") == "int x;\n"
  })
}

test "a new wording waits in a copy that was found gone, and empty markers are filled in"
    with scenarios {
  with_agreed_documents(() => {
    if each(true, false) { remove_file("a.md") } else { write_file("a.md", "# Guide\n") }
    expect run_command(each("sync", "keep setup")) == CommandResult {}

    if each(true, false) {
      save("a.md", "")
      expect run_command("sync").exit_code == 0 and all_say(first)
      return
    }

    save("a.md", "TODO/")
    result = run_command("sync")
    expect result.exit_code == 1 and result.stdout.contains("a.md:2  is new, and differs")
    expect says("docs/b.md", first) and says("src/c.c", first)

    (command, chosen) = each(("choose setup a.md", "TODO/"), ("keep setup", first))
    expect run_command(command).exit_code == 0 and all_say(chosen)
  })
}

test "a copy isn't gone while it can't be read, or if only status has missed it" with scenarios {
  with_agreed_documents(() => {
    if each(true, false) {
      main_host().edit_disk(disk => disk.denied.push(each("docs", "docs/b.md")))
      expect run_command("sync").exit_code == 1
      main_host().edit_disk(disk => disk.denied.clear())
    } else {
      remove_file("docs/b.md")
      expect run_command("status").exit_code == 0
    }

    save("docs/b.md", "get node 20/run it/")
    expect run_command("sync").exit_code == 0 and all_say("get node 20/run it/")
  })
}

test "an emptied copy is listed and left alone, until the agreed wording is kept" with scenarios {
  with_agreed_documents(() => {
    save("docs/b.md", "")
    save("a.md", "get node 20/run it/")
    expect run_command("sync") == CommandResult { exit_code: 1, stdout: emptied_listing }
    expect says("docs/b.md", "")
    expect says("src/c.c", "get node 20/run it/")
    expect run_command("keep setup").exit_code == 0 and all_say("get node 20/run it/")
  })
}

const emptied_listing = """
  setup: a.md was edited
  setup: updated src/c.c
  setup: 3 copies, not in step
    a.md:2
    docs/b.md:2  was emptied
    src/c.c:2
    To put the agreed wording back everywhere: passages keep setup

  """

test "copies that differ from the start are listed, and one has to be chosen" with scenarios {
  with_documents(() => {
    save("a.md", "mine/")
    result = run_command("sync")
    expect result.exit_code == 1 and result.stdout.starts_with("setup: no wording has been agreed")
    expect run_command("keep setup") == CommandResult {
      exit_code: 2,
      stderr: "passages: no wording has been agreed yet, so one has to be chosen\n",
    }

    expect says("a.md", "mine/") and says("docs/b.md", first)
    expect run_command("choose setup a.md").exit_code == 0 and all_say("mine/")
  })
}

// The middle one is in another style, and has `other` above it.
fn three_copies(outer: Str, other: Str, middle: Str) -> Text {
  "{marked("a.md", outer)}\n{other}{marked("src/c.c", middle)}{marked("a.md", outer)}"
}

test "of several copies in one file, only those that are behind are written" with scenarios {
  with_agreed_documents(() => {
    // A rewritten copy would lose the trailing space on its blank line.
    other = "# passage:begin other\n# a\n# \n# passage:end other\n"
    write_file("a.md", three_copies(first, other, first))
    expect run_command("sync").exit_code == 0

    write_file("a.md", three_copies(first, other, ""))
    longer = "get node 18/run it/enjoy/"
    save("docs/b.md", longer)
    expect run_command("sync").exit_code == 1
    expect read_file("a.md") == three_copies(longer, other, "")
  })
}

test "a copy that can't hold the wording is listed, and the others in its file are updated"
    with scenarios {
  with_agreed_documents(() => {
    block = "/*\n * passage:begin setup\n * passage:end setup\n */\n"
    write_file("src/c.c", marked("src/c.c", first) + block)
    write_file("a.md", marked("a.md", first).replace("run it", "rm a/*/b"))
    result = run_command("sync")
    expect result.exit_code == 1
      and result.stdout.contains("src/c.c:8: left alone: the wording has */")
    expect read_file("src/c.c") == marked("src/c.c", first).replace("run it", "rm a/*/b") + block
  })
}

test "damaged memory stops everything" with scenarios {
  with_agreed_documents(() => {
    write_file(".passages/memory", "nonsense")
    save("a.md", "new/")
    result = run_command("sync")
    expect result.exit_code == 2 and result.stderr.contains("is damaged")
    expect says("docs/b.md", first) and read_file(".passages/memory") == "nonsense"
  })
}

fn file_names() -> List<Text> {
  main_host()
    .edit_disk(disk => disk.files.keys())
    .filter(name => not name.starts_with(".passages/"))
}

test "whatever fails during a sync, the next one finishes it, and no draft stays" with scenarios {
  with_agreed_documents(() => {
    save("a.md", "get node 20/run it/")
    save("src/c.c", "get node 18/run it twice/")
    _ = simulate(() => run_command("sync"))
    expect run_command("sync").exit_code == 0
    expect all_say("get node 20/run it twice/")

    // If a run is killed just as it removes a draft, a power cut can bring that back, once.
    power_loss()
    expect run_command("sync") == CommandResult {}
    expect file_names().sorted() == ["a.md", "docs/b.md", "src/c.c"]
  })
}

test "a save at any moment of a sync is kept, inside the markers and outside" with scenarios {
  set_time_limit(120s)
  with_agreed_documents(() => {
    save("a.md", "get node 20/run it/")
    operation = each(1..=400)
    (_, saved) = sim.pause_at_file_operation(
      operation,
      1m,
      () => run_command("sync"),
      _ => write_file("docs/b.md", marked("docs/b.md", "get node 18/run it twice/") + ", really"),
    )

    if operation == 400 { expect saved is none }  // So no operation was left out.
    if saved is none { return }

    expect run_command("sync").exit_code == 0
    expect read_file("docs/b.md") == marked("docs/b.md", "get node 20/run it twice/") + ", really"
    expect says("a.md", "get node 20/run it twice/")
  })
}

test "two commands at once act as if one ran after the other" with scenarios {
  with_agreed_documents(() => {
    save("a.md", "get node 20/run it/")
    check_concurrent("sync", each("sync", "status", "choose setup docs/b.md"))
  })
}

// What a run on another top folder would find there. `status` waits while that folder is locked.
data Glimpse { files: Map<Text, List<u8>>, is_locked: Bool }

fn glimpse(folder: Str) -> Glimpse {
  other_run = start_command("-C {folder} status")
  is_locked = other_run.wait_for_exit(1s) is none
  other_run.signal(:kill)
  Glimpse { files: document_contents(), is_locked }
}

type DraftWork = update | failed_update | leftover

// Returns none if the sync has fewer file operations than that.
fn glimpse_of_sync(work: DraftWork, folder: Str, operation: Int) -> Glimpse? {
  var seen: Glimpse? = none
  with_empty_folder(() => {
    if work is :leftover {
      write_file("{folder}/.passages-unfinished", "half a guide")
    } else {
      save("{folder}/a.md", first)
      save("{folder}/b.md", "")
      if work is :failed_update { FileControl.swap_in.answer_next(:failed(:denied)) }
    }

    (result, paused) =
      sim.pause_at_file_operation(operation, 1m, () => run_command("sync"), _ => glimpse(folder))
    expect result.exit_code == if work is :failed_update { 1 } else { 0 }
    seen = paused
  })

  seen
}

// Two runs only mix up their drafts by bad luck, so this looks at the lock before every operation.
test "a folder stays locked from before its drafts are touched until they're finished with"
    with scenarios {
  set_time_limit(120s)
  (work, folder) = (each(DraftWork.all), each("docs", "."))
  var glimpses = List<Glimpse>()
  while glimpse_of_sync(work, folder, glimpses.size + 1) is some(seen) { glimpses.push(seen) }

  (before, after) = (glimpses[0].files, (try glimpses.last()).files)
  start = try glimpses.find_where(seen => seen.files != before)
  end = try glimpses.find_last_where(seen => seen.files != after)
  expect glimpses[start - 1..end + 1].all(seen => seen.is_locked)
  expect after.all((name, _) => not drafts.is_draft(name))

  // It's taken just once, so no other run can come between looking at a draft and removing it.
  expect not glimpses[0].is_locked
  expect glimpses.chunks_by(seen => seen.is_locked).count(run => run[0].is_locked) == 1
}

test "a conflict changes no file until someone chooses" with scenarios {
  with_conflict(() => {
    expect run_command("status") == CommandResult { exit_code: 1, stdout: conflict_listing }
    expect says("docs/b.md", first)

    (command, chosen) = each(
      ("choose setup ./a.md", "get node 20/run it/"),
      ("choose setup src/c.c:2", "get node 22/run it/"),
      ("keep setup", first),
    )
    expect run_command(command).exit_code == 0 and all_say(chosen)
  })
}

test "a conflict doesn't stop another passage in the same files" with scenarios {
  with_conflict(() => {
    other = "\npassage:begin other\nhello\npassage:end other\n"
    write_file("docs/b.md", marked("docs/b.md", first) + other)
    write_file("a.md", marked("a.md", "get node 20/run it/") + other.replace("hello\n", ""))
    expect run_command("sync").stdout == "other: updated a.md\n{conflict_listing}"
    expect read_file("a.md") == marked("a.md", "get node 20/run it/") + other
  })
}

test "an earlier wording spreads only once it's confirmed" with scenarios {
  with_agreed_documents(() => {
    save("a.md", "get node 20/run it/")
    expect run_command("sync").exit_code == 0
    save("docs/b.md", first)
    result = run_command("sync")
    expect result.exit_code == 1 and result.stdout.contains("docs/b.md:2  went back to an earlier")
    expect says("a.md", "get node 20/run it/")

    (command, chosen) = each(("confirm setup", first), ("keep setup", "get node 20/run it/"))
    expect run_command(command).exit_code == 0 and all_say(chosen)
  })
}

fn listed_with_new_copy(remark: Str) -> Text {
  """
    setup: 3 copies, not in step
      a.md:2{remark}
      b.md:2
      c.md:2  is new, and differs from the agreed wording
      To compare them: passages show setup
      To use one copy's wording everywhere: passages choose setup FILE
      To put the agreed wording back everywhere: passages keep setup

    """
}

const compared_with_new_copy = """
  The agreed wording:
    Install Node 18.
    Clone the repo.
    Run make test.

  c.md:2:
  - Install Node 18.
  - Clone the repo.
  - Run make test.
  + TODO

  """

fn documents() -> List<Text?> { ["a.md", "b.md", "c.md"].map(path => read_file(path)) }

test "confirm keeps an edit that came with the return, and is refused if they conflict"
    with scenarios {
  with_empty_folder(() => {
    for path in ["a.md", "b.md", "c.md"] { save(path, build_steps(18, "make")) }

    expect run_command("sync") == CommandResult {}
    save("a.md", build_steps(20, "make"))
    write_file("c.md", "# C\n")
    expect run_command("sync")
      == CommandResult { stdout: "setup: a.md was edited\nsetup: updated b.md\n" }

    save("a.md", build_steps(18, "make"))
    save("b.md", build_steps(20, "make test"))
    gone_back = listed_as_going_back("a.md").stdout
    expect run_command("sync")
      == CommandResult { exit_code: 1, stdout: "setup: b.md was edited\n{gone_back}" }
    expect run_command("confirm setup")
      == CommandResult { stdout: "setup: updated a.md\nsetup: updated b.md\n" }
    expect says("a.md", build_steps(18, "make test"))
    expect says("b.md", build_steps(18, "make test"))

    save("c.md", "TODO/")
    marked_again = documents()
    expect run_command("sync") == CommandResult { exit_code: 1, stdout: listed_with_new_copy("") }
    expect run_command("show setup") == CommandResult { stdout: compared_with_new_copy }
    expect documents() == marked_again

    save("a.md", build_steps(20, "make test"))
    save("b.md", build_steps(22, "make test"))
    saved = documents()
    listing =
      listed_with_new_copy("  went back to an earlier wording, perhaps from an old editor buffer")
    expect run_command("sync")
      == CommandResult { exit_code: 1, stdout: "setup: b.md was edited\n{listing}" }

    remembered = read_file_bytes(".passages/memory")
    refused = run_command("confirm setup")
    expect refused.exit_code == 2 and refused.stdout == ""
    expect refused.stderr.contains("choose") and refused.stderr.contains("keep")
    expect documents() == saved and read_file_bytes(".passages/memory") == remembered
    expect run_command("sync") == CommandResult { exit_code: 1, stdout: listing }

    expect run_command("choose setup a.md").exit_code == 0
    expect says("b.md", build_steps(20, "make test"))
  })
}

test "a checkout isn't mixed with the edits of the branch before" with scenarios {
  with_agreed_documents(() => {
    // This branch has a guide of its own, and the last edit was made there.
    save("d.md", first)
    expect run_command("sync").exit_code == 0
    save("d.md", "get node 20/run it/")
    expect run_command("sync").exit_code == 0

    other = "get node 18/run it twice/"
    remove_file("d.md")
    check_out(other)
    expect run_command("sync") == CommandResult { stdout: all_were_edited }
    expect all_say(other)
  })
}

test "a file that a checkout brings back doesn't get the other branch's wording" with scenarios {
  with_agreed_documents(() => {
    remove_file("docs/b.md")
    save("a.md", "get node 20/run it/")
    expect run_command("sync").exit_code == 0
    check_out(first)
    expect run_command("sync") == CommandResult {} and all_say(first)
  })
}

test "a decision that makes no sense is refused, and changes nothing" with scenarios {
  with_conflict(() => {
    save("empty.md", "")
    write_file("two.md", marked("two.md", "one/") + "\n" + marked("two.md", "two/"))
    before = run_command("status")
    (command, message) = each(
      ("keep other", "no readable copy has that label"),
      ("choose setup z.md", "there's no readable copy of it at z.md"),
      ("choose setup empty.md", "that copy is empty, and choosing it would empty the others"),
      ("choose setup two.md", "the copies in two.md differ, so name one, as in two.md:2"),
      ("confirm setup", "it has conflicting edits, so one copy has to be chosen"),
    )
    expect run_command(command) == refusal(message)
    expect run_command("status") == before
  })
}

test "a decision waits for a copy that can't be read" with scenarios {
  with_conflict(() => {
    write_file("a.md", with_broken_marker(marked("a.md", "get node 20/run it/")))
    result = run_command("keep setup")
    expect result.exit_code == 2 and result.stderr.contains("put right first. a.md:5")
    expect says("src/c.c", "get node 22/run it/")
  })
}

test "a conflict stays while the copy that caused it can't be read" with scenarios {
  with_agreed_documents(() => {
    save("a.md", "get node 20/run it/")
    expect run_command("sync").exit_code == 0
    conflicting = marked("docs/b.md", "install node 18/run it/")
    for contents in [conflicting, with_broken_marker(conflicting), conflicting] {
      write_file("docs/b.md", contents)
      expect run_command("sync").stdout.starts_with("setup: stopped by conflicting edits")
    }

    save("a.md", "get node 20/run it twice/")
    expect run_command("sync").exit_code == 1
    expect says("src/c.c", "get node 20/run it/")
  })
}

test "an earlier wording isn't confirmed by the newer one's being unreadable" with scenarios {
  with_agreed_documents(() => {
    newer = "get node 20/run it/"
    save("a.md", newer)
    expect run_command("sync").exit_code == 0
    save("docs/b.md", first)
    save("src/c.c", first)
    write_file("a.md", with_broken_marker(marked("a.md", newer)))
    expect run_command("sync").exit_code == 1
    save("a.md", newer)
    expect run_command("keep setup").exit_code == 0 and all_say(newer)
  })
}

test "whatever fails during a choice, it's made everywhere or nowhere" with scenarios {
  with_conflict(() => {
    _ = simulate(() => run_command("choose setup a.md"))
    result = run_command("sync")
    expect result.stdout == conflict_listing or all_say("get node 20/run it/")
  })
}

test "whatever fails during a choice, a wording that's written over is in the history"
    with scenarios {
  with_conflict(() => {
    _ = simulate(() => run_command("choose setup a.md"))
    power_loss()
    expect says("src/c.c", "get node 22/run it/")
      or run_command("history setup").stdout.contains("get node 22")
  })
}

test "show compares the copies with the agreed wording" with scenarios {
  with_conflict(() => {
    expect run_command("show setup").stdout == """
      The agreed wording:
        get node 18
        run it

      a.md:2:
      - get node 18
      + get node 20
        run it

      src/c.c:2:
      - get node 18
      + get node 22
        run it

      """
  })
}

test "show prints each copy if nothing is agreed, without its control characters" with scenarios {
  with_documents(() => {
    save("a.md", "\tred\u{1b}[31m/")
    expect run_command("show setup").stdout
      .starts_with("a.md:2:\n  \tred\u{fffd}[31m\n\ndocs/b.md:2:\n")
  })
}

test "the history has the wording that lost, even once every copy is deleted" with scenarios {
  with_conflict(() => {
    expect run_command("choose setup a.md").exit_code == 0
    for path in ["a.md", "docs/b.md", "src/c.c"] { remove_file(path) }
    expect run_command("sync") == CommandResult {}
    expect run_command("history other").exit_code == 2
    expect run_command("history setup").stdout == """
      Wording 1:
        get node 18
        run it

      Wording 2, which is agreed:
        get node 20
        run it

      Wording 3:
        get node 22
        run it

      """
  })
}

const no_clashes = CommandResult { stdout: "No clashes.\n" }

test "clashes lists the files as they are now, and changes nothing" with scenarios {
  with_agreed_documents(() => {
    save("a.md", "run it/\tred\u{1b}[31m//")
    save("docs/b.md", "get node 22/run it/")
    save("src/c.c", "get node 22/run it/enjoy/")
    save("new.md", "get node 24/run it/")
    if each(true, false) { expect run_command("sync").exit_code == 1 }

    before = disk_contents()
    expect run_command("clashes setup") == CommandResult { exit_code: 1, stdout: two_clashes }
    expect disk_contents() == before

    save("a.md", first)
    expect run_command("clashes setup") == no_clashes
  })
}

const two_clashes = """
  Clash 1
  agreed:
    get node 18
  a.md:2: nothing
  docs/b.md:2, src/c.c:2:
    get node 22

  Clash 2
  agreed: nothing
  a.md:2:
    \tred\u{fffd}[31m
  \u{20}\u{20}
  src/c.c:2:
    enjoy

  """

test "a passage that isn't stopped has no clashes, and an unknown one is refused" with scenarios {
  with_documents(() => {
    if each(true, false) { expect run_command("sync").exit_code == 0 }
    save("a.md", "mine/")
    expect run_command("clashes setup") == no_clashes
    expect run_command("clashes other") == refusal("no readable copy has that label")
  })
}

const two_edits_listing = stopped_listing([
  "a.md:2  was edited",
  "b.md:2  was edited",
  "c.py:2  was edited",
  "d.md:2",
  "e.md:2  was emptied",
])

const version_and_last_step = """
  Clash 1
  agreed:
    Install Node 18.
  a.md:2, c.py:2:
    Install Node 20.
  b.md:2:
    Install Node 22.

  Clash 2
  agreed: nothing
  a.md:2:
    Sign in.
  b.md:2:
    Run the smoke tests.

  """

const resolved_listing = """
  setup: updated a.md
  setup: updated b.md
  setup: updated c.py
  setup: updated d.md
  setup: 5 copies, not in step
    a.md:2
    b.md:2
    c.py:2
    d.md:2
    e.md:2  was emptied
    To put the agreed wording back everywhere: passages keep setup

  """

const compared_with_emptied_copy = """
  The agreed wording:
    Install Node 22.
    Clone the repo with git.
    Run make test.
    Open the app.
    Sign in.
    Run the smoke tests.

  e.md:2:
  - Install Node 22.
  - Clone the repo with git.
  - Run make test.
  - Open the app.
  - Sign in.
  - Run the smoke tests.

  """

const old_buffer_clash = """
  Clash 1
  agreed:
    Sign in.
    Run the smoke tests.
  d.md:2:
    Start the server.

  """

fn all_but_the_emptied_say(wording: Str) -> Bool {
  ["a.md", "b.md", "c.py", "d.md"].all(path => says(path, wording)) and says("e.md", "")
}

test "resolve settles each clash and keeps the other edits, and then an old buffer's"
    with scenarios {
  with_empty_folder(() => {
    before = "{build_steps(18, "make")}Open the app./"
    for path in ["a.md", "b.md", "c.py", "d.md", "e.md"] { save(path, before) }
    expect run_command("sync") == CommandResult {}

    save("a.md", "{build_steps(20, "make")}Open the app./Sign in./")
    save("b.md", "{build_steps(22, "make test")}Open the app./Run the smoke tests./")
    save("c.py", before.replace("18", "20").replace("repo", "repo with git"))
    save("e.md", "")
    saved = document_contents()
    expect run_command("sync") == CommandResult { exit_code: 1, stdout: two_edits_listing }
    expect run_command("clashes setup")
      == CommandResult { exit_code: 1, stdout: version_and_last_step }
    expect run_command("resolve setup b.md c.py") == refusal("c.py isn't listed in clash 2")
    expect document_contents() == saved

    resolved = CommandResult { exit_code: 1, stdout: resolved_listing }
    settled = "Install Node 22./Clone the repo with git./Run make test./Open the app./"
    last_steps = "Sign in./Run the smoke tests./"
    expect run_command("resolve setup b.md a.md,b.md:2") == resolved
    expect run_command("show setup") == CommandResult { stdout: compared_with_emptied_copy }
    expect all_but_the_emptied_say("{settled}{last_steps}")

    save("d.md", "{before}Start the server./")
    with_old_buffer = disk_contents()
    expect run_command("clashes setup") == CommandResult { exit_code: 1, stdout: old_buffer_clash }
    expect disk_contents() == with_old_buffer
    expect run_command("resolve setup d.md,agreed") == resolved
    expect all_but_the_emptied_say("{settled}Start the server./{last_steps}")
  })
}

// The one line has been reworded by a file that's named `agreed`, one with a comma in its name, and
// two of the three copies in another.
fn with_awkward_names(scene: fn()) {
  with_empty_folder(() => {
    for (path, lines) in [("agreed", 1), ("a", 1), ("b", 1), ("a,b", 1), ("b,a", 1), ("two", 2)] {
      write_file(path, "{marked(path, "v 0/")}\n".repeat(lines))
    }

    write_file("three", "{marked("three", "v 0/")}\n".repeat(3))
    expect run_command("sync") == CommandResult {}
    for (path, text) in [("agreed", "v 1/"), ("a", "v 2/"), ("b", "v 3/"), ("a,b", "v 4/")] {
      save(path, text)
    }

    write_file("two", "{marked("two", "v 5/")}\n{marked("two", "v 6/")}")
    write_file(
      "three",
      "{marked("three", "v 0/")}\n{marked("three", "v 2/")}\n{marked("three", "v 2/")}",
    )
    scene()
  })
}

test "an answer names versions in order, each once, and a copy's whole name isn't split"
    with scenarios {
  with_awkward_names(() => {
    (answer, settled) = each(
      ("agreed", "v 0/"),
      ("./agreed", "v 1/"),
      ("agreed:2,agreed", "v 1/v 0/"),
      ("a,b", "v 4/"),
      ("./a,b:2", "v 4/"),
      ("a,./b", "v 2/v 3/"),
      ("b,three,agreed,a,b", "v 3/v 2/v 0/"),
      ("two:7,two:2", "v 6/v 5/"),
    )
    expect run_command("resolve setup {answer}").exit_code == 0
    expect read_file("b,a") == "{marked("b,a", settled)}\n"
  })
}

test "answers that don't fit the clashes are refused, and change nothing" with scenarios {
  with_awkward_names(() => {
    save("new", "v 7/")
    before = disk_contents()
    (answers, message) = each(
      ("", "there are too few answers, since it has 1 clash"),
      ("a b", "there are too many answers, since it has 1 clash"),
      ("a,nowhere", "nowhere isn't listed in clash 1"),
      ("a,", "a name is missing from the answer to clash 1"),
      ("b,a", "b,a isn't listed in clash 1"),
      ("three:2", "three:2 isn't listed in clash 1"),
      ("new", "new isn't listed in clash 1"),
      ("a,two", "two has several versions in clash 1, so name one, as in two:2"),
    )
    expect run_command("resolve setup {answers}".trim()) == refusal(message)
    expect disk_contents() == before
  })
}

test "resolve is refused if nothing is stopped, nothing would be left, or a file is left alone"
    with scenarios {
  with_agreed_documents(() => {
    (in_a, in_b, message) = each(
      (marked("a.md", "get node 20/run it/"), first, "it isn't stopped by conflicting edits"),
      (marked("a.md", "get node 18/"), "run it twice/", "those answers would leave it blank"),
      (with_broken_marker(marked("a.md", first)), first, "a copy has to be put right first. a.md"),
    )
    write_file("a.md", in_a)
    save("docs/b.md", in_b)
    before = disk_contents()
    refused = run_command("resolve setup a.md")
    expect refused.exit_code == 2 and refused.stderr.starts_with("passages: {message}")
    expect refused.stdout == "" and disk_contents() == before
  })
}

test "once the clashes have been removed by hand, resolve takes in the other edits" with scenarios {
  with_conflict(() => {
    save("src/c.c", each("get node 18/run it twice/", "get node 20/run it twice/"))
    expect run_command("sync").stdout == conflict_listing
    expect run_command("clashes setup") == no_clashes
    expect run_command("resolve setup").exit_code == 0 and all_say("get node 20/run it twice/")
  })
}

test "a conflict that can't be pinned is listed and resolved as whole wordings" with scenarios {
  with_agreed_documents(() => {
    save("a.md", "get node 18/")
    save("src/c.c", "run it/")
    expect run_command("clashes setup").stdout
      == "Clash 1\nagreed:\n  get node 18\n  run it\na.md:2:\n  get node 18\nsrc/c.c:2:\n  run it\n"
    expect run_command("resolve setup src/c.c,a.md").exit_code == 0
    expect all_say("run it/get node 18/")
  })
}

test "whatever fails during resolve, it's made everywhere or nowhere, and no wording is lost"
    with scenarios {
  with_conflict(() => {
    save("docs/b.md", "get node 18/run it twice/")
    _ = simulate(() => run_command("resolve setup a.md"))
    power_loss()
    expect says("src/c.c", "get node 22/run it/")
      or run_command("history setup").stdout.contains("get node 22")

    if run_command("sync").exit_code == 1 {
      expect run_command("resolve setup a.md").exit_code == 0
    }

    expect all_say("get node 20/run it twice/")
  })
}

test "resolve and another command at once act as if one ran after the other" with scenarios {
  with_conflict(() => {
    check_concurrent("resolve setup a.md", each("sync", "clashes setup", "resolve setup src/c.c"))
  })
}

test "the help has forget" with scenarios {
  with_documents(() => { expect run_command("--help").stdout.contains("forget") })
}

test "backups, other programs' folders and ignored files are left out" with scenarios {
  with_agreed_documents(() => {
    ignored = ["a.md~", "docs/#b.md#", "a.md.orig", ".git/a.md", "site/a.html", "docs/v1/a.md"]
    for path in ignored { save(path, first) }
    write_file(".gitignore", "site/\n/local.md\n")
    write_file(".passagesignore", "docs/v1\n!/local.md")
    save("local.md", first)

    save("a.md", "new/")
    expect run_command("sync").exit_code == 0
    expect all_say("new/") and says("local.md", "new/")
    expect ignored.all(path => says(path, first))

    write_file(".passagesignore", "*")
    expect run_command("status") == CommandResult { stdout: "No marked passages were found.\n" }
  })
}

test "a .gitignore that lists what to keep doesn't let git's own files be changed" with scenarios {
  with_agreed_documents(() => {
    ignored = [".git/rr-cache/1/a.md", "node_modules/tool/a.md"]
    for path in ignored { save(path, first) }
    write_file(".gitignore", "*\n!*/\n!*.md\n!*.c\n")
    save("a.md", "new/")
    expect run_command("sync").exit_code == 0 and all_say("new/")
    expect ignored.all(path => says(path, first))
  })
}

test "the first rule counts in a file that begins with a byte-order mark" with scenarios {
  with_agreed_documents(() => {
    save("site/a.md", first)
    write_file(each(".gitignore", ".passagesignore"), "\u{feff}site/\r\n")
    expect run_command("status") == CommandResult { stdout: all_in_step }
  })
}

fn with_watcher(scene: fn(HostProcess)) {
  with_documents(() => {
    watcher = start_command("watch")
    wait(1s)
    scene(watcher)
    watcher.signal(:term)
    expect watcher.wait_for_exit(1s) == 143
  })
}

fn save_and_wait(path: Str, wording: Str) { write_and_wait(path, marked(path, wording)) }

fn write_and_wait(path: Str, contents: Str) {
  write_file(path, contents)
  wait(1s)
}

test "the watcher spreads an edit from any file, and fills in a new copy" with scenarios {
  with_watcher(_ => {
    save_and_wait("docs/b.md", "get node 20/run it/")
    expect all_say("get node 20/run it/")
    save_and_wait("src/c.c", "get node 20/run it twice/")
    expect all_say("get node 20/run it twice/")
    save_and_wait("new/deep/d.md", "")
    expect says("new/deep/d.md", "get node 20/run it twice/")
  })
}

test "a new wording waits in a copy that the watcher found gone" with scenarios {
  with_watcher(_ => {
    remove_file("a.md")
    wait(1s)
    save_and_wait("a.md", "TODO/")
    expect says("a.md", "TODO/") and says("docs/b.md", first)
  })
}

test "the watcher spreads a save that removes the file for a moment" with scenarios {
  with_watcher(_ => {
    save("a.md~", first)
    remove_file("a.md")
    wait(100ms)
    save_and_wait("a.md", "get node 20/run it/")
    expect all_say("get node 20/run it/")
  })
}

test "the watcher lists a conflict once, and carries on after a choice" with scenarios {
  with_watcher(watcher => {
    save("a.md", "get node 20/run it/")
    save_and_wait("src/c.c", "get node 22/run it/")
    write_and_wait("unrelated", "hello")
    expect watcher.stdout() == "Watching for edits.\n{conflict_listing}"

    expect run_command("choose setup a.md").exit_code == 0
    save_and_wait("docs/b.md", "get node 20/run it twice/")
    expect all_say("get node 20/run it twice/")
  })
}

test "a conflict can be listed and resolved beside the watcher" with scenarios {
  with_watcher(_ => {
    save("a.md", "get node 20/run it/")
    save_and_wait("src/c.c", "get node 22/run it/")
    save_and_wait("docs/b.md", "get node 18/run it twice/")
    expect run_command("clashes setup").exit_code == 1
    expect run_command("resolve setup src/c.c").exit_code == 0
    wait(1s)
    expect all_say("get node 22/run it twice/")

    // An editor still has the version that lost, and its next edit doesn't bring that back.
    save_and_wait("a.md", "get node 20/run it/enjoy/")
    expect all_say("get node 22/run it twice/enjoy/")
  })
}

test "the watcher doesn't bring back what's forgotten beside it" with scenarios {
  with_watcher(_ => {
    for wording in [leaked, mended] { save_and_wait("a.md", wording) }
    save("docs/b.md", "{mended}enjoy/")
    wait(20ms * each(0..20))
    expect run_command("forget setup 2") == forgot_the_leak
    wait(1s)
    expect all_say("{mended}enjoy/") and not memory_has(secret)

    save_and_wait("src/c.c", leaked)
    expect says("a.md", "{mended}enjoy/") and not memory_has(secret)
  })
}

test "the watcher follows a change to what's ignored" with scenarios {
  with_watcher(_ => {
    write_and_wait(".passagesignore", "docs/")
    save_and_wait("a.md", "get node 20/run it/")
    expect says("docs/b.md", first)

    write_and_wait(".passagesignore", "")
    expect all_say("get node 20/run it/")
    save_and_wait("docs/b.md", "get node 20/run it twice/")
    expect all_say("get node 20/run it twice/")
  })
}

test "the watcher waits out a full disk" with scenarios {
  with_watcher(watcher => {
    save("a.md", "get node 20/run it/")
    main_host().edit_disk(disk => disk.free_bytes = 0)
    wait(30s)
    expect says("docs/b.md", first)
    expect watcher.stdout().count("Nothing can spread for now") == 1

    main_host().edit_disk(disk => disk.free_bytes = 1_000_000)
    wait(11s)
    expect all_say("get node 20/run it/")
  })
}

test "a file that's saved all the time doesn't keep an edit from spreading" with scenarios {
  with_watcher(_ => {
    save("a.md", "get node 20/run it/")
    for count in 0..30 {
      write_file("log", "{count}")
      wait(100ms)
    }

    expect all_say("get node 20/run it/")
  })
}

test "three writers and two watchers can work at once" with scenarios {
  with_watcher(_ => {
    save_and_wait("a.md", "ann/bob/cy/")
    second = start_command("watch")
    gap = 10ms * each(0..40)
    save("a.md", "Ann/bob/cy/")
    wait(gap)
    save("docs/b.md", "ann/Bob/cy/")
    wait(gap)
    save("src/c.c", "ann/bob/Cy/")
    wait(3s)
    expect all_say("Ann/Bob/Cy/")
    second.signal(:kill)
  })
}

test "a save that a kill strands in a draft is listed, and never removed" with scenarios {
  with_agreed_documents(() => {
    draft = "docs/.passages-draft-0123-4567-b.md"
    save(draft, "saved at the last moment/")
    result = run_command("sync")
    expect result.exit_code == 1 and result.stdout.starts_with("{draft}: left alone: it has a save")
    expect says(draft, "saved at the last moment/") and all_say(first)
  })
}

const both_edited_listing = stopped_listing(["a.md:2  was edited", "b.md:2  was edited"])

test "swapping two steps conflicts with a flag for the command that they share" with scenarios {
  staging = code_step("Staging", "ssh staging/make deploy")
  production = code_step("Production", "ssh prod/make deploy")
  with_two_guides("{staging}/{production}", () => {
    swapped = "{production}/{staging}"
    flagged = "{staging.replace("deploy", "deploy RESET_DB=1")}/{production}"
    save("a.md", swapped)
    save("b.md", flagged)
    expect run_command("sync") == CommandResult { exit_code: 1, stdout: both_edited_listing }
    expect run_command("resolve setup")
      == refusal("there are too few answers, since it has 1 clash")
    expect guides_say(swapped, flagged)
    expect run_command("resolve setup b.md").exit_code == 0 and guides_say(flagged, flagged)
  })
}

test "a command stays in its step when the one above is deleted and one is added below"
    with scenarios {
  (lint, deploy) = (code_step("Lint", "make lint"), code_step("Deploy", "make deploy"))
  (tests, cleaned) = (code_step("Test", "make test"), code_step("Test", "make test/make clean"))
  with_two_guides("{lint}/{tests}", () => {
    save("a.md", "{tests}/{deploy}")
    if each(true, false) { expect run_command("sync").exit_code == 0 }
    save("b.md", "{lint}/{cleaned}")
    expect run_command("sync").exit_code == 0
    expect guides_say("{cleaned}/{deploy}", "{cleaned}/{deploy}")
  })
}

test "a step that's added above a reworded one stays above it" with scenarios {
  with_two_guides(migration, () => {
    save("a.md", migration_as_admin)
    save("b.md", migration.replace("Run", "Back up the database./Run"))
    expect run_command("sync") == CommandResult {
      stdout: "setup: a.md was edited\nsetup: b.md was edited\nsetup: updated a.md\nsetup: updated b.md\n",
    }

    expect run_command("show setup").stdout == """
      The agreed wording:
        Stop the server.
        Back up the database.
        Run the migration as admin.
        Start the server.

      """
  })
}

test "two rewordings of a step clash, and resolve keeps the step that was added below it"
    with scenarios {
  with_two_guides(migration, () => {
    save("a.md", migration_as_admin)
    save("b.md", migration.replace("migration", "migration twice"))
    expect run_command("clashes setup").stdout == """
      Clash 1
      agreed:
        Run the migration.
      a.md:2:
        Run the migration as admin.
      b.md:2:
        Run the migration twice.

      """

    settled = "Stop the server./Run the migration twice./Start the server./"
    expect run_command("resolve setup b.md").exit_code == 0 and guides_say(settled, settled)
  })
}

fn indented(wording: Str) -> Text {
  wording.replace("/", "\n").lines().map(line => "  {line}\n").join("")
}

test "deleting a step conflicts with a command that's added to it" with scenarios {
  (command, shortened) = each(("make lint", test_step), ("make test", lint_step))
  cleaned = lint_and_test.replace(command, "{command}/make clean")
  (in_a, in_b) = each((cleaned[..], shortened[..]), (shortened[..], cleaned[..]))
  with_two_guides(lint_and_test, () => {
    save("a.md", in_a)
    is_old_buffer = each(true, false)
    if is_old_buffer { expect run_command("sync").exit_code == 0 }
    save("b.md", in_b)
    listing = if is_old_buffer { old_buffer_listing } else { both_edited_listing }
    expect run_command("sync") == CommandResult { exit_code: 1, stdout: listing }
    expect guides_say(in_a, in_b)

    versions = if is_old_buffer {
      "agreed:\n{indented(in_a)}"
    } else {
      "agreed:\n{indented(lint_and_test)}a.md:2:\n{indented(in_a)}"
    }

    expect run_command("clashes setup")
      == CommandResult { exit_code: 1, stdout: "Clash 1\n{versions}b.md:2:\n{indented(in_b)}" }
    expect run_command("resolve setup b.md") == CommandResult { stdout: "setup: updated a.md\n" }
    expect guides_say(in_b, in_b)
  })
}

test "a return isn't confirmed if it and an edit since would leave a command behind"
    with scenarios {
  cleaned = lint_and_test.replace("make lint", "make lint/make clean")
  (earlier, since) = each((test_step[..], cleaned[..]), (cleaned[..], test_step[..]))
  with_two_guides(earlier, () => {
    save("a.md", lint_and_test)
    expect run_command("sync").exit_code == 0
    save("b.md", earlier)
    save("a.md", since)
    expect run_command("sync").stdout.ends_with(listed_as_going_back("b.md").stdout)
    expect run_command("confirm setup")
      == refusal("the earlier wording conflicts with an edit made since, so use choose or keep")
    expect guides_say(since, earlier)
  })
}

test "a line that's added beside a kept one stays, though the two above it are deleted"
    with scenarios {
  with_two_guides("Install Node./Clone the repo./Run make./Sign in./", () => {
    save("a.md", "Install Node./Sign in./")
    save("b.md", "Install Node./Clone the repo./Run make./Tell the team./Sign in./")
    both = "Install Node./Tell the team./Sign in./"
    expect run_command("sync").exit_code == 0 and guides_say(both, both)
  })
}

const nothing_agreed_listing = """
  setup: no wording has been agreed yet
    a.md:2
    b.py:2
    c.md:2
    To compare them: passages show setup
    To use one copy's wording everywhere: passages choose setup FILE

  """

const three_wordings = """
  Wording 1:
    Install Node 18.
    Run make.

  Wording 2, which is agreed:
    Install Node 20.
    Run make.

  Wording 3:
    Install Node 20.
    Run make.
    Sign in.

  """

// Runs a command that mustn't rewrite any document.
fn run_without_writing(command: Str) -> CommandResult {
  before = document_contents()
  result = run_command(command)
  expect document_contents() == before
  result
}

test "a passage is chosen, edited, broken, mended and taken back, and ignored copies stay out of it"
    with scenarios {
  with_empty_folder(() => {
    (node_20, signed_in) = ("Install Node 20./Run make./", "Install Node 20./Run make./Sign in./")
    copies = ["a.md", "b.py", "c.md"]
    ignored = [("a.md.orig", "An old backup./"), ("drafts/d.md", "A draft./")]
    for (path, wording) in ignored { save(path, wording) }
    write_file(".passagesignore", "drafts/\n")
    save("a.md", "Install Node 18./Run make./")
    save("b.py", node_20)
    save("c.md", "")
    expect run_without_writing("status")
      == CommandResult { exit_code: 1, stdout: nothing_agreed_listing }
    expect run_without_writing("keep setup")
      == refusal("no wording has been agreed yet, so one has to be chosen")
    expect run_command("choose setup b.py:2")
      == CommandResult { stdout: "setup: updated a.md\nsetup: updated c.md\n" }
    expect copies.all(path => says(path, node_20))

    problem = "c.md:2: left alone: this copy has no end marker"
    save("a.md", signed_in)
    write_file("c.md", marked("c.md", node_20).replace("<!-- passage:end setup -->\n", ""))
    expect run_command("sync") == CommandResult {
      exit_code: 1,
      stdout: "setup: a.md was edited\nsetup: updated b.py\n{problem}\n",
    }

    expect says("b.py", signed_in)
    expect run_without_writing("keep setup")
      == refusal("a copy has to be put right first. {problem}")
    save("c.md", "")
    expect run_command("keep setup") == CommandResult { stdout: "setup: updated c.md\n" }
    expect copies.all(path => says(path, signed_in))

    for path in copies { save(path, node_20) }
    expect run_without_writing("sync") == CommandResult {}
    expect run_without_writing("history setup") == CommandResult { stdout: three_wordings }
    expect ignored.all(((path, wording)) => says(path, wording))
  })
}
