// These tests run the real main on a simulated machine. In a wording, a slash ends each line.
import sim
import server/scenarios {
  CommandResult, HostProcess, check_concurrent, main_host, power_loss, read_file, remove_file,
  run_command, start_command, wait, write_file,
}
import ./tests/helpers/listings { all_in_step, conflict_listing, forgot_the_leak, refusal }
import ./tests/helpers/machine {
  all_say, document_contents, first, marked, memory_has, save, says, with_agreed_documents,
  with_conflict, with_documents,
}
import ./tests/helpers/wordings { leaked, mended, secret }

pub fn with_empty_folder(scene: fn()) { scenarios.run(main, autostart: false, () => scene()) }

test "status lists each passage's copies" with scenarios {
  with_documents(() => {
    expect run_command("status") == CommandResult { stdout: all_in_step }
    expect run_command("-C docs status").stdout == "setup: 1 copy, in step\n  b.md:2\n"
  })
}

test "status lists the files that can't be understood or read" with scenarios {
  with_documents(() => {
    write_file("half\u{1b}.md", "\n<!-- passage:begin setup -->\n")
    write_file("secret.md", "")
    main_host().edit_disk(disk => disk.denied.push("secret.md"))
    result = run_command("status")
    expect result.exit_code == 1
    expect result.stdout.contains("half\u{fffd}.md:2: left alone: this copy has no end marker\n")
    expect result.stdout.contains("secret.md: left alone: can't be read")
  })
}

test "a file that isn't text is passed over" with scenarios {
  with_documents(() => {
    write_file("archive.tar", concat([[0], marked("a.md", "other/")]))
    expect run_command("status") == CommandResult { stdout: all_in_step }
  })
}

test "a wrong folder or command exits with 2" with scenarios {
  with_documents(() => {
    expect run_command("-C nowhere status")
      == CommandResult { exit_code: 2, stderr: "passages: \"nowhere\": no such file or folder\n" }
    expect run_command("spread").exit_code == 2
  })
}

test "sync spreads an edit, and status doesn't" with scenarios {
  with_agreed_documents(() => {
    save("src/c.c", "get node 20/run it/")
    expect run_command("status").exit_code == 1 and says("a.md", first)
    expect run_command("sync") == CommandResult {
      stdout: "setup: src/c.c was edited\nsetup: updated a.md\nsetup: updated docs/b.md\n",
    }

    expect all_say("get node 20/run it/")
    expect run_command("status") == CommandResult { stdout: all_in_step }
  })
}

test "deleting a file, or a copy in one, leaves the others" with scenarios {
  with_agreed_documents(() => {
    remove_file("a.md")
    write_file("src/c.c", "int x;\n")
    expect run_command("sync") == CommandResult {}
    expect says("docs/b.md", first)
    expect read_file("a.md") is none and read_file("src/c.c") == "int x;\n"
  })
}

test "a new wording waits in a copy that was found gone, and empty markers are filled in"
    with scenarios {
  with_agreed_documents(() => {
    if each(true, false) { remove_file("a.md") } else { write_file("a.md", "# Guide\n") }
    expect run_command(each("sync", "keep setup")) == CommandResult {}

    if each(true, false) {
      save("a.md", "")
      expect run_command("sync").exit_code == 0 and all_say(first)
      return
    }

    save("a.md", "TODO/")
    result = run_command("sync")
    expect result.exit_code == 1 and result.stdout.contains("a.md:2  is new, and differs")
    expect says("docs/b.md", first) and says("src/c.c", first)

    (command, chosen) = each(("choose setup a.md", "TODO/"), ("keep setup", first))
    expect run_command(command).exit_code == 0 and all_say(chosen)
  })
}

test "a copy isn't gone while it can't be read, or if only status has missed it" with scenarios {
  with_agreed_documents(() => {
    if each(true, false) {
      main_host().edit_disk(disk => disk.denied.push(each("docs", "docs/b.md")))
      expect run_command("sync").exit_code == 1
      main_host().edit_disk(disk => disk.denied.clear())
    } else {
      remove_file("docs/b.md")
      expect run_command("status").exit_code == 0
    }

    save("docs/b.md", "get node 20/run it/")
    expect run_command("sync").exit_code == 0 and all_say("get node 20/run it/")
  })
}

test "an emptied copy is listed and left alone, until the agreed wording is kept" with scenarios {
  with_agreed_documents(() => {
    save("docs/b.md", "")
    save("a.md", "get node 20/run it/")
    expect run_command("sync") == CommandResult { exit_code: 1, stdout: emptied_listing }
    expect says("docs/b.md", "")
    expect says("src/c.c", "get node 20/run it/")
    expect run_command("keep setup").exit_code == 0 and all_say("get node 20/run it/")
  })
}

const emptied_listing = """
  setup: a.md was edited
  setup: updated src/c.c
  setup: 3 copies, not in step
    a.md:2
    docs/b.md:2  was emptied
    src/c.c:2
    To put the agreed wording back everywhere: passages keep setup

  """

test "copies that differ from the start are listed, and one has to be chosen" with scenarios {
  with_documents(() => {
    save("a.md", "mine/")
    result = run_command("sync")
    expect result.exit_code == 1 and result.stdout.starts_with("setup: no wording has been agreed")
    expect run_command("keep setup") == CommandResult {
      exit_code: 2,
      stderr: "passages: no wording has been agreed yet, so one has to be chosen\n",
    }

    expect says("a.md", "mine/") and says("docs/b.md", first)
    expect run_command("choose setup a.md").exit_code == 0 and all_say("mine/")
  })
}

// The middle one is in another style, and has `other` above it.
fn three_copies(outer: Str, other: Str, middle: Str) -> Text {
  "{marked("a.md", outer)}\n{other}{marked("src/c.c", middle)}{marked("a.md", outer)}"
}

test "of several copies in one file, only those that are behind are written" with scenarios {
  with_agreed_documents(() => {
    // A rewritten copy would lose the trailing space on its blank line.
    other = "# passage:begin other\n# a\n# \n# passage:end other\n"
    write_file("a.md", three_copies(first, other, first))
    expect run_command("sync").exit_code == 0

    write_file("a.md", three_copies(first, other, ""))
    longer = "get node 18/run it/enjoy/"
    save("docs/b.md", longer)
    expect run_command("sync").exit_code == 1
    expect read_file("a.md") == three_copies(longer, other, "")
  })
}

test "a copy that can't hold the wording is listed, and the others in its file are updated"
    with scenarios {
  with_agreed_documents(() => {
    block = "/*\n * passage:begin setup\n * passage:end setup\n */\n"
    write_file("src/c.c", marked("src/c.c", first) + block)
    write_file("a.md", marked("a.md", first).replace("run it", "rm a/*/b"))
    result = run_command("sync")
    expect result.exit_code == 1
      and result.stdout.contains("src/c.c:8: left alone: the wording has */")
    expect read_file("src/c.c") == marked("src/c.c", first).replace("run it", "rm a/*/b") + block
  })
}

test "damaged memory stops everything" with scenarios {
  with_agreed_documents(() => {
    write_file(".passages/memory", "nonsense")
    save("a.md", "new/")
    result = run_command("sync")
    expect result.exit_code == 2 and result.stderr.contains("is damaged")
    expect says("docs/b.md", first) and read_file(".passages/memory") == "nonsense"
  })
}

fn file_names() -> List<Text> {
  main_host()
    .edit_disk(disk => disk.files.keys())
    .filter(name => not name.starts_with(".passages/"))
}

test "whatever fails during a sync, the next one finishes it, and no draft stays" with scenarios {
  with_agreed_documents(() => {
    save("a.md", "get node 20/run it/")
    save("src/c.c", "get node 18/run it twice/")
    _ = simulate(() => run_command("sync"))
    expect run_command("sync").exit_code == 0
    expect all_say("get node 20/run it twice/")

    // If a run is killed just as it removes a draft, a power cut can bring that back, once.
    power_loss()
    expect run_command("sync") == CommandResult {}
    expect file_names().sorted() == ["a.md", "docs/b.md", "src/c.c"]
  })
}

test "a save at any moment of a sync is kept, inside the markers and outside" with scenarios {
  set_time_limit(120s)
  with_agreed_documents(() => {
    save("a.md", "get node 20/run it/")
    operation = each(1..=400)
    (_, saved) = sim.pause_at_file_operation(
      operation,
      1m,
      () => run_command("sync"),
      _ => write_file("docs/b.md", marked("docs/b.md", "get node 18/run it twice/") + ", really"),
    )

    if operation == 400 { expect saved is none }  // So no operation was left out.
    if saved is none { return }

    expect run_command("sync").exit_code == 0
    expect read_file("docs/b.md") == marked("docs/b.md", "get node 20/run it twice/") + ", really"
    expect says("a.md", "get node 20/run it twice/")
  })
}

test "two commands at once act as if one ran after the other" with scenarios {
  with_agreed_documents(() => {
    save("a.md", "get node 20/run it/")
    check_concurrent("sync", each("sync", "status", "choose setup docs/b.md"))
  })
}

// What a run on another top folder would find there. `status` waits while that folder is locked.
data Glimpse { files: Map<Text, List<u8>>, is_locked: Bool }

fn glimpse(folder: Str) -> Glimpse {
  other_run = start_command("-C {folder} status")
  is_locked = other_run.wait_for_exit(1s) is none
  other_run.signal(:kill)
  Glimpse { files: document_contents(), is_locked }
}

type DraftWork = update | failed_update | leftover

// Returns none if the sync has fewer file operations than that.
fn glimpse_of_sync(work: DraftWork, folder: Str, operation: Int) -> Glimpse? {
  var seen: Glimpse? = none
  with_empty_folder(() => {
    if work is :leftover {
      write_file("{folder}/.passages-unfinished", "half a guide")
    } else {
      save("{folder}/a.md", first)
      save("{folder}/b.md", "")
      if work is :failed_update { FileControl.swap_in.answer_next(:failed(:denied)) }
    }

    (result, paused) =
      sim.pause_at_file_operation(operation, 1m, () => run_command("sync"), _ => glimpse(folder))
    expect result.exit_code == if work is :failed_update { 1 } else { 0 }
    seen = paused
  })

  seen
}

// Two runs only mix up their drafts by bad luck, so this looks at the lock before every operation.
test "a folder stays locked from before its drafts are touched until they're finished with"
    with scenarios {
  set_time_limit(120s)
  (work, folder) = (each(DraftWork.all), each("docs", "."))
  var glimpses = List<Glimpse>()
  while glimpse_of_sync(work, folder, glimpses.size + 1) is some(seen) { glimpses.push(seen) }

  (before, after) = (glimpses[0].files, (try glimpses.last()).files)
  start = try glimpses.find_where(seen => seen.files != before)
  end = try glimpses.find_last_where(seen => seen.files != after)
  expect glimpses[start - 1..end + 1].all(seen => seen.is_locked)
  expect after.all((name, _) => not drafts.is_draft(name))

  // It's taken just once, so no other run can come between looking at a draft and removing it.
  expect not glimpses[0].is_locked
  expect glimpses.chunks_by(seen => seen.is_locked).count(run => run[0].is_locked) == 1
}

test "show compares the copies with the agreed wording" with scenarios {
  with_conflict(() => {
    expect run_command("show setup").stdout == """
      The agreed wording:
        get node 18
        run it

      a.md:2:
      - get node 18
      + get node 20
        run it

      src/c.c:2:
      - get node 18
      + get node 22
        run it

      """
  })
}

test "show prints each copy if nothing is agreed, without its control characters" with scenarios {
  with_documents(() => {
    save("a.md", "\tred\u{1b}[31m/")
    expect run_command("show setup").stdout
      .starts_with("a.md:2:\n  \tred\u{fffd}[31m\n\ndocs/b.md:2:\n")
  })
}

test "the history has the wording that lost, even once every copy is deleted" with scenarios {
  with_conflict(() => {
    expect run_command("choose setup a.md").exit_code == 0
    for path in ["a.md", "docs/b.md", "src/c.c"] { remove_file(path) }
    expect run_command("sync") == CommandResult {}
    expect run_command("history other").exit_code == 2
    expect run_command("history setup").stdout == """
      Wording 1:
        get node 18
        run it

      Wording 2, which is agreed:
        get node 20
        run it

      Wording 3:
        get node 22
        run it

      """
  })
}

test "the help has forget" with scenarios {
  with_documents(() => { expect run_command("--help").stdout.contains("forget") })
}

test "backups, other programs' folders and ignored files are left out" with scenarios {
  with_agreed_documents(() => {
    ignored = ["a.md~", "docs/#b.md#", "a.md.orig", ".git/a.md", "site/a.html", "docs/v1/a.md"]
    for path in ignored { save(path, first) }
    write_file(".gitignore", "site/\n/local.md\n")
    write_file(".passagesignore", "docs/v1\n!/local.md")
    save("local.md", first)

    save("a.md", "new/")
    expect run_command("sync").exit_code == 0
    expect all_say("new/") and says("local.md", "new/")
    expect ignored.all(path => says(path, first))

    write_file(".passagesignore", "*")
    expect run_command("status") == CommandResult { stdout: "No marked passages were found.\n" }
  })
}

test "a .gitignore that lists what to keep doesn't let git's own files be changed" with scenarios {
  with_agreed_documents(() => {
    ignored = [".git/rr-cache/1/a.md", "node_modules/tool/a.md"]
    for path in ignored { save(path, first) }
    write_file(".gitignore", "*\n!*/\n!*.md\n!*.c\n")
    save("a.md", "new/")
    expect run_command("sync").exit_code == 0 and all_say("new/")
    expect ignored.all(path => says(path, first))
  })
}

test "the first rule counts in a file that begins with a byte-order mark" with scenarios {
  with_agreed_documents(() => {
    save("site/a.md", first)
    write_file(each(".gitignore", ".passagesignore"), "\u{feff}site/\r\n")
    expect run_command("status") == CommandResult { stdout: all_in_step }
  })
}

fn with_watcher(scene: fn(HostProcess)) {
  with_documents(() => {
    watcher = start_command("watch")
    wait(1s)
    scene(watcher)
    watcher.signal(:term)
    expect watcher.wait_for_exit(1s) == 143
  })
}

fn save_and_wait(path: Str, wording: Str) { write_and_wait(path, marked(path, wording)) }

fn write_and_wait(path: Str, contents: Str) {
  write_file(path, contents)
  wait(1s)
}

test "the watcher spreads an edit from any file, and fills in a new copy" with scenarios {
  with_watcher(_ => {
    save_and_wait("docs/b.md", "get node 20/run it/")
    expect all_say("get node 20/run it/")
    save_and_wait("src/c.c", "get node 20/run it twice/")
    expect all_say("get node 20/run it twice/")
    save_and_wait("new/deep/d.md", "")
    expect says("new/deep/d.md", "get node 20/run it twice/")
  })
}

test "a new wording waits in a copy that the watcher found gone" with scenarios {
  with_watcher(_ => {
    remove_file("a.md")
    wait(1s)
    save_and_wait("a.md", "TODO/")
    expect says("a.md", "TODO/") and says("docs/b.md", first)
  })
}

test "the watcher spreads a save that removes the file for a moment" with scenarios {
  with_watcher(_ => {
    save("a.md~", first)
    remove_file("a.md")
    wait(100ms)
    save_and_wait("a.md", "get node 20/run it/")
    expect all_say("get node 20/run it/")
  })
}

test "the watcher lists a conflict once, and carries on after a choice" with scenarios {
  with_watcher(watcher => {
    save("a.md", "get node 20/run it/")
    save_and_wait("src/c.c", "get node 22/run it/")
    write_and_wait("unrelated", "hello")
    expect watcher.stdout() == "Watching for edits.\n{conflict_listing}"

    expect run_command("choose setup a.md").exit_code == 0
    save_and_wait("docs/b.md", "get node 20/run it twice/")
    expect all_say("get node 20/run it twice/")
  })
}

test "a conflict can be listed and resolved beside the watcher" with scenarios {
  with_watcher(_ => {
    save("a.md", "get node 20/run it/")
    save_and_wait("src/c.c", "get node 22/run it/")
    save_and_wait("docs/b.md", "get node 18/run it twice/")
    expect run_command("clashes setup").exit_code == 1
    expect run_command("resolve setup src/c.c").exit_code == 0
    wait(1s)
    expect all_say("get node 22/run it twice/")

    // An editor still has the version that lost, and its next edit doesn't bring that back.
    save_and_wait("a.md", "get node 20/run it/enjoy/")
    expect all_say("get node 22/run it twice/enjoy/")
  })
}

test "the watcher doesn't bring back what's forgotten beside it" with scenarios {
  with_watcher(_ => {
    for wording in [leaked, mended] { save_and_wait("a.md", wording) }
    save("docs/b.md", "{mended}enjoy/")
    wait(20ms * each(0..20))
    expect run_command("forget setup 2") == forgot_the_leak
    wait(1s)
    expect all_say("{mended}enjoy/") and not memory_has(secret)

    save_and_wait("src/c.c", leaked)
    expect says("a.md", "{mended}enjoy/") and not memory_has(secret)
  })
}

test "the watcher follows a change to what's ignored" with scenarios {
  with_watcher(_ => {
    write_and_wait(".passagesignore", "docs/")
    save_and_wait("a.md", "get node 20/run it/")
    expect says("docs/b.md", first)

    write_and_wait(".passagesignore", "")
    expect all_say("get node 20/run it/")
    save_and_wait("docs/b.md", "get node 20/run it twice/")
    expect all_say("get node 20/run it twice/")
  })
}

test "the watcher waits out a full disk" with scenarios {
  with_watcher(watcher => {
    save("a.md", "get node 20/run it/")
    main_host().edit_disk(disk => disk.free_bytes = 0)
    wait(30s)
    expect says("docs/b.md", first)
    expect watcher.stdout().count("Nothing can spread for now") == 1

    main_host().edit_disk(disk => disk.free_bytes = 1_000_000)
    wait(11s)
    expect all_say("get node 20/run it/")
  })
}

test "a file that's saved all the time doesn't keep an edit from spreading" with scenarios {
  with_watcher(_ => {
    save("a.md", "get node 20/run it/")
    for count in 0..30 {
      write_file("log", "{count}")
      wait(100ms)
    }

    expect all_say("get node 20/run it/")
  })
}

test "three writers and two watchers can work at once" with scenarios {
  with_watcher(_ => {
    save_and_wait("a.md", "ann/bob/cy/")
    second = start_command("watch")
    gap = 10ms * each(0..40)
    save("a.md", "Ann/bob/cy/")
    wait(gap)
    save("docs/b.md", "ann/Bob/cy/")
    wait(gap)
    save("src/c.c", "ann/bob/Cy/")
    wait(3s)
    expect all_say("Ann/Bob/Cy/")
    second.signal(:kill)
  })
}

test "a save that a kill strands in a draft is listed, and never removed" with scenarios {
  with_agreed_documents(() => {
    draft = "docs/.passages-draft-0123-4567-b.md"
    save(draft, "saved at the last moment/")
    result = run_command("sync")
    expect result.exit_code == 1 and result.stdout.starts_with("{draft}: left alone: it has a save")
    expect says(draft, "saved at the last moment/") and all_say(first)
  })
}

const nothing_agreed_listing = """
  setup: no wording has been agreed yet
    a.md:2
    b.py:2
    c.md:2
    To compare them: passages show setup
    To use one copy's wording everywhere: passages choose setup FILE

  """

const three_wordings = """
  Wording 1:
    Install Node 18.
    Run make.

  Wording 2, which is agreed:
    Install Node 20.
    Run make.

  Wording 3:
    Install Node 20.
    Run make.
    Sign in.

  """

// Runs a command that mustn't rewrite any document.
fn run_without_writing(command: Str) -> CommandResult {
  before = document_contents()
  result = run_command(command)
  expect document_contents() == before
  result
}

test "a passage is chosen, edited, broken, mended and taken back, and ignored copies stay out of it"
    with scenarios {
  with_empty_folder(() => {
    (node_20, signed_in) = ("Install Node 20./Run make./", "Install Node 20./Run make./Sign in./")
    copies = ["a.md", "b.py", "c.md"]
    ignored = [("a.md.orig", "An old backup./"), ("drafts/d.md", "A draft./")]
    for (path, wording) in ignored { save(path, wording) }
    write_file(".passagesignore", "drafts/\n")
    save("a.md", "Install Node 18./Run make./")
    save("b.py", node_20)
    save("c.md", "")
    expect run_without_writing("status")
      == CommandResult { exit_code: 1, stdout: nothing_agreed_listing }
    expect run_without_writing("keep setup")
      == refusal("no wording has been agreed yet, so one has to be chosen")
    expect run_command("choose setup b.py:2")
      == CommandResult { stdout: "setup: updated a.md\nsetup: updated c.md\n" }
    expect copies.all(path => says(path, node_20))

    problem = "c.md:2: left alone: this copy has no end marker"
    save("a.md", signed_in)
    write_file("c.md", marked("c.md", node_20).replace("<!-- passage:end setup -->\n", ""))
    expect run_command("sync") == CommandResult {
      exit_code: 1,
      stdout: "setup: a.md was edited\nsetup: updated b.py\n{problem}\n",
    }

    expect says("b.py", signed_in)
    expect run_without_writing("keep setup")
      == refusal("a copy has to be put right first. {problem}")
    save("c.md", "")
    expect run_command("keep setup") == CommandResult { stdout: "setup: updated c.md\n" }
    expect copies.all(path => says(path, signed_in))

    for path in copies { save(path, node_20) }
    expect run_without_writing("sync") == CommandResult {}
    expect run_without_writing("history setup") == CommandResult { stdout: three_wordings }
    expect ignored.all(((path, wording)) => says(path, wording))
  })
}
