// These tests run the real main on a simulated machine. They try the commands that only look, and
// one whole session. The other subjects each have a file in tests/.
import server/scenarios { CommandResult, main_host, remove_file, run_command, write_file }
import ./tests/helpers/listings { all_in_step, refusal }
import ./tests/helpers/machine {
  document_contents, marked, save, says, with_conflict, with_documents,
}

pub fn with_empty_folder(scene: fn()) { scenarios.run(main, autostart: false, () => scene()) }

test "status lists each passage's copies" with scenarios {
  with_documents(() => {
    expect run_command("status") == CommandResult { stdout: all_in_step }
    expect run_command("-C docs status").stdout == "setup: 1 copy, in step\n  b.md:2\n"
  })
}

test "status lists the files that can't be understood or read" with scenarios {
  with_documents(() => {
    write_file("half\u{1b}.md", "\n<!-- passage:begin setup -->\n")
    write_file("secret.md", "")
    main_host().edit_disk(disk => disk.denied.push("secret.md"))
    result = run_command("status")
    expect result.exit_code == 1
    expect result.stdout.contains("half\u{fffd}.md:2: left alone: this copy has no end marker\n")
    expect result.stdout.contains("secret.md: left alone: can't be read")
  })
}

test "a wrong folder or command exits with 2" with scenarios {
  with_documents(() => {
    expect run_command("-C nowhere status")
      == CommandResult { exit_code: 2, stderr: "passages: \"nowhere\": no such file or folder\n" }
    expect run_command("spread").exit_code == 2
  })
}

test "show compares the copies with the agreed wording" with scenarios {
  with_conflict(() => {
    expect run_command("show setup").stdout == """
      The agreed wording:
        get node 18
        run it

      a.md:2:
      - get node 18
      + get node 20
        run it

      src/c.c:2:
      - get node 18
      + get node 22
        run it

      """
  })
}

test "show prints each copy if nothing is agreed, without its control characters" with scenarios {
  with_documents(() => {
    save("a.md", "\tred\u{1b}[31m/")
    expect run_command("show setup").stdout
      .starts_with("a.md:2:\n  \tred\u{fffd}[31m\n\ndocs/b.md:2:\n")
  })
}

test "the history has the wording that lost, even once every copy is deleted" with scenarios {
  with_conflict(() => {
    expect run_command("choose setup a.md").exit_code == 0
    for path in ["a.md", "docs/b.md", "src/c.c"] { remove_file(path) }
    expect run_command("sync") == CommandResult {}
    expect run_command("history other").exit_code == 2
    expect run_command("history setup").stdout == """
      Wording 1:
        get node 18
        run it

      Wording 2, which is agreed:
        get node 20
        run it

      Wording 3:
        get node 22
        run it

      """
  })
}

test "the help has forget" with scenarios {
  with_documents(() => { expect run_command("--help").stdout.contains("forget") })
}

const nothing_agreed_listing = """
  setup: no wording has been agreed yet
    a.md:2
    b.py:2
    c.md:2
    To compare them: passages show setup
    To use one copy's wording everywhere: passages choose setup FILE

  """

const three_wordings = """
  Wording 1:
    Install Node 18.
    Run make.

  Wording 2, which is agreed:
    Install Node 20.
    Run make.

  Wording 3:
    Install Node 20.
    Run make.
    Sign in.

  """

// Runs a command that mustn't rewrite any document.
fn run_without_writing(command: Str) -> CommandResult {
  before = document_contents()
  result = run_command(command)
  expect document_contents() == before
  result
}

test "a passage is chosen, edited, broken, mended and taken back, and ignored copies stay out of it"
    with scenarios {
  with_empty_folder(() => {
    (node_20, signed_in) = ("Install Node 20./Run make./", "Install Node 20./Run make./Sign in./")
    copies = ["a.md", "b.py", "c.md"]
    ignored = [("a.md.orig", "An old backup./"), ("drafts/d.md", "A draft./")]
    for (path, wording) in ignored { save(path, wording) }
    write_file(".passagesignore", "drafts/\n")
    save("a.md", "Install Node 18./Run make./")
    save("b.py", node_20)
    save("c.md", "")
    expect run_without_writing("status")
      == CommandResult { exit_code: 1, stdout: nothing_agreed_listing }
    expect run_without_writing("keep setup")
      == refusal("no wording has been agreed yet, so one has to be chosen")
    expect run_command("choose setup b.py:2")
      == CommandResult { stdout: "setup: updated a.md\nsetup: updated c.md\n" }
    expect copies.all(path => says(path, node_20))

    problem = "c.md:2: left alone: this copy has no end marker"
    save("a.md", signed_in)
    write_file("c.md", marked("c.md", node_20).replace("<!-- passage:end setup -->\n", ""))
    expect run_command("sync") == CommandResult {
      exit_code: 1,
      stdout: "setup: a.md was edited\nsetup: updated b.py\n{problem}\n",
    }

    expect says("b.py", signed_in)
    expect run_without_writing("keep setup")
      == refusal("a copy has to be put right first. {problem}")
    save("c.md", "")
    expect run_command("keep setup") == CommandResult { stdout: "setup: updated c.md\n" }
    expect copies.all(path => says(path, signed_in))

    for path in copies { save(path, node_20) }
    expect run_without_writing("sync") == CommandResult {}
    expect run_without_writing("history setup") == CommandResult { stdout: three_wordings }
    expect ignored.all(((path, wording)) => says(path, wording))
  })
}
