// These tests run the real main on a simulated machine. In a wording, a slash ends each line.
import server/scenarios {
  CommandResult, main_host, read_file, remove_file, run_command, write_file,
}

fn guide(wording: Str) -> Text {
  body = wording.replace("/", "\n")
  "# Guide\n<!-- passage:begin setup -->\n{body}<!-- passage:end setup -->\nThe end"
}

fn source(wording: Str) -> Text {
  body = wording.replace("/", "\n").lines().map(line => "\t// {line}\r\n").join("")
  "int x;\r\n\t// passage:begin setup\r\n{body}\t// passage:end setup\r\nint y;\r\n"
}

const first = "get node 18/run it/"

fn with_documents(scene: fn()) {
  scenarios.run(main, autostart: false, () => {
    write_file("a.md", guide(first))
    write_file("docs/b.md", guide(first))
    write_file("src/c.c", source(first))
    scene()
  })
}

const all_in_step = "setup: 3 copies, in step\n  a.md:2\n  docs/b.md:2\n  src/c.c:2\n"

test "status lists each passage's copies" with scenarios {
  with_documents(() => {
    expect run_command("status") == CommandResult { stdout: all_in_step }
    expect run_command("-C docs status").stdout == "setup: 1 copy, in step\n  b.md:2\n"
  })
}

test "status lists the files that can't be understood or read" with scenarios {
  with_documents(() => {
    write_file("half\u{1b}.md", "\n<!-- passage:begin setup -->\n")
    write_file("secret.md", "")
    main_host().edit_disk(disk => disk.denied.push("secret.md"))
    result = run_command("status")
    expect result.exit_code == 1
    expect result.stdout.contains("half\u{fffd}.md:2: left alone: this copy has no end marker\n")
    expect result.stdout.contains("secret.md: left alone: can't be read")
  })
}

test "a file that isn't text is passed over" with scenarios {
  with_documents(() => {
    write_file("archive.tar", concat([[0], guide("other/")]))
    expect run_command("status") == CommandResult { stdout: all_in_step }
  })
}

test "a wrong folder or command exits with 2" with scenarios {
  with_documents(() => {
    expect run_command("-C nowhere status")
      == CommandResult { exit_code: 2, stderr: "passages: \"nowhere\": no such file or folder\n" }
    expect run_command("spread").exit_code == 2
  })
}

fn with_agreed_documents(scene: fn()) {
  with_documents(() => {
    expect run_command("sync") == CommandResult {}
    scene()
  })
}

fn all_say(wording: Str) -> Bool {
  read_file("a.md") == guide(wording)
    and read_file("docs/b.md") == guide(wording)
    and read_file("src/c.c") == source(wording)
}

test "sync spreads an edit, and status doesn't" with scenarios {
  with_agreed_documents(() => {
    write_file("src/c.c", source("get node 20/run it/"))
    expect run_command("status").exit_code == 1 and read_file("a.md") == guide(first)
    expect run_command("sync") == CommandResult {
      stdout: "setup: src/c.c was edited\nsetup: updated a.md\nsetup: updated docs/b.md\n",
    }

    expect all_say("get node 20/run it/")
    expect run_command("status") == CommandResult { stdout: all_in_step }
  })
}

test "an old buffer is recognized in a later run" with scenarios {
  with_agreed_documents(() => {
    write_file("a.md", guide("get node 20/run it/"))
    expect run_command("sync").exit_code == 0
    write_file("docs/b.md", guide("get node 18/run it twice/"))
    expect run_command("sync").stdout.starts_with("setup: docs/b.md was edited in an old buffer")
    expect all_say("get node 20/run it twice/")
  })
}

test "deleting a file, or a copy in one, leaves the others" with scenarios {
  with_agreed_documents(() => {
    remove_file("a.md")
    write_file("src/c.c", "int x;\n")
    expect run_command("sync") == CommandResult {}
    expect read_file("docs/b.md") == guide(first)
    expect read_file("a.md") is none and read_file("src/c.c") == "int x;\n"
  })
}

test "a copy that can't hold the wording is listed, and the others in its file are updated"
    with scenarios {
  with_agreed_documents(() => {
    block = "/*\n * passage:begin setup\n * passage:end setup\n */\n"
    write_file("src/c.c", source(first) + block)
    write_file("a.md", guide(first).replace("run it", "rm a/*/b"))
    result = run_command("sync")
    expect result.exit_code == 1
      and result.stdout.contains("src/c.c:8: left alone: the wording has */")
    expect read_file("src/c.c") == source(first).replace("run it", "rm a/*/b") + block
  })
}

test "damaged memory stops everything" with scenarios {
  with_agreed_documents(() => {
    write_file(".passages/memory", "nonsense")
    write_file("a.md", guide("new/"))
    result = run_command("sync")
    expect result.exit_code == 2 and result.stderr.contains("is damaged")
    expect read_file("docs/b.md") == guide(first) and read_file(".passages/memory") == "nonsense"
  })
}
