// These tests run the real main on a simulated machine. In a wording, a slash ends each line.
import server/scenarios { CommandResult, main_host, run_command, write_file }

fn guide(wording: Str) -> Text {
  body = wording.replace("/", "\n")
  "# Guide\n<!-- passage:begin setup -->\n{body}<!-- passage:end setup -->\nThe end"
}

fn source(wording: Str) -> Text {
  body = wording.replace("/", "\n").lines().map(line => "\t// {line}\r\n").join("")
  "int x;\r\n\t// passage:begin setup\r\n{body}\t// passage:end setup\r\nint y;\r\n"
}

const first = "get node 18/run it/"

fn with_documents(scene: fn()) {
  scenarios.run(main, autostart: false, () => {
    write_file("a.md", guide(first))
    write_file("docs/b.md", guide(first))
    write_file("src/c.c", source(first))
    scene()
  })
}

const all_in_step = "setup: 3 copies, in step\n  a.md:2\n  docs/b.md:2\n  src/c.c:2\n"

test "status lists each passage's copies" with scenarios {
  with_documents(() => {
    expect run_command("status") == CommandResult { stdout: all_in_step }
    expect run_command("-C docs status").stdout == "setup: 1 copy, in step\n  b.md:2\n"
  })
}

test "status lists the files that can't be understood or read" with scenarios {
  with_documents(() => {
    write_file("half\u{1b}.md", "\n<!-- passage:begin setup -->\n")
    write_file("secret.md", "")
    main_host().edit_disk(disk => disk.denied.push("secret.md"))
    result = run_command("status")
    expect result.exit_code == 1
    expect result.stdout.contains("half\u{fffd}.md:2: left alone: this copy has no end marker\n")
    expect result.stdout.contains("secret.md: left alone: can't be read")
  })
}

test "a file that isn't text is passed over" with scenarios {
  with_documents(() => {
    write_file("archive.tar", concat([[0], guide("other/")]))
    expect run_command("status") == CommandResult { stdout: all_in_step }
  })
}

test "a wrong folder or command exits with 2" with scenarios {
  with_documents(() => {
    expect run_command("-C nowhere status")
      == CommandResult { exit_code: 2, stderr: "passages: \"nowhere\": no such file or folder\n" }
    expect run_command("spread").exit_code == 2
  })
}
