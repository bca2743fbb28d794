// The files that are passed over.
import server/scenarios { CommandResult, run_command, write_file }
import ./helpers/listings { all_in_step }
import ./helpers/machine {
  all_say, first, marked, save, says, with_agreed_documents, with_documents,
}

test "a file that isn't text is passed over" with scenarios {
  with_documents(() => {
    write_file("archive.tar", concat([[0], marked("a.md", "other/")]))
    expect run_command("status") == CommandResult { stdout: all_in_step }
  })
}

test "backups, other programs' folders and ignored files are left out" with scenarios {
  with_agreed_documents(() => {
    ignored = ["a.md~", "docs/#b.md#", "a.md.orig", ".git/a.md", "site/a.html", "docs/v1/a.md"]
    for path in ignored { save(path, first) }
    write_file(".gitignore", "site/\n/local.md\n")
    write_file(".passagesignore", "docs/v1\n!/local.md")
    save("local.md", first)

    save("a.md", "new/")
    expect run_command("sync").exit_code == 0
    expect all_say("new/") and says("local.md", "new/")
    expect ignored.all(path => says(path, first))

    write_file(".passagesignore", "*")
    expect run_command("status") == CommandResult { stdout: "No marked passages were found.\n" }
  })
}

test "a .gitignore that lists what to keep doesn't let git's own files be changed" with scenarios {
  with_agreed_documents(() => {
    ignored = [".git/rr-cache/1/a.md", "node_modules/tool/a.md"]
    for path in ignored { save(path, first) }
    write_file(".gitignore", "*\n!*/\n!*.md\n!*.c\n")
    save("a.md", "new/")
    expect run_command("sync").exit_code == 0 and all_say("new/")
    expect ignored.all(path => says(path, first))
  })
}

test "the first rule counts in a file that begins with a byte-order mark" with scenarios {
  with_agreed_documents(() => {
    save("site/a.md", first)
    write_file(each(".gitignore", ".passagesignore"), "\u{feff}site/\r\n")
    expect run_command("status") == CommandResult { stdout: all_in_step }
  })
}
