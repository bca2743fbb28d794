// `forget` removes wordings from the history. leaks.tests has the saves that still have their
// lines.
import server/scenarios {
  CommandResult, check_concurrent, power_loss, remove_file, run_command, write_file,
}
import ../main { with_empty_folder }
import ./helpers/desk { Desk }
import ./helpers/generated { Author, Step, Steps, refills_a_gap, written_by }
import ./helpers/listings { forgot_the_leak, refusal }
import ./helpers/machine {
  all_say, check_out, disk_contents, document_contents, first, marked, memory_has, save, says,
  with_agreed_documents, with_leak,
}
import ./helpers/wordings { leaked, mended, secret, token_steps, with_token }

const history_without_secret = """
  Wording 1:
    Install Node 18.
    Set TOKEN to your token.
    Run make.

  Wording 2 was forgotten.

  Wording 3:
    Install Node 18.
    Set TOKEN to the one from the vault.
    Run make.

  Wording 4 was forgotten.

  Wording 5, which is agreed:
    Install Node 20.
    Set TOKEN to the one from the vault.
    Run make.

  """

test "forget removes the wordings that had a secret, and rewrites no document" with scenarios {
  with_empty_folder(() => {
    (oldest, newest) = (token_steps(18, "your token"), token_steps(20, "the one from the vault"))
    save("a.md", oldest)
    save("b.md", oldest)
    save("c.py", oldest)
    expect run_command("sync") == CommandResult {}

    save("a.md", token_steps(18, secret))
    expect run_command("sync") == CommandResult {
      stdout: "setup: a.md was edited\nsetup: updated b.md\nsetup: updated c.py\n",
    }

    save("a.md", token_steps(18, "the one from the vault"))
    save("b.md", token_steps(20, secret))
    updates = "setup: updated a.md\nsetup: updated b.md\nsetup: updated c.py\n"
    expect run_command("sync")
      == CommandResult { stdout: "setup: a.md was edited\nsetup: b.md was edited\n{updates}" }

    in_step = document_contents()
    expect run_command("forget setup 2 5") == refusal("wording 5 is the agreed one")
    expect memory_has(secret)
    expect run_command("forget setup 4 2 4")
      == CommandResult { stdout: "setup: forgot wording 2\nsetup: forgot wording 4\n" }
    expect not memory_has(secret)
    expect run_command("history setup") == CommandResult { stdout: history_without_secret }
    expect document_contents() == in_step

    save("b.md", oldest)
    gone_back = disk_contents()
    expect run_command("forget setup 1")
      == refusal("a copy has to be changed first: b.md:2 has wording 1")
    expect disk_contents() == gone_back

    last = "{newest}Sign in./"
    save("b.md", last)
    expect run_command("sync") == CommandResult {
      stdout: "setup: b.md was edited\nsetup: updated a.md\nsetup: updated c.py\n",
    }

    expect says("a.md", last) and says("b.md", last)
    expect says("c.py", last)
    expect run_command("history setup").stdout.contains("Wording 6, which is agreed:")
  })
}

test "a forget that's refused says why, and forgets nothing" with scenarios {
  with_leak(() => {
    expect run_command("forget setup 1").exit_code == 0
    in_step = marked("a.md", mended)
    (contents, command, message) = each(
      (in_step, "other 2", "no passage has had that label"),
      (in_step, "setup", "give the number of each wording to forget"),
      (in_step, "setup 2 4", "there's no wording 4 in its history"),
      (in_step, "setup 0 2", "there's no wording 0 in its history"),
      (in_step, "setup 2 -1", "there's no wording -1 in its history"),
      (in_step, "setup 2 1", "wording 1 is already forgotten"),
      (in_step, "setup 2 3", "wording 3 is the agreed one"),
      (
        marked("a.md", leaked) + "\n" + marked("src/c.c", leaked),
        "setup 2",
        "a copy has to be changed first: a.md:2 has wording 2, a.md:8 has wording 2",
      ),
      (
        "<!-- passage:begin setup -->\n",
        "setup 2",
        "a copy has to be put right first. a.md:1: left alone: this copy has no end marker",
      ),
    )
    write_file("a.md", contents)
    before = disk_contents()
    expect run_command("forget {command}") == refusal(message)
    expect run_command("forget setup 2 two").exit_code == 2
    expect disk_contents() == before
  })
}

test "forget leaves an edit, a new copy and a leftover draft for the next sync" with scenarios {
  with_leak(() => {
    save("a.md", "{mended}enjoy/")
    save("new.md", "")
    write_file(".passages-unfinished", "half a guide")
    before = document_contents()
    expect run_command("forget setup 2") == forgot_the_leak and document_contents() == before
    expect not memory_has("enjoy")
    expect run_command("sync").stdout.starts_with("setup: a.md was edited\n")
    expect all_say("{mended}enjoy/") and not memory_has(secret)
  })
}

test "forget works with no copies left, and beside a broken file that never had one"
    with scenarios {
  with_leak(() => {
    for path in ["a.md", "docs/b.md", "src/c.c"] { remove_file(path) }
    if each(true, false) { expect run_command("sync") == CommandResult {} }
    write_file("other.md", "<!-- passage:begin other -->\n")
    expect run_command("forget setup 2") == forgot_the_leak and not memory_has(secret)
  })
}

test "a line goes once the last wording that has it is forgotten" with scenarios {
  with_leak(() => {
    for wording in ["get node 20/run it with {secret}/", "get node 20/"] {
      save("a.md", wording)
      expect run_command("choose setup a.md").exit_code == 0
    }

    expect run_command("forget setup 2") == forgot_the_leak and memory_has(secret)
    expect run_command("forget setup 4").exit_code == 0 and not memory_has(secret)
  })
}

test "forget also removes the secret from what was noted about a waiting copy" with scenarios {
  with_leak(() => {
    path = each("a.md", "new.md")
    for wording in [leaked, each(leaked, "{leaked}and more/")] {
      save(path, wording)
      expect run_command("sync").exit_code == 1
    }

    save("a.md", mended)
    write_file("new.md", "")
    expect run_command("forget setup 2") == forgot_the_leak and not memory_has(secret)
    expect run_command("sync") == CommandResult {}
  })
}

fn with_forgotten_leak(scene: fn()) {
  with_leak(() => {
    expect run_command("forget setup 2") == forgot_the_leak
    scene()
  })
}

test "going back to a forgotten wording waits, and neither that nor keep remembers it again"
    with scenarios {
  with_forgotten_leak(() => {
    history = run_command("history setup")
    path = each("a.md", "docs/b.md", "new.md")
    save(path, leaked)
    for _ in 0..2 {
      expect run_command("sync").stdout.contains("{path}:2  went back to an earlier wording")
      expect says("src/c.c", mended) and not memory_has(secret)
    }

    expect run_command("keep setup").exit_code == 0 and all_say(mended)
    expect run_command("history setup") == history and not memory_has(secret)
  })
}

test "a forgotten wording that's agreed again gets a new number, and can be forgotten again"
    with scenarios {
  with_forgotten_leak(() => {
    command = each("confirm setup", "choose setup a.md", "sync")
    if command == "sync" { check_out(leaked) } else { save("a.md", leaked) }
    expect run_command(command).exit_code == 0 and all_say(leaked)
    expect run_command("sync") == CommandResult {}
    history = run_command("history setup").stdout
    expect history.contains("Wording 2 was forgotten.") and history.count("Wording") == 4
    expect history.ends_with("Wording 4, which is agreed:\n  get node 18\n  run it with {secret}\n")

    save("a.md", mended)
    expect run_command("confirm setup").exit_code == 0 and all_say(mended)
    expect run_command("forget setup 4").exit_code == 0 and not memory_has(secret)
  })
}

test "a copy that's waiting with the secret in another wording goes on waiting" with scenarios {
  with_leak(() => {
    path = each("a.md", "new.md")
    for wording in [leaked, "{leaked}and more/"] {
      save(path, wording)
      expect run_command("sync").exit_code == 1
    }

    listing = run_command("sync")
    expect run_command("forget setup 2") == forgot_the_leak
    expect run_command("sync") == listing and not memory_has(secret)
  })
}

test "a copy that was cut with a forgotten wording is brought up to date" with scenarios {
  with_agreed_documents(() => {
    save("a.md", leaked)
    expect run_command("sync").exit_code == 0
    remove_file("docs/b.md")
    save("a.md", mended)
    expect run_command("sync").exit_code == 0
    expect run_command("forget setup 2") == forgot_the_leak
    save("docs/b.md", leaked)
    expect run_command("sync") == CommandResult { stdout: "setup: updated docs/b.md\n" }
    expect all_say(mended) and not memory_has(secret)
  })
}

test "confirm keeps the edits since a return, if what was agreed then is forgotten" with scenarios {
  with_agreed_documents(() => {
    save("a.md", "{first}{secret}/")
    expect run_command("sync").exit_code == 0
    save("docs/b.md", first)
    save("a.md", "get node 20/run it/")
    expect run_command("sync").exit_code == 1
    expect run_command("forget setup 2") == forgot_the_leak and not memory_has(secret)
    expect run_command("confirm setup").exit_code == 0 and all_say("get node 20/run it/")
  })
}

test "a stopped passage has the same clashes after a forget" with scenarios {
  with_leak(() => {
    save("a.md", mended.replace("18", "20"))
    save("docs/b.md", leaked.replace("18", "22"))
    expect run_command("sync").exit_code == 1
    listing = run_command("clashes setup")
    expect run_command("forget setup 2") == forgot_the_leak
    expect run_command("sync").exit_code == 1 and not memory_has(secret)
    expect run_command("clashes setup") == listing
    expect run_command("resolve setup docs/b.md").exit_code == 0
    expect all_say(mended.replace("18", "22"))
  })
}

test "whatever fails during forget, it's done entirely or not at all" with scenarios {
  with_leak(() => {
    (history, before) = (run_command("history setup"), document_contents())
    result = simulate(() => run_command("forget setup 1 2"))
    power_loss()
    if run_command("history setup") == history {
      expect result.exit_code != 0 and run_command("forget setup 1 2").exit_code == 0
    }

    expect run_command("history setup").stdout
      .starts_with("Wording 1 was forgotten.\n\nWording 2 was forgotten.\n\nWording 3, which")
    expect not memory_has(secret) and document_contents() == before
  })
}

test "the secret doesn't stay in a file that an interrupted save left in .passages" with scenarios {
  with_leak(() => {
    save("a.md", "{mended}enjoy/")
    _ = simulate(() => run_command("sync"))
    expect run_command("forget setup 2") == forgot_the_leak
    power_loss()
    expect not memory_has(secret)
  })
}

test "forget and another command at once act as if one ran after the other" with scenarios {
  with_leak(() => {
    save("a.md", "{mended}enjoy/")
    check_concurrent("forget setup 2", each("sync", "forget setup 1", "forget setup 2"))
  })
}

test "an old buffer that lacks a forgotten line keeps the changes that it missed" {
  var desk = Desk(["a 1/b 1/the secret/", "a 1/b 1/the secret/"])
  desk.save(0, "a 2/b 1/")
  desk.forget([1])
  desk.save(1, "a 1/b 2/")
  expect desk.all_say("a 2/b 2/")
}

test "an old buffer's edits are combined as before, whichever earlier wording is forgotten" (
  steps: Steps,
) {
  var desk = Desk(List.filled(3, written_by(steps, [])))
  desk.save(0, written_by(steps, [:first]))
  desk.save(0, written_by(steps, [:first, :second]))
  earlier = List.filled_by(desk.passage.listed().size - 1, at => at + 1)
  desk.forget(each(earlier.first_items(1), earlier.last_items(1), earlier[..]))

  had_seen: List<Author> = if each(true, false) { [:first] } else { [] }
  saved = written_by(steps, had_seen + [Author.last])
  if saved == written_by(steps, had_seen) { return }

  desk.save(2, saved)
  if refills_a_gap(steps, had_seen) and desk.passage.is_stopped { return }

  // A new line where a forgotten one was waits, if the buffer has no line that was written since.
  in_buffer =
    steps.map(step => if step.author is :second { Step { ..step, change: :keep } } else { step })
  if refills_a_gap(in_buffer, had_seen) and desk.standings()[2] is :returned {
    expect desk.passage.forgotten.has(0) and desk.texts()[0] == written_by(steps, [:first, :second])
    return
  }

  expect desk.all_say(written_by(steps, Author.all))
}

test "a return that conflicts with an edit of a forgotten line isn't confirmed" {
  earlier = each("get node 18/", "get node 18/set the token/")
  var desk = Desk([earlier, earlier, earlier])
  desk.save(0, with_token)
  desk.save(1, earlier)
  desk.save(0, with_token.replace("sk-live-4242", "yours"))
  desk.forget([2])
  expect desk.passage.confirm(desk.copies) fails :overtaken
}
