// A save from an editor that has missed a change keeps both that change and its own edit.
import server/scenarios { CommandResult, run_command }
import ../main { with_empty_folder }
import ./helpers/desk { Desk, desk_after, desk_with_old_buffer }
import ./helpers/generated { Author, Steps, Writer, refills_a_gap, written_by }
import ./helpers/listings { all_were_edited }
import ./helpers/machine { all_say, check_out, save, says, with_agreed_documents }
import ./helpers/wordings { as_wording }

test "an old buffer is recognized in a later run" with scenarios {
  with_agreed_documents(() => {
    save("a.md", "get node 20/run it/")
    expect run_command("sync").exit_code == 0
    save("docs/b.md", "get node 18/run it twice/")
    expect run_command("sync").stdout.starts_with("setup: docs/b.md was edited in an old buffer")
    expect all_say("get node 20/run it twice/")
  })
}

const old_buffer_event = "setup: b.py was edited in an old buffer, and the newer changes are kept\n"

test "an old buffer that adds a step keeps the edit to the line above" with scenarios {
  with_empty_folder(() => {
    before = "Install Node 18/Clone the repo./"
    save("a.md", before)
    save("b.py", before)
    save("c.md", before)
    expect run_command("sync") == CommandResult {}

    save("a.md", "Install Node 18 LTS/Clone the repo./")
    expect run_command("sync") == CommandResult {
      stdout: "setup: a.md was edited\nsetup: updated b.py\nsetup: updated c.md\n",
    }

    save("b.py", "Install Node 18/Install Docker/Clone the repo./")
    expect run_command("sync") == CommandResult {
      stdout: "{old_buffer_event}setup: updated a.md\nsetup: updated b.py\nsetup: updated c.md\n",
    }

    expect run_command("show setup") == CommandResult {
      stdout: "The agreed wording:\n  Install Node 18 LTS\n  Install Docker\n  Clone the repo.\n",
    }

    both = "Install Node 18 LTS/Install Docker/Clone the repo./"
    expect says("a.md", both) and says("c.md", both)
    expect says("b.py", both)
  })
}

test "an old buffer that deletes a step keeps the edit to the line above" with scenarios {
  with_empty_folder(() => {
    before = "Install Node 18/Clone the repo and open it in a terminal./Run npm install/"
    save("a.md", before)
    save("b.py", before)
    expect run_command("sync") == CommandResult {}

    save("a.md", before.replace("Node 18", "Node"))
    expect run_command("sync")
      == CommandResult { stdout: "setup: a.md was edited\nsetup: updated b.py\n" }

    save("b.py", "Install Node 18/Run npm install/")
    expect run_command("sync")
      == CommandResult { stdout: "{old_buffer_event}setup: updated a.md\nsetup: updated b.py\n" }

    expect run_command("show setup")
      == CommandResult { stdout: "The agreed wording:\n  Install Node\n  Run npm install\n" }

    both = "Install Node/Run npm install/"
    expect says("a.md", both) and says("b.py", both)
  })
}

test "an old buffer doesn't undo a change that was pulled into every copy" with scenarios {
  with_agreed_documents(() => {
    check_out("get node 20/run it/")
    expect run_command("sync") == CommandResult { stdout: all_were_edited }
    save("docs/b.md", "get node 18/run it twice/")
    expect run_command("sync").exit_code == 0 and all_say("get node 20/run it twice/")
  })
}

test "an old buffer's own edit spreads, and doesn't undo what it missed" {
  var desk = desk_with_old_buffer()
  if each(true, false) { desk.save(1, "get node 18/run it/done/") }
  desk.save(1, "get node 18/run it twice/done/")
  expect desk.all_say("get node 20/run it twice/done/")

  // She still hasn't reloaded it.
  desk.save(0, "get node 20/run it twice/enjoy/")
  desk.save(1, "get node 18/run it three times/done/")
  expect desk.all_say("get node 20/run it three times/enjoy/")
}

test "of the wordings that an old buffer fits, the one with the fewest edited lines is its base" {
  expect desk_after("a/b/z/", ["A/b/z/", "A/b/Z/"], "a/B/z/").all_say("A/B/Z/")
  expect desk_after("a/b/z/", ["A/b/z/", "A/b/Z/"], "A/B/z/").all_say("A/B/Z/")

  // Taking this for a rewording of c would bring b back.
  expect desk_after("a/b/c/z/", ["a/c/z/", "a/c/Z/"], "a/b/z/").all_say("a/Z/")
}

test "an old buffer's base is the wording that it fits, even if another has nearer words" {
  desk = desk_after("node 18/z/", ["node 20/z/", "node 20/Z/"], "get node 18/z/")
  expect desk.all_say("get node 18/Z/")
}

test "a save with a line that was written since isn't an old buffer, in any script" {
  added = each("open the port", "80 443 8080", "открыть порт")
  expect desk_after("a/z/", ["a/{added}/z/"], "{added}/a/z/").all_say("{added}/a/z/")
}

test "a line counts as written since, even if it has been deleted again" {
  desk = desk_after("a/b/", ["a/b/x/y/", "A/b/"], "a/b/x/Y/")
  expect desk.passage.is_stopped and desk.texts() == ["A/b/", "a/b/x/Y/"]
}

test "an old buffer is recognized although both edits have a blank line or a fence" {
  expect desk_after("a/b/", ["a//npm run test/b/"], "a/b//npm run it/")
    .all_say("a//npm run test/b//npm run it/")
  expect desk_after("a/b/", ["a/```/npm i/```/b/"], "a/b/```/npm ci/```/")
    .all_say("a/```/npm i/```/b/```/npm ci/```/")

  // Both are lined up as deleting the second blank line, so the first stays.
  expect desk_after("a//npm i//npm ci/", ["a//npm ci/"], "a//npm i/").all_say("a//")
}

test "a change that only moved, repeated or spaced out lines is made once, whatever the buffer" {
  (before, after, saved, both) = each(
    ("a//c/", "a///c/", "A///c/", "A///c/"),
    ("a//c/", "a///c/", "A//c/", "A///c/"),
    ("a///c/", "a//c/", "a/n//c/", "a/n//c/"),
    ("a//b/c/", "a/b/c/", "a//c/", "a/c/"),
    ("x/x/y/", "x/y/", "n/x/y/", "n/x/y/"),
    ("x/x/y/", "x/y/", "n/x/x/y/", "n/x/y/"),
    ("a/b/c/", "b/a/c/", "b 2/a/n/c/", "b 2/a/n/c/"),
    ("a/b/c/d/", "b/c/a/d/", "a/B/c/d/", "B/c/a/d/"),
  )
  expect desk_after(before, [after], saved).all_say(both)
}

test "a copy that was left alone keeps what it missed when it brings an old buffer's edit" {
  var desk = Desk(["node 18/z/", "node 18/z/"])
  desk.save(0, "node 18 LTS/z/")
  desk.leave_last_alone()
  desk.save(0, "node 18 LTS/Z/")
  desk.add("node 18/node x/z/")
  desk.sync()
  expect desk.all_say("node 18 LTS/node x/Z/")
}

test "an old buffer's edit to the line that it missed is a conflict" {
  var desk = desk_with_old_buffer()
  desk.save(1, "install node 18/run it/done/")
  expect desk.passage.is_stopped and desk.texts()[0] == "get node 20/run it/done/"
}

test "an old buffer's conflict isn't passed off as two edits of a later wording" {
  missed = each("A/b 2/", "b 2/", "new/a/b 2/")
  desk = desk_after("a/b 1/z 1/", ["{missed}z 1/", "{missed}z 2/"], "a/b 3/z 1/")
  expect desk.passage.is_stopped and desk.texts() == ["{missed}z 2/", "a/b 3/z 1/"]

  // This rewrites all that the first edit added, so nothing shows that it missed that edit.
  expect desk_after("a/z 1/", ["a/b/c/z 1/", "a/b/c/z 2/"], "a/mine/z 1/").all_say("a/mine/z 2/")
}

test "an old buffer's edit to a line that was deleted is a conflict" {
  desk = desk_after("get node 18/z/", ["z/"], "get node 20/z/")
  expect desk.passage.is_stopped and desk.texts() == ["z/", "get node 20/z/"]
}

test "an old buffer that moves or deletes a line that has been moved is a conflict" {
  saved = each("b/c/a/d/z/", "b/c/d/Z/")
  desk = desk_after("a/b/c/d/z/", ["b/c/d/a/z/new/"], saved)
  expect desk.passage.is_stopped and desk.texts() == ["b/c/d/a/z/new/", saved]

  // With no other edit, this looks like undoing a part of the change, so it waits instead.
  undone = desk_after("a/b/c/d/z/", ["b/c/d/a/z/new/"], "b/c/d/z/")
  expect undone.standings()[1] is :returned and undone.texts()[0] == "b/c/d/a/z/new/"
}

test "an old buffer that looks like a fresh edit spreads, and the history has what it replaced" {
  desk = desk_after("get node 18/z/", ["get node 20/z/"], "get node 22/z/")
  expect desk.all_say("get node 22/z/") and desk.passage.history.has(as_wording("get node 20/z/"))
}

type Action = edit_and_save(Writer) | reload(Writer) | sync

// Three writers each have one file open, and only ever edit a line of their own. They reload when
// they feel like it, and the watcher runs when it gets the chance.
test "however old their buffers are, every writer's last edit ends up in every copy" (
  actions: List<Action>,
) {
  first = "ann 0/bob 0/cy 0/"
  var desk = Desk([first, first, first]), latest = ["ann 0", "bob 0", "cy 0"].map(line => "{line}")
  var buffers = desk.texts()
  for step, action in actions {
    match action {
      :edit_and_save(writer) => {
        line = "{latest[writer].cut(' ').0} {step + 1}"
        buffers[writer] = buffers[writer].replace("{latest[writer]}/", "{line}/")
        latest[writer] = line
        desk.write(writer, buffers[writer])
      }
      :reload(writer) => buffers[writer] = desk.texts()[writer]
      :sync => desk.sync()
    }
  }

  desk.sync()
  expect desk.all_say("{latest.join("/")}/")
}

test "an old buffer's edits never undo the edits to other lines, however alike the lines are" (
  steps: Steps,
) {
  var desk = Desk(List.filled(3, written_by(steps, [])))
  desk.save(0, written_by(steps, [:first]))
  desk.save(0, written_by(steps, [:first, :second]))

  // The last author opened her buffer before both of those edits, or between them.
  had_seen: List<Author> = if each(true, false) { [:first] } else { [] }
  saved = written_by(steps, had_seen + [Author.last])
  if saved == written_by(steps, had_seen) { return }

  desk.save(2, saved)
  if refills_a_gap(steps, had_seen) and desk.passage.is_stopped { return }
  expect desk.all_say(written_by(steps, Author.all))
}
