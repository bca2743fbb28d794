// A save from a reloaded editor spreads just as it is, even if it looks like an earlier wording.
import server/scenarios { CommandResult, run_command }
import ../wording { is_blank, token_distance }
import ./helpers/desk { Desk, desk_after, desk_with_old_buffer }
import ./helpers/generated { Length, Spot, StepEdit, StepId, Writer, code_steps }
import ./helpers/listings { listed_as_going_back }
import ./helpers/machine { guides_say, save, with_two_guides }
import ./helpers/wordings {
  Touch, as_text, as_wording, code_step, lines_apart, lint_and_test, lint_step, long_steps,
  test_step, touched, touched_line, without_token,
}

test "a reloaded guide's edit spreads just as it was saved, though it fits an earlier wording"
    with scenarios {
  (tests, shortened) = (code_step("Test", "cd app/make test"), code_step("Test", "make test"))
  (before, after, saved) = each(
    (tests[..], shortened[..], "{code_step("Build", "cd app/make build")}/{shortened}"),
    (
      "Allowed hosts:/10.0.0.1/10.0.0.2/",
      "Allowed hosts:/10.0.0.1/10.0.0.2/10.0.0.3/",
      "Allowed hosts:/10.0.0.1/10.0.0.3/",
    ),
    ("Запустите сборку./", "Запустите сборку./Запустите тесты./", "Запустите тесты./"),
    (
      "a \{/  b \{/    root;/  gzip on;/}/",
      "a \{/  b \{/    root;/  }/  gzip on;/}/",
      "a \{/  b \{/    root;/  }/}/",
    ),
  )
  with_two_guides(before, () => {
    save("a.md", after)
    expect run_command("sync").exit_code == 0
    save("b.md", saved)
    expect run_command("sync")
      == CommandResult { stdout: "setup: b.md was edited\nsetup: updated a.md\n" }
    expect guides_say(saved, saved)
  })
}

test "a reloaded guide may move a step that has just changed, or delete one that's like a new one"
    with scenarios {
  (fixing, deploy) = (code_step("Lint", "make lint FIX=1"), code_step("Deploy", "make deploy"))
  (after, saved) = each(
    ("{fixing}/{test_step}", "{test_step}/{fixing}"),
    ("{lint_and_test}/{deploy}", "{lint_step}/{deploy}"),
  )
  with_two_guides(lint_and_test, () => {
    save("a.md", after)
    expect run_command("sync").exit_code == 0
    save("b.md", saved)
    expect run_command("sync")
      == CommandResult { stdout: "setup: b.md was edited\nsetup: updated a.md\n" }
    expect guides_say(saved, saved)
  })
}

test "a save that drops one of the lines that were written since still waits" with scenarios {
  with_two_guides(without_token, () => {
    saved = "Install Node 20./Run make./"
    after = "{saved}Sign in with the account that you were given./"
    save("a.md", after)
    expect run_command("sync").exit_code == 0
    save("b.md", saved)
    expect run_command("sync") == listed_as_going_back("b.md") and guides_say(after, saved)
  })
}

test "a reloaded buffer may edit the line that has just changed" {
  var desk = desk_with_old_buffer()
  text = each("install node 20/run it/done/", "get node 22/run it/done/", "run it/done/")
  desk.save(1, text)
  expect desk.all_say(text)
}

test "a reloaded buffer that keeps the latest change isn't questioned, however alike its lines are" {
  (before, after, saved) = each(
    ("get node 18/z/", "get node 18/get node 20/z/", "get node 20/z/"),
    ("a/get the node tool/", "a/node/", "a/node/get the npm tool/"),
  )
  var desk = Desk([before, before])
  desk.save(0, after)
  desk.save(1, saved)
  expect desk.all_say(saved)
}

test "an author may take back her own change along with another edit" {
  var desk = desk_with_old_buffer()
  desk.save(0, "get node 18/run it twice/done/")
  expect desk.all_say("get node 18/run it twice/done/")
}

type Keystroke = type_line(Spot, Spot) | delete_line(Spot) | move_line(Spot, Spot)
type Saves = List<(Writer, Keystroke, Keystroke?)> where it.size <= 6

const some_lines = ["cd app", "make test", "10.0.0.2", "10.0.0.3", "шаг один", "шаг два", "}", ""]

fn Keystroke.apply(self, edit lines: List<Str>) {
  match self {
    :type_line(at, line) => lines.insert(at % (lines.size + 1), some_lines[line])
    :delete_line(at) => if lines.size > 1 { _ = lines.remove(at % lines.size) }
    :move_line(from, to) => {
      line = lines.remove(from % lines.size)
      lines.insert(to % (lines.size + 1), line)
    }
  }
}

// Every save is made in a reloaded buffer, and is chosen if it doesn't spread.
test "a lone save that's nearest in lines to the latest wording is never altered" (saves: Saves) {
  var lines: List<Str> = ["Test:", "cd app", "10.0.0.2", "шаг один", "}"]
  var earlier = List<Text>(), latest: Text = "{lines.join("/")}/"
  var desk = Desk(List.filled(3, latest[..]))
  for (writer, keystroke, another) in saves {
    keystroke.apply(edit lines)
    if another is some(next) { next.apply(edit lines) }
    saved: Text = "{lines.join("/")}/"
    if saved == latest or is_blank(as_wording(saved)) { return }

    desk.save(writer, saved)
    if earlier.all(text => lines_apart(latest, saved) < lines_apart(text, saved)) {
      expect desk.texts()[writer] == saved
      expect desk.all_say(saved) or desk.passage.agreed == as_wording(latest)
    }

    if not desk.all_say(saved) {
      desk.passage.choose(desk.copies, as_wording(saved))
      desk.sync()
    }

    earlier = desk.passage.history.map(text => as_text(text))
    earlier.retain(text => text != saved)
    latest = saved
  }
}

test "a deleted line may be typed again in a new step anywhere, but moving it is still a conflict" {
  (before, after) = ("Test:/As admin:/cd app/make test/z/", "Test:/As admin:/make test/z/")
  build = "Build:/cd app/make build/"
  saved = each("{build}{after}", "{after}{build}")
  expect desk_after(before, [after], saved).all_say(saved)
  expect desk_after(before, [after], "{after}cd app/").passage.is_stopped
}

test "moving a line that has just been added doesn't double it, in any script" {
  added = each("run the tests", "10.0.0.3", "запустите тесты")
  steps = "get the code from the repo and open it/then build it with the usual flags/"
  desk = desk_after("{steps}z/", ["{steps}{added}/z/"], "{added}/{steps}z/")
  expect desk.all_say("{added}/{steps}z/")
}

test "a reloaded buffer that keeps a step's new line spreads, however it rearranges the steps" (
  drawn: List<StepId>,
  changed: StepId,
  adds_a_flag: Bool,
) {
  before = List.filled_by(4, id => StepId(id))
  var (after, kept) = (copy before, Set.of(drawn).keys())
  after.push_unique(changed)
  kept.push_unique(changed)
  change = if adds_a_flag { StepEdit.add_flag } else { StepEdit.add_line }
  saved = code_steps(kept, changed, change)
  desk = desk_after(code_steps(before, 0, none), [code_steps(after, changed, change)], saved)
  expect desk.all_say(saved)
}

fn tokens_apart(a: Str, b: Str) -> Int { token_distance(as_wording(a), as_wording(b)) }

// The lines are much alike, so most of these saves are nearest in words to the earlier wording.
test "a save that's nearer to an earlier wording spreads exactly when it undoes no change" (
  missed: [Touch; 4],
  drawn: List<(Length, Bool)>,
) {
  touches = List.filled_by(4, at => missed[at])
  before = touched(List.filled(4, Touch.keep))
  added = "a last step that's a good deal longer than the others/"
  after: Text = "{touched(touches)}new/{added}"
  var lines = Set.of(drawn.map(((at, is_old)) => {
    touched_line(at, if is_old { :keep } else { touches[at] })
  }))

  lines.add("new/")
  saved: Text = "{each("", added)}{lines.keys().join("")}done/"
  (from_before, from_after) = (tokens_apart(before, saved), tokens_apart(after, saved))
  if from_after <= from_before { return }

  undoes_a_change = not saved.contains(added) or [0, 1, 2, 3].any(at => {
    (was, now) = (touched_line(at, :keep), touched_line(at, touches[at]))
    was != now and (saved.contains(was) or not saved.contains(now))
  })

  desk = desk_after(before, [after], saved)
  if undoes_a_change {
    expect desk.texts() == [after, saved] and desk.standings()[1] is :returned
  } else {
    expect desk.all_say(saved)
  }
}

// Each save moves a new line to the top, which by itself would spread.
test "a save with every newer line still waits if it has a line that has gone since" {
  (before, after) = ("cd app/{long_steps}", "cd app/{long_steps}new step/")
  for desk in [
    desk_after(before, ["{long_steps}new step/"], "new step/{before}"),
    desk_after("{before}cd app/z/", ["{before}z/new step/"], "new step/{before}cd app/z/"),
    desk_after(before, ["{before}oops/and a much longer line/", after], "new step/oops/{before}"),
  ] {
    expect desk.texts()[0].ends_with("new step/") and desk.standings()[1] is :returned
  }
}

test "a save with every newer line still waits if it's in the history, or its copy was waiting" {
  (after, moved) = ("{long_steps}new step/", "new step/{long_steps}")
  var desk = desk_after(long_steps, [after], each("", long_steps))
  desk.save(1, moved)
  expect desk.texts() == [after, moved] and desk.standings()[1] is :returned

  desk = desk_after(moved, [long_steps, after], moved)
  expect desk.texts() == [after, moved] and desk.standings()[1] is :returned
}
