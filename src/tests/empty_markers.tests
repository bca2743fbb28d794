// An editor may still have a copy's empty markers, after the copy has been filled in.
import server/scenarios { CommandResult, run_command }
import ../main { with_empty_folder }
import ./helpers/desk { Desk }
import ./helpers/generated { Length, Spot }
import ./helpers/listings { old_buffer_listing }
import ./helpers/machine { guides_say, save }
import ./helpers/wordings { Touch, touched, touched_line, without_token }

test "a copy that began as empty markers can be shortened" with scenarios {
  with_empty_folder(() => {
    shortened = "Install Node./Clone the repo./"
    save("a.md", "{shortened}Run make./Sign in./Tell the team./")
    save("b.md", "")
    expect run_command("sync") == CommandResult { stdout: "setup: updated b.md\n" }
    save("b.md", shortened)
    expect run_command("sync")
      == CommandResult { stdout: "setup: b.md was edited\nsetup: updated a.md\n" }
    expect guides_say(shortened, shortened)
  })
}

test "typing into a buffer that still has the empty markers stops the passage" with scenarios {
  with_empty_folder(() => {
    save("a.md", without_token)
    save("b.md", "")
    expect run_command("sync").exit_code == 0
    save("b.md", "Ask for help./")
    expect run_command("sync") == CommandResult { exit_code: 1, stdout: old_buffer_listing }
    expect guides_say(without_token, "Ask for help./")
  })
}

test "typing in a buffer that still has the empty markers doesn't replace the passage" {
  var desk = Desk(["get node/run it/", ""])
  desk.save(1, "mine/")
  expect desk.texts() == ["get node/run it/", "mine/"]
}

// The two desks differ only in how the second copy began. It saves some of the lines that it has
// held, in any order, and fewer new ones.
test "having begun as empty markers makes no difference to a save that's mostly lines it has held" (
  missed: List<Touch>,
  kept: List<(Spot, Bool)>,
  new_count: Length,
) {
  touches = List.filled_by(8, at => missed.get(at) else Touch.keep)
  (first, latest) = (touched(List.filled(8, Touch.keep)), touched(touches))
  lines = kept.first_items(5)
    .map(((at, is_old)) => touched_line(at, if is_old { :keep } else { touches[at] }))
    .filter(line => not line.is_empty())
  if lines.size <= new_count { return }

  saved = lines.join(each("", "```//")) + "mine/".repeat(new_count)
  [filled, marked] = [first[..], each("", " /")].map(text => {
    var desk = Desk([first, text])
    desk.save(0, latest)
    desk.save(1, saved)
    (desk.texts(), desk.standings(), desk.passage.is_stopped)
  }) else panic("there are two desks")

  expect marked == filled
}

test "a save may still be from the empty markers, if only half of its worded lines were held" {
  before = "get it/then build the whole app with all of the usual flags/and tell the team about it/"
  for (saved, spreads) in [
    ("get it/mine/", false),
    ("get it//```/mine/", false),
    ("get it/", true),
  ] {
    var desk = Desk([before, ""])
    desk.save(1, saved)
    expect desk.texts() == [if spreads { saved } else { before }, saved]
  }
}

test "an emptied copy that has been filled in again can be shortened" {
  var desk = Desk(List.filled(2, "a/b/c/d/e/"))
  desk.save(1, "")
  desk.passage.choose(desk.copies, try desk.passage.agreed)
  desk.sync()
  desk.save(1, "a/")
  expect desk.all_say("a/")
}
