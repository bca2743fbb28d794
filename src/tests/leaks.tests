// A forgotten line, or a new one in its place, doesn't spread unasked.
import server/scenarios { CommandResult, run_command }
import ./helpers/desk { Desk }
import ./helpers/generated { Length, Writer }
import ./helpers/listings { forgot_the_leak, listed_as_going_back }
import ./helpers/machine { all_say, guides_say, memory_has, save, with_leak, with_two_guides }
import ./helpers/wordings {
  Touch, as_wording, leaked, long_steps, mended, secret, token_steps, touched_line, with_token,
  without_token,
}

test "an old buffer of a forgotten wording spreads its edit, and not the secret" with scenarios {
  with_leak(() => {
    is_saved_first = each(true, false)
    if is_saved_first { save("docs/b.md", leaked.replace("18", "20")) }
    expect run_command("forget setup 2") == forgot_the_leak
    if not is_saved_first { save("docs/b.md", leaked.replace("18", "20")) }
    expect run_command("sync").stdout.starts_with("setup: docs/b.md was edited in an old buffer")
    expect all_say(mended.replace("18", "20"))
    expect run_command("forget setup 4").exit_code == 0 and not memory_has(secret)
  })
}

// The token's line was taken out in a.md, and then forgotten.
fn with_forgotten_token(scene: fn()) {
  with_two_guides(token_steps(18, secret), () => {
    save("a.md", without_token)
    expect run_command("sync").exit_code == 0
    expect run_command("forget setup 1") == CommandResult { stdout: "setup: forgot wording 1\n" }
    scene()
  })
}

test "an old buffer that would spread a forgotten line, or a rewording of it, waits"
    with scenarios {
  with_forgotten_token(() => {
    (edited, reworded) = (token_steps(20, secret), token_steps(18, "{secret} first"))
    save("a.md", edited)
    for _ in 0..2 { expect run_command("sync") == listed_as_going_back("a.md") }
    expect guides_say(edited, without_token) and not memory_has(secret)

    save("a.md", without_token)
    save("b.md", reworded)
    for _ in 0..2 { expect run_command("sync") == listed_as_going_back("b.md") }
    expect guides_say(without_token, reworded)

    (command, chosen) = each(("confirm setup", reworded[..]), ("keep setup", without_token))
    expect run_command(command).exit_code == 0 and guides_say(chosen, chosen)
  })
}

test "an edit of what took a forgotten line's place waits, unless it can't be an old buffer's" {
  (after, saved, may_be_old) = each(
    ("get node 18/use the key from the vault/", "get node 18/use the key from the safe/", true),
    ("get node 18/use the key from the vault/", "get node 18/ask Ann/", true),
    ("get node 18/use the key from the vault/", "get node 18/", false),
    ("get node 18/", "get node 18/ask Ann/", true),
    (
      "get node 18/set the token to yours/sign in/",
      "get node 18/set the token to yours/enjoy/",
      false,
    ),
    ("get node 18/step a 1/step b 1/step c 1/", "get node 18/step a 2/step b 2/step c 2/", true),
  )
  var desk = Desk([with_token, with_token])
  desk.save(0, after)
  desk.forget([1])

  // The first copy hasn't held that line since its own last edit.
  at = each(0, 1)
  desk.save(at, saved)
  if at == 1 and may_be_old {
    expect desk.texts() == [after, saved] and desk.standings()[1] is :returned
    desk.confirm()
  }

  expect desk.all_say(saved)
}

test "an old buffer that edits a forgotten line doesn't undo a change to another" {
  var desk = Desk([with_token, with_token])
  agreed = "get node 20/set the token to yours and then restart the server/"
  desk.save(0, agreed)
  desk.forget([1])
  saved = each(with_token.replace("4242", "4343"), "get node 18/")
  desk.save(1, saved)
  expect desk.passage.is_stopped and desk.texts() == [agreed, saved]
}

test "a waiting copy goes on waiting if its forgotten line is edited, and not if it's put right" {
  var desk = Desk([with_token, with_token])
  agreed = "get node {each(18, 20)}/set the token to yours and then restart the server/"
  desk.save(0, agreed)
  at = each(0, 1)
  desk.save(at, with_token)
  desk.forget([1])
  if each(true, false) {
    desk.save(at, with_token.replace("server", "app"))
    expect desk.standings()[at] is :returned and desk.texts()[1 - at] == agreed
  } else {
    desk.save(at, "{agreed}sign in/")
    expect desk.all_say("{agreed}sign in/")
  }
}

test "a waiting copy that loses its forgotten line goes on waiting if it's nearer in whole lines" {
  var desk = Desk(["a 1/b 1/the secret/", "a 1/b 1/the secret/"])
  desk.save(0, "a 2/b 1/")
  desk.save(0, "a 1/b 1/the secret/")
  desk.forget([1])
  desk.save(0, "a 1/b 2/")
  expect desk.standings()[0] is :returned and desk.texts()[1] == "a 2/b 1/"
}

type Deed = edit_line(Writer) | save_buffer(Writer) | reload(Writer) | sync | keep | resolve

// Each writer's editor still has the token, until she reloads. They edit any line, and one of them
// settles whatever comes up, without ever confirming or naming a copy.
test "a forgotten line never spreads, whatever is saved, kept or resolved" (
  deeds: List<(Deed, Length)>,
  is_replaced: Bool,
) {
  first = "a 0/token sk4242/b 0/"
  var desk = Desk(List.filled(4, first)), buffers = desk.texts()
  desk.save(0, first.replace("token sk4242/", if is_replaced { "ask Ann/" } else { "" }))
  desk.forget([1])
  for step, (deed, place) in deeds {
    match deed {
      :edit_line(writer) => {
        line = ["a ", "b ", "a ", "b "][place]
        buffers[writer] = buffers[writer].replace(line, "{line}{if place < 2 { step } else { 7 }} ")
        desk.write(writer, buffers[writer])
      }
      :save_buffer(writer) => desk.write(writer, buffers[writer])
      :reload(writer) => buffers[writer] = desk.texts()[writer]
      :sync => {}
      :keep => {
        desk.sync()
        desk.passage.choose(desk.copies, try desk.passage.agreed)
      }
      :resolve => {
        desk.sync()
        answers = desk.passage.clashes(desk.copies).map(clash => copy clash.agreed)
        if desk.passage.is_stopped { desk.passage.resolve(desk.copies, answers) }
      }
    }

    if deed is :sync | :keep | :resolve or place != 0 {
      desk.sync()
      desk.passage.conceal()
      expect not desk.texts()[3].contains("sk4242")
    }
  }
}

// Rewording the token's line in an old buffer looks just like writing there in a reloaded one.
test "a new line in a forgotten one's place doesn't spread, whatever is done to its neighbors" (
  above: Touch,
  below: Touch,
  is_replaced: Bool,
) {
  (top, bottom) = (touched_line(0, :keep), touched_line(1, :keep))
  var desk = Desk(List.filled(2, "{top}set the token to sk4242/{bottom}"))
  agreed: Text = "{top}{if is_replaced { "ask Ann/" } else { "" }}{bottom}"
  desk.save(0, agreed)
  desk.forget([1])
  line = each("set the token to sk4242 first/", "sk4242/", "first/use sk4242/")
  desk.save(1, "{touched_line(0, above)}{line}{touched_line(1, below)}")
  expect desk.texts()[0] == agreed
  expect desk.standings()[1] is :returned or desk.passage.is_stopped
}

fn desk_with_forgotten_token() -> Desk {
  var desk = Desk(List.filled(3, "a 1/token sk4242/b 1/"))
  desk.save(0, "a 1/b 1/")
  desk.forget([1])
  desk
}

test "a line stays forgotten when the history has it again, until it's confirmed" {
  var desk = desk_with_forgotten_token()
  desk.save(1, "a 2/token sk4242/b 1/")
  desk.passage.conceal()
  expect desk.all_say("a 2/b 1/")

  desk.save(1, "a 2/b 2/")
  desk.save(1, "a 2/b 2/token sk4242/")
  expect desk.standings()[1] is :returned
  desk.confirm()
  for text in ["a 3/b 2/", "token sk4242/a 3/b 2/"] {
    desk.save(1, text)
    expect desk.all_say(text)
  }
}

test "a fresh line in a forgotten one's place spreads if something shows that it's fresh" {
  var desk = desk_with_forgotten_token()
  (at, earlier, saved) = each(
    (0, "a 1/b 1/", "a 1/new/b 1/"),
    (1, "a 1/b 2/", "a 1/new/b 2/"),
    (1, "a 1/b 1/", "a 1/b 1/new/"),
    (1, "a 1/b 1/", "a 2/b 2/"),
  )
  desk.save(2, earlier)
  desk.save(at, saved)
  expect desk.all_say(saved)
}

// The first file's old buffer has the token, and an edit to a line that has changed since.
test "a forgotten line in a conflicting edit is a clash, even if another edit ends the conflict" {
  var desk = desk_with_forgotten_token()
  desk.save(1, "a 1/b 1 and so on/")

  // Edits are combined in order, so the other one has to come first.
  desk.copies.swap(0, 2)
  if each(true, false) { desk.write(0, "a 1/b 3/") }
  desk.save(2, "a 1/token sk4242/b 3/")
  expect desk.passage.is_stopped
  expect desk.passage.clashes(desk.copies).map(clash => copy clash.agreed)
    == ["", "b 1 and so on/"].map(text => as_wording(text))

  answer = each("", "token sk4242/")
  desk.resolve([answer, "b 3/"])
  expect desk.all_say("a 1/{answer}b 3/")
}

test "a save with every newer line still waits if it has a forgotten one" {
  var desk = Desk(List.filled(2, "{long_steps}token sk4242/"))
  desk.save(1, long_steps)
  desk.forget([1])
  desk.save(0, "{long_steps}new step/")
  desk.save(1, "new step/{long_steps}token sk4242/")
  expect desk.texts()[0] == "{long_steps}new step/" and desk.standings()[1] is :returned
}
