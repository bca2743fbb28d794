// What the commands are expected to print.
import server/scenarios { CommandResult }

pub const all_in_step = "setup: 3 copies, in step\n  a.md:2\n  docs/b.md:2\n  src/c.c:2\n"

// What's printed for a stopped passage. Each of `copies` is one's name, with any remark on it.
pub fn stopped_listing(copies: [Str]) -> Text {
  """
    setup: stopped by conflicting edits
      {copies.join("\n  ")}
      To settle it and keep the other edits: passages clashes setup
      To compare them: passages show setup
      To use one copy's wording everywhere: passages choose setup FILE
      To put the agreed wording back everywhere: passages keep setup

    """
}

pub const conflict_listing =
  stopped_listing(["a.md:2  was edited", "docs/b.md:2", "src/c.c:2  was edited"])

pub const all_were_edited =
  "setup: a.md was edited\nsetup: docs/b.md was edited\nsetup: src/c.c was edited\n"

pub fn refusal(message: Str) -> CommandResult {
  CommandResult { exit_code: 2, stderr: "passages: {message}\n" }
}

pub const forgot_the_leak = CommandResult { stdout: "setup: forgot wording 2\n" }

pub const old_buffer_listing = stopped_listing(["a.md:2", "b.md:2  was edited"])

pub fn listed_as_going_back(path: Str) -> CommandResult {
  listing = """
    setup: 2 copies, not in step
      a.md:2
      b.md:2
      To compare them: passages show setup
      To let the earlier wording spread: passages confirm setup
      To put the agreed wording back everywhere: passages keep setup

    """
  remark = "went back to an earlier wording, perhaps from an old editor buffer"
  CommandResult { exit_code: 1, stdout: listing.replace("{path}:2", "{path}:2  {remark}") }
}
