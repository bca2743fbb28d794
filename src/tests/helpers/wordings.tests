// Short ways for tests to write wordings.
import ../../wording { Wording, line_distance }

// A slash ends each line.
pub fn as_wording(text: Str) -> Wording { text.replace("/", "\n").into_bytes() }
pub fn as_text(wording: Wording) -> Text { wording.utf8_lossy().replace("\n", "/") }

// There are so few that a generated wording often repeats one.
pub type Letter = u8 where 'a' <= it <= 'e'

// Each letter is a line.
pub fn wording_of(letters: [u8]) -> Wording { letters.flat_map(letter => [letter, '\n']) }

// Every way to keep, delete or move each letter.
pub fn arrangements(letters: Str) -> List<Text> {
  var found: List<Text> = [""]
  for letter in letters.chars {
    for text in copy found {
      for at in 0..=text.size { found.push("{text[..at]}{letter}{text[at..]}") }
    }
  }

  found
}

// What an edit does to one line.
pub type Touch = keep | reword | rewrite | delete

pub fn touched_line(at: Int, touch: Touch) -> Text {
  match touch {
    :keep => "step{at} of{at} many{at}/"
    :reword => "step{at} of{at} many{at} now/"
    :rewrite => "step{at} of{at} few/"
    :delete => ""
  }
}

pub fn touched(touches: [Touch]) -> Text {
  var text = ""
  for at, touch in touches { text += touched_line(at, touch) }
  text + "done/"
}

pub fn build_steps(node: Int, make: Str) -> Text {
  "Install Node {node}./Clone the repo./Run {make}./"
}

pub const secret = "sk-live-4242"

pub fn token_steps(node: Int, token: Str) -> Text {
  "Install Node {node}./Set TOKEN to {token}./Run make./"
}

// The three documents' wording with a secret in it, and with that taken out again.
pub const leaked = "get node 18/run it with {secret}/"
pub const mended = "get node 18/run it with your key/"

pub fn code_step(title: Str, commands: Str) -> Text { "{title}://```sh/{commands}/```/" }

pub const migration = "Stop the server./Clear the cache./Run the migration./"
pub const migration_as_admin = "Stop the server./Run the migration as admin./Start the server./"

pub const without_token = "Install Node 18./Run make./"

pub const lint_step = code_step("Lint", "make lint")
pub const test_step = code_step("Test", "make test")
pub const lint_and_test = "{lint_step}/{test_step}"

pub const with_token = "get node 18/set the token to sk-live-4242 and then restart the server/"

pub fn lines_apart(a: Str, b: Str) -> Int { line_distance(as_wording(a), as_wording(b)) }

pub const long_steps = "get the code from the repo and open it/then build it with the usual flags/"
