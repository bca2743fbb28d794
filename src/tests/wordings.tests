// Short ways for tests to write wordings.
import ../wording { Wording }

// A slash ends each line.
pub fn as_wording(text: Str) -> Wording { text.replace("/", "\n").into_bytes() }
pub fn as_text(wording: Wording) -> Text { wording.utf8_lossy().replace("\n", "/") }

// There are so few that a generated wording often repeats one.
pub type Letter = u8 where 'a' <= it <= 'e'

// Each letter is a line.
pub fn wording_of(letters: [u8]) -> Wording { letters.flat_map(letter => [letter, '\n']) }

// Every way to keep, delete or move each letter.
pub fn arrangements(letters: Str) -> List<Text> {
  var found: List<Text> = [""]
  for letter in letters.chars {
    for text in copy found {
      for at in 0..=text.size { found.push("{text[..at]}{letter}{text[at..]}") }
    }
  }

  found
}

// What an edit does to one line.
pub type Touch = keep | reword | rewrite | delete

pub fn touched_line(at: Int, touch: Touch) -> Text {
  match touch {
    :keep => "step{at} of{at} many{at}/"
    :reword => "step{at} of{at} many{at} now/"
    :rewrite => "step{at} of{at} few/"
    :delete => ""
  }
}

pub fn touched(touches: [Touch]) -> Text {
  var text = ""
  for at, touch in touches { text += touched_line(at, touch) }
  text + "done/"
}
