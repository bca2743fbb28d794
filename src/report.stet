// What the writer is told.
import printf
import ./passage { Passage, Standing }
import ./survey { Problem }
import ./trail { Sighting }

// Files' names and contents mustn't be able to control the terminal.
pub fn printable(text: Str) -> Text {
  text.split('\t').map(part => printf.replace_control_chars(part)).join("\t")
}

pub fn place(seen: Sighting) -> Text { "{printable(seen.path)}:{seen.line_number}" }

pub fn problem(found: Problem) -> Text {
  line = if found.line_number is some(number) { ":{number}" } else { "" }
  "{printable(found.path)}{line}: left alone: {found.message}"
}

// A line for each edit that `passage` hasn't taken in yet.
pub fn edits(label: Str, passage: Passage, copies: [Sighting]) -> List<Text> {
  var lines = List<Text>()
  for at, standing in passage.standings(copies) {
    :edited(base) = standing else continue
    how = if passage.agreed == base {
      ""
    } else {
      " in an old buffer, and the newer changes are kept"
    }

    lines.push("{label}: {printable(copies[at].path)} was edited{how}")
  }

  lines
}

pub fn is_in_step(passage: Passage, copies: [Sighting]) -> Bool {
  not passage.is_stopped and passage.standings(copies).all(standing => standing is :current)
}

// A heading, and a line for each copy.
pub fn passage_status(label: Str, passage: Passage, copies: [Sighting]) -> Text {
  var lines: List<Text> = ["{label}: {heading(passage, copies)}"]
  for at, standing in passage.standings(copies) {
    remark = if passage.agreed is none { "" } else { remark_on(standing) }
    lines.push("  {place(copies[at])}  {remark}".trim_end())
  }

  for advice in advice_on(label, passage, copies) { lines.push("  {advice}") }
  lines.join("\n")
}

fn advice_on(label: Str, passage: Passage, copies: [Sighting]) -> List<Text> {
  choose: Text = "To use one copy's wording everywhere: passages choose {label} FILE"
  keep: Text = "To put the agreed wording back everywhere: passages keep {label}"
  confirm: Text = "To let the earlier wording spread: passages confirm {label}"

  standings = passage.standings(copies)
  if passage.agreed is none { return [choose] }
  if passage.is_stopped or standings.has(:unmatched) { return [choose, keep] }
  if standings.has(:returned) { return [confirm, keep] }
  if standings.has(:emptied) { [keep] } else { [] }
}

fn heading(passage: Passage, copies: [Sighting]) -> Text {
  if passage.is_stopped { return "stopped by conflicting edits" }
  if passage.agreed is none { return "no wording has been agreed yet" }

  state = if is_in_step(passage, copies) { "in step" } else { "not in step" }
  "{copies.size.with_noun("copy", "copies")}, {state}"
}

table remark_on(standing: Standing) -> Str {
  :current   => ""
  :behind    => "hasn't been updated yet"
  :edited(_) => "was edited"
  :returned  => "went back to an earlier wording, perhaps from an old editor buffer"
  :emptied   => "was emptied"
  :unmatched => "is new, and differs from the agreed wording"
}
