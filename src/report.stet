// What the writer is told.
import diff
import printf
import ./clashes { Place }
import ./passage { Passage, Standing }
import ./survey { Problem }
import ./trail { Sighting }
import ./wording { Wording, lines_of, without_ending }

// Files' names and contents mustn't be able to control the terminal.
pub fn printable(text: Str) -> Text {
  text.split('\t').map(part => printf.replace_control_chars(part)).join("\t")
}

// How the writer names a copy, as in `guide.md:2`.
pub fn copy_name(seen: Sighting) -> Text { "{printable(seen.path)}:{seen.line_number}" }

pub fn problem(found: Problem) -> Text {
  line = if found.line_number is some(number) { ":{number}" } else { "" }
  "{printable(found.path)}{line}: left alone: {found.message}"
}

// A line for each edit that `passage` hasn't taken in yet.
pub fn edits(label: Str, passage: Passage, copies: [Sighting], are_all_seen: Bool) -> List<Text> {
  is_by_hand = passage.is_settled_by_hand(copies, are_all_seen)
  var lines = List<Text>()
  for at, standing in passage.standings(copies) {
    :edited(base) = standing else continue
    how = if is_by_hand or passage.agreed == base {
      ""
    } else {
      " in an old buffer, and the newer changes are kept"
    }

    lines.push("{label}: {printable(copies[at].path)} was edited{how}")
  }

  lines
}

pub fn is_in_step(passage: Passage, copies: [Sighting]) -> Bool {
  not passage.is_stopped and passage.standings(copies).all(standing => standing is :current)
}

// A heading, and a line for each copy.
pub fn passage_status(label: Str, passage: Passage, copies: [Sighting]) -> Text {
  var lines: List<Text> = ["{label}: {heading(passage, copies)}"]
  for at, standing in passage.standings(copies) {
    remark = if passage.agreed is none { "" } else { remark_on(standing) }
    lines.push("  {copy_name(copies[at])}  {remark}".trim_end())
  }

  for advice in advice_on(label, passage, copies) { lines.push("  {advice}") }
  lines.join("\n")
}

fn advice_on(label: Str, passage: Passage, copies: [Sighting]) -> List<Text> {
  choose: Text = "To use one copy's wording everywhere: passages choose {label} FILE"
  keep: Text = "To put the agreed wording back everywhere: passages keep {label}"
  confirm: Text = "To let the earlier wording spread: passages confirm {label}"
  show: Text = "To compare them: passages show {label}"
  settle: Text = "To settle it and keep the other edits: passages clashes {label}"

  standings = passage.standings(copies)
  if passage.agreed is none { return [show, choose] }
  if passage.is_stopped { return [settle, show, choose, keep] }
  if standings.has(:unmatched) { return [show, choose, keep] }
  if standings.has(:returned) { return [show, confirm, keep] }
  if standings.has(:emptied) { [keep] } else { [] }
}

fn heading(passage: Passage, copies: [Sighting]) -> Text {
  if passage.is_stopped { return "stopped by conflicting edits" }
  if passage.agreed is none { return "no wording has been agreed yet" }

  state = if is_in_step(passage, copies) { "in step" } else { "not in step" }
  "{copies.size.with_noun("copy", "copies")}, {state}"
}

table remark_on(standing: Standing) -> Str {
  :current   => ""
  :behind    => "hasn't been updated yet"
  :edited(_) => "was edited"
  :returned  => "went back to an earlier wording, perhaps from an old editor buffer"
  :emptied   => "was emptied"
  :unmatched => "is new, and differs from the agreed wording"
}

// The agreed wording, and how each copy that doesn't have it differs.
pub fn comparison(passage: Passage, copies: [Sighting]) -> Text {
  var sections = List<Text>()
  if passage.agreed is some(agreed) { sections.push("The agreed wording:\n{quoted(agreed)}") }
  for seen in copies {
    if passage.agreed == seen.wording { continue }

    shown = if passage.agreed is some(agreed) {
      differences(agreed, seen.wording)
    } else {
      quoted(seen.wording)
    }

    sections.push("{copy_name(seen)}:\n{shown}")
  }

  sections.join("\n\n")
}

pub fn clash_list(found: [Place]) -> Text {
  if found.is_empty() { return "No clashes." }

  var sections = List<Text>()
  for index, clash in found {
    var lines: List<Text> = ["Clash {index + 1}", version("agreed", clash.agreed)]
    for wording, alike in clash.versions.group_by(seen => seen.wording) {
      lines.push(version(alike.map(seen => copy_name(seen)).join(", "), wording))
    }

    sections.push(lines.join("\n"))
  }

  sections.join("\n\n")
}

fn version(names: Str, wording: Wording) -> Text {
  if wording.is_empty() { "{names}: nothing" } else { "{names}:\n{quoted(wording)}" }
}

pub fn history(passage: Passage) -> Text {
  var sections = List<Text>()
  for index, entry in passage.listed() {
    if entry is some(wording) {
      remark = if passage.agreed == wording { ", which is agreed" } else { "" }
      sections.push("Wording {index + 1}{remark}:\n{quoted(wording)}")
    } else {
      sections.push("Wording {index + 1} was forgotten.")
    }
  }

  sections.join("\n\n")
}

fn quoted(wording: Wording) -> Text {
  lines_of(wording).map(line => shown_line(" ", line)).join("\n")
}

fn differences(from: Wording, to: Wording) -> Text {
  every_line = from.size + to.size
  diff.lines(from, to, every_line).map(row => shown_line(row.kind.mark(), row.text)).join("\n")
}

fn shown_line(mark: Str, line: [u8]) -> Text {
  "{mark} {printable(without_ending(line).utf8_lossy())}"
}
