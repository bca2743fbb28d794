// Recognizes the lines that begin and end a copy, in any language's comments.

// Every marker has this in it, so a file without it needs no closer look.
pub const keyword = "passage:"

pub type Edge = begin | end

pub data Marker {
  edge: Edge,
  label: Text,
  // The indentation and comment marks in front of the keyword.
  lead: List<u8>,
  // What each line of the copy starts with, if this marker begins it.
  margin: List<u8>,
}

// A line that starts as a marker does may still be malformed, as with a label of two words.
pub type Line = text | marker(Marker) | malformed

const spaces = ascii_set(" \t")
const opening_brackets = ascii_set("<([\{")
const label_bytes = ascii_set_where(c => c is 'a'..='z' | 'A'..='Z' | '0'..='9' | '-' | '_' | '.')

// `line` has no line ending.
pub fn read(line: [u8]) -> Line {
  claim never panics
  claim terminates

  // A marker has the keyword right after its lead, and its copy's margin is a part of that lead.
  claim if result is :marker(marker) {
    line.starts_with(marker.lead + keyword + if marker.edge is :begin { "begin" } else { "end" })
      and marker.margin.is_prefix_of(marker.lead)
  }

  (lead, some(after_keyword)) = line.cut_bytes(keyword) else return :text
  if not is_comment_lead(lead) { return :text }

  (word, arguments) = first_word(after_keyword)
  edge: Edge = if word == "begin" { :begin } else if word == "end" { :end } else { return :text }

  (name, after_label) = first_word(arguments.trim_start())
  label = name.utf8() else return :malformed
  if label.is_empty() or label.starts_with("-") { return :malformed }

  (option, after_option) = first_word(after_label.trim_start())
  is_bare = option == "bare"
  closer = if is_bare { after_option.trim() } else { after_label.trim() }
  if not closer.all(is_punctuation) { return :malformed }

  // After a comment that closes on its own line, the copy is outside the comment.
  closes = not closer.is_empty() and not runs_to_end_of_line(lead.trim())
  margin = if is_bare or closes { without_opener(lead) } else { lead }
  :marker(Marker { edge, label, lead, margin })
}

// A word doesn't end in a dash, so that `setup-->` is a label and the end of a comment.
fn first_word(text: [u8]) -> ([u8], [u8]) {
  size = text[..text.skip(0, label_bytes)].trim_end_chars("-").size
  (text[..size], text[size..])
}

fn is_punctuation(byte: u8) -> Bool {
  byte == '\t' or (' ' <= byte <= '~' and not byte.is_letter() and not byte.is_digit())
}

// A marker that's in a sentence or in quotes is only being talked about.
fn is_comment_lead(lead: [u8]) -> Bool {
  if lead.last() is some('`' | '"' | '\'') { return false }
  lead.all(is_punctuation) or lead.trim().equals_no_case_ascii("rem")
}

// What follows the label after one of these marks, such as a ruler, is only decoration.
fn runs_to_end_of_line(mark: [u8]) -> Bool {
  other_marks = ["#'", "#:", "--", "%", "!", "'", "::", "*", ">", "rem"]
  mark.all(byte => byte == '#')
    or mark.all(byte => byte == ';')
    or (mark.starts_with("//") and mark.find_in(spaces) is none)
    or other_marks.any(other => mark.equals_no_case_ascii(other))
}

// A comment that opens with a bracket may have more marks after it, as "{{- /* " does.
fn without_opener(lead: [u8]) -> [u8] {
  bracket = lead.find_in(opening_brackets) else return without_last_mark(lead)
  without_last_mark(lead[..bracket + 1])
}

// Turns "  > <!-- " into "  > ".
fn without_last_mark(lead: [u8]) -> [u8] {
  marks = lead.trim_end()
  if marks.is_empty() { return lead }
  space = marks.find_last_where(byte => spaces.has(byte)) else return []
  lead[..space + 1]
}
