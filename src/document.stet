// A file's contents, cut at its markers.
import ./markers { Marker }
import ./wording { Wording, is_whole, line_endings, lines_in, lines_of, without_ending }

pub type Document {
  pub readonly copies: List<MarkedCopy>,
  // From the last copy's end marker to the end of the file.
  pub readonly ending: List<u8>,
}
  // The cuts fall at the markers: each body is all the lines between a begin marker and its end
  // marker, and there are no other markers.
  claim are_cut_at_markers(@copies)
    and is_outside(lines_after(@copies.last(), @ending), @copies.last())
  // Each copy's wording is what its body says.
  claim every marked in @copies { says(marked.body, marked.marker.margin, marked.wording) }
  // A line number is enough to tell which copy is meant.
  claim every j in 0..@copies.size {
    every i in 0..j { @copies[i].line_number < @copies[j].line_number }
  }

pub data MarkedCopy {
  // From the previous copy's end marker, or the start of the file, through this one's begin marker.
  before: List<u8>,
  // The lines between the markers, as they are in the file.
  body: List<u8>,
  marker: Marker,
  line_number: Int,
  wording: Wording,
}

// Why a file can't be trusted to say where its copies are, or what they say.
pub data Flaw { line_number: Int, kind: FlawKind }

pub table FlawKind | message: Str {
  malformed_marker | "a marker needs one label, made of letters, digits, '-', '_' and '.'"
  never_ended      | "this copy has no end marker"
  never_begun      | "this end marker has no begin marker with the same label"
  nested           | "a copy can't begin inside another"
  uneven_markers   | "the end marker doesn't have the begin marker's indentation and comment marks"
  missing_margin   | "this line doesn't have its marker's indentation and comment marks"
  merge_conflict   | "this copy has an unresolved merge conflict in it"
}

// A copy whose end marker hasn't been reached yet.
data OpenCopy { marker: Marker, line_number: Int, start: Size }

const byte_order_mark: [u8; 3] = [0xef, 0xbb, 0xbf]

pub spec fn joined(copies: [MarkedCopy]) -> [u8] {
  last = copies.last() else return []
  joined(copies[..copies.size - 1]) + last.before + last.body
}

spec fn are_cut_at_markers(copies: [MarkedCopy]) -> Bool {
  every at, marked in copies {
    leads_up_to(marked.before, copies.get(at - 1), marked.marker)
      and is_whole(marked.body)
      and have_no_marker(lines_in(marked.body))
  }
}

// Whether `text` goes from the end marker of `previous` through the line that has `marker`.
spec fn leads_up_to(text: [u8], previous: MarkedCopy?, marker: Marker) -> Bool {
  lines = lines_after(previous, text)
  last = lines.last() else return false
  is_whole(text)
    and marker.edge is :begin
    and reads_as(last) == :marker(marker)
    and is_outside(lines[..lines.size - 1], previous)
}

// Whether the only marker in `lines` is the one that ends `previous`, on the first of them.
spec fn is_outside(lines: [List<u8>], previous: MarkedCopy?) -> Bool {
  ended = previous else return have_no_marker(lines)
  first = lines.first() else return false
  reads_as(first) is :marker(marker)
    and marker.edge is :end
    and marker.label == ended.marker.label
    and have_no_marker(lines[1..])
}

// A byte-order mark at the start of the file isn't part of the first line.
spec fn lines_after(previous: MarkedCopy?, text: [u8]) -> [List<u8>] {
  lines_in(
    if previous is none and text.starts_with(byte_order_mark) {
      text[byte_order_mark.size..]
    } else {
      text
    }
  )
}

spec fn have_no_marker(lines: [List<u8>]) -> Bool {
  every line in lines { reads_as(line) is :text }
}

spec fn reads_as(line: [u8]) -> markers.Line {
  if line.size <= Size.max_items() { markers.read(without_ending(line)) } else { :malformed }
}

// Whether `wording` is the lines of `body` without their margin, which only a blank line may lack.
spec fn says(body: [u8], margin: [u8], wording: [u8]) -> Bool {
  lines = lines_in(body)
  is_whole(wording)
    and wording == lines.flat_map(line => text_of(line, margin))
    and every line in lines { has_margin(line, margin) }
}

spec fn text_of(line: [u8], margin: [u8]) -> [u8] {
  (line.trim_end_chars(line_endings).strip_prefix(margin) else []) + "\n"
}

spec fn has_margin(whole_line: [u8], margin: [u8]) -> Bool {
  line = whole_line.trim_end_chars(line_endings)
  line.starts_with(margin) or line.trim().is_empty() or line.trim_end() == margin.trim_end()
}

pub fn Document.parse(contents: [u8]) -> Document {
  // The pieces are the whole file, byte for byte.
  claim if succeeds { result.bytes() == contents }

  var copies = List<MarkedCopy>(), open: OpenCopy? = none, line_number = 0
  var outside_start: Size = 0
  var at: Size = if contents.starts_with(byte_order_mark) { byte_order_mark.size } else { 0 }
  spec first_line = at
  while at < contents.size {
    spec from = if copies.is_empty() { first_line } else { outside_start }

    invariant outside_start <= at <= contents.size and joined(copies) == contents[..outside_start]
    invariant if open is some(begun) { from <= begun.start <= at }
    invariant from <= at and (copies.is_empty() == (outside_start == 0))
    invariant at == first_line or at == contents.size or contents[at - 1] == '\n'
    invariant are_cut_at_markers(copies)
    invariant every marked in copies { says(marked.body, marked.marker.margin, marked.wording) }
    invariant every marked in copies {
      marked.line_number < (open?.line_number else line_number + 1)
    }

    invariant every j in 0..copies.size {
      every i in 0..j { copies[i].line_number < copies[j].line_number }
    }

    invariant if open is some(begun) {
      begun.line_number <= line_number
        and from < begun.start
        and (begun.start == contents.size
          or leads_up_to(contents[outside_start..begun.start], copies.last(), begun.marker))
        and have_no_marker(lines_in(contents[begun.start..at]))
    } else {
      is_outside(lines_in(contents[from..at]), copies.last())
    }

    line_end = min(at + contents[at..].find_or_end('\n') + 1, contents.size)
    proof wording.one_more_line(contents, open?.start else from, at, line_end)
    proof wording.one_more_line(contents, at, at, line_end)
    prove lines_after(copies.last(), contents[outside_start..line_end])
      == lines_in(contents[from..line_end])
    line_number += 1
    match markers.read(without_ending(contents[at..line_end])) {
      :text => {}
      :malformed => fail Flaw { line_number, kind: :malformed_marker }
      :marker(marker) if marker.edge is :begin => {
        if open is not none { fail Flaw { line_number, kind: :nested } }
        open = OpenCopy { marker, line_number, start: line_end }
      }
      :marker(marker) => {
        begun = open.take() else fail Flaw { line_number, kind: :never_begun }
        if marker.label != begun.marker.label { fail Flaw { line_number, kind: :never_begun } }
        if marker.lead != begun.marker.lead { fail Flaw { line_number, kind: :uneven_markers } }

        body = contents[begun.start..at]
        copies.push(MarkedCopy {
          before: contents[outside_start..begun.start],
          body,
          marker: begun.marker,
          line_number: begun.line_number,
          wording: read_wording(body, begun.marker.margin, begun.line_number),
        })

        outside_start = at
      }
    }

    at = line_end
  }

  if open is some(begun) {
    fail Flaw { line_number: begun.line_number, kind: :never_ended }
  }

  Document { copies, ending: contents[outside_start..] }
}

fn read_wording(body: [u8], margin: [u8], marker_line_number: Int) -> Wording {
  claim if succeeds { says(body, margin, result) }

  var wording = Wording()
  for index, whole_line in lines_of(body) {
    invariant is_whole(wording)
      and wording == lines_in(body)[..index].flat_map(line => text_of(line, margin))
    invariant every line in lines_in(body)[..index] { has_margin(line, margin) }

    line_number = marker_line_number + index + 1
    line = without_ending(whole_line)
    if line.starts_with("<<<<<<< ") or line.starts_with(">>>>>>> ") {
      fail Flaw { line_number, kind: :merge_conflict }
    }

    if line.strip_prefix(margin) is some(text) {
      wording.extend(text)
    } else if not line.trim().is_empty() and line.trim_end() != margin.trim_end() {
      fail Flaw { line_number, kind: :missing_margin }
    }

    wording.push('\n')
  }

  wording
}

pub spec fn Document.bytes(self) -> [u8] { joined(@copies) + @ending }

// Whether the two have the same markers, and the same text outside them.
pub spec fn Document.has_outside_of(self, other: Document) -> Bool {
  @ending == other.ending and @copies.size == other.copies.size and every at, marked in @copies {
    marked.before == other.copies[at].before
      and marked.marker == other.copies[at].marker
      and marked.line_number == other.copies[at].line_number
  }
}

pub fn Document.contents(self) -> List<u8> {
  claim result == @bytes()

  var contents = List<u8>()
  for marked in @copies {
    contents.extend(marked.before)
    contents.extend(marked.body)
  }

  contents.extend(@ending)
  contents
}

// Why a wording can't be written in a copy.
pub table Misfit | message: Str {
  ends_comment   | "the wording has */ in it, which would end this comment"
  misread        | "a line of the wording would be read as a marker here"
}

pub fn Document.reword(edit self, index: Size, wording: Wording) {
  require index < @copies.size

  // Only the lines between this copy's markers change.
  claim @has_outside_of(old self)
  claim every at in 0..@copies.size { at == index or @copies[at] == (old @copies)[at] }
  claim if succeeds { @copies[index].wording == wording }
  claim if fails { identical(self, old self) }

  body = @copies[index].body_for(wording)
  @copies[index].body = body
  @copies[index].wording = wording
}

fn MarkedCopy.body_for(self, wording: Wording) -> List<u8> {
  claim if succeeds {
    is_whole(result) and have_no_marker(lines_in(result)) and says(result, @marker.margin, wording)
  }

  margin = @marker.margin
  line_ending = if @before.ends_with("\r\n") { "\r\n" } else { "\n" }
  var body = List<u8>()
  for whole_line in lines_of(wording) {
    text = without_ending(whole_line)
    line = if text.is_empty() { copy margin.trim_end() } else { concat([margin, text]) }
    body.extend(line)
    body.extend(line_ending)
  }

  if lines_of(body).any(line => markers.read(without_ending(line)) is not :text) {
    fail Misfit.misread
  }

  if margin.trim() == "*" and body.contains("*/") { fail Misfit.ends_comment }

  // If the copy read back as anything else, that would be taken for an edit, and spread.
  read_back = read_wording(body, margin, @line_number) catch _ { fail Misfit.misread }
  if read_back != wording { fail Misfit.misread }
  body
}
