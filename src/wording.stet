part proofs/wording

import diff

// What a copy says, without its file's indentation, comment marks and style of line ending. Each
// line ends in LF. It's bytes, since a file needn't be UTF-8.
pub type Wording = List<u8>

pub type Lines = [[u8]]

pub fn is_blank(wording: Wording) -> Bool { wording.all(byte => byte.is_space()) }

// The lines of a text, for claims. Each keeps its LF, and only the last may have none.
pub spec fn lines_in(text: [u8]) -> [List<u8>] {
  decreases text.size
  claim every line in result { line.size <= text.size }

  if text.is_empty() { return [] }
  end = min(text.find_or_end('\n') + 1, text.size)
  [text[..end]] + lines_in(text[end..])
}

// Whether the text ends where a line does, as every wording should.
pub spec fn is_whole(text: [u8]) -> Bool { text.is_empty() or text[text.size - 1] == '\n' }

// Splits after each LF, so every line keeps its ending. The last may have none.
pub fn lines_of(text: [u8]) -> List<[u8]> {
  claim result == lines_in(text)

  var lines = List<[u8]>(), start = 0
  while start < text.size {
    invariant 0 <= start <= text.size and lines + lines_in(text[start..]) == lines_in(text)

    end = min(start + text[start..].find_or_end('\n') + 1, text.size)
    lines.push(text[start..end])
    start = end
  }

  lines
}

pub spec fn is_in_any(line: [u8], wordings: [Wording]) -> Bool {
  any wording in wordings { lines_in(wording).has(line) }
}

pub fn distinct_lines(wordings: [Wording]) -> Set<[u8]> {
  claim every line: List<u8> { result.has(line) == is_in_any(line, wordings) }

  var lines = Set<[u8]>()
  for wording in wordings { lines.extend(lines_of(wording)) }
  lines
}

// A blank line or bare punctuation, such as a code fence, isn't worded. Two people often write the
// same one, so it says nothing about where a line came from.
pub fn is_worded(line: [u8]) -> Bool {
  claim result == has_words(line)

  line.any(byte => byte.is_letter() or byte.is_digit() or byte > 127)
}

pub spec fn has_words(line: [u8]) -> Bool {
  any byte in line { byte is 'a'..='z' | 'A'..='Z' | '0'..='9' | 128..=255 }
}

// A run of letters, digits or characters outside ASCII, and how often its line has had it before.
// Words say whether one line is a rewording of another, so spacing and punctuation don't count, and
// a Russian word has to be whole, or any two lines would share most of their letters.
pub type Word = ([u8], Int)

pub fn words_of(line: [u8]) -> List<Word> {
  var words = List<Word>(), counts = Map<[u8], Int>()
  for text in line.split_where(byte => not is_worded([byte])) {
    if text.is_empty() { continue }

    words.push((text, counts.get(text) else 0))
    counts.increment(text)
  }

  words
}

pub fn without_ending(line: [u8]) -> [u8] { line.trim_end_chars(line_endings) }

pub const line_endings = ascii_set("\r\n")

// How many tokens have to be removed or added to turn one into the other.
pub fn token_distance(from: Wording, to: Wording) -> Int { count_changes(tokens(from), tokens(to)) }

// The same for whole lines, so rewording a line counts as two.
pub fn line_distance(from: Wording, to: Wording) -> Int {
  count_changes(lines_of(from), lines_of(to))
}

fn count_changes(from: [[u8]], to: [[u8]]) -> Int {
  diff.items(from, to).count(change => change is not :same(_, _))
}

const token_bytes = ascii_set_where(c => c is 'a'..='z' | 'A'..='Z' | '0'..='9')

// A token is a run of ASCII letters and digits, or any other single byte. Tokens say how near two
// wordings are, so unlike words they leave nothing out, and are finer outside ASCII. A Chinese
// sentence is one word, and an old buffer's edit of it would be as near to any other version of it
// as to the one that it was made from.
pub fn tokens(text: [u8]) -> List<[u8]> {
  var found = List<[u8]>(), start = 0
  while start < text.size {
    end = max(text.skip(start, token_bytes), start + 1)
    found.push(text[start..end])
    start = end
  }

  found
}

expect token_distance("get node 18\n".bytes, "get node 20\n".bytes) == 2
expect token_distance("a\nb\n".bytes, "a\n\nb\n".bytes) == 1

test "the lines of a text make up that text" (text: List<u8>) {
  expect lines_of(text).join("") == text
  expect lines_of(text).all(line => (line.find('\n') else line.size - 1) == line.size - 1)
}
