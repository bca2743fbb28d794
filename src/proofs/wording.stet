// Lemmas about cutting a text into lines, and joining them again.
part of wording

pub spec fn is_line(text: [u8]) -> Bool {
  not text.is_empty() and text.find_or_end('\n') == text.size - 1
}

pub proof fn lines_rejoin(text: [u8]) {
  claim lines_in(text).join("") == text
  claim if is_whole(text) {
    every line in lines_in(text) { is_line(line) }
  }
}

pub proof fn lines_join_on(lines: [List<u8>], from: Int, to: Int) {
  require 0 <= from <= to <= lines.size
  claim lines[..from].join("") + lines[from..to].join("") == lines[..to].join("")
}

pub proof fn lines_of_both(first: [u8], second: [u8]) {
  require is_whole(first)
  claim lines_in(first + second) == lines_in(first) + lines_in(second)
}

pub proof fn lines_read_back(lines: [List<u8>]) {
  require every line in lines { is_line(line) }
  claim lines_in(lines.join("")) == lines and is_whole(lines.join(""))

  if lines.last() is some(last) {
    earlier = lines[..lines.size - 1]
    lines_read_back(earlier)
    lines_of_both(earlier.join(""), last)
    prove lines_in(last) == [last]
  }
}

// Reading on from `at`, which is where a line begins, adds the line up to `end`.
pub proof fn one_more_line(text: [u8], from: Int, at: Int, end: Int) {
  require 0 <= from <= at < text.size, is_whole(text[from..at])
  require end == min(at + text[at..].find_or_end('\n') + 1, text.size)
  claim lines_in(text[from..end]) == lines_in(text[from..at]) + [text[at..end]]

  lines_of_both(text[from..at], text[at..end])
}

pub proof fn lines_stand_alone(text: [u8]) {
  claim every at, line in lines_in(text) {
    lines_in(line) == [line] and (is_whole(line) or at == lines_in(text).size - 1)
  }
}

pub proof fn lines_of_blank(text: [u8]) {
  claim if every byte in text { byte.is_space() } {
    every line in lines_in(text) { not has_words(line) }
  }
}
