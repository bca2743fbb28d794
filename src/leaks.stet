// Finds the lines of a save that could give a forgotten secret away, if they were to spread.
import ./masks { Resurfaced }
import ./merge { Slot }
import ./old_buffer
import ./wording { Wording, lines_in, lines_of, words_of }

pub type Withheld = Set<List<u8>>

pub fn has_any(wording: Wording, withheld: Withheld) -> Bool {
  claim result == any line in lines_in(wording) { withheld.has(line) }

  not withheld.is_empty() and lines_of(wording).any(line => withheld.has(line))
}

// Of the lines that aren't agreed, these are the forgotten ones, and any that may be a rewording of
// one. Its words are gone, so that's any new line in its place, unless the save has a line that was
// written since the copy `held` it.
pub fn withheld_lines(
  held: [Wording],
  agreed: Wording,
  edited: Wording,
  resurfaced: Resurfaced,
) -> Withheld {
  claim every line in lines_in(edited) {
    if resurfaced.is_forgotten(line) and not lines_in(agreed).has(line) { result.has(line) }
  }

  var suspects = Withheld()
  for earlier in old_buffer.without_newer_lines(held, agreed, edited) {
    suspects.add_all(replacements(earlier, edited, resurfaced))
  }

  agreed_lines = Set.of(lines_of(agreed))
  withheld = lines_of(edited).filter(line => {
    not agreed_lines.has(line) and (suspects.has(line) or resurfaced.is_forgotten(line))
  })

  Set.of(withheld.map(line => copy line))
}

// The new lines that `edited` has where `earlier` had a forgotten one. That place reaches to the
// nearest lines that it has plainly kept, since the others may have been lined up wrongly.
fn replacements(earlier: Wording, edited: Wording, resurfaced: Resurfaced) -> Withheld {
  lines = lines_of(earlier)
  is_forgotten = lines.map(line => resurfaced.is_forgotten(line))
  if not is_forgotten.has(true) { return Set() }

  known = Set.of(lines)
  var found = Withheld(), in_place = List<[u8]>(), had_forgotten = false
  for at, slot in merge.slots(lines, lines_of(edited)) {
    if merge.line_of(at) is some(line_at) {
      line = lines[line_at]
      if slot == [line] or (not is_forgotten[line_at] and are_alike(line, slot)) {
        (in_place, had_forgotten) = ([], false)
        continue
      }

      if is_forgotten[line_at] { had_forgotten = true }
    }

    in_place.extend(slot.filter(line => not known.has(line)))
    if had_forgotten {
      for line in replace(edit in_place, []) { found.add(line) }
    }
  }

  found
}

// Whether at least half of the shorter one's words are in the other.
fn are_alike(line: [u8], slot: Slot) -> Bool {
  (words, now) = (words_of(line), Set.of(words_of(slot.first() else [])))
  shared = words.count(word => now.has(word))
  shared > 0 and 2 * shared >= min(words.size, now.size)
}
