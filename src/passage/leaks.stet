// Withholds the lines of a save that could give a forgotten secret away, if they were to spread. A
// save that would spread one waits. If it conflicts instead, that line is a clash of its own.
part of passage

type Withheld = Set<List<u8>>

fn has_withheld_line(wording: Wording, withheld: Withheld) -> Bool {
  claim result == any line in lines_in(wording) { withheld.has(line) }

  not withheld.is_empty() and lines_of(wording).any(line => withheld.has(line))
}

spec fn Passage.is_forgotten(self, line: [u8]) -> Bool {
  not @forgotten.is_empty() and @resurfaced.is_forgotten(line)
}

spec fn Passage.adds_no_forgotten_line(self, was: Wording, now: Wording) -> Bool {
  every line in lines_in(now) { lines_in(was).has(line) or not @is_forgotten(line) }
}

// The lines of a save that don't spread unless they're confirmed, chosen or named in an answer.
fn Passage.withheld_from(self, followed: Trail, wording: Wording) -> Withheld {
  agreed = @agreed else return Set()
  if @forgotten.is_empty() { return Set() }

  withheld_lines(followed.held_wordings(@history), agreed, wording, @resurfaced)
}

// Whether this edit, on its own, would spread one of those.
fn Passage.would_leak(self, followed: Trail, agreed: Wording, change: Edit) -> Bool {
  claim if change.base == agreed and not is_blank(change.wording) {
    result == has_withheld_line(change.wording, @withheld_from(followed, change.wording))
  }

  withheld = @withheld_from(followed, change.wording)
  not withheld.is_empty()
    and combine_edits(agreed, [change]) is some(combined)
    and has_withheld_line(combined, withheld)
}

// Those of all the edited copies. One that conflicts doesn't wait, and so may have some to spread.
fn Passage.withheld_from_edits(self, copies: [Sighting], standings: [Standing]) -> Withheld {
  spec trails = trail.follow(@trails, copies)
  claim if @forgotten.is_empty() { result.is_empty() }
  claim every line in result {
    any at in 0..copies.size {
      standings[at] is :edited(_) and @withheld_from(trails[at], copies[at].wording).has(line)
    }
  }

  claim every at, seen in copies {
    if standings[at] is :edited(_) and @agreed is some(agreed) {
      every line in lines_in(seen.wording) {
        if @is_forgotten(line) and not lines_in(agreed).has(line) { result.has(line) }
      }
    }
  }

  var withheld = Withheld()
  for at, followed in trail.follow(@trails, copies) {
    if standings[at] is :edited(_) {
      withheld.add_all(@withheld_from(followed, copies[at].wording))
    }
  }

  withheld
}

// Makes a clash of each place where an edit has a withheld line, so that it spreads only if it's
// named.
fn asking_about(withheld: Withheld, take found: List<Place>) -> List<Place> {
  claim result.size == (old found).size and every at, place in result {
    place == Place { ..(old found)[at], needs_answer: place.needs_answer }
  }

  for edit place in found {
    if place.versions.any(version => has_withheld_line(version.wording, withheld)) {
      place.needs_answer = true
    }
  }

  found
}

// Of the lines that aren't agreed, these are the forgotten ones, and any that may be a rewording of
// one. Its words are gone, so that's any new line in its place, unless the save has a line that was
// written since the copy `held` it.
fn withheld_lines(
  held: [Wording],
  agreed: Wording,
  edited: Wording,
  resurfaced: Resurfaced,
) -> Withheld {
  claim every line in lines_in(edited) {
    if resurfaced.is_forgotten(line) and not lines_in(agreed).has(line) { result.has(line) }
  }

  var suspects = Withheld()
  for earlier in old_buffer.without_newer_lines(held, agreed, edited) {
    suspects.add_all(replacements(earlier, edited, resurfaced))
  }

  agreed_lines = Set.of(lines_of(agreed))
  withheld = lines_of(edited).filter(line => {
    not agreed_lines.has(line) and (suspects.has(line) or resurfaced.is_forgotten(line))
  })

  Set.of(withheld.map(line => copy line))
}

// The new lines that `edited` has where `earlier` had a forgotten one. That place reaches to the
// nearest lines that it has plainly kept, since the others may have been lined up wrongly.
fn replacements(earlier: Wording, edited: Wording, resurfaced: Resurfaced) -> Withheld {
  lines = lines_of(earlier)
  is_forgotten = lines.map(line => resurfaced.is_forgotten(line))
  if not is_forgotten.has(true) { return Set() }

  known = Set.of(lines)
  var found = Withheld(), in_place = List<[u8]>(), had_forgotten = false
  for at, slot in merge.slots(lines, lines_of(edited)) {
    if merge.line_of(at) is some(line_at) {
      line = lines[line_at]
      if slot == [line] or (not is_forgotten[line_at] and are_alike(line, slot)) {
        (in_place, had_forgotten) = ([], false)
        continue
      }

      if is_forgotten[line_at] { had_forgotten = true }
    }

    in_place.extend(slot.filter(line => not known.has(line)))
    if had_forgotten {
      for line in replace(edit in_place, []) { found.add(line) }
    }
  }

  found
}

// Whether at least half of the shorter one's words are in the other.
fn are_alike(line: [u8], slot: Slot) -> Bool {
  (words, now) = (words_of(line), Set.of(words_of(slot.first() else [])))
  shared = words.count(word => now.has(word))
  shared > 0 and 2 * shared >= min(words.size, now.size)
}
