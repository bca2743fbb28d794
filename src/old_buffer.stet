// Recognizes a save from an old editor buffer by its whole lines, however alike their words are.
import ./merge
import ./wording { Wording, has_words, is_in_any, is_worded, line_distance, lines_in, lines_of }

// Returns the earlier wording that `edited` was made from, if it's one of `held` with edits only at
// lines and places that haven't changed since, and has none of the lines that were written since.
// Of several, it's the one with the fewest edited lines, and then the latest. `held` has the latest
// first.
pub fn opened_at(held: [Wording], agreed: Wording, edited: Wording) -> Wording? {
  // It's recognized exactly when it fits an earlier wording.
  claim (result is not none) == any at in 0..held.size {
    lacks_newer_lines(held, at, agreed, edited) and is_edited_elsewhere(held[at], agreed, edited)
  }

  // Its base is an earlier wording, and it has no line that was written after that.
  claim if result is some(base) {
    any at in 0..held.size {
      held[at] == base and lacks_newer_lines(held, at, agreed, edited)
    }
  }

  // It fits that base, or else it lacks a change from there to a wording that it does fit.
  claim if result is some(base) and not is_edited_elsewhere(base, agreed, edited) {
    any other in held {
      is_edited_elsewhere(other, agreed, edited) and merge.misses_a_change(base, other, edited)
    }
  }

  // No wording that it fits has fewer edited lines.
  claim if result is some(base) {
    every at in 0..held.size {
      if lacks_newer_lines(held, at, agreed, edited)
          and is_edited_elsewhere(held[at], agreed, edited) {
        line_distance(base, edited) <= line_distance(held[at], edited)
      }
    }
  }

  candidates = without_newer_lines(held, agreed, edited)
  best = try candidates
    .filter(base => is_edited_elsewhere(base, agreed, edited))
    .min_by(base => line_distance(base, edited))

  // A buffer that's older still, and has a conflicting edit, can fit too. The changes that it
  // missed would then pass for edits of its own, and be undone.
  at = candidates.find(best) else panic("it's one of the candidates")
  rivals =
    candidates[at..].filter(base => base == best or merge.misses_a_change(base, best, edited))
  prove candidates[at..][0] == best
  prove rivals.has(best)
  prove every at_held in 0..held.size {
    if lacks_newer_lines(held, at_held, agreed, edited) { candidates.has(held[at_held]) }
  }

  rivals.min_by(base => line_distance(base, edited))
}

// Whether `held[at]` is an earlier wording, and `edited` has no worded line that only came later.
pub spec fn lacks_newer_lines(held: [Wording], at: Int, agreed: Wording, edited: Wording) -> Bool {
  0 <= at < held.size and held[at] != agreed and every line in lines_in(edited) {
    if has_words(line) and is_in_later(line, held[..at], agreed) { lines_in(held[at]).has(line) }
  }
}

// Whether a later wording has the line. The agreed one counts, though the copy may never have held
// it.
pub spec fn is_in_later(line: [u8], later: [Wording], agreed: Wording) -> Bool {
  lines_in(agreed).has(line) or is_in_any(line, later)
}

// Keeps each earlier wording if `edited` has none of the lines that were written after it.
pub fn without_newer_lines(held: [Wording], agreed: Wording, edited: Wording) -> List<Wording> {
  claim result
    == range_list(0, held.size)
      .filter(at => lacks_newer_lines(held, at, agreed, edited))
      .map(at => held[at])

  saved = worded_lines(edited)
  var seen_later = saved.intersection(worded_lines(agreed)), found = List<Wording>()
  for done, base in held {
    invariant every line: List<u8> {
      seen_later.has(line) == (saved.has(line) and is_in_later(line, held[..done], agreed))
    }

    invariant found
      == range_list(0, done)
        .filter(at => lacks_newer_lines(held, at, agreed, edited))
        .map(at => held[at])

    if base == agreed { continue }

    shared = saved.intersection(worded_lines(base))
    prove shared.has_all(seen_later) == lacks_newer_lines(held, done, agreed, edited)
    if shared.has_all(seen_later) { found.push(base) }
    seen_later.add_all(shared)
  }

  found
}

// Whether `edited` has edits of its own, and leaves alone what changed from `base` to `agreed`.
fn is_edited_elsewhere(base: Wording, agreed: Wording, edited: Wording) -> Bool {
  spec adds_an_edit = merge.overlay(base, agreed, edited) is some(merged) and merged != agreed
  spec has_the_lines_that_went = every line in lines_in(base) {
    if has_words(line) { lines_in(agreed).has(line) or lines_in(edited).has(line) }
  }

  claim if result { adds_an_edit and has_the_lines_that_went }
  claim if adds_an_edit and has_the_lines_that_went and not result {
    have_same_words(base, agreed) and line_distance(agreed, edited) <= line_distance(base, edited)
  }

  (before, now) = (worded_lines(base), worded_lines(agreed))
  if not worded_lines(edited).has_all(before.difference(now)) { return false }

  // If lines were only moved, repeated or spaced out, none of them shows that the buffer is old. A
  // reloaded one could be lined up with `base` too, and would have those changes made twice.
  if before == now and line_distance(agreed, edited) <= line_distance(base, edited) { return false }

  merge.overlay(base, agreed, edited) is some(merged) and merged != agreed
}

spec fn have_same_words(a: Wording, b: Wording) -> Bool {
  every line in lines_in(a) + lines_in(b) {
    if has_words(line) { lines_in(a).has(line) == lines_in(b).has(line) }
  }
}

fn worded_lines(wording: Wording) -> Set<[u8]> {
  claim every line: List<u8> {
    result.has(line) == (has_words(line) and lines_in(wording).has(line))
  }

  Set.of(lines_of(wording).filter(line => is_worded(line)))
}
