// Recognizes a save from an old editor buffer by its whole lines, however alike their words are.
import ./merge
import ./wording { Wording, is_worded, line_distance, lines_of }

// Returns the earlier wording that `edited` was made from, if it's one of `held` with edits only at
// lines and places that haven't changed since, and has none of the lines that were written since.
// Of several, it's the one with the fewest edited lines, and then the latest. `held` has the latest
// first.
pub fn opened_at(held: [Wording], agreed: Wording, edited: Wording) -> Wording? {
  candidates = without_newer_lines(held, agreed, edited)
  best = try candidates
    .filter(base => is_edited_elsewhere(base, agreed, edited))
    .min_by(base => line_distance(base, edited))

  // A buffer that's older still, and has a conflicting edit, can fit too. The changes that it
  // missed would then pass for edits of its own, and be undone.
  at = candidates.find(best) else panic("it's one of the candidates")
  candidates[at..]
    .filter(base => base == best or merge.misses_a_change(base, best, edited))
    .min_by(base => line_distance(base, edited))
}

// Keeps each earlier wording if `edited` has none of the lines that were written after it.
fn without_newer_lines(held: [Wording], agreed: Wording, edited: Wording) -> List<Wording> {
  saved = worded_lines(edited)
  var seen_later = saved.intersection(worded_lines(agreed)), found = List<Wording>()
  for base in held {
    if base == agreed { continue }

    shared = saved.intersection(worded_lines(base))
    if shared.has_all(seen_later) { found.push(base) }
    seen_later.add_all(shared)
  }

  found
}

// Whether `edited` has edits of its own, and leaves alone what changed from `base` to `agreed`.
fn is_edited_elsewhere(base: Wording, agreed: Wording, edited: Wording) -> Bool {
  (before, now) = (worded_lines(base), worded_lines(agreed))
  if not worded_lines(edited).has_all(before.difference(now)) { return false }

  // If lines were only moved, repeated or spaced out, none of them shows that the buffer is old. A
  // reloaded one could be lined up with `base` too, and would have those changes made twice.
  if before == now and line_distance(agreed, edited) <= line_distance(base, edited) { return false }

  merge.overlay(base, agreed, edited) is some(merged) and merged != agreed
}

fn worded_lines(wording: Wording) -> Set<[u8]> {
  Set.of(lines_of(wording).filter(line => is_worded(line)))
}
