// Combines two edits of one wording. Unlike git's merge, it combines edits to neighboring lines,
// which are most of the edits in a short passage.
import diff
import ./wording { Wording, lines_of }

// Returns none if the two changed the same line, or added lines at the same place, differently.
pub fn combine(base: Wording, ours: Wording, theirs: Wording) -> Wording? {
  if ours == base or ours == theirs { return theirs }
  if theirs == base { return ours }

  lines = lines_of(base)
  merged = try combine_slots(slots(lines, base), slots(lines, ours), slots(lines, theirs))
  merged.join("")
}

// Whether `theirs` leaves as it was some line or place that `ours` changed.
pub fn misses_a_change(base: Wording, ours: Wording, theirs: Wording) -> Bool {
  lines = lines_of(base)
  (before, changed, other) = (slots(lines, base), slots(lines, ours), slots(lines, theirs))
  for at, slot in before {
    if changed[at] != slot and other[at] == slot { return true }
  }

  false
}

// What an edit has at one place in the base. Slot 2n has the lines that it added before line n, and
// slot 2n + 1 has what became of line n, which is nothing if it was deleted.
type Slot = List<u8>

fn combine_slots(base: [Slot], ours: [Slot], theirs: [Slot]) -> List<Slot>? {
  require ours.size == base.size and theirs.size == base.size

  // Edits combine unless they disagree about a slot.
  claim (result is none) == any at in 0..base.size {
    ours[at] != base[at] and theirs[at] != base[at] and ours[at] != theirs[at]
  }

  // Neither side's change is dropped, and nothing else changes.
  claim if result is some(merged) {
    merged.size == base.size and every at in 0..base.size {
      (ours[at] == base[at] or merged[at] == ours[at])
        and (theirs[at] == base[at] or merged[at] == theirs[at])
        and (merged[at] == ours[at] or merged[at] == theirs[at])
    }
  }

  var merged = List<Slot>()
  for at in 0..base.size {
    if ours[at] == base[at] {
      merged.push(theirs[at])
    } else if theirs[at] == base[at] or theirs[at] == ours[at] {
      merged.push(ours[at])
    } else {
      return none
    }
  }

  merged
}

fn slots(base: [[u8]], edited: Wording) -> List<Slot> {
  lines = lines_of(edited)
  var result = List.filled(2 * base.size + 1, Slot())
  var next_base = 0, next_line = 0
  for (base_at, line_at) in matching_lines(base, lines) {
    result[2 * next_base] = lines[next_line..line_at].join("")
    result[2 * base_at + 1] = lines[line_at]
    (next_base, next_line) = (base_at + 1, line_at + 1)
  }

  result[2 * next_base] = lines[next_line..].join("")
  result
}

// The positions in `base` and `edited` of each line that was kept or reworded, in order.
fn matching_lines(base: [[u8]], edited: [[u8]]) -> List<(Int, Int)> {
  var kept = List<(Int, Int)>()
  for change in diff.items(base, edited) {
    if change is :same(base_at, edited_at) { kept.push((base_at, edited_at)) }
  }

  var matches = List<(Int, Int)>(), next_base = 0, next_edited = 0
  for (base_at, edited_at) in kept + [(base.size, edited.size)] {
    removed = base[next_base..base_at]
    added = edited[next_edited..edited_at]
    for (from, to) in diff.pair_lines(removed, added, line => line) {
      matches.push((next_base + from, next_edited + to))
    }

    if base_at < base.size { matches.push((base_at, edited_at)) }
    (next_base, next_edited) = (base_at + 1, edited_at + 1)
  }

  matches
}
