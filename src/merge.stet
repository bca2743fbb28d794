// Combines two edits of one wording. Unlike git's merge, it combines edits to neighboring lines,
// which are most of the edits in a short passage.
part proofs/merge

import ./matching { matching_lines }
import ./wording { Lines, Wording, has_words, is_whole, is_worded, lines_in, lines_of }

// Returns none if the two conflict. They do if they can't be overlaid, or if one moved a line that
// the other deleted or moved somewhere else.
pub fn combine(base: Wording, ours: Wording, theirs: Wording) -> Wording? {
  claim if overlay(base, ours, theirs) is some(merged)
      and has_no_extra_line(base, ours, theirs, merged) {
    result == merged
  } else {
    result is none
  }

  // An edit never conflicts with no edit, or with the same one.
  claim if ours == base or ours == theirs { result == theirs }
  claim if theirs == base { result == ours }

  merged = try overlay(base, ours, theirs)
  if ours == base { return merged }

  // A move is lined up as a deletion and an addition. If the other side made that deletion too, the
  // slots agree, and yet the line is doubled or brought back.
  (before, our_counts, their_counts) = (line_counts(base), line_counts(ours), line_counts(theirs))
  for line, count in line_counts(merged) {
    (was, a, b) =
      (before.get(line) else 0, our_counts.get(line) else 0, their_counts.get(line) else 0)
    if is_worded(line) and count > max(a + b - was, min(a, b)) { return none }
  }

  merged
}

// If a worded line is there more often than on one side, it's because the other side added it.
pub spec fn has_no_extra_line(
  base: Wording,
  ours: Wording,
  theirs: Wording,
  merged: Wording,
) -> Bool {
  every line in lines_in(merged) {
    not has_words(line)
      or times(line, merged) <= min(times(line, ours), times(line, theirs))
      or times(line, merged) - times(line, ours) <= times(line, theirs) - times(line, base)
  }
}

pub spec fn times(line: [u8], wording: Wording) -> Int { lines_in(wording).count_of(line) }

pub fn line_counts(wording: Wording) -> Map<[u8], Int> {
  claim every line: List<u8> { (result.get(line) else 0) == times(line, wording) }
  claim every line, _ in result { lines_in(wording).has(line) }

  var counts = Map<[u8], Int>()
  lines = lines_of(wording)
  for at, line in lines {
    invariant every other: List<u8> { (counts.get(other) else 0) == lines[..at].count_of(other) }

    counts.increment(line)
  }

  counts
}

// Makes both edits. Returns none if the two changed the same line, or added lines at the same
// place, differently.
pub fn overlay(base: Wording, ours: Wording, theirs: Wording) -> Wording? {
  claim if ours == base or ours == theirs { result == theirs }
  claim if theirs == base { result == ours }

  // Otherwise it goes by the slots, as `combine_slots` says.
  claim if ours != base and theirs != base and ours != theirs {
    if combine_lines(lines_of(base), lines_of(ours), lines_of(theirs)) is some(lines) {
      result == lines.join("")
    } else {
      result is none
    }
  }

  claim if result is some(merged) and is_whole(ours) and is_whole(theirs) {
    is_whole(merged)
      and keeps_both(lines_in(base), lines_in(ours), lines_in(theirs), lines_in(merged))
  }

  if ours == base or ours == theirs { return theirs }
  if theirs == base { return ours }

  merged = try combine_lines(lines_of(base), lines_of(ours), lines_of(theirs))
  proof if is_whole(ours) and is_whole(theirs) {
    wording.lines_rejoin(ours)
    wording.lines_rejoin(theirs)
    wording.lines_read_back(merged)
  }

  merged.join("")
}

// What's true of a combined wording, however the two edits were lined up.
pub spec fn keeps_both(base: Lines, ours: Lines, theirs: Lines, merged: Lines) -> Bool {
  (every line in merged { ours.has(line) or theirs.has(line) })
    and keeps_common_lines(base, ours, theirs, merged)
    and keeps_new_lines(base, ours, theirs, merged)
    and keeps_new_lines(base, theirs, ours, merged)
}

// A line that both sides have is there, unless `base` repeats it and each may have deleted one.
pub spec fn keeps_common_lines(base: Lines, ours: Lines, theirs: Lines, merged: Lines) -> Bool {
  every line in ours {
    merged.has(line) or not theirs.has(line) or base.count_of(line) > 1
  }
}

// Each line that `side` wrote is there. Those that only it wrote are there as often as it wrote
// them, and in the same order.
pub spec fn keeps_new_lines(base: Lines, side: Lines, other: Lines, merged: Lines) -> Bool {
  (every line in side { base.has(line) or merged.has(line) })
    and leaving_out(merged, base + other) == leaving_out(side, base + other)
}

pub spec fn leaving_out(lines: Lines, known: Lines) -> Lines {
  lines.filter(line => not known.has(line))
}

// Whether `theirs` leaves as it was some line or place that `ours` changed.
pub fn misses_a_change(base: Wording, ours: Wording, theirs: Wording) -> Bool {
  (lines, our_lines, their_lines) = (lines_of(base), lines_of(ours), lines_of(theirs))
  (changed, other) = (slots(lines, our_lines), slots(lines, their_lines))
  for at, slot in unedited(lines) {
    if changed[at] != slot and other[at] == slot { return true }
  }

  false
}

// What an edit has at one place in the base. Gaps and lines take turns, with a gap at each end. A
// gap's slot has the lines that were added there. A line's has what became of it, which is nothing
// if it was deleted.
pub type Slot = Lines

pub fn is_gap(slot_at: Int) -> Bool { slot_at % 2 == 0 }

// The position among the slots of the base's line at `line_at`.
pub fn slot_of(line_at: Int) -> Int { 2 * line_at + 1 }

// The reverse of that. It's none for a gap.
pub fn line_of(slot_at: Int) -> Int? {
  if is_gap(slot_at) { none } else { slot_at / 2 }
}

spec fn flat(slots: [Slot]) -> Lines { slots.flat_map(slot => slot) }

fn combine_lines(base: Lines, ours: Lines, theirs: Lines) -> List<[u8]>? {
  claim if combine_slots(unedited(base), slots(base, ours), slots(base, theirs)) is some(merged) {
    result == flat(merged)
  } else {
    result is none
  }

  claim if result is some(merged) { keeps_both(base, ours, theirs, merged) }

  (before, our_slots, their_slots) = (unedited(base), slots(base, ours), slots(base, theirs))
  merged = try combine_slots(before, our_slots, their_slots)
  proof slots_keep_both(before, our_slots, their_slots, merged)
  merged.flat_map(slot => copy slot)
}

fn combine_slots(base: [Slot], ours: [Slot], theirs: [Slot]) -> List<Slot>? {
  require ours.size == base.size and theirs.size == base.size

  // Edits combine unless they disagree about a slot.
  claim (result is none) == any at in 0..base.size {
    ours[at] != base[at] and theirs[at] != base[at] and ours[at] != theirs[at]
  }

  // Neither side's change is dropped, and nothing else changes.
  claim if result is some(merged) { has_both_changes(base, ours, theirs, merged) }

  var merged = List<Slot>()
  for at in 0..base.size {
    if ours[at] == base[at] {
      merged.push(theirs[at])
    } else if theirs[at] == base[at] or theirs[at] == ours[at] {
      merged.push(ours[at])
    } else {
      return none
    }
  }

  merged
}

spec fn has_both_changes(base: [Slot], ours: [Slot], theirs: [Slot], merged: [Slot]) -> Bool {
  ours.size == base.size
    and theirs.size == base.size
    and merged.size == base.size
    and every at in 0..base.size {
      (ours[at] == base[at] or merged[at] == ours[at])
        and (theirs[at] == base[at] or merged[at] == theirs[at])
        and (merged[at] == ours[at] or merged[at] == theirs[at])
    }
}

// Whether `slots` has each of `lines` once and in order, and at most one in place of each line of
// `base`.
spec fn lines_up(slots: [Slot], base: Lines, lines: Lines) -> Bool {
  flat(slots) == lines
    and slots.size == 2 * base.size + 1
    and every at in 0..slots.size { at % 2 == 0 or slots[at].size <= 1 }
}

pub fn unedited(base: Lines) -> List<Slot> {
  claim lines_up(result, base, base)
  claim every at in 0..result.size {
    result[at] == if at % 2 == 0 { [] } else { [base[at / 2]] }
  }

  var slots: List<Slot> = [[]]
  for at in 0..base.size {
    invariant lines_up(slots, base[..at], base[..at])

    slots.push(base[at..at + 1])
    slots.push([])
  }

  slots
}

// The matching lines are only a guess, but a bad one can't lose a line, or repeat or move one.
pub fn slots(base: Lines, edited: Lines) -> List<Slot> {
  claim lines_up(result, base, edited)

  var slots = List<Slot>(), next_line = 0
  for (base_at, line_at) in matching_lines(base, edited) {
    invariant 0 <= next_line <= edited.size and flat(slots) == edited[..next_line]
    invariant slots.size % 2 == 0 and slots.size <= 2 * base.size
    invariant every at in 0..slots.size { at % 2 == 0 or slots[at].size <= 1 }

    if not (slots.size / 2 <= base_at < base.size) { panic("the matches are in order") }
    add_slots(edit slots, edited[next_line..line_at], 2 * base_at + 1)
    slots.push(edited[line_at..line_at + 1])
    next_line = line_at + 1
  }

  add_slots(edit slots, edited[next_line..], 2 * base.size + 1)
  slots
}

// Adds `lines` as one slot, and then empty ones for the lines that were deleted, up to `size`.
fn add_slots(edit slots: List<Slot>, lines: Lines, size: Int) {
  from lines

  claim flat(slots) == flat(old slots) + lines
  claim slots.size == max(size, (old slots).size + 1)
  claim slots[..(old slots).size] == old slots
  claim every at in (old slots).size + 1..slots.size { slots[at].is_empty() }

  slots.push(lines)
  while slots.size < size { slots.push([]) }
}
