// Lemmas that carry facts about each slot over to the whole wording.
part of merge

proof fn flat_has(slots: [Slot]) {
  claim every slot in slots {
    every line in slot { flat(slots).has(line) }
  }

  claim every line in flat(slots) {
    any slot in slots { slot.has(line) }
  }
}

proof fn same_leaving_out(a: [Slot], b: [Slot], known: Lines) {
  require a.size == b.size
  require every at in 0..a.size { leaving_out(a[at], known) == leaving_out(b[at], known) }
  claim leaving_out(flat(a), known) == leaving_out(flat(b), known)

  if a.size > 0 { same_leaving_out(a[..a.size - 1], b[..b.size - 1], known) }
}

proof fn slots_keep_new_lines(base: [Slot], side: [Slot], other: [Slot], merged: [Slot]) {
  require has_both_changes(base, side, other, merged)
  claim keeps_new_lines(flat(base), flat(side), flat(other), flat(merged))

  flat_has(side)
  known = flat(base) + flat(other)
  same_leaving_out(merged, side, known)
}

proof fn in_two_slots(slots: [Slot], first: Int, second: Int, line: [u8]) {
  require 0 <= first < second < slots.size, slots[first].has(line), slots[second].has(line)
  claim flat(slots).count_of(line) > 1

  // The line is there once before the second slot, and once from it on.
  flat_has(slots[..second])
  flat_has(slots[second..])
}

proof fn slots_keep_common_line(
  base: [Slot],
  ours: [Slot],
  theirs: [Slot],
  merged: [Slot],
  line: [u8],
) {
  require has_both_changes(base, ours, theirs, merged), flat(ours).has(line), flat(theirs).has(line)
  claim flat(merged).has(line) or flat(base).count_of(line) > 1

  if ours.find_where(slot => slot.has(line)) is some(i)
      and theirs.find_where(slot => slot.has(line)) is some(j) {
    if not merged[i].has(line) and not merged[j].has(line) {
      in_two_slots(base, min(i, j), max(i, j), line)
    }
  }
}

proof fn slots_keep_both(base: [Slot], ours: [Slot], theirs: [Slot], merged: [Slot]) {
  require has_both_changes(base, ours, theirs, merged)
  claim keeps_both(flat(base), flat(ours), flat(theirs), flat(merged))

  flat_has(merged)
  prove every line in flat(ours) {
    if flat(theirs).has(line) { flat(merged).has(line) or flat(base).count_of(line) > 1 }
  } by {
    slots_keep_common_line(base, ours, theirs, merged, line)
  }

  slots_keep_new_lines(base, ours, theirs, merged)
  slots_keep_new_lines(base, theirs, ours, merged)
}
