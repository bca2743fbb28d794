// Where one edit reorders lines, nothing says which of them another edit's new line belongs with,
// or which of several identical lines it changed. So the two conflict.
import ./edits { Edit }
import ./matching { Pair, anchors, are_in_order, sole_positions }
import ./merge
import ./wording { Lines, Wording, lines_of }

// Whether a line that an edit added has passed one that's there just once in each of the wordings.
pub fn carries_an_added_line(agreed: Wording, edits: [Edit], combined: Wording) -> Bool {
  (distinct, result_lines) = (Set.of(edits), lines_of(combined))
  var landmarks =
    Set.of(sole_positions(lines_of(agreed)).filter_map((line, at) => at.map(_ => line)))
  for change in distinct {
    for wording in [change.base[..], change.wording[..]] {
      positions = sole_positions(lines_of(wording))
      landmarks.retain(line => positions.get(line) is some(some(_)))
    }
  }

  distinct.any(change => {
    (base, lines) = (lines_of(change.base), lines_of(change.wording))
    found = anchors(lines, result_lines)
    if found.map(pair => pair.1).is_sorted() { return false }

    var added = Set<[u8]>()
    for at, slot in merge.slots(base, lines) {
      if merge.is_gap(at) { added.extend(slot) }
    }

    added = added.difference(Set.of(base))
    crosses(found, at => added.has(lines[at]), at => landmarks.has(lines[at]))
      or crosses(found, at => landmarks.has(lines[at]), at => added.has(lines[at]))
  })
}

// Whether a line that `is_upper` was above one that `is_lower`, and is now below it.
fn crosses(pairs: [Pair], is_upper: fn(Int) -> Bool, is_lower: fn(Int) -> Bool) -> Bool {
  var furthest = -1
  for (before, after) in pairs {
    if is_upper(before) { furthest = max(furthest, after) }
    if is_lower(before) and after < furthest { return true }
  }

  false
}

// Whether an edit reorders lines, and a different one adds a line or changes a repeated one in that
// stretch. What an old buffer missed counts as an edit too. They're compared two at a time, since
// combining one with a third could hide its reordering.
pub fn is_contested(agreed: Wording, edits: [Edit]) -> Bool {
  claim if edits.is_empty() or (edits.size == 1 and edits[0].base == agreed) { not result }

  for Edit { base, wording } in edits {
    if base != agreed and is_contested_among(base, [agreed[..], wording[..]]) { return true }
  }

  if edits.size < 2 { return false }

  fresh = Set.of(edits.map(change => made_to(agreed, change)))
  is_contested_among(agreed, fresh.map(wording => wording[..]))
}

// What `agreed` would be with this edit alone, if the edit won wherever they conflict.
fn made_to(agreed: Wording, change: Edit) -> Wording {
  if change.base == agreed { return change.wording }

  base = lines_of(change.base)
  (saved, spread) =
    (merge.slots(base, lines_of(change.wording)), merge.slots(base, lines_of(agreed)))
  var made = Wording()
  for at, was in merge.unedited(base) {
    made.extend(if saved[at] == was { spread[at].join("") } else { saved[at].join("") })
  }

  made
}

fn is_contested_among(base: Wording, wordings: [[u8]]) -> Bool {
  lines = lines_of(base)
  wordings.any(mover => {
    moved = lines_of(mover)
    found = stretches(lines, moved)
    not found.is_empty()
      and wordings.any(other => other != mover and disturbs(found, lines, moved, lines_of(other)))
  })
}

// The slots `from..to`. They reach from one anchor that wasn't reordered to the next, or to an end
// of the passage, and have some that were.
data Stretch { from: Int, to: Int }

fn stretches(base: Lines, edited: Lines) -> List<Stretch> {
  anchored = anchors(base, edited) + [(base.size, edited.size)]
  in_order = are_in_order(anchored.map(pair => pair.1))
  var found = List<Stretch>(), from = 0, has_reordered = false
  for at, (before, _) in anchored {
    if in_order[at] {
      if has_reordered { found.push(Stretch { from, to: merge.slot_of(before) }) }
      (from, has_reordered) = (merge.slot_of(before) + 1, false)
    } else {
      has_reordered = true
    }
  }

  found
}

// Whether `other` adds a line, or changes a repeated one, in one of the stretches that `moved` has.
fn disturbs(found: [Stretch], base: Lines, moved: Lines, other: Lines) -> Bool {
  (moved_slots, other_slots) = (merge.slots(base, moved), merge.slots(base, other))
  anchor_lines = Set.of(anchors(base, other).map(pair => base[pair.0]))
  positions = [base, moved, other].map(lines => sole_positions(lines))
  for Stretch { from, to } in found {
    // Here the two are the same edit.
    if other_slots[from..to] == moved_slots[from..to] { continue }

    for at in from..to {
      slot = other_slots[at]
      if merge.line_of(at) is some(line_at) {
        line = base[line_at]
        if slot != [line] and positions.any(sole => sole.get(line) is some(none)) { return true }
      } else if slot.any(line => not anchor_lines.has(line)) {
        return true
      }
    }
  }

  false
}
