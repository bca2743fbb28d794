// A line that's added between two others belongs with them. If another edit deletes both, it would
// be left behind on its own, so the two edits conflict.
import ./edits { Edit }
import ./matching { anchors }
import ./merge
import ./wording { Lines, Wording, lines_of }

// What an old buffer missed counts as an edit too. They're compared as they were made, since a
// partly combined wording no longer shows which lines were neighbors.
pub fn strands_a_line(agreed: Wording, edits: [Edit]) -> Bool {
  claim if edits.is_empty() or (edits.size == 1 and edits[0].base == agreed) { not result }

  for change in edits {
    if change.base == agreed { continue }

    both = [change, Edit { base: change.base, wording: copy agreed }]
    if deletes_around(change.base, both, both) { return true }
  }

  if edits.size < 2 { return false }

  distinct = Set.of(edits).keys()
  by_base = distinct.group_by(change => change.base)
  by_base.any((base, deleters) => deletes_around(base, deleters, distinct))
}

// Whether one of `deleters`, which were made from `base`, deletes both neighbors of a place where
// one of `adders` adds lines. No edit is lined up as doing that to itself, since the lines that it
// adds go right below one that it has kept or reworded.
fn deletes_around(base: Wording, deleters: [Edit], adders: [Edit]) -> Bool {
  lines = lines_of(base)
  deletions = deleters
    .map(change => deleted_lines(lines, lines_of(change.wording)))
    .filter(deleted => deleted.size >= 2)

  not deletions.is_empty() and adders.any(change => {
    neighbors_of_additions(change, lines).any(((above, below)) => {
      deletions.any(deleted => deleted.has(above) and deleted.has(below))
    })
  })
}

// Their positions in `base`. A line that was moved has an empty slot too, but it's kept.
fn deleted_lines(base: Lines, edited: Lines) -> Set<Int> {
  slots = merge.slots(base, edited)
  emptied = List.filled_by(base.size, at => at).filter(at => slots[merge.slot_of(at)].is_empty())
  Set.of(emptied).difference(Set.of(anchors(base, edited).map(pair => pair.0)))
}

// For each place where `change` adds something that `lines` doesn't have there, the positions in
// `lines` just above and below it. At the very top or bottom, one of those is no line's.
fn neighbors_of_additions(change: Edit, lines: Lines) -> List<(Int, Int)> {
  base = lines_of(change.base)
  saved = merge.slots(base, lines_of(change.wording))
  var found = List<(Int, Int)>(), next_line = 0
  for at, slot in merge.slots(base, lines) {
    if merge.is_gap(at) and not saved[at].is_empty() and saved[at] != slot {
      found.push((next_line - 1, next_line + slot.size))
    }

    next_line += slot.size
  }

  found
}
