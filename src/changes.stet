// Puts an edit's changes at the agreed lines that they touch, so that edits from different bases
// can be laid side by side. It also finds the moves that rule that out.
import ./merge
import ./wording { Lines, Wording, is_worded, lines_of }

// What one copy put in a slot of its base. That slot now holds the agreed lines `from..to`.
pub data Change { editor: Int, slot: Int, from: Int, to: Int, text: Wording, is_overtaken: Bool }

// An old buffer counts only for what it edited, and not for a change that has been made already.
pub fn changes_in(editor: Int, base: Lines, edited: Lines, agreed: Lines) -> List<Change> {
  (saved, spread) = (merge.slots(base, edited), merge.slots(base, agreed))
  var changes = List<Change>(), from = 0
  for slot, was in merge.unedited(base) {
    to = from + spread[slot].size
    if saved[slot] != was and saved[slot] != spread[slot] {
      text = saved[slot].join("")
      changes.push(Change { editor, slot, from, to, text, is_overtaken: spread[slot] != was })
    }

    from = to
  }

  changes
}

// Whether one edit moves a worded line that another deletes, rewords or moves somewhere else. A
// move is lined up as a deletion and an addition, so answering for one place could double the line.
pub fn has_contested_move(lines: Lines, by_editor: [List<Change>]) -> Bool {
  // Each list of destinations is given a number, since a repeated line's list can be long.
  var numbers = Map<List<(Int, Int)>, Int>(), first_moves = Map<Int, Int?>()
  for changes in by_editor {
    var moves = Map<[u8], Int>()
    for line, written_at in destinations(changes) {
      next_number = numbers.size
      moves[line] = numbers.get_or_insert(written_at, next_number)
    }

    for change in changes {
      for at in change.from..change.to {
        move = moves.get(lines[at])
        if first_moves.get_or_insert(at, move) != move { return true }
      }
    }
  }

  false
}

// Where these changes write each worded line.
fn destinations(changes: [Change]) -> Map<[u8], List<(Int, Int)>> {
  var written_at = Map<[u8], List<(Int, Int)>>()
  for change in changes {
    for line in lines_of(change.text) {
      if is_worded(line) {
        written_at.get_or_insert(line, []).push((change.from, change.to))
      }
    }
  }

  written_at
}
