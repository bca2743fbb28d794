// Takes any number of edits into the agreed wording, one after another.
import ./conflicts { rules_out }
import ./merge
import ./wording { Wording, is_blank, is_whole, lines_in }

// A new wording, and the one that it was made from.
pub data Edit { base: Wording, wording: Wording }

// Returns none if they conflict.
pub fn combine_edits(agreed: Wording, edits: [Edit]) -> Wording? {
  claim result == outcome(agreed, edits)
  claim if result is some(wording)
      and is_whole(agreed)
      and every change in edits { is_whole(change.wording) } {
    harms_no_line(agreed, edits, wording)
  }

  claim if edits.size == 1 and edits[0].base == agreed and not is_blank(edits[0].wording) {
    result == edits[0].wording
  }

  var combined = copy agreed
  for done, change in edits {
    invariant all_combined(agreed, edits[..done]) == combined
    invariant if is_whole(agreed) and every other in edits { is_whole(other.wording) } {
      harms_no_line(agreed, edits[..done], combined)
    }

    proof conflict_stays(agreed, edits, done + 1)
    combined = try merge.combine(change.base, combined, change.wording)
  }

  if is_blank(combined) or rules_out(agreed, edits, combined) { none } else { combined }
}

// What the edits make of the agreed wording, or none if they conflict. They do if they can't be
// combined in turn, if that would leave nothing, or if conflicts.stet rules the result out.
pub spec fn outcome(agreed: Wording, edits: [Edit]) -> Wording? {
  require agreed.size <= Size.max_items(), edits.size <= Size.max_items()

  combined = try all_combined(agreed, edits)
  if is_blank(combined) or rules_out(agreed, edits, combined) { none } else { combined }
}

// It's none if any edit conflicts with what the ones before it have made.
spec fn all_combined(agreed: Wording, edits: [Edit]) -> Wording? {
  require agreed.size <= Size.max_items()
  claim if result is some(wording) { wording.size <= Size.max_items() }

  last = edits.last() else return agreed
  merge.combine(last.base, try all_combined(agreed, edits[..edits.size - 1]), last.wording)
}

// Every line of `combined` comes from the agreed wording or from an edit. A line that was agreed,
// or that an edit wrote, is still there if every edit leaves it alone.
pub spec fn harms_no_line(agreed: Wording, edits: [Edit], combined: Wording) -> Bool {
  is_whole(combined)
    and (every line in lines_in(combined) {
      lines_in(agreed).has(line) or any change in edits { lines_in(change.wording).has(line) }
    })
    and (every line in lines_in(agreed) {
      if is_left_alone(line, edits) { lines_in(combined).has(line) }
    })
    and every change in edits {
      every line in lines_in(change.wording) {
        if not lines_in(change.base).has(line) and is_left_alone(line, edits) {
          lines_in(combined).has(line)
        }
      }
    }
}

// Each edit was made without seeing the line, as in an old buffer, or saw it once and kept it.
pub spec fn is_left_alone(line: [u8], edits: [Edit]) -> Bool {
  every change in edits {
    not lines_in(change.base).has(line)
      or (lines_in(change.base).count_of(line) == 1 and lines_in(change.wording).has(line))
  }
}

proof fn conflict_stays(agreed: Wording, edits: [Edit], count: Int) {
  require agreed.size <= Size.max_items(), 0 <= count <= edits.size
  claim if all_combined(agreed, edits[..count]) is none { all_combined(agreed, edits) is none }
}
