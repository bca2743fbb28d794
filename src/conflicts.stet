// What makes a conflict. There are two ways to look for one. `sync` and `confirm` combine the edits
// one after another, and only need to know whether that gives a sound wording. `clashes` and
// `resolve` have to say where the trouble is, so they lay the edits side by side, and have no
// combined wording to look at. Either way, what an old buffer missed counts as one more edit.
//
// Edits conflict in these cases. In 2 to 5, the whole passage is one clash.
//
// 1. Two differ at one line or gap. Combining finds that in `merge.overlay`, and the other way in
//    `Place.is_clash`.
// 2. One moves a line that another deletes, rewords or moves somewhere else. `merge.combine` sees
//    the line doubled or brought back, unless it's a case of 1. With no result to count lines in,
//    `pinned_changes` looks for the move itself.
// 3. One reorders lines, and another adds a line or changes a repeated one among them. Both ways
//    ask `conflict_as_made`.
// 4. One adds a line between two that another deletes. Both ways ask `conflict_as_made`.
// 5. Together they delete every line. `combine_edits` sees a blank result, and `clashes.places`
//    sees that no answer could leave a line.
// 6. Combining several has carried an added line past another line. Only `rules_out` looks for
//    that, since it comes of lining up each partial result afresh.
// 7. Together they would spread a line that's withheld (passage/leaks.stet). That stops a sync, and
//    is a clash at that line. `confirm` doesn't look for it, since it's a way to let such a line
//    spread.
import ./changes { Change, changes_in, has_contested_move }
import ./edits { Edit }
import ./reordering
import ./stranding
import ./wording { Wording, lines_of }

// Whether the edits conflict, although `merge.combine` has made them into `combined`.
pub fn rules_out(agreed: Wording, edits: [Edit], combined: Wording) -> Bool {
  claim if edits.is_empty() or (edits.size == 1 and edits[0].base == agreed) { not result }

  conflict_as_made(agreed, edits)
    or (edits.size > 1 and reordering.carries_an_added_line(agreed, edits, combined))
}

// What all of the edits changed, or none if they have a conflict that can't be pinned to one line
// or gap.
pub fn pinned_changes(agreed: Wording, edits: [Edit]) -> List<Change>? {
  if conflict_as_made(agreed, edits) { return none }

  lines = lines_of(agreed)
  var by_editor = List<List<Change>>()
  for editor, Edit { base, wording } in edits {
    (base_lines, saved) = (lines_of(base), lines_of(wording))
    if base != agreed {
      own = changes_in(editor, base_lines, saved, base_lines)
      missed = changes_in(editor, base_lines, lines, base_lines)
      if has_contested_move(base_lines, [own, missed]) { return none }
    }

    by_editor.push(changes_in(editor, base_lines, saved, lines))
  }

  if has_contested_move(lines, by_editor) { return none }
  by_editor.flat_map(made => copy made)
}

// The checks that both ways share, since they need only the edits as they were made.
fn conflict_as_made(agreed: Wording, edits: [Edit]) -> Bool {
  reordering.is_contested(agreed, edits) or stranding.strands_a_line(agreed, edits)
}
