// Tells a save that has only rearranged or shortened the latest wording from one that goes back,
// when its words are nearer to an earlier wording.
import ./merge { line_counts }
import ./wording { Wording, is_worded, lines_of }

// Whether worded lines have been written since `held[at]`, and `edited` has all of them, and none
// that has been deleted or reworded since. `held` has the latest first.
pub fn undoes_no_line(held: [Wording], at: Size, agreed: Wording, edited: Wording) -> Bool {
  require at < held.size

  (before, saved) = (Set.of(lines_of(held[at])), Set.of(lines_of(edited)))
  written = lines_of(agreed).filter(line => is_worded(line) and not before.has(line))
  not written.is_empty()
    and written.all(line => saved.has(line))
    and not held[..=at].any(earlier => brings_a_line_back(earlier, agreed, edited))
}

// If `agreed` still has the same text elsewhere, one more of it may belong to a new step. So it's
// the line that went only if it's between the same two lines again.
fn brings_a_line_back(earlier: Wording, agreed: Wording, edited: Wording) -> Bool {
  (before, now, saved) = (line_counts(earlier), line_counts(agreed), line_counts(edited))
  in_place = with_neighbors(edited).difference(with_neighbors(agreed))
  with_neighbors(earlier).any(setting => {
    line = setting.line
    is_worded(line)
      and min(before[line], saved.get(line) else 0) > (now.get(line) else 0)
      and (not now.has(line) or in_place.has(setting))
  })
}

data Setting { above: [u8]?, line: [u8], below: [u8]? }

fn with_neighbors(wording: Wording) -> Set<Setting> {
  lines = lines_of(wording)
  Set.of(List.filled_by(lines.size, at => {
    Setting { above: lines.get(at - 1), line: lines[at], below: lines.get(at + 1) }
  }))
}
