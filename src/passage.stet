// What's remembered about one passage, and what always holds of that. Its parts have the rules for
// what the copies should say, and which of them may be rewritten. A round takes the roll, finds
// each copy's standing, reconciles the edits and records the result, and then carries out any
// decision.
part passage/roll_call, passage/standings, passage/reconciling, passage/recording
part passage/deciding, passage/forgetting, passage/leaks, proofs/passage

import bytes { Bytes }
import ./bases
import ./clashes { Place }
import ./edits { Edit, combine_edits, harms_no_line, outcome }
import ./masks { Resurfaced, Swaps }
import ./merge { Slot }
import ./old_buffer
import ./returns { Return, Waiting }
import ./trail { Sighting, Trail, Trails }
import ./wording { Wording, is_blank, is_whole, lines_in, lines_of, words_of }

pub type Passage {
  // It's none until the copies first agree.
  pub readonly agreed: Wording? = none,
  // Each wording that was ever agreed, taken in or written over, with the oldest first. One is
  // there a second time only if it was agreed again after it had been forgotten.
  pub readonly history: List<Wording> = [],
  // A conflict stays even if one side of it goes away, unless all the copies left are the same.
  pub readonly is_stopped: Bool = false,
  trails: Trails = Map(),
  // The copies that were found gone, in case they come back as they were.
  gone: Trails = Map(),
  // The copies that are waiting to be confirmed, in the order in which they went back.
  returns: List<Return> = [],
  // The positions in the history of the wordings that have been forgotten.
  pub readonly forgotten: Set<Size> = Set(),
  resurfaced: Resurfaced = Resurfaced(),
}
  claim every at in @forgotten { at < @history.size }
  // Only the agreed wording is ever written to a copy, so no copy is ever emptied.
  claim if @agreed is some(wording) { not is_blank(wording) }
  // Every agreed wording is in the history, and stays there, so a return to one is never new.
  claim if @agreed is some(wording) { @history.has(wording) }
  // It isn't a forgotten one.
  claim if @agreed is some(wording) {
    any at in 0..@history.size { @history[at] == wording and not @forgotten.has(at) }
  }
  claim every method except [conceal, recall, swap_lines] {
    every wording in old @history { @history.has(wording) }
  }
  // Nor does any wording move, since the trails refer to them by position.
  claim every method except [conceal, recall, swap_lines] { (old @history).is_prefix_of(@history) }
  // Those three change only forgotten wordings, and only `forget` changes which those are.
  claim every method except [forget] { @has_history_of(old self) }
  // So no change can make the saved memory one that the next run would refuse as damaged.
  claim every method {
    if trail.are_within(old @trails, (old @history).size)
        and trail.are_within(old @gone, (old @history).size) {
      trail.are_within(@trails, @history.size) and trail.are_within(@gone, @history.size)
    }
  }

pub Passage is Bytes

pub fn Passage.new() -> Passage { Passage {} }

// Whether a passage that was read from the disk makes sense.
pub fn Passage.is_sound(self) -> Bool {
  claim result
    == (trail.are_within(@trails, @history.size) and trail.are_within(@gone, @history.size))

  is_in_history(@trails, @history) and is_in_history(@gone, @history)
}

fn is_in_history(trails: Trails, history: [Wording]) -> Bool {
  claim result == trail.are_within(trails, history.size)

  trails.all((_, in_file) => in_file.all(trail => trail.held.all(at => at < history.size)))
}

// The files in which a copy was ever seen.
pub fn Passage.files(self) -> List<Text> { @trails.keys() }

// Whether a copy was ever seen in this file, or below this folder.
pub fn Passage.was_seen_in(self, path: Str) -> Bool {
  @trails.any((file, _) => file == path or file.starts_with("{path}/"))
}

fn Passage.agree(edit self, wording: Wording) {
  proved require not is_blank(wording)

  // A forgotten wording's number isn't used again, even for the same text.
  latest = @history.find_last_where(other => other == wording)
  if latest is not some(at) or @forgotten.has(at) { @history.push(wording) }
  @agreed = wording
  @resurfaced.release(wording)
}

// Returns the wording's position in the history.
fn Passage.remember(edit self, wording: Wording) -> Size {
  if @history.find(wording) is some(position) { return position }
  @history.push(wording)
  @history.size - 1
}
