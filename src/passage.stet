// The rules for one passage: what its copies should say, and which of them may be rewritten.
import bytes { Bytes }
import ./merge
import ./trail { Sighting, Trail, Trails }
import ./wording { Wording, is_blank }

pub type Passage {
  // It's none until the copies first agree.
  pub readonly agreed: Wording? = none,
  // Each wording that was ever agreed, taken in or written over, once, with the oldest first.
  pub readonly history: List<Wording> = [],
  // A conflict stays even if one side of it goes away, as it does for a moment during some saves.
  pub readonly is_stopped: Bool = false,
  trails: Trails = Map(),
}
  // Only the agreed wording is ever written to a copy, so no copy is ever emptied.
  claim if @agreed is some(wording) { not is_blank(wording) }
  // Every agreed wording is in the history, and stays there, so a return to one is never new.
  claim if @agreed is some(wording) { @history.has(wording) }
  claim every method {
    every wording in old @history { @history.has(wording) }
  }

// Whether a copy has something that nobody has seen before.
spec fn is_new(wording: Wording, history: [Wording]) -> Bool {
  not is_blank(wording) and not history.has(wording)
}

spec fn differ(copies: [Sighting]) -> Bool {
  any seen in copies { seen.wording != copies[0].wording }
}

pub Passage is Bytes

pub fn Passage.new() -> Passage { Passage {} }

// Whether a passage that was read from the disk makes sense.
pub fn Passage.is_sound(self) -> Bool {
  @trails.all((_, trails) => trails.all(trail => trail.held.all(at => at < @history.size)))
}

// Whether a copy was ever seen in this file, or below this folder.
pub fn Passage.was_seen_in(self, path: Str) -> Bool {
  @trails.any((file, _) => file == path or file.starts_with("{path}/"))
}

// How a copy compares with what's remembered.
pub type Standing =
  | current
  | behind                 // nobody has edited it, so it can be brought up to date
  | edited(base: Wording)  // it has a new wording, which was made from `base`
  | returned               // it went back to an earlier wording, which has to be confirmed
  | emptied                // its text was deleted, and its markers were left
  | unmatched              // it's new, and it doesn't have the agreed wording

pub fn Passage.standings(self, copies: [Sighting]) -> List<Standing> {
  claim result.size == copies.size
  claim every at in 0..copies.size { fits(result[at], copies[at].wording, @history) }

  trails = trail.follow(@trails, @history, copies)
  List.filled_by(copies.size, at => @standing(trails[at], copies[at].wording))
}

spec fn fits(standing: Standing, wording: Wording, history: [Wording]) -> Bool {
  match standing {
    :behind => not is_new(wording, history)
    :edited(_) => is_new(wording, history)
    :returned => not is_blank(wording)
    :current | :emptied | :unmatched => true
  }
}

fn Passage.standing(self, trail: Trail, wording: Wording) -> Standing {
  claim fits(result, wording, @history)

  agreed = @agreed else return :unmatched
  if agreed == wording { return :current }
  if trail.is_at(@history, wording) { return :behind }
  if is_blank(wording) {
    return if trail.held.is_empty() { :behind } else { :emptied }
  }

  if @history.has(wording) { return :returned }
  if trail.held.is_empty() { return :unmatched }

  base = trail.base_of(@history, agreed, wording) else return :returned
  :edited(base)
}

// Returns the positions of the copies that should be given the agreed wording.
pub fn Passage.due_for_update(self, copies: [Sighting]) -> List<Size> {
  // No copy of a stopped passage is written over.
  claim if @is_stopped { result.is_empty() }

  // Nor is any text that the history doesn't have.
  claim every at in result {
    at < copies.size and not is_new(copies[at].wording, @history)
  }

  var due = List<Size>()
  if @is_stopped { return due }
  for at, standing in @standings(copies) {
    if standing is :behind { due.push(at) }
  }

  due
}

// Takes the edits in `copies` into the agreed wording, or stops the passage if they conflict.
pub fn Passage.reconcile(edit self, copies: [Sighting]) {
  // A stopped passage stays stopped for as long as its copies differ.
  claim if old @is_stopped and differ(copies) { @is_stopped }

  // Copies that were deleted, emptied or taken back to an earlier wording can't change what's
  // agreed, unless there are several and every one now says the same.
  claim if old @agreed is not none and (copies.size < 2 or differ(copies)) {
    @agreed == old @agreed or any seen in copies { is_new(seen.wording, old @history) }
  }

  if @agreed is none { @agree_at_first(copies) }
  if @is_settled_by_hand(copies) {
    // A copy that's away took no part in this, so it has to be treated as new if it comes back.
    @trails.retain((path, _) => copies.any(seen => seen.path == path))
    @agree(copies[0].wording)
    @is_stopped = false
  }

  if @is_stopped { return }

  agreed = @agreed else return
  standings = @standings(copies)
  combined = combine_edits(agreed, copies, standings) else {
    @is_stopped = true
    return
  }

  @record(copies, standings)
  @agree(combined)
}

fn Passage.agree_at_first(edit self, copies: [Sighting]) {
  first = copies.first_where(seen => not is_blank(seen.wording)) else return
  if copies.all(seen => is_blank(seen.wording) or seen.wording == first.wording) {
    @agree(first.wording)
  }
}

// If someone has made every copy the same, as a checkout of another branch does, there's nothing
// to spread, and so nothing to ask.
fn Passage.is_settled_by_hand(self, copies: [Sighting]) -> Bool {
  if copies.size < 2 or is_blank(copies[0].wording) { return false }
  if copies.any(seen => seen.wording != copies[0].wording) { return false }

  standings = @standings(copies)
  if standings.any(standing => standing is :behind) { return false }
  @is_stopped or standings.any(standing => standing is :returned | :unmatched)
}

// Edits that would leave nothing between them count as a conflict.
fn combine_edits(agreed: Wording, copies: [Sighting], standings: [Standing]) -> Wording? {
  claim if result is some(wording) {
    not is_blank(wording)
      and (wording == agreed or any standing in standings { standing is :edited(_) })
  }

  var combined = copy agreed
  for at, standing in standings {
    if standing is :edited(base) {
      combined = try merge.combine(base, combined, copies[at].wording)
    }
  }

  if is_blank(combined) { none } else { combined }
}

// Moves each copy's trail on to the wording that it has now, unless it's waiting for someone.
fn Passage.record(edit self, copies: [Sighting], standings: [Standing]) {
  var trails = trail.follow(@trails, @history, copies)
  for at, seen in copies {
    match standings[at] {
      :current | :behind => trails[at].hold(@remember(seen.wording))
      :edited(_) => trails[at] = Trail { held: [@remember(seen.wording)] }
      :returned => trails[at].unconfirmed = seen.wording
      :emptied | :unmatched => {}
    }
  }

  trail.put_back(edit @trails, copies, trails)
}

// Why a choice or a confirmation was refused.
pub table Refusal    | message: Str {
  blank              | "that copy is empty, and choosing it would empty the others"
  in_conflict        | "it has conflicting edits, so one copy has to be chosen"
  nothing_to_confirm | "no copy is waiting to be confirmed"
  several_to_confirm | "its copies went back to different wordings, so one has to be chosen"
}

// Makes `wording` the agreed one, and every one of `copies` due to get it, whatever it says now.
pub fn Passage.choose(edit self, copies: [Sighting], wording: Wording) {
  claim fails == is_blank(wording)
  claim if succeeds { @agreed == wording and not @is_stopped }

  if is_blank(wording) { fail Refusal.blank }

  @record(copies, List.filled(copies.size, Standing.behind))
  @agree(wording)
  @is_stopped = false
}

// Lets an earlier wording spread. Unlike `choose`, it leaves the copies that have other troubles.
pub fn Passage.confirm(edit self, copies: [Sighting]) {
  claim if old @is_stopped { fails }
  claim if fails { identical(self, old self) }

  if @is_stopped { fail Refusal.in_conflict }

  var standings = @standings(copies)
  first = standings.find(:returned) else fail Refusal.nothing_to_confirm
  wording = copies[first].wording
  for at, seen in copies {
    if standings[at] is not :returned { continue }
    if seen.wording != wording { fail Refusal.several_to_confirm }
    standings[at] = :edited(wording)
  }

  @record(copies, standings)
  @agree(wording)
}

fn Passage.agree(edit self, wording: Wording) {
  proved require not is_blank(wording)

  _ = @remember(wording)
  @agreed = wording
}

// Returns the wording's position in the history.
fn Passage.remember(edit self, wording: Wording) -> Size {
  if @history.find(wording) is some(position) { return position }
  @history.push(wording)
  @history.size - 1
}
