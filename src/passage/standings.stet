// Judges each copy against what's remembered, and picks those that are to be updated.
part of passage

// How a copy compares with what's remembered.
pub type Standing =
  | current
  | behind                 // nobody has edited it, so it can be brought up to date
  | edited(base: Wording)  // it has a new wording, which was made from `base`
  | returned               // it went back to an earlier wording, which has to be confirmed
  | emptied                // its text was deleted, and its markers were left
  | unmatched              // it's new, and it doesn't have the agreed wording

// Whether the copy is left alone until someone decides.
spec fn waits(standing: Standing) -> Bool { standing is :returned | :emptied | :unmatched }

// Whether a copy has something that nobody has seen before.
spec fn is_new(wording: Wording, history: [Wording]) -> Bool {
  not is_blank(wording) and not history.has(wording)
}

pub fn Passage.standings(self, copies: [Sighting]) -> List<Standing> {
  claim result.size == copies.size
  claim every at in 0..copies.size { fits(result[at], copies[at].wording, @history) }
  claim every at, followed in trail.follow(@trails, copies) {
    result[at] == @standing(followed, copies[at]) and @allows(result[at], followed, copies[at])
  }

  // A wording that's waiting in a file is never taken for an edit, wherever it is in that file.
  claim every at in 0..copies.size {
    result[at] is not :edited(_) or not trail.is_waiting(@trails, copies[at])
  }

  @standings_along(trail.follow(@trails, copies), copies)
}

fn Passage.standings_along(self, trails: [Trail], copies: [Sighting]) -> List<Standing> {
  require trails.size == copies.size

  claim result.size == copies.size
  claim every at in 0..copies.size {
    @standing(trails[at], copies[at]) returns _ and result[at] == @standing(trails[at], copies[at])
  }

  var found = List<Standing>()
  for at, seen in copies {
    // A pull changes many copies alike, and each would be compared with the same long history.
    is_like_last = at > 0
      and trails[at - 1] == trails[at]
      and copies[at - 1].wording == seen.wording
      and trail.is_waiting(@trails, copies[at - 1]) == trail.is_waiting(@trails, seen)
    found.push(if is_like_last { found[at - 1] } else { @standing(trails[at], seen) })
  }

  found
}

spec fn fits(standing: Standing, wording: Wording, history: [Wording]) -> Bool {
  match standing {
    :behind => not is_new(wording, history)
    :edited(_) => is_new(wording, history)
    :returned => not is_blank(wording)
    :current | :emptied | :unmatched => true
  }
}

// Whether a copy with this trail and wording may have this standing. That leaves only one, unless
// the wording is new. Then `bases.base_of` says whether it's an edit, and of what.
spec fn Passage.allows(self, standing: Standing, followed: Trail, seen: Sighting) -> Bool {
  wording = seen.wording
  agreed = @agreed else return standing is :unmatched
  if wording == agreed { return standing is :current }
  if not followed.held.is_empty() and followed.latest(@history) is none { return false }
  if followed.latest(@history) == wording { return standing is :behind }
  if is_blank(wording) {
    return standing == if followed.held.is_empty() { :behind } else { :emptied }
  }

  if @history.has(wording) { return standing is :returned }
  if followed.held.is_empty() { return standing is :unmatched }
  if followed.unconfirmed != wording and trail.is_waiting(@trails, seen) {
    return standing is :unmatched
  }

  standing is :returned or (standing is :edited(_) and followed.unconfirmed != wording)
}

fn Passage.standing(self, followed: Trail, seen: Sighting) -> Standing {
  claim fits(result, seen.wording, @history)
  claim @allows(result, followed, seen)
  claim if result is :edited(base) {
    @agreed is some(agreed)
      and bases.base_of(followed, @history, agreed, seen.wording) == base
      and not @would_leak(followed, agreed, Edit { base, wording: seen.wording })
  }

  claim if result is :returned and not @history.has(seen.wording) {
    @agreed is some(agreed)
      and (bases.base_of(followed, @history, agreed, seen.wording) is not some(base)
        or @would_leak(followed, agreed, Edit { base, wording: seen.wording }))
  }

  wording = seen.wording
  agreed = @agreed else return :unmatched
  if agreed == wording { return :current }
  if followed.is_at(@history, wording) { return :behind }
  if is_blank(wording) {
    return if followed.held.is_empty() { :behind } else { :emptied }
  }

  if @history.has(wording) { return :returned }
  if followed.held.is_empty() { return :unmatched }

  // It has been moved to the place of another copy, whose trail says nothing about it.
  if followed.unconfirmed != wording and trail.is_waiting(@trails, seen) { return :unmatched }

  base = bases.base_of(followed, @history, agreed, wording) else return :returned
  if @would_leak(followed, agreed, Edit { base, wording }) { :returned } else { :edited(base) }
}

// Whatever happens to the other copies, one keeps its standing until the next `reconcile`, as long
// as its file has as many copies as before. So one that waits does so from round to round.
pub proof fn standing_is_its_own(
  passage: Passage,
  copies: [Sighting],
  at: Size,
  later: [Sighting],
  later_at: Size,
) {
  require at < copies.size, later_at < later.size, copies[at].wording == later[later_at].wording
  require trail.filed(passage.trails, copies, at) is not none
  require trail.is_in_same_position(copies, at, later, later_at)

  claim if passage.standings(copies) returns now and passage.standings(later) returns then {
    now[at] == then[later_at]
  }
}

// Returns the positions of the copies that should be given the agreed wording.
pub fn Passage.due_for_update(self, copies: [Sighting]) -> List<Size> {
  // No copy of a stopped passage is written over.
  claim if @is_stopped { result.is_empty() }

  // Nor is any text that the history doesn't have.
  claim every at in result {
    at < copies.size and not is_new(copies[at].wording, @history)
  }

  // Otherwise it's every copy that's behind, and no other.
  claim every at, standing in @standings(copies) {
    result.has(at) == (standing is :behind and not @is_stopped)
  }

  // So copies that all have the agreed wording aren't touched.
  claim if every seen in copies { @agreed == seen.wording } { result.is_empty() }

  var due = List<Size>()
  if @is_stopped { return due }
  for at, standing in @standings(copies) {
    if standing is :behind { due.push(at) }
  }

  due
}
