// Takes a round's edits into the agreed wording, or stops the passage.
part of passage

// Takes the edits in `copies` into the agreed wording, or stops the passage if they conflict.
// Unless `are_all_seen`, there may be other copies, in files that are being left alone.
pub fn Passage.reconcile(edit self, copies: [Sighting], are_all_seen: Bool) {
  spec found = (old self).standings(copies)
  spec made = edits_among(copies, found)
  spec is_by_hand = are_all_seen
    and not differ(copies)
    and found.count(standing => standing is not :behind) >= 2
    and not is_blank(copies[0].wording)
    and (old @is_stopped or old @agreed != copies[0].wording)

  // Edits that conflict stop the passage. Otherwise they're all taken in, and nothing else is.
  claim if old @agreed is not none and not old @is_stopped and not is_by_hand {
    if (old self).safe_outcome(copies, found) is some(combined) {
      not @is_stopped and @agreed == combined
    } else {
      @is_stopped
    }
  }

  // So a lone edit of the agreed wording is taken in just as it is, whatever the other copies say.
  claim if old @agreed is some(was) and not old @is_stopped and not is_by_hand {
    if made.size == 1 and made[0].base == was { not @is_stopped and @agreed == made[0].wording }
  }

  // Nothing is taken in while the passage is stopped, or as it stops.
  claim if @is_stopped and old @agreed is not none {
    @agreed == old @agreed and @history == old @history
  }

  // Taking edits in drops no line that they left alone, and brings in none from anywhere else.
  claim if old @agreed is some(was) and not old @is_stopped and not is_by_hand and not @is_stopped {
    if is_whole(was) and every seen in copies { is_whole(seen.wording) } {
      @agreed is some(now) and harms_no_line(was, made, now)
    }
  }

  // No forgotten line is agreed, unless every copy has been given it by hand.
  claim if old @agreed is some(was) and not is_by_hand {
    if is_whole(was) and every seen in copies { is_whole(seen.wording) } {
      @agreed is some(now) and (old self).adds_no_forgotten_line(was, now)
    }
  }

  // Unless it's stopped, every copy that wasn't waiting has the agreed wording or is due to get it.
  claim if old @agreed is not none and not @is_stopped {
    every at, standing in @standings(copies) { waits(found[at]) or standing is :current | :behind }
  }

  // A copy that was waiting goes on waiting, unless what it says has been agreed. So it isn't due.
  claim if old @agreed is not none {
    every at, standing in @standings(copies) {
      if waits(found[at]) { waits(standing) or standing is :current }
    }
  }

  // Its wording is remembered as waiting, so moving it within its file can't make it an edit.
  claim if old @agreed is not none and not is_by_hand {
    every at, seen in copies {
      if found[at] is :returned | :unmatched { trail.is_waiting(@trails, seen) }
    }
  }

  // Each return is noted, ready for `confirm`.
  claim if @agreed is not none {
    every at, standing in @standings(copies) {
      standing is not :returned or returns.has_noted(@returns, copies[at])
    }
  }

  // Each copy will be found again in the next round.
  claim if @agreed is not none {
    every at in 0..copies.size { trail.filed(@trails, copies, at) is not none }
  }

  // The first wording is agreed exactly when the copies that aren't blank all have it.
  claim if old @agreed is none {
    every seen in copies {
      if not is_blank(seen.wording) {
        (@agreed is not none)
            == copies.all(other => is_blank(other.wording) or other.wording == seen.wording)
          and (@agreed is none or @agreed == seen.wording)
      }
    }
  }

  // Making every copy the same by hand settles the passage, and nothing else here ends a conflict.
  claim if old @agreed is not none {
    if is_by_hand {
      not @is_stopped and @agreed == copies[0].wording
    } else {
      @is_stopped or not old @is_stopped
    }
  }

  // So no file is rewritten after a checkout, whatever each copy has held before.
  claim if old @agreed is not none and is_by_hand { @due_for_update(copies).is_empty() }

  // A stopped passage stays stopped for as long as its copies differ.
  claim if old @is_stopped and differ(copies) { @is_stopped }

  // Copies that were deleted, emptied or taken back to an earlier wording can't change what's
  // agreed, unless there are several and every one now says the same.
  claim if old @agreed is not none and (not are_all_seen or copies.size < 2 or differ(copies)) {
    @agreed == old @agreed or any seen in copies { is_new(seen.wording, old @history) }
  }

  if @agreed is none { @agree_at_first(copies) }
  if @is_settled_by_hand(copies, are_all_seen) {
    // A copy that's away took no part in this, so it has to be treated as new if it comes back.
    @trails.retain((path, _) => copies.any(seen => seen.path == path))
    @gone.clear()
    @agree(copies[0].wording)
    @is_stopped = false
  }

  agreed = @agreed else return
  standings = @standings(copies)
  combined = if @is_stopped { none } else { @with_edits(agreed, copies, standings) }
  @move_on(copies, standings, combined)
}

spec fn differ(copies: [Sighting]) -> Bool {
  any seen in copies { seen.wording != copies[0].wording }
}

// Edits also conflict if together they would spread a withheld line.
spec fn Passage.safe_outcome(self, copies: [Sighting], standings: [Standing]) -> Wording? {
  require standings.size == copies.size, copies.size <= Size.max_items()

  combined = try outcome(try @agreed, edits_among(copies, standings))
  if has_withheld_line(combined, @withheld_from_edits(copies, standings)) { none } else { combined }
}

// Returns none if the edits conflict.
fn Passage.with_edits(
  self,
  agreed: Wording,
  copies: [Sighting],
  standings: [Standing],
) -> Wording? {
  proved require @agreed == agreed and standings == @standings(copies)

  spec made = edits_among(copies, standings)
  claim result == @safe_outcome(copies, standings)
  claim if every seen in copies { not is_new(seen.wording, @history) } { result == agreed }
  claim if made.size == 1 and made[0].base == agreed { result == made[0].wording }
  claim if result is some(now)
      and is_whole(agreed)
      and every seen in copies { is_whole(seen.wording) } {
    harms_no_line(agreed, made, now) and @adds_no_forgotten_line(agreed, now)
  }

  combined = try combine_edits(agreed, edits_in(copies, standings))

  // One edit can take away the conflict that kept another's forgotten line from spreading.
  withheld = @withheld_from_edits(copies, standings)
  proof lone_edit_leaks_nothing(self, agreed, copies, standings)
  if has_withheld_line(combined, withheld) { none } else { combined }
}

fn Passage.agree_at_first(edit self, copies: [Sighting]) {
  first = copies.first_where(seen => not is_blank(seen.wording)) else return
  if copies.all(seen => is_blank(seen.wording) or seen.wording == first.wording) {
    @agree(first.wording)
  }
}

// If someone has made every copy the same, as a checkout of another branch does, there's nothing
// to spread, and so nothing to ask.
pub fn Passage.is_settled_by_hand(self, copies: [Sighting], are_all_seen: Bool) -> Bool {
  if not are_all_seen or copies.size < 2 or is_blank(copies[0].wording) { return false }
  if copies.any(seen => seen.wording != copies[0].wording) { return false }
  if not @is_stopped and @agreed == copies[0].wording { return false }

  // A copy that has only fallen behind shows nobody's choice.
  @standings(copies).count(standing => standing is not :behind) >= 2
}

// Only an edited copy counts. One that's waiting for someone is left out.
spec fn edits_among(copies: [Sighting], standings: [Standing]) -> [Edit] {
  require standings.size == copies.size
  claim result.size <= copies.size
  claim every at, standing in standings {
    if standing is :edited(base) { result.has(Edit { base, wording: copies[at].wording }) }
  }

  last = standings.last() else return []
  earlier = edits_among(copies[..copies.size - 1], standings[..standings.size - 1])
  if last is :edited(base) {
    earlier + [Edit { base, wording: copies[copies.size - 1].wording }]
  } else {
    earlier
  }
}

fn edits_in(copies: [Sighting], standings: [Standing]) -> List<Edit> {
  require standings.size == copies.size

  claim result == edits_among(copies, standings)
  claim every change in result {
    any at in 0..copies.size {
      standings[at] is :edited(_) and copies[at].wording == change.wording
    }
  }

  var made = List<Edit>()
  for at, standing in standings {
    if standing is :edited(base) { made.push(Edit { base, wording: copies[at].wording }) }
  }

  made
}

// The copy in which each of `edits_in` was made.
fn editors_in(copies: [Sighting], standings: [Standing]) -> List<Sighting> {
  require standings.size == copies.size

  claim result
    == range_list(0, copies.size).filter(at => standings[at] is :edited(_)).map(at => copies[at])

  var editors = List<Sighting>()
  for at, standing in standings {
    if standing is :edited(_) { editors.push(copies[at]) }
  }

  editors
}
