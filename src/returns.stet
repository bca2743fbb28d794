// Remembers when each copy that's waiting to be confirmed went back, so that confirming it can keep
// the edits that were taken in since.
import ./trail { Sighting, Trail, Trails }
import ./wording { Wording }

// A copy that went back, and now has `wording`. `base` was agreed until the round that found it.
pub data Return { path: Text, wording: Wording, base: Wording }

fn Return.is_of(self, seen: Sighting) -> Bool { @path == seen.path and @wording == seen.wording }

pub spec fn has_noted(known: [Return], seen: Sighting) -> Bool {
  any noted in known { noted.is_of(seen) }
}

// What was agreed until the last of the copies that have `wording` went back.
pub fn latest_base(returns: [Return], wording: Wording) -> Wording? {
  returns.last_where(noted => noted.wording == wording)?.base
}

// A copy that's waiting to be confirmed, with the trail that it had before this round.
pub data Waiting { seen: Sighting, trail: Trail, base_if_new: Wording }

// Returns those of `earlier` that still wait, in order, and then the new ones. After the roll call,
// a file that has trails and none of `copies` is one that's being left alone.
pub fn carry_over(
  earlier: [Return],
  waiting: [Waiting],
  trails: Trails,
  copies: [Sighting],
) -> List<Return> {
  claim every found in waiting { has_noted(result, found.seen) }

  var continued = List<Return?>.filled(earlier.size, none), added = List<Return>()
  for done, found in waiting {
    invariant continued.size == earlier.size and every other in waiting[..done] {
      has_noted(added, other.seen)
        or any entry in continued { entry is some(now) and now.is_of(other.seen) }
    }

    (path, wording) = (found.seen.path, found.seen.wording)
    position = find_free(earlier, continued, was => was.is_of(found.seen))
      else find_free(earlier, continued, was => found.is_edit_of(was))
      else find_free(earlier, continued, was => found.is_renamed_from(was, trails))

    if position is some(at) {
      continued[at] = Return { path, wording, base: earlier[at].base }
    } else {
      added.push(Return { path, wording, base: found.base_if_new })
    }
  }

  var kept = List<Return>()
  for at, was in earlier {
    invariant every entry in continued[..at] {
      if entry is some(now) { kept.has(now) }
    }

    if continued[at] is some(now) {
      kept.push(now)
    } else if has_trails(trails, was.path) and not copies.any(seen => seen.path == was.path) {
      kept.push(was)
    }
  }

  kept + added
}

// Each return is continued by one copy at most, so a second copy's counts as a later one.
fn find_free(earlier: [Return], continued: [Return?], fits: fn(Return) -> Bool) -> Size? {
  claim if result is some(at) { at < continued.size and continued[at] is none }

  for at, was in earlier {
    if continued[at] is none and fits(was) { return at }
  }

  none
}

fn Waiting.is_edit_of(self, was: Return) -> Bool {
  @seen.path == was.path and @trail.unconfirmed == was.wording
}

fn Waiting.is_renamed_from(self, was: Return, trails: Trails) -> Bool {
  @trail == Trail {} and @seen.wording == was.wording and not has_trails(trails, was.path)
}

fn has_trails(trails: Trails, path: Str) -> Bool {
  trails.get(path) is some(in_file) and not in_file.is_empty()
}
