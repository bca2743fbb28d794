// Finds which of a passage's copies have gone, and which have come back.
part of passage

// Notes which copies have gone, and which have come back. It comes first in each round, even if the
// passage is stopped or has no copy left. The files in `unchecked` may have copies that weren't
// seen.
pub fn Passage.take_roll(edit self, copies: [Sighting], unchecked: Set<Text>) {
  claim identical(self, Passage { ..old self, trails: @trails, gone: @gone, returns: @returns })

  // A copy that has gone is no longer counted, unless its file is unchecked.
  claim @has_taken_roll(copies, unchecked)

  // So whatever is marked in its place raises the count, and isn't taken for an edit.
  claim every at, standing in @standings(copies) {
    standing is not :edited(_) or trail.filed(old @trails, copies, at) is not none
  }

  // No other file's copies are affected.
  claim every path, was in old @trails {
    if unchecked.has(path) or was.size == trail.count_in(copies, path) { @trails.get(path) == was }
  }

  // Otherwise `reconcile` drops the returns of copies that have gone, but it needs a copy to run.
  if copies.is_empty() { @returns.retain(noted => unchecked.has(noted.path)) }

  by_file = copies.group_by(seen => seen.path)
  earlier = copy @trails
  for path, was in earlier {
    invariant every other: Text { @trails.has(other) == earlier.has(other) }
    invariant every other, had in earlier {
      if _rest.has(other) or unchecked.has(other) or had.size == trail.count_in(copies, other) {
        @trails.get(other) == had
      } else {
        @trails.get(other) is some(now)
          and trail.are_matched(now, @history, trail.copies_in(copies, other))
      }
    }

    // The proof takes a long search without this.
    invariant every other, now in @trails {
      _rest.has(other) or unchecked.has(other) or now.size == trail.count_in(copies, other)
    }

    invariant if trail.are_within(earlier, @history.size)
        and trail.are_within(old @gone, @history.size) {
      trail.are_within(@trails, @history.size) and trail.are_within(@gone, @history.size)
    }

    found = by_file.get(path) else []
    prove found == trail.copies_in(copies, path)
    if found.size == was.size or unchecked.has(path) { continue }
    @trails[path] = trail.rematch(was, edit @gone.get_or_insert(path, []), @history, found)
  }

  prove every at in 0..copies.size {
    if trail.filed(earlier, copies, at) is none and trail.filed(@trails, copies, at) is some(now) {
      now == Trail {} or now.knows(@history, copies[at].wording)
    }
  } by {
    trail.position_in_file(copies, at)
  }
}

pub spec fn Passage.has_taken_roll(self, copies: [Sighting], unchecked: Set<Text>) -> Bool {
  every path, in_file in @trails {
    unchecked.has(path) or in_file.size == trail.count_in(copies, path)
  }
}
