// What's remembered about each copy, and how it's found again after its file changes.
import ./masks { Swaps }
import ./wording { Wording, is_blank }

// A copy as it is in its file now.
pub data Sighting { path: Text, line_number: Int, wording: Wording }

pub data Trail {
  // The wordings that this copy has had since someone last edited it, as positions in its passage's
  // history, with the latest last. An editor that has the file open may have any of them. It's
  // empty for a new copy.
  held: List<Size> = [],
  // Its wording, while that's waiting to be confirmed or chosen.
  unconfirmed: Wording? = none,
  // Whether it was last seen with its text deleted. That tells it from new, empty markers beside
  // it.
  is_emptied: Bool = false,
}

// The trails of one passage's copies, in the order that they have in each file. A file that has
// lost every copy keeps an empty entry, since it may be marked again.
pub type Trails = Map<Text, List<Trail>>

// Whether each position that the trails hold is in a history of this size.
pub spec fn are_within(trails: Trails, size: Int) -> Bool {
  every _, in_file in trails {
    every trail in in_file { trail.is_within(size) }
  }
}

pub spec fn Trail.is_within(self, size: Int) -> Bool {
  every position in @held { position < size }
}

pub fn Trail.hold(edit self, position: Size) {
  @held.retain(earlier => earlier != position)
  @held.push(position)
  @stop_waiting()
}

pub fn Trail.stop_waiting(edit self) {
  @unconfirmed = none
  @is_emptied = false
}

pub fn Trail.is_at(self, history: [Wording], wording: Wording) -> Bool {
  claim result == (@latest(history) == wording)
  claim @held.is_empty() or @latest(history) is not none

  @held.last() is some(position) and history[position] == wording
}

// The wording that the copy had when it was last in step, or last edited.
pub spec fn Trail.latest(self, history: [Wording]) -> Wording? { history.get(try @held.last()) }

// The latest is first.
pub fn Trail.held_wordings(self, history: [Wording]) -> List<Wording> {
  claim result.size == @held.size
  claim every at in 0..result.size { history.get(@held[@held.size - 1 - at]) == result[at] }

  @held.reversed().map(position => copy history[position])
}

// Whether some copy in the same file was last seen waiting with this wording.
pub fn is_waiting(trails: Trails, seen: Sighting) -> Bool {
  trails.get(seen.path) is some(in_file) and in_file.any(trail => trail.unconfirmed == seen.wording)
}

// Replaces lines in the wordings that are waiting, which are the only text that trails have.
pub fn swap_lines(edit trails: Trails, swaps: Swaps) {
  claim every path, in_file in trails {
    (old trails).get(path) is some(was) and are_swapped(in_file, was, swaps)
  }

  for _, edit in_file in trails { swap_lines_in_file(edit in_file, swaps) }
}

fn swap_lines_in_file(edit in_file: List<Trail>, swaps: Swaps) {
  claim are_swapped(in_file, old in_file, swaps)

  for edit trail in in_file {
    if trail.unconfirmed is some(waiting) { trail.unconfirmed = swaps.apply(waiting) }
  }
}

spec fn are_swapped(now: [Trail], was: [Trail], swaps: Swaps) -> Bool {
  now.size == was.size and every at, trail in now {
    trail.held == was[at].held
      and (not swaps.only_masks() or swaps.is_done_with(trail.unconfirmed else []))
  }
}

pub spec fn count_in(copies: [Sighting], path: Str) -> Int {
  copies.count(seen => seen.path == path)
}

pub spec fn copies_in(copies: [Sighting], path: Str) -> [Sighting] {
  copies.filter(seen => seen.path == path)
}

pub proof fn position_in_file(copies: [Sighting], at: Int) {
  require 0 <= at < copies.size
  claim copies_in(copies, copies[at].path).get(count_in(copies[..at], copies[at].path))
    == copies[at]
}

// The trail of `copies[at]`, if its file has as many copies as it had. No wording comes into it.
pub spec fn filed(trails: Trails, copies: [Sighting], at: Int) -> Trail? {
  path = (try copies.get(at)).path
  in_file = try trails.get(path)
  if in_file.size == count_in(copies, path) {
    in_file.get(count_in(copies[..at], path))
  } else {
    none
  }
}

// Whether two copies are in the same file, with as many others before and after them in it.
pub spec fn is_in_same_position(
  copies: [Sighting],
  at: Int,
  later: [Sighting],
  later_at: Int,
) -> Bool {
  path = copies.get(at)?.path else return false
  later.get(later_at)?.path == path
    and count_in(copies, path) == count_in(later, path)
    and count_in(copies[..at], path) == count_in(later[..later_at], path)
}

// Returns a trail for each of `copies`. It's a new one unless their order says which is which.
pub fn follow(trails: Trails, copies: [Sighting]) -> List<Trail> {
  claim result.size == copies.size
  claim every at in 0..copies.size { result[at] == (filed(trails, copies, at) else Trail {}) }

  var counts = Map<Text, Int>()
  for done, seen in copies {
    invariant every path: Text { (counts.get(path) else 0) == count_in(copies[..done], path) }

    counts.increment(seen.path)
  }

  var passed = Map<Text, Int>(), followed = List<Trail>()
  for done, seen in copies {
    invariant every path: Text { (passed.get(path) else 0) == count_in(copies[..done], path) }
    invariant followed.size == done
    invariant every at in 0..done { followed[at] == (filed(trails, copies, at) else Trail {}) }

    if trails.get(seen.path) is some(in_file) and in_file.size == counts[seen.path] {
      followed.push(in_file[passed.get(seen.path) else 0])
    } else {
      followed.push(Trail {})
    }

    passed.increment(seen.path)
  }

  followed
}

// Once a file has gained or lost a copy, their order no longer says which is which. Returns a trail
// for each of its `copies`, by their wordings, and leaves in `gone` those that no copy has taken.
pub fn rematch(
  present: [Trail],
  edit gone: List<Trail>,
  history: [Wording],
  copies: [Sighting],
) -> List<Trail> {
  // A copy never gets a trail that would make its wording an edit.
  claim are_matched(result, history, copies)

  spec were_within = every trail in present + old gone { trail.is_within(history.size) }
  claim if were_within {
    every trail in result + gone { trail.is_within(history.size) }
  }

  var unclaimed = copy present, stayed = List<Trail?>()
  for done, seen in copies {
    invariant stayed.size == done and every trail in unclaimed { present.has(trail) }
    invariant every at in 0..done {
      if stayed[at] is some(trail) {
        present.has(trail) and trail.knows(history, copies[at].wording)
      }
    }

    position = unclaimed.find_where(trail => trail.was_last_seen_with(history, seen.wording))
    stayed.push(if position is some(at) { unclaimed.remove(at) } else { none })
  }

  gone = unclaimed.map(trail => Trail { held: trail.held }) + gone
  var matched = List<Trail>(), new_count = 0
  for done, seen in copies {
    if stayed[done] is some(trail) {
      matched.push(trail)
    } else if gone.find_where(trail => trail.is_at(history, seen.wording)) is some(at) {
      matched.push(gone.remove(at))
    } else {
      matched.push(Trail {})
      new_count += 1
    }
  }

  // Each new copy takes the place of one that has gone, which then can't come back.
  gone.remove_range(0, min(new_count, gone.size))
  matched
}

fn Trail.was_last_seen_with(self, history: [Wording], wording: Wording) -> Bool {
  if @is_emptied { return is_blank(wording) }
  if @unconfirmed is some(waiting) { waiting == wording } else { @is_at(history, wording) }
}

pub spec fn are_matched(trails: [Trail], history: [Wording], copies: [Sighting]) -> Bool {
  trails.size == copies.size and every at, trail in trails {
    trail == Trail {} or trail.knows(history, copies[at].wording)
  }
}

pub spec fn Trail.knows(self, history: [Wording], wording: Wording) -> Bool {
  @latest(history) == wording or @unconfirmed == wording or (@is_emptied and is_blank(wording))
}

// The reverse of `follow`. Files that have none of `copies` keep their trails.
pub fn put_back(edit trails: Trails, copies: [Sighting], followed: [Trail]) {
  require followed.size == copies.size

  claim every at in 0..copies.size { filed(trails, copies, at) == followed[at] }
  claim every path, in_file in trails {
    every trail in in_file { followed.has(trail) or (old trails).get(path) == in_file }
  }

  claim every path: Text {
    if count_in(copies, path) == 0 { trails.get(path) == (old trails).get(path) }
  }

  for done, seen in copies {
    invariant every path: Text {
      trails.get(path)
        == if count_in(copies[..done], path) > 0 { some([]) } else { (old trails).get(path) }
    }

    trails[seen.path] = []
  }

  for done, seen in copies {
    invariant every path: Text {
      if count_in(copies, path) > 0 {
        trails.get(path)?.size == count_in(copies[..done], path)
      } else {
        trails.get(path) == (old trails).get(path)
      }
    }

    invariant every at in 0..done {
      trails.get(copies[at].path)?.get(count_in(copies[..at], copies[at].path)) == followed[at]
    }

    invariant every path, in_file in trails {
      count_in(copies, path) == 0 or every trail in in_file { followed.has(trail) }
    }

    trails[seen.path].push(followed[done])
  }
}
