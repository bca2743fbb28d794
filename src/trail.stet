// What's remembered about each copy, and how it's found again after its file changes.
import ./wording { Wording }

// A copy as it is in its file now.
pub data Sighting { path: Text, line_number: Int, wording: Wording }

pub data Trail {
  // The wordings that this copy has had since someone last edited it, as positions in its passage's
  // history, with the latest last. It's empty for a new copy.
  held: List<Size> = [],
}

// The trails of one passage's copies, in the order that they have in each file. A file that has
// lost its copy keeps its entry, since some editors remove a file for a moment as they save it.
pub type Trails = Map<Text, List<Trail>>

pub fn Trail.hold(edit self, position: Size) {
  @held.retain(earlier => earlier != position)
  @held.push(position)
}

pub fn Trail.is_at(self, history: [Wording], wording: Wording) -> Bool {
  @held.last() is some(position) and history[position] == wording
}

// Returns a trail for each of `copies`.
pub fn follow(trails: Trails, history: [Wording], copies: [Sighting]) -> List<Trail> {
  claim result.size == copies.size

  var counts = Map<Text, Int>()
  for seen in copies { counts.increment(seen.path) }

  var unclaimed = copy trails, followed = List<Trail>()
  for seen in copies {
    edit candidates = unclaimed.get_or_insert(seen.path, [])

    // Once a file has gained or lost a copy, their order no longer says which is which.
    position = if trails.get(seen.path)?.size == counts[seen.path] {
      some(0)
    } else {
      candidates.find_where(trail => trail.is_at(history, seen.wording))
    }

    followed.push(if position is some(at) { candidates.remove(at) } else { Trail {} })
  }

  followed
}

// The reverse of `follow`. Files that have none of `copies` keep their trails.
pub fn put_back(edit trails: Trails, copies: [Sighting], followed: [Trail]) {
  require followed.size == copies.size

  for seen in copies { trails[seen.path] = [] }
  for at, seen in copies { trails[seen.path].push(followed[at]) }
}
