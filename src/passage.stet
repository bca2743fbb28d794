// The rules for one passage: what its copies should say, and which of them may be rewritten.
part forgetting

import bytes { Bytes }
import ./bases
import ./clashes { Place }
import ./edits { Edit, combine_edits, harms_no_line, outcome }
import ./leaks { Withheld }
import ./masks { Resurfaced, Swaps }
import ./returns { Return, Waiting }
import ./trail { Sighting, Trail, Trails }
import ./wording { Wording, is_blank, is_whole, lines_in }

pub type Passage {
  // It's none until the copies first agree.
  pub readonly agreed: Wording? = none,
  // Each wording that was ever agreed, taken in or written over, with the oldest first. One is
  // there a second time only if it was agreed again after it had been forgotten.
  pub readonly history: List<Wording> = [],
  // A conflict stays even if one side of it goes away, unless all the copies left are the same.
  pub readonly is_stopped: Bool = false,
  trails: Trails = Map(),
  // The copies that were found gone, in case they come back as they were.
  gone: Trails = Map(),
  // The copies that are waiting to be confirmed, in the order in which they went back.
  returns: List<Return> = [],
  // The positions in the history of the wordings that have been forgotten.
  pub readonly forgotten: Set<Size> = Set(),
  resurfaced: Resurfaced = Resurfaced(),
}
  claim every at in @forgotten { at < @history.size }
  // Only the agreed wording is ever written to a copy, so no copy is ever emptied.
  claim if @agreed is some(wording) { not is_blank(wording) }
  // Every agreed wording is in the history, and stays there, so a return to one is never new.
  claim if @agreed is some(wording) { @history.has(wording) }
  // It isn't a forgotten one.
  claim if @agreed is some(wording) {
    any at in 0..@history.size { @history[at] == wording and not @forgotten.has(at) }
  }
  claim every method except [conceal, recall, swap_lines] {
    every wording in old @history { @history.has(wording) }
  }
  // Nor does any wording move, since the trails refer to them by position.
  claim every method except [conceal, recall, swap_lines] { (old @history).is_prefix_of(@history) }
  // Those three change only forgotten wordings, and only `forget` changes which those are.
  claim every method except [forget] { @has_history_of(old self) }
  // So no change can make the saved memory one that the next run would refuse as damaged.
  claim every method {
    if trail.are_within(old @trails, (old @history).size)
        and trail.are_within(old @gone, (old @history).size) {
      trail.are_within(@trails, @history.size) and trail.are_within(@gone, @history.size)
    }
  }

// Whether a copy has something that nobody has seen before.
spec fn is_new(wording: Wording, history: [Wording]) -> Bool {
  not is_blank(wording) and not history.has(wording)
}

spec fn differ(copies: [Sighting]) -> Bool {
  any seen in copies { seen.wording != copies[0].wording }
}

pub Passage is Bytes

pub fn Passage.new() -> Passage { Passage {} }

// Whether a passage that was read from the disk makes sense.
pub fn Passage.is_sound(self) -> Bool {
  claim result
    == (trail.are_within(@trails, @history.size) and trail.are_within(@gone, @history.size))

  is_in_history(@trails, @history) and is_in_history(@gone, @history)
}

fn is_in_history(trails: Trails, history: [Wording]) -> Bool {
  claim result == trail.are_within(trails, history.size)

  trails.all((_, in_file) => in_file.all(trail => trail.held.all(at => at < history.size)))
}

// The files in which a copy was ever seen.
pub fn Passage.files(self) -> List<Text> { @trails.keys() }

// Whether a copy was ever seen in this file, or below this folder.
pub fn Passage.was_seen_in(self, path: Str) -> Bool {
  @trails.any((file, _) => file == path or file.starts_with("{path}/"))
}

// Notes which copies have gone, and which have come back. It comes first in each round, even if the
// passage is stopped or has no copy left. The files in `unchecked` may have copies that weren't
// seen.
pub fn Passage.take_roll(edit self, copies: [Sighting], unchecked: Set<Text>) {
  claim identical(self, Passage { ..old self, trails: @trails, gone: @gone, returns: @returns })

  // A copy that has gone is no longer counted, unless its file is unchecked.
  claim @has_taken_roll(copies, unchecked)

  // So whatever is marked in its place raises the count, and isn't taken for an edit.
  claim every at, standing in @standings(copies) {
    standing is not :edited(_) or trail.filed(old @trails, copies, at) is not none
  }

  // No other file's copies are affected.
  claim every path, was in old @trails {
    if unchecked.has(path) or was.size == trail.count_in(copies, path) { @trails.get(path) == was }
  }

  // Otherwise `reconcile` drops the returns of copies that have gone, but it needs a copy to run.
  if copies.is_empty() { @returns.retain(noted => unchecked.has(noted.path)) }

  by_file = copies.group_by(seen => seen.path)
  earlier = copy @trails
  for path, was in earlier {
    invariant every other: Text { @trails.has(other) == earlier.has(other) }
    invariant every other, had in earlier {
      if _rest.has(other) or unchecked.has(other) or had.size == trail.count_in(copies, other) {
        @trails.get(other) == had
      } else {
        @trails.get(other) is some(now)
          and trail.are_matched(now, @history, trail.copies_in(copies, other))
      }
    }

    // The proof takes a long search without this.
    invariant every other, now in @trails {
      _rest.has(other) or unchecked.has(other) or now.size == trail.count_in(copies, other)
    }

    invariant if trail.are_within(earlier, @history.size)
        and trail.are_within(old @gone, @history.size) {
      trail.are_within(@trails, @history.size) and trail.are_within(@gone, @history.size)
    }

    found = by_file.get(path) else []
    prove found == trail.copies_in(copies, path)
    if found.size == was.size or unchecked.has(path) { continue }
    @trails[path] = trail.rematch(was, edit @gone.get_or_insert(path, []), @history, found)
  }

  prove every at in 0..copies.size {
    if trail.filed(earlier, copies, at) is none and trail.filed(@trails, copies, at) is some(now) {
      now == Trail {} or now.knows(@history, copies[at].wording)
    }
  } by {
    trail.place_in_file(copies, at)
  }
}

pub spec fn Passage.has_taken_roll(self, copies: [Sighting], unchecked: Set<Text>) -> Bool {
  every path, in_file in @trails {
    unchecked.has(path) or in_file.size == trail.count_in(copies, path)
  }
}

// How a copy compares with what's remembered.
pub type Standing =
  | current
  | behind                 // nobody has edited it, so it can be brought up to date
  | edited(base: Wording)  // it has a new wording, which was made from `base`
  | returned               // it went back to an earlier wording, which has to be confirmed
  | emptied                // its text was deleted, and its markers were left
  | unmatched              // it's new, and it doesn't have the agreed wording

// Whether the copy is left alone until someone decides.
spec fn waits(standing: Standing) -> Bool { standing is :returned | :emptied | :unmatched }

pub fn Passage.standings(self, copies: [Sighting]) -> List<Standing> {
  claim result.size == copies.size
  claim every at in 0..copies.size { fits(result[at], copies[at].wording, @history) }
  claim every at, followed in trail.follow(@trails, copies) {
    result[at] == @standing(followed, copies[at]) and @allows(result[at], followed, copies[at])
  }

  // A wording that's waiting in a file is never taken for an edit, wherever it is in that file.
  claim every at in 0..copies.size {
    result[at] is not :edited(_) or not trail.is_waiting(@trails, copies[at])
  }

  @standings_along(trail.follow(@trails, copies), copies)
}

fn Passage.standings_along(self, trails: [Trail], copies: [Sighting]) -> List<Standing> {
  require trails.size == copies.size

  claim result.size == copies.size
  claim every at in 0..copies.size {
    @standing(trails[at], copies[at]) returns _ and result[at] == @standing(trails[at], copies[at])
  }

  var found = List<Standing>()
  for at, seen in copies {
    invariant found.size == at
    invariant every done in 0..at {
      @standing(trails[done], copies[done]) returns _
        and found[done] == @standing(trails[done], copies[done])
    }

    // A pull changes many copies alike, and each would be compared with the same long history.
    is_like_last = at > 0
      and trails[at - 1] == trails[at]
      and copies[at - 1].wording == seen.wording
      and trail.is_waiting(@trails, copies[at - 1]) == trail.is_waiting(@trails, seen)
    found.push(if is_like_last { found[at - 1] } else { @standing(trails[at], seen) })
  }

  found
}

spec fn fits(standing: Standing, wording: Wording, history: [Wording]) -> Bool {
  match standing {
    :behind => not is_new(wording, history)
    :edited(_) => is_new(wording, history)
    :returned => not is_blank(wording)
    :current | :emptied | :unmatched => true
  }
}

// Whether a copy with this trail and wording may have this standing. That leaves only one, unless
// the wording is new. Then `bases.base_of` says whether it's an edit, and of what.
spec fn Passage.allows(self, standing: Standing, followed: Trail, seen: Sighting) -> Bool {
  wording = seen.wording
  agreed = @agreed else return standing is :unmatched
  if wording == agreed { return standing is :current }
  if not followed.held.is_empty() and followed.latest(@history) is none { return false }
  if followed.latest(@history) == wording { return standing is :behind }
  if is_blank(wording) {
    return standing == if followed.held.is_empty() { :behind } else { :emptied }
  }

  if @history.has(wording) { return standing is :returned }
  if followed.held.is_empty() { return standing is :unmatched }
  if followed.unconfirmed != wording and trail.is_waiting(@trails, seen) {
    return standing is :unmatched
  }

  standing is :returned or (standing is :edited(_) and followed.unconfirmed != wording)
}

fn Passage.standing(self, followed: Trail, seen: Sighting) -> Standing {
  claim fits(result, seen.wording, @history)
  claim @allows(result, followed, seen)
  claim if result is :edited(base) {
    @agreed is some(agreed)
      and bases.base_of(followed, @history, agreed, seen.wording) == base
      and not @would_leak(followed, agreed, Edit { base, wording: seen.wording })
  }

  claim if result is :returned and not @history.has(seen.wording) {
    @agreed is some(agreed)
      and (bases.base_of(followed, @history, agreed, seen.wording) is not some(base)
        or @would_leak(followed, agreed, Edit { base, wording: seen.wording }))
  }

  wording = seen.wording
  agreed = @agreed else return :unmatched
  if agreed == wording { return :current }
  if followed.is_at(@history, wording) { return :behind }
  if is_blank(wording) {
    return if followed.held.is_empty() { :behind } else { :emptied }
  }

  if @history.has(wording) { return :returned }
  if followed.held.is_empty() { return :unmatched }

  // It has been moved to the place of another copy, whose trail says nothing about it.
  if followed.unconfirmed != wording and trail.is_waiting(@trails, seen) { return :unmatched }

  base = bases.base_of(followed, @history, agreed, wording) else return :returned
  if @would_leak(followed, agreed, Edit { base, wording }) { :returned } else { :edited(base) }
}

// Whatever happens to the other copies, one keeps its standing until the next `reconcile`, as long
// as its file has as many copies as before. So one that waits does so from round to round.
pub proof fn standing_is_its_own(
  passage: Passage,
  copies: [Sighting],
  at: Size,
  later: [Sighting],
  later_at: Size,
) {
  require at < copies.size, later_at < later.size, copies[at].wording == later[later_at].wording
  require trail.filed(passage.trails, copies, at) is not none
  require trail.is_in_same_place(copies, at, later, later_at)

  claim if passage.standings(copies) returns now and passage.standings(later) returns then {
    now[at] == then[later_at]
  }
}

// Returns the positions of the copies that should be given the agreed wording.
pub fn Passage.due_for_update(self, copies: [Sighting]) -> List<Size> {
  // No copy of a stopped passage is written over.
  claim if @is_stopped { result.is_empty() }

  // Nor is any text that the history doesn't have.
  claim every at in result {
    at < copies.size and not is_new(copies[at].wording, @history)
  }

  // Otherwise it's every copy that's behind, and no other.
  claim every at, standing in @standings(copies) {
    result.has(at) == (standing is :behind and not @is_stopped)
  }

  // So copies that all have the agreed wording aren't touched.
  claim if every seen in copies { @agreed == seen.wording } { result.is_empty() }

  var due = List<Size>()
  if @is_stopped { return due }
  for at, standing in @standings(copies) {
    if standing is :behind { due.push(at) }
  }

  due
}

// Takes the edits in `copies` into the agreed wording, or stops the passage if they conflict.
// Unless `are_all_seen`, there may be other copies, in files that are being left alone.
pub fn Passage.reconcile(edit self, copies: [Sighting], are_all_seen: Bool) {
  spec found = (old self).standings(copies)
  spec made = edits_among(copies, found)
  spec is_by_hand = are_all_seen
    and not differ(copies)
    and found.count(standing => standing is not :behind) >= 2
    and not is_blank(copies[0].wording)
    and (old @is_stopped or old @agreed != copies[0].wording)

  // Edits that conflict stop the passage. Otherwise they're all taken in, and nothing else is.
  claim if old @agreed is some(was) and not old @is_stopped and not is_by_hand {
    if safe_outcome(was, made, (old self).withheld(copies, found)) is some(combined) {
      not @is_stopped and @agreed == combined
    } else {
      @is_stopped
    }
  }

  // So a lone edit of the agreed wording is taken in just as it is, whatever the other copies say.
  claim if old @agreed is some(was) and not old @is_stopped and not is_by_hand {
    if made.size == 1 and made[0].base == was { not @is_stopped and @agreed == made[0].wording }
  }

  // Nothing is taken in while the passage is stopped, or as it stops.
  claim if @is_stopped and old @agreed is not none {
    @agreed == old @agreed and @history == old @history
  }

  // Taking edits in drops no line that they left alone, and brings in none from anywhere else.
  claim if old @agreed is some(was) and not old @is_stopped and not is_by_hand and not @is_stopped {
    if is_whole(was) and every seen in copies { is_whole(seen.wording) } {
      @agreed is some(now) and harms_no_line(was, made, now)
    }
  }

  // No forgotten line is agreed, unless every copy has been given it by hand.
  claim if old @agreed is some(was) and not is_by_hand {
    if is_whole(was) and every seen in copies { is_whole(seen.wording) } {
      @agreed is some(now) and (old self).adds_no_forgotten_line(was, now)
    }
  }

  // Unless it's stopped, every copy that wasn't waiting has the agreed wording or is due to get it.
  claim if old @agreed is not none and not @is_stopped {
    every at, standing in @standings(copies) { waits(found[at]) or standing is :current | :behind }
  }

  // A copy that was waiting goes on waiting, unless what it says has been agreed. So it isn't due.
  claim if old @agreed is not none {
    every at, standing in @standings(copies) {
      if waits(found[at]) { waits(standing) or standing is :current }
    }
  }

  // Its wording is remembered as waiting, so moving it within its file can't make it an edit.
  claim if old @agreed is not none and not is_by_hand {
    every at, seen in copies {
      if found[at] is :returned | :unmatched { trail.is_waiting(@trails, seen) }
    }
  }

  // Each return is noted, ready for `confirm`.
  claim if @agreed is not none {
    every at, standing in @standings(copies) {
      standing is not :returned or returns.has_noted(@returns, copies[at])
    }
  }

  // Each copy will be found again in the next round.
  claim if @agreed is not none {
    every at in 0..copies.size { trail.filed(@trails, copies, at) is not none }
  }

  // The first wording is agreed exactly when the copies that aren't blank all have it.
  claim if old @agreed is none {
    every seen in copies {
      if not is_blank(seen.wording) {
        (@agreed is not none)
            == copies.all(other => is_blank(other.wording) or other.wording == seen.wording)
          and (@agreed is none or @agreed == seen.wording)
      }
    }
  }

  // Making every copy the same by hand settles the passage, and nothing else here ends a conflict.
  claim if old @agreed is not none {
    if is_by_hand {
      not @is_stopped and @agreed == copies[0].wording
    } else {
      @is_stopped or not old @is_stopped
    }
  }

  // So no file is rewritten after a checkout, whatever each copy has held before.
  claim if old @agreed is not none and is_by_hand { @due_for_update(copies).is_empty() }

  // A stopped passage stays stopped for as long as its copies differ.
  claim if old @is_stopped and differ(copies) { @is_stopped }

  // Copies that were deleted, emptied or taken back to an earlier wording can't change what's
  // agreed, unless there are several and every one now says the same.
  claim if old @agreed is not none and (not are_all_seen or copies.size < 2 or differ(copies)) {
    @agreed == old @agreed or any seen in copies { is_new(seen.wording, old @history) }
  }

  if @agreed is none { @agree_at_first(copies) }
  if @is_settled_by_hand(copies, are_all_seen) {
    // A copy that's away took no part in this, so it has to be treated as new if it comes back.
    @trails.retain((path, _) => copies.any(seen => seen.path == path))
    @gone.clear()
    @agree(copies[0].wording)
    @is_stopped = false
  }

  agreed = @agreed else return
  standings = @standings(copies)
  combined = if @is_stopped { none } else { @with_edits(agreed, copies, standings) }
  @move_on(copies, standings, combined)
}

// Edits also conflict if together they would spread a withheld line.
spec fn safe_outcome(agreed: Wording, made: [Edit], withheld: Withheld) -> Wording? {
  require agreed.size <= Size.max_items(), made.size <= Size.max_items()

  combined = try outcome(agreed, made)
  if any line in lines_in(combined) { withheld.has(line) } { none } else { combined }
}

// Returns none if the edits conflict.
fn Passage.with_edits(
  self,
  agreed: Wording,
  copies: [Sighting],
  standings: [Standing],
) -> Wording? {
  proved require @agreed == agreed and standings == @standings(copies)

  spec made = edits_among(copies, standings)
  claim result == safe_outcome(agreed, made, @withheld(copies, standings))
  claim if every seen in copies { not is_new(seen.wording, @history) } { result == agreed }
  claim if made.size == 1 and made[0].base == agreed { result == made[0].wording }
  claim if result is some(now)
      and is_whole(agreed)
      and every seen in copies { is_whole(seen.wording) } {
    harms_no_line(agreed, made, now) and @adds_no_forgotten_line(agreed, now)
  }

  combined = try combine_edits(agreed, edits_in(copies, standings))

  // A lone edit would have waited, if it had a line to hold back.
  prove if made.size == 1 and made[0].base == agreed {
    every at, followed in trail.follow(@trails, copies) {
      if standings[at] is :edited(_) {
        not leaks.has_any(combined, @withheld_from(followed, copies[at].wording))
      }
    }
  } by {
    prove every at, followed in trail.follow(@trails, copies) {
      if standings[at] is :edited(base) {
        Edit { base, wording: copies[at].wording } == made[0]
          and not @would_leak(followed, agreed, made[0])
      }
    }
  }

  // One edit can take away the conflict that kept another's forgotten line from spreading.
  withheld = @withheld(copies, standings)
  spec trails = trail.follow(@trails, copies)
  prove if made.size == 1 and made[0].base == agreed {
    every at in 0..copies.size {
      if standings[at] is :edited(_) {
        every line in lines_in(combined) {
          not @withheld_from(trails[at], copies[at].wording).has(line)
        }
      }
    }
  }

  prove if made.size == 1 and made[0].base == agreed {
    every line in lines_in(combined) { not withheld.has(line) }
  }

  if leaks.has_any(combined, withheld) { none } else { combined }
}

// Agrees on `wording`, or is stopped if there's none. Either way, the copies that wait go on
// waiting.
fn Passage.move_on(edit self, copies: [Sighting], standings: [Standing], wording: Wording?) {
  proved require standings == @standings(copies)
  proved require if wording is some(next) { not is_blank(next) }

  claim @is_stopped == (wording is none)
  claim if @is_stopped {
    @agreed == old @agreed and @history == old @history
  } else {
    @agreed == wording
  }

  claim every at in 0..copies.size { trail.filed(@trails, copies, at) is not none }
  claim every at, seen in copies {
    if standings[at] is :returned | :unmatched { trail.is_waiting(@trails, seen) }
  }

  claim every at, standing in @standings(copies) {
    standing is :current
      or if waits(standings[at]) { waits(standing) } else { @is_stopped or standing is :behind }
  }

  claim every at, standing in @standings(copies) {
    standing is not :returned or returns.has_noted(@returns, copies[at])
  }

  was_agreed = @agreed else panic("a wording has been agreed")
  followed = trail.follow(@trails, copies)
  @is_stopped = wording is none
  @record(copies, standings)
  if wording is some(next) { @agree(next) }
  @returns = @returns_after_round(copies, followed, was_agreed)
}

// `followed` and `was_agreed` are from before the round's edits were taken in.
fn Passage.returns_after_round(
  self,
  copies: [Sighting],
  followed: [Trail],
  was_agreed: Wording,
) -> List<Return> {
  claim every at, standing in @standings(copies) {
    standing is not :returned or returns.has_noted(result, copies[at])
  }

  var waiting = List<Waiting>()
  standings = @standings(copies)
  for at, standing in standings {
    invariant every done in 0..at {
      standings[done] is not :returned or any found in waiting { found.seen == copies[done] }
    }

    if standing is not :returned { continue }

    // It may have gone back before, and then been emptied. Or the memory may be from a release that
    // noted no returns. Either way, it has missed all that came after its last wording in step.
    trail = followed[at]
    last_in_step = if trail.unconfirmed is none { none } else { trail.held.last() }
    base_if_new = if last_in_step is some(position) { @history[position] } else { was_agreed }
    waiting.push(Waiting { seen: copies[at], trail, base_if_new })
  }

  returns.carry_over(@returns, waiting, @trails, copies)
}

fn Passage.agree_at_first(edit self, copies: [Sighting]) {
  first = copies.first_where(seen => not is_blank(seen.wording)) else return
  if copies.all(seen => is_blank(seen.wording) or seen.wording == first.wording) {
    @agree(first.wording)
  }
}

// If someone has made every copy the same, as a checkout of another branch does, there's nothing
// to spread, and so nothing to ask.
pub fn Passage.is_settled_by_hand(self, copies: [Sighting], are_all_seen: Bool) -> Bool {
  if not are_all_seen or copies.size < 2 or is_blank(copies[0].wording) { return false }
  if copies.any(seen => seen.wording != copies[0].wording) { return false }
  if not @is_stopped and @agreed == copies[0].wording { return false }

  // A copy that has only fallen behind shows nobody's choice.
  @standings(copies).count(standing => standing is not :behind) >= 2
}

// Only an edited copy counts. One that's waiting for someone is left out.
spec fn edits_among(copies: [Sighting], standings: [Standing]) -> [Edit] {
  require standings.size == copies.size
  claim result.size <= copies.size

  last = standings.last() else return []
  earlier = edits_among(copies[..copies.size - 1], standings[..standings.size - 1])
  if last is :edited(base) {
    earlier + [Edit { base, wording: copies[copies.size - 1].wording }]
  } else {
    earlier
  }
}

fn edits_in(copies: [Sighting], standings: [Standing]) -> List<Edit> {
  require standings.size == copies.size

  claim result == edits_among(copies, standings)
  claim every change in result {
    any at in 0..copies.size {
      standings[at] is :edited(_) and copies[at].wording == change.wording
    }
  }

  claim every at, standing in standings {
    if standing is :edited(base) { result.has(Edit { base, wording: copies[at].wording }) }
  }

  var made = List<Edit>()
  for at, standing in standings {
    if standing is :edited(base) { made.push(Edit { base, wording: copies[at].wording }) }
  }

  made
}

// Moves each copy's trail on to the wording that it has now, unless it's waiting for someone. While
// the passage is stopped, it only notes which copies wait, so that none passes for an edit later.
fn Passage.record(edit self, copies: [Sighting], standings: [Standing]) {
  require standings.size == copies.size

  spec followed = trail.follow(old @trails, copies)
  claim @agreed == old @agreed and @is_stopped == old @is_stopped
  claim if @is_stopped { @history == old @history }
  claim every at in 0..copies.size {
    trail.filed(@trails, copies, at) is some(now)
      and has_moved_on(followed[at], now, standings[at], copies[at].wording, @history, @is_stopped)
  }

  var trails = trail.follow(@trails, copies)
  for at, seen in copies {
    invariant if trail.are_within(old @trails, (old @history).size) {
      every moved in trails { moved.is_within(@history.size) }
    }

    // The history only grows, so the trails that are done stay right.
    invariant every other in 0..at {
      has_moved_on(
        followed[other],
        trails[other],
        standings[other],
        copies[other].wording,
        @history,
        @is_stopped,
      )
    }

    match standings[at] {
      :current | :behind | :edited(_) if @is_stopped => trails[at].stop_waiting()
      :current | :behind => trails[at].hold(@remember(seen.wording))
      :edited(_) => trails[at] = Trail { held: [@remember(seen.wording)] }
      :returned => {
        trails[at].unconfirmed = seen.wording
        trails[at].is_emptied = false
      }
      :emptied => trails[at].is_emptied = true
      :unmatched => trails[at] = Trail { unconfirmed: seen.wording }
    }
  }

  trail.put_back(edit @trails, copies, trails)
}

spec fn has_moved_on(
  was: Trail,
  now: Trail,
  standing: Standing,
  wording: Wording,
  history: [Wording],
  is_stopped: Bool,
) -> Bool {
  match standing {
    :current | :behind | :edited(_) if is_stopped => now == Trail { held: was.held }
    :current | :behind | :edited(_) => now.latest(history) == wording
    :returned => now.held == was.held and now.unconfirmed == wording
    :emptied => now == Trail { ..was, is_emptied: true }
    :unmatched => now == Trail { unconfirmed: wording }
  }
}

// The places that have to be answered for, from the top.
pub fn Passage.clashes(self, copies: [Sighting]) -> List<Place> {
  if @is_stopped { @places(copies).filter(place => place.is_clash()) } else { [] }
}

// Only an edited copy has a version at any of them. One that's waiting is left out.
fn Passage.places(self, copies: [Sighting]) -> List<Place> {
  spec found = @standings(copies)
  claim @agreed is some(agreed)
    and result == clashes.asking_about(
      @withheld(copies, found),
      clashes.places(agreed, edits_among(copies, found), editors_in(copies, found)),
    )

  agreed = @agreed else panic("edits conflicted with nothing agreed")
  standings = @standings(copies)
  clashes.asking_about(
    @withheld(copies, standings),
    clashes.places(agreed, edits_in(copies, standings), editors_in(copies, standings)),
  )
}

// The copy in which each of `edits_in` was made.
fn editors_in(copies: [Sighting], standings: [Standing]) -> List<Sighting> {
  require standings.size == copies.size

  claim result
    == range_list(0, copies.size).filter(at => standings[at] is :edited(_)).map(at => copies[at])

  var editors = List<Sighting>()
  for at, standing in standings {
    if standing is :edited(_) { editors.push(copies[at]) }
  }

  editors
}

// Why a decision was refused.
pub table Refusal    | message: Str {
  blank              | "that copy is empty, and choosing it would empty the others"
  in_conflict        | "it has conflicting edits, so one copy has to be chosen"
  nothing_to_confirm | "no copy is waiting to be confirmed"
  several_to_confirm | "its copies went back to different wordings, so one has to be chosen"
  overtaken          | "the earlier wording conflicts with an edit made since, so use choose or keep"
  blank_result       | "those answers would leave it blank, and empty every copy"
}

// Makes `wording` the agreed one, and every one of `copies` due to get it, whatever it says now.
pub fn Passage.choose(edit self, copies: [Sighting], wording: Wording) {
  claim fails == is_blank(wording)
  claim if succeeds { @agreed == wording and not @is_stopped }
  claim if succeeds {
    every standing in @standings(copies) { standing is :current | :behind }
  }

  claim if fails { identical(self, old self) }

  if is_blank(wording) { fail Refusal.blank }

  @is_stopped = false
  @record(copies, List.filled(copies.size, Standing.behind))
  @agree(wording)
  @returns.clear()
}

// Ends a conflict with a wording for each of its clashes, and takes in the edits that don't clash.
pub fn Passage.resolve(edit self, copies: [Sighting], answers: [Wording]) {
  require @is_stopped

  spec found = (old self).standings(copies)
  spec answered = clashes.settled((old self).places(copies), answers)

  // It's refused only if nothing would be left. Otherwise the result is agreed.
  claim fails == every byte in answered { byte.is_space() }
  claim if fails { identical(self, old self) }
  claim if succeeds { not @is_stopped and @agreed is some(now) and now == answered }

  // A copy that was waiting goes on waiting, unless it has that very wording. Every other copy has
  // it or is due to get it.
  claim if succeeds {
    every at, standing in @standings(copies) {
      standing is :current or if waits(found[at]) { waits(standing) } else { standing is :behind }
    }
  }

  // Each return is still noted, ready for `confirm`.
  claim if succeeds {
    every at, standing in @standings(copies) {
      standing is not :returned or returns.has_noted(@returns, copies[at])
    }
  }

  settled = clashes.settle(@places(copies), answers)
  if is_blank(settled) { fail Refusal.blank_result }

  @move_on(copies, @standings(copies), settled)
}

// Takes in a return to an earlier wording, as an edit of what was agreed until the latest copy went
// back. Unlike `choose`, it leaves the copies that have other troubles. It follows `reconcile`.
pub fn Passage.confirm(edit self, copies: [Sighting]) {
  claim if old @is_stopped { fails }
  claim if fails { identical(self, old self) }

  // It's accepted exactly when the copies that went back all say the same, and that combines with
  // the edits since the latest return. The result is then agreed.
  spec found = (old self).standings(copies)
  claim succeeds
    == (not old @is_stopped and found.has(:returned) and every i in 0..copies.size {
      every j in 0..copies.size {
        if found[i] is :returned and found[j] is :returned {
          copies[i].wording == copies[j].wording
            and (old self).with_return_to(copies[i].wording) is not none
        }
      }
    })

  claim if succeeds {
    not @is_stopped and every at in 0..copies.size {
      if found[at] is :returned { @agreed == (old self).with_return_to(copies[at].wording) }
    }
  }

  // It reaches every copy but those that are emptied or new, which go on waiting.
  claim if succeeds {
    every at, standing in @standings(copies) {
      if found[at] is :emptied | :unmatched {
        waits(standing) or standing is :current
      } else {
        standing is :current | :behind
      }
    }
  }

  if @is_stopped { fail Refusal.in_conflict }

  var standings = @standings(copies)
  first = standings.find(:returned) else fail Refusal.nothing_to_confirm
  wording = copies[first].wording
  for at, seen in copies {
    invariant standings.size == copies.size and every other in 0..copies.size {
      if other < at and found[other] is :returned {
        copies[other].wording == wording and standings[other] is :edited(_)
      } else {
        standings[other] == found[other]
      }
    }

    if standings[at] is not :returned { continue }
    if seen.wording != wording { fail Refusal.several_to_confirm }
    standings[at] = :edited(wording)
  }

  combined = @with_return_to(wording) else fail Refusal.overtaken
  @record(copies, standings)
  @agree(combined)
  @returns.clear()
}

// Combines a return to `wording` with the edits that have been taken in since.
fn Passage.with_return_to(self, wording: Wording) -> Wording? {
  // It goes by the usual rules, from what was agreed until the last copy went back to that wording.
  claim @agreed is some(was)
    and returns.latest_base(@returns, wording) is some(base)
    and result == outcome(was, [Edit { base, wording }])

  // So no line that was written since is dropped.
  claim if result is some(now) and @agreed is some(was) and is_whole(was) and is_whole(wording) {
    returns.latest_base(@returns, wording) is some(base)
      and every line in lines_in(was) { lines_in(base).has(line) or lines_in(now).has(line) }
  }

  agreed = @agreed else panic("a copy went back with nothing agreed")
  base = returns.latest_base(@returns, wording) else panic("the round has noted each return")
  combine_edits(agreed, [Edit { base, wording }])
}

fn Passage.agree(edit self, wording: Wording) {
  proved require not is_blank(wording)

  // A forgotten wording's number isn't used again, even for the same text.
  latest = @history.find_last_where(other => other == wording)
  if latest is not some(at) or @forgotten.has(at) { @history.push(wording) }
  @agreed = wording
  @resurfaced.release(wording)
}

// Returns the wording's position in the history.
fn Passage.remember(edit self, wording: Wording) -> Size {
  if @history.find(wording) is some(position) { return position }
  @history.push(wording)
  @history.size - 1
}
