// Remembers what a round or a decision has made of each copy, ready for the next round.
part of passage

// Agrees on `wording`, or is stopped if there's none. Either way, the copies that wait go on
// waiting.
fn Passage.move_on(edit self, copies: [Sighting], standings: [Standing], wording: Wording?) {
  proved require standings == @standings(copies)
  proved require if wording is some(next) { not is_blank(next) }

  claim @is_stopped == (wording is none)
  claim if @is_stopped {
    @agreed == old @agreed and @history == old @history
  } else {
    @agreed == wording
  }

  claim every at in 0..copies.size { trail.filed(@trails, copies, at) is not none }
  claim every at, seen in copies {
    if standings[at] is :returned | :unmatched { trail.is_waiting(@trails, seen) }
  }

  claim every at, standing in @standings(copies) {
    standing is :current
      or if waits(standings[at]) { waits(standing) } else { @is_stopped or standing is :behind }
  }

  claim every at, standing in @standings(copies) {
    standing is not :returned or returns.has_noted(@returns, copies[at])
  }

  was_agreed = @agreed else panic("a wording has been agreed")
  followed = trail.follow(@trails, copies)
  @is_stopped = wording is none
  @record(copies, standings)
  if wording is some(next) { @agree(next) }
  @returns = @returns_after_round(copies, followed, was_agreed)
}

// `followed` and `was_agreed` are from before the round's edits were taken in.
fn Passage.returns_after_round(
  self,
  copies: [Sighting],
  followed: [Trail],
  was_agreed: Wording,
) -> List<Return> {
  claim every at, standing in @standings(copies) {
    standing is not :returned or returns.has_noted(result, copies[at])
  }

  var waiting = List<Waiting>()
  standings = @standings(copies)
  for at, standing in standings {
    invariant every done in 0..at {
      standings[done] is not :returned or any found in waiting { found.seen == copies[done] }
    }

    if standing is not :returned { continue }

    // It may have gone back before, and then been emptied. Or the memory may be from a release that
    // noted no returns. Either way, it has missed all that came after its last wording in step.
    trail = followed[at]
    last_in_step = if trail.unconfirmed is none { none } else { trail.held.last() }
    base_if_new = if last_in_step is some(position) { @history[position] } else { was_agreed }
    waiting.push(Waiting { seen: copies[at], trail, base_if_new })
  }

  returns.carry_over(@returns, waiting, @trails, copies)
}

// Moves each copy's trail on to the wording that it has now, unless it's waiting for someone. While
// the passage is stopped, it only notes which copies wait, so that none passes for an edit later.
fn Passage.record(edit self, copies: [Sighting], standings: [Standing]) {
  require standings.size == copies.size

  spec followed = trail.follow(old @trails, copies)
  claim @agreed == old @agreed and @is_stopped == old @is_stopped
  claim if @is_stopped { @history == old @history }
  claim every at in 0..copies.size {
    trail.filed(@trails, copies, at) is some(now)
      and has_moved_on(followed[at], now, standings[at], copies[at].wording, @history, @is_stopped)
  }

  var trails = trail.follow(@trails, copies)
  for at, seen in copies {
    invariant if trail.are_within(old @trails, (old @history).size) {
      every moved in trails { moved.is_within(@history.size) }
    }

    // The history only grows, so the trails that are done stay right.
    invariant every other in 0..at {
      has_moved_on(
        followed[other],
        trails[other],
        standings[other],
        copies[other].wording,
        @history,
        @is_stopped,
      )
    }

    match standings[at] {
      :current | :behind | :edited(_) if @is_stopped => trails[at].stop_waiting()
      :current | :behind => trails[at].hold(@remember(seen.wording))
      :edited(_) => trails[at] = Trail { held: [@remember(seen.wording)] }
      :returned => {
        trails[at].unconfirmed = seen.wording
        trails[at].is_emptied = false
      }
      :emptied => trails[at].is_emptied = true
      :unmatched => trails[at] = Trail { unconfirmed: seen.wording }
    }
  }

  trail.put_back(edit @trails, copies, trails)
}

spec fn has_moved_on(
  was: Trail,
  now: Trail,
  standing: Standing,
  wording: Wording,
  history: [Wording],
  is_stopped: Bool,
) -> Bool {
  match standing {
    :current | :behind | :edited(_) if is_stopped => now == Trail { held: was.held }
    :current | :behind | :edited(_) => now.latest(history) == wording
    :returned => now.held == was.held and now.unconfirmed == wording
    :emptied => now == Trail { ..was, is_emptied: true }
    :unmatched => now == Trail { unconfirmed: wording }
  }
}
