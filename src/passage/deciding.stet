// What the writer can decide about a passage: choose, resolve and confirm.
part of passage

// Why a decision was refused.
pub table Refusal    | message: Str {
  blank              | "that copy is empty, and choosing it would empty the others"
  in_conflict        | "it has conflicting edits, so one copy has to be chosen"
  nothing_to_confirm | "no copy is waiting to be confirmed"
  several_to_confirm | "its copies went back to different wordings, so one has to be chosen"
  overtaken          | "the earlier wording conflicts with an edit made since, so use choose or keep"
  blank_result       | "those answers would leave it blank, and empty every copy"
}

// Makes `wording` the agreed one, and every one of `copies` due to get it, whatever it says now.
pub fn Passage.choose(edit self, copies: [Sighting], wording: Wording) {
  claim fails == is_blank(wording)
  claim if succeeds { @agreed == wording and not @is_stopped }
  claim if succeeds {
    every standing in @standings(copies) { standing is :current | :behind }
  }

  claim if fails { identical(self, old self) }

  if is_blank(wording) { fail Refusal.blank }

  @is_stopped = false

  // Any copy may now be written over, which is just what being behind allows. Recording one so puts
  // its wording in the history and ends its wait. It keeps its trail, as an edited copy wouldn't,
  // so its editor's old buffers are still recognized.
  @record(copies, List.filled(copies.size, Standing.behind))
  @agree(wording)
  @returns.clear()
}

// The places that have to be answered for, from the top.
pub fn Passage.clashes(self, copies: [Sighting]) -> List<Place> {
  if @is_stopped { @places(copies).filter(place => place.is_clash()) } else { [] }
}

// Only an edited copy has a version at any of them. One that's waiting is left out.
fn Passage.places(self, copies: [Sighting]) -> List<Place> {
  spec found = @standings(copies)
  claim @agreed is some(agreed)
    and result == asking_about(
      @withheld_from_edits(copies, found),
      clashes.places(agreed, edits_among(copies, found), editors_in(copies, found)),
    )

  agreed = @agreed else panic("edits conflicted with nothing agreed")
  standings = @standings(copies)
  asking_about(
    @withheld_from_edits(copies, standings),
    clashes.places(agreed, edits_in(copies, standings), editors_in(copies, standings)),
  )
}

// Ends a conflict with a wording for each of its clashes, and takes in the edits that don't clash.
pub fn Passage.resolve(edit self, copies: [Sighting], answers: [Wording]) {
  require @is_stopped

  spec found = (old self).standings(copies)
  spec answered = clashes.settled((old self).places(copies), answers)

  // It's refused only if nothing would be left. Otherwise the result is agreed.
  claim fails == every byte in answered { byte.is_space() }
  claim if fails { identical(self, old self) }
  claim if succeeds { not @is_stopped and @agreed is some(now) and now == answered }

  // A copy that was waiting goes on waiting, unless it has that very wording. Every other copy has
  // it or is due to get it.
  claim if succeeds {
    every at, standing in @standings(copies) {
      standing is :current or if waits(found[at]) { waits(standing) } else { standing is :behind }
    }
  }

  // Each return is still noted, ready for `confirm`.
  claim if succeeds {
    every at, standing in @standings(copies) {
      standing is not :returned or returns.has_noted(@returns, copies[at])
    }
  }

  settled = clashes.settle(@places(copies), answers)
  if is_blank(settled) { fail Refusal.blank_result }

  @move_on(copies, @standings(copies), settled)
}

// Takes in a return to an earlier wording, as an edit of what was agreed until the latest copy went
// back. Unlike `choose`, it leaves the copies that have other troubles. It follows `reconcile`.
pub fn Passage.confirm(edit self, copies: [Sighting]) {
  claim if old @is_stopped { fails }
  claim if fails { identical(self, old self) }

  // It's accepted exactly when the copies that went back all say the same, and that combines with
  // the edits since the latest return. The result is then agreed.
  spec found = (old self).standings(copies)
  claim succeeds
    == (not old @is_stopped and found.has(:returned) and every i in 0..copies.size {
      every j in 0..copies.size {
        if found[i] is :returned and found[j] is :returned {
          copies[i].wording == copies[j].wording
            and (old self).with_return_to(copies[i].wording) is not none
        }
      }
    })

  claim if succeeds {
    not @is_stopped and every at in 0..copies.size {
      if found[at] is :returned { @agreed == (old self).with_return_to(copies[at].wording) }
    }
  }

  // It reaches every copy but those that are emptied or new, which go on waiting.
  claim if succeeds {
    every at, standing in @standings(copies) {
      if found[at] is :emptied | :unmatched {
        waits(standing) or standing is :current
      } else {
        standing is :current | :behind
      }
    }
  }

  if @is_stopped { fail Refusal.in_conflict }

  var standings = @standings(copies)
  first = standings.find(:returned) else fail Refusal.nothing_to_confirm
  wording = copies[first].wording
  for at, seen in copies {
    invariant standings.size == copies.size and every other in 0..copies.size {
      if other < at and found[other] is :returned {
        copies[other].wording == wording and standings[other] is :edited(_)
      } else {
        standings[other] == found[other]
      }
    }

    if standings[at] is not :returned { continue }
    if seen.wording != wording { fail Refusal.several_to_confirm }

    // A confirmed return is the copy's own edit. So its trail starts afresh, and its next save
    // isn't taken for an old buffer of what it undid. `record` ignores the base, so any wording
    // will do.
    standings[at] = :edited(wording)
  }

  combined = @with_return_to(wording) else fail Refusal.overtaken
  @record(copies, standings)
  @agree(combined)
  @returns.clear()
}

// Combines a return to `wording` with the edits that have been taken in since.
fn Passage.with_return_to(self, wording: Wording) -> Wording? {
  // It goes by the usual rules, from what was agreed until the last copy went back to that wording.
  claim @agreed is some(was)
    and returns.latest_base(@returns, wording) is some(base)
    and result == outcome(was, [Edit { base, wording }])

  // So no line that was written since is dropped.
  claim if result is some(now) and @agreed is some(was) and is_whole(was) and is_whole(wording) {
    returns.latest_base(@returns, wording) is some(base)
      and every line in lines_in(was) { lines_in(base).has(line) or lines_in(now).has(line) }
  }

  agreed = @agreed else panic("a copy went back with nothing agreed")
  base = returns.latest_base(@returns, wording) else panic("the round has noted each return")
  combine_edits(agreed, [Edit { base, wording }])
}
