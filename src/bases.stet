// Guesses a save's base, which is the wording that it was made from, or says that it has to wait.
// Only the text shows how old an editor's buffer was. `base_of` has the rules in the order in which
// they apply, and the rest of this file has the questions that it asks, in that order too.
//
// It's asked only about a new wording in a known copy. So `Passage.standing` has already made a
// save wait if it's blank, is in the history, or is waiting elsewhere in its file. Afterward it
// makes one wait that would spread a forgotten line from the base that's found here.
import ./edits { Edit }
import ./masks { filled_in, has_mask }
import ./merge { line_counts }
import ./nearest
import ./old_buffer
import ./reordering
import ./trail { Trail }
import ./wording {
  Wording, token_distance, distinct_lines, has_words, is_blank, is_in_any, is_worded, line_distance,
  lines_in, lines_of,
}

// Returns none if the save waits, since it may be going back to an earlier wording on purpose. The
// copy's latest wording means a fresh edit, and any other an old buffer.
pub fn base_of(trail: Trail, history: [Wording], agreed: Wording, edited: Wording) -> Wording? {
  require not trail.held.is_empty()

  spec possible = possible_bases(trail, history, edited)
  spec opened_at = old_buffer.opened_at(possible, agreed, edited)

  // The base is a wording that this copy has held, and an empty one only if that's possible.
  claim if result is some(base) {
    trail.held_wordings(history).has(base) and possible.has(base)
  }

  // It's the latest of those, or else the one that the save looks most like.
  claim if result is some(base) {
    base == possible[0] or base == likeliest_base(possible, agreed, edited)
  }

  // A wording that's waiting to be confirmed goes on waiting.
  claim if trail.unconfirmed == edited { result is none }

  // A save that's nearest in lines to the latest wording is never combined as an old buffer. It's
  // an edit of that wording, unless it waits or conflicts.
  claim if result is some(base) and is_nearest_to_latest(possible, edited) {
    base == possible[0] or merge.combine(base, agreed, edited) is none
  }

  // Apart from that, an old buffer with an edit of its own gets the base that was found for it,
  // however alike the words are. It can only be held back instead if the copy was already waiting.
  claim if opened_at is some(base) and merge.overlay(base, possible[0], edited) != possible[0] {
    result == base
      or (result is none and trail.unconfirmed is not none)
      or (result == possible[0] and is_nearest_to_latest(possible, edited))
  }

  // Any other save whose tokens are nearest to the latest wording's is an edit of that.
  claim if opened_at is none and trail.unconfirmed is none and every other in possible {
    token_distance(filled_in(possible[0], agreed, edited), edited)
      <= token_distance(filled_in(other, agreed, edited), edited)
  } {
    result == possible[0]
  }

  held = possible_bases(trail, history, edited)
  latest = held[0]

  // 1. A wording that's waiting goes on waiting.
  if trail.unconfirmed == edited { return none }

  // 2. So does a further edit of it.
  likeliest = likeliest_base(held, agreed, edited)
  if trail.unconfirmed is some(waiting) and is_further_edit(waiting, likeliest, edited) {
    return none
  }

  // 3. A save that looks most like the latest wording is a fresh edit.
  if likeliest == latest { return latest }

  // It looks like an earlier wording. But an old buffer wouldn't have any change made since.
  if shares_a_change(likeliest, latest, edited) {
    // 4. It's a fresh edit if it only builds on those changes.
    if is_reached_through(latest, likeliest, edited) { return latest }

    // 5. It may be undoing some of them, so a copy that was waiting goes on waiting.
    if trail.unconfirmed is not none or trail.is_emptied { return none }

    // 6. It's a fresh edit if it undoes no change to a worded line, and otherwise it waits.
    is_up_to_date = has_every_newer_line(likeliest, agreed, edited)
      and not brings_back_a_line(held, likeliest, agreed, edited)
    return if is_up_to_date { latest } else { none }
  }

  // 7. If whole lines point to the latest wording, it's a fresh edit, since combining it as an old
  // buffer could alter it. That mustn't hide a conflict, though.
  if is_nearest_to_latest(held, edited)
      and not really_conflicts(likeliest, latest, agreed, edited) {
    return latest
  }

  // 8. It's an old buffer.
  likeliest
}

// The held wordings that `edited` may have been made from, with the latest first. It wasn't typed
// into empty markers if most of its worded lines are ones that the copy has held.
fn possible_bases(trail: Trail, history: [Wording], edited: Wording) -> List<Wording> {
  spec held = trail.held_wordings(history)
  spec worded = lines_in(edited).filter(line => has_words(line))
  claim if 2 * worded.count(line => is_in_any(line, held)) > worded.size {
    result == held.filter(wording => not is_blank(wording))
  } else {
    result == held
  }

  claim result.is_empty() == trail.held.is_empty()

  newest_first = trail.held_wordings(history)
  if not newest_first.any(wording => is_blank(wording)) { return newest_first }

  known = distinct_lines(newest_first)
  saved = lines_of(edited).filter(line => is_worded(line))
  if 2 * saved.count(line => known.has(line)) <= saved.size { return newest_first }

  // Some wording has a worded line, so that one is left.
  prove every other in held {
    not is_blank(other) or every line in lines_in(other) { not has_words(line) }
  } by {
    wording.lines_of_blank(other)
  }

  prove any line in saved { known.has(line) }
  prove any other in held { not is_blank(other) }

  newest_first.filter(wording => not is_blank(wording))
}

// The earlier wording that its whole lines show it to be an old buffer of, if there is one.
// Otherwise it's the one with the nearest tokens, or the latest of those that are as near.
fn likeliest_base(held: [Wording], agreed: Wording, edited: Wording) -> Wording {
  require not held.is_empty()

  claim held.has(result)

  old_buffer.opened_at(held, agreed, edited)
    else held[nearest.position(held.map(wording => filled_in(wording, agreed, edited)), edited)]
}

// Whether `edited` is nearer to the wording that's waiting than to `base`. Only whole lines can be
// compared with a forgotten one, and then a tie may be an edit of that line.
fn is_further_edit(waiting: Wording, base: Wording, edited: Wording) -> Bool {
  if has_mask(waiting) or has_mask(base) {
    line_distance(waiting, edited) <= line_distance(base, edited)
  } else {
    token_distance(waiting, edited) < token_distance(base, edited)
  }
}

// Whether `edited` has any of the changes from `base` to `latest`.
fn shares_a_change(base: Wording, latest: Wording, edited: Wording) -> Bool {
  claim if result and merge.overlay(base, latest, edited) != latest {
    any line in lines_in(edited) {
      has_words(line) and lines_in(latest).has(line) and not lines_in(base).has(line)
    }
  }

  (base_lines, latest_lines) = (Set.of(lines_of(base)), Set.of(lines_of(latest)))
  has_a_new_line = lines_of(edited).any(line => {
    latest_lines.has(line) and not base_lines.has(line) and is_worded(line)
  })

  if has_a_new_line { return true }

  // A line that was moved is lined up as deleted, but deleting it is no part of that change.
  merge.overlay(base, latest, edited) == latest
    and not reordering.is_contested(latest, [Edit { base, wording: edited }])
}

// Whether a shortest way from `base` to `edited`, in whole lines, goes through `latest`. Every line
// counts here, and so does its position. So a save that moves a new line fails this, and is left to
// the next two tests, which ask only which worded lines it has.
fn is_reached_through(latest: Wording, base: Wording, edited: Wording) -> Bool {
  line_distance(base, latest) + line_distance(latest, edited) == line_distance(base, edited)
}

// Whether worded lines have been written since `base`, and `edited` has all of them.
fn has_every_newer_line(base: Wording, agreed: Wording, edited: Wording) -> Bool {
  (before, saved) = (Set.of(lines_of(base)), Set.of(lines_of(edited)))
  written = lines_of(agreed).filter(line => is_worded(line) and not before.has(line))
  not written.is_empty() and written.all(line => saved.has(line))
}

// Whether `edited` has a worded line that has been deleted or reworded since `base`, even one that
// only a later wording had. `held` has the latest first.
fn brings_back_a_line(held: [Wording], base: Wording, agreed: Wording, edited: Wording) -> Bool {
  at = held.find(base) else panic("the copy has held its base")
  held[..=at].any(earlier => brings_back_from(earlier, agreed, edited))
}

// If `agreed` still has the same text elsewhere, one more of it may belong to a new step. So it's
// the line that went only if it's between the same two lines again.
fn brings_back_from(earlier: Wording, agreed: Wording, edited: Wording) -> Bool {
  (before, now, saved) = (line_counts(earlier), line_counts(agreed), line_counts(edited))
  in_place = with_neighbors(edited).difference(with_neighbors(agreed))
  with_neighbors(earlier).any(setting => {
    line = setting.line
    is_worded(line)
      and min(before[line], saved.get(line) else 0) > (now.get(line) else 0)
      and (not now.has(line) or in_place.has(setting))
  })
}

data Setting { above: [u8]?, line: [u8], below: [u8]? }

fn with_neighbors(wording: Wording) -> Set<Setting> {
  lines = lines_of(wording)
  Set.of(List.filled_by(lines.size, at => {
    Setting { above: lines.get(at - 1), line: lines[at], below: lines.get(at + 1) }
  }))
}

// Whether it's fewer edited lines from the first of `held` than from any other.
fn is_nearest_to_latest(held: [Wording], edited: Wording) -> Bool {
  claim result == every other in held {
    other == held[0] or line_distance(held[0], edited) < line_distance(other, edited)
  }

  latest = held.first() else return true
  from_latest = line_distance(latest, edited)
  held.all(other => other == latest or from_latest < line_distance(other, edited))
}

// Whether `edited`, as an old buffer of `base`, conflicts with what it missed. A deleted line
// that's typed again in a new step only seems to, since it looks like one that was both moved and
// deleted.
fn really_conflicts(base: Wording, latest: Wording, agreed: Wording, edited: Wording) -> Bool {
  if merge.combine(base, agreed, edited) is not none { return false }

  merge.overlay(base, agreed, edited) is none or not retypes_a_line(base, latest, edited)
}

// Whether `edited` adds a line that was deleted since `base`, together with one that's new.
fn retypes_a_line(base: Wording, latest: Wording, edited: Wording) -> Bool {
  (base_lines, latest_lines) = (Set.of(lines_of(base)), Set.of(lines_of(latest)))
  merge.slots(lines_of(latest), lines_of(edited)).any(slot => {
    added = slot.filter(line => is_worded(line) and not latest_lines.has(line))
    added.any(line => base_lines.has(line)) and added.any(line => not base_lines.has(line))
  })
}
