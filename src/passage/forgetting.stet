// A forgotten wording keeps its place in the history, so that no number or trail changes. What goes
// is the text of the lines that no other wording has, each of which is saved as a mask. A round
// puts back those that a copy has again, so that it recognizes an old buffer by the usual rules.
part of passage

// Whether the same wordings are forgotten as in `earlier`, and all its others are where they were.
pub spec fn Passage.has_history_of(self, earlier: Passage) -> Bool {
  @forgotten == earlier.forgotten
    and @history.size >= earlier.history.size
    and every at in 0..earlier.history.size {
      @forgotten.has(at) or @history[at] == earlier.history[at]
    }
}

// The history as the writer is shown it, from number 1 up. A forgotten wording is none.
pub fn Passage.listed(self) -> List<Wording?> {
  claim result.size == @numbered().size
  claim every index, at in @numbered() { result[index] == @kept_at(at) }

  @numbered().map(at => @kept_at(at))
}

// The positions in the history that have a number. A blank wording has none.
fn Passage.numbered(self) -> List<Size> {
  claim result == range_list(0, @history.size).filter(at => @has_number(at))
  claim every at in result { at < @history.size }
  claim every i in 0..result.size {
    every j in 0..i { result[j] < result[i] }
  }

  var positions = List<Size>()
  for at, wording in @history {
    if @forgotten.has(at) or not is_blank(wording) { positions.push(at) }
  }

  positions
}

spec fn Passage.has_number(self, position: Int) -> Bool {
  @forgotten.has(position) or not is_blank(@history.get(position) else [])
}

fn Passage.kept_at(self, position: Size) -> Wording? {
  if @forgotten.has(position) { none } else { @history[position] }
}

// The text stays until `conceal`.
pub fn Passage.forget(edit self, numbers: [Int]) {
  proved require every number in numbers {
    @listed().get(number - 1) is some(some(wording)) and @agreed != wording
  }

  claim is_without(@listed(), (old self).listed(), numbers)
  claim identical(self, Passage { ..old self, forgotten: @forgotten })

  numbered = @numbered()
  positions = numbers.map(number => numbered[number - 1])
  @forgotten.extend(positions)
  proof same_numbers(old self, self, @history.size)
  prove every index, at in numbered { positions.has(at) == numbers.has(index + 1) }
}

// Whether the wordings with these numbers are gone, and every other is there under its number.
pub spec fn is_without(now: [Wording?], was: [Wording?], numbers: [Int]) -> Bool {
  now.size == was.size and every at in 0..was.size {
    if numbers.has(at + 1) { now[at] is none } else { now[at] == was[at] }
  }
}

// Masks each line that only forgotten wordings have, wherever it's remembered.
pub fn Passage.conceal(edit self) {
  claim @is_concealed_from(old self)

  if @forgotten.is_empty() { return }

  var forgotten = List<Wording>(), kept = List<Wording>()
  for at, wording in @history {
    invariant every done in 0..at {
      if @forgotten.has(done) { forgotten.has(@history[done]) }
    }

    invariant every other in kept {
      any done in 0..at { not @forgotten.has(done) and @history[done] == other }
    }

    if @forgotten.has(at) { forgotten.push(wording) } else { kept.push(wording) }
  }

  prove every line: List<u8> {
    if @is_secret(line) { masks.is_secret(line, forgotten, kept) }
  }

  @swap_lines(Swaps.masking(forgotten, kept))
  proof same_numbers(old self, self, @history.size)
}

// Whether this lists the same as `was`, and has no line that only its forgotten wordings had.
pub spec fn Passage.is_concealed_from(self, was: Passage) -> Bool {
  @listed() == was.listed() and every line: List<u8> {
    if was.is_secret(line) { not @has_line(line) }
  }
}

spec fn Passage.is_secret(self, line: [u8]) -> Bool {
  not masks.is_mask(line)
    and (any at in @forgotten { lines_in(@history.get(at) else []).has(line) })
    and every at, wording in @history { @forgotten.has(at) or not lines_in(wording).has(line) }
}

spec fn Passage.has_line(self, line: [u8]) -> Bool {
  wording.is_in_any(line, @history)
    or (any _, in_file in @trails {
      any followed in in_file {
        followed.unconfirmed is some(waiting) and lines_in(waiting).has(line)
      }
    })
    or any noted in @returns {
      lines_in(noted.wording).has(line) or lines_in(noted.base).has(line)
    }
}

proof fn same_numbers(was: Passage, now: Passage, count: Int) {
  require count >= 0, every at in 0..count { now.has_number(at) == was.has_number(at) }
  claim range_list(0, count).filter(at => now.has_number(at))
    == range_list(0, count).filter(at => was.has_number(at))

  if count > 0 { same_numbers(was, now, count - 1) }
}

// Undoes `conceal` for the lines that these copies have.
pub fn Passage.recall(edit self, copies: [Sighting]) {
  if @forgotten.is_empty() { return }

  changed = copies.filter(seen => @agreed != seen.wording).map(seen => copy seen.wording)
  unmasking = Swaps.unmasking(changed)
  for at in @forgotten { @resurfaced.note(@history[at], unmasking) }
  @swap_lines(unmasking)
}

fn Passage.swap_lines(edit self, swaps: Swaps) {
  claim @history.size == (old @history).size
  claim if swaps.only_masks() {
    (every at in @forgotten { swaps.is_done_with(@history[at]) })
      and (every _, in_file in @trails {
        every followed in in_file { swaps.is_done_with(followed.unconfirmed else []) }
      })
      and every noted in @returns {
        swaps.is_done_with(noted.wording) and swaps.is_done_with(noted.base)
      }
  }

  for at in @forgotten {
    invariant every done in @forgotten {
      _rest.has(done) or not swaps.only_masks() or swaps.is_done_with(@history[done])
    }

    @history[at] = swaps.apply(@history[at])
  }

  trail.swap_lines(edit @trails, swaps)
  @returns = @returns.map(noted => {
    Return { ..noted, wording: swaps.apply(noted.wording), base: swaps.apply(noted.base) }
  })
}
