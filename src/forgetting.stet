// A forgotten wording keeps its place in the history, so that no number or trail changes. What goes
// is the text of the lines that no other wording has, each of which is saved as a mask. A round
// puts back those that a copy has again, so that it recognizes an old buffer by the usual rules.
part of passage

// The history as the writer is shown it, from number 1 up. A forgotten wording is none.
pub fn Passage.listed(self) -> List<Wording?> { @numbered().map(at => @kept_at(at)) }

// The positions in the history that have a number. A blank wording has none.
fn Passage.numbered(self) -> List<Size> {
  var positions = List<Size>()
  for at, wording in @history {
    if @forgotten.has(at) or not is_blank(wording) { positions.push(at) }
  }

  positions
}

fn Passage.kept_at(self, position: Size) -> Wording? {
  if @forgotten.has(position) { none } else { @history[position] }
}

// The text stays until `conceal`.
pub fn Passage.forget(edit self, numbers: [Int]) {
  numbered = @numbered()
  for number in numbers { _ = @forgotten.add(numbered[number - 1]) }
}

// Masks each line that only forgotten wordings have, wherever it's remembered.
pub fn Passage.conceal(edit self) {
  if @forgotten.is_empty() { return }

  var forgotten = List<Wording>(), kept = List<Wording>()
  for at, wording in @history {
    if @forgotten.has(at) { forgotten.push(wording) } else { kept.push(wording) }
  }

  @swap_lines(Swaps.masking(forgotten, kept))
}

// Undoes `conceal` for the lines that these copies have.
pub fn Passage.recall(edit self, copies: [Sighting]) {
  if @forgotten.is_empty() { return }

  changed = copies.filter(seen => @agreed != seen.wording).map(seen => copy seen.wording)
  @swap_lines(Swaps.unmasking(changed))
}

fn Passage.swap_lines(edit self, swaps: Swaps) {
  for at in @forgotten { @history[at] = swaps.apply(@history[at]) }
  for _, edit in_file in @trails {
    for edit followed in in_file {
      followed.unconfirmed = followed.unconfirmed.map(waiting => swaps.apply(waiting))
    }
  }

  for edit noted in @returns {
    noted.wording = swaps.apply(noted.wording)
    noted.base = swaps.apply(noted.base)
  }
}
