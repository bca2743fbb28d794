// Cuts the agreed wording into places, and says what each edited copy has at each. The places where
// they disagree are the clashes.
import ./merge { Lines }
import ./trail { Sighting }
import ./wording { Wording, lines_of }

// A copy that has a new wording, and the one that it was made from.
pub data EditedCopy { seen: Sighting, base: Wording }

// Usually one line, or the gap between two.
pub data Place {
  agreed: Wording,
  // The copies that edited it, in order. Each has just its lines here as its wording.
  versions: List<Sighting> = [],
  // Whether an old buffer edited it without seeing what's agreed here.
  is_overtaken: Bool = false,
}

pub fn Place.is_clash(self) -> Bool {
  @is_overtaken or @versions.any(version => version.wording != @versions[0].wording)
}

// From the top. Together they have the whole of `agreed`.
pub fn places(agreed: Wording, edited: [EditedCopy]) -> List<Place> {
  lines = lines_of(agreed)
  var changes = List<Change>()
  for editor, EditedCopy { seen, base } in edited {
    changes.append(changes_in(editor, lines_of(base), lines_of(seen.wording), lines))
  }

  var found = List<Place>(), next_line = 0
  for span in spans_of(changes) {
    if next_line < span.from {
      found.push(Place { agreed: lines[next_line..span.from].join("") })
    }

    for part in span.parts(edited) { found.push(part.place(lines, edited)) }
    next_line = span.to
  }

  if next_line < lines.size { found.push(Place { agreed: lines[next_line..].join("") }) }
  found
}

// What one copy put in a slot of its base. That slot now holds the agreed lines `from..to`.
data Change { editor: Int, slot: Int, from: Int, to: Int, text: Wording, is_overtaken: Bool }

// An old buffer counts only for what it edited, and not for a change that has been made already.
fn changes_in(editor: Int, base: Lines, edited: Lines, agreed: Lines) -> List<Change> {
  (saved, spread) = (merge.slots(base, edited), merge.slots(base, agreed))
  var changes = List<Change>(), from = 0
  for slot, was in merge.unedited(base) {
    to = from + spread[slot].size
    if saved[slot] != was and saved[slot] != spread[slot] {
      text = saved[slot].join("")
      changes.push(Change { editor, slot, from, to, text, is_overtaken: spread[slot] != was })
    }

    from = to
  }

  changes
}

// Changes that overlap, and the agreed lines that they cover. There's more than one line only if an
// old buffer added something where several have been added since.
data Span { from: Int, to: Int, changes: List<Change> }

fn spans_of(take changes: List<Change>) -> List<Span> {
  changes.sort_by(change => (change.from, change.to))
  var spans = List<Span>()
  for change in take changes {
    if edit spans.last() is some(span) and (change.from < span.to or change.to == span.from) {
      span.to = max(span.to, change.to)
      span.changes.push(change)
    } else {
      spans.push(Span { from: change.from, to: change.to, changes: [change] })
    }
  }

  spans
}

// Where lines have been deleted, several slots of an old buffer fall in one gap. They're separate
// places, unless a copy with another base writes there too, since its slots aren't the same ones.
fn Span.parts(self, edited: [EditedCopy]) -> List<Span> {
  base = edited[@changes[0].editor].base
  if @from < @to or @changes.any(change => edited[change.editor].base != base) { return [self] }

  by_slot = @changes.sorted_by(change => change.slot)
  by_slot.chunks_by(change => change.slot).map(changes => Span { from: @from, to: @to, changes })
}

fn Span.place(self, lines: Lines, edited: [EditedCopy]) -> Place {
  by_editor = @changes.sorted_by(change => change.editor)
  var versions = List<Sighting>()
  for own in by_editor.chunks_by(change => change.editor) {
    var wording = Wording(), next_line = @from
    for change in own {
      wording += lines[next_line..change.from].join("") + change.text
      next_line = change.to
    }

    wording += lines[next_line..@to].join("")
    seen = edited[own[0].editor].seen
    versions.push(Sighting { path: seen.path, line_number: seen.line_number, wording })
  }

  is_overtaken = @changes.any(change => change.is_overtaken)
  Place { agreed: lines[@from..@to].join(""), versions, is_overtaken }
}
