// Cuts the agreed wording into places, and says what each edited copy has at each. The places where
// they disagree are the clashes. conflicts.stet says how those compare with what stops a sync.
import ./changes { Change }
import ./conflicts
import ./edits { Edit }
import ./trail { Sighting }
import ./wording { Lines, Wording, is_blank, lines_of }

// Usually a line or a gap that was edited, or the unedited lines between two of those.
pub data Place {
  agreed: Wording,
  // The copies that edited it, in order. Each has just its lines here as its wording.
  versions: List<Sighting> = [],
  // Whether it's a clash even if the versions are alike, as when an old buffer edited it without
  // seeing what's agreed here.
  needs_answer: Bool = false,
}

pub fn Place.is_clash(self) -> Bool {
  claim result
    == (@needs_answer or any one in @versions {
      any other in @versions { one.wording != other.wording }
    })

  @needs_answer or @versions.any(version => version.wording != @versions[0].wording)
}

// From the top. Together they have the whole of `agreed`. If a conflict can't be pinned to lines
// and gaps, there's just one, whose versions are whole wordings. `editors` has the copy in which
// each edit was made, and only gives the versions their names.
pub fn places(agreed: Wording, edits: [Edit], editors: [Sighting]) -> List<Place> {
  claim agreed_in(result) == agreed

  if pinned_places(agreed, edits, editors) is some(found)
      and not found.all(place => place.is_emptied()) {
    return found
  }

  [Place { agreed, versions: editors, needs_answer: true }]
}

// The wording that has the next of `answers` at each clash, and the edits at the other places.
pub fn settle(found: [Place], answers: [Wording]) -> Wording {
  require answers.size == found.count(place => place.is_clash())

  claim result == settled(found, answers)

  var wording = Wording(), answered = 0
  for done, place in found {
    invariant answered == found[..done].count(other => other.is_clash())

    if place.is_clash() {
      wording.extend(answers[answered])
      answered += 1
    } else {
      wording.extend(place.versions.first()?.wording else place.agreed)
    }
  }

  wording
}

// Each clash has exactly its answer. Any other place has the version that its editors share, or is
// as it was if nobody edited it.
pub spec fn settled(found: [Place], answers: [Wording]) -> [u8] {
  last = found.last() else return []
  earlier = found[..found.size - 1]
  settled(earlier, answers)
    + if last.is_clash() {
      answers.get(earlier.count(place => place.is_clash())) else []
    } else {
      last.versions.last()?.wording else last.agreed
    }
}

pub spec fn agreed_in(found: [Place]) -> [u8] { found.flat_map(place => place.agreed) }

fn Place.is_emptied(self) -> Bool {
  if @versions.is_empty() { return is_blank(@agreed) }
  @versions.all(version => is_blank(version.wording))
}

// Returns none if there's a conflict that belongs to no one line or gap.
fn pinned_places(agreed: Wording, edits: [Edit], editors: [Sighting]) -> List<Place>? {
  claim if result is some(found) { agreed_in(found) == agreed }

  pinned = try conflicts.pinned_changes(agreed, edits)
  lines = lines_of(agreed)
  var found = List<Place>(), next_line = 0
  for span in spans_of(pinned) {
    invariant 0 <= next_line <= lines.size and agreed_in(found) == lines[..next_line].join("")

    found.push(Place { agreed: lines[next_line..span.from].join("") })
    proof wording.lines_join_on(lines, next_line, span.from)
    prove agreed_in(found) == lines[..span.from].join("")
    found.append(span.places(lines, edits, editors))
    proof wording.lines_join_on(lines, span.from, span.to)
    next_line = span.to
  }

  found.push(Place { agreed: lines[next_line..].join("") })
  proof wording.lines_join_on(lines, next_line, lines.size)
  proof wording.lines_rejoin(agreed)
  found
}

// Changes that overlap, and the agreed lines that they cover. There's more than one line only if an
// old buffer added something where several have been added since.
data Span { from: Int, to: Int, changes: List<Change> }

fn spans_of(take changes: List<Change>) -> List<Span> {
  changes.sort_by(change => (change.from, change.to))
  var spans = List<Span>()
  for change in take changes {
    if edit spans.last() is some(span) and (change.from < span.to or change.to == span.from) {
      span.to = max(span.to, change.to)
      span.changes.push(change)
    } else {
      spans.push(Span { from: change.from, to: change.to, changes: [change] })
    }
  }

  spans
}

// Where lines have been deleted, several slots of an old buffer fall in one gap. They're separate
// places, unless a copy with another base writes there too, since its slots aren't the same ones.
fn Span.places(self, lines: Lines, edits: [Edit], editors: [Sighting]) -> List<Place> {
  require 0 <= @from <= @to <= lines.size

  claim agreed_in(result) == lines[@from..@to].join("")

  base = edits[@changes[0].editor].base
  if @from < @to or @changes.any(change => edits[change.editor].base != base) {
    return [@place(lines, editors)]
  }

  by_slot = @changes.sorted_by(change => change.slot)
  by_slot
    .chunks_by(change => change.slot)
    .map(changes => Span { from: @from, to: @to, changes }.place(lines, editors))
}

fn Span.place(self, lines: Lines, editors: [Sighting]) -> Place {
  claim 0 <= @from <= @to <= lines.size and result.agreed == lines[@from..@to].join("")

  by_editor = @changes.sorted_by(change => change.editor)
  var versions = List<Sighting>()
  for own in by_editor.chunks_by(change => change.editor) {
    var wording = Wording(), next_line = @from
    for change in own {
      wording += lines[next_line..change.from].join("") + change.text
      next_line = change.to
    }

    wording += lines[next_line..@to].join("")
    seen = editors[own[0].editor]
    versions.push(Sighting { path: seen.path, line_number: seen.line_number, wording })
  }

  needs_answer = @changes.any(change => change.is_overtaken)
  Place { agreed: lines[@from..@to].join(""), versions, needs_answer }
}
