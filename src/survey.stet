// Finds the marked copies below a folder. It never follows a link.
import io
import ./document { Document, Flaw, MarkedCopy }
import ./drafts
import ./exclusions { Exclusions }
import ./markers
import ./trail { Sighting }

pub data Survey {
  // The files that have copies, by their paths below the folder.
  documents: Map<Text, Document> = Map(),
  problems: List<Problem> = [],
  // Drafts that an interrupted update left behind, and that nobody needs.
  leftovers: List<Text> = [],
  // The files that have had a copy and may still have, since they were left alone or not looked at.
  unchecked: Set<Text> = Set(),
}

// Why a file or a folder is being left alone.
pub data Problem { path: Text, line_number: Int? = none, message: Text }

// Looks at each of `paths`, and at all that's below those that are folders. "" is the top.
// `known` is the files that have had a copy.
pub fn Survey.of(folder: io.Folder, paths: [Text], known: Set<Text>) -> Survey {
  var survey = Survey {}
  for path in survey.list_files(folder, paths) {
    survey.read(folder, path, had_a_copy: known.has(path)) catch e {
      match e {
        Flaw(flaw) => survey.problems.push(Problem {
          path,
          line_number: flaw.line_number,
          message: flaw.kind.message,
        })
        io.Error(error) => survey.note_failure(path, error)
      }
    }
  }

  (looked_at, left_alone) = (Set.of(paths), Set.of(survey.problems.map(problem => problem.path)))
  for path in known {
    if is_covered(path, left_alone) or not is_covered(path, looked_at) {
      survey.unchecked.add(path)
    }
  }

  survey
}

// Whether `paths` has this path, or a folder that it's below.
fn is_covered(path: Str, paths: Set<Text>) -> Bool {
  var end = path.size
  while end > 0 and not paths.has(path[..end]) { end = path[..end].find_last('/') else 0 }
  paths.has(path[..end])
}

// Each entry is looked up by itself, so that one that can't be doesn't hide its neighbors.
fn Survey.list_files(edit self, folder: io.Folder, paths: [Text]) -> List<Text> {
  exclusions = Exclusions.load(folder)
  var files = List<Text>(), pending = copy paths, visited = Set<Text>()
  while pending.pop() is some(path) {
    if not visited.add(path) { continue }
    {
      kind = folder.stat(path)?.kind
      if exclusions.skips(path, kind == :folder) { continue }
      if kind == :file { files.push(path) }
      if kind == :folder {
        prefix = if path.is_empty() { "" } else { "{path}/" }
        for name in folder.list_names(path) { pending.push("{prefix}{name}") }
      }
    } catch e {
      if path.is_empty() { fail e }
      @note_failure(path, e)
    }
  }

  files.sorted()
}

fn Survey.note_failure(edit self, path: Str, error: io.Error) {
  match error.reason {
    :missing | :not_folder | :link => {}  // It was removed or replaced after it was listed.
    :canceled => fail error
    else => @problems.push(Problem { path, message: "can't be read: {error.reason}" })
  }
}

fn Survey.read(edit self, folder: io.Folder, path: Str, had_a_copy: Bool) {
  // A document is the whole of what was read from its file.
  claim every other, document in @documents {
    (old @documents).get(other) == document
      or (other == path and any io.Folder.read(_, name) returned contents {
        name == path and contents == document.bytes()
      })
  }

  if drafts.is_draft(path) {
    if drafts.holds_a_save(folder, path) {
      message = "it has a save that was made during an update, so take what you need and delete it"
      @problems.push(Problem { path, message })
    } else {
      @leftovers.push(path)
    }

    return
  }

  // A save in place empties the file first, and that mustn't pass for deleting its copy.
  has_keyword = may_have_markers(folder.open(path))
  if (has_keyword or had_a_copy) and folder.is_open_for_writing(path) == true {
    @problems.push(Problem { path, message: "another program is still writing it" })
    return
  }

  if not has_keyword { return }

  document = Document.parse(folder.read(path))
  if not document.copies.is_empty() { @documents[path] = document }
}

// Reads a piece at a time, since most files have no markers and some are huge. A file that has a
// zero byte before its first marker isn't text.
fn may_have_markers(file: io.File) -> Bool {
  var at: Size = 0, window = List<u8>()
  while file.next_at(edit at) is some(piece) {
    window = window.last_items(markers.keyword.size) + piece
    (before, after) = window.cut_bytes(markers.keyword)
    if before.has(0) { return false }
    if after is not none { return true }
  }

  false
}

pub fn Survey.clear_away_drafts(edit self, folder: io.Folder) {
  for path in replace(edit @leftovers, []) {
    _ = drafts.clear_away(folder, path) catch e {
      @problems.push(Problem { path, message: "can't be removed: {e.reason}" })
      continue
    }
  }
}

// Every path at which something was found.
pub fn Survey.paths(self) -> Set<Text> {
  Set.of(@documents.keys() + @problems.map(problem => problem.path))
}

// The copies of each passage, by its label.
pub fn Survey.passages(self) -> Map<Text, List<Sighting>> {
  claim every label, copies in result {
    every seen in copies { @has_copy(label, seen) }
  }

  claim every path, document in @documents {
    every marked in document.copies {
      result.get(marked.marker.label) is some(copies)
        and copies.any(seen => is_seen_as(path, marked, seen))
    }
  }

  var passages = Map<Text, List<Sighting>>()
  for path, document in @documents {
    for marked in document.copies {
      seen = Sighting { path, line_number: marked.line_number, wording: marked.wording }
      passages.get_or_insert(marked.marker.label, []).push(seen)
    }
  }

  passages
}

pub spec fn Survey.has_copy(self, label: Str, seen: Sighting) -> Bool {
  @documents.get(seen.path) is some(document) and any marked in document.copies {
    marked.marker.label == label and is_seen_as(seen.path, marked, seen)
  }
}

pub spec fn is_seen_as(path: Str, marked: MarkedCopy, seen: Sighting) -> Bool {
  seen.path == path and seen.line_number == marked.line_number and seen.wording == marked.wording
}
