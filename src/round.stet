// One round of work: read the files, decide, and update the copies that are behind.
import io
import tasks
import ./decision { Decision, Mistake, forget }
import ./document { Document, MarkedCopy }
import ./drafts
import ./memory { Memory }
import ./passage { Passage, is_without }
import ./report
import ./survey { Problem, Survey, is_seen_as }
import ./trail { Sighting }
import ./wording { Wording, is_blank }

pub type Round {
  pub readonly survey: Survey,
  // What's remembered once the edits in the survey have been taken in.
  pub readonly memory: Memory,
  saved: Memory,
  // What has been done, for the log.
  pub readonly events: List<Text> = [],
}

// `paths` has to cover every file that has a copy. Rounds take turns, even across processes.
pub fn Round.run(folder: io.Folder, paths: [Text], decision: Decision?) -> Round {
  // A save is told truly what's on the disk, so it's only skipped if that's the same. It never
  // drops a wording from the history there.
  claim before Memory.save(now, _, previous) {
    now.has_history_of(previous)
      and if Memory.save called {
        last Memory.save(earlier, _, _) returned _ and identical(previous, earlier)
      } else {
        last Memory.load returned loaded and identical(previous, loaded)
      }
  }

  // The lock is taken first, and the edits are taken in before any copy is picked.
  claim before Memory.load(_) { io.Folder.lock returned _ }
  claim before Round.reconcile(_) { Round.take_roll returned _ }
  claim before Round.finish(_, _) { Round.reconcile returned _ }
  claim if succeeds { Round.finish returned _ }

  _lock = folder.lock()
  var round = Round.begin(folder, paths)
  if decision is some(decided) { round.decide(decided) }
  round.finish(folder)
  round
}

// Works out what a round would do, and changes nothing.
pub fn Round.preview(folder: io.Folder) -> Round {
  _lock = folder.lock(shared: true)
  Round.begin(folder, [""])
}

// Forgets some wordings of one passage. Any edits are left for the next round.
pub fn Round.forget(folder: io.Folder, label: Str, numbers: [Int]) {
  // What's saved is what was on the disk, less just the wordings that were named.
  claim before Memory.save(now, _, previous) {
    last Memory.load returned loaded
      and identical(previous, loaded)
      and every other, was in loaded.passages {
        now.passages.get(other) is some(passage)
          and is_without(passage.listed(), was.listed(), if other == label { numbers } else { [] })
      }
  }

  claim before Memory.load(_) { io.Folder.lock returned _ }
  claim if succeeds { Memory.save returned _ }

  _lock = folder.lock()
  var round = Round.read(folder, [""])
  edit passage = round.memory.passages.get(label)
    else fail Mistake { message: "no passage has had that label" }
  forget(edit passage, numbers, round.survey.passages().get(label) else [])

  // That copy may have one of these wordings.
  check_none_is_left_alone(passage, round.survey.problems)
  round.save(folder)
}

fn Round.read(folder: io.Folder, paths: [Text]) -> Round {
  saved = Memory.load(folder)
  Round { survey: Survey.of(folder, paths, saved.files()), memory: saved, saved }
}

fn Round.begin(folder: io.Folder, paths: [Text]) -> Round {
  claim if succeeds {
    result.memory.has_history_of(result.saved)
      and last Memory.load returned loaded
      and identical(result.saved, loaded)
  }

  var round = Round.read(folder, paths)
  round.recall()
  round.take_roll()
  round.reconcile()
  round
}

fn Round.recall(edit self) {
  claim @memory.has_history_of(old @memory)

  for label, copies in @survey.passages() {
    if edit @memory.passages.get(label) is some(passage) { passage.recall(copies) }
  }
}

fn Round.take_roll(edit self) {
  // That's of every passage, including those whose last copy has gone.
  claim every label, passage in @memory.passages {
    passage.has_taken_roll((old @survey).passages().get(label) else [], @survey.unchecked)
  }

  claim @memory.has_history_of(old @memory)

  passages = @survey.passages()
  for label, edit passage in @memory.passages {
    passage.take_roll(passages.get(label) else [], @survey.unchecked)
  }
}

fn Round.reconcile(edit self) {
  // Each passage is reconciled with its own copies, and none is forgotten.
  claim every label, copies in (old @survey).passages() {
    any Passage.reconcile(passage, given, _) returned _ {
      given == copies and @memory.passages.get(label) == passage
    }
  }

  claim @memory.has_history_of(old @memory)

  // A copy that's being left alone isn't taken to agree with the others. So no conflict ends, and
  // nothing but a new wording changes what's agreed.
  claim every label, was in (old @memory).passages {
    if (old @survey).problems.any(problem => was.was_seen_in(problem.path)) {
      @memory.passages.get(label) is some(now)
        and is_unsettled(was, now, (old @survey).passages().get(label) else [])
    }
  }

  passages = @survey.passages()
  for label, copies in passages {
    // The proof takes a long search without this.
    invariant every other, others in passages {
      _rest.has(other)
        or any Passage.reconcile(done, given, _) returned _ {
          given == others and @memory.passages.get(other) == done
        }
    }

    invariant every other, was in (old @memory).passages {
      @memory.passages.get(other) is some(now)
        and if _rest.has(other) or not passages.has(other) {
          identical(now, was)
        } else {
          problem_hiding(was, @survey.problems) is none or is_unsettled(was, now, passages[other])
        }
    }

    edit passage = @memory.passages.get_or_insert(label, Passage())
    are_all_seen = problem_hiding(passage, @survey.problems) is none
    edits = report.edits(label, passage, copies, are_all_seen)
    passage.reconcile(copies, are_all_seen)
    if not passage.is_stopped { @events.append(edits) }
  }
}

spec fn is_unsettled(was: Passage, now: Passage, copies: [Sighting]) -> Bool {
  was.agreed is none
    or ((now.is_stopped or not was.is_stopped)
      and (now.agreed == was.agreed or any seen in copies { not was.history.has(seen.wording) }))
}

// Why a file that has had a copy of this passage is being left alone, if one is.
fn problem_hiding(passage: Passage, problems: [Problem]) -> read Problem? {
  from problems

  problems.first_where(problem => passage.was_seen_in(problem.path))
}

fn check_none_is_left_alone(passage: Passage, problems: [Problem]) {
  if problem_hiding(passage, problems) is some(problem) {
    fail Mistake { message: "a copy has to be put right first. {report.problem(problem)}" }
  }
}

pub fn Round.copies_of(self, label: Str) -> List<Sighting> {
  @survey.passages().get(label) else fail Mistake { message: "no readable copy has that label" }
}

fn Round.decide(edit self, decision: Decision) {
  claim if decision.answer is not :choose(_) | :keep { Passage.choose never called }
  claim if decision.answer is not :confirm { Passage.confirm never called }
  claim if decision.answer is not :resolve(_) { Passage.resolve never called }
  claim @memory.has_history_of(old @memory)

  copies = @copies_of(decision.label)
  edit passage = @memory.passages[decision.label]

  // A copy that the decision missed would bring its edit back later, and undo it.
  check_none_is_left_alone(passage, @survey.problems)
  decision.answer.apply(edit passage, copies)
}

fn Round.finish(edit self, folder: io.Folder) {
  // What's written is the document that was read, with the agreed wording in copies that were
  // picked.
  claim before replace_document(_, path, original, reworded) {
    (old @survey).documents.get(path) == original
      and last Round.updates_by_file returned due
      and due.get(path) is some(updates)
      and changes_only(updates, old @memory, path, original, reworded)
  }

  // The memory that has just been saved has the wording that's about to be written over, unless
  // that's a forgotten one.
  claim before replace_document(_, _, original, reworded) {
    last Memory.save(saved, _, _) returned _
      and saved.has_history_of(old @memory)
      and loses_nothing(old @memory, original, reworded)
  }

  // Every copy that was picked is written, unless the round fails or lists a problem.
  claim if succeeds and @survey.problems.is_empty() {
    any Round.updates_by_file returned due {
      every path, updates in due { are_written(updates, old @memory, path) }
    }
  }

  // A signal waits for this, so that it leaves no drafts behind.
  tasks.uncanceled(forever, () => {
    @survey.clear_away_drafts(folder)

    // Every wording that's about to be written over is in the history, so that's saved first.
    @save(folder)
    due = @updates_by_file()
    if due.is_empty() { return }

    memory.make_durable(folder)
    @update_files(folder, due)

    // There are no edits left to take in. This moves the trails of the copies that were just
    // written on to the agreed wording. Otherwise a save of what they had before would pass for
    // being behind, and be written over without a question.
    spec before = @memory
    @reconcile()
    proof memory.history_carries_on(@saved, before, @memory)
    @save(folder)
  })
}

// Whether each copy that changes is blank or has its wording in the history, belongs to a passage
// that isn't stopped, and gets a wording that isn't blank.
spec fn loses_nothing(memory: Memory, original: Document, reworded: Document) -> Bool {
  reworded.copies.size == original.copies.size and every at, marked in original.copies {
    reworded.copies[at] == marked
      or (may_be_replaced(memory, marked.marker.label, marked.wording)
        and not is_blank(reworded.copies[at].wording))
  }
}

spec fn may_be_replaced(memory: Memory, label: Str, wording: Wording) -> Bool {
  memory.passages.get(label) is some(passage)
    and not passage.is_stopped
    and (is_blank(wording) or passage.history.has(wording))
}

fn Round.save(edit self, folder: io.Folder) {
  claim if succeeds { @memory.has_history_of(@saved) }

  concealed = @memory.concealed()
  proof memory.history_carries_on(@saved, @memory, concealed)
  concealed.save(folder, @saved)
  @saved = concealed
}

data Update { label: Text, seen: Sighting }

fn Round.updates_by_file(self) -> Map<Text, List<Update>> {
  // These are the copies that their passages picked, all of them and no others.
  claim every path, updates in result {
    every update in updates {
      update.seen.path == path
        and @survey.has_copy(update.label, update.seen)
        and @picks(update.label, update.seen)
    }
  }

  claim every _, updates in result {
    every update in updates { may_be_replaced(@memory, update.label, update.seen.wording) }
  }

  claim every label, copies in @survey.passages() {
    every at in @memory.passages[label].due_for_update(copies) {
      is_listed(result, label, copies[at])
    }
  }

  var updates = Map<Text, List<Update>>()
  passages = @survey.passages()
  for label, copies in passages {
    invariant every other, others in passages {
      _rest.has(other) or every at in @memory.passages[other].due_for_update(others) {
        is_listed(updates, other, others[at])
      }
    }

    spec earlier = updates
    due = @memory.passages[label].due_for_update(copies)
    for done, at in due {
      invariant every path, listed in earlier {
        updates.get(path) is some(now) and every update in listed { now.has(update) }
      }

      invariant every position in due[..done] { is_listed(updates, label, copies[position]) }

      updates.get_or_insert(copies[at].path, []).push(Update { label, seen: copies[at] })
    }
  }

  updates
}

spec fn is_listed(due: Map<Text, List<Update>>, label: Str, seen: Sighting) -> Bool {
  due.get(seen.path) is some(updates)
    and any update in updates { update.label == label and update.seen == seen }
}

spec fn Round.picks(self, label: Str, seen: Sighting) -> Bool {
  @survey.passages().get(label) is some(copies)
    and @memory.passages.get(label) is some(passage)
    and any at in passage.due_for_update(copies) { copies[at] == seen }
}

fn Round.update_files(edit self, folder: io.Folder, due: Map<Text, List<Update>>) {
  proved require every path, updates in due {
    every update in updates {
      update.seen.path == path and @survey.has_copy(update.label, update.seen)
    }
  }

  claim before replace_document(_, path, original, reworded) {
    (old @survey).documents.get(path) == original
      and due.get(path) is some(updates)
      and changes_only(updates, old @memory, path, original, reworded)
  }

  claim if @survey.problems.size <= (old @survey).problems.size {
    every path, updates in due { are_written(updates, old @memory, path) }
  }

  for path, updates in due {
    invariant every other, _ in _rest {
      @survey.documents.get(other) == (old @survey).documents.get(other)
    }

    @update_file(folder, path, updates)
  }
}

// A file that can't be updated stays behind, and is tried again in the next round.
fn Round.update_file(edit self, folder: io.Folder, path: Str, updates: [Update]) {
  proved require every update in updates {
    update.seen.path == path and @survey.has_copy(update.label, update.seen)
  }

  claim before replace_document(_, written, original, reworded) {
    written == path
      and (old @survey).documents.get(path) == original
      and changes_only(updates, old @memory, path, original, reworded)
  }

  // Each update is written, unless a problem is listed.
  claim @survey.problems.size >= (old @survey).problems.size
  claim if @survey.problems.size == (old @survey).problems.size {
    are_written(updates, @memory, path)
  }

  claim identical(@memory, old @memory) and identical(@saved, old @saved)
  claim every other: Text {
    other == path or @survey.documents.get(other) == (old @survey).documents.get(other)
  }

  original = @survey.documents[path]
  var document = copy original, events = List<Text>()
  for done, Update { label, seen } in updates {
    invariant if @survey.problems.size == (old @survey).problems.size {
      events.size == done
        and every update in updates[..done] { has_agreed_wording(document, update, @memory) }
    }

    invariant document.has_outside_of(original)
    invariant changes_only(updates, @memory, path, original, document)

    wording = @memory.passages[label].agreed else panic("a copy is due with nothing agreed")
    index = original.copies.find_where(marked => marked.line_number == seen.line_number)
      else panic("the copy was seen in this document")
    document.reword(index, wording) catch misfit {
      @survey.problems.push(Problem {
        path,
        line_number: seen.line_number,
        message: misfit.message,
      })

      continue
    }

    events.push("{label}: updated {report.printable(path)}")
  }

  if events.is_empty() { return }

  updated = replace_document(folder, path, original, document) catch e {
    @survey.problems.push(Problem { path, message: "can't be updated: {e.reason}" })
    return
  }

  @survey.documents[path] = updated
  @events.append(events)
}

// Whether each copy is left as it was, or else is one of `updates` and gets its agreed wording.
spec fn changes_only(
  updates: [Update],
  memory: Memory,
  path: Str,
  original: Document,
  reworded: Document,
) -> Bool {
  reworded.copies.size == original.copies.size and every at, marked in original.copies {
    reworded.copies[at] == marked
      or (is_among(path, marked, updates)
        and memory.passages.get(marked.marker.label)?.agreed == reworded.copies[at].wording)
  }
}

spec fn are_written(updates: [Update], memory: Memory, path: Str) -> Bool {
  updates.is_empty() or any replace_document(_, written, _, reworded) returned _ {
    written == path and every update in updates { has_agreed_wording(reworded, update, memory) }
  }
}

spec fn has_agreed_wording(document: Document, update: Update, memory: Memory) -> Bool {
  any marked in document.copies {
    marked.line_number == update.seen.line_number
      and marked.marker.label == update.label
      and memory.passages.get(update.label)?.agreed == marked.wording
  }
}

spec fn is_among(path: Str, marked: MarkedCopy, updates: [Update]) -> Bool {
  any update in updates {
    update.label == marked.marker.label and is_seen_as(path, marked, update.seen)
  }
}

// The only way that a document is written. Returns it as it now reads.
fn replace_document(
  folder: io.Folder,
  path: Str,
  original: Document,
  reworded: Document,
) -> Document {
  // Nothing outside the markers changes.
  proved require reworded.has_outside_of(original)

  claim before drafts.replace_file(_, written, expected, contents) {
    written == path and expected == original.bytes() and contents == reworded.bytes()
  }

  claim if succeeds { drafts.replace_file returned _ }

  // The copies may be on other lines now.
  contents = reworded.contents()
  updated = Document.parse(contents) catch _ { panic("a reworded file has the same markers") }
  drafts.replace_file(folder, path, original.contents(), contents)
  updated
}

// The passages that aren't in step, and the files that are being left alone.
pub fn Round.concerns(self) -> List<Text> {
  var concerns = List<Text>()
  for label, copies in @survey.passages() {
    passage = @memory.passages[label]
    if not report.is_in_step(passage, copies) {
      concerns.push(report.passage_status(label, passage, copies))
    }
  }

  concerns + @survey.problems.map(problem => report.problem(problem))
}
