// One round of work: read the files, decide, and update the copies that are behind.
import io
import tasks
import ./decision { Decision, Mistake }
import ./document { Document }
import ./drafts
import ./memory { Memory }
import ./passage { Passage }
import ./report
import ./survey { Problem, Survey }
import ./trail { Sighting }

pub type Round {
  pub readonly survey: Survey,
  // What's remembered once the edits in the survey have been taken in.
  pub readonly memory: Memory,
  saved: Memory,
  // What has been done, for the log.
  pub readonly events: List<Text> = [],
}

// `paths` has to cover every file that has a copy. Rounds take turns, even across processes.
pub fn Round.run(folder: io.Folder, paths: [Text], decision: Decision?) -> Round {
  _lock = folder.lock()
  var round = Round.begin(folder, paths)
  if decision is some(decided) { round.decide(decided) }
  round.finish(folder)
  round
}

// Works out what a round would do, and changes nothing.
pub fn Round.preview(folder: io.Folder) -> Round {
  _lock = folder.lock(shared: true)
  Round.begin(folder, [""])
}

fn Round.begin(folder: io.Folder, paths: [Text]) -> Round {
  saved = Memory.load(folder)
  var round = Round { survey: Survey.of(folder, paths), memory: saved, saved }
  round.reconcile()
  round
}

fn Round.reconcile(edit self) {
  for label, copies in @survey.passages() {
    edit passage = @memory.passages.get_or_insert(label, Passage())
    edits = report.edits(label, passage, copies)
    passage.reconcile(copies)
    if not passage.is_stopped { @events.append(edits) }
  }
}

pub fn Round.copies_of(self, label: Str) -> List<Sighting> {
  @survey.passages().get(label) else fail Mistake { message: "no readable copy has that label" }
}

fn Round.decide(edit self, decision: Decision) {
  claim if decision.answer is :confirm {
    Passage.choose never called
  } else {
    Passage.confirm never called
  }

  copies = @copies_of(decision.label)
  edit passage = @memory.passages[decision.label]

  // A copy that the decision missed would bring its edit back later, and undo it.
  if @survey.problems.first_where(problem => passage.was_seen_in(problem.path)) is some(problem) {
    fail Mistake { message: "a copy has to be put right first. {report.problem(problem)}" }
  }

  decision.answer.apply(edit passage, copies)
}

fn Round.finish(edit self, folder: io.Folder) {
  // A signal waits for this, so that it leaves no drafts behind.
  tasks.uncanceled(forever, () => {
    @survey.clear_away_drafts(folder)

    // Every wording that's about to be written over is in the history, so that's saved first.
    @save(folder)
    due = @updates_by_file()
    if due.is_empty() { return }

    memory.make_durable(folder)
    for path, updates in due { @update_file(folder, path, updates) }
    @reconcile()
    @save(folder)
  })
}

fn Round.save(edit self, folder: io.Folder) {
  @memory.save(folder, @saved)
  @saved = @memory
}

data Update { label: Text, seen: Sighting }

fn Round.updates_by_file(self) -> Map<Text, List<Update>> {
  var updates = Map<Text, List<Update>>()
  for label, copies in @survey.passages() {
    for at in @memory.passages[label].due_for_update(copies) {
      updates.get_or_insert(copies[at].path, []).push(Update { label, seen: copies[at] })
    }
  }

  updates
}

// A file that can't be updated stays behind, and is tried again in the next round.
fn Round.update_file(edit self, folder: io.Folder, path: Str, updates: [Update]) {
  original = @survey.documents[path]
  var document = copy original, events = List<Text>()
  for Update { label, seen } in updates {
    wording = @memory.passages[label].agreed else panic("a copy is due with nothing agreed")
    index = original.copies.find_where(marked => marked.line_number == seen.line_number)
      else panic("the copy was seen in this document")
    document.reword(index, wording) catch misfit {
      @survey.problems.push(Problem {
        path,
        line_number: seen.line_number,
        message: misfit.message,
      })

      continue
    }

    events.push("{label}: updated {report.printable(path)}")
  }

  if events.is_empty() { return }

  // The copies may be on other lines now.
  contents = document.contents()
  updated = Document.parse(contents) catch _ { panic("a reworded file has the same markers") }
  drafts.replace_file(folder, path, original.contents(), contents) catch e {
    @survey.problems.push(Problem { path, message: "can't be updated: {e.reason}" })
    return
  }

  @survey.documents[path] = updated
  @events.append(events)
}

// The passages that aren't in step, and the files that are being left alone.
pub fn Round.concerns(self) -> List<Text> {
  var concerns = List<Text>()
  for label, copies in @survey.passages() {
    passage = @memory.passages[label]
    if not report.is_in_step(passage, copies) {
      concerns.push(report.passage_status(label, passage, copies))
    }
  }

  concerns + @survey.problems.map(problem => report.problem(problem))
}
