// A passage and its copies, with no files. In a wording, a slash ends each line.
import ../../passage { Passage, Standing }
import ../../trail { Sighting }
import ./wordings { as_text, as_wording }

pub data Desk {
  passage: Passage = Passage(),
  copies: List<Sighting> = [],
  left_alone: Set<Text> = Set(),
}

pub fn Desk.new(texts: [Str]) -> Desk {
  var desk = Desk {}
  for text in texts { desk.add(text) }
  desk.sync()
  desk
}

pub fn Desk.add(edit self, text: Str) {
  @copies.push(Sighting { path: "file{@copies.size}", line_number: 1, wording: as_wording(text) })
}

pub fn Desk.write(edit self, at: Size, text: Str) { @copies[at].wording = as_wording(text) }

// Hides the last copy from the rounds, without its being gone.
pub fn Desk.leave_last_alone(edit self) {
  if @copies.pop() is some(seen) { @left_alone.add(seen.path) }
}

pub fn Desk.sync(edit self) {
  @passage.recall(@copies)
  @passage.take_roll(@copies, unchecked: @left_alone)
  @passage.reconcile(@copies, are_all_seen: true)
  for at in @passage.due_for_update(@copies) {
    @copies[at].wording = @passage.agreed else panic("a copy is due with nothing agreed")
  }

  @passage.reconcile(@copies, are_all_seen: true)
}

pub fn Desk.save(edit self, at: Size, text: Str) {
  @write(at, text)
  @sync()
}

pub fn Desk.texts(self) -> List<Text> { @copies.map(seen => as_text(seen.wording)) }

pub fn Desk.all_say(self, text: Str) -> Bool { @texts().all(said => said == text) }
pub fn Desk.standings(self) -> List<Standing> { @passage.standings(@copies) }

pub fn Desk.confirm(edit self) {
  @passage.confirm(@copies)
  @sync()
}

pub fn Desk.resolve(edit self, answers: [Str]) {
  @passage.resolve(@copies, answers.map(text => as_wording(text)))
  @sync()
}

// Makes the passage as it would be read from the disk after these wordings were forgotten.
pub fn Desk.forget(edit self, numbers: [Int]) {
  @passage.forget(numbers)
  @passage.conceal()
}

// The second file's editor was opened before the first file's edit spread.
pub fn desk_with_old_buffer() -> Desk {
  var desk = Desk(["get node 18/run it/done/", "get node 18/run it/done/", ""])
  desk.save(0, "get node 20/run it/done/")
  desk
}

// Spreads `edits` from the first of two copies, and then saves the second.
pub fn desk_after(before: Str, edits: [Str], saved: Str) -> Desk {
  var desk = Desk([before, before])
  for text in edits { desk.save(0, text) }
  desk.save(1, saved)
  desk
}

pub fn desk_in_conflict() -> Desk {
  var desk = Desk(["a/", "a/", "a/"])
  desk.write(1, "X/")
  desk.save(2, "Y/")
  desk
}
