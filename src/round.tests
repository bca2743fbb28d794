// These tests compare whole rounds with plain models of the rules.
import system { FakeDisk }
import ./decision { Answer }
import ./wording { line_distance, lines_of }

with Fs, Disk, FileInfo, FileControl = FakeDisk.new()

fn marked(text: Str) -> Text { "passage:begin setup\n{text}passage:end setup\n" }
fn write(file: Int, contents: Str) { Fs.files["guide{file}"] = copy contents.bytes }
fn read(file: Int) -> Text { (Fs.files.get("guide{file}") else []).utf8_lossy() }

fn sync(answer: Answer? = none) {
  decision = answer.map(given => Decision { label: "setup", answer: given })
  _ = Round.run(io.Folder.open_to_edit("."), [""], decision)
}

// The watcher may not have heard yet of a file that a command beside it has already read.
test "a copy isn't gone because a round didn't look at its file" {
  for file in 0..2 { write(file, marked("one\n")) }
  sync()
  _ = Round.run(io.Folder.open_to_edit("."), ["guide0"], none)
  write(1, marked("two\n"))
  sync()
  expect read(0) == marked("two\n")
}

test "a passage's last copy is found gone too" {
  write(0, marked("one\n"))
  sync()
  write(0, "")
  sync()
  write(0, marked("TODO\n"))
  write(1, marked(""))
  sync()
  expect read(0) == marked("TODO\n") and read(1) == marked("one\n")
}

test "a return is forgotten once every copy has gone" {
  for text in ["one\nend\n", "two\nend\n"] {
    for file in 0..2 { write(file, marked(text)) }
    sync()
  }

  write(0, marked("one\nend\n"))
  write(1, marked("two\nthe end\n"))
  sync()
  for file in 0..2 { write(file, "") }
  sync()
  write(0, marked("one\nend\n"))
  sync(:confirm)
  expect read(0) == marked("one\nend\n")
}

type File = Int where 0 <= it < 3

type Save = delete_copy | delete_file | leave_empty | write_new | write_last | write_earlier | keep

// With `is_botched`, a round first finds the file with a broken marker.
data Move { file: File, save: Save, is_botched: Bool }
type Moves = List<Move> where it.size <= 16

type Presence = in_step | waiting(text: Text) | gone(last_in_step: Text?)

// What the files should hold. With `has_neighbor`, the first has another copy, which nobody
// touches.
type Guides { agreed: Text, copies: List<Presence>, has_neighbor: Bool }

fn Guides.contents(self, file: Int, text: Text?) -> Text {
  neighbor = if file == 0 and @has_neighbor { marked(@agreed) } else { "" }
  "Guide {file}\n{text.map(body => marked(body)) else ""}{neighbor}"
}

fn Guides.text(self, file: Int) -> Text? {
  match @copies[file] {
    :in_step => @agreed
    :waiting(text) => text
    :gone(_) => none
  }
}

fn Guides.delete(edit self, file: Int) {
  if @copies[file] is :in_step { @copies[file] = :gone(@agreed) }
  if @copies[file] is :waiting(_) { @copies[file] = :gone(none) }
}

fn Guides.make(edit self, move: Move, new_text: Text) {
  file = move.file
  match (move.save, @copies[file]) {
    (:delete_file, _) if file != 0 or not @has_neighbor => {
      _ = Fs.files.swap_remove("guide{file}")
      @delete(file)
    }
    (:delete_copy | :delete_file, _) => {
      write(file, @contents(file, none))
      @delete(file)
    }
    (:write_new, :in_step) => {
      write(file, @contents(file, new_text))
      @agreed = new_text
    }
    (:write_new, _) => @mark(file, new_text, :waiting(new_text))
    (:write_earlier, :gone(_)) => @mark(file, "old{file}\n", :waiting("old{file}\n"))
    (:write_last, :gone(some(last))) => @mark(file, last, :in_step)
    (:leave_empty, :gone(_)) => @mark(file, "", :in_step)
    else => write(file, @contents(file, @text(file)))
  }

  if move.save is :keep and @copies.any(presence => presence is not :gone(_)) {
    sync(:keep)
    for edit presence in @copies {
      if presence is :waiting(_) { presence = :in_step }
    }
  } else {
    sync()
  }
}

fn Guides.mark(edit self, file: Int, text: Str, take presence: Presence) {
  write(file, @contents(file, text))
  @copies[file] = presence
}

// No two wordings have a word in common, so none is taken for an old buffer.
test "however copies come and go, only an edit of one that stayed spreads" (
  moves: Moves,
  has_neighbor: Bool,
) {
  var guides = Guides { agreed: "", copies: List.filled(3, Presence.in_step), has_neighbor }
  for text in ["old0\n", "old1\n", "old2\n", "first\n"] {
    guides.agreed = text
    for file in 0..3 { write(file, guides.contents(file, text)) }
    sync()
  }

  for count, move in moves {
    if move.is_botched {
      write(move.file, "passage:begin setup\n")
      sync()
    }

    guides.make(move, "new{count}\n")
    for file in 0..3 {
      expect read(file) == guides.contents(file, guides.text(file))
        or (read(file).is_empty() and guides.copies[file] is :gone(_))
    }
  }
}

// How many edits had been made when each line was last reworded.
type Versions = [Int; 4]
type Line = Int where 0 <= it < 4

const earliest: Versions = [0, 0, 0, 0]

fn steps(versions: Versions) -> Text {
  var text = ""
  for line, version in versions { text += "step{line} of{line} many{line} v{version}\n" }
  text
}

// `rearrange` adds a second copy to the file, or moves that above the first, or deletes it.
type Change = go_back | restore | rename | rearrange | nothing

// In the same round, a fourth guide may reword a line.
data Turn { file: File, change: Change, reworded: Line? }
type Turns = List<Turn> where it.size <= 10

// `waiting` has each guide that went back, with what was agreed until then. The latest is last.
type Returns {
  agreed: Versions = [1, 0, 0, 0],
  waiting: List<(Int, Versions)> = [],
  names: [Int; 3] = [0, 1, 2],
  layouts: [Int; 3] = [0, 0, 0],
}

fn Returns.is_waiting(self, file: Int) -> Bool { @waiting.any(entry => entry.0 == file) }

fn Returns.contents(self, file: Int) -> Text {
  own = marked(steps(if @is_waiting(file) { earliest } else { @agreed }))
  second = marked(steps(@agreed))
  [own, own + second, second + own][@layouts[file]]
}

fn Returns.play(edit self, turn: Turn, version: Int) {
  file = turn.file
  match turn.change {
    :go_back => if not @is_waiting(file) { @waiting.push((file, @agreed)) }
    :restore => @waiting.retain(entry => entry.0 != file)
    :rename => {
      _ = Fs.files.swap_remove("guide{@names[file]}")
      @names[file] += 10
    }
    :rearrange => @layouts[file] = (@layouts[file] + 1) % 3
    :nothing => {}
  }

  write(@names[file], @contents(file))
  if turn.reworded is some(line) { @agreed[line] = version }
  write(3, marked(steps(@agreed)))
  sync()
}

// It's none if there's nothing to confirm, or if the return and a later edit changed the same line.
fn Returns.confirmed(self) -> Versions? {
  (_, before) = try @waiting.last()
  var result = earliest
  for line in 0..4 {
    if @agreed[line] == before[line] { continue }
    if earliest[line] != before[line] { return none }
    result[line] = @agreed[line]
  }

  result
}

test "confirm undoes just what came before the latest return, or is refused" (turns: Turns) {
  var model = Returns {}
  for versions in [earliest, model.agreed] {
    for file in 0..4 { write(file, marked(steps(versions))) }
    sync()
  }

  for count, turn in turns { model.play(turn, count + 2) }
  if model.confirmed() is some(versions) {
    sync(:confirm)
    model = Returns { ..model, agreed: versions, waiting: [] }
  } else {
    expect sync(:confirm) fails Mistake { .. }
  }

  expect read(3) == marked(steps(model.agreed))
  for file in 0..3 { expect read(model.names[file]) == model.contents(file) }
}

// A file is saved from an editor that has what the file said `age` saves ago, with or without an
// edit. Then there may be a round.
type Age = Int where 0 <= it < 6
type Then = nothing | sync | keep | confirm | choose
data Visit { file: File, age: Age, reworded: Line?, then: Then }
type Visits = List<Visit> where it.size <= 8

// What each file has said, with the latest last.
type Editors {
  said: List<List<Text>> = [[], [], []],
  at_last_round: List<Text> = ["", "", ""],
  edit_count: Int = 0,
}

fn Editors.visit(edit self, visit: Visit) {
  @save(visit)
  @run_round(visit)
}

fn Editors.save(edit self, visit: Visit) {
  for file, edit texts in @said {
    if texts.last() != read(file) { texts.push(read(file)) }
  }

  var lines = @said[visit.file].last_items(visit.age + 1)[0].lines().map(line => "{line}\n")
  if visit.reworded is some(line) {
    @edit_count += 1
    lines[line + 1] = "step{line} of{line} many{line} v{@edit_count}\n"
  }

  write(visit.file, lines.join(""))
}

fn Editors.run_round(edit self, visit: Visit) {
  {
    match visit.then {
      :nothing => return
      :sync => sync()
      :keep => sync(:keep)
      :confirm => sync(:confirm)
      :choose => sync(:choose("guide{visit.file}"))
    }
  } catch Mistake(_) {
    return
  }

  @at_last_round = List.filled_by(3, file => read(file))
}

// Whether the file has a new wording without the secret, other than a fresh edit of the agreed one.
// How near that is to the secret's words can't be known, so NOTES.md has a rule of its own for it.
fn Editors.may_go_by_forgotten_words(self, file: Int) -> Bool {
  (text, agreed) = (read(file), marked((remembered().agreed else []).utf8_lossy()))
  is_fresh = @at_last_round[file] == agreed and line_distance(agreed.bytes, text.bytes) <= 2
  is_new = not listed().any(entry => entry.map(kept => marked(kept.utf8_lossy())) == text)
  is_new and not is_fresh and not text.contains("the secret")
}

// Whether the file brings the secret back as its own edit, which waits only if that was forgotten.
fn writes_the_secret(file: Int) -> Bool {
  (text, passage) = (read(file), remembered())
  wording = text.lines()[1..text.lines().size - 1].map(line => "{line}\n").join("").into_bytes()
  standing = passage.standings([Sighting { path: "guide{file}", line_number: 1, wording }])[0]
  standing is :edited(base) and text.contains("the secret") and not base.contains("the secret")
}

fn remembered() -> Passage { Memory.load(io.Folder.open_to_edit(".")).passages["setup"] }

fn listed() -> List<Wording?> { remembered().listed() }

fn forget_in_folder(numbers: [Int]) { Round.forget(io.Folder.open_to_edit("."), "setup", numbers) }

fn is_on_disk(line: [u8]) -> Bool { Fs.files[".passages/memory"].contains(line) }

// The second wording has a secret below the steps, and the third is agreed.
fn editors_after_leak() -> Editors {
  Fs.files.clear()
  var editors = Editors {}
  for file in 0..3 { write(file, marked(steps(earliest))) }
  for last_line in ["", "the secret\n", "ask Ann for one\n"] {
    write(0, marked(steps(earliest) + last_line))
    editors.visit(Visit { file: 0, age: 0, reworded: none, then: :sync })
  }

  editors
}

// What the files say after each visit.
fn outcomes(visits: Visits, is_forgotten: Bool) -> List<Text> {
  var editors = editors_after_leak(), texts = List<Text>()
  if is_forgotten { forget_in_folder([2]) }
  for visit in visits {
    editors.save(visit)
    if editors.may_go_by_forgotten_words(visit.file) { break }
    if not is_forgotten and [0, 1, 2].any(file => writes_the_secret(file)) { break }
    editors.run_round(visit)
    for file in 0..3 { texts.push(read(file)) }
  }

  texts
}

test "saves that don't write a forgotten line spread, wait and conflict as if it weren't forgotten" (
  visits: Visits,
) {
  expected = outcomes(visits, is_forgotten: false)
  expect outcomes(copy visits[..expected.size / 3], is_forgotten: true) == expected
}

type Number = Int where 0 <= it < 8
type Sittings = List<(Visit, Number, Number)> where it.size <= 8

test "forget removes just what's named, and its lines are on the disk only if history has them" (
  sittings: Sittings,
) {
  var editors = editors_after_leak(), forgotten_lines = Set<List<u8>>()
  for (visit, first, second) in sittings {
    var expected = listed()
    editors.visit(visit)
    expect listed().first_items(expected.size) == expected

    expected = listed()
    texts = [0, 1, 2].map(file => read(file))
    agreed = remembered().agreed
    may_go = [first, second].all(number => {
      expected.get(number - 1) is some(some(wording))
        and agreed != wording
        and not texts.has(marked(wording.utf8_lossy()))
    })

    if may_go {
      forget_in_folder([first, second])
      for number in [first, second] {
        wording = replace(edit expected[number - 1], none) else continue
        for line in lines_of(wording) { _ = forgotten_lines.add(line) }
      }
    } else {
      expect forget_in_folder([first, second]) fails Mistake { .. }
    }

    expect listed() == expected and [0, 1, 2].map(file => read(file)) == texts
    for line in forgotten_lines {
      expect is_on_disk(line) == expected.any(entry => entry is some(kept) and kept.contains(line))
    }
  }
}
