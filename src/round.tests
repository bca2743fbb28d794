// These tests compare whole rounds with plain models of the rules.
import system { FakeDisk }
import ./decision { Answer }

with Fs, Disk, FileInfo, FileControl = FakeDisk.new()

fn marked(text: Str) -> Text { "passage:begin setup\n{text}passage:end setup\n" }
fn write(file: Int, contents: Str) { Fs.files["guide{file}"] = copy contents.bytes }
fn read(file: Int) -> Text { (Fs.files.get("guide{file}") else []).utf8_lossy() }

fn sync(answer: Answer? = none) {
  decision = answer.map(given => Decision { label: "setup", answer: given })
  _ = Round.run(io.Folder.open_to_edit("."), [""], decision)
}

// The watcher may not have heard yet of a file that a command beside it has already read.
test "a copy isn't gone because a round didn't look at its file" {
  for file in 0..2 { write(file, marked("one\n")) }
  sync()
  _ = Round.run(io.Folder.open_to_edit("."), ["guide0"], none)
  write(1, marked("two\n"))
  sync()
  expect read(0) == marked("two\n")
}

test "a passage's last copy is found gone too" {
  write(0, marked("one\n"))
  sync()
  write(0, "")
  sync()
  write(0, marked("TODO\n"))
  write(1, marked(""))
  sync()
  expect read(0) == marked("TODO\n") and read(1) == marked("one\n")
}

type File = Int where 0 <= it < 3

type Save = delete_copy | delete_file | leave_empty | write_new | write_last | write_earlier | keep

// With `is_botched`, a round first finds the file with a broken marker.
data Move { file: File, save: Save, is_botched: Bool }
type Moves = List<Move> where it.size <= 16

type Presence = in_step | waiting(text: Text) | gone(last_in_step: Text?)

// What the files should hold. With `has_neighbor`, the first has another copy, which nobody
// touches.
type Guides { agreed: Text, copies: List<Presence>, has_neighbor: Bool }

fn Guides.contents(self, file: Int, text: Text?) -> Text {
  neighbor = if file == 0 and @has_neighbor { marked(@agreed) } else { "" }
  "Guide {file}\n{text.map(body => marked(body)) else ""}{neighbor}"
}

fn Guides.text(self, file: Int) -> Text? {
  match @copies[file] {
    :in_step => @agreed
    :waiting(text) => text
    :gone(_) => none
  }
}

fn Guides.delete(edit self, file: Int) {
  if @copies[file] is :in_step { @copies[file] = :gone(@agreed) }
  if @copies[file] is :waiting(_) { @copies[file] = :gone(none) }
}

fn Guides.make(edit self, move: Move, new_text: Text) {
  file = move.file
  match (move.save, @copies[file]) {
    (:delete_file, _) if file != 0 or not @has_neighbor => {
      _ = Fs.files.swap_remove("guide{file}")
      @delete(file)
    }
    (:delete_copy | :delete_file, _) => {
      write(file, @contents(file, none))
      @delete(file)
    }
    (:write_new, :in_step) => {
      write(file, @contents(file, new_text))
      @agreed = new_text
    }
    (:write_new, _) => @mark(file, new_text, :waiting(new_text))
    (:write_earlier, :gone(_)) => @mark(file, "old{file}\n", :waiting("old{file}\n"))
    (:write_last, :gone(some(last))) => @mark(file, last, :in_step)
    (:leave_empty, :gone(_)) => @mark(file, "", :in_step)
    else => write(file, @contents(file, @text(file)))
  }

  if move.save is :keep and @copies.any(presence => presence is not :gone(_)) {
    sync(:keep)
    for edit presence in @copies {
      if presence is :waiting(_) { presence = :in_step }
    }
  } else {
    sync()
  }
}

fn Guides.mark(edit self, file: Int, text: Str, take presence: Presence) {
  write(file, @contents(file, text))
  @copies[file] = presence
}

// No two wordings have a word in common, so none is taken for an old buffer.
test "however copies come and go, only an edit of one that stayed spreads" (
  moves: Moves,
  has_neighbor: Bool,
) {
  var guides = Guides { agreed: "", copies: List.filled(3, Presence.in_step), has_neighbor }
  for text in ["old0\n", "old1\n", "old2\n", "first\n"] {
    guides.agreed = text
    for file in 0..3 { write(file, guides.contents(file, text)) }
    sync()
  }

  for count, move in moves {
    if move.is_botched {
      write(move.file, "passage:begin setup\n")
      sync()
    }

    guides.make(move, "new{count}\n")
    for file in 0..3 {
      expect read(file) == guides.contents(file, guides.text(file))
        or (read(file).is_empty() and guides.copies[file] is :gone(_))
    }
  }
}
