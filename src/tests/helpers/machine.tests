// Documents on a simulated machine, for the tests that run the real main. In a wording, a slash
// ends each line.
import server/scenarios { CommandResult, main_host, read_file, run_command, write_file }
import ../../main { with_empty_folder }
import ./listings { conflict_listing }
import ./wordings { leaked, mended }

// How a file marks its copy, and what it has after the end marker's line.
table Style  | lead: Str | closer: Str | margin: Str | line_ending: Str | rest: Str {
  markdown   | "<!-- "   | " -->"      | ""          | "\n"             | "The end"
  final_copy | "<!-- "   | " -->"      | ""          | "\n"             | ""
  python     | "    # "  | ""          | "    # "    | "\n"             | "    pass\n"
  windows_c  | "\t// "   | ""          | "\t// "     | "\r\n"           | "int y;\r\n"
}

fn style_of(path: Str) -> Style {
  if path.ends_with(".py") { return :python }
  if path.ends_with(".c") { return :windows_c }
  if path == "c.md" { :final_copy } else { :markdown }
}

// What the file at `path` has, if its copy has this wording. The begin marker is on line 2.
pub fn marked(path: Str, wording: Str) -> Text {
  style = style_of(path)
  [begin, end] = ["begin", "end"].map(edge => "{style.lead}passage:{edge} setup{style.closer}")
    else panic("there are two markers")
  body = wording.replace("/", "\n").lines().map(line => "{style.margin}{line}")
  lines = ["This is {path}.", begin] + body + [end]
  "{lines.join(style.line_ending)}{style.line_ending}{style.rest}"
}

pub fn save(path: Str, wording: Str) { write_file(path, marked(path, wording)) }
pub fn says(path: Str, wording: Str) -> Bool { read_file(path) == marked(path, wording) }

// What each of the three documents says to begin with.
pub const first = "get node 18/run it/"

pub fn with_documents(scene: fn()) {
  with_empty_folder(() => {
    save("a.md", first)
    save("docs/b.md", first)
    save("src/c.c", first)
    scene()
  })
}

pub fn with_agreed_documents(scene: fn()) {
  with_documents(() => {
    expect run_command("sync") == CommandResult {}
    scene()
  })
}

pub fn all_say(wording: Str) -> Bool {
  says("a.md", wording) and says("docs/b.md", wording) and says("src/c.c", wording)
}

// Two of the documents have changed the same line differently, and a sync has found that.
pub fn with_conflict(scene: fn()) {
  with_agreed_documents(() => {
    save("a.md", "get node 20/run it/")
    save("src/c.c", "get node 22/run it/")
    expect run_command("sync") == CommandResult { exit_code: 1, stdout: conflict_listing }
    scene()
  })
}

// Gives all three documents this wording at once, as a checkout would.
pub fn check_out(wording: Str) {
  save("a.md", wording)
  save("docs/b.md", wording)
  save("src/c.c", wording)
}

pub fn with_broken_marker(text: Str) -> Text { text.replace("end setup", "end") }

pub fn disk_contents() -> Map<Text, List<u8>> { main_host().edit_disk(disk => copy disk.files) }

pub fn document_contents() -> Map<Text, List<u8>> {
  var files = disk_contents()
  files.retain((name, _) => not name.starts_with(".passages/"))
  files
}

pub fn memory_has(text: Str) -> Bool {
  disk_contents()
    .any((name, contents) => name.starts_with(".passages/") and contents.contains(text))
}

// Wording 2 has the secret, and wording 3 is agreed. The history also has a blank wording before
// them, which has no number.
pub fn with_leak(scene: fn()) {
  with_documents(() => {
    save("docs/b.md", "")
    for wording in [first, leaked, mended] {
      save("a.md", wording)
      expect run_command("sync").exit_code == 0
    }

    scene()
  })
}

// a.md and b.md are in step, with this wording.
pub fn with_two_guides(wording: Str, scene: fn()) {
  with_empty_folder(() => {
    for path in ["a.md", "b.md"] { save(path, wording) }
    expect run_command("sync") == CommandResult {}
    scene()
  })
}

pub fn guides_say(in_a: Str, in_b: Str) -> Bool { says("a.md", in_a) and says("b.md", in_b) }
