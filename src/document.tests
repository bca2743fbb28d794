fn wordings_in(text: Str) -> List<Text> {
  Document.parse(text).copies.map(found => found.wording.utf8_lossy())
}

test "a copy says the same in a guide and in a comment" {
  text = each(
    "Intro\n<!-- passage:begin a -->\nRun:\n\n  make\n<!-- passage:end a -->\nMore",
    "  # passage:begin a\n  # Run:\n  #\n  #   make\n  # passage:end a\n",
    "/*\r\n * passage:begin a\r\n * Run:\r\n\r\n *   make\r\n * passage:end a\r\n */\r\n",
    "\u{feff}// passage:begin a\n// Run:\n// \n//   make\n// passage:end a",
  )
  expect wordings_in(text) == ["Run:\n\n  make\n"]
}

test "a file may have any number of copies" {
  expect wordings_in("") == []
  expect wordings_in("passage:begin a\npassage:end a\nx\npassage:begin a\ny\npassage:end a\n")
    == ["", "y\n"]
}

fn expect_flaw(text: Str, line_number: Int, kind: FlawKind) {
  _ = Document.parse(text) catch flaw {
    expect flaw == Flaw { line_number, kind }
    return
  }

  expect false
}

test "markers that don't pair up are a flaw" {
  expect_flaw("x\n# passage:begin a\n# y\n", 2, :never_ended)
  expect_flaw("# y\n# passage:end a\n", 2, :never_begun)
  expect_flaw("# passage:begin a\n# passage:begin b\n", 2, :nested)
  expect_flaw("# passage:begin a b\n", 1, :malformed_marker)
  expect_flaw("# passage:begin a\n  # passage:end a\n", 2, :uneven_markers)
}

test "deleting from the middle of one copy to the middle of the next is a flaw" {
  expect_flaw("# passage:begin a\n# one\n# four\n# passage:end b\n", 4, :never_begun)
}

test "a line that isn't commented like its marker is a flaw" {
  expect_flaw("# passage:begin a\n# one\ntwo\n# passage:end a\n", 3, :missing_margin)
}

test "git's conflict markers aren't a wording" {
  expect_flaw("passage:begin a\n<<<<<<< HEAD\nx\npassage:end a\n", 2, :merge_conflict)
}

fn reworded(text: Str, wording: Str) -> Text {
  var document = Document.parse(text)
  document.reword(0, wording.bytes)
  document.contents().utf8_lossy()
}

test "a new wording takes on the file's margin and line endings" {
  expect reworded("a \n\t// passage:begin x\r\n\t// old\r\n\t// passage:end x\nb", "1\n\n 2\n")
    == "a \n\t// passage:begin x\r\n\t// 1\r\n\t//\r\n\t//  2\r\n\t// passage:end x\nb"
}

test "a copy gets its file's comment marks, although its markers have more punctuation" {
  (begin, end, line) = each(
    ("# passage:begin x -----", "# passage:end x -----", "# Run make."),
    (`{{- /* passage:begin x */ -}}`, `{{- /* passage:end x */ -}}`, "Run make."),
  )
  expect reworded("{begin}\n{end}\n", "Run make.\n") == "{begin}\n{line}\n{end}\n"
}

test "a wording that would end its comment is refused" {
  expect reworded(" * passage:begin x\n * passage:end x\n", "rm src/*/tmp\n") fails :ends_comment
  expect reworded(" *passage:begin x\n *passage:end x\n", "/usr\n") fails :ends_comment
}

test "a wording that wouldn't read back is refused" {
  wording = each("# passage:end x\n", "<<<<<<< HEAD\n")
  expect reworded("passage:begin x\npassage:end x\n", wording) fails :misread
}

table Style | lead: Str | closer: Str | ending: Str {
  markdown  | "<!-- "   | " -->"      | "\n"
  quoted    | "> <!-- " | " -->"      | "\n"
  shell     | "  # "    | ""          | "\n"
  windows   | "\t// "   | ""          | "\r\n"
  tight     | ";"       | ""          | "\n"
}

fn Style.empty_copy(self, label: Str) -> Text {
  ["begin", "end"].map(edge => "{@lead}passage:{edge} {label}{@closer}{@ending}").join("")
}

fn one_line(bytes: [u8]) -> List<u8> {
  bytes.filter(byte => byte is not '\n' | '\r' | ':' | '<' | '>') + ['\n']
}

test "any wording reads back, and all that's around it stays" (
  style: Style,
  outside: List<u8>,
  lines: List<List<u8>>,
) {
  around = one_line(outside)
  last_line = without_ending(around)
  contents = concat([around, style.empty_copy("a"), around, style.empty_copy("b"), last_line])
  var document = Document.parse(contents)
  expect document.contents() == contents

  wording = lines.flat_map(line => one_line(line))
  document.reword(0, wording)
  written = document.contents()
  expect Document.parse(written).copies.map(marked => marked.wording) == [wording, []]

  cut = around.size + lines_of(style.empty_copy("a"))[0].size
  expect written.starts_with(contents[..cut]) and written.ends_with(contents[cut..])
}
