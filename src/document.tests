fn wordings_in(text: Str) -> List<Text> {
  Document.parse(text).copies.map(found => found.wording.utf8_lossy())
}

test "a copy says the same in a guide and in a comment" {
  text = each(
    "Intro\n<!-- passage:begin a -->\nRun:\n\n  make\n<!-- passage:end a -->\nMore",
    "  # passage:begin a\n  # Run:\n  #\n  #   make\n  # passage:end a\n",
    "/*\r\n * passage:begin a\r\n * Run:\r\n\r\n *   make\r\n * passage:end a\r\n */\r\n",
    "\u{feff}// passage:begin a\n// Run:\n// \n//   make\n// passage:end a",
  )
  expect wordings_in(text) == ["Run:\n\n  make\n"]
}

test "a file may have any number of copies" {
  expect wordings_in("") == []
  expect wordings_in("passage:begin a\npassage:end a\nx\npassage:begin a\ny\npassage:end a\n")
    == ["", "y\n"]
}

fn expect_flaw(text: Str, line_number: Int, kind: FlawKind) {
  _ = Document.parse(text) catch flaw {
    expect flaw == Flaw { line_number, kind }
    return
  }

  expect false
}

test "markers that don't pair up are a flaw" {
  expect_flaw("x\n# passage:begin a\n# y\n", 2, :never_ended)
  expect_flaw("# y\n# passage:end a\n", 2, :never_begun)
  expect_flaw("# passage:begin a\n# passage:begin b\n", 2, :nested)
  expect_flaw("# passage:begin a b\n", 1, :malformed_marker)
  expect_flaw("# passage:begin a\n  # passage:end a\n", 2, :uneven_markers)
}

test "deleting from the middle of one copy to the middle of the next is a flaw" {
  expect_flaw("# passage:begin a\n# one\n# four\n# passage:end b\n", 4, :never_begun)
}

test "a line that isn't commented like its marker is a flaw" {
  expect_flaw("# passage:begin a\n# one\ntwo\n# passage:end a\n", 3, :missing_margin)
}

test "git's conflict markers aren't a wording" {
  expect_flaw("passage:begin a\n<<<<<<< HEAD\nx\npassage:end a\n", 2, :merge_conflict)
}
