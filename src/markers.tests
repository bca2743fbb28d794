fn margin_of(line: Str) -> Text? {
  :marker(marker) = read(line) else return none
  expect marker.label == "set-up.v2"
  marker.margin.utf8_lossy()
}

test "the lines of a copy start as its marker does" {
  lead = each("", "    ", "# ", "\t// ", "///", " * ", "-- ", ";; ", "> ", "REM ", "\" ")
  expect margin_of("{lead}passage:begin set-up.v2") == lead
  expect margin_of("{lead}passage:begin   set-up.v2  ") == lead
}

test "a comment that closes on the marker's line is no part of the margin" {
  expect margin_of("<!-- passage:begin set-up.v2 -->") == ""
  expect margin_of("<!--passage:begin set-up.v2-->") == ""
  expect margin_of("  > <!-- passage:begin set-up.v2 -->") == "  > "
  expect margin_of("\t/* passage:begin set-up.v2 */") == "\t"
  expect margin_of(`{/* passage:begin set-up.v2 */}`) == ""
}

test "nothing after the label ends a comment that runs to the end of its line" {
  indent = each("", "  ", "\t")
  mark = each("#", "##", "#'", "//", "///", "//!", "--", ";", ";;", "%", "!", "::", "*", ">", "REM")
  trim = each(":", " -----", " ====", " \{\{\{", " -->", " {mark}".replace("REM", "*"))
  expect margin_of("{indent}{mark} passage:begin set-up.v2{trim}") == "{indent}{mark} "
}

test "no part of a comment that closes is in the margin, however many marks open it" {
  margin = each("", "  ", "> ", "  > > ", "# ", "\t// ")
  (opener, closer) = each(
    ("<!-- ", " -->"),
    ("/* ", " */"),
    ("(* ", " *)"),
    ("#| ", " |#"),
    ("#= ", " =#"),
    ("--[[ ", " ]]"),
    ("--- ", " ---"),
    ("%% ", " %%"),
    ("<% # ", " %>"),
    ("[//]: # (", ")"),
    (`{# `, ` #}`),
    (`{ /* `, ` */ }`),
    (`{{- /* `, ` */ -}}`),
  )
  expect margin_of("{margin}{opener}passage:begin set-up.v2{closer}") == margin
}

test "a bare copy isn't commented" {
  expect margin_of("  # passage:begin set-up.v2 bare") == "  "
  expect margin_of(".. passage:begin set-up.v2 bare") == ""
  expect margin_of("  passage:begin set-up.v2 bare") == "  "
}

test "an end marker has a label too" {
  expect read("# passage:end setup") is :marker(Marker { edge: :end, label: "setup", .. })
}

test "talk about markers is ordinary text" {
  line = each(
    "Write passage:begin setup above it.",
    "`passage:begin setup`",
    `  "passage:begin setup",`,
    "# passage:beginning",
    "passage: a way through",
  )
  expect read(line) is :text
}

test "a marker needs a label of one word" {
  rest = each("", " -->", " two words", " café", " -x", " setup bare more")
  expect read("<!-- passage:begin{rest}") is :malformed
}

test "any line can be read" (before: List<u8>, after: List<u8>) {
  _ = read(concat([before, "passage:begin", after]))
}
