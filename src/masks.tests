type Line = Int where 0 <= it < 6

fn lines_at(lines: [Line]) -> Wording {
  lines
    .map(line => ["one\n", "two\n", "secret\n", "```\n", "\n", "a\rb\n"][line])
    .join("")
    .into_bytes()
}

test "a line is masked unless it's kept, and comes back only from a wording that has it" (
  forgotten: List<Line>,
  kept: List<Line>,
  known: List<Line>,
) {
  masked = Swaps.masking([lines_at(forgotten)], [lines_at(kept)]).apply(lines_at(forgotten))
  recalled = Swaps.unmasking([lines_at(known)]).apply(masked)
  for (swapped, readable) in [(masked, copy kept), (recalled, kept + known)] {
    lines = lines_of(swapped)
    expect lines.size == forgotten.size
    expect has_mask(swapped) == forgotten.any(line => not readable.has(line))
    for at, line in forgotten {
      expect if readable.has(line) { lines[at] == lines_at([line]) } else { is_mask(lines[at]) }
    }
  }

  // Masking again changes nothing, so a round that has nothing new to remember saves nothing.
  expect Swaps.masking([recalled], [lines_at(kept)]).apply(recalled) == masked
}
