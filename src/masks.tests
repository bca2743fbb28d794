type Line = Int where 0 <= it < 6

fn wording_of(lines: [Line]) -> Wording {
  lines
    .map(line => ["one\n", "two\n", "secret\n", "```\n", "\n", "a\rb\n"][line])
    .join("")
    .into_bytes()
}

test "a line is masked unless it's kept, and comes back only from a wording that has it" (
  forgotten: List<Line>,
  kept: List<Line>,
  known: List<Line>,
) {
  masked = Swaps.masking([wording_of(forgotten)], [wording_of(kept)]).apply(wording_of(forgotten))
  recalled = Swaps.unmasking([wording_of(known)]).apply(masked)
  for (swapped, readable) in [(masked, copy kept), (recalled, kept + known)] {
    lines = lines_of(swapped)
    expect lines.size == forgotten.size
    expect has_mask(swapped) == forgotten.any(line => not readable.has(line))
    for at, line in forgotten {
      expect if readable.has(line) { lines[at] == wording_of([line]) } else { is_mask(lines[at]) }
    }
  }

  // Masking again changes nothing, so a round that has nothing new to remember saves nothing.
  expect Swaps.masking([recalled], [wording_of(kept)]).apply(recalled) == masked
}
