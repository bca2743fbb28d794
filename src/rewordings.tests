// In these tests, a slash separates lines.
fn paired(removed: Str, added: Str) -> List<Pair> {
  rewordings(removed.bytes.split('/').list(), added.bytes.split('/').list())
}

test "a rewording keeps more than half of the words, each as often as the old line had it" {
  expect paired("a b c", "x/c, b.") == [(0, 1)]
  expect paired("a b c d", "x/a b") == []
  expect paired("a a a b", "x/a b") == []
  expect paired("```", "x/```sh") == []
}

test "the closest match wins, and the loser may take its next closest" {
  expect paired("Run the migration.", "Run the tests./Run the migration as admin, twice.")
    == [(0, 1)]
  expect paired("a b c", "a b c d e/a b c d") == [(0, 1)]
  expect paired("a b x/a b c", "a b c d") == [(1, 0)]
  expect paired("a b c d/a b c", "a b c d e/a b x") == [(0, 0), (1, 1)]
  expect paired("a b c/p q r", "p q r s/a b x") == [(1, 0)]
}

test "lines that tie are left out, and aren't given to a match that's less close" {
  expect paired("a b c", "a b x/a b y") == []
  expect paired("a b x/a b y", "a b c") == []
  expect paired("a b c/p q r", "p q x/a b x") == []
  expect paired("a b c d/a x z", "a b c x/a b c y") == []
  expect paired("a b c d/a b c e/a x z", "a b c x") == []
}

// Each word is one letter.
type ShortWord = u8 where 'a' <= it <= 'h'
type Line = List<ShortWord> where it.size <= 5

fn text_of(line: Line) -> List<u8> { line.flat_map(letter => [letter, ' ']) }

test "the index finds the match that comparing with every line would" (
  removed: Line,
  drawn: List<Line>,
) {
  // Enough lines have the same words for a search to be remembered.
  added = drawn + List.filled(each(0, 20), drawn.first() else [])
  ranks = added.map(line => {
    kept = Set.of(removed)
      .keys()
      .sum(word => min(removed.count(w => w == word), line.count(w => w == word)))
    (removed.size - 2 * kept, line.size - kept)
  })

  (old_text, texts) = (text_of(removed), added.map(line => text_of(line)))
  var index = Index(texts.map(text => text[..]))
  for _ in 0..2 {
    found = index.best_match([old_text], 0, [])
    if ranks.min() is some(rank) and rank.0 < 0 {
      expect found?.rank == rank and found?.first == ranks.find(rank)
      expect found?.last == ranks.find_last_where(other => other == rank)
    } else {
      expect found is none
    }
  }
}
