// In these tests, each letter is a line.
fn wording_of(letters: Str) -> Wording { letters.bytes.flat_map(letter => [letter, '\n']) }

fn combined(agreed: Str, base: Str, edits: [Text]) -> Text? {
  made = edits.map(text => Edit { base: wording_of(base), wording: wording_of(text) })
  combine_edits(wording_of(agreed), made).map(wording => wording.utf8_lossy().replace("\n", ""))
}

// Every way to keep, delete or move each line.
fn arrangements(letters: Str) -> Set<Text> {
  var found: List<Text> = [""]
  for letter in letters.chars {
    for text in copy found {
      for at in 0..=text.size { found.push("{text[..at]}{letter}{text[at..]}") }
    }
  }

  Set.of(found)
}

fn lines_above_n(text: Str) -> Str { text.cut('n').0 }

test "an added line is never carried past one that's there just once in each of the wordings" {
  base = each("abcd", "axbxc")
  at = each(0..=base.size)
  mine: Text = "{base[..at]}n{base[at..]}"
  for second in arrangements(base) {
    // A third edit may reword or delete a line, so that the first two don't seem to cross.
    for third in [copy base, base.replace("b", "B"), base.replace("b", "")] {
      // Either of the two may have spread already, which makes the other edits old buffers.
      for agreed in [base, second, mine] {
        edits = [second, third, mine].filter(text => text != agreed)
        merged = combined(agreed, base, edits) else continue
        for line in base.bytes {
          if [base, second, third].all(text => text.bytes.count(other => other == line) == 1) {
            expect lines_above_n(merged).has(line) == lines_above_n(mine).has(line)
          }
        }
      }
    }
  }
}

test "a stretch reaches to the nearest lines that are there once and weren't reordered" {
  (base, swapped) = ("paxbcxdq", "paxcbxdq")
  for other in ["panxbcxdq", "paxbcxndq", "paXbcxdq", "paxbcdq"] {
    expect combined(base, base, [swapped, other]) is none
  }

  for other in ["pnaxbcxdq", "paxbcxdnq", "PAxbcxD"] {
    expect combined(base, base, [swapped, other]) == other.replace("bc", "cb")
  }
}

test "a line counts as repeated if the edit that reorders repeats it" {
  expect combined("axbcd", "axbcd", ["bxcdax", "aXbcd"]) is none
}

test "a reordering that two edits share conflicts only with a line that one of them adds there" {
  (base, swapped) = ("axbxyz", "bxaxyz")
  expect combined(base, base, [swapped, "bxaxyZ"]) == "bxaxyZ"
  expect combined(base, base, ["bxaxnyz", "axbxyZ", "bxaxnyz"]) == "bxaxnyZ"
  expect combined(base, base, [swapped, "bxaxnyz"]) is none
}

test "an added line isn't carried when a third edit hides that two others move the same line" {
  (base, edits) = ("xaxbcz", ["xaxbzc", "xcaxnbz", "xaxcz"].map(text => "{text}"))
  for order in arrangements("012") {
    if order.size < 3 { continue }
    expect combined(base, base, order.bytes.map(digit => copy edits[digit - '0'])) is none
  }
}

// Every way to keep, reword or delete each line.
fn touchings(letters: Str) -> List<Text> {
  var found: List<Text> = [""]
  for letter in letters.chars {
    line: Text = "{letter}"
    found = found.flat_map(text => ["{text}{line}", "{text}{line.upper_ascii()}", copy text])
  }

  found
}

test "no added line is left between two that another edit deleted, whatever a third one does" {
  base = "abcd"
  at = each(1..base.size)
  mine: Text = "{base[..at]}n{base[at..]}"
  neighbors = base[at - 1..at + 1].bytes
  for second in touchings(base) {
    if second.is_empty() or neighbors.any(line => second.lower_ascii().has(line)) { continue }

    for third in touchings(base) {
      for order in [[mine[..], second, third], [third[..], second, mine]] {
        // Any of them may have spread already, which makes the others old buffers.
        for agreed in [base, mine, second, third] {
          edits = order.filter(text => text != agreed).map(text => "{text}")
          expect combined(agreed, base, edits) is none
        }
      }
    }
  }
}
