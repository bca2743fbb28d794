// In these tests, each letter is a line.
import ./tests/helpers/wordings { arrangements, wording_of }

fn combined(agreed: Str, base: Str, edits: [Text]) -> Text? {
  made = edits.map(text => Edit { base: wording_of(base), wording: wording_of(text) })
  combine_edits(wording_of(agreed), made).map(wording => wording.utf8_lossy().replace("\n", ""))
}

fn lines_above_n(text: Str) -> Str { text.cut('n').0 }

test "an added line is never carried past one that's there just once in each of the wordings" {
  base = each("abcd", "axbxc")
  at = each(0..=base.size)
  mine: Text = "{base[..at]}n{base[at..]}"
  for second in arrangements(base) {
    // A third edit may reword or delete a line, so that the first two don't seem to cross.
    for third in [copy base, base.replace("b", "B"), base.replace("b", "")] {
      // Either of the two may have spread already, which makes the other edits old buffers.
      for agreed in [base, second, mine] {
        edits = [second, third, mine].filter(text => text != agreed)
        merged = combined(agreed, base, edits) else continue
        for line in base.bytes {
          if [base, second, third].all(text => text.bytes.count(other => other == line) == 1) {
            expect lines_above_n(merged).has(line) == lines_above_n(mine).has(line)
          }
        }
      }
    }
  }
}

test "a stretch reaches to the nearest lines that are there once and weren't reordered" {
  (base, swapped) = ("paxbcxdq", "paxcbxdq")
  for other in ["panxbcxdq", "paxbcxndq", "paXbcxdq", "paxbcdq"] {
    expect combined(base, base, [swapped, other]) is none
  }

  for other in ["pnaxbcxdq", "paxbcxdnq", "PAxbcxD"] {
    expect combined(base, base, [swapped, other]) == other.replace("bc", "cb")
  }
}

test "a line counts as repeated if the edit that reorders repeats it" {
  expect combined("axbcd", "axbcd", ["bxcdax", "aXbcd"]) is none
}

test "a reordering that two edits share conflicts only with a line that one of them adds there" {
  (base, swapped) = ("axbxyz", "bxaxyz")
  expect combined(base, base, [swapped, "bxaxyZ"]) == "bxaxyZ"
  expect combined(base, base, ["bxaxnyz", "axbxyZ", "bxaxnyz"]) == "bxaxnyZ"
  expect combined(base, base, [swapped, "bxaxnyz"]) is none
}

test "an added line isn't carried when a third edit hides that two others move the same line" {
  (base, edits) = ("xaxbcz", ["xaxbzc", "xcaxnbz", "xaxcz"].map(text => "{text}"))
  for order in arrangements("012") {
    if order.size < 3 { continue }
    expect combined(base, base, order.bytes.map(digit => copy edits[digit - '0'])) is none
  }
}

// Every way to keep, reword or delete each line.
fn touchings(lines: [Str]) -> List<Text> {
  var found: List<Text> = [""]
  for line in lines {
    found = found.flat_map(text => ["{text}{line}\n", "{text}{line} now\n", copy text])
  }

  found
}

test "no added line is left between two that another edit deleted, whatever a third one does" {
  (lines, base) = (["a", "b", "c", "d"], "a\nb\nc\nd\n")
  at = each(1..lines.size)
  mine = base.replace(lines[at], "x\n{lines[at]}")
  for second in touchings(lines) {
    if second.is_empty() or second.contains(lines[at - 1]) or second.contains(lines[at]) {
      continue
    }

    for third in touchings(lines) {
      for order in [[mine[..], second, third], [third[..], second, mine]] {
        // Any of them may have spread already, which makes the others old buffers.
        for agreed in [base, mine, second, third] {
          edits = order
            .filter(text => text != agreed)
            .map(text => Edit { base: base.bytes, wording: text.bytes })
          expect combine_edits(agreed.bytes, edits) is none
        }
      }
    }
  }
}

test "deleting both neighbors conflicts, though the two edits were made from different wordings" {
  for (agreed, adder, deleter) in [
    ("opqr", ("opqr", "opnqr"), ("opmqr", "omr")),
    ("oqr", ("opqr", "opnqr"), ("oqr", "r")),
    ("opqr", ("opq", "opnq"), ("pqr", "r")),
  ] {
    edits = [adder, deleter].map(((base, saved)) => {
      Edit { base: wording_of(base), wording: wording_of(saved) }
    })

    expect combine_edits(wording_of(agreed), edits) is none
    expect combine_edits(wording_of(agreed), edits.reversed()) is none
  }
}

test "a line that's moved between two counts as added there, and moving those isn't deleting them" {
  expect combined("apqbcx", "apqbcx", ["apxqbc", "abcx"]) is none
  expect combined("pqabcxde", "pqabcxde", ["pxqabcde", "abcxdepq"]) is not none
}

test "neighbors that two different edits delete don't conflict with a line between them" {
  expect combined("opqr", "opqr", ["oqr", "opr", "opnqr"]) == "onr"
}

test "edits that replace two lines with the same one aren't different" {
  expect combined("opqrs", "opqrs", ["onrs", "onrS"]) == "onrS"
  expect combined("onrs", "opqrs", ["onrS"]) == "onrS"
}
