import codec
import ./trail { Sighting }

// The files a and b went from "a" to "b". This was saved before trails had `is_emptied`.
const first_layout = "8111fc624173841aacaecbdde7e4ee006242610a42620a42620a644161a1020fa011fb4101e04162a1020fa011fb420001e0"

// The first line went from "a" to "b", and back in file b. Then the second went from "z" to "Z".
// This was saved before returns were noted.
const second_layout = "8111fc624173841aacaecbdde7e4ee006344610a7a0a44620a7a0a44620a5a0a44620a5a0a644161a1037e5f0fa011fb004102e04162a1037e5f0fa011fb0042000144610a7a0a"

// The line "key" was taken out from between "a" and "z" in file a, and forgotten. This was saved
// before forgotten lines were noted as they resurfaced.
const third_layout = "8111fc6241738725741aacccb536cbaecbdde7e4ee6000606100625826610a61373939386632343762643936353639346666323237666133323563383131360d0a7a0a44610a7a0a44610a7a0a644161a1037e5f0fa011fb004101e04162a1037e5f0fa011fb00420001e0"

fn passage_in(hex: Str) -> Passage {
  saved = codec.from_hex(hex) else panic("it's hex")
  memory = bytes.try_decode<Memory>(saved) else panic("it was refused")
  memory.passages["s"]
}

fn two_copies(a: Str, b: Str) -> List<Sighting> {
  [("a", a), ("b", b)].map(((path, text)) => Sighting { path, line_number: 1, wording: text.bytes })
}

test "a memory in the first layout is still understood" {
  expect passage_in(first_layout).standings(two_copies("b\n", "a\n")) == [:current, :returned]
}

test "a return in an older memory keeps the edits that its copy has missed" {
  var passage = passage_in(second_layout)
  copies = two_copies("b\nZ\n", "a\nz\n")
  passage.reconcile(copies, are_all_seen: true)
  passage.confirm(copies)
  expect passage.agreed == "a\nZ\n".bytes
}

test "a line that an older release forgot doesn't spread" {
  var passage = passage_in(third_layout)
  copies = two_copies("A\nkey\nz\n", "a\nz\n")
  passage.recall(copies)
  expect passage.standings(copies) == [:returned, :current]
}
