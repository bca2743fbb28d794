import codec
import ./trail { Sighting }

// The files a and b went from "a" to "b". This was saved before trails had `is_emptied`.
const first_layout = "8111fc624173841aacaecbdde7e4ee006242610a42620a42620a644161a1020fa011fb4101e04162a1020fa011fb420001e0"

test "a memory in the first layout is still understood" {
  saved = codec.from_hex(first_layout) else panic("it's hex")
  memory = bytes.try_decode<Memory>(saved) else panic("it was refused")
  copies = [("a", "b\n"), ("b", "a\n")].map(((path, text)) => {
    Sighting { path, line_number: 1, wording: text.bytes }
  })

  expect memory.passages["s"].standings(copies) == [:current, :returned]
}
