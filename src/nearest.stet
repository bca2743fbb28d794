// Finds the wording whose tokens are nearest to a save's, without comparing them all in full.
// Outside ASCII each byte is a token, and a diff of so many, and so alike, is too slow for a long
// history.
import ./wording { Wording, token_distance, tokens }

// Returns its position, or the first of those that are as near.
pub fn position(wordings: [Wording], saved: Wording) -> Size {
  require not wordings.is_empty()

  claim result < wordings.size
  claim result == 0 or token_distance(wordings[result], saved) < token_distance(wordings[0], saved)

  if wordings.size == 1 { return 0 }

  var nearest: Size = 0, least = token_distance(wordings[0], saved)
  target = Target(saved)
  var rivals = List<(Int, Size)>()
  for at in 1..wordings.size { rivals.push((target.floor(wordings[at], least), at)) }
  for (floor, at) in rivals.sorted() {
    invariant nearest < wordings.size and least == token_distance(wordings[nearest], saved)

    if (floor, at) >= (least, nearest) { break }

    found = token_distance(wordings[at], saved)
    if (found, at) < (least, nearest) { (least, nearest) = (found, at) }
  }

  nearest
}

// Tokens that are the same have the same kind. Those of one byte all have different ones.
fn kinds(text: [u8]) -> List<u8> {
  tokens(text).map(token => {
    var kind: u8 = 0
    for byte in token { kind = kind *% 31 +% byte }
    kind
  })
}

// A save, with a bit for each of its tokens, in blocks of 64.
type Target {
  size: Int,
  // For each kind, the bits of the tokens that are of it.
  bits_by_kind: List<List<u64>>,
}

fn Target.new(saved: Wording) -> Target {
  found = kinds(saved)
  var bits_by_kind = List.filled(256, List.filled(found.size.ceil_div(64), u64(0)))
  for at, kind in found { bits_by_kind[kind][at / 64] |= u64(1) << (at % 64) }
  Target { size: found.size, bits_by_kind }
}

// Beyond this many changes, a floor would take longer to find than the distance itself.
const widest_band = 8192

// A number that the distance from `wording` isn't below. It's close, unless that's over `limit`.
// This is the bit-parallel search for a longest common subsequence (Hyyrö, 2004), kept to the band
// of matches that `limit` changes can reach.
fn Target.floor(self, wording: Wording, limit: Int) -> Int {
  if min(limit, @size) > widest_band { return 0 }

  from = kinds(wording)
  if (from.size - @size).abs() > limit { return limit + 1 }

  (most_removed, most_added) = ((limit + from.size - @size) / 2, (limit + @size - from.size) / 2)
  var unmatched = List.filled(@size.ceil_div(64), u64.max_value()), matched = 0
  for at, kind in from {
    // The sum carries out of the band exactly when this token adds a match.
    of_kind = @bits_by_kind[kind]
    var carry: u64 = 0
    for block in max(at - most_removed, 0) / 64..min((at + most_added) / 64 + 1, unmatched.size) {
      (bits, matches) = (unmatched[block], of_kind[block])
      sum = i128(bits) + i128(bits & matches) + i128(carry)
      unmatched[block] = u64.wrap(sum) | (bits & ~matches)
      carry = u64(sum >> 64)
    }

    matched += Int(carry)
    if at + 1 - matched > most_removed { return limit + 1 }
  }

  min(from.size + @size - 2 * matched, limit + 1)
}
