import random

type Piece = Int where 0 <= it < 9

const pieces = ["run", "it", "a1", " ", "\n", "да", "нет", "安装", "."]

fn text_of(drawn: [Piece]) -> Wording { drawn.flat_map(piece => copy pieces[piece].bytes) }

test "it finds what comparing every wording in full would" (
  drawn: List<List<Piece>>,
  saved: List<Piece>,
) {
  wordings = drawn.map(one => text_of(one))
  expected = wordings.find_min_by(wording => token_distance(wording, text_of(saved))) else return
  expect position(wordings, text_of(saved)) == expected
}

// These are long enough for the band to move across many blocks.
test "a floor is never too high, and outside ASCII it's exact up to its limit" (seed: u64) {
  var rng = random.new(seed)
  first_piece = each(0, 3)
  var drawn = List.filled_by(rng.below(200), _ => Piece(first_piece + rng.below(9 - first_piece)))
  saved = text_of(drawn)
  for _ in 0..rng.below(30) {
    at = rng.below(drawn.size + 1)
    if at < drawn.size and rng.below(2) == 0 { _ = drawn.remove(at) } else { drawn.insert(at, 6) }
  }

  (wording, target) = (text_of(drawn), Target(saved))
  exact = token_distance(wording, saved)
  for limit in [0, max(exact - 1, 0), exact, exact + 1, rng.below(400)] {
    floor = target.floor(wording, limit)
    expect if first_piece == 0 { floor <= exact } else { floor == min(exact, limit + 1) }
  }
}
