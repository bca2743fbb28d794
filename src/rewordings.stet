// Finds the rewordings among neighboring changed lines. A line that keeps more than half of an old
// line's words is its rewording, and the closest match wins.
import ./matching { Pair, are_in_order }
import ./wording { Lines, Word, words_of }

// In order. Lines that tie are left out, and so is a pair that would cross a closer one.
pub fn rewordings(removed: Lines, added: Lines) -> List<Pair> {
  var index = Index(added), pairs = List<Pair>(), contested = Set<Int>()
  var pending =
    List.filled_by(removed.size, at => index.best_match(removed, at, [])).filter_map(one => one)

  while pending.min_by(one => one.rank)?.rank is some(rank) {
    due = pending.filter(one => one.rank == rank)
    pending.retain(one => one.rank != rank)

    // A closer pair may have taken a line's match since that was found.
    var leaders = List<Match>()
    for earlier in due {
      now = index.best_match(removed, earlier.old_line, pairs) else continue
      if now.rank == rank { leaders.push(now) } else { pending.push(now) }
    }

    for one in leaders {
      if one.first != one.last { contested.extend([one.first, one.last]) }
    }

    sole = leaders.filter(one => not contested.has(one.first)).sorted_by(one => one.old_line)
    for at, is_in_order in are_in_order(sole.map(one => one.first)) {
      if is_in_order { pairs.push((sole[at].old_line, sole[at].first)) }
      contested.add(sole[at].first)
    }

    pairs.sort()
  }

  pairs
}

// The lowest is the closest. It's the old line's words that were lost, less those that were kept,
// and then how many were added.
type Rank = (Int, Int)

// `first` and `last` are the same added line, unless several tie.
data Match { old_line: Int, rank: Rank, first: Int, last: Int }

// The added lines that have the most of some words, and of those the fewest others.
data Closest { kept: Int, extra: Int, first: Int, last: Int }

fn closer(so_far: Closest?, next: Closest) -> Closest {
  best = so_far else return next
  if (best.kept, best.extra) == (next.kept, next.extra) {
    return Closest { ..best, first: min(best.first, next.first), last: max(best.last, next.last) }
  }

  if (-best.kept, best.extra) < (-next.kept, next.extra) { best } else { next }
}

// The added lines by their words, so that a long run needn't have every pair compared.
type Index {
  numbers: Map<Word, Int> = Map(),
  // Each line's words, by number.
  lines: List<List<Int>> = [],
  // For each word, the lines that have it.
  holders: List<List<Int>> = [],
  // Many lines may differ only in their rare words, and would search for the same common ones.
  searched: Map<(List<Int>, Int, Int), Closest?> = Map(),
}

fn Index.new(added: Lines) -> Index {
  from added

  var index = Index {}
  for at, line in added {
    var words = List<Int>()
    for word in words_of(line) {
      number = index.numbers.get_or_insert(word, index.holders.size)
      index.holders.grow_to(index.numbers.size, [])
      index.holders[number].push(at)
      words.push(number)
    }

    index.lines.push(words)
  }

  index
}

// Looks only at the added lines that it could be paired with, without crossing any of `pairs`.
fn Index.best_match(edit self, removed: Lines, old_line: Int, pairs: [Pair]) -> Match? {
  next = pairs.partition_point(pair => pair.0 < old_line)
  (from, to) = ((pairs.get(next - 1)?.1 else -1) + 1, pairs.get(next)?.1 else @lines.size)
  words = words_of(removed[old_line])
  rarest_first = words
    .filter_map(word => @numbers.get(word))
    .sorted_by(number => (@holders[number].size, number))

  var best: Closest? = none, needed = words.size / 2 + 1
  var rest = Set.of(rarest_first), compared = Set<Int>()
  for passed, word in rarest_first {
    // A line that has none of the words so far can keep only the rest.
    if rest.size < needed { break }

    all = @holders[word]
    holders = all[all.partition_point(at => at < from)..all.partition_point(at => at < to)]
    closest = if holders.size <= words.size {
      closest_among(@lines, holders.filter(at => compared.add(at)), rest)
    } else {
      search = (copy rarest_first[passed..], from, to)
      @searched.get_or_insert_by(search, () => closest_among(@lines, holders, rest))
    }

    if closest is some(found) and found.kept >= needed {
      (best, needed) = (closer(best, found), found.kept)
    }

    _ = rest.swap_remove(word)
  }

  Closest { kept, extra, first, last } = try best
  Match { old_line, rank: (words.size - 2 * kept, extra), first, last }
}

fn closest_among(lines: [List<Int>], candidates: [Int], words: Set<Int>) -> Closest? {
  var best: Closest? = none
  for at in candidates {
    kept = lines[at].count(word => words.has(word))
    best = closer(best, Closest { kept, extra: lines[at].size - kept, first: at, last: at })
  }

  best
}
