// Guesses which lines of a wording became which lines of an edit of it.
import diff
import ./rewordings { rewordings }
import ./wording { Lines }

// A line's positions before and after an edit.
pub type Pair = (Int, Int)

// A line that's there just once, both before and after an edit, is an anchor. It's the same line,
// wherever it has gone. They're in the order that `base` has.
pub fn anchors(base: Lines, edited: Lines) -> List<Pair> {
  after = sole_positions(edited)
  sole_positions(base).filter_map((line, before) => (try before, try (try after.get(line))))
}

// A line that's repeated has none.
pub fn sole_positions(lines: Lines) -> Map<[u8], Int?> {
  var positions = Map<[u8], Int?>()
  for at, line in lines {
    positions[line] = if positions.has(line) { none } else { at }
  }

  positions
}

// For each position, whether it's above all that come before it, and below all that come after.
pub fn are_in_order(positions: [Int]) -> List<Bool> {
  var found = List<Bool>(), highest = -1, lowest = Int.max_value()
  for position in positions {
    found.push(position > highest)
    highest = max(highest, position)
  }

  for at, position in reverse positions {
    if position >= lowest { found[at] = false }
    lowest = min(lowest, position)
  }

  found
}

// Each line that was kept or reworded, in order. The anchors are matched first, since a shortest
// diff would sooner match the fences and commands of two different steps.
pub fn matching_lines(base: Lines, edited: Lines) -> List<Pair> {
  anchored = anchors(base, edited)
  order = anchored.map(pair => pair.1)
  unmoved = same_items(order, order.sorted()).map(pair => anchored[pair.0])
  kept = fill_between(unmoved, base, edited, (before, after) => same_items(before, after))

  // An anchor that isn't kept was moved, so it's no part of a rewording.
  anchor_lines = Set.of(anchored.map(pair => base[pair.0]))
  fill_between(kept, base, edited, (removed, added) => {
    (from, to) = (positions_without(anchor_lines, removed), positions_without(anchor_lines, added))
    changed_lines(from.map(at => removed[at]), to.map(at => added[at]))
      .map(pair => (from[pair.0], to[pair.1]))
  })
}

// Between the rewordings, as many lines as can be are taken to have replaced one another.
fn changed_lines(removed: Lines, added: Lines) -> List<Pair> {
  fill_between(rewordings(removed, added), removed, added, (before, after) => {
    diff.pair_lines(before, after, line => line).map(((from, to)) => (Int(from), Int(to)))
  })
}

fn same_items<T: Key>(before: [T], after: [T]) -> List<Pair> {
  diff.items(before, after).filter_map(change => {
    if change is :same(from, to) { (Int(from), Int(to)) } else { none }
  })
}

fn positions_without(left_out: Set<[u8]>, lines: Lines) -> List<Int> {
  List.filled_by(lines.size, at => at).filter(at => not left_out.has(lines[at]))
}

// Returns `known`, with the pairs that `pair_up` finds in each run of lines around them.
fn fill_between(
  known: [Pair],
  base: Lines,
  edited: Lines,
  pair_up: fn(Lines, Lines) -> List<Pair>,
) -> List<Pair> {
  var pairs = List<Pair>(), next_base = 0, next_edited = 0
  for (base_at, edited_at) in known + [(base.size, edited.size)] {
    if next_base < base_at and next_edited < edited_at {
      for (from, to) in pair_up(base[next_base..base_at], edited[next_edited..edited_at]) {
        pairs.push((next_base + from, next_edited + to))
      }
    }

    if base_at < base.size { pairs.push((base_at, edited_at)) }
    (next_base, next_edited) = (base_at + 1, edited_at + 1)
  }

  pairs
}
