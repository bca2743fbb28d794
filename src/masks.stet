// Stands a digest in for a line that has to be forgotten. The line can't be read from its mask, but
// it's recognized if a copy has it again.
import bytes { Bytes }
import codec
import sha256
import ./merge
import ./wording {
  Wording, distinct_lines, is_in_any, is_line, is_whole, lines_in, lines_of, lines_of_both,
  lines_stand_alone,
}

// No line of a copy's wording ends so, since a file's line endings are no part of that.
const mask_ending = "\r\n"

pub fn is_mask(line: [u8]) -> Bool { line.ends_with(mask_ending) }

pub fn has_mask(wording: Wording) -> Bool { wording.contains(mask_ending) }

fn mask_of(line: [u8]) -> List<u8> {
  claim is_mask(result) and is_line(result)

  concat([codec.hex(sha256.sha256(line)[..16]), mask_ending])
}

// The forgotten lines that have been in a copy again, and haven't been agreed since. The history
// can't tell these from other lines, since a round unmasks them, and may keep the save that had
// them.
pub type Resurfaced { masks: Set<List<u8>> = Set() }

pub Resurfaced is Bytes

pub fn Resurfaced.new() -> Resurfaced { Resurfaced {} }

pub fn Resurfaced.is_forgotten(self, line: [u8]) -> Bool {
  is_mask(line) or (not @masks.is_empty() and @masks.has(mask_of(line)))
}

// Notes the lines of a forgotten wording that are about to be unmasked.
pub fn Resurfaced.note(edit self, forgotten: Wording, unmasking: Swaps) {
  for line in lines_of(forgotten) {
    if unmasking.by_line.has(line) { @masks.add(line) }
  }
}

pub fn Resurfaced.release(edit self, agreed: Wording) {
  if @masks.is_empty() { return }

  for line in lines_of(agreed) { _ = @masks.swap_remove(mask_of(line)) }
}

// For comparing its tokens with those of `saved`. Each masked line is taken to say what `agreed`
// has in its place, so that it favors neither. But if `saved` has that very line, it favors
// `agreed`.
pub fn filled_in(wording: Wording, agreed: Wording, saved: Wording) -> Wording {
  if not has_mask(wording) { return wording }

  (lines, agreed_lines) = (lines_of(wording), lines_of(agreed))
  (slots, saved_lines) = (merge.slots(lines, agreed_lines), Set.of(lines_of(saved)))
  var filled = Wording()
  for at, line in lines {
    successor = slots[merge.slot_of(at)].join("")
    filled.extend(
      if is_mask(line) and not saved_lines.has(successor) { successor[..] } else { line }
    )
  }

  filled
}

// Lines to replace, wherever they are in a wording.
pub type Swaps { by_line: Map<List<u8>, List<u8>> }

// Whether the line, unless it's a mask already, is one that `forgotten` have and `kept` don't.
pub spec fn is_secret(line: [u8], forgotten: [Wording], kept: [Wording]) -> Bool {
  not is_mask(line) and is_in_any(line, forgotten) and not is_in_any(line, kept)
}

pub spec fn Swaps.only_masks(self) -> Bool {
  every _, mask in @by_line { is_mask(mask) and is_line(mask) }
}

pub spec fn Swaps.replaces(self, line: [u8]) -> Bool { @by_line.has(line) }

// Whether the wording has none of the lines that are to be replaced.
pub spec fn Swaps.is_done_with(self, wording: Wording) -> Bool {
  every line in lines_in(wording) { is_mask(line) or not @replaces(line) }
}

// Masks the lines that `forgotten` have and `kept` don't.
pub fn Swaps.masking(forgotten: [Wording], kept: [Wording]) -> Swaps {
  claim result.only_masks()
  claim every line: List<u8> { result.replaces(line) == is_secret(line, forgotten, kept) }

  var by_line = Map<List<u8>, List<u8>>()
  kept_lines = distinct_lines(kept)
  for line in distinct_lines(forgotten) {
    if not is_mask(line) and not kept_lines.has(line) { by_line[line] = mask_of(line) }
  }

  Swaps { by_line }
}

// Puts the lines of `known` back in place of their masks.
pub fn Swaps.unmasking(known: [Wording]) -> Swaps {
  var by_line = Map<List<u8>, List<u8>>()
  for line in distinct_lines(known) { by_line[mask_of(line)] = line }
  Swaps { by_line }
}

pub fn Swaps.apply(self, wording: Wording) -> Wording {
  claim if @only_masks() { @is_done_with(result) }

  var swapped = Wording()
  lines = lines_of(wording)
  proof lines_stand_alone(wording)
  for at, line in lines {
    invariant if @only_masks() {
      @is_done_with(swapped) and (at == lines.size or is_whole(swapped))
    }

    replacement = @by_line.get(line) else line
    proof if @only_masks() { lines_of_both(swapped, replacement) }
    swapped.extend(replacement)
  }

  swapped
}
