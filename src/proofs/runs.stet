// Why gathering a field's runs undoes scattering them.

part of field

spec fn word_bits(runs: [Run]) -> u64 {
  last = runs.last() else return 0
  word_bits(runs[..runs.size - 1]) | last.mask
}

spec fn value_bits(runs: [Run]) -> u64 {
  last = runs.last() else return 0
  value_bits(runs[..runs.size - 1]) | last.mask.rotate_right(last.rotation)
}

// No two runs share a bit, either of the word or of the value.
spec fn are_apart(runs: [Run]) -> Bool {
  last = runs.last() else return true
  earlier = runs[..runs.size - 1]
  are_apart(earlier)
    and word_bits(earlier) & last.mask == 0
    and value_bits(earlier) & last.mask.rotate_right(last.rotation) == 0
}

spec fn gathered(runs: [Run], word: u64) -> u64 {
  claim result & ~value_bits(runs) == 0

  last = runs.last() else return 0
  earlier = runs[..runs.size - 1]
  piece = (word & last.mask).rotate_right(last.rotation)
  moved = last.mask.rotate_right(last.rotation)
  prove piece & ~moved == 0 by bits
  proof union_stays_inside(gathered(earlier, word), value_bits(earlier), piece, moved)
  gathered(earlier, word) | piece
}

spec fn scattered(runs: [Run], bits: u64) -> u64 {
  claim result & ~word_bits(runs) == 0

  last = runs.last() else return 0
  scattered(runs[..runs.size - 1], bits) | (bits.rotate_left(last.rotation) & last.mask)
}

proof fn gather_undoes_scatter(runs: [Run], word: u64, bits: u64) {
  require are_apart(runs)
  claim (word & word_bits(runs) == scattered(runs, bits))
    == (gathered(runs, word) == bits & value_bits(runs))

  if runs.last() is some(last) {
    earlier = runs[..runs.size - 1]
    moved = last.mask.rotate_right(last.rotation)
    gather_undoes_scatter(earlier, word, bits)
    rotation_keeps_masks(word, last.mask, last.rotation)
    rotation_is_undone(word, bits, last.mask, last.rotation)
    parts_agree(
      word,
      word_bits(earlier),
      scattered(earlier, bits),
      last.mask,
      bits.rotate_left(last.rotation),
    )
    parts_agree(
      bits,
      value_bits(earlier),
      gathered(earlier, word),
      moved,
      word.rotate_right(last.rotation),
    )
  }
}

proof fn parts_agree(whole: u64, mask: u64, piece: u64, other_mask: u64, other: u64) {
  require mask & other_mask == 0, piece & ~mask == 0
  claim (whole & (mask | other_mask) == piece | (other & other_mask))
    == (whole & mask == piece and whole & other_mask == other & other_mask) by bits
}

proof fn rotation_keeps_masks(a: u64, b: u64, rotation: BitNumber) {
  claim (a & b).rotate_right(rotation)
    == a.rotate_right(rotation) & b.rotate_right(rotation) by bits
  claim (a | b).rotate_right(rotation)
    == a.rotate_right(rotation) | b.rotate_right(rotation) by bits
}

proof fn rotation_is_undone(word: u64, bits: u64, mask: u64, rotation: BitNumber) {
  spec moved = mask.rotate_right(rotation)
  claim (word & mask == bits.rotate_left(rotation) & mask)
    == (bits & moved == word.rotate_right(rotation) & moved)

  rotation_keeps_masks(word, mask, rotation)
  rotation_keeps_masks(bits.rotate_left(rotation), mask, rotation)
  rotations_cancel(bits, rotation)
  rotations_cancel(word & mask, rotation)
  rotations_cancel(bits.rotate_left(rotation) & mask, rotation)
}

proof fn rotations_cancel(bits: u64, rotation: BitNumber) {
  claim bits.rotate_left(rotation).rotate_right(rotation) == bits by bits
  claim bits.rotate_right(rotation).rotate_left(rotation) == bits by bits
}

proof fn union_stays_inside(a: u64, a_mask: u64, b: u64, b_mask: u64) {
  require a & ~a_mask == 0, b & ~b_mask == 0
  claim (a | b) & ~(a_mask | b_mask) == 0 by bits
}

proof fn union_regroups(a: u64, b: u64, c: u64) {
  require a & b == 0, (a | b) & c == 0
  claim a & (b | c) == 0 and a | (b | c) == (a | b) | c by bits
}

proof fn rotation_moves_bit(position: BitNumber, number: BitNumber, rotation: BitNumber) {
  require rotation == position - number or rotation == position - number + 64
  claim bit(position).rotate_right(rotation) == bit(number) by bits
}

internal proof fn other_bits_are_ignored(field: Field, a: u64, b: u64) {
  require a & field.mask == b & field.mask
  claim field.get(a) == field.get(b)

  spec bits = gathered(field.runs, a)
  prove bits & value_bits(field.runs) == bits
  gather_undoes_scatter(field.runs, a, bits)
  gather_undoes_scatter(field.runs, b, bits)
}

// Whatever its order and sign, a field is 0 just when all of its bits are.
internal proof fn zero_has_no_bits(field: Field, word: u64) {
  claim (field.get(word) == 0) == (word & field.mask == 0)

  gather_undoes_scatter(field.runs, word, 0)
  nothing_moves_nothing(field.runs)
}

proof fn nothing_moves_nothing(runs: [Run]) {
  claim gathered(runs, 0) == 0 and scattered(runs, 0) == 0

  if runs.last() is some(last) { nothing_moves_nothing(runs[..runs.size - 1]) }
}
