// Why a region's values lie between the two that verdict finds, and why the bit that it names is
// open.

part of field

proof fn gathering_keeps_masks(runs: [Run], a: u64, b: u64) {
  require are_apart(runs)
  claim gathered(runs, a & b) == gathered(runs, a) & gathered(runs, b)

  if runs.last() is some(last) {
    earlier = runs[..runs.size - 1]
    gathering_keeps_masks(earlier, a, b)
    run_keeps_masks(a, b, last.mask, last.rotation)
    parts_intersect(
      gathered(earlier, a),
      gathered(earlier, b),
      value_bits(earlier),
      (a & last.mask).rotate_right(last.rotation),
      (b & last.mask).rotate_right(last.rotation),
      last.mask.rotate_right(last.rotation),
    )
  }
}

proof fn run_keeps_masks(a: u64, b: u64, mask: u64, rotation: BitNumber) {
  spec moved_a = (a & mask).rotate_right(rotation)
  spec moved_b = (b & mask).rotate_right(rotation)
  claim ((a & b) & mask).rotate_right(rotation) == moved_a & moved_b by bits
  claim moved_a & ~mask.rotate_right(rotation) == 0 by bits
  claim moved_b & ~mask.rotate_right(rotation) == 0 by bits
}

proof fn parts_intersect(a: u64, b: u64, mask: u64, c: u64, d: u64, other_mask: u64) {
  require a & ~mask == 0, b & ~mask == 0, c & ~other_mask == 0, d & ~other_mask == 0
  require mask & other_mask == 0
  claim (a | c) & (b | d) == (a & b) | (c & d) by bits
}

// The word's value has the bits that the region fixes.
proof fn region_fixes_value_bits(field: Field, region: Fixed, word: u64) {
  require region.keeping(field.mask).matches(word)
  claim gathered(field.runs, word) & gathered(field.runs, region.mask)
    == gathered(field.runs, region.bits)

  gathering_keeps_masks(field.runs, word, region.mask)
  bits = gathered(field.runs, region.bits)
  prove bits & value_bits(field.runs) == bits
  prove (word & region.mask) & field.mask == region.bits & field.mask
  gather_undoes_scatter(field.runs, region.bits, bits)
  gather_undoes_scatter(field.runs, word & region.mask, bits)
}

proof fn open_bits_bound_the_value(actual: u64, known: u64, value_mask: u64, sign_bit: u64) {
  require actual & ~value_mask == 0

  spec open = value_mask & ~known
  claim decode((actual & known) | (open & sign_bit), sign_bit) <= decode(actual, sign_bit) by bits
  claim decode(actual, sign_bit) <= decode((actual & known) | (open & ~sign_bit), sign_bit) by bits
}

proof fn open_value_bit_is_open_in_the_word(field: Field, mask: u64) {
  spec open = field.value_mask & ~gathered(field.runs, mask)
  spec chosen = scattered(field.runs, highest_bit(open))
  claim if open != 0 { chosen != 0 and chosen & mask == 0 }

  if open != 0 {
    top = highest_bit(open)
    highest_bit_is_set(open)
    prove top & value_bits(field.runs) == top and top & gathered(field.runs, mask) == 0
    gather_undoes_scatter(field.runs, chosen, top)
    prove gathered(field.runs, chosen) == top
    gathering_keeps_masks(field.runs, chosen, mask)
    nothing_moves_nothing(field.runs)
    gather_undoes_scatter(field.runs, chosen & mask, 0)
  }
}

proof fn highest_bit_is_set(bits: u64) {
  require bits != 0
  claim highest_bit(bits) != 0 and highest_bit(bits) & ~bits == 0 by bits
}
