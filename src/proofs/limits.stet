// Why a field's limits are right, and why a region's values lie between the two that verdict finds.

part of field

// Adding sign_bit to the values that the bits can hold gives the subsets of value_mask.
spec fn is_storable(value: Value, value_mask: u64, sign_bit: u64) -> Bool {
  0 <= value + sign_bit < 1 << 64 and u64(value + sign_bit) & ~value_mask == 0
}

spec fn Field.stores(self, value: Value) -> Bool { is_storable(value, @value_mask, @sign_bit) }

spec fn ValueList.has_right_ends(self, value_mask: u64, sign_bit: u64) -> Bool {
  (every range in @excluded.merged { is_storable(range.high, value_mask, sign_bit) })
    and @leaves(@smallest, value_mask, sign_bit)
    and @leaves(@largest, value_mask, sign_bit)
    and every value: Value {
      if @leaves(value, value_mask, sign_bit) { @smallest <= value <= @largest }
    }
}

spec fn ValueList.leaves(self, value: Value, value_mask: u64, sign_bit: u64) -> Bool {
  is_storable(value, value_mask, sign_bit) and not is_listed(value, @excluded.written)
}

proof fn sign_bit_is_stored(value_mask: u64, sign_bit: u64) {
  require sign_bit == 0 or sign_bit == highest_bit(value_mask)
  claim sign_bit & ~value_mask == 0 and sign_bit & (sign_bit -% 1) == 0 by bits
  claim value_mask & ~sign_bit == value_mask - sign_bit by bits
}

proof fn flipping_the_sign_adds_it(bits: u64, sign_bit: u64) {
  claim decode(bits, sign_bit) + sign_bit == bits ^ sign_bit by bits
}

proof fn word_has_a_storable_value(field: Field, word: u64) {
  claim field.stores(field.get(word))

  sign_bit_is_stored(field.value_mask, field.sign_bit)
  flipping_the_sign_adds_it(gathered(field.runs, word), field.sign_bit)
}

proof fn storable_values_are_those_of_words(field: Field, value: Value) {
  claim field.stores(value) == any word: u64 { field.get(word) == value }
  claim field.stores(value) == (encode(value, field.value_mask, field.sign_bit) is not none)

  sign_bit_is_stored(field.value_mask, field.sign_bit)
  if field.stores(value) {
    bits = u64(value + field.sign_bit) ^ field.sign_bit
    flipping_the_sign_adds_it(bits, field.sign_bit)
    prove bits & ~field.value_mask == 0 and decode(bits, field.sign_bit) == value
    word = scattered(field.runs, bits)
    gather_undoes_scatter(field.runs, word, bits)
    prove bits & value_bits(field.runs) == bits and word & word_bits(field.runs) == word
  } else if encode(value, field.value_mask, field.sign_bit) is some(bits) {
    flipping_the_sign_adds_it(bits, field.sign_bit)
  }
}

proof fn storable_values_have_ends(field: Field) {
  spec lowest = -Value(field.sign_bit)
  spec highest = Value(field.value_mask & ~field.sign_bit)
  claim field.stores(lowest) and field.stores(highest)
  claim every value: Value {
    if field.stores(value) { lowest <= value <= highest }
  }
}

proof fn subsets_follow(subset: u64, mask: u64) {
  require subset & ~mask == 0

  spec next = ((subset | ~mask) +% 1) & mask
  claim if subset != mask { subset | ~mask < u64.max_value() and next > subset } by bits
  claim every other: u64 {
    if other & ~mask == 0 and other > subset { subset != mask and next <= other }
  } by bits
}

proof fn gathering_keeps_masks(runs: [Run], a: u64, b: u64) {
  require are_apart(runs)
  claim gathered(runs, a & b) == gathered(runs, a) & gathered(runs, b)

  if runs.last() is some(last) {
    earlier = runs[..runs.size - 1]
    gathering_keeps_masks(earlier, a, b)
    run_keeps_masks(a, b, last.mask, last.rotation)
    parts_intersect(
      gathered(earlier, a),
      gathered(earlier, b),
      value_bits(earlier),
      (a & last.mask).rotate_right(last.rotation),
      (b & last.mask).rotate_right(last.rotation),
      last.mask.rotate_right(last.rotation),
    )
  }
}

proof fn run_keeps_masks(a: u64, b: u64, mask: u64, rotation: BitNumber) {
  spec moved_a = (a & mask).rotate_right(rotation)
  spec moved_b = (b & mask).rotate_right(rotation)
  claim ((a & b) & mask).rotate_right(rotation) == moved_a & moved_b by bits
  claim moved_a & ~mask.rotate_right(rotation) == 0 by bits
  claim moved_b & ~mask.rotate_right(rotation) == 0 by bits
}

proof fn parts_intersect(a: u64, b: u64, mask: u64, c: u64, d: u64, other_mask: u64) {
  require a & ~mask == 0, b & ~mask == 0, c & ~other_mask == 0, d & ~other_mask == 0
  require mask & other_mask == 0
  claim (a | c) & (b | d) == (a & b) | (c & d) by bits
}

// The word's value has the bits that the region fixes.
proof fn region_fixes_value_bits(field: Field, region: Fixed, word: u64) {
  require region.keeping(field.mask).matches(word)
  claim gathered(field.runs, word) & gathered(field.runs, region.mask)
    == gathered(field.runs, region.bits)

  gathering_keeps_masks(field.runs, word, region.mask)
  bits = gathered(field.runs, region.bits)
  prove bits & value_bits(field.runs) == bits
  prove (word & region.mask) & field.mask == region.bits & field.mask
  gather_undoes_scatter(field.runs, region.bits, bits)
  gather_undoes_scatter(field.runs, word & region.mask, bits)
}

proof fn open_bits_bound_the_value(actual: u64, known: u64, value_mask: u64, sign_bit: u64) {
  require actual & ~value_mask == 0

  spec open = value_mask & ~known
  claim decode((actual & known) | (open & sign_bit), sign_bit) <= decode(actual, sign_bit) by bits
  claim decode(actual, sign_bit) <= decode((actual & known) | (open & ~sign_bit), sign_bit) by bits
}

proof fn open_value_bit_is_open_in_the_word(field: Field, mask: u64) {
  spec open = field.value_mask & ~gathered(field.runs, mask)
  spec chosen = scattered(field.runs, highest_bit(open))
  claim if open != 0 { chosen != 0 and chosen & mask == 0 }

  if open != 0 {
    top = highest_bit(open)
    highest_bit_is_set(open)
    prove top & value_bits(field.runs) == top and top & gathered(field.runs, mask) == 0
    gather_undoes_scatter(field.runs, chosen, top)
    prove gathered(field.runs, chosen) == top
    gathering_keeps_masks(field.runs, chosen, mask)
    nothing_moves_nothing(field.runs)
    gather_undoes_scatter(field.runs, chosen & mask, 0)
  }
}

proof fn highest_bit_is_set(bits: u64) {
  require bits != 0
  claim highest_bit(bits) != 0 and highest_bit(bits) & ~bits == 0 by bits
}

proof fn nothing_moves_nothing(runs: [Run]) {
  claim gathered(runs, 0) == 0 and scattered(runs, 0) == 0

  if runs.last() is some(last) { nothing_moves_nothing(runs[..runs.size - 1]) }
}
