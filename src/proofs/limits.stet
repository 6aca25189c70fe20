// Why a field's limits are right.

part of field

// Adding sign_bit to the values that the bits can hold gives the subsets of value_mask.
spec fn is_storable(value: Value, value_mask: u64, sign_bit: u64) -> Bool {
  0 <= value + sign_bit < 1 << 64 and u64(value + sign_bit) & ~value_mask == 0
}

spec fn Field.stores(self, value: Value) -> Bool { is_storable(value, @value_mask, @sign_bit) }

// The search for overlaps steps from the top of a range to the next value that's stored.
spec fn ListWithLimits.has_storable_tops(self, value_mask: u64, sign_bit: u64) -> Bool {
  every range in @excluded.merged { is_storable(range.high, value_mask, sign_bit) }
}

spec fn ListWithLimits.has_right_limits(self, value_mask: u64, sign_bit: u64) -> Bool {
  @leaves(@smallest, value_mask, sign_bit)
    and @leaves(@largest, value_mask, sign_bit)
    and every value: Value {
      if @leaves(value, value_mask, sign_bit) { @smallest <= value <= @largest }
    }
}

spec fn ListWithLimits.leaves(self, value: Value, value_mask: u64, sign_bit: u64) -> Bool {
  is_storable(value, value_mask, sign_bit) and not is_listed(value, @excluded.written)
}

proof fn sign_bit_is_stored(value_mask: u64, sign_bit: u64) {
  require sign_bit == 0 or sign_bit == highest_bit(value_mask)
  claim sign_bit & ~value_mask == 0 and sign_bit & (sign_bit -% 1) == 0 by bits
  claim value_mask & ~sign_bit == value_mask - sign_bit by bits
}

proof fn flipping_the_sign_adds_it(bits: u64, sign_bit: u64) {
  claim decode(bits, sign_bit) + sign_bit == bits ^ sign_bit by bits
}

proof fn word_has_a_storable_value(field: Field, word: u64) {
  claim field.stores(field.get(word))

  sign_bit_is_stored(field.value_mask, field.sign_bit)
  flipping_the_sign_adds_it(gathered(field.runs, word), field.sign_bit)
}

proof fn storable_values_are_those_of_words(field: Field, value: Value) {
  claim field.stores(value) == any word: u64 { field.get(word) == value }
  claim field.stores(value) == (encode(value, field.value_mask, field.sign_bit) is not none)

  sign_bit_is_stored(field.value_mask, field.sign_bit)
  if field.stores(value) {
    bits = u64(value + field.sign_bit) ^ field.sign_bit
    flipping_the_sign_adds_it(bits, field.sign_bit)
    prove bits & ~field.value_mask == 0 and decode(bits, field.sign_bit) == value
    word = scattered(field.runs, bits)
    gather_undoes_scatter(field.runs, word, bits)
    prove bits & value_bits(field.runs) == bits and word & word_bits(field.runs) == word
  } else if encode(value, field.value_mask, field.sign_bit) is some(bits) {
    flipping_the_sign_adds_it(bits, field.sign_bit)
  }
}

proof fn storable_values_have_ends(field: Field) {
  claim field.stores(field.smallest_stored()) and field.stores(field.largest_stored())
  claim every value: Value {
    if field.stores(value) { field.smallest_stored() <= value <= field.largest_stored() }
  }
}

proof fn subsets_follow(subset: u64, mask: u64) {
  require subset & ~mask == 0

  spec next = ((subset | ~mask) +% 1) & mask
  claim if subset != mask { subset | ~mask < u64.max_value() and next > subset } by bits
  claim every other: u64 {
    if other & ~mask == 0 and other > subset { subset != mask and next <= other }
  } by bits
}
