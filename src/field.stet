// A field is a number whose bits are kept in some of a word's bits, in any order. This file moves
// those bits between a word and a value. field/limits.stet says which values are allowed, and
// field/verdicts.stet has what the search for overlaps needs.

part field/limits, field/verdicts
part proofs/limits, proofs/runs, proofs/verdicts, proofs/weights

import ./exclusions { Exclusions, ValueRange, are_ascending, is_listed }
import ./fixed { Fixed }

// A field may hold any u64 or any Int, and this is the one type that has room for both.
pub type Value = i128

// Bits are numbered from the lowest, which is 0.
internal type BitNumber = Int where 0 <= it < 64

// Bits of a word that all move the same distance, so that one rotation to the right puts them where
// they belong in the value.
data Run { mask: u64, rotation: BitNumber }

pub type Field {
  pub readonly name: Char,
  // The bits of a word that hold this field.
  pub readonly mask: u64,
  // The bits of a value that are stored.
  pub readonly value_mask: u64,
  // The highest bit of value_mask if the field is signed, and otherwise 0.
  sign_bit: u64,
  runs: List<Run>,
  // Most fields have none, so it's kept apart, and they stay small and quick to copy.
  list: Frozen<ListWithLimits>?,
}
  claim are_apart(@runs) and @mask == word_bits(@runs) and @value_mask == value_bits(@runs)
  claim @sign_bit == 0 or @sign_bit == highest_bit(@value_mask)
  claim if @list is some(list) { list.has_right_limits(@value_mask, @sign_bit) }
  claim if @list is some(list) { list.has_storable_tops(@value_mask, @sign_bit) }

// Why a list of bit numbers can't be the order of a field's bits.
internal type OrderError = too_few_bits | too_many_bits | repeated_bit(BitNumber)

OrderError is Shown {
  fn text(self) -> Text {
    match self {
      :too_few_bits => "lists fewer bits than the field has"
      :too_many_bits => "lists more bits than the field has"
      :repeated_bit(number) => "lists bit {number} twice"
    }
  }
}

// A value that its field's bits can't hold. If it's between min and max, it needs a bit that the
// field doesn't store, as an odd number does in a field that leaves out bit 0.
pub data DoesNotFit { field: Char, value: Value, min: Value, max: Value }

DoesNotFit is Shown {
  fn text(self) -> Text {
    if @min <= @value <= @max {
      "{@value} needs a bit that field {@field} doesn't store"
    } else {
      "{@value} doesn't fit field {@field}, which holds {@min} to {@max}"
    }
  }
}

// A value that its field's bits can hold, but that the field's list rules out.
pub data RuledOut { field: Char, value: Value }

RuledOut is Shown {
  fn text(self) -> Text { "{@value} is ruled out for field {@field}" }
}

// For each bit of mask, from the highest down, order says which bit of the value it holds.
internal fn Field.new(name: Char, mask: u64, order: [BitNumber], is_signed: Bool) -> Field
    fails OrderError {
  spec positions = positions_of(mask)
  claim succeeds == (order.size == positions.size and has_no_repeats(order))
  claim if succeeds {
    result.name == name and result.mask == mask and result.ruled_out() == []
  }

  claim if succeeds and mask != 0 { result.has_layout(positions, order, is_signed) }

  var runs = List<Run>(), unplaced = mask, value_mask: u64 = 0
  for at, number in order {
    invariant are_apart(runs) and value_mask == value_bits(runs)
    invariant word_bits(runs) == mask & ~unplaced and unplaced & ~mask == 0
    invariant at <= positions.size and positions_of(unplaced) == positions[at..]
    invariant value_mask == mask_with(order[..at]) and has_no_repeats(order[..at])
    invariant every word: u64 { gathered(runs, word) == placed(word, positions, order[..at]) }

    proof mask_has_its_numbers(order[..at])
    if unplaced == 0 { fail :too_many_bits }
    if value_mask & bit(number) != 0 { fail :repeated_bit(number) }
    position = unplaced.bit_width() - 1
    add_bit(edit runs, position, number)
    unplaced &= ~bit(position)
    value_mask |= bit(number)
  }

  if unplaced != 0 { fail :too_few_bits }
  proof mask_has_its_numbers(order)
  prove every word: u64 {
    decode(placed(word, positions, order), if is_signed { highest_bit(value_mask) } else { 0 })
      == value_of(word, positions, order, is_signed)
  } by {
    placed_bits_add_up(word, positions, order, is_signed)
  }

  Field {
    name,
    mask,
    value_mask,
    sign_bit: if is_signed { highest_bit(value_mask) } else { 0 },
    runs,
    list: none,
  }
}

// Maps the word's bit at position to the value's bit of that number.
fn add_bit(edit runs: List<Run>, position: BitNumber, number: BitNumber) {
  proved require are_apart(runs)
  proved require word_bits(runs) & bit(position) == 0 and value_bits(runs) & bit(number) == 0
  claim are_apart(runs)
  claim word_bits(runs) == word_bits(old runs) | bit(position)
  claim value_bits(runs) == value_bits(old runs) | bit(number)
  claim every word: u64 {
    gathered(runs, word) == gathered(old runs, word) | moved_bit(word, position, number)
  }

  rotation = (position - number).floor_mod(64)
  proof rotation_moves_bit(position, number, rotation)
  joined = if runs.last()?.rotation == rotation { runs.remove(runs.size - 1).mask } else { 0 }
  prove runs == old runs or runs == (old runs)[..(old runs).size - 1]
  prove are_apart(runs)
    and word_bits(old runs) == word_bits(runs) | joined
    and word_bits(runs) & joined == 0
  prove value_bits(old runs) == value_bits(runs) | joined.rotate_right(rotation)
    and value_bits(runs) & joined.rotate_right(rotation) == 0
  proof rotation_keeps_masks(joined, bit(position), rotation)
  proof union_regroups(word_bits(runs), joined, bit(position))
  proof union_regroups(value_bits(runs), joined.rotate_right(rotation), bit(number))
  prove every word: u64 {
    gathered(runs, word) | (word & (joined | bit(position))).rotate_right(rotation)
      == gathered(old runs, word) | moved_bit(word, position, number)
  } by {
    run_takes_bit(gathered(runs, word), word, joined, position, number, rotation)
  }

  runs.push(Run { mask: joined | bit(position), rotation })
}

pub fn Field.is_signed(self) -> Bool { @sign_bit != 0 }

// Reads the field from a word, whatever the word's other bits are, even if the value is ruled out.
pub fn Field.get(self, word: u64) -> Value { decode(gather(@runs, word), @sign_bit) }

// Returns the word with this field changed to value.
pub fn Field.set(self, word: u64, value: Value) -> u64 fails DoesNotFit | RuledOut {
  claim if succeeds { @get(result) == value and result & ~@mask == word & ~@mask }
  claim if is_listed(value, @ruled_out()) { fails }
  claim if value < @min() or value > @max() { fails }
  claim if value == @min() or value == @max() { succeeds }

  // A value is only refused if no word at all has it, or else if it's ruled out.
  claim if fails DoesNotFit(refusal) {
    refusal == DoesNotFit { field: @name, value, min: @min(), max: @max() }
      and every other: u64 { @get(other) != value }
  }

  claim if fails RuledOut(refusal) {
    refusal == RuledOut { field: @name, value }
      and is_listed(value, @ruled_out())
      and any other: u64 { @get(other) == value }
  }

  proof storable_values_are_those_of_words(self, value)
  proof storable_values_have_ends(self)
  bits = encode(value, @value_mask, @sign_bit)
    else fail DoesNotFit { field: @name, value, min: @min(), max: @max() }
  if @rules_out(value) { fail RuledOut { field: @name, value } }
  changed = (word & ~@mask) | scatter(@runs, bits)
  proof gather_undoes_scatter(@runs, changed, bits)
  changed
}

// In two's complement, the sign bit counts as negative.
fn decode(bits: u64, sign_bit: u64) -> Value { Value(bits & ~sign_bit) - Value(bits & sign_bit) }

// Returns the value in two's complement, or none if that needs a bit outside value_mask.
fn encode(value: Value, value_mask: u64, sign_bit: u64) -> u64? {
  proved require sign_bit == 0 or sign_bit == highest_bit(value_mask)
  claim if result is some(bits) { bits & ~value_mask == 0 and decode(bits, sign_bit) == value }
  claim every bits: u64 {
    if bits & ~value_mask == 0 and decode(bits, sign_bit) == value { result == bits }
  }

  sign = if value < 0 { sign_bit } else { 0 }
  rest = try u64.of(value + sign)
  if rest & ~(value_mask & ~sign_bit) == 0 { sign | rest } else { none }
}

fn gather(runs: [Run], word: u64) -> u64 {
  claim result == gathered(runs, word)

  var bits: u64 = 0
  for run in runs { bits |= (word & run.mask).rotate_right(run.rotation) }

  bits
}

fn scatter(runs: [Run], bits: u64) -> u64 {
  claim result == scattered(runs, bits)

  var word: u64 = 0
  for run in runs { word |= bits.rotate_left(run.rotation) & run.mask }

  word
}

fn bit(number: BitNumber) -> u64 { u64(1) << number }

fn highest_bit(bits: u64) -> u64 {
  if bits == 0 { 0 } else { bit(bits.bit_width() - 1) }
}

// The claims above are written in these terms.

// The positions of a mask's bits, from the highest down.
internal spec fn positions_of(mask: u64) -> [Int] {
  decreases mask
  claim (result.size == 0) == (mask == 0)

  if mask == 0 { return [] }
  position = mask.bit_width() - 1
  [position] + positions_of(mask & ~bit(position))
}

pub spec fn has_no_repeats(order: [BitNumber]) -> Bool {
  every j in 0..order.size {
    every i in 0..j { order[i] != order[j] }
  }
}

// The word's bit at each position holds the bit of the value that order gives for it.
pub spec fn Field.has_layout(self, positions: [Int], order: [BitNumber], is_signed: Bool) -> Bool {
  @is_signed() == is_signed
    and (every k in 0..64 { has_bit(@value_mask, k) == order.has(k) })
    and every word: u64 { @get(word) == value_of(word, positions, order, is_signed) }
}

// Adds up the weights of the bits that are set. Bit n of a value weighs 2^n, and the highest bit of
// a signed one counts as negative.
pub spec fn value_of(word: u64, positions: [Int], order: [BitNumber], is_signed: Bool) -> Int {
  range_list(0, min(positions.size, order.size)).sum(i => {
    if has_bit(word, positions[i]) { weight(order[i], order, is_signed) } else { 0 }
  })
}

pub spec fn weight(number: BitNumber, order: [BitNumber], is_signed: Bool) -> Int {
  is_sign = is_signed and every other in order { other <= number }
  if is_sign { -(1 << number) } else { 1 << number }
}
