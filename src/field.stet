// A field is a number whose bits are kept in some of a word's bits, in any order.

part proofs/limits, proofs/runs, proofs/weights

import ./exclusions { Exclusions, ValueRange, are_ascending, is_listed }
import ./fixed { Fixed }

// A field may hold any u64 or any Int, and this is the one type that has room for both.
pub type Value = i128

// Bits are numbered from the lowest, which is 0.
internal type BitNumber = Int where 0 <= it < 64

// Bits of a word that all move the same distance, so that one rotation to the right puts them where
// they belong in the value.
data Run { mask: u64, rotation: BitNumber }

pub type Field {
  pub readonly name: Char,
  // The bits of a word that hold this field.
  pub readonly mask: u64,
  // The bits of a value that are stored.
  pub readonly value_mask: u64,
  // The highest bit of value_mask if the field is signed, and otherwise 0.
  sign_bit: u64,
  runs: List<Run>,
  // Most fields have none, so it's kept apart, and they stay small and quick to copy.
  list: Frozen<ValueList>?,
}
  claim are_apart(@runs) and @mask == word_bits(@runs) and @value_mask == value_bits(@runs)
  claim @sign_bit == 0 or @sign_bit == highest_bit(@value_mask)
  claim if @list is some(list) { list.has_right_ends(@value_mask, @sign_bit) }

// What a field rules out, and the ends of what that leaves.
data ValueList { excluded: Exclusions, smallest: Value, largest: Value }

// Why a list of bit numbers can't be the order of a field's bits.
internal type OrderError = too_few_bits | too_many_bits | repeated_bit(BitNumber)

OrderError is Shown {
  fn text(self) -> Text {
    match self {
      :too_few_bits => "lists fewer bits than the field has"
      :too_many_bits => "lists more bits than the field has"
      :repeated_bit(number) => "lists bit {number} twice"
    }
  }
}

// A value that its field's bits can't hold. If it's between min and max, it needs a bit that the
// field doesn't store, as an odd number does in a field that leaves out bit 0.
pub data DoesNotFit { field: Char, value: Value, min: Value, max: Value }

DoesNotFit is Shown {
  fn text(self) -> Text {
    if @min <= @value <= @max {
      "{@value} needs a bit that field {@field} doesn't store"
    } else {
      "{@value} doesn't fit field {@field}, which holds {@min} to {@max}"
    }
  }
}

// A value that its field's bits can hold, but that the field's list rules out.
pub data RuledOut { field: Char, value: Value }

RuledOut is Shown {
  fn text(self) -> Text { "{@value} is ruled out for field {@field}" }
}

// For each bit of mask, from the highest down, order says which bit of the value it holds.
internal fn Field.new(name: Char, mask: u64, order: [BitNumber], is_signed: Bool) -> Field
    fails OrderError {
  spec positions = positions_of(mask)
  claim succeeds == (order.size == positions.size and has_no_repeats(order))
  claim if succeeds {
    result.name == name and result.mask == mask and result.ruled_out() == []
  }

  claim if succeeds and mask != 0 { result.has_layout(positions, order, is_signed) }

  var runs = List<Run>(), unplaced = mask, value_mask: u64 = 0
  for at, number in order {
    invariant are_apart(runs) and value_mask == value_bits(runs)
    invariant word_bits(runs) == mask & ~unplaced and unplaced & ~mask == 0
    invariant at <= positions.size and positions_of(unplaced) == positions[at..]
    invariant value_mask == mask_with(order[..at]) and has_no_repeats(order[..at])
    invariant every word: u64 { gathered(runs, word) == placed(word, positions, order[..at]) }

    proof mask_has_its_numbers(order[..at])
    if unplaced == 0 { fail :too_many_bits }
    if value_mask & bit(number) != 0 { fail :repeated_bit(number) }
    position = unplaced.bit_width() - 1
    add_bit(edit runs, position, number)
    unplaced &= ~bit(position)
    value_mask |= bit(number)
  }

  if unplaced != 0 { fail :too_few_bits }
  proof mask_has_its_numbers(order)
  prove every word: u64 {
    decode(placed(word, positions, order), if is_signed { highest_bit(value_mask) } else { 0 })
      == value_of(word, positions, order, is_signed)
  } by {
    placed_bits_add_up(word, positions, order, is_signed)
  }

  Field {
    name,
    mask,
    value_mask,
    sign_bit: if is_signed { highest_bit(value_mask) } else { 0 },
    runs,
    list: none,
  }
}

// Returns the field with the ranges as its list, or none if they leave it no value.
internal fn Field.ruling_out(self, ranges: [ValueRange]) -> Field? {
  proved require every range in ranges { @can_hold(range.low) and @can_hold(range.high) }
  claim (result is not none) == any word: u64 { not is_listed(@get(word), ranges) }
  claim if result is some(limited) { limited.ruled_out() == ranges and limited.reads_like(self) }

  excluded = Exclusions.new(ranges)
  prove every word: u64 { @stores(@get(word)) } by { word_has_a_storable_value(self, word) }
  smallest = try @smallest_outside(excluded.merged)
  largest = try @largest_outside(excluded.merged)
  proof storable_values_are_those_of_words(self, smallest)
  Field { ..copy self, list: Frozen.of(ValueList { excluded, smallest, largest }) }
}

// The smallest value that the bits can hold, and that's in none of the ranges.
fn Field.smallest_outside(self, ranges: [ValueRange]) -> Value? {
  proved require are_ascending(ranges) and every range in ranges { @stores(range.high) }
  claim if result is some(value) { @stores(value) and not is_listed(value, ranges) }
  claim every other: Value {
    if @stores(other) and not is_listed(other, ranges) { result is some(value) and value <= other }
  }

  var value = -Value(@sign_bit)
  for range in ranges {
    invariant every other: Value {
      if @stores(other) and other < value { is_listed(other, ranges) }
    }

    if range.low <= value <= range.high {
      value = try value_above(range.high, @value_mask, @sign_bit)
    }
  }

  value
}

// The largest value that the bits can hold, and that's in none of the ranges.
fn Field.largest_outside(self, ranges: [ValueRange]) -> Value? {
  proved require are_ascending(ranges) and every range in ranges { @stores(range.low) }
  claim if result is some(value) { @stores(value) and not is_listed(value, ranges) }
  claim every other: Value {
    if @stores(other) and not is_listed(other, ranges) { result is some(value) and value >= other }
  }

  proof storable_values_have_ends(self)
  var value = Value(@value_mask & ~@sign_bit)
  for range in reverse ranges {
    invariant every other: Value {
      if @stores(other) and other > value { is_listed(other, ranges) }
    }

    if range.low <= value <= range.high {
      value = try value_below(range.low, @value_mask, @sign_bit)
    }
  }

  value
}

// The next value up that the bits can hold. Adding sign_bit to the values turns them into the
// subsets of value_mask, in order, and a carry passes through the bits that aren't stored.
fn value_above(value: Value, value_mask: u64, sign_bit: u64) -> Value? {
  proved require is_storable(value, value_mask, sign_bit)

  // This stands alone so that a plain check, such as `stet add`'s, sees that callers' loops end.
  claim if result is some(next) { next > value }

  claim if result is some(next) { is_storable(next, value_mask, sign_bit) }
  claim every other: Value {
    if other > value and is_storable(other, value_mask, sign_bit) {
      result is some(next) and next <= other
    }
  }

  subset = try subset_for(value, sign_bit)
  proof subsets_follow(subset, value_mask)

  // It only wraps around after the largest value.
  following = ((subset | ~value_mask) +% 1) & value_mask
  if following > subset { Value(following) - sign_bit } else { none }
}

// The next value down that the bits can hold.
fn value_below(value: Value, value_mask: u64, sign_bit: u64) -> Value? {
  proved require is_storable(value, value_mask, sign_bit)
  claim if result is some(next) { next < value and is_storable(next, value_mask, sign_bit) }
  claim every other: Value {
    if other < value and is_storable(other, value_mask, sign_bit) {
      result is some(next) and next >= other
    }
  }

  subset = try subset_for(value, sign_bit)
  if subset == 0 { return none }
  Value((subset - 1) & value_mask) - sign_bit
}

// Returns none if the value is too far out for any field with that sign bit.
fn subset_for(value: Value, sign_bit: u64) -> u64? {
  if value > u64.max_value() { none } else { u64.of(value + sign_bit) }
}

// Maps the word's bit at position to the value's bit of that number.
fn add_bit(edit runs: List<Run>, position: BitNumber, number: BitNumber) {
  proved require are_apart(runs)
  proved require word_bits(runs) & bit(position) == 0 and value_bits(runs) & bit(number) == 0
  claim are_apart(runs)
  claim word_bits(runs) == word_bits(old runs) | bit(position)
  claim value_bits(runs) == value_bits(old runs) | bit(number)
  claim every word: u64 {
    gathered(runs, word) == gathered(old runs, word) | moved_bit(word, position, number)
  }

  rotation = (position - number).floor_mod(64)
  proof rotation_moves_bit(position, number, rotation)
  joined = if runs.last()?.rotation == rotation { runs.remove(runs.size - 1).mask } else { 0 }
  prove runs == old runs or runs == (old runs)[..(old runs).size - 1]
  prove are_apart(runs)
    and word_bits(old runs) == word_bits(runs) | joined
    and word_bits(runs) & joined == 0
  prove value_bits(old runs) == value_bits(runs) | joined.rotate_right(rotation)
    and value_bits(runs) & joined.rotate_right(rotation) == 0
  proof rotation_keeps_masks(joined, bit(position), rotation)
  proof union_regroups(word_bits(runs), joined, bit(position))
  proof union_regroups(value_bits(runs), joined.rotate_right(rotation), bit(number))
  prove every word: u64 {
    gathered(runs, word) | (word & (joined | bit(position))).rotate_right(rotation)
      == gathered(old runs, word) | moved_bit(word, position, number)
  } by {
    run_takes_bit(gathered(runs, word), word, joined, position, number, rotation)
  }

  runs.push(Run { mask: joined | bit(position), rotation })
}

pub fn Field.is_signed(self) -> Bool { @sign_bit != 0 }

// The smallest value that the field can hold, and doesn't rule out.
pub fn Field.min(self) -> Value { @list?.smallest else -Value(@sign_bit) }

// The largest value that the field can hold, and doesn't rule out.
pub fn Field.max(self) -> Value { @list?.largest else Value(@value_mask & ~@sign_bit) }

// The field's list, in the order that it was written. It's empty if the field has none.
pub fn Field.ruled_out(self) -> [ValueRange] {
  if @list is some(list) { list.excluded.written } else { [] }
}

// Whether the field's bits can hold the value, even if it's ruled out.
internal fn Field.can_hold(self, value: Value) -> Bool {
  claim result == @stores(value)
  claim result == any word: u64 { @get(word) == value }

  proof storable_values_are_those_of_words(self, value)
  encode(value, @value_mask, @sign_bit) is not none
}

fn Field.rules_out(self, value: Value) -> Bool {
  claim result == is_listed(value, @ruled_out())

  @list is some(list) and list.excluded.has(value)
}

// Reads the field from a word, whatever the word's other bits are, even if the value is ruled out.
pub fn Field.get(self, word: u64) -> Value { decode(gather(@runs, word), @sign_bit) }

// Whether the field's value in the word is one that isn't ruled out.
internal fn Field.allows(self, word: u64) -> Bool {
  claim result == not is_listed(@get(word), @ruled_out())

  not @rules_out(@get(word))
}

// Whether each value that this field rules out is ruled out by one of the others too. It only goes
// by those that read the same bits in the same way, whatever their letters are.
internal fn Field.is_implied_by(self, others: [Frozen<Field>]) -> Bool {
  claim every word: u64 {
    if result and not @allows(word) { is_refused(word, others) }
  }

  list = @list else return true
  list.excluded.merged.all(range => @is_ruled_out_by(range, others))
}

// The others may share the range out between them, in any number of pieces.
fn Field.is_ruled_out_by(self, range: ValueRange, others: [Frozen<Field>]) -> Bool {
  claim every word: u64 {
    if result and range.low <= @get(word) <= range.high { is_refused(word, others) }
  }

  prove every word: u64 { @stores(@get(word)) } by { word_has_a_storable_value(self, word) }
  var value = range.low
  while value <= range.high {
    decreases range.high - value

    // The others rule out all of the range that's below value.
    invariant every word: u64 {
      if range.low <= @get(word) < value { is_refused(word, others) }
    }

    end = @end_of_piece(value, others) else return false
    value = value_above(end, @value_mask, @sign_bit) else return true
  }

  true
}

// The end of a range that has the value, and that one of the others rules out for this field.
fn Field.end_of_piece(self, value: Value, others: [Frozen<Field>]) -> Value? {
  claim if result is some(end) { value <= end }
  claim if result is some(end) {
    @stores(end) and every word: u64 {
      if value <= @get(word) <= end { is_refused(word, others) }
    }
  }

  for other in others {
    if other.mask != @mask or other.sign_bit != @sign_bit or other.runs != @runs { continue }
    if other.list is some(list) and list.excluded.range_with(value) is some(piece) {
      return piece.high
    }
  }

  none
}

// What a field's list says of all the words in a region. If it's too soon to tell, this has the
// most significant of the field's bits that the region leaves open.
internal type Verdict = allowed | ruled_out | depends_on(u64)

// It goes by the smallest and the largest value that the field has in the region.
internal fn Field.verdict(self, region: Fixed) -> Verdict {
  claim if result is :depends_on(open) { open != 0 and open & region.mask == 0 }
  claim every word: u64 {
    if result is not :depends_on(_) and region.keeping(@mask).matches(word) {
      @allows(word) == (result is :allowed)
    }
  }

  list = @list else return :allowed
  bits = gather(@runs, region.bits)
  open = @value_mask & ~gather(@runs, region.mask)
  low = decode(bits | (open & @sign_bit), @sign_bit)
  high = decode(bits | (open & ~@sign_bit), @sign_bit)
  prove every word: u64 {
    if region.keeping(@mask).matches(word) { low <= @get(word) <= high }
  } by {
    region_fixes_value_bits(self, region, word)
    open_bits_bound_the_value(
      gathered(@runs, word),
      gathered(@runs, region.mask),
      @value_mask,
      @sign_bit,
    )
  }

  proof open_value_bit_is_open_in_the_word(self, region.mask)
  match list.excluded.share_of(low, high) {
    :nothing => :allowed
    :everything => :ruled_out
    :mixed => :depends_on(scatter(@runs, highest_bit(open)))
  }
}

// Returns the word with this field changed to value.
pub fn Field.set(self, word: u64, value: Value) -> u64 fails DoesNotFit | RuledOut {
  claim if succeeds { @get(result) == value and result & ~@mask == word & ~@mask }
  claim if is_listed(value, @ruled_out()) { fails }
  claim if value < @min() or value > @max() { fails }
  claim if value == @min() or value == @max() { succeeds }

  // A value is only refused if no word at all has it, or else if it's ruled out.
  claim if fails DoesNotFit(refusal) {
    refusal == DoesNotFit { field: @name, value, min: @min(), max: @max() }
      and every other: u64 { @get(other) != value }
  }

  claim if fails RuledOut(refusal) {
    refusal == RuledOut { field: @name, value }
      and is_listed(value, @ruled_out())
      and any other: u64 { @get(other) == value }
  }

  proof storable_values_are_those_of_words(self, value)
  proof storable_values_have_ends(self)
  bits = encode(value, @value_mask, @sign_bit)
    else fail DoesNotFit { field: @name, value, min: @min(), max: @max() }
  if @rules_out(value) { fail RuledOut { field: @name, value } }
  changed = (word & ~@mask) | scatter(@runs, bits)
  proof gather_undoes_scatter(@runs, changed, bits)
  changed
}

// In two's complement, the sign bit counts as negative.
fn decode(bits: u64, sign_bit: u64) -> Value { Value(bits & ~sign_bit) - Value(bits & sign_bit) }

// Returns the value in two's complement, or none if that needs a bit outside value_mask.
fn encode(value: Value, value_mask: u64, sign_bit: u64) -> u64? {
  proved require sign_bit == 0 or sign_bit == highest_bit(value_mask)
  claim if result is some(bits) { bits & ~value_mask == 0 and decode(bits, sign_bit) == value }
  claim every bits: u64 {
    if bits & ~value_mask == 0 and decode(bits, sign_bit) == value { result == bits }
  }

  sign = if value < 0 { sign_bit } else { 0 }
  rest = try u64.of(value + sign)
  if rest & ~(value_mask & ~sign_bit) == 0 { sign | rest } else { none }
}

fn gather(runs: [Run], word: u64) -> u64 {
  claim result == gathered(runs, word)

  var bits: u64 = 0
  for run in runs { bits |= (word & run.mask).rotate_right(run.rotation) }

  bits
}

fn scatter(runs: [Run], bits: u64) -> u64 {
  claim result == scattered(runs, bits)

  var word: u64 = 0
  for run in runs { word |= bits.rotate_left(run.rotation) & run.mask }

  word
}

fn bit(number: BitNumber) -> u64 { u64(1) << number }

fn highest_bit(bits: u64) -> u64 {
  if bits == 0 { 0 } else { bit(bits.bit_width() - 1) }
}

// The claims above are written in these terms.

internal spec fn is_refused(word: u64, fields: [Frozen<Field>]) -> Bool {
  any each in fields { not each.allows(word) }
}

// The two differ in their lists at most.
internal spec fn Field.reads_like(self, other: Field) -> Bool {
  (@name, @mask, @value_mask) == (other.name, other.mask, other.value_mask)
    and @is_signed() == other.is_signed()
    and every word: u64 { @get(word) == other.get(word) }
}

// The positions of a mask's bits, from the highest down.
internal spec fn positions_of(mask: u64) -> [Int] {
  decreases mask
  claim (result.size == 0) == (mask == 0)

  if mask == 0 { return [] }
  position = mask.bit_width() - 1
  [position] + positions_of(mask & ~bit(position))
}

pub spec fn has_no_repeats(order: [BitNumber]) -> Bool {
  every j in 0..order.size {
    every i in 0..j { order[i] != order[j] }
  }
}

// The word's bit at each position holds the bit of the value that order gives for it.
pub spec fn Field.has_layout(self, positions: [Int], order: [BitNumber], is_signed: Bool) -> Bool {
  @is_signed() == is_signed
    and (every k in 0..64 { has_bit(@value_mask, k) == order.has(k) })
    and every word: u64 { @get(word) == value_of(word, positions, order, is_signed) }
}

// Adds up the weights of the bits that are set. Bit n of a value weighs 2^n, and the highest bit of
// a signed one counts as negative.
pub spec fn value_of(word: u64, positions: [Int], order: [BitNumber], is_signed: Bool) -> Int {
  range_list(0, min(positions.size, order.size)).sum(i => {
    if has_bit(word, positions[i]) { weight(order[i], order, is_signed) } else { 0 }
  })
}

pub spec fn weight(number: BitNumber, order: [BitNumber], is_signed: Bool) -> Int {
  is_sign = is_signed and every other in order { other <= number }
  if is_sign { -(1 << number) } else { 1 << number }
}
