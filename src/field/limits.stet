// Which values a field allows: its list, and the smallest and largest values that the list leaves.

part of field

// Exclusions knows only the numbers in a list, and nothing of a field. The limits depend on the
// field's bits too, and take a pass over the list to find, so they're kept here beside it.
data ListWithLimits { excluded: Exclusions, smallest: Value, largest: Value }

// The smallest value that the field can hold, and doesn't rule out.
pub fn Field.min(self) -> Value { @list?.smallest else @smallest_stored() }

// The largest value that the field can hold, and doesn't rule out.
pub fn Field.max(self) -> Value { @list?.largest else @largest_stored() }

// The smallest value that the bits can hold, even if it's ruled out.
fn Field.smallest_stored(self) -> Value { -Value(@sign_bit) }

// The largest value that the bits can hold, even if it's ruled out.
fn Field.largest_stored(self) -> Value { Value(@value_mask & ~@sign_bit) }

// The field's list, in the order that it was written. It's empty if the field has none.
pub fn Field.ruled_out(self) -> [ValueRange] {
  if @list is some(list) { list.excluded.written } else { [] }
}

// Whether the field's bits can hold the value, even if it's ruled out.
internal fn Field.can_hold(self, value: Value) -> Bool {
  claim result == @stores(value)
  claim result == any word: u64 { @get(word) == value }

  proof storable_values_are_those_of_words(self, value)
  encode(value, @value_mask, @sign_bit) is not none
}

fn Field.rules_out(self, value: Value) -> Bool {
  claim result == is_listed(value, @ruled_out())

  @list is some(list) and list.excluded.has(value)
}

// Whether the field's value in the word is one that isn't ruled out.
internal fn Field.allows(self, word: u64) -> Bool {
  claim result == not is_listed(@get(word), @ruled_out())

  not @rules_out(@get(word))
}

// Returns the field with the ranges as its list, or none if they leave it no value.
internal fn Field.ruling_out(self, ranges: [ValueRange]) -> Field? {
  proved require every range in ranges { @can_hold(range.low) and @can_hold(range.high) }
  claim (result is not none) == any word: u64 { not is_listed(@get(word), ranges) }
  claim if result is some(limited) { limited.ruled_out() == ranges and limited.reads_like(self) }

  excluded = Exclusions.new(ranges)
  prove every word: u64 { @stores(@get(word)) } by { word_has_a_storable_value(self, word) }
  smallest = try @smallest_outside(excluded.merged)
  largest = try @largest_outside(excluded.merged)
  proof storable_values_are_those_of_words(self, smallest)
  Field { ..copy self, list: Frozen.of(ListWithLimits { excluded, smallest, largest }) }
}

// The smallest value that the bits can hold, and that's in none of the ranges.
fn Field.smallest_outside(self, ranges: [ValueRange]) -> Value? {
  proved require are_ascending(ranges) and every range in ranges { @stores(range.high) }
  claim if result is some(value) { @stores(value) and not is_listed(value, ranges) }
  claim every other: Value {
    if @stores(other) and not is_listed(other, ranges) { result is some(value) and value <= other }
  }

  var value = @smallest_stored()
  for range in ranges {
    invariant every other: Value {
      if @stores(other) and other < value { is_listed(other, ranges) }
    }

    if range.low <= value <= range.high {
      value = try value_above(range.high, @value_mask, @sign_bit)
    }
  }

  value
}

// The largest value that the bits can hold, and that's in none of the ranges.
fn Field.largest_outside(self, ranges: [ValueRange]) -> Value? {
  proved require are_ascending(ranges) and every range in ranges { @stores(range.low) }
  claim if result is some(value) { @stores(value) and not is_listed(value, ranges) }
  claim every other: Value {
    if @stores(other) and not is_listed(other, ranges) { result is some(value) and value >= other }
  }

  proof storable_values_have_ends(self)
  var value = @largest_stored()
  for range in reverse ranges {
    invariant every other: Value {
      if @stores(other) and other > value { is_listed(other, ranges) }
    }

    if range.low <= value <= range.high {
      value = try value_below(range.low, @value_mask, @sign_bit)
    }
  }

  value
}

// The next value up that the bits can hold. Adding sign_bit to the values turns them into the
// subsets of value_mask, in order, and a carry passes through the bits that aren't stored.
fn value_above(value: Value, value_mask: u64, sign_bit: u64) -> Value? {
  proved require is_storable(value, value_mask, sign_bit)

  // This stands alone so that a plain check, such as `stet add`'s, sees that callers' loops end.
  claim if result is some(next) { next > value }

  claim if result is some(next) { is_storable(next, value_mask, sign_bit) }
  claim every other: Value {
    if other > value and is_storable(other, value_mask, sign_bit) {
      result is some(next) and next <= other
    }
  }

  subset = try subset_for(value, sign_bit)
  proof subsets_follow(subset, value_mask)

  // It only wraps around after the largest value.
  following = ((subset | ~value_mask) +% 1) & value_mask
  if following > subset { Value(following) - sign_bit } else { none }
}

// The next value down that the bits can hold.
fn value_below(value: Value, value_mask: u64, sign_bit: u64) -> Value? {
  proved require is_storable(value, value_mask, sign_bit)
  claim if result is some(next) { next < value and is_storable(next, value_mask, sign_bit) }
  claim every other: Value {
    if other < value and is_storable(other, value_mask, sign_bit) {
      result is some(next) and next >= other
    }
  }

  subset = try subset_for(value, sign_bit)
  if subset == 0 { return none }
  Value((subset - 1) & value_mask) - sign_bit
}

// Returns none if the value is too far out for any field with that sign bit.
fn subset_for(value: Value, sign_bit: u64) -> u64? {
  if value > u64.max_value() { none } else { u64.of(value + sign_bit) }
}

// The claims above are written in these terms.

// The two differ in their lists at most.
internal spec fn Field.reads_like(self, other: Field) -> Bool {
  (@name, @mask, @value_mask) == (other.name, other.mask, other.value_mask)
    and @is_signed() == other.is_signed()
    and every word: u64 { @get(word) == other.get(word) }
}
