fn descending(count: Int) -> List<BitNumber> {
  List.filled_by(count, i => BitNumber(count - 1 - i))
}

test "a split field is read and written around the bits between its parts" {
  field = Field.new('a', 0b1100_0110, descending(4), false)
  expect field.get(0b1011_1011) == 0b1001
  expect field.set(0b0011_1001, 0b0110) == 0b0111_1101
  expect field.runs.size == 2
}

test "a reordered field puts each bit where its order says" {
  field = Field.new('a', 0b1111, [0, 3, 2, 1], false)
  expect field.get(0b1000) == 1 and field.get(0b0100) == 8
  expect field.set(0, 0b0011) == 0b1001
}

test "a field of any size holds the ends of its range, and refuses what's past them" {
  size = each(1..=64)
  is_signed = each(false, true)
  field = Field.new('a', u64.max_value() <<% (64 - size), descending(size), is_signed)
  half = Value(u64(1) << (size - 1))
  (min, max) = if is_signed { (-half, half - 1) } else { (Value(0), 2 * half - 1) }
  expect field.min() == min and field.max() == max and field.is_signed() == is_signed
  for value in [min, max] { expect field.get(field.set(0, value)) == value }
  for value in [min - 1, max + 1, Value.min_value(), Value.max_value()] {
    expect field.set(0, value) fails DoesNotFit { field: 'a', .. }
  }
}

test "the sign is the value's highest bit, wherever the word keeps it" {
  field = Field.new('a', 0b111, [1, 0, 2], true)
  expect field.get(0b001) == -4 and field.get(0b110) == 3 and field.get(0b111) == -1
}

test "a value that needs a bit which isn't stored is refused" {
  field = Field.new('a', 0b111, [3, 2, 1], true)
  expect field.set(0, -2) == 0b111
  expect field.set(0, each(-3, 1, 5)) fails DoesNotFit { min: -8, max: 6, .. }
}

expect Field.new('a', 0b11, [0], false) fails :too_few_bits
expect Field.new('a', 0b11, [2, 1, 0], false) fails :too_many_bits
expect Field.new('a', 0b11, [1, 1], false) fails :repeated_bit(1)

test "a refusal says why" {
  odd = DoesNotFit { field: 'a', value: 3, min: -8, max: 6 }
  expect "{odd}" == "3 needs a bit that field a doesn't store"
  expect "{DoesNotFit { ..odd, value: 8 }}" == "8 doesn't fit field a, which holds -8 to 6"
  expect "{RuledOut { field: 'a', value: -2 }}" == "-2 is ruled out for field a"
}

fn Field.without(self, ends: [(Value, Value)]) -> Field? {
  @ruling_out(ends.map(((low, high)) => ValueRange { low, high }))
}

test "a ruled-out value can be read but not set, and is told from one that doesn't fit" {
  field = try Field.new('a', 0b111, [3, 2, 1], true).without([(-4, 0)])
  expect field.get(0b111) == -2 and field.set(0, 2) == 0b001
  expect field.set(0, -2) fails RuledOut { field: 'a', value: -2 }
  expect field.set(0, each(-3, 8)) fails DoesNotFit { min: -8, max: 6, .. }
}

test "the limits step over the list, and over the values that aren't stored" {
  // It holds -32, -28, -24, -20, 0, 4, 8 and 12.
  sparse = Field.new('a', 0b111, [5, 3, 2], true)
  field = try sparse.without([(-24, -20), (12, 12), (-32, -28), (8, 12)])
  expect field.min() == 0 and field.max() == 4
  expect sparse.without([(0, 12), (-32, -20)]) is none
}

test "a list may leave just one end of the widest field" {
  whole = Field.new('a', u64.max_value(), descending(64), each(false, true))
  expect whole.without([(whole.min(), whole.max() - 1)])?.min() == whole.max()
  expect whole.without([(whole.min() + 1, whole.max())])?.max() == whole.min()
  expect whole.without([(whole.min(), whole.max())]) is none
}
