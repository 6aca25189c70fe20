fn descending(count: Int) -> List<BitNumber> {
  List.filled_by(count, i => BitNumber(count - 1 - i))
}

test "a split field is read and written around the bits between its parts" {
  field = Field.new('a', 0b1100_0110, descending(4), false)
  expect field.get(0b1011_1011) == 0b1001
  expect field.set(0b0011_1001, 0b0110) == 0b0111_1101
  expect field.runs.size == 2
}

test "a reordered field puts each bit where its order says" {
  field = Field.new('a', 0b1111, [0, 3, 2, 1], false)
  expect field.get(0b1000) == 1 and field.get(0b0100) == 8
  expect field.set(0, 0b0011) == 0b1001
}

test "a field of any size holds the ends of its range, and refuses what's past them" {
  size = each(1..=64)
  is_signed = each(false, true)
  field = Field.new('a', u64.max_value() <<% (64 - size), descending(size), is_signed)
  half = Value(u64(1) << (size - 1))
  (min, max) = if is_signed { (-half, half - 1) } else { (Value(0), 2 * half - 1) }
  expect field.min() == min and field.max() == max and field.is_signed() == is_signed
  for value in [min, max] { expect field.get(field.set(0, value)) == value }
  for value in [min - 1, max + 1, Value.min_value(), Value.max_value()] {
    expect field.set(0, value) fails DoesNotFit { field: 'a', .. }
  }
}

test "the sign is the value's highest bit, wherever the word keeps it" {
  field = Field.new('a', 0b111, [1, 0, 2], true)
  expect field.get(0b001) == -4 and field.get(0b110) == 3 and field.get(0b111) == -1
}

test "a value that needs a bit which isn't stored is refused" {
  field = Field.new('a', 0b111, [3, 2, 1], true)
  expect field.set(0, -2) == 0b111
  expect field.set(0, each(-3, 1, 5)) fails DoesNotFit { min: -8, max: 6, .. }
}

expect Field.new('a', 0b11, [0], false) fails :too_few_bits
expect Field.new('a', 0b11, [2, 1, 0], false) fails :too_many_bits
expect Field.new('a', 0b11, [1, 1], false) fails :repeated_bit(1)

test "a refusal says why" {
  odd = DoesNotFit { field: 'a', value: 3, min: -8, max: 6 }
  expect "{odd}" == "3 needs a bit that field a doesn't store"
  expect "{DoesNotFit { ..odd, value: 8 }}" == "8 doesn't fit field a, which holds -8 to 6"
}
