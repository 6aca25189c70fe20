import ./notation { parse }

const sample = "01dd d0ss ssxx"

test "values are packed between the digits, and ignored bits are left as 0" {
  expect parse(sample).pack(Map.of_pairs([('s', 9), ('d', 5)])) == 0b0110_1010_0100
}

test "a word is unpacked whatever its ignored bits are" {
  expect parse(sample).unpack(0b0110_1010_0100 | u64(each(0..4)))
    == FieldValues.of_pairs([('d', 5), ('s', 9)])
}

test "a word that doesn't match has no values" {
  expect parse(sample).unpack(each(0b1110_1010_0100, 0b1_0110_1010_0100)) is none
}

test "a value that's too large or too small is refused" {
  expect parse(sample).pack(Map.of_pairs([('d', each(8, -1)), ('s', 0)])) fails DoesNotFit {
    field: 'd',
    ..,
  }
}

test "each field needs a value, and each value a field" {
  expect parse(sample).pack(Map.of_pairs([('d', 1)])) fails NameError.missing('s')
  expect parse(sample).pack(Map.of_pairs([('d', 1), ('s', 1), ('x', 0)])) fails NameError.unknown(
    'x'
  )
}

test "pack names an unknown letter first, and otherwise the leftmost field that's at fault" {
  pattern = parse("aabbcc")
  expect pattern.pack(Map.of_pairs([('a', 4), ('B', 0), ('C', 0)])) fails NameError.unknown('B')
  expect pattern.pack(Map.of_pairs([('c', 4), ('a', 0)])) fails NameError.missing('b')
  expect pattern.pack(Map.of_pairs([('c', 4), ('b', 5), ('a', 0)])) fails DoesNotFit {
    field: 'b',
    value: 5,
    ..,
  }

  expect pattern.pack(Map.of_pairs([('a', 4)])) fails DoesNotFit { field: 'a', .. }
}

test "a pattern may be all digits, or all one field" {
  expect parse("101").pack(FieldValues()) == 5 and parse("101").unpack(5) == FieldValues()
  expect parse("a".repeat(64)).pack(Map.of_pairs([('a', u64.max_value())])) == u64.max_value()
}

expect "{NameError.missing('s')}" == "field s has no value"
expect "{NameError.unknown('q')}" == "the pattern has no field q"

test "a pattern wins only if it has all the same digits and more" {
  expect parse("110x").wins_over(parse(each("1a0a", "11xx", "xxxx")))
  expect not parse("110x").wins_over(parse(each("110a", "1101", "0xxx", "xxx1", "xxxxx")))
}
