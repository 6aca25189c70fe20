test "digits are fixed, x is ignored, and other letters name fields" {
  parsed = parse("01dd d0ss ssxx")
  expect parsed.width == 12 and parsed.mask == 0b1100_0100_0000 and parsed.bits == 0b0100_0000_0000
  expect parsed.fields.map(each => (each.name, each.mask))
    == [('d', 0b11_1000_0000), ('s', 0b11_1100)]
  expect parsed.field('x') is none
}

test "a word matches if it has the digits, and nothing above them" {
  parsed = parse("01dd d0ss ssxx")
  expect parsed.matches(0b0100_0000_0000) and parsed.matches(0b0111_1011_1111)
  expect not parsed.matches(0b0100_0100_0000)
  expect not parsed.matches(0b1_0100_0000_0000)
}

test "a scattered field is read from left to right" {
  expect parse("aabb 0aba").field('a')?.get(0b1000_0101) == 0b1011
}

expect parse("KkXx").fields.map(each => each.name) == ['K', 'k', 'X']
expect parse(" 01dd_d0ss\tssxx\r\n") == parse("01ddd0ssssxx")
expect parse("1".repeat(64)).matches(u64.max_value())

expect parse(each("", " _ ")) fails ParseError { message: "a pattern needs at least one bit", .. }

expect parse("x".repeat(65)) fails ParseError {
  message: "a pattern has at most 64 bits",
  offset: 64,
  ..,
}

expect parse(each("01 2", "01 -", "01 é")) fails ParseError { column: 4, .. }
