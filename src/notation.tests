test "digits are fixed, x is ignored, and other letters name fields" {
  parsed = parse("01dd d0ss ssxx")
  expect parsed.width == 12 and parsed.mask == 0b1100_0100_0000 and parsed.bits == 0b0100_0000_0000
  expect parsed.fields.map(each => (each.name, each.mask))
    == [('d', 0b11_1000_0000), ('s', 0b11_1100)]
  expect parsed.field('x') is none
}

test "a word matches if it has the digits, and nothing above them" {
  parsed = parse("01dd d0ss ssxx")
  expect parsed.matches(0b0100_0000_0000) and parsed.matches(0b0111_1011_1111)
  expect not parsed.matches(0b0100_0100_0000)
  expect not parsed.matches(0b1_0100_0000_0000)
}

test "a scattered field is read from left to right" {
  expect parse("aabb 0aba").field('a')?.get(0b1000_0101) == 0b1011
}

test "what looks like a prefix, or a stray word, is read as bits" {
  expect parse("0b10").width == 4 and parse("0b10").field('b')?.mask == 0b0100
  expect parse("0x1x").width == 4 and parse("0x1x").mask == 0b1010
  expect parse("1010 aaaa signed").width == 14
}

expect parse("KkXx").fields.map(each => each.name) == ['K', 'k', 'X']
expect parse(" 01dd_d0ss\tssxx\r\n") == parse("01ddd0ssssxx")
expect parse("1".repeat(64)).matches(u64.max_value())

expect parse(each("", " _ ")) fails ParseError { message: "a pattern needs at least one bit", .. }

expect parse("x".repeat(65)) fails ParseError {
  message: "a pattern has at most 64 bits",
  offset: 64,
  ..,
}

expect parse(each("01 2", "01 -", "01 é")) fails ParseError { column: 4, .. }

test "a declaration makes a field signed, reorders it, or does both" {
  parsed = parse("aaaa bbbb cccc dddd; c = signed [1|4:2]; a = signed; b = [1:0|3:2]")
  expect parsed.unpack(0b1110_1110_1110_1110)
    == Map<Char, i128>.of_pairs([('a', -2), ('b', 0b1011), ('c', -6), ('d', 14)])
}

test "a range that counts up reverses the bits" {
  expect parse("aaaa; a = [0:3]").field('a')?.get(0b1100) == 0b0011
}

test "spaces in a declaration and a last semicolon change nothing" {
  expect parse("aaa;a=signed[0|2:1]") == parse("aaa ;\n a = signed [ 0 | 2 : 1 ] ; ")
}

fn complaint(text: Str) -> Text {
  _ = parse(text) catch problem { return "{problem.column}: {problem.message}" }
  "accepted"
}

test "a bad declaration is refused, with where and why" {
  expect complaint("aax1; {each("b", "x", "1", "é", ";")} = signed")
    == "7: expected the letter of one of the pattern's fields"
  expect complaint("aa; a = signed; a = [0:1]") == "17: field a is declared twice"
  expect complaint("aa; a = ") == "9: expected signed, or a list of bits such as [3:0|7:4]"
  expect complaint("aa; a = [0]") == "5: the declaration of a lists fewer bits than the field has"
  expect complaint("aa; a = [2:0]") == "5: the declaration of a lists more bits than the field has"
  expect complaint("aa; a = [1|1]") == "5: the declaration of a lists bit 1 twice"
  expect complaint("aa; a = [63:0|0]") == "16: a field has at most 64 bits"
}

test "a bit number has to be one of a u64's" {
  number = each("", "64", "-1", "99999999999999999999")
  expect complaint("a; a = [{number}]") == "9: expected a bit number from 0 to 63"
}

expect parse(
  each("aa; a signed", "aa; a = [1:0", "aa; a = signedly", "aa; a = [1:0] 1")
) fails ParseError { .. }

fn list_of(text: Str) -> List<(Value, Value)> {
  parse(text).fields[0].ruled_out().map(range => (range.low, range.high))
}

test "a list comes back in the order written, with the low end of each item first" {
  expect list_of("dddd; d != 0, 2, 8:11") == [(0, 0), (2, 2), (8, 11)]
  expect list_of("dddd;d!=11:8,2,2,3:9;") == [(8, 11), (2, 2), (2, 2), (3, 9)]
  expect list_of("dddd") == []
}

test "a number is decimal, binary or hexadecimal, and may be negative" {
  expect list_of("aaaaa; a != {each("26", "026", "0b11010", "0x1a", "0x001A")}") == [(26, 26)]
  expect list_of("aaaaa; a = signed; a != {each("-11", "-0b1011", "-0xB")}") == [(-11, -11)]
  expect list_of("a; a != -0") == [(0, 0)]
}

test "a list may have the ends of the widest fields" {
  whole = "a".repeat(64)
  top = each("18446744073709551615", "0xFFFFffffFFFFffff", "0b" + "1".repeat(64))
  expect list_of("{whole}; a != {top}") == [(u64.max_value(), u64.max_value())]
  expect list_of("{whole}; a = signed; a != -0x8000000000000000:0") == [(Int.min_value(), 0)]
}

test "a list may come before or after the sign and order" {
  expect parse("aa; a != -4; a = signed [2:1]") == parse("aa; a = signed [2:1]; a != -4")
}

test "a bad list is refused, with where and why" {
  expect complaint("cccc; c != 1111") == "12: 1111 doesn't fit field c, which holds 0 to 15"
  expect complaint("cccc; c = signed; c != 0b1111")
    == "24: 15 doesn't fit field c, which holds -8 to 7"
  expect complaint("aa; a = [2:1]; a != 1") == "21: 1 needs a bit that field a doesn't store"
  expect complaint("aa; a != 0, 1:-1") == "15: -1 doesn't fit field a, which holds 0 to 3"
  expect complaint("aa; a = [2:1]; a != 0:2, 4:6") == "16: the list leaves field a no value"
  expect complaint("aa; b != 0") == "5: expected the letter of one of the pattern's fields"
  expect complaint("aa; a != 0; a != 1") == "13: field a has two lists"
  expect complaint("aa; a !=") == "9: expected a number such as 9, -0b11 or 0x1F"
  expect complaint("aa; a != 1,") == "12: expected a number such as 9, -0b11 or 0x1F"
}

test "a number that's misspelled, or too large for any field, is pointed to" {
  expect complaint("aa; a != {each("-", "- 1", "--1", "+1", "0x", "0b2", "0x-1", "a")}")
    == "10: expected a number such as 9, -0b11 or 0x1F"
  expect complaint("aa; a != {each("18446744073709551616", "-0x1" + "0".repeat(40))}")
    == "10: no field can hold this number"
}

expect parse(
  "aa; a {each("! = 1", "!= 0X1", "!= 0B1", "!= 0b12", "!= 0_1", "!= 1 2", "!= 0:1:2")}"
) fails ParseError { .. }

test "a pasted space may stand wherever a plain one may, and nowhere else" {
  space = each(" ", "\u{a0}", "\u{2009}", "\u{202f}", "\u{b}")
  text = "aaaa; a = signed; a != -8, 7; "
  pasted = parse(text.replace(" ", space))
  expect pasted == parse(text) and pasted.fields.size == 1
  expect pasted.fields[0].is_signed()
    and (pasted.fields[0].min(), pasted.fields[0].max()) == (-7, 6)
  expect complaint("aaaa; a != 1 2".replace(" ", space)) == "14: expected the end"
  expect complaint("aaaa; a ! = 1".replace(" ", space)) == "9: expected `=`"
}

test "a zero-width space isn't white space" {
  expect complaint("aa\u{200b}aa") == "3: expected 0, 1 or a letter from a to z or A to Z"
  expect complaint("aaaa;\u{200b}a = signed")
    == "6: expected the letter of one of the pattern's fields"
  expect complaint("aaaa; a = signed\u{200b}") == "17: expected the end"
}

test "of two faults, one in the notation comes first, and then the leftmost field's" {
  expect complaint("aa; a != 9; q = signed")
    == "13: expected the letter of one of the pattern's fields"
  expect complaint("aabb; b != 9; a = [0]")
    == "15: the declaration of a lists fewer bits than the field has"
  expect parse("aabb; b != 9; a != 7") fails ParseError(problem)
    and "{problem}" == "7 doesn't fit field a, which holds 0 to 3, on line 1, column 20"
}

test "a field's brackets are checked before its list" {
  expect complaint("aa; a != 9; a = [0]")
    == "13: the declaration of a lists fewer bits than the field has"
}

test "a pasted space counts as one column" {
  expect complaint("aa\u{a0}bb;\u{3000}b\u{2009}!=\u{202f}4")
    == "13: 4 doesn't fit field b, which holds 0 to 3"
}
