import ./notation { parse }
import /tests/rows { small_fields, table_of }

test "special cases are ranked above general ones, and ties keep their order" {
  expect table_of(["xxxx", "1aaa", "1010", "0xxx", "10xx"]).ranking == [2, 4, 1, 3, 0]
}

test "the most special case wins, wherever it's listed" {
  nested = table_of(["xxxx", "1010", "10aa"])
  expect nested.lookup(0b1010) == 1 and nested.lookup(0b1011) == 2 and nested.lookup(0) == 0
  expect nested.matching(0b1010) == [1, 2, 0]
}

test "fixing more bits doesn't win if they aren't the same bits" {
  expect table_of(["xxx1", "111x"]).lookup(0b1111) fails Overlap {
    first: 0,
    second: 1,
    word: 0b1111,
  }
}

test "a failed lookup names the two highest-ranked matches that nothing wins over" {
  // Row 2 is ranked second, but loses to row 4. Rows 0 and 1 are unbeaten too, but ranked lower.
  crossing = table_of(["xxxxxx1", "xxxxx1x", "11xxxxx", "xxx11xx", "111xxxx"])
  expect crossing.ranking == [4, 2, 3, 0, 1]
  expect crossing.lookup(0b111_1111) fails Overlap { first: 3, second: 4, .. }
  expect crossing.lookup(0b111_0011) fails Overlap { first: 0, second: 4, .. }
}

test "neither of two patterns with the same digits wins" {
  expect table_of(["1aa", "1xx"]).lookup(0b101) fails Overlap { first: 0, second: 1, word: 0b101 }
}

expect table_of([]).lookup(0) is none
expect table_of(["1x"]).lookup(each(0b01, 0b110)) is none
expect table_of(["10", "xx", "101"]) fails MixedWidths { row: 2, width: 3, expected: 2 }
expect table_of(["10", "1", "101"]) fails MixedWidths { row: 1, width: 1, expected: 2 }

expect "{MixedWidths { row: 2, width: 3, expected: 2 }}"
  == "row 2 has a width of 3, but row 0 has 2"

expect "{Overlap { first: 0, second: 1, word: 255 }}"
  == "rows 0 and 1 both match 0xff, and neither wins"

test "patterns that cross are reported, with a word that both match" {
  expect table_of(["1xx", "000", "xx1"]).overlaps()
    == [Overlap { first: 0, second: 2, word: 0b101 }]
}

test "a pattern that's listed twice overlaps itself" {
  expect table_of(["101", "101"]).overlaps() == [Overlap { first: 0, second: 1, word: 0b101 }]
}

test "patterns that are nested or apart don't overlap" {
  expect table_of(["xxx", "1xx", "0xx", "11x"]).overlaps() == []
  expect table_of([]).overlaps() == []
}

test "special cases resolve an overlap if they cover all of it" {
  expect table_of(["1xx", "x1x", "11x"]).overlaps() == []
  expect table_of(["1xx", "x1x", "110", "111"]).overlaps() == []
}

test "an overlap that's partly resolved is reported with a word that's left" {
  expect table_of(["1xx", "x1x", "110"]).overlaps()
    == [Overlap { first: 0, second: 1, word: 0b111 }]
}

test "the one word that's left is found among all 64-bit words" {
  var patterns = List.filled(2, parse("x".repeat(64)))
  for ones in 0..64 {
    patterns.push(parse("1".repeat(ones) + "0" + "x".repeat(63 - ones)))
  }

  expect Table.new(patterns).overlaps() == [Overlap { first: 0, second: 1, word: u64.max_value() }]
}

// A search that tried both ways of escaping each pair of flags would take 2^30 steps.
test "special cases on unrelated flags don't multiply the search" {
  settings = each("11", "00 11")
  var patterns = List.filled(2, parse("x".repeat(63)))
  for pair in 0..30 {
    for setting in settings.words() {
      patterns.push(parse("xx".repeat(pair) + setting + "x".repeat(61 - 2 * pair)))
    }
  }

  for kind in 0..8 { patterns.push(parse("x".repeat(60) + kind.to_radix(2, 3))) }
  expect not Table.new(patterns).overlaps().any(overlap => overlap.first == 0)
}

test "each row of a long table wins its own word over the catch-all" {
  rows = List.filled_by(200, row => parse(row.to_radix(2, 8) + "x".repeat(56)))
  long = Table.new(rows + [parse("x".repeat(64))])
  for top in 0..256 { expect long.lookup(u64(top) << 56) == min(top, 200) }
}

test "a word that a special case rules out falls to the general case" {
  nested = table_of(["xxx", "1aa; a != 2:3", "10a; a != 1"])
  expect nested.ranking == [2, 1, 0]
  expect nested.lookup(0b100) == 2 and nested.lookup(0b101) == 1 and nested.lookup(0b110) == 0
  expect nested.matching(0b101) == [1, 0]
}

test "a special case keeps a word that its general case rules out" {
  nested = table_of(["aa; a != 2:3", "11"])
  expect nested.lookup(0b11) == 1 and nested.lookup(0b10) is none
}

test "rows that their lists keep apart don't overlap" {
  apart = table_of(["cccc 101x; c != 0b1111", "1111 xxxx"])
  expect apart.overlaps() == [] and apart.lookup(0xEA) == 0 and apart.lookup(0xFA) == 1
}

test "a list doesn't make a row win" {
  tied = table_of(["1aa", "1aa; a != 0:2"])
  expect tied.overlaps() == [Overlap { first: 0, second: 1, word: 0b111 }]
  expect tied.ranking == [0, 1] and tied.lookup(0b110) == 0
}

test "a special case only resolves an overlap on the words that it really matches" {
  tie = Overlap { first: 0, second: 1, word: 0b1111 }
  crossing = table_of(["1xaa", "x1aa", "11aa; a != 3"])
  expect crossing.overlaps() == [tie] and crossing.lookup(0b1110) == 2
  expect crossing.lookup(0b1111) fails Overlap { first: 0, second: 1, word: 0b1111 }

  resolved = table_of(["1xaa; a != 3", "x1aa", "11aa; a != 3"])
  expect resolved.overlaps() == [] and resolved.lookup(0b1111) == 1
}

test "a special case that nearly repeats the two rows' lists leaves a word" {
  general: List<Text> = ["1xaaa; a != 1, 7", "x1bbb; b != 2, 4"]
  expect table_of(general + ["11ccc; c != 1:2, 4, 7"]).overlaps() == []
  expect table_of(general + ["11ccc; c != 1:4"]).overlaps()
    == [Overlap { first: 0, second: 1, word: 0b11_011 }]

  // The same numbers, in a field that's read in another way, are other words.
  expect table_of(["1xaaa; a != 1", "x1xxx", "11ccc; c = [0:2]; c != 1"]).overlaps()
    == [Overlap { first: 0, second: 1, word: 0b11_100 }]
}

test "special cases with no lists resolve a row with a list that's there twice" {
  rows: List<Text> = ["1aa; a != 3", "1aa; a != 3", "10x", "110"]
  resolved = table_of(rows)
  expect resolved.overlaps() == []
  expect resolved.lookup(0b101) == 2 and resolved.lookup(0b110) == 3
  expect resolved.lookup(0b111) is none and resolved.lookup(0b1101) is none
  expect table_of(rows[..3]).overlaps() == [Overlap { first: 0, second: 1, word: 0b110 }]
}

test "two rows may share out a special case's range, around the values that aren't stored" {
  general: List<Text> = ["1xaaa; a = [3:1]; a != 2, 6", "x1bbb; b = [3:1]; b != 4"]
  expect table_of(general + ["11ccc; c = [3:1]; c != 2:6"]).overlaps() == []
  expect table_of(general + ["11ccc; c = [3:1]; c != 2:8"]).overlaps()
    == [Overlap { first: 0, second: 1, word: 0x1C }]
}

test "a signed field and an unsigned one may rule out the same word by different numbers" {
  others: List<Text> = ["x1xxx", "11ccc; c != 7"]
  expect table_of(["1xaaa; a = signed; a != -1"] + others).overlaps() == []
  expect table_of(["1xaaa; a = signed; a != 3"] + others).overlaps()
    == [Overlap { first: 0, second: 1, word: 0x1F }]
}

test "ranges of 64 bits are kept apart, or meet at one word" {
  whole = "a".repeat(64)
  expect table_of(["{whole}; a != 1:0xFFFFFFFFFFFFFFFF", "{whole}; a != 0"]).overlaps() == []
  expect table_of(["{whole}; a != 1:0xFFFFFFFFFFFFFFFE", "{whole}; a != 0"]).overlaps()
    == [Overlap { first: 0, second: 1, word: u64.max_value() }]
}

test "lists in fifteen fields resolve an overlap, or leave a word" {
  digits = small_fields([4; 15], List.filled(15, "10:15"))
  expect table_of(["1x{digits}", "x1{digits}", "11{digits}"]).overlaps() == []

  without_last_nine = small_fields([4; 15], List.filled(14, "10:15") + ["9:15"])
  found = table_of(["1x{digits}", "x1{digits}", "11{without_last_nine}"]).overlaps()
  expect found.map(overlap => (overlap.first, overlap.second)) == [(0, 1)]
  shown = found[0].word.hex(16)
  expect shown.starts_with("3")
    and shown.bytes.all(digit => digit.is_digit())
    and shown.ends_with("9")
}
