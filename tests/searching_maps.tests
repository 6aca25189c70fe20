// Looks for overlaps in address maps, whose rows only their lists keep apart. A search that goes
// through the special cases for each pair of rows runs out of steps on them.

import bitpattern { Overlap, Table, parse }

// A 32-bit address that's allowed from first to last.
fn addresses(first: Int, last: Int) -> Text {
  below = if first == 0 { "" } else { "0:{first - 1}, " }
  "{"a".repeat(32)}; a != {below}{last + 1}:4294967295"
}

test "a map with a special case for each page has no overlap, until a page reaches the next" {
  count = 800
  pages = List.filled_by(count, page => addresses(4096 * page, 4096 * page + 4095))
  var patterns = pages.map(page => parse("x{page}")) + pages.map(page => parse("1{page}"))
  expect Table.new(patterns).overlaps() == []

  patterns[7] = parse("x{addresses(28_672, 32_768)}")
  expect Table.new(patterns).overlaps() == [Overlap { first: 7, second: 8, word: 0x8000 }]
}
