// Looks for overlaps in address maps, whose rows only their lists keep apart. A search that goes
// through the special cases for each pair of rows runs out of steps on them.

import bitpattern { Overlap }
import ./rows { address, table_of }

test "a map with a special case for each page has no overlap, until a page reaches the next" {
  count = 800
  pages = List.filled_by(count, page => address([(4096 * page, 4096 * page + 4095)]))
  var texts = pages.map(page => "x{page}") + pages.map(page => "1{page}")
  expect table_of(texts).overlaps() == []

  texts[7] = "x{address([(28_672, 32_768)])}"
  expect table_of(texts).overlaps() == [Overlap { first: 7, second: 8, word: 0x8000 }]
}
