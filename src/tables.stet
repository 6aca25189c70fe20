// A table of patterns, which decides between those that match the same word. A pattern is known by
// its row, which is its position in the list that the table was made from.

import ./pattern { Pattern, Width }

pub type Table {
  pub readonly patterns: List<Pattern>,
  // Every row, with special cases above general ones: those that fix more bits come first, and ties
  // keep the table's order. Being higher here doesn't make a pattern win.
  pub readonly ranking: List<Size>,
}

// Two rows that both match a word, which has no winner. first is the earlier row.
pub data Overlap { first: Size, second: Size, word: u64 }

Overlap is Shown {
  fn text(self) -> Text {
    "rows {@first} and {@second} both match 0x{@word.hex(1)}, and neither wins"
  }
}

// Nothing says at which end patterns of two widths line up, and the usual cause is a dropped
// letter.
pub data MixedWidths { row: Size, width: Width, expected: Width }

MixedWidths is Shown {
  fn text(self) -> Text {
    "row {@row} has a width of {@width}, but row 0 has {@expected}"
  }
}

pub fn Table.new(take patterns: List<Pattern>) -> Table fails MixedWidths {
  if patterns.find_where(each => each.width != patterns[0].width) is some(row) {
    fail MixedWidths { row, width: patterns[row].width, expected: patterns[0].width }
  }

  ranking = rank(patterns)
  Table { patterns, ranking }
}

fn rank(patterns: [Pattern]) -> List<Size> {
  var rows = List.filled_by(patterns.size, row => Size(row))
  rows.sort_by(row => -patterns[row].mask.count_ones())
  rows
}

// Returns the row that matches the word and wins over all the others that do, or none if nothing
// matches. If there are matches but no winner, it fails with two that nothing wins over.
pub fn Table.lookup(self, word: u64) -> Size? fails Overlap {
  var leader: Size? = none
  for row in @ranking {
    if not @patterns[row].matches(word) { continue }
    best = leader else {
      leader = row
      continue
    }

    if not @patterns[best].wins_over(@patterns[row]) {
      fail Overlap { first: min(best, row), second: max(best, row), word }
    }
  }

  leader
}

// Returns every row that matches the word, in the order of the ranking.
pub fn Table.matching(self, word: u64) -> List<Size> {
  @ranking.filter(row => @patterns[row].matches(word))
}
