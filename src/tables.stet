// A table of patterns, which decides between those that match the same word. A pattern is known by
// its row, which is its position in the list that the table was made from.

import ./fixed { Fixed, uncovered_word }
import ./index { Index }
import ./pattern { Pattern, Width }

pub type Table {
  pub readonly patterns: List<Pattern>,
  // Every row, with special cases above general ones: those that fix more bits come first, and ties
  // keep the table's order. Being higher here doesn't make a pattern win.
  pub readonly ranking: List<Size>,
  // Its positions are those of the ranking.
  index: Index,
}

// Two rows that both match a word, which has no winner. first is the earlier row.
pub data Overlap { first: Size, second: Size, word: u64 }

Overlap is Shown {
  fn text(self) -> Text {
    "rows {@first} and {@second} both match 0x{@word.hex(1)}, and neither wins"
  }
}

// Nothing says at which end patterns of two widths line up, and the usual cause is a dropped
// letter.
pub data MixedWidths { row: Size, width: Width, expected: Width }

MixedWidths is Shown {
  fn text(self) -> Text {
    "row {@row} has a width of {@width}, but row 0 has {@expected}"
  }
}

pub fn Table.new(take patterns: List<Pattern>) -> Table fails MixedWidths {
  if patterns.find_where(each => each.width != patterns[0].width) is some(row) {
    fail MixedWidths { row, width: patterns[row].width, expected: patterns[0].width }
  }

  ranking = rank(patterns)
  index = Index.new(ranking.map(row => patterns[row].fixed()))
  Table { patterns, ranking, index }
}

fn rank(patterns: [Pattern]) -> List<Size> {
  var rows = List.filled_by(patterns.size, row => Size(row))
  rows.sort_by(row => -patterns[row].mask.count_ones())
  rows
}

// Returns the row that matches the word and wins over all the others that do, or none if nothing
// matches. If there are matches but no winner, it fails with two that nothing wins over.
pub fn Table.lookup(self, word: u64) -> Size? fails Overlap {
  var position = try @index.next_match(word, 0)
  leader = @ranking[position]
  while @index.next_match(word, position + 1) is some(next) {
    rival = @ranking[next]
    if not @patterns[leader].wins_over(@patterns[rival]) {
      fail Overlap { first: min(leader, rival), second: max(leader, rival), word }
    }

    position = next
  }

  leader
}

// Returns every row that matches the word, in the order of the ranking.
pub fn Table.matching(self, word: u64) -> List<Size> {
  var rows = List<Size>(), start: Size = 0
  while @index.next_match(word, start) is some(position) {
    rows.push(@ranking[position])
    start = position + 1
  }

  rows
}

// Returns each pair of rows whose overlap is unresolved, in the table's order: neither wins over
// the other, and they share a word at which no third row wins over both. The overlap has such a
// word.
pub fn Table.overlaps(self) -> List<Overlap> {
  rows = @patterns.map(each => each.fixed())
  var found = List<Overlap>()
  for first in 0..rows.size {
    special_cases = rows.filter(each => each.wins_over(rows[first]))
    for second in first + 1..rows.size {
      if contested_word(rows[first], rows[second], special_cases) is some(word) {
        found.push(Overlap { first, second, word })
      }
    }
  }

  found
}

// Returns a word that a and b both match, unless one of them wins, or each word that they share is
// matched by one of the others that wins over both.
fn contested_word(a: Fixed, b: Fixed, others: [Fixed]) -> u64? {
  common = try a.intersection(b)
  if a.wins_over(b) or b.wins_over(a) { return none }
  uncovered_word(common, others.filter(other => other.wins_over(a) and other.wins_over(b)))
}
