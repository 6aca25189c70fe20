// A table of patterns, which decides between those that match the same word. A pattern is known by
// its row, which is its position in the list that the table was made from.

part proofs/winning

import ./covers { Cover }
import ./index { Index }
import ./overlap_search { SpecialCases, contested_word, is_contested }
import ./pattern { Pattern, Width }

pub type Table {
  pub readonly patterns: List<Pattern>,
  // Every row, with special cases above general ones: those that fix more bits come first, and ties
  // keep the table's order. Being higher here doesn't make a pattern win.
  pub readonly ranking: List<Size>,
  // Its positions are those of the ranking. It knows the rows' digits, but not their lists.
  index: Index,
  // Without any, the index alone says which rows match.
  has_lists: Bool,
}
  claim @has_lists == any each in @patterns { each.has_lists }
  claim every each in @patterns { each.width == @patterns[0].width }
  claim is_ranked(@patterns, @ranking)
  claim is_sorted_by_digits(@patterns, @ranking)
  claim every word: u64 {
    every position: Size {
      @index.accepts(word, position)
        == (position < @ranking.size and @patterns[@ranking[position]].fixed().matches(word))
    }
  }

// Two rows that both match a word, which has no winner. first is the earlier row.
pub data Overlap { first: Size, second: Size, word: u64 }

Overlap is Shown {
  fn text(self) -> Text {
    "rows {@first} and {@second} both match 0x{@word.hex(1)}, and neither wins"
  }
}

// Nothing says at which end patterns of two widths line up, and the usual cause is a dropped
// letter.
pub data MixedWidths { row: Size, width: Width, expected: Width }

MixedWidths is Shown {
  fn text(self) -> Text {
    "row {@row} has a width of {@width}, but row 0 has {@expected}"
  }
}

pub fn Table.new(take patterns: List<Pattern>) -> Table fails MixedWidths {
  claim fails == (old patterns).any(each => each.width != (old patterns)[0].width)
  claim if succeeds { result.patterns == old patterns }
  claim if fails MixedWidths(odd) {
    0 < odd.row < (old patterns).size
      and (old patterns)[odd.row].width == odd.width
      and odd.width != odd.expected
      and every each in (old patterns)[..odd.row] { each.width == odd.expected }
  }

  if patterns.find_where(each => each.width != patterns[0].width) is some(row) {
    fail MixedWidths { row, width: patterns[row].width, expected: patterns[0].width }
  }

  ranking = rank(patterns)
  index = Index.new(ranking.map(row => patterns[row].fixed()))
  has_lists = patterns.any(each => each.has_lists)
  Table { patterns, ranking, index, has_lists }
}

fn rank(patterns: [Pattern]) -> List<Size> {
  claim is_ranked(patterns, result)
  claim is_sorted_by_digits(patterns, result)

  var rows = List.filled_by(patterns.size, row => Size(row))
  rows.sort_by(row => -patterns[row].mask.count_ones())
  prove every a in patterns {
    every b in patterns {
      if a.wins_over(b) { a.mask.count_ones() > b.mask.count_ones() }
    }
  } by {
    superset_has_more_ones(a.mask, b.mask)
  }

  rows
}

// Returns the row that matches the word and wins over all the others that do, or none if nothing
// matches. If there are matches but no winner, it fails with the two highest-ranked that no
// other match wins over.
pub fn Table.lookup(self, word: u64) -> Size? fails Overlap {
  claim if succeeds and result is some(row) { @is_winner(row, word) }
  claim if succeeds and result is none {
    every each in @patterns { not each.matches(word) }
  }

  claim if fails Overlap(tie) {
    tie.word == word and @is_unresolved(tie.first, tie.second, word)
  }

  claim if fails Overlap(tie) { @are_top_contenders(tie.first, tie.second, word) }

  var position = try @next_match(word, 0)
  leader = @ranking[position]
  while @next_match(word, position + 1) is some(next) {
    invariant position < @ranking.size and @patterns[leader].matches(word)

    // The leader is the highest-ranked match, so no other wins over it.
    invariant every each in @patterns {
      not (each.matches(word) and each.wins_over(@patterns[leader]))
    }

    invariant every at in position + 1..@ranking.size { @ranking[at] != leader }
    invariant every at in 0..position + 1 {
      @ranking[at] == leader
        or not @patterns[@ranking[at]].matches(word)
        or @patterns[leader].wins_over(@patterns[@ranking[at]])
    }

    rival = @ranking[next]
    if not @patterns[leader].wins_over(@patterns[rival]) {
      // Each match that's above the rival is the leader, or loses to it.
      prove every at in 0..next {
        @ranking[at] == leader or not @is_contender(@ranking[at], word)
      }

      // So both are contenders. A row that won over the rival would make the leader win over it
      // too.
      prove @is_contender(leader, word)
      prove every at, row in @ranking {
        not (@patterns[row].matches(word) and @patterns[row].wins_over(@patterns[rival]))
      } by {
        winning_is_transitive(@patterns[leader], @patterns[row], @patterns[rival])
        cases at < next
      }

      prove @is_contender(rival, word)

      fail Overlap { first: min(leader, rival), second: max(leader, rival), word }
    }

    position = next
  }

  leader
}

// Returns every row that matches the word, in the order of the ranking.
pub fn Table.matching(self, word: u64) -> List<Size> {
  claim result == @ranking.filter(row => @patterns[row].matches(word))

  var rows = List<Size>(), start: Size = 0
  while @next_match(word, start) is some(position) {
    invariant rows == @ranking[..start].filter(row => @patterns[row].matches(word))

    prove @ranking[start..position].filter(row => @patterns[row].matches(word)) == []
    rows.push(@ranking[position])
    start = position + 1
  }

  // Nothing matches after the last row that was found.
  prove every at in start..@ranking.size { not @patterns[@ranking[at]].matches(word) }
  prove @ranking[start..].filter(row => @patterns[row].matches(word)) == []
  rows
}

// Returns the first position in the ranking, from start on, whose row matches the word.
fn Table.next_match(self, word: u64, start: Size) -> Size? {
  // This stands alone so that a plain check, such as `stet add`'s, sees that callers' loops end.
  claim if result is some(position) { start <= position < @ranking.size }

  claim if result is some(position) { @patterns[@ranking[position]].matches(word) }
  claim every skipped in start..(result else @ranking.size) {
    not @patterns[@ranking[skipped]].matches(word)
  }

  if not @has_lists { return @index.next_match(word, start) }
  var next = start
  while @index.next_match(word, next) is some(position) {
    invariant every skipped in start..min(next, @ranking.size) {
      not @patterns[@ranking[skipped]].matches(word)
    }

    if @patterns[@ranking[position]].allows(word) { return position }
    next = position + 1
  }

  none
}

// Returns each pair of rows whose overlap is unresolved, in the table's order: neither wins over
// the other, and they share a word at which no third row wins over both. The overlap has such a
// word.
pub fn Table.overlaps(self) -> List<Overlap> {
  claim every each in result { @is_unresolved(each.first, each.second, each.word) }
  claim every first in 0..@patterns.size { @has_reported(result, first, @patterns.size) }
  claim is_in_table_order(result)

  rows = @patterns.map(each => each.cover())

  // Most pairs differ in a digit, and this is quicker to run through.
  digits = rows.map(row => row.digits)
  prove every row, each in @patterns {
    digits[row] == each.fixed()
      and rows[row].digits == each.fixed()
      and every word: u64 { rows[row].matches(word) == each.matches(word) }
  }

  var found = List<Overlap>()
  for first in 0..rows.size {
    special_cases = SpecialCases.of(digits[first], digits, rows)
    for second in first + 1..rows.size {
      invariant every each in found { @is_unresolved(each.first, each.second, each.word) }
      invariant every done in 0..first { @has_reported(found, done, rows.size) }
      invariant @has_reported(found, first, second)

      // So each overlap that's added keeps the list in the table's order.
      invariant every each in found { (each.first, each.second) < (first, second) }

      prove every word: u64 {
        @is_unresolved(first, second, word) == is_contested(rows[first], rows[second], rows, word)
      }

      prove every word: u64 {
        is_contested(rows[first], rows[second], rows, word)
          == is_contested(rows[first], rows[second], special_cases.rows, word)
      }

      if not digits[first].meets(digits[second]) {
        proof rows_that_differ_share_nothing(rows[first], rows[second])
        continue
      }

      if contested_word(rows[first], rows[second], special_cases) is some(word) {
        found.push(Overlap { first, second, word })
      }
    }
  }

  found
}

// The claims above are written in these terms.

// Each row is listed once, and none is below a row that it wins over.
spec fn is_ranked(patterns: [Pattern], ranking: [Size]) -> Bool {
  (every row in ranking { row < patterns.size })
    and (every row in 0..patterns.size {
      any listed in ranking { listed == row }
    })
    and every j in 0..ranking.size {
      every i in 0..j {
        ranking[i] != ranking[j] and not patterns[ranking[j]].wins_over(patterns[ranking[i]])
      }
    }
}

// Rows that fix more bits come first, and those that fix as many keep the table's order.
spec fn is_sorted_by_digits(patterns: [Pattern], ranking: [Size]) -> Bool {
  (every row in ranking { row < patterns.size }) and every j in 0..ranking.size {
    every i in 0..j {
      above = patterns[ranking[i]].mask.count_ones()
      below = patterns[ranking[j]].mask.count_ones()
      above > below or above == below and ranking[i] < ranking[j]
    }
  }
}

// The row matches the word, and wins over every other row that does.
pub spec fn Table.is_winner(self, row: Int, word: u64) -> Bool {
  0 <= row < @patterns.size and @patterns[row].matches(word) and every at, other in @patterns {
    if at != row and other.matches(word) { @patterns[row].wins_over(other) }
  }
}

// The row matches the word, and no other row that does wins over it.
pub spec fn Table.is_contender(self, row: Int, word: u64) -> Bool {
  0 <= row < @patterns.size and @patterns[row].matches(word) and every other in @patterns {
    not (other.matches(word) and other.wins_over(@patterns[row]))
  }
}

// Both rows are contenders for the word, and no third contender is ranked above either.
pub spec fn Table.are_top_contenders(self, a: Int, b: Int, word: u64) -> Bool {
  @is_contender(a, word) and @is_contender(b, word) and every j, lower in @ranking {
    every i in 0..j {
      higher = @ranking[i]
      if (lower == a or lower == b) and @is_contender(higher, word) { higher == a or higher == b }
    }
  }
}

// Both rows match the word, neither wins over the other, and no row that matches it wins over both.
pub spec fn Table.is_unresolved(self, first: Int, second: Int, word: u64) -> Bool {
  if not (0 <= first < second < @patterns.size) { return false }
  a = @patterns[first]
  b = @patterns[second]
  a.matches(word)
    and b.matches(word)
    and not a.wins_over(b)
    and not b.wins_over(a)
    and every other in @patterns {
      not (other.matches(word) and other.wins_over(a) and other.wins_over(b))
    }
}

// The list has each unresolved overlap of row first with a row that's before end.
pub spec fn Table.has_reported(self, found: [Overlap], first: Int, end: Int) -> Bool {
  every second in 0..end {
    every word: u64 {
      if @is_unresolved(first, second, word) {
        any each in found { each.first == first and each.second == second }
      }
    }
  }
}

// By first row and then by second, with no pair listed twice.
pub spec fn is_in_table_order(found: [Overlap]) -> Bool {
  every j, later in found {
    every earlier in found[..j] {
      (earlier.first, earlier.second) < (later.first, later.second)
    }
  }
}
