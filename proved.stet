// The rules of NOTES.md that span several calls, stated with just what a user can call. This file
// is only here for its proofs.

import ./bitpattern { ParseError, Table, parse }
import ./src/grammar

// The two texts have the same characters, but for which white space stands at each place.
spec fn differ_only_in_spaces(a: [Char], b: [Char]) -> Bool {
  a.size == b.size
    and every at in 0..a.size { a[at] == b[at] or a[at].is_space() and b[at].is_space() }
}

pub proof fn any_white_space_is_as_good_as_another(a: Str, b: Str) {
  require differ_only_in_spaces(a.chars.remaining(), b.chars.remaining())
  claim if parse(a) returns first {
    if parse(b) returns second { second == first }
  }

  // The texts can be swapped, so neither is refused unless the other is.
  claim if parse(a) returns _ { not (parse(b) fails ParseError(_)) }

  prove grammar.spelling(a) == grammar.spelling(b)
}

pub proof fn every_overlap_has_a_word_that_both_match(rows: Table) {
  claim every overlap in rows.overlaps() {
    overlap.first != overlap.second
      and rows.patterns[overlap.first].matches(overlap.word)
      and rows.patterns[overlap.second].matches(overlap.word)
  }
}

pub proof fn no_overlap_is_a_false_alarm(rows: Table, row: Size) {
  claim every overlap in rows.overlaps() { not rows.is_winner(row, overlap.word) }
}

// With lookup's own claims, this leaves no room for the table's order to pick a winner.
pub fn a_winner_is_always_found(rows: Table, word: u64) -> Size? {
  claim every row: Size {
    if rows.is_winner(row, word) { succeeds and result == row }
  }

  rows.lookup(word)
}

pub fn a_table_without_overlaps_has_no_ties(rows: Table, word: u64) -> Size? {
  claim succeeds

  if rows.overlaps().is_empty() { rows.lookup(word) } else { none }
}
