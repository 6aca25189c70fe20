// The facts about rows' digits that a table's ranking, lookups and overlaps rest on.

part of tables

proof fn rows_that_differ_share_nothing(a: Cover, b: Cover) {
  require not a.digits.meets(b.digits)
  claim every word: u64 { not (a.matches(word) and b.matches(word)) }
}

proof fn winning_is_transitive(a: Pattern, b: Pattern, c: Pattern) {
  claim if a.wins_over(b) and b.wins_over(c) { a.wins_over(c) }
}

proof fn superset_has_more_ones(more: u64, fewer: u64) {
  require fewer & ~more == 0, more != fewer
  claim more.count_ones() > fewer.count_ones() by bits
}
