// Compares a table with a model that works on the patterns' text, and tries every word.

import bitpattern { Overlap, Table, parse }
import random
import ./model { random_model_of }

const width = 5

// digits has an x for each of the text's letters, and its lists rule out those words.
data Row { text: Text, digits: Text, ruled_out: List<u64> = [] }

fn table_of(rows: [Row]) -> Table { Table.new(rows.map(row => parse(row.text))) }

fn matches(row: Row, word: u64) -> Bool {
  digits = word.to_radix(2, row.digits.size)
  for at, symbol in row.digits.bytes {
    if symbol != 'x' and symbol != digits[at] { return false }
  }

  digits.size == row.digits.size and not row.ruled_out.has(word)
}

fn wins(special: Row, general: Row) -> Bool {
  for at, symbol in general.digits.bytes {
    if symbol != 'x' and symbol != special.digits[at] { return false }
  }

  special.digits.count("x") < general.digits.count("x")
}

// The numbers of the rows with no x, then those with one, and so on.
fn ranking(rows: [Row]) -> List<Size> {
  var numbers = List<Size>()
  for ignored in 0..=64 {
    for number, row in rows {
      if row.digits.count("x") == ignored { numbers.push(number) }
    }
  }

  numbers
}

fn matching_rows(rows: [Row], word: u64) -> List<Size> {
  ranking(rows).filter(number => matches(rows[number], word))
}

fn is_unresolved(rows: [Row], overlap: Overlap) -> Bool {
  (a, b) = (rows[overlap.first], rows[overlap.second])
  matches(a, overlap.word)
    and matches(b, overlap.word)
    and not wins(a, b)
    and not wins(b, a)
    and not rows.any(row => matches(row, overlap.word) and wins(row, a) and wins(row, b))
}

// Most rows are made by changing an earlier one, so that they often nest and cross.
fn random_rows(edit rng: random.Rng, count: Int, size: Int) -> List<Row> {
  var texts = List<Text>()
  for _ in 0..count {
    var symbols = List.filled(size, u8('x'))
    if rng.below(4) != 0 and rng.choice(texts) is some(earlier) { symbols = copy earlier.bytes }
    for _ in 0..rng.below(4) { symbols[rng.below(size)] = "01"[rng.below(2)] }
    texts.push(symbols.utf8_lossy())
  }

  rng.shuffle(edit texts)
  texts.map(text => Row { text, digits: text })
}

// Turns most of a row's ignored bits into fields, and gives most of those a list.
fn with_lists(edit rng: random.Rng, row: Row) -> Row {
  names = ["a", "ab", "aabx", "abc"][rng.below(4)].char_list()
  var symbols = row.digits.char_list()
  for edit symbol in symbols {
    if symbol == 'x' { symbol = names[rng.below(names.size)] }
  }

  plain = random_model_of(edit rng, symbols)
  (drawn, _) = plain.with_lists(edit rng)
  words = List.filled_by(1 << symbols.size, word => u64(word))
  ruled_out = words.filter(word => drawn.has_digits(word) and drawn.unpack(word) is none)
  Row { ..row, text: drawn.text, ruled_out }
}

fn check_lookup(rows: [Row], actual: Table, word: u64) {
  matching = matching_rows(rows, word)
  expect actual.matching(word) == matching

  winner = matching.first_where(a => matching.all(b => b == a or wins(rows[a], rows[b])))
  found = actual.lookup(word) catch tie {
    expect winner is none and tie.word == word and tie.first < tie.second
    unbeaten = matching.filter(a => not matching.any(b => wins(rows[b], rows[a])))
    expect unbeaten.first_items(2).sorted() == [tie.first, tie.second]
    return
  }

  expect found == winner and (found is none) == matching.is_empty()
}

test "each word has the model's winner" (seed: u64) {
  var rng = random.new(seed)
  count = rng.below(12)
  rows = random_rows(edit rng, count, width)
  actual = table_of(rows)
  for word in 0..=1 << width { check_lookup(rows, actual, u64(word)) }
}

fn check_overlaps(rows: [Row], size: Int) {
  words = List.filled_by(1 << size, word => u64(word))
  var pairs = List<(Size, Size)>()
  for first in 0..rows.size {
    for second in first + 1..rows.size {
      if words.any(word => is_unresolved(rows, Overlap { first, second, word })) {
        pairs.push((first, second))
      }
    }
  }

  overlaps = table_of(rows).overlaps()
  expect overlaps.map(overlap => (overlap.first, overlap.second)) == pairs
  expect overlaps.all(overlap => is_unresolved(rows, overlap))
}

test "the overlaps are the model's, and each has a word that shows it" (seed: u64) {
  var rng = random.new(seed)
  count = rng.below(16)
  check_overlaps(random_rows(edit rng, count, width), width)
}

test "a table with lists has the model's ranking, winners and overlaps" (seed: u64) {
  var rng = random.new(seed)
  count = rng.below(16)
  rows = random_rows(edit rng, count, width).map(row => with_lists(edit rng, row))
  actual = table_of(rows)
  expect actual.ranking == ranking(rows)
  for word in 0..=1 << width { check_lookup(rows, actual, u64(word)) }
  check_overlaps(rows, width)
}

// Random tables seldom have an overlap that takes several lists to resolve.
test "special cases with the same digits resolve an overlap where the model's do" (seed: u64) {
  var rng = random.new(seed)
  starts = ["1x", "x1"] + List.filled(1 + rng.below(8), "11")
  rows = starts.map(start => with_lists(edit rng, Row { text: "", digits: "{start}xxxxx" }))
  check_overlaps(rows, 7)
}

// The table's index works on 64 rows and 8 bits at a time.
test "long tables of wide patterns have the model's winners too" {
  count = each(63, 64, 65, 130)
  size = each(9, 32, 64)
  var rng = random.new(u64(count * size))
  rows = random_rows(edit rng, count, size)
  actual = table_of(rows)
  for pattern in actual.patterns { check_lookup(rows, actual, pattern.bits) }
}

// A sort may treat short and long lists differently, so this goes well past where it would switch.
test "a table of any length has the model's ranking" (seed: u64) {
  var rng = random.new(seed)
  for count in [rng.below(20), 20 + rng.below(50), 300] {
    rows = random_rows(edit rng, count, [width, 64][rng.below(2)])
    expect table_of(rows).ranking == ranking(rows)
  }
}
