// Compares a table with a model that works on the patterns' text, and tries every word.

import bitpattern { Overlap, Table, parse }
import random

const width = 5

fn matches(text: Str, word: u64) -> Bool {
  digits = word.to_radix(2, text.size)
  for at, symbol in text.bytes {
    if symbol != 'x' and symbol != digits[at] { return false }
  }

  digits.size == text.size
}

fn wins(special: Str, general: Str) -> Bool {
  for at, symbol in general.bytes {
    if symbol != 'x' and symbol != special[at] { return false }
  }

  special.count("x") < general.count("x")
}

// The rows with no x, then those with one, and so on.
fn ranking(texts: [Text]) -> List<Size> {
  var rows = List<Size>()
  for ignored in 0..=64 {
    for row, text in texts {
      if text.count("x") == ignored { rows.push(row) }
    }
  }

  rows
}

fn matching_rows(texts: [Text], word: u64) -> List<Size> {
  ranking(texts).filter(row => matches(texts[row], word))
}

fn is_unresolved(texts: [Text], overlap: Overlap) -> Bool {
  (a, b) = (texts[overlap.first], texts[overlap.second])
  matches(a, overlap.word)
    and matches(b, overlap.word)
    and not wins(a, b)
    and not wins(b, a)
    and not texts.any(text => matches(text, overlap.word) and wins(text, a) and wins(text, b))
}

// Most rows are made by changing an earlier one, so that they often nest and cross.
fn random_texts(edit rng: random.Rng, count: Int, size: Int) -> List<Text> {
  var texts = List<Text>()
  for _ in 0..count {
    var symbols = List.filled(size, u8('x'))
    if rng.below(4) != 0 and rng.choice(texts) is some(earlier) { symbols = copy earlier.bytes }
    for _ in 0..rng.below(4) { symbols[rng.below(size)] = "01"[rng.below(2)] }
    texts.push(symbols.utf8_lossy())
  }

  rng.shuffle(edit texts)
  texts
}

fn check_lookup(texts: [Text], actual: Table, word: u64) {
  rows = matching_rows(texts, word)
  expect actual.matching(word) == rows

  winner =
    rows.first_where(row => rows.all(other => other == row or wins(texts[row], texts[other])))
  found = actual.lookup(word) catch tie {
    expect winner is none and tie.word == word and tie.first < tie.second
    unbeaten = rows.filter(row => not rows.any(other => wins(texts[other], texts[row])))
    expect unbeaten.first_items(2).sorted() == [tie.first, tie.second]
    return
  }

  expect found == winner and (found is none) == rows.is_empty()
}

test "each word has the model's winner" (seed: u64) {
  var rng = random.new(seed)
  count = rng.below(12)
  texts = random_texts(edit rng, count, width)
  actual = Table.new(texts.map(text => parse(text)))
  for word in 0..=1 << width { check_lookup(texts, actual, u64(word)) }
}

test "the overlaps are the model's, and each has a word that shows it" (seed: u64) {
  var rng = random.new(seed)
  count = rng.below(16)
  texts = random_texts(edit rng, count, width)
  words = List.filled_by(1 << width, word => u64(word))
  var pairs = List<(Size, Size)>()
  for first in 0..texts.size {
    for second in first + 1..texts.size {
      if words.any(word => is_unresolved(texts, Overlap { first, second, word })) {
        pairs.push((first, second))
      }
    }
  }

  overlaps = Table.new(texts.map(text => parse(text))).overlaps()
  expect overlaps.map(overlap => (overlap.first, overlap.second)) == pairs
  expect overlaps.all(overlap => is_unresolved(texts, overlap))
}

// The table's index works on 64 rows and 8 bits at a time.
test "long tables of wide patterns have the model's winners too" {
  count = each(63, 64, 65, 130)
  size = each(9, 32, 64)
  var rng = random.new(u64(count * size))
  texts = random_texts(edit rng, count, size)
  actual = Table.new(texts.map(text => parse(text)))
  for pattern in actual.patterns { check_lookup(texts, actual, pattern.bits) }
}

// A sort may treat short and long lists differently, so this goes well past where it would switch.
test "a table of any length has the model's ranking" (seed: u64) {
  var rng = random.new(seed)
  for count in [rng.below(20), 20 + rng.below(50), 300] {
    texts = random_texts(edit rng, count, [width, 64][rng.below(2)])
    expect Table.new(texts.map(text => parse(text))).ranking == ranking(texts)
  }
}
