// Looks for overlaps in tables that are built from a known answer, and whose words are far too many
// to try. A search that grows with the number of flags runs out of time on them.

import random
import ./rows { table_of }

// A row that has word's digits at those places, and ignores the rest.
fn row_fixing(places: [Int], word: u64) -> Text {
  digits = word.to_radix(2, 64)
  List.filled_by(64, at => if places.has(63 - at) { digits[at] } else { 'x' }).utf8_lossy()
}

fn random_word(edit rng: random.Rng) -> u64 {
  u64(rng.below(1 << 32)) << 32 | u64(rng.below(1 << 32))
}

// A row for each value of the field at those places, but for the one that spared has.
fn rows_for_kinds(places: [Int], spared: u64) -> List<Text> {
  var words = List.filled(1, spared)
  for place in places { words.append(words.map(word => word ^ (u64(1) << place))) }
  words[1..].map(word => row_fixing(places, word))
}

// Rows for small groups of flags, none of which matches spared. Each flag is fixed both ways.
// Groups may share a flag with the next, and some rows depend on a bit of the kind too.
fn rows_for_flags(edit rng: random.Rng, flags: [Int], kind: [Int], spared: u64) -> List<Text> {
  var rows = List<Text>(), start = 0
  while start + 3 <= flags.size {
    group = flags[start..start + 2 + rng.below(2)]
    start += group.size - rng.below(2)

    // Both the setting and its opposite differ from spared, at the first flag or at the second.
    setting = spared ^ (u64(1) << group[0])
    for word in [setting, ~setting] { rows.push(row_fixing(group, word)) }
    if rng.below(4) == 0 {
      word = setting ^ (random_word(edit rng) & ~(u64(1) << group[0]))
      rows.push(row_fixing(group + [kind[rng.below(kind.size)]], word))
    }
  }

  rows
}

test "flags don't hold up the search, whether the kinds resolve an overlap or leave one" (
  seed: u64,
) {
  var rng = random.new(seed), places = List.filled_by(64, place => place)
  rng.shuffle(edit places)
  kind = places[..3 + rng.below(4)]
  spared = random_word(edit rng)
  var texts = rows_for_kinds(kind, spared)
  texts.append(rows_for_flags(edit rng, places[kind.size..], kind, spared))
  for is_resolved in [false, true] {
    if is_resolved { texts.push(row_fixing(kind, spared)) }
    rng.shuffle(edit texts)
    decoder = table_of(List.filled(2, "x".repeat(64)) + texts)
    general = decoder.overlaps().filter(overlap => overlap.first < 2)
    expect general.size == if is_resolved { 0 } else { 1 }
    expect general.all(overlap => decoder.matching(overlap.word) == [0, 1])
  }
}
