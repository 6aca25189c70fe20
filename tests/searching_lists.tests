// Looks for overlaps in tables that have lists in many fields, and are built from a known answer. A
// search whose work is multiplied by each field runs out of time on them.

import bitpattern { parse }
import random
import ./rows { field_bits, field_lists, letters, table_of }

// The bits of count fields of that size. If they're scrambled, so is each field's order.
fn random_fields(edit rng: random.Rng, count: Int, size: Int, is_scrambled: Bool) -> Text {
  bits = field_bits(List.filled(count, size))
  if not is_scrambled { return bits }
  var symbols = copy bits.bytes
  rng.shuffle(edit symbols)
  var text: Text = symbols.utf8_lossy()
  for name in letters[..count].chars {
    var order = List.filled_by(size, number => "{number}")
    rng.shuffle(edit order)
    text.add("; {name} = [{order.join("|")}]")
  }

  text
}

// A list for each field, of a few scattered values.
fn scattered_lists(edit rng: random.Rng, count: Int, size: Int) -> Text {
  field_lists(
    List.filled_by(count, _ => List.filled_by(5, _ => "{rng.below(1 << size)}").join(", "))
  )
}

// The word at which rows 0 and 1 are reported to overlap, if they are.
fn word_of_first_pair(texts: [Text]) -> u64? {
  decoder = table_of(texts)
  word = (try decoder.overlaps().first_where(overlap => overlap.second == 1)).word
  expect decoder.matching(word) == [0, 1]
  word
}

const shapes = [(20, 3), (15, 4), (7, 8), (3, 20)]

test "a special case resolves an overlap if it has one row's lists, whatever the other's are" (
  seed: u64,
) {
  var rng = random.new(seed)
  (count, size) = shapes[rng.below(shapes.size)]
  is_scrambled = rng.below(2) == 0
  fields = random_fields(edit rng, count, size, is_scrambled)
  shared = fields + scattered_lists(edit rng, count, size)
  other =
    random_fields(edit rng, count, size, is_scrambled) + scattered_lists(edit rng, count, size)
  expect word_of_first_pair(["1x{shared}", "x1{shared}", "11{shared}"]) is none
  expect word_of_first_pair(["1x{other}", "x1{shared}", "11{shared}"]) is none
}

// One special case takes the words whose fields are all within their ranges, and there's another
// for each field that's outside its range.
test "special cases for ranges resolve an overlap together, and leave it if one is missing" (
  seed: u64,
) {
  var rng = random.new(seed)
  (count, size) = shapes[rng.below(shapes.size)]
  is_scrambled = rng.below(2) == 0
  is_nested = rng.below(2) == 0
  fields = random_fields(edit rng, count, size, is_scrambled)
  top = (1 << size) - 1
  var special = List<Text>(), all_within = List<Text>()
  for field in 0..count {
    low = 1 + rng.below(top / 2)
    high = top - 1 - rng.below(top / 2)
    earlier: List<Text> = if is_nested { all_within } else { List.filled(field, "") }
    special.push("11{fields}{field_lists(earlier + ["{low}:{high}"])}")
    all_within.push("0:{low - 1}, {high + 1}:{top}")
  }

  special.push("11{fields}{field_lists(all_within)}")
  rng.shuffle(edit special)
  general: List<Text> = ["1x{fields}", "x1{fields}"]
  expect word_of_first_pair(general + special) is none
  expect word_of_first_pair(general + special[1..]) is not none
}

test "a list of 2,000 values is searched once" {
  values = List.filled_by(2000, i => "{i * 1_000_003}").join(", ")
  fields = "{"a".repeat(31)}{"b".repeat(31)}; b != 3; a != {values}"
  expect word_of_first_pair(["1x{fields}", "x1{fields}", "11{fields}"]) is none
  word = try word_of_first_pair(["1x{fields}", "x1{fields}", "11{fields}, 5"])
  expect parse("11{fields}").fields[0].get(word) == 5
}

// Fifteen scattered fields, which each have an even number of ones, or all but the first.
fn parity_checks(edit rng: random.Rng, is_first_odd: Bool) -> Text {
  (even, odd) = ("0, 3, 5, 6, 9, 10, 12, 15", "1, 2, 4, 7, 8, 11, 13, 14")
  var lists: List<Text> = List.filled(15, odd)
  if is_first_odd { lists[0] = even }
  random_fields(edit rng, 15, 4, true) + field_lists(lists)
}

// No word has both an even and an odd number of ones, but it takes a search a long time to see
// that.
test "two rows that are a puzzle aren't solved if special cases leave them no word anyway" {
  var rng = random.new(1)
  general: List<Text> = [
    "1xx{parity_checks(edit rng, false)}",
    "x1x{parity_checks(edit rng, true)}",
  ]
  special = each("11x", "110 111").words().map(start => start.pad_end(63, 'x'))
  expect word_of_first_pair(general + special) is none
}
