// Looks for overlaps in tables that have lists in many fields, and are built from a known answer. A
// search whose work is multiplied by each field runs out of time on them.

import bitpattern { Table, parse }
import random
import ./model { letters }

// The letters for count fields of that size. If they're scrambled, so is each field's order.
fn layout(edit rng: random.Rng, count: Int, size: Int, is_scrambled: Bool) -> Text {
  var symbols = List.filled_by(count * size, at => letters[at / size])
  if not is_scrambled { return symbols.utf8_lossy() }
  rng.shuffle(edit symbols)
  var text: Text = symbols.utf8_lossy()
  for name in letters[..count].chars {
    var order = List.filled_by(size, number => "{number}")
    rng.shuffle(edit order)
    text.add("; {name} = [{order.join("|")}]")
  }

  text
}

fn listing(field: Int, items: Str) -> Text { "; {Char(letters[field])} != {items}" }

// A list for each field, of a few scattered values.
fn scattered_lists(edit rng: random.Rng, count: Int, size: Int) -> Text {
  List
    .filled_by(count, field => {
      listing(field, List.filled_by(5, _ => "{rng.below(1 << size)}").join(", "))
    })
    .join("")
}

// The word at which rows 0 and 1 are reported to overlap, if they are.
fn contested_word(texts: [Text]) -> u64? {
  decoder = Table.new(texts.map(text => parse(text)))
  word = (try decoder.overlaps().first_where(overlap => overlap.second == 1)).word
  expect decoder.matching(word) == [0, 1]
  word
}

const shapes = [(20, 3), (15, 4), (7, 8), (3, 20)]

test "a special case resolves an overlap if it has one row's lists, whatever the other's are" (
  seed: u64,
) {
  var rng = random.new(seed)
  (count, size) = shapes[rng.below(shapes.size)]
  is_scrambled = rng.below(2) == 0
  fields = layout(edit rng, count, size, is_scrambled)
  shared = fields + scattered_lists(edit rng, count, size)
  other = layout(edit rng, count, size, is_scrambled) + scattered_lists(edit rng, count, size)
  expect contested_word(["1x{shared}", "x1{shared}", "11{shared}"]) is none
  expect contested_word(["1x{other}", "x1{shared}", "11{shared}"]) is none
}

// One special case takes the words whose fields are all within their ranges, and there's another
// for each field that's outside its range.
test "special cases for ranges resolve an overlap together, and leave it if one is missing" (
  seed: u64,
) {
  var rng = random.new(seed)
  (count, size) = shapes[rng.below(shapes.size)]
  is_scrambled = rng.below(2) == 0
  is_nested = rng.below(2) == 0
  fields = layout(edit rng, count, size, is_scrambled)
  top = (1 << size) - 1
  var special = List<Text>(), all_within = ""
  for field in 0..count {
    low = 1 + rng.below(top / 2)
    high = top - 1 - rng.below(top / 2)
    special.push(
      "11{fields}{if is_nested { all_within[..] } else { "" }}{listing(field, "{low}:{high}")}"
    )
    all_within.add(listing(field, "0:{low - 1}, {high + 1}:{top}"))
  }

  special.push("11{fields}{all_within}")
  rng.shuffle(edit special)
  general: List<Text> = ["1x{fields}", "x1{fields}"]
  expect contested_word(general + special) is none
  expect contested_word(general + special[1..]) is not none
}

test "a list of 2,000 values is searched once" {
  values = List.filled_by(2000, i => "{i * 1_000_003}").join(", ")
  fields = "{"a".repeat(31)}{"b".repeat(31)}; b != 3; a != {values}"
  expect contested_word(["1x{fields}", "x1{fields}", "11{fields}"]) is none
  word = try contested_word(["1x{fields}", "x1{fields}", "11{fields}, 5"])
  expect parse("11{fields}").fields[0].get(word) == 5
}

// Fifteen scattered fields, which each have an even number of ones, or all but the first.
fn parity_checks(edit rng: random.Rng, is_first_odd: Bool) -> Text {
  (even, odd) = ("0, 3, 5, 6, 9, 10, 12, 15", "1, 2, 4, 7, 8, 11, 13, 14")
  var text = layout(edit rng, 15, 4, true) + listing(0, if is_first_odd { even } else { odd })
  for field in 1..15 { text.add(listing(field, odd)) }
  text
}

// No word has both an even and an odd number of ones, but it takes a search a long time to see
// that.
test "two rows that are a puzzle aren't solved if special cases leave them no word anyway" {
  var rng = random.new(1)
  general: List<Text> = [
    "1xx{parity_checks(edit rng, false)}",
    "x1x{parity_checks(edit rng, true)}",
  ]
  special = each("11x", "110 111").words().map(start => start.pad_end(63, 'x'))
  expect contested_word(general + special) is none
}
