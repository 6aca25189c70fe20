// Looks for overlaps in tables where one special case resolves an overlap by itself, by repeating
// the two rows' fields and lists. A search that heeds the other special cases runs out of steps on
// them.

import bitpattern { Table }
import random
import ./rows { field_bits, letters, small_fields, table_of }

fn overlapping_pairs(decoder: Table) -> List<(Size, Size)> {
  decoder.overlaps().map(each => (each.first, each.second))
}

test "five rows with short lists are checked, in any order of the special cases" {
  tens = small_fields([10; 6], [
    "34, 112, 301", "692, 728, 955", "422, 468, 705", "473, 625, 861", "161, 737, 944",
    "134, 829, 1004",
  ])
  twelves = small_fields([12; 5], [
    "142, 1410, 2347", "388, 952, 3238", "1468, 1903, 3288", "1347, 2540, 2549", "607, 2753, 3617",
  ])
  eights = small_fields(
    [8, 8, 8, 8, 8, 8, 8, 4],
    [
      "59, 199, 252", "32, 47, 147", "81, 130, 255", "31, 41, 242", "4, 43, 130", "28, 177, 222",
      "15, 197, 220", "6, 9, 11",
    ],
  )

  general: List<Text> = ["1".pad_end(62, 'x'), "x1{tens}"]
  var special: List<Text> = ["11{twelves}", "11{eights}"]
  if each(false, true) { special.reverse() }
  expect overlapping_pairs(table_of(general + special)) == [(0, 1), (2, 3)]

  special.insert(each(2, 1, 0), "11{tens}")
  expect overlapping_pairs(table_of(general + special)) == [(2, 3), (2, 4), (3, 4)]
}

fn twelve_fields_without(value: Int) -> Text { small_fields([5; 12], List.filled(12, "{value}")) }

test "nineteen rows with the same fields are checked, wherever the resolving row stands" {
  var texts: List<Text> = ["1x{field_bits([5; 12])}", "x1{twelve_fields_without(0)}"]
  for value in 1..=16 { texts.push("11{twelve_fields_without(value)}") }
  texts.insert(18 - each(0..=16), "11{twelve_fields_without(0)}")

  pairs = overlapping_pairs(table_of(texts))
  expect pairs.size == 136 and Set.of(pairs).size == 136 and pairs.all(((first, _)) => first >= 2)
}

// Fields of one size that fill 60 bits, and how they're read.
data Shape { size: Int, is_signed: Bool, is_reversed: Bool, is_even: Bool }

fn random_shape(edit rng: random.Rng) -> Shape {
  Shape {
    size: [4, 5, 6, 10, 12][rng.below(5)],
    is_signed: rng.below(3) == 0,
    is_reversed: rng.below(3) == 0,
    is_even: rng.below(3) == 0,
  }
}

// The values from the one at that rank on, as a range.
fn Shape.range(self, rank: Int, count: Int) -> Text {
  low = rank - if @is_signed { 1 << (@size - 1) } else { 0 }
  scale = if @is_even { 2 } else { 1 }
  "{low * scale}:{(low + count - 1) * scale}"
}

// Each row has letters of its own. A field whose list is empty has none.
fn Shape.row(self, edit rng: random.Rng, lists: [List<Text>]) -> Text {
  var names = letters.char_list()
  rng.shuffle(edit names)
  low = if @is_even { 1 } else { 0 }
  high = low + @size - 1
  order = if @is_reversed { "[{low}:{high}]" } else { "[{high}:{low}]" }
  var text = names[..lists.size].map(name => "{name}".repeat(@size)).join("")
  for at, list in lists {
    text.add("; {names[at]} = {if @is_signed { "signed" } else { "" }} {order}")
    if not list.is_empty() { text.add("; {names[at]} != {list.join(", ")}") }
  }

  text
}

fn Shape.random_row(self, edit rng: random.Rng) -> Text {
  lists = List.filled_by(60 / @size, _ => {
    List.filled_by(1 + rng.below(3), _ => @range(rng.below(1 << @size), 1))
  })

  @row(edit rng, lists)
}

// The two rows share out the values of each range that the resolving row rules out. They may rule
// out more than it does.
test "a special case that repeats two rows' lists resolves them, whatever the others are" (
  seed: u64,
) {
  var rng = random.new(seed)
  shape = random_shape(edit rng)
  var repeated = List.filled(60 / shape.size, List<Text>()), general = List.filled(2, repeated)
  for field, edit list in repeated {
    for _ in 0..1 + rng.below(3) {
      count = 1 + rng.below(3)
      start = rng.below((1 << shape.size) - count + 1)
      for rank in start..start + count { general[rng.below(2)][field].push(shape.range(rank, 1)) }
      if rng.below(20) != 0 { list.push(shape.range(start, count)) }
    }
  }

  has_one_shape = rng.below(2) == 0
  var special = List.filled_by(2 + rng.below(20), _ => {
    other = if has_one_shape { shape } else { random_shape(edit rng) }
    other.random_row(edit rng)
  })

  special.push(shape.row(edit rng, repeated))
  rng.shuffle(edit special)
  first = shape.row(edit rng, general[0])
  second = shape.row(edit rng, general[1])
  decoder = table_of(["1x{first}", "x1{second}"] + special.map(text => "11{text}"))
  expect not overlapping_pairs(decoder).has((0, 1))
}
