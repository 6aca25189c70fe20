// Looks for the overlap of a row of digits with a row that reads the same bits as numbers. A search
// that tries each digit's values before it looks at the numbers runs out of steps on them.

import bitpattern { Overlap, parse }
import random
import ./rows { small_fields, table_of }

fn number(order: Str, list: Str) -> Text { "{"n".repeat(64)}; n = [{order}]; n != {list}" }

fn in_each_order(a: Text, b: Text) -> List<Text> {
  if each(false, true) { [b, a] } else { [a, b] }
}

const little_endian = "7:0|15:8|23:16|31:24|39:32|47:40|55:48|63:56"

test "digits rule out each value of a little-endian number's range, or leave one" {
  digits = small_fields([4; 16], List.filled(16, "1, 7, 9"))
  apart = number(little_endian, "0:9999999999989, 10000000000000:18446744073709551615")
  expect table_of(in_each_order(digits, apart)).overlaps() == []

  meeting = number(little_endian, "0:9999999999989, 0xA0000000001:0xFFFFFFFFFFFFFFFF")
  expect table_of(in_each_order(digits, meeting)).overlaps()
    == [Overlap { first: 0, second: 1, word: 0xA0000 }]
}

test "digits that can't be all ones rule out the top of a number's range, in either bit order" {
  top = number(each(little_endian, "0:63"), "0:0xFFFFFFFFFFEF, 0x1000000000000:0xFFFFFFFFFFFFFFFF")
  digits = small_fields([4; 16], List.filled(16, "15"))
  expect table_of(in_each_order(digits, top)).overlaps() == []
}

// Digits of one size that fill 60 bits, and each rule out a few values. None rules out 0.
fn random_digits(edit rng: random.Rng) -> Text {
  size = 3 + rng.below(4)
  lists = List.filled_by(60 / size, _ => {
    List.filled_by(1 + rng.below(3), _ => "{1 + rng.below((1 << size) - 1)}").join(", ")
  })

  small_fields(List.filled(lists.size, size), lists)
}

fn random_order(edit rng: random.Rng) -> Text {
  var bits = List.filled_by(60, number => "{number}")
  rng.shuffle(edit bits)
  orders: List<Text> = [
    "7:0|15:8|23:16|31:24|39:32|47:40|55:48|59:56",
    "0:59",
    "59:0",
    bits.join("|"),
  ]
  orders[rng.below(orders.size)]
}

// The number's range is short, so each of its words can be tried.
test "digits and a number overlap where trying each word says, with or without special cases" (
  seed: u64,
) {
  var rng = random.new(seed)
  low = 1 + rng.below(1 << (30 + rng.below(30)))
  high = low + rng.below(100)
  fields = "{"n".repeat(60)}; n = [{random_order(edit rng)}]"
  ranged = "1x{fields}; n != 0:{low - 1}, {high + 1}:{(1 << 60) - 1}"
  digits = "x1{random_digits(edit rng)}"
  special = List.filled_by(rng.below(3), _ => "11{random_digits(edit rng)}")

  both = parse("11{fields}")
  of_digits = parse(digits)
  resolving = special.map(text => parse(text))
  contested = List
    .filled_by(high - low + 1, at => both.pack(Map.of_pairs([('n', i128(low + at))])))
    .filter(word => of_digits.matches(word) and not resolving.any(each => each.matches(word)))
  decoder = table_of(in_each_order(digits, ranged) + special)
  found = decoder.overlaps().filter(each => each.first == 0)
  expect found.size == min(contested.size, 1) and found.all(each => contested.has(each.word))
}
