// Looks for the overlap of a row of digits with a row that reads the same bits as numbers. A search
// that tries each digit's values before it looks at the numbers runs out of steps on them.

import bitpattern { Overlap, Table, parse }
import ./model { letters }

fn overlaps_of(texts: [Text]) -> List<Overlap> {
  Table.new(texts.map(text => parse(text))).overlaps()
}

fn hex_digits(list: Str) -> Text {
  names = letters[..16].char_list()
  names.map(name => "{name}".repeat(4)).join(" ") + names.map(name => "; {name} != {list}").join("")
}

fn number(order: Str, list: Str) -> Text { "{"n".repeat(64)}; n = [{order}]; n != {list}" }

fn in_each_order(a: Text, b: Text) -> List<Text> {
  if each(false, true) { [b, a] } else { [a, b] }
}

const little_endian = "7:0|15:8|23:16|31:24|39:32|47:40|55:48|63:56"

test "digits rule out each value of a little-endian number's range, or leave one" {
  digits = hex_digits("1, 7, 9")
  apart = number(little_endian, "0:9999999999989, 10000000000000:18446744073709551615")
  expect overlaps_of(in_each_order(digits, apart)) == []

  meeting = number(little_endian, "0:9999999999989, 0xA0000000001:0xFFFFFFFFFFFFFFFF")
  expect overlaps_of(in_each_order(digits, meeting))
    == [Overlap { first: 0, second: 1, word: 0xA0000 }]
}

test "digits that can't be all ones rule out the top of a number's range, in either bit order" {
  top = number(each(little_endian, "0:63"), "0:0xFFFFFFFFFFEF, 0x1000000000000:0xFFFFFFFFFFFFFFFF")
  expect overlaps_of(in_each_order(hex_digits("15"), top)) == []
}
