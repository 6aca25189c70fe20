// Writes the texts of rows, and makes tables of them. It isn't a .tests file, so that the scripts
// in test/ and the benchmark can use it too.

import bitpattern { Table, parse }

// Every letter that can name a field.
pub const letters = "abcdefghijklmnopqrstuvwyzABCDEFGHIJKLMNOPQRSTUVWXYZ"

pub fn table_of(texts: [Text]) -> Table { Table.new(texts.map(text => parse(text))) }

// A field of each size, with its list, as in "aabbb; a != 0; b != 1:2".
pub fn small_fields(sizes: [Int], lists: [Text]) -> Text { field_bits(sizes) + field_lists(lists) }

// A field of each size, from a on.
pub fn field_bits(sizes: [Int]) -> Text {
  List.filled_by(sizes.size, at => "{Char(letters[at])}".repeat(sizes[at])).join("")
}

// Declares a list for each field, from a on. A field whose list is empty has none.
pub fn field_lists(lists: [Text]) -> Text {
  var text = ""
  for at, list in lists {
    if not list.is_empty() { text.add("; {Char(letters[at])} != {list}") }
  }

  text
}

// The first and the last address of a range.
pub type Stretch = (Int, Int)

// A 32-bit address that's allowed just the stretches, which go from the lowest up.
pub fn address(stretches: [Stretch]) -> Text {
  var gaps = List<Text>(), next = 0
  for (first, last) in stretches {
    if first > next { gaps.push("{next}:{first - 1}") }
    next = last + 1
  }

  gaps.push("{next}:4294967295")
  "{"a".repeat(32)}; a != {gaps.join(", ")}"
}
