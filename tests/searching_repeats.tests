// Looks for overlaps in tables where one special case resolves an overlap by itself, by repeating
// the two rows' fields and lists. A search that heeds the other special cases runs out of steps on
// them.

import bitpattern { Table, parse }
import ./model { letters }

fn pairs_of(texts: [Text]) -> List<(Size, Size)> {
  Table.new(texts.map(text => parse(text))).overlaps().map(each => (each.first, each.second))
}

// A field of each size, with its list.
fn fields(sizes: [Int], lists: [Text]) -> Text {
  bits = List.filled_by(sizes.size, at => "{Char(letters[at])}".repeat(sizes[at]))
  bits.join("") + List.filled_by(lists.size, at => "; {Char(letters[at])} != {lists[at]}").join("")
}

test "five rows with short lists are checked, in any order of the special cases" {
  tens = fields([10; 6], [
    "34, 112, 301", "692, 728, 955", "422, 468, 705", "473, 625, 861", "161, 737, 944",
    "134, 829, 1004",
  ])
  twelves = fields([12; 5], [
    "142, 1410, 2347", "388, 952, 3238", "1468, 1903, 3288", "1347, 2540, 2549", "607, 2753, 3617",
  ])
  eights = fields(
    [8, 8, 8, 8, 8, 8, 8, 4],
    [
      "59, 199, 252", "32, 47, 147", "81, 130, 255", "31, 41, 242", "4, 43, 130", "28, 177, 222",
      "15, 197, 220", "6, 9, 11",
    ],
  )

  general: List<Text> = ["1".pad_end(62, 'x'), "x1{tens}"]
  var special: List<Text> = ["11{twelves}", "11{eights}"]
  if each(false, true) { special.reverse() }
  expect pairs_of(general + special) == [(0, 1), (2, 3)]

  special.insert(each(2, 1, 0), "11{tens}")
  expect pairs_of(general + special) == [(2, 3), (2, 4), (3, 4)]
}

fn twelve_fields_without(value: Int) -> Text { fields([5; 12], List.filled(12, "{value}")) }

test "nineteen rows with the same fields are checked, wherever the resolving row stands" {
  var texts: List<Text> = ["1x{fields([5; 12], [])}", "x1{twelve_fields_without(0)}"]
  for value in 1..=16 { texts.push("11{twelve_fields_without(value)}") }
  texts.insert(18 - each(0..=16), "11{twelve_fields_without(0)}")

  pairs = pairs_of(texts)
  expect pairs.size == 136 and Set.of(pairs).size == 136 and pairs.all(((first, _)) => first >= 2)
}
