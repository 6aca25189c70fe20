import ./notation { parse }

fn table_of(texts: [Str]) -> Table { Table.new(texts.map(text => parse(text))) }

test "special cases are ranked above general ones, and ties keep their order" {
  expect table_of(["xxxx", "1aaa", "1010", "0xxx", "10xx"]).ranking == [2, 4, 1, 3, 0]
}

test "the most special case wins, wherever it's listed" {
  nested = table_of(["xxxx", "1010", "10aa"])
  expect nested.lookup(0b1010) == 1 and nested.lookup(0b1011) == 2 and nested.lookup(0) == 0
  expect nested.matching(0b1010) == [1, 2, 0]
}

test "fixing more bits doesn't win if they aren't the same bits" {
  expect table_of(["xxx1", "111x"]).lookup(0b1111) fails Overlap {
    first: 0,
    second: 1,
    word: 0b1111,
  }
}

test "neither of two patterns with the same digits wins" {
  expect table_of(["1aa", "1xx"]).lookup(0b101) fails Overlap { first: 0, second: 1, word: 0b101 }
}

expect table_of([]).lookup(0) is none
expect table_of(["1x"]).lookup(each(0b01, 0b110)) is none
expect table_of(["10", "xx", "101"]) fails MixedWidths { row: 2, width: 3, expected: 2 }

expect "{MixedWidths { row: 2, width: 3, expected: 2 }}"
  == "row 2 has a width of 3, but row 0 has 2"

expect "{Overlap { first: 0, second: 1, word: 255 }}"
  == "rows 0 and 1 both match 0xff, and neither wins"
