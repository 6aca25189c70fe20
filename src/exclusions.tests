fn of_pairs(ends: [(i8, i8)]) -> Exclusions {
  Exclusions.new(ends.map(((a, b)) => ValueRange { low: min(a, b), high: max(a, b) }))
}

test "ranges that repeat, nest or overlap are merged, and are kept as they were written too" {
  list = of_pairs([(8, 11), (0, 0), (9, 10), (11, 12), (0, 0), (-4, -2)])
  expect list.merged.map(range => (Int(range.low), Int(range.high))) == [(-4, -2), (0, 0), (8, 12)]
  expect list.written.map(range => Int(range.low)) == [8, 0, 9, 11, 0, -4]
}

test "a stretch of values is clear of the ranges, inside one, or neither" {
  list = of_pairs([(0, 0), (8, 12)])
  expect list.share_of(1, 7) is :nothing and list.share_of(13, 99) is :nothing
  expect list.share_of(8, 12) is :everything
  expect list.share_of(each(0, 7, 9), 13) is :mixed
}

test "a value is ruled out if any of the ranges has it" (ends: List<(i8, i8)>) {
  list = of_pairs(ends)
  for value in -129..=128 {
    expect list.has(value) == ends.any(((a, b)) => a <= value <= b or b <= value <= a)
  }
}
