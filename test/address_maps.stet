// Times `overlaps` on address maps at their real size. However the pages and the rows are laid out,
// a special case for each page should cost about as much as any other row.

import bitpattern { Overlap }
import random
import /tests/rows { address, table_of }

fn time_overlaps(texts: [Text], expected: [Overlap]) -> Duration {
  map = table_of(texts)
  start = Clock.monotonic()
  if map.overlaps() != expected {
    panic("the overlaps are wrong, in a map that has {texts[0]}")
  }

  Clock.monotonic() - start
}

// Compares the map with one that has a 0 for each x, and so no special cases. The margin
// is for a busy machine.
fn check(texts: [Text], expected: [Overlap] = []) {
  plain = time_overlaps(texts.map(text => text.replace("x", "0")), expected)
  took = time_overlaps(texts, expected)
  Console.print("{texts.size} rows: {took}, or {plain} with no special cases")
  if took > plain * 5 + 500ms { panic("special cases slow down a map that has {texts[0]}") }
}

fn with_special_cases(pages: [Text]) -> List<Text> {
  pages.map(page => "x{page}") + pages.map(page => "1{page}")
}

// The pages may be mirrored at several addresses, be little-endian, or have a second list.
fn random_map(edit rng: random.Rng) -> List<Text> {
  count = 400 + rng.below(100)
  size = 1 + rng.below(5000)
  mirrors = 1 + rng.below(4)
  order = ["", "; a = [7:0|15:8|23:16|31:24]", "; a = [0:31]"][rng.below(3)]
  has_kind = rng.below(2) == 0
  var texts = with_special_cases(List.filled_by(count, page => {
    starts = List.filled_by(mirrors, mirror => (mirror * count + page) * size)
    fields = address(starts.map(start => (start, start + size - 1))) + order
    if has_kind { "kkkk {fields}; k != {page % 16}" } else { fields }
  }))

  if rng.below(2) == 0 { rng.shuffle(edit texts) }
  texts
}

fn main() {
  var rng = random.new(23)
  for _ in 0..5 { check(random_map(edit rng)) }

  pages = List.filled_by(2000, page => address([(4096 * page, 4096 * page + 4095)]))
  var texts = with_special_cases(pages)
  check(texts)

  texts[7] = "x{address([(28_672, 32_768)])}"
  check(texts, [Overlap { first: 7, second: 8, word: 0x8000 }])
}
