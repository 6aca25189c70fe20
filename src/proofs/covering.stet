// Why the search for an uncovered word doesn't miss one.

part of fixed

pub spec fn is_covered(word: u64, covers: [Fixed]) -> Bool {
  any cover in covers { cover.matches(word) }
}

pub spec fn is_all_covered(region: Fixed, covers: [Fixed]) -> Bool {
  every word: u64 {
    if region.matches(word) { is_covered(word, covers) }
  }
}

spec fn Fixed.only_uses(self, zeros: u64, ones: u64) -> Bool {
  @mask & ~@bits & ~zeros == 0 and @bits & ~ones == 0
}

// A cover that still matches once a word's one-way bits are turned against it doesn't fix those
// bits, so it matched the word before.
proof fn one_way_bits_are_free(
  region: Fixed,
  covers: [Fixed],
  zeros: u64,
  ones: u64,
  one_way: u64,
  mattered: u64,
) {
  require one_way == (zeros ^ ones) & ~region.mask
  require every cover in covers { cover.only_uses(zeros, ones) }
  require is_all_covered(region.narrowed(one_way, zeros).keeping(mattered), covers)
  claim is_all_covered(region.keeping(mattered), covers)

  prove every word: u64 {
    if region.keeping(mattered).matches(word) { is_covered(word, covers) }
  } by {
    spec turned = (word & ~one_way) | (zeros & one_way)
    prove is_covered(turned, covers)
  }
}

proof fn narrowing_stays_inside(region: Fixed, mask: u64, bits: u64) {
  require mask != 0, mask & region.mask == 0

  spec inside = region.narrowed(mask, bits)
  claim 0 <= inside.open_count() < region.open_count() by bits
  claim every word: u64 {
    if inside.matches(word) { region.matches(word) }
  }
}

pub proof fn halves_make_up_region(
  region: Fixed,
  open: u64,
  bits: u64,
  away: Fixed,
  toward: Fixed,
) {
  require open != 0, open & region.mask == 0
  require away == region.narrowed(open & ~(open - 1), ~bits)
  require toward == region.narrowed(open & ~(open - 1), bits)
  claim 0 <= away.open_count() < region.open_count() and toward.mask == away.mask by bits
  claim every word: u64 {
    region.matches(word) == (away.matches(word) or toward.matches(word))
  }
}

// A word is on one side of the split or the other, and has the bits that mattered to that half.
proof fn covered_halves_join(
  region: Fixed,
  covers: [Fixed],
  open: u64,
  bits: u64,
  mattered_away: u64,
  mattered_toward: u64,
) {
  require open != 0, open & region.mask == 0

  spec away = region.narrowed(open & ~(open - 1), ~bits).keeping(mattered_away)
  spec toward = region.narrowed(open & ~(open - 1), bits).keeping(mattered_toward)
  spec whole = region.keeping(mattered_away | mattered_toward)

  require is_all_covered(away, covers), is_all_covered(toward, covers)

  claim is_all_covered(whole, covers)
}
