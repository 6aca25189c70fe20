// The bits that a pattern fixes, which are all that decide which pattern wins.

part proofs/covering

pub type BitCount = Int where 0 <= it <= 64

// The words whose bits under mask are the same as bits.
pub data Fixed { mask: u64, bits: u64 } where bits & ~mask == 0

pub fn Fixed.matches(self, word: u64) -> Bool { word & @mask == @bits }

// Whether this fixes every bit that other does, to the same value, and at least one more.
pub fn Fixed.wins_over(self, other: Fixed) -> Bool {
  @mask != other.mask and @mask & other.mask == other.mask and other.matches(@bits)
}

// Whether some word matches both.
pub fn Fixed.meets(self, other: Fixed) -> Bool { (@bits ^ other.bits) & @mask & other.mask == 0 }

// Whether every word that matches other matches this too.
pub fn Fixed.includes(self, other: Fixed) -> Bool { @mask & ~other.mask == 0 and @meets(other) }

// The words that match both, or none if there aren't any.
pub fn Fixed.intersection(self, other: Fixed) -> Fixed? {
  if @meets(other) { Fixed { mask: @mask | other.mask, bits: @bits | other.bits } } else { none }
}

// Returns a word that matches region and none of the covers, or none if they leave no such word.
pub fn uncovered_word(region: Fixed, covers: [Fixed]) -> u64? {
  claim if result is some(word) { region.matches(word) and not is_covered(word, covers) }
  claim if result is none { is_all_covered(region, covers) }

  if search_digits(region, covers) is :uncovered(word) { word } else { none }
}

// A word that the covers leave, or else a mask of the bits that mattered: the region would be
// covered even if it fixed no others.
type DigitFinding = uncovered(u64) | covered(u64)

// This is as hard as SAT, so it's the same search as DPLL, with backjumping. Each level fixes at
// least one more of a word's 64 bits. levels_left never cuts the search short, and only shows that
// the stack is bounded.
fn search_digits(region: Fixed, covers: [Fixed], levels_left: BitCount = 64) -> DigitFinding {
  proved require region.open_count() <= levels_left
  decreases levels_left
  claim if result is :uncovered(word) { region.matches(word) and not is_covered(word, covers) }
  claim if result is :covered(mattered) { is_all_covered(region.keeping(mattered), covers) }

  touching = covers.filter(cover => cover.meets(region))
  prove every word: u64 {
    if region.matches(word) { is_covered(word, covers) == is_covered(word, touching) }
  }

  prove every word: u64 {
    if is_covered(word, touching) { is_covered(word, covers) }
  }

  largest = touching.min_by(cover => (cover.mask & ~region.mask).count_ones())
    else return :uncovered(region.bits)
  open = largest.mask & ~region.mask
  prove touching.has(largest) and largest.meets(region)
  if open == 0 { return :covered(largest.mask) }

  // If the covers only ever fix a bit one way, the other way escapes them all, and costs nothing.
  (zeros, ones) = digits_used(touching)
  one_way = (zeros ^ ones) & ~region.mask
  if one_way != 0 {
    proof narrowing_stays_inside(region, one_way, zeros)
    found = search_digits(region.narrowed(one_way, zeros), touching, levels_left - 1)
    :covered(mattered) = found else return found
    proof one_way_bits_are_free(region, touching, zeros, ones, one_way, mattered)
    return found
  }

  // Split on a bit of the largest cover, and try the half that escapes it first.
  lowest = open & ~(open - 1)
  away = region.narrowed(lowest, ~largest.bits)
  toward = region.narrowed(lowest, largest.bits)
  proof halves_make_up_region(region, open, largest.bits, away, toward)

  // If that bit didn't matter to one half, the other is covered for the same reason. Searching it
  // anyway would double the work for each flag that has nothing to do with the answer.
  first = search_digits(away, touching, levels_left - 1)
  :covered(mattered_away) = first else return first
  if mattered_away & lowest == 0 { return first }

  second = search_digits(toward, touching, levels_left - 1)
  :covered(mattered_toward) = second else return second
  if mattered_toward & lowest == 0 { return second }

  proof covered_halves_join(region, touching, open, largest.bits, mattered_away, mattered_toward)
  :covered(mattered_away | mattered_toward)
}

// How many of a word's bits aren't fixed.
pub spec fn Fixed.open_count(self) -> Int { (~@mask).count_ones() }

// Also fixes the bits of mask, which have to be open, to what they are in word.
pub fn Fixed.narrowed(self, mask: u64, word: u64) -> Fixed {
  Fixed { mask: @mask | mask, bits: @bits | (word & mask) }
}

// Leaves open the bits that aren't in mask.
pub fn Fixed.keeping(self, mask: u64) -> Fixed { Fixed { mask: @mask & mask, bits: @bits & mask } }

// The bits that some cover fixes to 0, and those that some cover fixes to 1.
fn digits_used(covers: [Fixed]) -> (u64, u64) {
  claim every cover in covers { cover.only_uses(result.0, result.1) }

  var zeros: u64 = 0, ones: u64 = 0
  for cover in covers {
    zeros |= cover.mask & ~cover.bits
    ones |= cover.bits
  }

  (zeros, ones)
}
