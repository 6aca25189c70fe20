// The bits that a pattern fixes, which are all that decide what it matches.

// The words whose bits under mask are the same as bits.
pub data Fixed { mask: u64, bits: u64 } where bits & ~mask == 0

pub fn Fixed.matches(self, word: u64) -> Bool { word & @mask == @bits }

// Whether this fixes every bit that other does, to the same value, and at least one more.
pub fn Fixed.wins_over(self, other: Fixed) -> Bool {
  @mask != other.mask and @mask & other.mask == other.mask and other.matches(@bits)
}
