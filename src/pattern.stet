// A parsed pattern, which tests words, and converts between a word and its fields' values.

import ./field { Field }
import ./fixed { Fixed }

// A word is a u64.
internal const max_width = 64

pub type Width = Int where 1 <= it <= max_width

pub type Pattern {
  pub readonly width: Width,
  // The bits that are written as digits.
  pub readonly mask: u64,
  // The bits that are written as 1.
  pub readonly bits: u64,
  // In the order that their letters first appear.
  pub readonly fields: List<Field>,
} where bits & ~mask == 0

internal fn Pattern.new(width: Width, digits: Fixed, take fields: List<Field>) -> Pattern {
  Pattern { width, mask: digits.mask, bits: digits.bits, fields }
}

// Whether the word has the pattern's digits, and no bit set above its width.
pub fn Pattern.matches(self, word: u64) -> Bool { @fixed().matches(word) }

pub fn Pattern.field(self, name: Char) -> read Field? {
  @fields.first_where(each => each.name == name)
}

// The digits, along with the zeros above the pattern's width.
internal fn Pattern.fixed(self) -> Fixed {
  Fixed { mask: @mask | ~(u64.max_value() >> (max_width - @width)), bits: @bits }
}
