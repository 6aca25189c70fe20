// A parsed pattern, which tests words, and converts between a word and its fields' values.

import ./field { DoesNotFit, Field, Value }
import ./fixed { Fixed }

// A word is a u64.
internal const max_width = 64

pub type Width = Int where 1 <= it <= max_width

pub type Pattern {
  pub readonly width: Width,
  // The bits that are written as digits.
  pub readonly mask: u64,
  // The bits that are written as 1.
  pub readonly bits: u64,
  // In the order that their letters first appear.
  pub readonly fields: List<Field>,
} where bits & ~mask == 0

// The value of each field, by its letter.
pub type FieldValues = Map<Char, Value>

// A value that was left out isn't taken as 0, and an extra one isn't dropped, since either would
// hide a mistyped letter.
pub type NameError = missing(Char) | unknown(Char)

NameError is Shown {
  fn text(self) -> Text {
    match self {
      :missing(name) => "field {name} has no value"
      :unknown(name) => "the pattern has no field {name}"
    }
  }
}

internal fn Pattern.new(width: Width, digits: Fixed, take fields: List<Field>) -> Pattern {
  Pattern { width, mask: digits.mask, bits: digits.bits, fields }
}

// Whether the word has the pattern's digits, and no bit set above its width.
pub fn Pattern.matches(self, word: u64) -> Bool { @fixed().matches(word) }

// Whether this is a special case of other: it's as wide, has all of other's digits, and has more.
pub fn Pattern.wins_over(self, other: Pattern) -> Bool {
  @width == other.width and @fixed().wins_over(other.fixed())
}

pub fn Pattern.field(self, name: Char) -> read Field? {
  @fields.first_where(each => each.name == name)
}

// Returns the value of every field, or none if the word doesn't match.
pub fn Pattern.unpack(self, word: u64) -> FieldValues? {
  if not @matches(word) { return none }
  var values = FieldValues()
  for each in @fields { values[each.name] = each.get(word) }
  values
}

// Builds a word from one value for each field. The bits that are written as x are 0.
pub fn Pattern.pack(self, values: FieldValues) -> u64 fails NameError | DoesNotFit {
  for name, _ in values {
    if @field(name) is none { fail NameError.unknown(name) }
  }

  var word = @bits
  for each in @fields {
    value = values.get(each.name) else fail NameError.missing(each.name)
    word = each.set(word, value)
  }

  word
}

// The digits, along with the zeros above the pattern's width.
internal fn Pattern.fixed(self) -> Fixed {
  Fixed { mask: @mask | ~(u64.max_value() >> (max_width - @width)), bits: @bits }
}
