// A parsed pattern, which tests words, and converts between a word and its fields' values.

part proofs/independence

import ./covers { Cover }
import ./exclusions { is_listed }
import ./field { DoesNotFit, Field, RuledOut, Value, other_bits_are_ignored, zero_has_no_bits }
import ./fixed { Fixed }

// A word is a u64.
internal const max_width = 64

pub type Width = Int where 1 <= it <= max_width

pub type Pattern {
  pub readonly width: Width,
  // The bits that are written as digits.
  pub readonly mask: u64,
  // The bits that are written as 1.
  pub readonly bits: u64,
  // In the order that their letters first appear.
  pub readonly fields: List<Field>,
  // This saves a pattern with no lists from looking at its fields to match a word.
  internal readonly has_lists: Bool,
} where bits & ~mask == 0
  claim is_laid_out(@width, @mask, @fields)
  claim @has_lists == any each in @fields { not each.ruled_out().is_empty() }

// Each field has a letter and bits of its own, and nothing is above the width.
internal spec fn is_laid_out(width: Width, mask: u64, fields: [Field]) -> Bool {
  mask & bits_above(width) == 0
    and (every each in fields { each.mask & mask == 0 and each.mask & bits_above(width) == 0 })
    and every i, a in fields {
      every j, b in fields { i == j or a.name != b.name and a.mask & b.mask == 0 }
    }
}

// The value of each field, by its letter.
pub type FieldValues = Map<Char, Value>

// An extra value is never dropped, since that would hide a mistyped letter. pack doesn't take a
// value that was left out as 0, since that would hide a forgotten one.
pub type NameError = missing(Char) | unknown(Char)

NameError is Shown {
  fn text(self) -> Text {
    match self {
      :missing(name) => "field {name} has no value"
      :unknown(name) => "the pattern has no field {name}"
    }
  }
}

internal fn Pattern.new(width: Width, digits: Fixed, take fields: List<Field>) -> Pattern {
  proved require is_laid_out(width, digits.mask, fields)

  has_lists = fields.any(each => not each.ruled_out().is_empty())
  Pattern { width, mask: digits.mask, bits: digits.bits, fields, has_lists }
}

// Whether the word has the pattern's digits, no bit set above its width, and no value that's ruled
// out.
pub fn Pattern.matches(self, word: u64) -> Bool {
  claim result == (word & @mask == @bits and word < 1 << @width and @rules_nothing_out(word))

  @fixed().matches(word) and @allows(word)
}

// Whether the lists allow the word, whatever its other bits are.
internal fn Pattern.allows(self, word: u64) -> Bool {
  claim result == @rules_nothing_out(word)

  not @has_lists or @fields.all(each => each.allows(word))
}

// Whether this is a special case of other: it's as wide, has all of other's digits, and has more.
pub fn Pattern.wins_over(self, other: Pattern) -> Bool {
  spec has_the_same = other.mask & ~@mask == 0 and @bits & other.mask == other.bits
  spec has_more = @mask & ~other.mask != 0
  claim result == (@width == other.width and has_the_same and has_more)

  // A winner only ever takes over words that the other pattern matched, or rules out by a list.
  claim every word: u64 {
    if result and @matches(word) { other.matches(word) == other.rules_nothing_out(word) }
  }

  @width == other.width and @fixed().wins_over(other.fixed())
}

pub fn Pattern.field(self, name: Char) -> read Field? {
  claim (result is not none) == any each in @fields { each.name == name }
  claim every each in @fields {
    if each.name == name { result == each }
  }

  @fields.first_where(each => each.name == name)
}

// Returns the value of every field, or none if the word doesn't match.
pub fn Pattern.unpack(self, word: u64) -> FieldValues? {
  claim (result is not none) == @matches(word)
  claim if result is some(found) {
    every each in @fields { found.get(each.name) == each.get(word) }
  }

  claim if result is some(found) {
    every name, _ in found {
      any each in @fields { each.name == name }
    }
  }

  if not @matches(word) { return none }
  var values = FieldValues()
  for each in @fields { values[each.name] = each.get(word) }
  values
}

// Builds a word from one value for each field. The bits that are written as x are 0.
pub fn Pattern.pack(self, values: FieldValues) -> u64 fails NameError | DoesNotFit | RuledOut {
  claim if succeeds { @unpack(result) == values }
  claim if succeeds { @has_no_stray_bits(result) }

  // This follows from the first claim only if unpack returns, and a proof can't rule out that its
  // Map fills up. pack_partial's claims have to hold either way, so they rest on this one.
  claim if succeeds {
    @matches(result) and every each in @fields { values.get(each.name) == each.get(result) }
  }

  claim every each in @fields {
    if values.get(each.name) is some(value) and is_listed(value, each.ruled_out()) { fails }
  }

  // The values of a word that matches are never refused.
  claim if fails {
    every other: u64 { @unpack(other) != values }
  }

  // A failure never blames a letter or a value that's fine.
  claim if fails NameError(problem) {
    match problem {
      :missing(name) => @field(name) is not none and not values.has(name)
      :unknown(name) => @field(name) is none and values.has(name)
    }
  }

  claim if fails DoesNotFit(refusal) {
    values.get(refusal.field) == refusal.value and @really_does_not_fit(refusal)
  }

  claim if fails RuledOut(refusal) {
    values.get(refusal.field) == refusal.value and @really_is_ruled_out(refusal)
  }

  for name, _ in values {
    if @field(name) is none { fail NameError.unknown(name) }
  }

  var word = @bits
  for at, each in @fields {
    // The word keeps its digits, and the values that have been written so far.
    invariant @fixed().matches(word)
      and every i in 0..at { values.get(@fields[i].name) == @fields[i].get(word) }

    value = values.get(each.name) else fail NameError.missing(each.name)
    spec before = word
    word = each.set(word, value)
    proof fields_are_independent(self, at, before, word)
  }

  proof unpacks_to(self, word, values)
  word
}

// Builds a word from values for any of the fields, and takes the others as 0. So a field whose list
// rules out 0 can't be left out, and is refused as RuledOut. No letter is refused as missing.
pub fn Pattern.pack_partial(self, values: FieldValues) -> u64
    fails NameError | DoesNotFit | RuledOut {
  claim if succeeds {
    every each in @fields {
      each.get(result) == (values.get(each.name) else 0)
        and (values.has(each.name) or result & each.mask == 0)
    }
  }

  // The word is always one that the pattern can read back, and no value is dropped from it.
  claim if succeeds { @matches(result) and @has_no_stray_bits(result) }
  claim if succeeds {
    every name, value in values { @unpack(result)?.get(name) == value }
  }

  // A failure never blames a letter or a value that's fine.
  claim if fails NameError(problem) {
    problem is :unknown(name) and @field(name) is none and values.has(name)
  }

  claim if fails DoesNotFit(refusal) {
    values.get(refusal.field) == refusal.value and @really_does_not_fit(refusal)
  }

  claim if fails RuledOut(refusal) {
    (values.get(refusal.field) else 0) == refusal.value and @really_is_ruled_out(refusal)
  }

  // Giving every field is the same as calling pack.
  spec is_complete = every each in @fields { values.has(each.name) }
  claim if is_complete and succeeds { @pack(values) returns word and word == result }
  claim if is_complete and fails NameError(problem) {
    @pack(values) fails NameError(other) and other == problem
  }

  claim if is_complete and fails DoesNotFit(refusal) {
    @pack(values) fails DoesNotFit(other) and other == refusal
  }

  claim if is_complete and fails RuledOut(refusal) {
    @pack(values) fails RuledOut(other) and other == refusal
  }

  var filled = copy values
  for at, each in @fields {
    invariant if is_complete { identical(filled, values) }
    invariant every name: Char {
      filled.get(name)
        == if not values.has(name) and (any i in 0..at { @fields[i].name == name }) {
          0
        } else {
          values.get(name)
        }
    }

    if not values.has(each.name) { filled[each.name] = 0 }
  }

  // Every field can hold 0, so one that's left out always fits.
  prove every each in @fields { each.get(0) == 0 } by { zero_has_no_bits(each, 0) }
  @pack(filled)
}

// No word gives the field that value, and the limits are the field's.
pub spec fn Pattern.really_does_not_fit(self, refusal: DoesNotFit) -> Bool {
  any each in @fields {
    (each.name, each.min(), each.max()) == (refusal.field, refusal.min, refusal.max)
      and every other: u64 { each.get(other) != refusal.value }
  }
}

// The field's bits can hold the value, and it's in the field's list.
pub spec fn Pattern.really_is_ruled_out(self, refusal: RuledOut) -> Bool {
  any each in @fields {
    each.name == refusal.field
      and is_listed(refusal.value, each.ruled_out())
      and any other: u64 { each.get(other) == refusal.value }
  }
}

// No field's value in the word is in that field's list.
pub spec fn Pattern.rules_nothing_out(self, word: u64) -> Bool {
  every each in @fields { not is_listed(each.get(word), each.ruled_out()) }
}

// Each bit that's set is written as 1, or belongs to a field.
pub spec fn Pattern.has_no_stray_bits(self, word: u64) -> Bool {
  every k in 0..64 {
    if has_bit(word, k) {
      has_bit(@bits, k) or any each in @fields { has_bit(each.mask, k) }
    }
  }
}

// The digits, along with the zeros above the pattern's width.
internal fn Pattern.fixed(self) -> Fixed { Fixed { mask: @mask | bits_above(@width), bits: @bits } }

// The words that it matches, for the search for overlaps.
internal fn Pattern.cover(self) -> Cover {
  claim result.digits == @fixed()
  claim every word: u64 { result.matches(word) == @matches(word) }

  listed = @fields.filter(each => not each.ruled_out().is_empty())
  Cover { digits: @fixed(), lists: listed.map(each => Frozen.of(each)) }
}

internal fn bits_above(width: Width) -> u64 { ~(u64.max_value() >> (max_width - width)) }
