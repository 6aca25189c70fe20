// Why a pattern's fields can be written one at a time.

part of pattern

// Setting one field disturbs no digit and no other field. pack's own claims only cover the words
// that it builds.
pub proof fn setting_is_independent(pattern: Pattern, at: Size, word: u64, value: Value) {
  require at < pattern.fields.size
  claim if pattern.fields[at].set(word, value) returns changed {
    changed & pattern.mask == word & pattern.mask
      and every i, other in pattern.fields { i == at or other.get(changed) == other.get(word) }
  }

  if pattern.fields[at].set(word, value) returns changed {
    fields_are_independent(pattern, at, word, changed)
    prove pattern.fields[at].mask & pattern.mask == 0
  }
}

// Changing one field's bits leaves the digits and the other fields as they were.
proof fn fields_are_independent(pattern: Pattern, at: Size, before: u64, after: u64) {
  require at < pattern.fields.size
  require after & ~pattern.fields[at].mask == before & ~pattern.fields[at].mask
  claim pattern.fixed().matches(after) == pattern.fixed().matches(before) by {
    // The field is clear of the digits, and of the zeros above the width.
    prove pattern.fields[at].mask & pattern.mask == 0
      and pattern.fields[at].mask & bits_above(pattern.width) == 0

    // So none of those bits changed.
    prove after & pattern.fixed().mask == before & pattern.fixed().mask
  }

  claim every i, other in pattern.fields {
    if i != at { other.get(after) == other.get(before) }
  } by {
    other_bits_are_ignored(other, after, before)
  }
}

proof fn unpacks_to(pattern: Pattern, word: u64, values: FieldValues) {
  require pattern.matches(word)
  require every each in pattern.fields { values.get(each.name) == each.get(word) }
  require every name, _ in values {
    any each in pattern.fields { each.name == name }
  }

  claim pattern.unpack(word) == values
}
