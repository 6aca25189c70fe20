// Compares the package, from text to values and back, with a model that moves one bit at a time.

import bitpattern { DoesNotFit, RuledOut, parse }
import random
import ./model { random_model }

test "a word of any width unpacks to the model's values, which pack back to it" (seed: u64) {
  var rng = random.new(seed)
  for width in [1 + rng.below(64), 64] {
    drawn = random_model(edit rng, width)
    pattern = parse(drawn.text)
    word = drawn.random_word(edit rng)
    values = try drawn.unpack(word)
    expect pattern.unpack(word) == values
    expect pattern.pack(values) == word
  }
}

test "a short pattern agrees on every word, and accepts just the values that some word has" (
  seed: u64,
) {
  var rng = random.new(seed)
  drawn = random_model(edit rng, 6)
  pattern = parse(drawn.text)
  unpacked = List.filled_by(64, word => drawn.unpack(u64(word)))
  for word, values in unpacked { expect pattern.unpack(u64(word)) == values }

  possible = unpacked.filter_map(values => values)
  for name, _ in drawn.layouts {
    for value in -130..=130 {
      var values = copy possible[0]
      values[name] = value
      if possible.has(values) {
        expect pattern.unpack(pattern.pack(values)) == values
      } else {
        expect pattern.pack(values) fails DoesNotFit { .. }
      }
    }
  }
}

test "a word of any width is unpacked and packed unless the model's lists rule it out" (seed: u64) {
  var rng = random.new(seed)
  for width in [1 + rng.below(64), 64] {
    plain = random_model(edit rng, width)
    spared = plain.random_word(edit rng)
    drawn = plain.with_lists(edit rng, spared)
    pattern = parse(drawn.text)
    for word in [spared, plain.random_word(edit rng)] {
      values = try plain.unpack(word)
      expect pattern.unpack(word) == drawn.unpack(word)
      expect pattern.fields.all(field => field.get(word) == values[field.name])
      if values.keys().first_where(name => drawn.rules_out(name, values[name])) is some(leftmost) {
        expect pattern.pack(values) fails RuledOut { field: named, .. } and named == leftmost
      } else {
        expect pattern.pack(values) == word
      }
    }
  }
}

test "a short field with a list has the model's limits, and refuses each value for its reason" (
  seed: u64,
) {
  var rng = random.new(seed)
  plain = random_model(edit rng, 6)
  spared = plain.random_word(edit rng)
  drawn = plain.with_lists(edit rng, spared)
  pattern = parse(drawn.text)
  for word in 0..64 { expect pattern.unpack(u64(word)) == drawn.unpack(u64(word)) }

  for field in pattern.fields {
    held = List.filled_by(64, word => drawn.value_of(field.name, u64(word)))
    allowed = held.filter(value => not drawn.rules_out(field.name, value))
    expect field.min() == allowed.min() and field.max() == allowed.max()
    for value in held.flat_map(near => [near - 1, near, near + 1]) {
      if allowed.has(value) {
        expect pattern.unpack(field.set(spared, value))?.get(field.name) == value
      } else if held.has(value) {
        expect field.set(spared, value) fails RuledOut { .. }
      } else {
        expect field.set(spared, value) fails DoesNotFit { .. }
      }
    }
  }
}
