// Compares the package, from text to values and back, with a model that moves one bit at a time.

import bitpattern { DoesNotFit, parse }
import random
import ./model { random_model }

test "a word of any width unpacks to the model's values, which pack back to it" (seed: u64) {
  var rng = random.new(seed)
  for width in [1 + rng.below(64), 64] {
    drawn = random_model(edit rng, width)
    pattern = parse(drawn.text)
    word = drawn.random_word(edit rng)
    values = try drawn.unpack(word)
    expect pattern.unpack(word) == values
    expect pattern.pack(values) == word
  }
}

test "a short pattern agrees on every word, and accepts just the values that some word has" (
  seed: u64,
) {
  var rng = random.new(seed)
  drawn = random_model(edit rng, 6)
  pattern = parse(drawn.text)
  unpacked = List.filled_by(64, word => drawn.unpack(u64(word)))
  for word, values in unpacked { expect pattern.unpack(u64(word)) == values }

  possible = unpacked.filter_map(values => values)
  for name, _ in drawn.layouts {
    for value in -130..=130 {
      var values = copy possible[0]
      values[name] = value
      if possible.has(values) {
        expect pattern.unpack(pattern.pack(values)) == values
      } else {
        expect pattern.pack(values) fails DoesNotFit { .. }
      }
    }
  }
}
