// Compares the package, from text to values and back, with a model that moves one bit at a time.

import bitpattern { DoesNotFit, FieldValues, NameError, RuledOut, Value, parse }
import random
import ./model { Model, random_listed_model, random_model }

test "a word of any width unpacks to the model's values, which pack back to it" (seed: u64) {
  var rng = random.new(seed)
  for width in [1 + rng.below(64), 64] {
    drawn = random_model(edit rng, width)
    pattern = parse(drawn.text)
    word = drawn.random_word(edit rng)
    values = try drawn.unpack(word)
    expect pattern.unpack(word) == values
    expect pattern.pack(values) == word
  }
}

test "a short pattern agrees on every word, and accepts just the values that some word has" (
  seed: u64,
) {
  var rng = random.new(seed)
  drawn = random_model(edit rng, 6)
  pattern = parse(drawn.text)
  unpacked = List.filled_by(64, word => drawn.unpack(u64(word)))
  for word, values in unpacked { expect pattern.unpack(u64(word)) == values }

  possible = unpacked.filter_map(values => values)
  for name, _ in drawn.layouts {
    for value in -130..=130 {
      var values = copy possible[0]
      values[name] = value
      if possible.has(values) {
        expect pattern.unpack(pattern.pack(values)) == values
      } else {
        expect pattern.pack(values) fails DoesNotFit { .. }
      }
    }
  }
}

test "a word of any width is unpacked and packed unless the model's lists rule it out" (seed: u64) {
  var rng = random.new(seed)
  for width in [1 + rng.below(64), 64] {
    (drawn, spared) = random_listed_model(edit rng, width)
    pattern = parse(drawn.text)
    for word in [spared, drawn.random_word(edit rng)] {
      values = try Model { ..drawn, lists: Map() }.unpack(word)
      expect pattern.unpack(word) == drawn.unpack(word)
      expect pattern.fields.all(field => field.get(word) == values[field.name])
      if values.keys().first_where(name => drawn.rules_out(name, values[name])) is some(leftmost) {
        expect pattern.pack(values) fails RuledOut { field: named, .. } and named == leftmost
      } else {
        expect pattern.pack(values) == word
      }
    }
  }
}

test "a short field with a list has the model's limits, and refuses each value for its reason" (
  seed: u64,
) {
  var rng = random.new(seed)
  (drawn, spared) = random_listed_model(edit rng, 6)
  pattern = parse(drawn.text)
  for word in 0..64 { expect pattern.unpack(u64(word)) == drawn.unpack(u64(word)) }

  for field in pattern.fields {
    held = List.filled_by(64, word => drawn.value_of(field.name, u64(word)))
    allowed = held.filter(value => not drawn.rules_out(field.name, value))
    expect field.min() == allowed.min() and field.max() == allowed.max()
    for value in held.flat_map(near => [near - 1, near, near + 1]) {
      if allowed.has(value) {
        expect pattern.unpack(field.set(spared, value))?.get(field.name) == value
      } else if held.has(value) {
        expect field.set(spared, value) fails RuledOut { .. }
      } else {
        expect field.set(spared, value) fails DoesNotFit { .. }
      }
    }
  }
}

test "some of a word's values pack to that word, with the other fields' bits cleared" (seed: u64) {
  var rng = random.new(seed)
  for width in [1 + rng.below(64), 64] {
    drawn = random_model(edit rng, width)
    word = drawn.random_word(edit rng)
    given = (try drawn.unpack(word)).filter((_, _) => rng.below(2) == 0)
    var expected = word
    for at, symbol in drawn.symbols {
      if drawn.layouts.has(symbol) and not given.has(symbol) {
        expected &= ~(u64(1) << (width - 1 - at))
      }
    }

    expect parse(drawn.text).pack_partial(given) == expected
  }
}

type Outcome = packed(u64) | unknown(Char) | does_not_fit(Char, Value) | ruled_out(Char, Value)

// What pack_partial should do with a pattern of 6 bits, found by trying every word.
fn partial_outcome(drawn: Model, given: FieldValues) -> Outcome {
  for name, _ in given {
    if not drawn.layouts.has(name) { return :unknown(name) }
  }

  var words = List.filled_by(64, word => u64(word)).filter(word => drawn.has_digits(word))
  for name, _ in drawn.layouts {
    value = given.get(name) else 0
    words.retain(word => drawn.value_of(name, word) == value)
    if words.is_empty() { return :does_not_fit(name, value) }
    if drawn.rules_out(name, value) { return :ruled_out(name, value) }
  }

  // Those that are left differ only in their ignored bits, which are 0 in the first.
  :packed(words[0])
}

test "pack_partial gives the model's word or names its fault, whatever letters it's given" (
  seed: u64,
) {
  var rng = random.new(seed)
  (drawn, _) = random_listed_model(edit rng, 6)
  pattern = parse(drawn.text)
  for _ in 0..8 {
    var pairs = List<(Char, Value)>()
    for name, _ in drawn.layouts {
      held = drawn.value_of(name, drawn.random_word(edit rng))
      if rng.below(2) == 0 { pairs.push((name, held + [0, 0, 0, 0, 1, -1][rng.below(6)])) }
    }

    for stray in "x1é".chars {
      if rng.below(12) == 0 { pairs.push((stray, 0)) }
    }

    rng.shuffle(edit pairs)
    given = FieldValues.of_pairs(pairs)
    match partial_outcome(drawn, given) {
      :packed(word) => expect pattern.pack_partial(given) == word
      :unknown(name) =>
        expect pattern.pack_partial(given) fails NameError.unknown(named) and named == name
      :does_not_fit(name, wanted) => expect pattern.pack_partial(given) fails DoesNotFit {
        field,
        value,
        ..,
      } and (field, value) == (name, wanted)
      :ruled_out(name, wanted) => expect pattern.pack_partial(given) fails RuledOut { field, value }
        and (field, value) == (name, wanted)
    }
  }
}
