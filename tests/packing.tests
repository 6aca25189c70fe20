// Compares the package, from text to values and back, with a model that moves one bit at a time.

import bitpattern { DoesNotFit, Value, FieldValues, parse }
import random

// For each of a field's letters, from left to right, order has the bit of the value that it holds.
data Layout { is_signed: Bool, order: List<Int> }
data Model { symbols: List<Char>, layouts: Map<Char, Layout>, text: Text }

fn random_model(edit rng: random.Rng, width: Int) -> Model {
  alphabet = "a0b1xA".char_list()
  variety = 1 + rng.below(alphabet.size)
  symbols = List.filled_by(width, _ => alphabet[rng.below(variety)])
  var text = symbols.map(symbol => "{symbol}").join(""), layouts = Map<Char, Layout>()
  for name in "abA".chars {
    size = symbols.count(symbol => symbol == name)
    if size == 0 { continue }
    is_signed = rng.below(2) == 0
    var order = List.filled_by(size, i => size - 1 - i)
    var declaration: Text = if is_signed { "signed" } else { "" }
    if rng.below(2) == 0 {
      order = List.filled_by([size, min(size + 1, 64), 64][rng.below(3)], i => i)
      rng.shuffle(edit order)
      order.truncate(size)
      declaration.add("[{order.map(number => "{number}").join("|")}]")
    }

    if not declaration.is_empty() { text.add("; {name} = {declaration}") }
    layouts[name] = Layout { is_signed, order }
  }

  Model { symbols, layouts, text }
}

// The word's bits under one symbol, from left to right.
fn Model.bits_under(self, symbol: Char, word: u64) -> List<Bool> {
  var bits = List<Bool>()
  for at, digit in word.to_radix(2, @symbols.size).char_list() {
    if @symbols[at] == symbol { bits.push(digit == '1') }
  }

  bits
}

fn Model.unpack(self, word: u64) -> FieldValues? {
  if @bits_under('0', word).has(true) or @bits_under('1', word).has(false) { return none }
  var values = FieldValues()
  for name, layout in @layouts {
    var value: Value = 0
    for at, is_set in @bits_under(name, word) {
      weight = Value(u64(2).pow(layout.order[at]))
      is_sign = layout.is_signed and layout.order[at] == layout.order.max()
      if is_set {
        value += if is_sign { -weight } else { weight }
      }
    }

    values[name] = value
  }

  values
}

// A word that matches, and whose ignored bits are 0.
fn Model.random_word(self, edit rng: random.Rng) -> u64 {
  var word: u64 = 0
  for symbol in @symbols {
    word = word * 2 + u64(match symbol {
      '0' | 'x' => 0
      '1' => 1
      else => rng.below(2)
    })
  }

  word
}

test "a word of any width unpacks to the model's values, which pack back to it" (seed: u64) {
  var rng = random.new(seed)
  for width in [1 + rng.below(64), 64] {
    model = random_model(edit rng, width)
    pattern = parse(model.text)
    word = model.random_word(edit rng)
    values = try model.unpack(word)
    expect pattern.unpack(word) == values
    expect pattern.pack(values) == word
  }
}

test "a short pattern agrees on every word, and accepts just the values that some word has" (
  seed: u64,
) {
  var rng = random.new(seed)
  model = random_model(edit rng, 6)
  pattern = parse(model.text)
  unpacked = List.filled_by(64, word => model.unpack(u64(word)))
  for word, values in unpacked { expect pattern.unpack(u64(word)) == values }

  possible = unpacked.filter_map(values => values)
  for name, _ in model.layouts {
    for value in -130..=130 {
      var values = copy possible[0]
      values[name] = value
      if possible.has(values) {
        expect pattern.unpack(pattern.pack(values)) == values
      } else {
        expect pattern.pack(values) fails DoesNotFit { .. }
      }
    }
  }
}
