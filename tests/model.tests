// A plain model of a pattern, which moves one bit at a time, and random texts that spell one.

import bitpattern { FieldValues, Value }
import random
import unicode
import ./rows { letters }

// For each of a field's letters, from left to right, order has the bit of the value that it holds.
pub data Layout { is_signed: Bool, order: List<Int> }

// The layouts are in the order that their letters first appear.
pub data Model {
  symbols: List<Char>,
  layouts: Map<Char, Layout>,
  text: Text,
  lists: Map<Char, List<Ends>> = Map(),
}

// The low end of a range, and its high end.
pub type Ends = (Value, Value)

pub fn left_to_right(size: Int) -> List<Int> { List.filled_by(size, i => size - 1 - i) }

pub fn random_model(edit rng: random.Rng, width: Int) -> Model {
  symbols = random_symbols(edit rng, width)
  random_model_of(edit rng, symbols)
}

pub fn random_model_of(edit rng: random.Rng, symbols: [Char]) -> Model {
  var layouts = Map<Char, Layout>(), declarations = List<Text>()
  for name in symbols {
    if "01x".char_list().has(name) or layouts.has(name) { continue }
    size = symbols.count(symbol => symbol == name)
    is_signed = rng.below(2) == 0
    is_reordered = rng.below(2) == 0
    order = if is_reordered { random_order(edit rng, size) } else { left_to_right(size) }
    var tokens: List<Text> = [";", "{name}", "="]
    if is_signed { tokens.push("signed") }
    if is_reordered { tokens.append(order_tokens(edit rng, order)) }
    if is_signed or is_reordered { declarations.push(spaced(edit rng, tokens, blanks)) }
    layouts[name] = Layout { is_signed, order }
  }

  rng.shuffle(edit declarations)
  if rng.below(4) == 0 { declarations.push(spaced(edit rng, [";"], blanks)) }
  bits = spaced(edit rng, symbols.map(symbol => "{symbol}"), blanks + "________")
  Model { symbols, layouts, text: bits + declarations.join("") }
}

// A model with lists, and a word that they spare.
pub fn random_listed_model(edit rng: random.Rng, width: Int) -> (Model, u64) {
  plain = random_model(edit rng, width)
  plain.with_lists(edit rng)
}

// Gives most of the fields a list, anywhere among the declarations. It also returns a word that
// none of them rules out.
pub fn Model.with_lists(self, edit rng: random.Rng) -> (Model, u64) {
  spared = @random_word(edit rng)
  var parts: List<Text> = @text.split(';').map(part => "{part}"), lists = Map<Char, List<Ends>>()
  last = if unicode.trim(parts[parts.size - 1]).is_empty() { parts.size - 1 } else { parts.size }
  for name, _ in @layouts {
    var tokens: List<Text> = ["{name}"], ranges = List<Ends>()
    for _ in 0..rng.below(6) {
      from = @value_of(name, @random_word(edit rng))
      to = if rng.below(2) == 0 { from } else { @value_of(name, @random_word(edit rng)) }
      if min(from, to) <= @value_of(name, spared) <= max(from, to) { continue }
      tokens.append([if ranges.is_empty() { "!=" } else { "," }, spelled(edit rng, from)])
      if from != to or rng.below(8) == 0 { tokens.append([":", spelled(edit rng, to)]) }
      ranges.push((min(from, to), max(from, to)))
    }

    if ranges.is_empty() { continue }
    parts.insert(1 + rng.below(last), spaced(edit rng, tokens, blanks))
    lists[name] = ranges
  }

  (Model { ..self, text: parts.join(";"), lists }, spared)
}

fn spelled(edit rng: random.Rng, value: Value) -> Text {
  (prefix, radix) = [("", 10), ("0b", 2), ("0x", 16)][rng.below(3)]
  digits = u64(value.abs()).to_radix(radix, 1 + rng.below(3))
  sign = if value < 0 { "-" } else { "" }
  sign + prefix + if rng.below(2) == 0 { digits } else { digits.upper_ascii() }
}

// All of Unicode's white space.
pub const spaces = " \t\n\u{b}\u{c}\r\u{85}\u{a0}\u{1680}\u{2028}\u{2029}\u{202f}\u{205f}\u{3000}"
  + "\u{2000}\u{2001}\u{2002}\u{2003}\u{2004}\u{2005}\u{2006}\u{2007}\u{2008}\u{2009}\u{200a}"

const blanks = "        \n\n" + spaces

// Some patterns have one long field, and others have dozens of short ones.
fn random_symbols(edit rng: random.Rng, width: Int) -> List<Char> {
  var alphabet = letters.char_list()
  rng.shuffle(edit alphabet)
  for symbol in "01x".chars { alphabet.insert(1 + rng.below(5), symbol) }
  variety = 1 + rng.below([6, 6, alphabet.size][rng.below(3)])
  List.filled_by(width, _ => alphabet[rng.below(variety)])
}

// Cuts a stretch of bit numbers into runs that count up or down, and shuffles the runs.
fn random_order(edit rng: random.Rng, size: Int) -> List<Int> {
  span = [size, min(size + 1, 64), 64][rng.below(3)]
  longest = [1, 4, 64][rng.below(3)]
  var runs = List<List<Int>>(), start = 0
  while start < span {
    end = min(start + 1 + rng.below(longest), span)
    run = List.filled_by(end - start, i => start + i)
    runs.push(if rng.below(2) == 0 { run } else { run.reversed() })
    start = end
  }

  rng.shuffle(edit runs)
  runs.flat_map(run => run).first_items(size)
}

// Writes most runs as ranges, and the odd single bit as one too.
fn order_tokens(edit rng: random.Rng, order: [Int]) -> List<Text> {
  var tokens = List<Text>(), start = 0
  while start < order.size {
    step = [1, -1][rng.below(2)]
    var last = start
    while order.get(last + 1) == order[last] + step and rng.below(20) != 0 { last += 1 }
    tokens.push(if start == 0 { "[" } else { "|" })
    tokens.push(order[start].zero_pad(1 + rng.below(3)))
    if last > start or rng.below(8) == 0 { tokens.append([":", "{order[last]}"]) }
    start = last + 1
  }

  tokens.push("]")
  tokens
}

// Joins the tokens, with a few of the fillers before, between and after them.
fn spaced(edit rng: random.Rng, tokens: [Text], fillers: Str) -> Text {
  choices = fillers.char_list()
  var text = ""
  for at in 0..=tokens.size {
    while rng.below(4) == 0 { text.push_char(choices[rng.below(choices.size)]) }
    if at < tokens.size { text.add(tokens[at]) }
  }

  text
}

// The word's bits under one symbol, from left to right.
fn Model.bits_under(self, symbol: Char, word: u64) -> List<Bool> {
  var bits = List<Bool>()
  for at, digit in word.to_radix(2, @symbols.size).char_list() {
    if @symbols[at] == symbol { bits.push(digit == '1') }
  }

  bits
}

pub fn Model.has_digits(self, word: u64) -> Bool {
  not @bits_under('0', word).has(true) and not @bits_under('1', word).has(false)
}

pub fn Model.value_of(self, name: Char, word: u64) -> Value {
  layout = @layouts[name]
  var value: Value = 0
  for at, is_set in @bits_under(name, word) {
    weight = Value(u64(2).pow(layout.order[at]))
    is_sign = layout.is_signed and layout.order[at] == layout.order.max()
    if is_set {
      value += if is_sign { -weight } else { weight }
    }
  }

  value
}

pub fn Model.rules_out(self, name: Char, value: Value) -> Bool {
  @lists.get(name) is some(list) and list.any(((low, high)) => low <= value <= high)
}

pub fn Model.unpack(self, word: u64) -> FieldValues? {
  if not @has_digits(word) { return none }
  var values = FieldValues()
  for name, _ in @layouts {
    values[name] = @value_of(name, word)
    if @rules_out(name, values[name]) { return none }
  }

  values
}

// A word that has the digits, and whose ignored bits are 0.
pub fn Model.random_word(self, edit rng: random.Rng) -> u64 {
  var word: u64 = 0
  for symbol in @symbols {
    word = word * 2 + u64(match symbol {
      '0' | 'x' => 0
      '1' => 1
      else => rng.below(2)
    })
  }

  word
}
