// Compares parse with a reader that splits the text at its punctuation, on good texts and bad ones.

import bitpattern { ParseError, Pattern, Value, parse }
import random
import unicode { trim }
import ./model { Ends, Layout, Model, left_to_right, random_listed_model, random_model, spaces }
import ./rows { letters }

// Returns none if the text isn't a pattern.
fn read_model(text: Str) -> Model? {
  var parts = text.split(';').list()
  symbols = parts.remove(0).char_list().filter(symbol => not symbol.is_space() and symbol != '_')
  if symbols.is_empty() or symbols.size > 64 { return none }

  var layouts = Map<Char, Layout>()
  for name in symbols {
    if "01x".char_list().has(name) { continue }
    if not letters.char_list().has(name) { return none }
    size = symbols.count(symbol => symbol == name)
    layouts[name] = Layout { is_signed: false, order: left_to_right(size) }
  }

  if parts.last() is some(last) and trim(last) == "" { _ = parts.pop() }
  var declared = Set<Char>(), lists = Map<Char, List<Ends>>()
  for declaration in parts {
    [left, right] = declaration.split('=').list() else return none
    [name] = trim(left.trim_suffix("!")).char_list() else return none
    if not layouts.has(name) { return none }
    if left.ends_with("!") {
      if lists.has(name) { return none }
      lists[name] = try read_list(right)
      continue
    }

    if declared.has(name) { return none }
    declared.add(name)
    layouts[name] = try read_layout(trim(right), layouts[name].order.size)
  }

  if not lists.all((name, list) => suits(list, layouts[name])) { return none }
  Model { symbols, layouts, text, lists }
}

fn read_list(text: Str) -> List<Ends>? {
  var list = List<Ends>()
  for item in text.split(',') {
    (from, to) = item.cut(':')
    (first, last) = (try read_value(trim(from)), try read_value(trim(to else from)))
    list.push((min(first, last), max(first, last)))
  }

  list
}

fn read_value(text: Str) -> Value? {
  unsigned = text.trim_prefix("-")
  radix = if unsigned.starts_with("0b") { 2 } else if unsigned.starts_with("0x") { 16 } else { 10 }
  digits = if radix == 10 { unsigned } else { unsigned[2..] }
  if digits.is_empty() { return none }
  var value: Value = 0
  for digit in digits.bytes {
    value = try (try value.checked_mul(radix)).checked_add(try digit.to_digit(radix))
  }

  if text.starts_with("-") { -value } else { value }
}

// Whether the field holds each end, and some value is left: its first, or one that follows a range.
fn suits(list: [Ends], layout: Layout) -> Bool {
  ranks = list.filter_map(((low, high)) => (try rank_of(low, layout), try rank_of(high, layout)))
  count = 2 * Value(u64(2).pow(layout.order.size - 1))
  ranks.size == list.size and (ranks.map(((_, high)) => high + 1) + [Value(0)]).any(rank => {
    rank < count and not ranks.any(((low, high)) => low <= rank <= high)
  })
}

// How many smaller values the field holds, or none if it doesn't hold this one.
fn rank_of(value: Value, layout: Layout) -> Value? {
  weights = layout.order.sorted().reversed().map(number => Value(u64(2).pow(number)))
  var left = try value.checked_add(if layout.is_signed { weights[0] } else { 0 }), rank: Value = 0
  for weight in weights {
    rank *= 2
    if left >= weight {
      left -= weight
      rank += 1
    }
  }

  if left == 0 { rank } else { none }
}

fn read_layout(text: Str, size: Int) -> Layout? {
  if text == "signed" {
    return Layout { is_signed: true, order: left_to_right(size) }
  }

  opened = try trim(text.trim_prefix("signed")).strip_prefix("[")
  var order = List<Int>()
  for range in (try opened.strip_suffix("]")).split('|') {
    (from, to) = range.cut(':')
    var number = try read_number(from)
    last = try read_number(to else from)
    order.push(number)
    while number != last {
      number += (last - number).sign()
      order.push(number)
    }
  }

  if order.size != size or Set.of(order).size != size { return none }
  Layout { is_signed: text.starts_with("signed"), order }
}

fn read_number(text: Str) -> Int? {
  number = try trim(text).bytes.parse_digits(10)
  if number < 64 { number } else { none }
}

// A word with one bit changed shows what that bit does, so these words pin the whole pattern down.
fn check_reading(text: Str) {
  expected = read_model(text) else {
    expect parse(text) fails ParseError { .. }
    return
  }

  pattern = parse(text)
  expect pattern.width == expected.symbols.size
  expect pattern.fields.map(field => field.name) == expected.layouts.keys()
  expect pattern.unpack(pattern.bits) == expected.unpack(pattern.bits)
    and expected.has_digits(pattern.bits)
  for field in pattern.fields {
    expect field.ruled_out().map(range => (range.low, range.high))
      == (expected.lists.get(field.name) else [])
  }

  for position in 0..pattern.width {
    word = pattern.bits ^ (u64(1) << position)
    expect pattern.unpack(word) == expected.unpack(word)

    // A list may rule all of these words out.
    for name, _ in expected.lists {
      expect pattern.field(name)?.get(word) == expected.value_of(name, word)
    }
  }
}

test "a pattern is read as it was meant, however it's spelled" (seed: u64) {
  var rng = random.new(seed)
  width = 1 + rng.below(64)
  drawn = random_model(edit rng, width)
  expect read_model(drawn.text) == drawn
  check_reading(drawn.text)
}

test "a list is read as it was meant, however it's spelled and wherever it stands" (seed: u64) {
  var rng = random.new(seed)
  width = 1 + rng.below(64)
  (drawn, _) = random_listed_model(edit rng, width)
  expect read_model(drawn.text) == drawn
  check_reading(drawn.text)
}

const scraps = [
  "",
  "",
  ";",
  "=",
  "[",
  "]",
  "|",
  ":",
  "signed",
  "!",
  "!=",
  ",",
  "0b",
  "0x",
  "0",
  "1",
  "6",
  "64",
  "-",
  "+",
  " ",
  "_",
  "x",
  "a",
  "é",
  "\u{a0}",
]

// Replaces a few characters with a scrap of the notation, or with another part of the text.
fn damaged(edit rng: random.Rng, text: Str) -> Text {
  pieces = text.char_list().map(symbol => "{symbol}")
  start = rng.below(pieces.size + 1)
  end = min(start + rng.below(3), pieces.size)
  from = rng.below(pieces.size)
  quoted = pieces[from..].first_items(rng.below(16)).join("")
  scrap: Text = if rng.below(4) == 0 { quoted } else { scraps[rng.below(scraps.size)] }
  pieces[..start].join("") + scrap + pieces[end..].join("")
}

test "a damaged pattern is refused, unless it's another pattern" (seed: u64) {
  var rng = random.new(seed)
  width = [1, 2, 4, 8, 64][rng.below(5)]
  text = random_model(edit rng, width).text
  for _ in 0..30 { check_reading(damaged(edit rng, text)) }
}

test "a damaged list is refused, unless it's another pattern" (seed: u64) {
  var rng = random.new(seed)
  width = [1, 2, 4, 8, 64][rng.below(5)]
  text = random_listed_model(edit rng, width).0.text
  for _ in 0..30 { check_reading(damaged(edit rng, text)) }
}

// Expects the text that's made of the two parts to be refused where the second one starts.
fn check_place(before: Str, after: Str) {
  lines = before.split('\n').list()
  _ = parse(before + after) catch problem {
    expect problem.offset == before.size and problem.line == lines.size
    expect problem.column == lines[lines.size - 1].char_count() + 1
    return
  }

  panic("the text was accepted")
}

test "a stray character is pointed to, or else the word that it breaks" (seed: u64) {
  var rng = random.new(seed)
  width = 1 + rng.below(16)
  text = random_model(edit rng, width).text
  for at in 0..=text.size {
    if text.slice(0, at) is none { continue }
    begun = unicode.split_prefix_where(text[..at].cut_last('=').1 else "", c => c.is_space()).1
    breaks_word = begun != "signed" and "signed".starts_with(begun)
    place = if breaks_word { at - begun.size } else { at }
    check_place(text[..place], text[place..at] + "?" + text[at..])
  }
}

test "a list that doesn't suit its field is pointed to, among other declarations" {
  list = each("[0]", "[2:0]", "[1|1]")
  check_place("aa\u{3000}bb cc; c = signed;\n  ", "b = {list}; a = [0:1]")
}

test "a number that doesn't fit is pointed to, and a list that leaves nothing at its letter" {
  check_place("aa bb; a != 1;\n b != 0x1,\n  -2 : ", "2, 9; b = signed")
  check_place("aa bb; a != 1;\n ", "b != -2:-1, 1:0; b = signed")
}

// This has Latin-1, and each of Unicode's spaces.
test "each character is a digit, a letter or grouping, or is refused" {
  for code in 0..=0x3000 {
    symbol = try Char.of(u32(code))
    check_reading("1{symbol}0")
    check_reading("a;{symbol}a = signed")
    if code < 256 { check_reading("ab{symbol}; {symbol} = signed") }
  }

  expect parse(letters).fields.map(field => field.name) == letters.char_list()
}

fn check_endings(text: Str, tokens: [Str], tokens_left: Int) {
  check_reading(text)
  if tokens_left == 0 { return }
  for token in tokens { check_endings(text + token, tokens, tokens_left - 1) }
}

test "each short run of tokens is read as the model reads it" {
  start = each("aab", "aab; a =", "aab; a = [", "aab; a = [1:", "aab; b = signed")
  check_endings(start, ["; b =", ";", "signed", "[", "]", "|", ":", "0", "1"], 4)
}

test "each short run of a list's tokens is read as the model reads it" {
  start = each("aab; a !=", "aab; a != 3:", "aab; b != 0")
  check_endings(start, ["; b !=", "; b = signed", ",", ":", "-", " ", "0", "1", "b", "x"], 4)
}

test "a declaration's tokens may be separated by any white space, but not by an underscore" {
  for space in spaces.chars { expect parse("a;{space}a=signed") == parse("a;a=signed") }
  expect parse("a;_a=signed") fails ParseError { offset: 2, .. }
}

// Where a text is refused, this has the message and how many characters come before the place.
fn outcome(text: Str) -> (Pattern?, Text, Int) {
  pattern = parse(text) catch problem {
    return (none, problem.message, text[..problem.offset].char_count())
  }

  (pattern, "", 0)
}

test "putting one kind of white space for another changes nothing, in a good text or a damaged one" (
  seed: u64,
) {
  var rng = random.new(seed)
  width = [1, 2, 4, 8, 64][rng.below(5)]
  good = random_listed_model(edit rng, width).0.text
  choices = spaces.char_list()
  for text in [good] + List.filled_by(10, _ => damaged(edit rng, good)) {
    var respaced = ""
    for symbol in text.chars {
      respaced.push_char(if symbol.is_space() { choices[rng.below(choices.size)] } else { symbol })
    }

    expect outcome(respaced) == outcome(text)
  }
}
