// Compares parse with a reader that splits the text at its punctuation, on good texts and bad ones.

import bitpattern { ParseError, parse }
import random
import ./model { Layout, Model, left_to_right, letters, random_model }

// Returns none if the text isn't a pattern.
fn read_model(text: Str) -> Model? {
  var parts = text.split(';').list()
  symbols = parts.remove(0).char_list().filter(symbol => not symbol.is_space() and symbol != '_')
  if symbols.is_empty() or symbols.size > 64 { return none }

  var layouts = Map<Char, Layout>()
  for name in symbols {
    if "01x".char_list().has(name) { continue }
    if not letters.char_list().has(name) { return none }
    size = symbols.count(symbol => symbol == name)
    layouts[name] = Layout { is_signed: false, order: left_to_right(size) }
  }

  if parts.last()?.trim() == "" { _ = parts.pop() }
  var declared = Set<Char>()
  for declaration in parts {
    [left, right] = declaration.split('=').list() else return none
    [name] = left.trim().char_list() else return none
    if not layouts.has(name) or declared.has(name) { return none }
    declared.add(name)
    layouts[name] = try read_layout(right.trim(), layouts[name].order.size)
  }

  Model { symbols, layouts, text }
}

fn read_layout(text: Str, size: Int) -> Layout? {
  if text == "signed" {
    return Layout { is_signed: true, order: left_to_right(size) }
  }

  opened = try text.trim_prefix("signed").trim().strip_prefix("[")
  var order = List<Int>()
  for range in (try opened.strip_suffix("]")).split('|') {
    (from, to) = range.cut(':')
    var number = try read_number(from)
    last = try read_number(to else from)
    order.push(number)
    while number != last {
      number += (last - number).sign()
      order.push(number)
    }
  }

  if order.size != size or Set.of(order).size != size { return none }
  Layout { is_signed: text.starts_with("signed"), order }
}

fn read_number(text: Str) -> Int? {
  number = try text.trim().bytes.parse_digits(10)
  if number < 64 { number } else { none }
}

// A word with one bit changed shows what that bit does, so these words pin the whole pattern down.
fn check_reading(text: Str) {
  expected = read_model(text) else {
    expect parse(text) fails ParseError { .. }
    return
  }

  pattern = parse(text)
  expect pattern.width == expected.symbols.size
  expect pattern.fields.map(field => field.name) == expected.layouts.keys()
  expect pattern.unpack(pattern.bits) == expected.unpack(pattern.bits)
    and pattern.matches(pattern.bits)
  for position in 0..pattern.width {
    word = pattern.bits ^ (u64(1) << position)
    expect pattern.unpack(word) == expected.unpack(word)
  }
}

test "a pattern is read as it was meant, however it's spelled" (seed: u64) {
  var rng = random.new(seed)
  width = 1 + rng.below(64)
  drawn = random_model(edit rng, width)
  expect read_model(drawn.text) == drawn
  check_reading(drawn.text)
}

const scraps = [
  "",
  "",
  ";",
  "=",
  "[",
  "]",
  "|",
  ":",
  "signed",
  "0",
  "1",
  "6",
  "64",
  "-",
  "+",
  " ",
  "_",
  "x",
  "a",
  "é",
  "\u{a0}",
]

// Replaces a few characters with a scrap of the notation, or with another part of the text.
fn damaged(edit rng: random.Rng, text: Str) -> Text {
  pieces = text.char_list().map(symbol => "{symbol}")
  start = rng.below(pieces.size + 1)
  end = min(start + rng.below(3), pieces.size)
  from = rng.below(pieces.size)
  quoted = pieces[from..].first_items(rng.below(16)).join("")
  scrap: Text = if rng.below(4) == 0 { quoted } else { scraps[rng.below(scraps.size)] }
  pieces[..start].join("") + scrap + pieces[end..].join("")
}

test "a damaged pattern is refused, unless it's another pattern" (seed: u64) {
  var rng = random.new(seed)
  width = [1, 2, 4, 8, 64][rng.below(5)]
  text = random_model(edit rng, width).text
  for _ in 0..30 { check_reading(damaged(edit rng, text)) }
}

// Expects the text that's made of the two parts to be refused where the second one starts.
fn check_place(before: Str, after: Str) {
  lines = before.split('\n').list()
  _ = parse(before + after) catch problem {
    expect problem.offset == before.size and problem.line == lines.size
    expect problem.column == lines[lines.size - 1].char_count() + 1
    return
  }

  panic("the text was accepted")
}

test "a stray character is pointed to, or else the word that it breaks" (seed: u64) {
  var rng = random.new(seed)
  width = 1 + rng.below(16)
  text = random_model(edit rng, width).text
  for at in 0..=text.size {
    if text.slice(0, at) is none { continue }
    begun = text[..at].cut_last('=').1?.trim_start() else ""
    breaks_word = begun != "signed" and "signed".starts_with(begun)
    place = if breaks_word { at - begun.size } else { at }
    check_place(text[..place], text[place..at] + "?" + text[at..])
  }
}

test "a list that doesn't suit its field is pointed to, among other declarations" {
  list = each("[0]", "[2:0]", "[1|1]")
  check_place("aa\u{3000}bb cc; c = signed;\n  ", "b = {list}; a = [0:1]")
}

// This has Latin-1, and each of Unicode's spaces.
test "each character is a digit, a letter or grouping, or is refused" {
  for code in 0..=0x3000 {
    symbol = try Char.of(u32(code))
    check_reading("1{symbol}0")
    if code < 256 { check_reading("ab{symbol}; {symbol} = signed") }
  }

  expect parse(letters).fields.map(field => field.name) == letters.char_list()
}

fn check_endings(text: Str, tokens_left: Int) {
  check_reading(text)
  if tokens_left == 0 { return }
  for token in ["; b =", ";", "signed", "[", "]", "|", ":", "0", "1"] {
    check_endings(text + token, tokens_left - 1)
  }
}

test "each short run of tokens is read as the model reads it" {
  check_endings(each("aab", "aab; a =", "aab; a = [", "aab; a = [1:", "aab; b = signed"), 4)
}

test "a declaration's tokens may be separated by ASCII white space alone" {
  expect parse("a;{each(" ", "\t", "\r", "\n", "\u{c}")}a=signed") == parse("a;a=signed")
  expect parse("a;{each("_", "\u{b}", "\u{a0}")}a=signed") fails ParseError { offset: 2, .. }
}
