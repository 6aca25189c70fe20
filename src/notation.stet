// Reads the text of a pattern. README.md describes the notation.

import scan { ParseError, Scanner }
import ./field { BitNumber, Field }
import ./fixed { Fixed }
import ./pattern { Pattern, Width, max_width }

pub fn parse(text: Str) -> Pattern fails ParseError {
  var input = scan.new(text)
  symbols = read_symbols(edit input)

  var fields = List<Field>()
  for name in symbols {
    if is_field_name(name) and not fields.any(each => each.name == name) {
      fields.push(plain_field(name, mask_of(symbols, name)))
    }
  }

  ones = mask_of(symbols, '1')
  Pattern.new(symbols.size, Fixed { mask: mask_of(symbols, '0') | ones, bits: ones }, fields)
}

// Returns the digit or letter for each bit, from the highest down.
fn read_symbols(edit input: Scanner) -> List<Char> fails ParseError {
  claim if succeeds { 1 <= result.size <= max_width }

  var symbols = List<Char>()
  while input.peek() is some(symbol) {
    if symbol is '0' | '1' | 'x' or is_field_name(symbol) {
      if symbols.size >= max_width { fail input.error("a pattern has at most {max_width} bits") }
      symbols.push(symbol)
    } else if not (symbol.is_space() or symbol == '_') {
      fail input.error("expected 0, 1 or a letter from a to z or A to Z")
    }

    _ = input.next()
  }

  if symbols.is_empty() { fail input.error("a pattern needs at least one bit") }
  symbols
}

fn is_field_name(symbol: Char) -> Bool { symbol is 'a'..='z' | 'A'..='Z' and symbol != 'x' }

// The bits that are written as symbol.
fn mask_of(symbols: [Char], symbol: Char) -> u64 {
  require symbols.size <= max_width

  var mask: u64 = 0
  for at, each in symbols {
    if each == symbol { mask |= u64(1) << (symbols.size - 1 - at) }
  }

  mask
}

// An unsigned field whose bits are in the same order as in the word.
fn plain_field(name: Char, mask: u64) -> Field {
  var order = List<BitNumber>()
  for number in reverse 0..mask.count_ones() { order.push(number) }
  Field.new(name, mask, order, false) catch _ { panic("each bit of the mask has its own number") }
}
