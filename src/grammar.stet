// What a pattern's text means, as README.md describes it. The claims on parse are written in these
// terms, and none of this is ever run. It mustn't share a helper or a constant with the parser, or
// one slip would change both.

// The digit or letter for each bit, from the highest down.
pub spec fn symbols_of(text: Str) -> [Char] { without_grouping(text.cut(';').0.chars.remaining()) }

pub spec fn without_grouping(written: [Char]) -> [Char] {
  written.filter(symbol => not symbol.is_space() and symbol != '_')
}

pub spec fn is_letter(symbol: Char) -> Bool { 'a' <= symbol <= 'z' or 'A' <= symbol <= 'Z' }

pub spec fn names_a_field(symbol: Char) -> Bool { is_letter(symbol) and symbol != 'x' }

pub spec fn are_bits(symbols: [Char]) -> Bool {
  1 <= symbols.size <= 64
    and every symbol in symbols { symbol == '0' or symbol == '1' or is_letter(symbol) }
}

// Whether a word's bit at that position is written as symbol.
pub spec fn is_written_as(symbols: [Char], position: Int, symbol: Char) -> Bool {
  0 <= position < symbols.size and symbols[symbols.size - 1 - position] == symbol
}

// The letters that name fields, in the order that they first appear.
pub spec fn field_names(symbols: [Char]) -> [Char] {
  claim every name: Char {
    result.has(name) == (names_a_field(name) and symbols.has(name))
  }

  last = symbols.last() else return []
  earlier = field_names(symbols[..symbols.size - 1])
  if names_a_field(last) and not earlier.has(last) { earlier + [last] } else { earlier }
}
